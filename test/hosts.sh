#!/bin/sh
# Builds the crate, and runs the Rust caller's tests. It runs in the package's folder.
set -eu

# Apps link this folder, and only a release keeps a thread's first call off the heap.
stet release --no-tests --lib rust choirpitch.stet -o dist/rust
cargo test --offline --quiet --release --manifest-path hosts/rust/Cargo.toml
