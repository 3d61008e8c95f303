#!/bin/sh
# Surveys 3,200 vowels with a vibrato, and prints the counts that LIMITS.md gives. Run it in the
# package's folder.
set -eu

stet release --no-tests --lib rust choirpitch.stet -o dist/rust
cargo test --offline --quiet --release --manifest-path hosts/rust/Cargo.toml --test vibrato \
  -- --ignored --nocapture
