[package]
name = "rehearsal"
version = "0.1.0"
edition = "2021"

[dependencies]
stet_choirpitch = { path = "../../dist/rust" }
