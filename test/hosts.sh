#!/bin/sh
set -eu

# Builds the crate, and runs the Rust caller's tests against it.
stet build --lib rust paddle.stet -o dist/rust
cargo test --release --offline --quiet --manifest-path hosts/rust/Cargo.toml
