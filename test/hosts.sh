#!/bin/sh
# Builds the crate, and runs the Rust caller's tests and its demo.
set -eu

stet build --lib rust pending.stet -o dist/rust
export CARGO_TARGET_DIR=dist/target
cargo test --offline --release --quiet --manifest-path hosts/rust/Cargo.toml
cargo run --offline --release --quiet --manifest-path hosts/rust/Cargo.toml
