#!/bin/sh
# Runs the Rust tests of speed that hosts.sh doesn't, so that neither takes over a minute. It works
# on a copy, since hosts.sh may be running.
set -eu

mkdir -p dist/growth/hosts/rust
rm -rf dist/growth/hosts/rust/src dist/growth/hosts/rust/tests
cp -R hosts/rust/Cargo.toml hosts/rust/src hosts/rust/tests dist/growth/hosts/rust
stet build --lib rust pending.stet -o dist/growth/dist/rust
cargo test --offline --release --quiet --manifest-path dist/growth/hosts/rust/Cargo.toml \
  --test speed -- --skip large_lists:: --skip large_asks::
