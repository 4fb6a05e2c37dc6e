#!/bin/sh
# Builds the crate, and runs the Rust caller's tests, its demo and the example in README.md.
set -eu

stet build --lib rust pending.stet -o dist/rust
export CARGO_TARGET_DIR=dist/target
cargo test --offline --release --quiet --manifest-path hosts/rust/Cargo.toml
cargo run --offline --release --quiet --manifest-path hosts/rust/Cargo.toml

# The example is cut out of README.md each time, so that what runs is what a reader would copy.
mkdir -p dist/readme/src
sed -n '/^```rust$/,/^```$/p' README.md | sed '/^```/d' > dist/readme/src/main.rs
sed 's/"mirror"/"readme"/' hosts/rust/Cargo.toml > dist/readme/Cargo.toml
cargo run --offline --release --quiet --manifest-path dist/readme/Cargo.toml > dist/readme/printed
diff - dist/readme/printed <<'END'
Create { id: 1, item: Item { parent: 0, name: "a.txt", kind: File("hash of a") } }
Create { id: 2, item: Item { parent: 0, name: "b.txt", kind: File("hash of b") } }
Move { id: 1, parent: 0, name: ".pending-1" }
Move { id: 2, parent: 0, name: "a.txt" }
Move { id: 1, parent: 0, name: "b.txt" }
END
