#!/bin/sh
# Builds the crate, and runs the Rust caller's tests, its demo and the examples in README.md.
set -eu

stet build --lib rust pending.stet -o dist/rust
export CARGO_TARGET_DIR=dist/target
cargo test --offline --release --quiet --manifest-path hosts/rust/Cargo.toml
cargo test --offline --release --quiet --manifest-path hosts/rust/Cargo.toml \
  --test speed -- large_lists:: large_asks::
cargo run --offline --release --quiet --manifest-path hosts/rust/Cargo.toml

# Each example is cut out of README.md each time, so that what runs is what a reader would copy.
mkdir -p dist/readme/src
cp test/readme/Cargo.toml dist/readme
for number in $(seq "$(grep -c '^```rust' README.md)"); do
  awk -v wanted=$number '/^```/ { inside = /rust/ && ++seen == wanted; next } inside' README.md \
    > dist/readme/src/main.rs
  cargo run --offline --release --quiet --manifest-path dist/readme/Cargo.toml
done > dist/readme/printed
diff - dist/readme/printed <<'END'
Create { id: 1, item: Item { parent: 0, name: "a.txt", kind: File("hash of a") } }
Create { id: 2, item: Item { parent: 0, name: "b.txt", kind: File("hash of b") } }
Move { id: 1, parent: 0, name: ".pending-1" }
Move { id: 2, parent: 0, name: "a.txt" }
Move { id: 1, parent: 0, name: "b.txt" }
1 Create { id: 1, item: Item { parent: 0, name: "photos", kind: Folder } }
3 Create { id: 3, item: Item { parent: 1, name: "b.jpg", kind: File("hash of b") } }
2 Create { id: 2, item: Item { parent: 1, name: "a.jpg", kind: File("hash of a") } }
sent video.mp4
no room for photo.jpg
deleted 1
sent photo.jpg
END

# The last of them, the client for a full remote, has tests of its own. Some bring their own
# `send`, so they get a copy without that function.
tests=dist/readme/tests/full_remote
mkdir -p $tests
cp test/readme/full_remote.rs $tests/main.rs
cp hosts/rust/tests/dice/mod.rs $tests/dice.rs
cp dist/readme/src/main.rs $tests/client.rs
sed '/^fn send(/,/^}/d' $tests/client.rs > $tests/client_without_send.rs
cargo test --offline --release --quiet --manifest-path dist/readme/Cargo.toml
