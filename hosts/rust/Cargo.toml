[package]
name = "mirror"
version = "0.1.0"
edition = "2021"

[dependencies]
stet_pending = { path = "../../dist/rust" }

# A plain `cargo test` leaves these out. test/hosts.sh and test/growth.sh each run a part.
[[test]]
name = "speed"
test = false
