[package]
name = "mirror"
version = "0.1.0"
edition = "2021"

[dependencies]
stet_pending = { path = "../../dist/rust" }

# test/growth.sh runs these.
[[test]]
name = "growth"
test = false

[[test]]
name = "mass_edits"
test = false
