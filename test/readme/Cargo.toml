# test/hosts.sh builds README.md's examples with this, in dist/readme.
[package]
name = "readme"
version = "0.1.0"
edition = "2021"

[dependencies]
stet_pending = { path = "../rust" }
