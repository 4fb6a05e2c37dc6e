[package]
name = "mirror"
version = "0.1.0"
edition = "2021"

[dependencies]
stet_pending = { path = "../../dist/rust" }
