[package]
name = "coach"
version = "0.1.0"
edition = "2021"

[dependencies]
stet_paddle = { path = "../../dist/rust" }
