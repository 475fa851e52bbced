[package]
name = "front"
version = "0.1.0"
edition = "2021"

[dependencies]
stet_waiting_room = { path = "../../dist/rust" }
