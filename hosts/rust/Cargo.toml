[package]
name = "club"
version = "0.1.0"
edition = "2021"

[dependencies]
stet_mosaic = { path = "../../dist/rust" }
