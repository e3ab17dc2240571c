#!/bin/sh
# Builds the library as a crate, and runs the Rust caller and its tests.
set -eu

stet build --lib rust mosaic.stet -o dist/rust
cargo test --offline --quiet --manifest-path hosts/rust/Cargo.toml
cargo run --offline --quiet --manifest-path hosts/rust/Cargo.toml > dist/packing-list.txt
grep '^total' dist/packing-list.txt
