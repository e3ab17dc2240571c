//! A small stand-in for the club's tool, which keeps the artwork and does the printing.

pub mod print;
pub mod sample;

/// Has `cargo test` run the example in README.md.
#[cfg(doctest)]
#[doc = include_str!("../../../README.md")]
struct Readme;
