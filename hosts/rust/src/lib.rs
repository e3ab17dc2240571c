//! A small stand-in for the club's tool, which keeps the artwork and does the printing.

pub mod print;
pub mod sample;
