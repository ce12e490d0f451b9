//! A small caller of the paddle library.

pub mod simulation;

pub const SEATS: usize = 6;
