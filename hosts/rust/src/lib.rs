//! A small caller of the paddle library, which prints its tables for a coach.

pub mod marks;
pub mod simulation;
pub mod summary;

pub const SEATS: usize = 6;
