//! Makes up a noisy recording of a crew whose habits are known.

use crate::SEATS;
use std::f64::consts::PI;
use stet_paddle::{Mark, MarkKind};

/// How many seconds after the beat each seat enters, on average.
pub const LAGS: [f64; SEATS] = [0.0, 0.02, -0.05, 0.09, 0.0, 0.04];
/// Each seat's peak force, in newtons.
pub const PEAKS: [f64; SEATS] = [220.0, 200.0, 280.0, 260.0, 110.0, 170.0];
pub const STROKES_PER_SIDE: usize = 12;
/// This seat misses one stroke in the middle of each side, to steer.
pub const STEERER: usize = 5;
/// In training, this seat is early by `FAULT` on its left, and as late on its right.
pub const LOPSIDED: usize = 4;
/// In training, this seat is later by `FAULT` in each piece than in the one before.
pub const TIRING: usize = 1;
/// In seconds.
pub const FAULT: f64 = 0.05;

const REST_SECONDS: usize = 30;
const PERIOD: f64 = 0.95;
const TIME_IN_WATER: f64 = 0.52;
const SIDE_CHANGE: f64 = 0.5;
const SIDE: f64 = STROKES_PER_SIDE as f64 * PERIOD + SIDE_CHANGE;

/// Returns interleaved forces for this many sides, which last about 12 seconds each.
pub fn outing(sample_rate: u32, sides: usize) -> Vec<f32> {
    piece(sample_rate, sides, |seat, _| LAGS[seat])
}

/// Returns three such pieces with rests between them, and a mark for the side that each starts on.
pub fn training(sample_rate: u32, sides: usize) -> (Vec<f32>, Vec<Mark>) {
    let (mut forces, mut marks) = (Vec::new(), Vec::new());
    for (kind, tiredness) in [
        (MarkKind::Left, -FAULT),
        (MarkKind::Right, 0.0),
        (MarkKind::Left, FAULT),
    ] {
        if !forces.is_empty() {
            forces.extend(vec![0.0; REST_SECONDS * sample_rate as usize * SEATS]);
        }
        let sample = (forces.len() / SEATS) as i64;
        marks.push(Mark { sample, kind });
        forces.extend(piece(sample_rate, sides, |seat, side| {
            let lead_is_left = (kind == MarkKind::Left) == (side % 2 == 0);
            let fault = match seat {
                TIRING => tiredness,
                LOPSIDED if lead_is_left => -FAULT,
                LOPSIDED => FAULT,
                _ => 0.0,
            };
            LAGS[seat] + fault
        }));
    }
    (forces, marks)
}

/// `lag` takes a seat, and how many side changes there have been.
fn piece(sample_rate: u32, sides: usize, lag: impl Fn(usize, usize) -> f64) -> Vec<f32> {
    let rate = f64::from(sample_rate);
    let samples = ((sides as f64 * SIDE + 2.0) * rate) as usize;
    let mut noise = Noise(1);
    let mut forces: Vec<f32> = (0..samples * SEATS)
        .map(|_| noise.within(4.0) as f32)
        .collect();

    for beat in 0..sides * STROKES_PER_SIDE {
        let (side, stroke) = (beat / STROKES_PER_SIDE, beat % STROKES_PER_SIDE);
        let on_time = 1.0 + side as f64 * SIDE + stroke as f64 * PERIOD;
        let effort = if side > 0 && stroke == 0 { 0.6 } else { 1.0 };
        for seat in 0..SEATS {
            if seat == STEERER && stroke == STROKES_PER_SIDE / 2 {
                continue;
            }
            let start = (on_time + lag(seat, side) + noise.within(0.015)) * rate;
            let length = TIME_IN_WATER * rate;
            for sample in start.ceil() as usize..(start + length).ceil() as usize {
                let force = effort * PEAKS[seat] * pull((sample as f64 - start) / length);
                forces[sample * SEATS + seat] += force as f32;
            }
        }
    }
    forces
}

/// The share of the peak force at a phase from 0 to 1. It rises faster than it falls.
fn pull(phase: f64) -> f64 {
    (PI * phase.powf(0.75)).sin()
}

/// A linear congruential generator, so that every run makes the same recording.
struct Noise(u64);

impl Noise {
    fn within(&mut self, limit: f64) -> f64 {
        self.0 = self
            .0
            .wrapping_mul(6364136223846793005)
            .wrapping_add(1442695040888963407);
        (self.0 as f64 / u64::MAX as f64 * 2.0 - 1.0) * limit
    }
}
