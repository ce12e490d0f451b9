//! Lays a report out as text. Seats are numbered from 1, as they are in the canoe.

use stet_paddle::{Average, PauseKind, Piece, Report, Timing};

pub fn summary(report: &Report, sample_rate: u32) -> String {
    let count = |kind| {
        report
            .pauses
            .iter()
            .filter(|pause| pause.kind == kind)
            .count()
    };
    format!(
        "side changes: {}, rests: {}, gaps by the lead alone: {}\n\n{}\n{}\n{}{}",
        count(PauseKind::SideChange),
        count(PauseKind::Rest),
        count(PauseKind::LeadMissed),
        timing_table(report, sample_rate),
        shapes(report),
        side_table(report, sample_rate),
        piece_tables(report, sample_rate),
    )
}

fn milliseconds(samples: f64, sample_rate: u32) -> i64 {
    (samples * 1000.0 / f64::from(sample_rate)).round() as i64
}

fn timing_table(report: &Report, sample_rate: u32) -> String {
    let ms = |samples: f64| milliseconds(samples, sample_rate);
    let mut text = String::from("seat  strokes  missed  averaged  entry ms  spread ms  exit ms\n");
    for (index, seat) in report.seats.iter().enumerate() {
        let missed = seat
            .timings
            .iter()
            .filter(|timing| **timing == Timing::Missed)
            .count();
        text += &format!("{:4} {:8} {missed:7} ", index + 1, seat.strokes.len());
        text += &match &seat.average {
            Some(average) => format!(
                "{:9} {:+9} {:10} {:+8}\n",
                average.stroke_count,
                ms(average.entry_offset),
                ms(average.entry_spread),
                ms(average.exit_offset),
            ),
            None => format!("{:9} {:>9} {:>10} {:>8}\n", 0, "-", "-", "-"),
        };
    }
    text
}

/// Draws every seat's average stroke to the same scale.
fn shapes(report: &Report) -> String {
    const BARS: [char; 9] = [' ', '▁', '▂', '▃', '▄', '▅', '▆', '▇', '█'];
    let averages = report.seats.iter().flat_map(|seat| &seat.average);
    let top = averages
        .flat_map(|average| &average.shape_against_lead)
        .copied()
        .fold(0.0, f64::max);
    let bar = |force: &f64| BARS[(force.max(0.0) / top * 8.0).round() as usize];

    let mut text = String::from("seat  average stroke on the lead's clock (right is late)\n");
    for (index, seat) in report.seats.iter().enumerate() {
        if let Some(average) = &seat.average {
            let bars: String = average.shape_against_lead.iter().map(bar).collect();
            text += &format!("{:4}  |{bars}|\n", index + 1);
        }
    }
    text
}

/// Shows each seat's entry offset on its own left and its own right.
fn side_table(report: &Report, sample_rate: u32) -> String {
    let mut text = String::from("seat  left entry ms  right entry ms\n");
    for (index, seat) in report.seats.iter().enumerate() {
        text += &format!(
            "{:4} {:>14} {:>15}\n",
            index + 1,
            entry_offset(&seat.left, sample_rate),
            entry_offset(&seat.right, sample_rate),
        );
    }
    text
}

fn piece_tables(report: &Report, sample_rate: u32) -> String {
    let mut text = String::new();
    for (index, piece) in report.pieces.iter().enumerate() {
        let start = report.seats[0].strokes[piece.first_stroke].entry / sample_rate as usize;
        text += &format!(
            "\npiece {}: from {}:{:02}, {} strokes a minute\n",
            index + 1,
            start / 60,
            start % 60,
            strokes_a_minute(piece, sample_rate),
        );
        text += "seat  missed  entry ms  left entry ms  right entry ms\n";
        for (index, seat) in piece.seats.iter().enumerate() {
            text += &format!(
                "{:4} {:7} {:>9} {:>14} {:>15}\n",
                index + 1,
                seat.missed,
                entry_offset(&seat.average, sample_rate),
                entry_offset(&seat.left, sample_rate),
                entry_offset(&seat.right, sample_rate),
            );
        }
    }
    text
}

fn strokes_a_minute(piece: &Piece, sample_rate: u32) -> String {
    match piece.period {
        // A lone stroke of one sample has no pace.
        0 => "-".into(),
        period => format!("{:.0}", 60.0 * f64::from(sample_rate) / period as f64),
    }
}

fn entry_offset(average: &Option<Average>, sample_rate: u32) -> String {
    match average {
        Some(average) => format!("{:+}", milliseconds(average.entry_offset, sample_rate)),
        None => "-".into(),
    }
}
