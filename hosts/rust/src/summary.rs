//! Lays a report out as text. Seats are numbered from 1, as they are in the canoe.

use stet_paddle::{PauseKind, Report, Timing};

pub fn summary(report: &Report, sample_rate: u32) -> String {
    let count = |kind| {
        report
            .pauses
            .iter()
            .filter(|pause| pause.kind == kind)
            .count()
    };
    format!(
        "side changes: {}, rests: {}, gaps by the lead alone: {}\n\n{}\n{}",
        count(PauseKind::SideChange),
        count(PauseKind::Rest),
        count(PauseKind::LeadMissed),
        timing_table(report, sample_rate),
        shapes(report),
    )
}

fn timing_table(report: &Report, sample_rate: u32) -> String {
    let ms = |samples: f64| (samples * 1000.0 / f64::from(sample_rate)).round() as i64;
    let mut text = String::from("seat  strokes  missed  averaged  entry ms  spread ms  exit ms\n");
    for (index, seat) in report.seats.iter().enumerate() {
        let missed = seat
            .timings
            .iter()
            .filter(|timing| **timing == Timing::Missed)
            .count();
        text += &format!("{:4} {:8} {missed:7} ", index + 1, seat.strokes.len());
        text += &match &seat.average {
            Some(average) => format!(
                "{:9} {:+9} {:10} {:+8}\n",
                average.stroke_count,
                ms(average.entry_offset),
                ms(average.entry_spread),
                ms(average.exit_offset),
            ),
            None => format!("{:9}\n", 0),
        };
    }
    text
}

/// Draws every seat's average stroke to the same scale.
fn shapes(report: &Report) -> String {
    const BARS: [char; 9] = [' ', '▁', '▂', '▃', '▄', '▅', '▆', '▇', '█'];
    let averages = report.seats.iter().flat_map(|seat| &seat.average);
    let top = averages
        .flat_map(|average| &average.shape_against_lead)
        .copied()
        .fold(0.0, f64::max);
    let bar = |force: &f64| BARS[(force.max(0.0) / top * 8.0).round() as usize];

    let mut text = String::from("seat  average stroke on the lead's clock (right is late)\n");
    for (index, seat) in report.seats.iter().enumerate() {
        if let Some(average) = &seat.average {
            let bars: String = average.shape_against_lead.iter().map(bar).collect();
            text += &format!("{:4}  |{bars}|\n", index + 1);
        }
    }
    text
}
