use coach::simulation::{
    outing, training, FAULT, LAGS, LOPSIDED, PEAKS, STEERER, STROKES_PER_SIDE, TIRING,
};
use coach::SEATS;
use stet_paddle::{
    analyze, analyze_marked, default_settings, stet, Average, BadRecording, PauseKind, Report,
    Settings, Timing,
};

fn report(forces: &[f32], sample_rate: u32) -> Report {
    analyze(forces, &default_settings(sample_rate).unwrap()).unwrap()
}

fn assert_habits_are_found(sample_rate: u32, sides: usize) {
    let report = report(&outing(sample_rate, sides), sample_rate);

    assert_eq!(report.pauses.len(), sides - 1);
    for (side, pause) in report.pauses.iter().enumerate() {
        assert_eq!(pause.kind, PauseKind::SideChange);
        assert_eq!(pause.after_stroke, (side + 1) * STROKES_PER_SIDE - 1);
    }

    for (index, seat) in report.seats.iter().enumerate() {
        let missed = seat
            .timings
            .iter()
            .filter(|timing| **timing == Timing::Missed)
            .count();
        assert_eq!(missed, if index == STEERER { sides } else { 0 });
        assert_eq!(seat.strokes.len(), sides * STROKES_PER_SIDE - missed);

        let average = seat.average.as_ref().unwrap();
        assert_eq!(average.stroke_count, seat.strokes.len() - 2 * (sides - 1));
        let lag = average.entry_offset / f64::from(sample_rate);
        assert!(
            (lag - LAGS[index]).abs() < 0.003,
            "seat {index} lags by {lag} s"
        );
        let peak = average.shape.iter().copied().fold(0.0, f64::max);
        assert!(
            (peak / PEAKS[index] - 1.0).abs() < 0.01,
            "seat {index} peaks at {peak} N"
        );
    }
}

#[test]
fn the_crews_habits_are_found_at_each_sample_rate() {
    for sample_rate in [50, 100, 256, 1000] {
        assert_habits_are_found(sample_rate, 40);
    }
}

#[test]
fn drifting_zeros_and_knocks_change_no_seats_timing() {
    const ZEROS: [f32; SEATS] = [55.0, -100.0, 200.0, -200.0, -30.0, 0.0];
    const DRIFTS: [f32; SEATS] = [0.1, 0.0, -0.5, 0.5, -0.3, 0.4];
    for sample_rate in [50, 100, 256, 1000] {
        let mut forces = outing(sample_rate, 40);
        let clean = report(&forces, sample_rate);

        // A knock of 20 ms comes every 0.7 s, so at every part of a stroke in turn.
        let rate = sample_rate as usize;
        for (at, force) in forces.iter_mut().enumerate() {
            let (sample, seat) = (at / SEATS, at % SEATS);
            *force += ZEROS[seat] + DRIFTS[seat] * sample as f32 / rate as f32;
            if sample % (rate * 7 / 10) < rate / 50 {
                *force += 900.0;
            }
        }

        for (seat, clean) in report(&forces, sample_rate).seats.iter().zip(&clean.seats) {
            // Up to three strokes enter in the first 3 s, while the zero is being read.
            assert!((2..=3).contains(&(clean.strokes.len() - seat.strokes.len())));
            let lag = seat.average.as_ref().unwrap().entry_offset;
            let clean_lag = clean.average.as_ref().unwrap().entry_offset;
            assert!((lag - clean_lag).abs() / f64::from(sample_rate) < 0.002);
        }
    }
}

#[test]
fn a_five_hour_race_is_analyzed_whole() {
    assert_habits_are_found(200, 1520);
}

fn assert_faults_are_found(sample_rate: u32, sides: usize) {
    let (forces, marks) = training(sample_rate, sides);
    let report = analyze_marked(&forces, &marks, &default_settings(sample_rate).unwrap()).unwrap();
    let assert_lag = |average: &Option<Average>, expected: f64| {
        let lag = average.as_ref().unwrap().entry_offset / f64::from(sample_rate);
        assert!((lag - expected).abs() < 0.003, "{lag} s for {expected} s");
    };

    assert_eq!(report.pieces.len(), 3);
    for (index, seat) in report.seats.iter().enumerate() {
        let lean = if index == LOPSIDED { FAULT } else { 0.0 };
        let tiring = if index == TIRING { FAULT } else { 0.0 };

        // Neither fault shows in the average of the whole outing.
        assert_lag(&seat.average, LAGS[index]);
        assert_lag(&seat.left, LAGS[index] - lean);
        assert_lag(&seat.right, LAGS[index] + lean);
        for (piece, tiredness) in report.pieces.iter().zip([-tiring, 0.0, tiring]) {
            let (own, lag) = (&piece.seats[index], LAGS[index] + tiredness);
            assert_eq!(piece.stroke_count, sides * STROKES_PER_SIDE);
            assert_eq!(own.missed, if index == STEERER { sides } else { 0 });
            assert_lag(&own.average, lag);
            assert_lag(&own.left, lag - lean);
            assert_lag(&own.right, lag + lean);
        }
    }
}

#[test]
fn a_lopsided_paddler_and_a_tiring_one_show_at_each_sample_rate() {
    for sample_rate in [50, 100, 256, 1000] {
        assert_faults_are_found(sample_rate, 40);
    }
}

#[test]
fn one_mark_gives_the_sides_of_a_hundred_minute_piece() {
    assert_faults_are_found(200, 506);
}

#[test]
fn a_delayed_copy_of_the_lead_lags_by_exactly_its_delay() {
    const DELAYS: [usize; SEATS] = [0, 1, 2, 7, 20, 45];
    let mut forces = outing(100, 5);
    for at in 0..forces.len() {
        let original = (at / SEATS).checked_sub(DELAYS[at % SEATS]);
        forces[at] = original.map_or(0.0, |sample| forces[sample * SEATS]);
    }

    let seats = report(&forces, 100).seats;
    let lead = seats[0].average.as_ref().unwrap();
    for (seat, delay) in seats.iter().zip(DELAYS) {
        let average = seat.average.as_ref().unwrap();
        assert_eq!(average.entry_offset, delay as f64);
        assert_eq!(average.exit_offset, delay as f64);
        assert_eq!(average.entry_spread, 0.0);
        assert_eq!(average.stroke_count, lead.stroke_count);
        assert_eq!(average.shape, lead.shape);
    }
}

#[test]
fn a_stroke_that_the_recording_cuts_off_is_not_missed() {
    let forces = outing(100, 1);
    let whole = report(&forces, 100);
    let last_exit = whole.seats[0].strokes.last().unwrap().exit as usize;

    // Seat 3 is 90 ms late, so its blade is still in when the lead's has just come out.
    let cut = report(&forces[..(last_exit + 6) * SEATS], 100);
    assert_eq!(cut.seats[3].timings.len(), STROKES_PER_SIDE);
    assert_eq!(cut.seats[3].timings.last(), Some(&Timing::CutOff));
}

#[test]
fn a_bad_recording_is_refused_with_its_reason() {
    let settings = default_settings(100).unwrap();
    let mut forces = [0.0; 12];
    forces[8] = f32::NAN;
    assert!(matches!(
        analyze(&forces[..7], &settings),
        Err(stet::Error::Failed(BadRecording::PartialSample {
            extra_forces: 1
        }))
    ));
    assert!(matches!(
        analyze(&forces, &settings),
        Err(stet::Error::Failed(BadRecording::NotFinite {
            sample: 1,
            seat: 2
        }))
    ));
}

#[test]
fn a_setting_outside_its_range_is_refused() {
    assert!(default_settings(0).is_err());
    let usual = default_settings(100).unwrap();
    for settings in [
        Settings {
            water_force: 0.0,
            ..usual
        },
        Settings {
            min_peak: f32::NAN,
            ..usual
        },
        Settings {
            edge_share: 1.5,
            ..usual
        },
        Settings {
            pause_percent: 99,
            ..usual
        },
        Settings {
            shape_points: 1,
            ..usual
        },
    ] {
        assert!(
            matches!(analyze(&[], &settings), Err(stet::Error::Call(_))),
            "{settings:?}"
        );
    }
}
