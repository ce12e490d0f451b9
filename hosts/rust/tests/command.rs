use std::{
    f32::consts::PI,
    fs,
    path::{Path, PathBuf},
    process::{Command, Output},
};

fn write_file(name: &str, bytes: &[u8]) -> PathBuf {
    let path = Path::new(env!("CARGO_TARGET_TMPDIR")).join(name);
    fs::write(&path, bytes).unwrap();
    path
}

fn command_for(name: &str, forces: &[f32]) -> Command {
    let bytes: Vec<u8> = forces
        .iter()
        .flat_map(|force| force.to_le_bytes())
        .collect();
    let mut command = Command::new(env!("CARGO_BIN_EXE_coach"));
    command.arg(write_file(name, &bytes)).arg("100");
    command
}

fn run_on_file(name: &str, forces: &[f32]) -> Output {
    command_for(name, forces).output().unwrap()
}

/// Runs on two pieces with a side change in each. The fifth seat is empty.
fn run_with_marks(name: &str, marks: &str) -> Output {
    let mut forces = vec![0.0; 6 * 4000];
    for beat in 0..24 {
        let run = beat / 6;
        let on_time: usize = [500, 1150, 2500, 3150][run] + 100 * (beat % 6);
        let moved = on_time.checked_add_signed([-4, 5, -13, 14][run]).unwrap();
        for (seat, start) in [
            (0, on_time),
            (1, moved),
            (2, moved),
            (3, on_time + 7),
            (5, on_time),
        ] {
            if (seat, beat) == (5, 14) {
                continue;
            }
            for t in 0..=50 {
                forces[6 * (start + t) + seat] = (10 * t.min(50 - t)).min(200) as f32;
            }
        }
    }
    command_for(&format!("{name}.f32"), &forces)
        .arg(write_file(&format!("{name}.marks"), marks.as_bytes()))
        .output()
        .unwrap()
}

#[test]
fn a_file_is_summarized_in_milliseconds() {
    let mut forces = vec![0.0; 6 * 400];
    for sample in (100..400).filter(|sample| sample % 100 < 40) {
        forces[6 * sample] = 200.0;
        forces[6 * (sample + 3) + 1] = 100.0;
    }

    let output = run_on_file("two_seats.f32", &forces);
    assert!(output.status.success());
    let text = String::from_utf8(output.stdout).unwrap();
    let row = |line| {
        text.lines()
            .nth(line)
            .unwrap()
            .split_whitespace()
            .collect::<Vec<_>>()
    };
    assert_eq!(row(4), ["2", "3", "0", "3", "+30", "0", "+30"]);
    assert_eq!(row(5), ["3", "0", "3", "0", "-", "-", "-"]);
}

#[test]
fn an_empty_seat_has_a_dash_for_each_average() {
    let mut forces = vec![0.0; 6 * 4000];
    for sample in (500..3500).filter(|sample| sample % 100 < 60) {
        let force = 80.0 * (PI * (sample % 100) as f32 / 60.0).sin();
        for seat in [0, 2, 3, 4, 5] {
            forces[6 * sample + seat] = force.round();
        }
    }

    let text = String::from_utf8(run_on_file("empty_seat.f32", &forces).stdout).unwrap();
    assert_eq!(
        text.lines().skip(2).take(3).collect::<Vec<_>>(),
        [
            "seat  strokes  missed  averaged  entry ms  spread ms  exit ms",
            "   1       30       0        30        +0          0       +0",
            "   2        0      30         0         -          -        -",
        ]
    );
}

#[test]
fn a_truncated_file_is_refused() {
    let output = run_on_file("truncated.f32", &[0.0; 8]);
    assert_eq!(output.status.code(), Some(1));
    assert_eq!(output.stderr, b"the last sample has 2 of its 6 forces\n");
}

#[test]
fn sides_and_pieces_follow_the_other_tables() {
    let output = run_with_marks("good", "0 left\r\n\r\n 1100\tchange \n3400  right");
    assert!(output.status.success());
    let text = String::from_utf8(output.stdout).unwrap();
    assert_eq!(
        text.splitn(4, "\n\n").last().unwrap(),
        "\
seat  left entry ms  right entry ms
   1             +0              +0
   2           +100             -80
   3            -80            +100
   4            +70             +70
   5              -               -
   6             +0              +0

piece 1: from 0:05, 60 strokes a minute
seat  missed  entry ms  left entry ms  right entry ms
   1       0        +0             +0              +0
   2       0        +0            +50             -40
   3       0        +0            -40             +50
   4       0       +70            +70             +70
   5      12         -              -               -
   6       0        +0             +0              +0

piece 2: from 0:25, 60 strokes a minute
seat  missed  entry ms  left entry ms  right entry ms
   1       0        +0             +0              +0
   2       0       +20           +140            -130
   3       0       +20           -130            +140
   4       0       +70            +70             +70
   5      12         -              -               -
   6       1        +0             +0              +0
"
    );
}

#[test]
fn every_line_of_a_table_of_numbers_is_as_wide_as_its_heading() {
    for marks in ["", "0 left", "0 left\n3400 right"] {
        let text = String::from_utf8(run_with_marks("widths", marks).stdout).unwrap();
        let tables = text.split("\n\n").filter(|table| table.contains(" ms"));
        assert_eq!(tables.clone().count(), 4);
        for table in tables {
            let mut lines = table.lines().skip_while(|line| !line.starts_with("seat"));
            let heading = lines.next().unwrap();
            for line in lines {
                assert_eq!(line.trim_end().len(), heading.len(), "{line}");
            }
        }
    }
}

fn assert_marks_are_refused(name: &str, marks: &str, ending: &str) {
    let output = run_with_marks(name, marks);
    assert_eq!(output.status.code(), Some(1));
    assert_eq!(output.stdout, b"");
    let message = String::from_utf8(output.stderr).unwrap();
    assert!(
        message.ends_with(&format!("{name}.marks, {ending}\n")),
        "{message}"
    );
}

#[test]
fn a_line_that_is_not_a_mark_is_named() {
    for line in ["1200 port", "1200", "left", "12.5 left", "1200 left right"] {
        assert_marks_are_refused(
            "unreadable",
            &format!("0 left\n{line}\n"),
            "line 2: expected a sample, then left, right or change",
        );
    }
}

#[test]
fn a_mark_that_the_library_refuses_is_named_by_its_line() {
    for marks in ["4000 left\n", "-1 left\n"] {
        assert_marks_are_refused(
            "outside",
            marks,
            "line 1: the mark at index 0 is outside the recording",
        );
    }
    assert_marks_are_refused(
        "unordered",
        "900 left\n\n800 change\n",
        "line 3: the mark at index 1 is earlier than the one before it",
    );
}

/// Runs the caller with arguments that it has to refuse, and returns its message.
fn refusal(arguments: &[&str]) -> String {
    let output = Command::new(env!("CARGO_BIN_EXE_coach"))
        .args(arguments)
        .output()
        .unwrap();
    assert_eq!(output.status.code(), Some(1));
    assert_eq!(output.stdout, b"");
    String::from_utf8(output.stderr).unwrap()
}

fn good_file(name: &str) -> String {
    let path = write_file(name, &[0; 4 * 6 * 4000]);
    path.to_str().unwrap().into()
}

#[test]
fn a_sample_rate_that_is_missing_or_not_a_number_gets_the_usage() {
    let file = good_file("no_rate.f32");
    assert!(refusal(&[&file]).starts_with("usage: coach"));
    assert!(refusal(&[&file, "fast"]).starts_with("usage: coach"));
}

#[test]
fn a_file_that_does_not_exist_is_named() {
    let file = good_file("no_marks.f32");
    assert!(refusal(&["absent.f32", "100"]).starts_with("absent.f32: "));
    assert!(refusal(&[&file, "100", "absent.marks"]).starts_with("absent.marks: "));
}

#[test]
fn a_sample_rate_of_0_is_named() {
    assert!(refusal(&[&good_file("rate_0.f32"), "0"]).contains("sample_rate"));
}
