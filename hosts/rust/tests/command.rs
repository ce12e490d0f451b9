use std::{
    fs,
    path::Path,
    process::{Command, Output},
};

fn run_on_file(name: &str, forces: &[f32]) -> Output {
    let path = Path::new(env!("CARGO_TARGET_TMPDIR")).join(name);
    let bytes: Vec<u8> = forces
        .iter()
        .flat_map(|force| force.to_le_bytes())
        .collect();
    fs::write(&path, bytes).unwrap();
    Command::new(env!("CARGO_BIN_EXE_coach"))
        .arg(path)
        .arg("100")
        .output()
        .unwrap()
}

#[test]
fn a_file_is_summarized_in_milliseconds() {
    let mut forces = vec![0.0; 6 * 400];
    for sample in (100..400).filter(|sample| sample % 100 < 40) {
        forces[6 * sample] = 200.0;
        forces[6 * (sample + 3) + 1] = 100.0;
    }

    let output = run_on_file("two_seats.f32", &forces);
    assert!(output.status.success());
    let text = String::from_utf8(output.stdout).unwrap();
    let row = |line| {
        text.lines()
            .nth(line)
            .unwrap()
            .split_whitespace()
            .collect::<Vec<_>>()
    };
    assert_eq!(row(4), ["2", "3", "0", "3", "+30", "0", "+30"]);
    assert_eq!(row(5), ["3", "0", "3", "0"]);
}

#[test]
fn a_truncated_file_is_refused() {
    let output = run_on_file("truncated.f32", &[0.0; 8]);
    assert_eq!(output.status.code(), Some(1));
    assert_eq!(output.stderr, b"the last sample has 2 of its 6 forces\n");
}
