use coach::{marks::MarkFile, simulation, summary::summary};
use std::{env, error::Error, fs, process::ExitCode};
use stet_paddle::{analyze_marked, default_settings, stet, AnalyzeMarkedFailure, Settings};

const USAGE: &str = "usage: coach [FILE SAMPLE_RATE [MARKS]]
FILE holds interleaved little-endian f32 forces. Without it, the crew is simulated.
MARKS has a mark on each line: a sample, then left, right or change.";

fn main() -> ExitCode {
    match run() {
        Ok(()) => ExitCode::SUCCESS,
        Err(error) => {
            eprintln!("{error}");
            ExitCode::FAILURE
        }
    }
}

fn run() -> Result<(), Box<dyn Error>> {
    let arguments: Vec<String> = env::args().skip(1).collect();
    let tables = match arguments.as_slice() {
        [] => summarize_simulation()?,
        [path, rate] => summarize_file(path, rate, &MarkFile::default())?,
        [path, rate, marks] => summarize_file(path, rate, &MarkFile::read(marks)?)?,
        _ => return Err(USAGE.into()),
    };
    print!("{tables}");
    Ok(())
}

fn summarize_simulation() -> Result<String, Box<dyn Error>> {
    let sample_rate = 100;
    let (forces, marks) = simulation::training(sample_rate, 8);
    let report = analyze_marked(&forces, &marks, &settings(sample_rate)?)?;
    Ok(summary(&report, sample_rate))
}

fn summarize_file(path: &str, rate: &str, file: &MarkFile) -> Result<String, Box<dyn Error>> {
    let forces = read_forces(path)?;
    let sample_rate = rate.parse().map_err(|_| USAGE)?;
    match analyze_marked(&forces, &file.marks, &settings(sample_rate)?) {
        Ok(report) => Ok(summary(&report, sample_rate)),
        Err(stet::Error::Failed(AnalyzeMarkedFailure::BadMark(reason))) => {
            Err(file.explain(&reason).into())
        }
        Err(error) => Err(error.into()),
    }
}

fn settings(sample_rate: u32) -> Result<Settings, stet::CallError> {
    // Each point of a shape is drawn as one character.
    Ok(Settings {
        shape_points: 53,
        ..default_settings(sample_rate)?
    })
}

fn read_forces(path: &str) -> Result<Vec<f32>, String> {
    let bytes = fs::read(path).map_err(|error| format!("{path}: {error}"))?;
    if bytes.len() % 4 != 0 {
        return Err(format!("{path} ends partway through a force"));
    }
    Ok(bytes
        .chunks_exact(4)
        .map(|b| f32::from_le_bytes([b[0], b[1], b[2], b[3]]))
        .collect())
}
