use coach::{simulation, summary::summary};
use std::{env, error::Error, fs, process::ExitCode};
use stet_paddle::{analyze, default_settings, Settings};

const USAGE: &str = "usage: coach [FILE SAMPLE_RATE]
FILE holds interleaved little-endian f32 forces. Without it, the crew is simulated.";

fn main() -> ExitCode {
    match run() {
        Ok(()) => ExitCode::SUCCESS,
        Err(error) => {
            eprintln!("{error}");
            ExitCode::FAILURE
        }
    }
}

fn run() -> Result<(), Box<dyn Error>> {
    let arguments: Vec<String> = env::args().skip(1).collect();
    let (forces, sample_rate) = match arguments.as_slice() {
        [] => (simulation::outing(100, 25), 100),
        [path, rate] => (read_forces(path)?, rate.parse().map_err(|_| USAGE)?),
        _ => return Err(USAGE.into()),
    };

    // Each point of a shape is drawn as one character.
    let settings = Settings {
        shape_points: 53,
        ..default_settings(sample_rate)?
    };
    print!("{}", summary(&analyze(&forces, &settings)?, sample_rate));
    Ok(())
}

fn read_forces(path: &str) -> Result<Vec<f32>, String> {
    let bytes = fs::read(path).map_err(|error| format!("{path}: {error}"))?;
    if bytes.len() % 4 != 0 {
        return Err(format!("{path} ends partway through a force"));
    }
    Ok(bytes
        .chunks_exact(4)
        .map(|b| f32::from_le_bytes([b[0], b[1], b[2], b[3]]))
        .collect())
}
