//! Reads a file of marks, one to a line, such as `1200 left`.

use std::fs;
use stet_paddle::{BadMark, Mark, MarkKind};

#[derive(Default)]
pub struct MarkFile {
    pub marks: Vec<Mark>,
    /// The file and line of each mark.
    places: Vec<String>,
}

impl MarkFile {
    pub fn read(path: &str) -> Result<Self, String> {
        let bytes = fs::read(path).map_err(|error| format!("{path}: {error}"))?;
        let mut file = Self::default();
        for (index, line) in String::from_utf8_lossy(&bytes).lines().enumerate() {
            if line.trim().is_empty() {
                continue;
            }
            let place = format!("{path}, line {}", index + 1);
            let mark = parse(line)
                .ok_or_else(|| format!("{place}: expected a sample, then left, right or change"))?;
            file.marks.push(mark);
            file.places.push(place);
        }
        Ok(file)
    }

    /// Adds the line to the library's reason for refusing one of these marks.
    pub fn explain(&self, reason: &BadMark) -> String {
        let (BadMark::OutsideRecording { index } | BadMark::OutOfOrder { index }) = reason;
        format!("{}: {reason}", self.places[*index])
    }
}

fn parse(line: &str) -> Option<Mark> {
    let (sample, word) = line.trim().split_once(char::is_whitespace)?;
    let kind = match word.trim() {
        "left" => MarkKind::Left,
        "right" => MarkKind::Right,
        "change" => MarkKind::Change,
        _ => return None,
    };
    let sample = sample.parse().ok()?;
    Some(Mark { sample, kind })
}
