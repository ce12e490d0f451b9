// Generated outings and marks, checked against what the crew really did.

import /paddle { Report, analyze, analyze_marked }
import /src/averaging { Average }
import /src/fixtures { change_at, left_at, right_at }
import /src/marks { Mark, MarkKind }
import /src/sides { Side }
import /src/tuning { Settings, default_settings }

import ./support/checks { is_mean }
import ./support/crew { Crew }
import ./support/inputs { Lag }
import ./support/shapes { flat }

const settings = Settings { ..default_settings(100), shape_points: 5 }

// The second and third seats take this stroke, unless they skip it. The fourth is the lead,
// delayed.
type Beat { lag: Lag, length: PullLength, extra_force: u8, skip: Skip, gap: Gap }
type PullLength = Int where 30 <= it <= 45

// One value in six is a skip, and one in eight is each kind of break, so that most strokes count.
type Skip = Int where 0 <= it < 6
type Gap = Int where 0 <= it < 8

const skipped = 3
const quick_change = 3
const slow_change = 4
const rest = 5

fn Beat.force(self) -> F64 { 100.0 + F64(@extra_force) }

fn Beat.period(self) -> Int {
  if @gap == rest { 400 } else if @gap == slow_change { 160 } else { 100 }
}

fn entry_of(index: Int, beats: [Beat]) -> Int { 350 + beats[..index].sum(beat => beat.period()) }

// Each stroke is a steady pull, on a sensor with a zero of its own.
fn recording_of(beats: [Beat]) -> List<F32> {
  var crew = Crew.idle(entry_of(beats.size, beats) + 100)
  for seat in 0..6 { crew.shift(seat, -20 * seat) }
  for index, beat in beats {
    entry = entry_of(index, beats)
    crew.add(0, entry, flat(200.0))
    crew.add(3, entry + 7, flat(200.0))
    if beat.skip == skipped { continue }
    for seat in [1, 2] {
      crew.add(seat, entry + beat.lag, flat(beat.force(), beat.length + 1))
    }
  }

  crew.forces
}

fn marks_in(forces: [F32], drawn: [(u16, MarkKind)]) -> List<Mark> {
  marks = drawn.map(((at, kind)) => Mark { sample: Int(at) * 37 % (forces.size / 6), kind })
  marks.sorted_by(mark => mark.sample)
}

test "marks alter no stroke, period, pair or offset" (
  beats: [Beat; 12],
  drawn: [(u16, MarkKind); 6],
) {
  forces = recording_of(beats)
  unmarked = analyze(forces, settings).seats
  for index, seat in analyze_marked(forces, marks_in(forces, drawn), settings).seats {
    expect seat.strokes == unmarked[index].strokes and seat.periods == unmarked[index].periods
    for beat, timing in seat.timings {
      before = unmarked[index].timings[beat]
      expect timing == before or before is :counted(pair) and timing == :beside_pause(pair)
    }
  }
}

test "a seat that never skips two in a row is counted where the lead is, unless it skips at a change" (
  habits: [(Lag, Bool); 16],
  drawn: [(u16, MarkKind); 3],
) {
  var beats = List<Beat>()
  for (lag, would_skip) in habits {
    skips = would_skip and beats.last() is some(before) and before.skip != skipped
    beats.push(Beat {
      lag,
      length: 40,
      extra_force: 0,
      skip: if skips { skipped } else { 0 },
      gap: 0,
    })
  }

  forces = recording_of(beats)
  seats = analyze_marked(forces, marks_in(forces, drawn), settings).seats
  for index, beat in beats {
    timing = seats[1].timings[index]
    if beat.skip == skipped {
      expect timing == :missed
    } else {
      expect timing.pair()?.entry_offset == beat.lag

      // The only pauses are marked changes. A skip in the first or last row isn't a lone miss.
      skips_at_a_change = [index - 1, index + 1].any(other => {
        0 < other < 15
          and beats[other].skip == skipped
          and seats[0].timings[other] is not :counted(_)
      })

      expect (timing is :counted(_))
        == (seats[0].timings[index] is :counted(_) and not skips_at_a_change)
    }
  }
}

fn expect_average_of(beats: [Beat], actual: Average?) {
  expect (actual is none) == beats.is_empty()
  average = actual else return
  expect average.stroke_count == beats.size
  expect is_mean(average.entry_offset, beats, beat => F64(beat.lag))
  expect is_mean(average.exit_offset, beats, beat => F64(beat.lag + beat.length - 40))
  expect is_mean(
    average.entry_spread.powi(2),
    beats,
    beat => (F64(beat.lag) - average.entry_offset).powi(2),
  )
  expect average.shape.size == 5 and average.shape_against_lead.size == 5
  for point, time in [-20, 0, 20, 40, 60] {
    expect is_mean(average.shape[point], beats, beat => beat.force())
    expect is_mean(average.shape_against_lead[point], beats, beat => {
      if 0 <= time - beat.lag <= beat.length { beat.force() } else { 0.0 }
    })
  }
}

// Checks a seat's averages of all, left and right, over `count` beats from `first`.
fn expect_averages(
  averages: [Average?; 3],
  seat: Int,
  first: Int,
  count: Int,
  report: Report,
  beats: [Beat],
) {
  var all = List<Beat>(), left = List<Beat>(), right = List<Beat>()
  for beat in first..first + count {
    if report.seats[seat].timings[beat] is not :counted(_) { continue }
    all.push(beats[beat])
    if (seat, report.sides[beat]) is (2, :left) | (1, :right) { left.push(beats[beat]) }
    if (seat, report.sides[beat]) is (2, :right) | (1, :left) { right.push(beats[beat]) }
  }

  expect_average_of(all, averages[0])
  expect_average_of(left, averages[1])
  expect_average_of(right, averages[2])
}

test "each average is the plain mean of the counted strokes of its piece and side" (
  beats: [Beat; 16],
  drawn: [(u16, MarkKind); 4],
) {
  forces = recording_of(beats)
  report = analyze_marked(forces, marks_in(forces, drawn), settings)
  expect report.sides.size == 16
  for seat in [1, 2] {
    whole = report.seats[seat]
    expect_averages([whole.average, whole.left, whole.right], seat, 0, 16, report, beats)
    for piece in report.pieces {
      (own, first, count) = (piece.seats[seat], piece.first_stroke, piece.stroke_count)
      expect_averages([own.average, own.left, own.right], seat, first, count, report, beats)

      // The first beat is soon after the zero is read, so a skip there may be cut off.
      cut_off = if first == 0 and whole.timings[0] is :cut_off { 1 } else { 0 }
      expect own.missed + cut_off == beats[first..first + count].count(beat => beat.skip == skipped)
    }
  }

  for piece in report.pieces {
    for average in [piece.seats[3].average, piece.seats[3].left, piece.seats[3].right] {
      if average is some(it) {
        expect (it.entry_offset, it.exit_offset, it.entry_spread) == (7.0, 7.0, 0.0)
      }
    }
  }
}

// The strokes on one side, and the break after them.
type Run { stroke_count: RunLength, gap: Break, is_left_after_rest: Bool, marked: u8 }
type RunLength = Int where 2 <= it <= 6
type Break = Gap where quick_change <= it <= rest

test "true marks give every stroke its true side" (runs: [Run; 5]) {
  steady = Beat { lag: 0, length: 40, extra_force: 0, skip: 0, gap: 0 }
  var beats = List<Beat>(), marks = List<Mark>(), sides = List<Side>()
  var is_left = true
  for index, run in runs {
    beats.grow_by(run.stroke_count - 1, steady)
    beats.push(Beat { ..steady, gap: run.gap })
    sides.grow_by(run.stroke_count, if is_left { :left } else { :right })

    // Only a piece's last run has its side marked, at any of its strokes.
    if run.gap == rest or index == 4 {
      at = entry_of(beats.size - 1 - Int(run.marked) % run.stroke_count, beats)
      marks.push(if is_left { left_at(at) } else { right_at(at) })
      is_left = run.is_left_after_rest
    } else {
      marks.push(change_at(entry_of(beats.size - 1, beats) + Int(run.marked) % 100))
      is_left = not is_left
    }
  }

  expect analyze_marked(recording_of(beats), marks, settings).sides == sides
}
