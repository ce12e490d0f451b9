import ./src/detection { Stroke }
import ./src/pauses { PauseKind }
import ./src/timing { Pair, Timing }
import ./src/tuning { default_settings }
import ./tests/support/checks { is_mean }
import ./tests/support/crew { Crew }
import ./tests/support/inputs { KnockLength, Lag, Zero }
import ./tests/support/shapes { arch, flat, plain, rounded }

const usual = default_settings(100)

// Shows each entry offset, in brackets if it isn't counted.
fn offsets(seat: SeatReport) -> Text {
  cells: List<Text> = seat.timings.map(timing => match timing {
    :counted(pair) => "{pair.entry_offset}"
    :beside_pause(pair) => "({pair.entry_offset})"
    :missed => "missed"
    :cut_off => "cut"
  })

  cells.join(" ")
}

test "the table shows who is early, who is late and who isn't paddling" {
  var crew = Crew.idle()
  crew.draw_at(0, [100, 200, 300], flat())
  crew.draw_at(1, [96, 198, 297], flat())
  crew.draw_at(5, [105, 206, 307], flat(length: 31))
  seats = crew.seats()
  expect offsets(seats[0]) == "0 0 0"
  expect offsets(seats[1]) == "-4 -2 -3"
  expect offsets(seats[2]) == "missed missed missed"
  expect seats[5].timings[2] == :counted(Pair { stroke: 2, entry_offset: 7, exit_offset: -3 })
}

test "strokes beside the lead's pause or the seat's own aren't counted" {
  var crew = Crew.idle()
  crew.draw_at(0, [100, 200, 300, 460, 560, 660, 760, 860, 960], flat())
  crew.draw_at(1, [101, 201, 320, 440, 561, 661, 861, 961], flat())
  crew.draw_at(2, [101, 201, 320, 440, 561, 861, 961], flat())
  report = crew.report()
  expect offsets(report.seats[1]) == "1 1 (20) (-20) 1 1 missed 1 1"
  expect offsets(report.seats[2]) == "1 1 (20) (-20) (1) missed missed (1) 1"
  expect report.pauses == [Pause { kind: :side_change, after_stroke: 2, from: 340, to: 460 }]
}

test "nothing in a side change, two misses in a row or a stray stroke reaches the averages" {
  var crew = Crew.idle()
  crew.draw_at(0, [100, 200, 300, 460, 560, 660, 760, 860, 960, 1060], flat())
  crew.draw_at(1, [103, 203, 563, 1063], flat())
  crew.draw_at(1, [320, 440, 670, 950], flat(each(60.0, 900.0), each(20, 60)))
  crew.draw(1, 1163, flat(900.0))
  average = crew.seats()[1].average else panic("four strokes count")
  expect average.stroke_count == 4
  expect (average.entry_offset, average.entry_spread, average.exit_offset) == (3.0, 0.0, 3.0)
  expect average.shape == List.filled(101, 100.0)
  expect average.shape_against_lead
    == List.filled_by(101, i => if 29 <= i <= 78 { 100.0 } else { 0.0 })
}

test "the lead's own miss isn't taken for a side change, whichever seat paddles on" {
  var crew = Crew.idle()
  crew.draw_at(0, [100, 200, 400, 500], flat())
  crew.draw_at(each(1..6), [102, 202, 302, 402, 502], flat())
  expect crew.report().pauses == [Pause { kind: :lead_missed, after_stroke: 1, from: 240, to: 400 }]
}

test "a rest is still a rest if the crew takes one more stroke than the lead" {
  var crew = Crew.idle(6600)
  extra = each(300, 6200)
  crew.draw_at(0, [100, 200, 6300, 6400], flat())
  for seat in 1..6 { crew.draw_at(seat, [100, 200, extra, 6300, 6400], flat()) }
  expect crew.report().pauses == [Pause { kind: :rest, after_stroke: 1, from: 240, to: 6300 }]
}

test "pairs of strokes with rests between them keep their period" {
  entries = List.filled_by(20, i => 100 + i / 2 * 600 + i % 2 * 100)
  var crew = Crew.idle(6000)
  crew.draw_at(0, entries, flat())
  crew.draw_at(1, entries.map(entry => if entry == 2600 { 2800 } else { entry }), flat())
  report = crew.report()
  expect report.seats[0].periods.all(period => period == 100)
  expect report.pauses.map(pause => pause.kind) == List.filled(9, PauseKind.rest)
  expect report.seats[1].timings[entries.find(2600) else panic("it's an entry")] == :missed
  expect report.seats[1].average?.entry_offset == 0.0
}

test "if the lead shows no pace, a stroke is paired within half of its length" {
  entries: List<Int> = each([100], [100, 700, 1300])
  var crew = Crew.idle()
  crew.draw_at(0, entries, flat())
  crew.draw_at(1, entries.map(entry => entry + 20), flat())
  crew.draw_at(2, entries.map(entry => entry + 21), flat())
  seats = crew.seats()
  expect seats[1].timings.map(timing => timing.pair()?.entry_offset) == entries.map(_ => some(20))
  expect seats[2].timings.all(timing => timing is :missed)
}

test "by default, a stroke lasts from an eighth of a second to a second and a half" {
  (length, count) = each((124, 0), (125, 1), (1500, 1), (1501, 0))
  var crew = Crew.idle(2000, rate: 1000)
  crew.draw(0, 100, flat(length: length))
  expect crew.seats()[0].strokes.size == count
}

test "by default, a stroke goes on through a dip of 40 ms" {
  (dip, count) = each((40, 1), (41, 2))
  var crew = Crew.idle(rate: 1000)
  crew.draw_at(0, [100, 300 + dip], flat(length: 200))
  expect crew.seats()[0].strokes.size == count
}

test "a stroke that the recording cuts off isn't marked as missed" {
  var crew = Crew.idle(555)
  crew.draw_at(0, [5, 105, 205, 305, 405, 505], flat())
  crew.draw(1, 1, flat(length: 37))
  crew.draw(4, 0, flat(length: 38))
  for seat in [1, 4] { crew.draw_at(seat, [102, 202, 302, 402, 502], flat()) }
  crew.draw_at(2, [15, 115, 215, 315, 415], flat())
  crew.draw(2, 515, flat(length: 40))
  seats = crew.seats()
  expect offsets(seats[1]) == "cut -3 -3 -3 -3 -3"
  expect offsets(seats[2]) == "10 10 10 10 10 cut"
  expect offsets(seats[3]) == "cut missed missed missed missed cut"
  expect offsets(seats[4]) == "cut cut cut -3 -3 -3"
}

test "a miss near an end is still a miss, if the recording shows all of its time" {
  var crew = Crew.idle(324)
  crew.draw_at(0, [55, 155, 255], flat())
  crew.draw(1, 306, flat(length: 18))
  crew.draw(2, 305, flat(length: 19))

  // These two pulls keep rising, since a steady one would pass for the zero.
  rising = List.filled_by(220, i => F64(100 + 2 * i))
  crew.draw(3, 104, rising)
  crew.draw(4, 1, rising)

  seats = crew.seats()
  expect offsets(seats[1]) == "missed missed missed"
  expect offsets(seats[2]) == "missed missed cut"

  // A blade that's been in for longer than any stroke doesn't excuse the misses further in.
  expect offsets(seats[3]) == "missed cut cut"
  expect offsets(seats[4]) == "cut cut missed"
}

test "wherever the recording starts or stops, a crew that's in time misses nothing" {
  var crew = Crew.idle(1000)
  zero = each(0, 30)
  for seat, lag in [0, -48, -20, 3, 20, 48] {
    entries = [100, 200, 300, 400, 500, 600, 700, 800].map(entry => entry + lag)
    crew.draw_at(seat, entries, arch(200.0, 50))
    if seat > 0 {
      crew.draw_at(seat, entries.map(entry => entry + 10), flat(0.0, 4))
    }

    crew.disturb(seat, zero, seat)
  }

  cut = each(0..120)
  for forces in [crew.forces[6 * (40 + cut)..], crew.forces[..6 * (910 - cut)]] {
    for seat in analyze(forces, usual).seats {
      expect seat.timings.size >= 4 and not seat.timings.has(:missed)
    }
  }
}

test "a stroke isn't timed if the recording stops in its dip" {
  var crew = Crew.idle()
  for seat, delay in [0, 20] {
    crew.draw_at(seat, [100, 200, 300].map(entry => entry + delay), flat())
    crew.draw_at(seat, [130, 230, 330].map(entry => entry + delay), flat(0.0, 4))
  }

  seat = analyze(crew.forces[..6 * each(351..=354)], usual).seats[1]
  expect seat.average?.exit_offset == 20.0
  expect offsets(seat) == "20 20 cut"
}

test "a stroke isn't timed if the recording starts in its dip" {
  var crew = Crew.idle()
  crew.draw_at(0, [100, 200, 300], flat())
  crew.draw_at(1, [80, 180, 280], flat())
  crew.draw(1, 91, flat(0.0, 4))
  expect offsets(analyze(crew.forces[6 * each(91..=94)..], usual).seats[1]) == "cut -20 -20"
}

test "a recording that starts just before a stroke doesn't change a copy's lag" {
  var crew = Crew.idle()
  crew.draw_at(0, [each(5, 10, 15), 110, 210, 310, 410], arch(200.0, 50))
  crew.disturb(0, 30, 1)
  crew.copy_lead(1, flat(0.0, 7))

  average = crew.seats()[1].average else panic("later strokes count")
  expect (average.entry_offset, average.exit_offset) == (7.0, 7.0)
}

test "a soft catch at the start of the recording isn't taken for a raised zero" {
  var crew = Crew.idle()
  crew.draw_at(0, [5, 105, 205, 305, 405], arch(200.0, 50))
  crew.draw_at(1, [5, 105, 205, 305, 405], arch(200.0, 50))
  crew.draw_at(1, [0, 100, 200, 300, 400], flat(30.0, 8))
  expect offsets(crew.seats()[1]) == "cut cut cut 0 0"
}

test "a stroke that's too soon for its zero to be read isn't marked as missed" {
  var crew = Crew.idle()
  crew.draw(1, 0, flat(F64(each(5, 9, 30, -5, -200)), 1500))
  crew.draw_at(1, [20, 120, 220, 320, 420], flat(200.0))
  crew.draw_at(0, [65, 165, 265, 365, 465], flat())
  expect offsets(crew.seats()[1]) == "cut cut cut -45 -45"
}

// Returns the report on a seat whose 200 N strokes are exactly on the lead's.
fn on_time_with_zero(zero: Int, stroke_count: Int, seed: Int) -> SeatReport {
  entries = List.filled_by(stroke_count, i => 400 + 100 * i)
  var crew = Crew.idle(500 + 100 * stroke_count)
  for seat in 0..2 { crew.draw_at(seat, entries, arch(200.0, 50)) }
  crew.disturb(1, zero, seed)
  crew.seats()[1]
}

fn is_within_a_sample(timing: Timing) -> Bool {
  pair = timing.pair() else return true
  pair.entry_offset.abs() <= 1 and pair.exit_offset.abs() <= 1
}

test "a zero of 48 N doesn't make a seat look early" {
  seat = on_time_with_zero(48, 100, 1)
  average = seat.average else panic("its strokes count")
  expect seat.timings.all(is_within_a_sample) and average.entry_offset.abs() < 0.5
  expect seat.strokes.size == 100
}

test "at any raised zero, every stroke is timed rightly" (seed: u32) {
  zero = each(0, 5, 10, 20, 30, 40, 45, 47, 48, 49, 50, 51, 52, 55, 80)
  seat = on_time_with_zero(zero, 6, seed)
  expect seat.timings.all(is_within_a_sample)
  expect seat.strokes.size == 6
}

test "without a lead, nobody has an average" {
  var crew = Crew.idle()
  crew.draw_at(1, [100, 200, 300], flat())
  seats = crew.seats()
  expect seats[1].strokes.size == 3 and seats.all(seat => seat.average is none)
}

test "the largest forces have a finite average" {
  var crew = Crew.idle()
  crew.draw_at(0, [100, 200, 300], flat(F64(F32.max_value())))
  crew.draw(0, 110, [-F64(F32.max_value())])
  average = crew.seats()[0].average else panic("three strokes count")
  expect average.shape.all(force => force.is_finite())
}

// A stroke of any shape, and the time in the air that follows it.
type Scribble { forces: [u8; 20], recovery: u8 }
type ShortDelay = Int where 0 <= it <= 25

test "a delayed copy of the lead lags by exactly its delay" (
  scribbles: [Scribble; 5],
  delays: [ShortDelay; 5],
) {
  var crew = Crew.idle(1600), entry = 5
  for scribble in scribbles {
    crew.draw(0, entry, scribble.forces.map(force => 70.0 + F64(force)))
    entry += 50 + Int(scribble.recovery)
  }

  for i, delay in delays { crew.copy_lead(i + 1, flat(0.0, delay)) }

  seats = crew.seats()
  for i, delay in delays {
    expect seats[i + 1].timings.size == 5
    for stroke, timing in seats[i + 1].timings {
      expect timing.pair() == Pair { stroke, entry_offset: delay, exit_offset: delay }
    }
  }
}

type Dip = Int where 0 <= it <= 4
type Recovery = brisk | steady | side_change | rest
type Effort { extra_force: u8, dip: Dip, knock: Knock?, recovery: Recovery }

table samples_to_next_entry(recovery: Recovery) -> Int {
  :brisk       => 90
  :steady      => 100
  :side_change => 160
  :rest        => 400
}

// Draws a lead with dips, knocks, pauses, noise and a zero. The first three strokes are steady, so
// that there's an average.
fn rough_lead(efforts: [Effort], zero: Zero, seed: Int) -> Crew {
  var crew = Crew.idle(800 + 400 * efforts.size), entry = 630
  crew.draw_at(0, [330, 430, 530], arch(200.0, 50))
  for effort in efforts {
    crew.draw(0, entry, arch(200.0 + F64(effort.extra_force), 50))
    crew.draw(0, entry + 12, flat(0.0, effort.dip))
    if effort.knock is some(knock) { crew.add(0, entry + knock.at, knock.forces()) }
    entry += samples_to_next_entry(effort.recovery)
  }

  crew.disturb(0, zero, seed)
  crew
}

test "a rough signal's delayed copy has its lag in every row and in the averages" (
  efforts: [Effort; 8],
  zero: Zero,
  seed: u32,
  delays: [ShortDelay; 5],
  starts_silent: Bool,
) {
  var crew = rough_lead(efforts, zero, seed)
  for i, delay in delays {
    crew.copy_lead(i + 1, flat(if starts_silent { 0.0 } else { crew.first_reading() }, delay))
  }

  seats = crew.seats()
  lead = seats[0].average else panic("the first strokes count")
  expect seats[0].strokes.size == 11
  for i, delay in delays {
    for stroke, timing in seats[i + 1].timings {
      pair = Pair { stroke, entry_offset: delay, exit_offset: delay }
      is_counted = seats[0].timings[stroke] is :counted(_)
      expect timing == if is_counted { :counted(pair) } else { :beside_pause(pair) }
    }

    average = seats[i + 1].average else panic("the same strokes count")
    expect (average.entry_offset, average.exit_offset) == (F64(delay), F64(delay))
    expect average.entry_spread == 0.0 and average.stroke_count == lead.stroke_count
    expect average.shape == lead.shape
  }
}

// Returns whether a pull cancels the sensor's zero for the first 40 ms. The exact lag needs that to
// pass for a good sensor at rest, so the real zero is a jump, which has tests of its own.
fn hides_the_zero(forces: [F32], seat: Int, zero: Int) -> Bool {
  zero.abs() >= 5
    and forces[seat].abs() < 5.0
    and [1, 2, 3, 4].all(sample => forces[6 * sample + seat].abs() < 10.0)
}

test "a zero that a stroke's top hides at the start is followed like a jump" {
  steady = Effort { extra_force: 0, dip: 0, knock: none, recovery: :steady }
  forces = rough_lead(
    [steady, Effort { ..steady, extra_force: 44, recovery: :rest }, steady],
    -191,
    1,
  ).forces
  expect hides_the_zero(forces[6 * 650..], 0, -191)
  whole = analyze(forces, usual).seats[0].strokes
  kept = analyze(forces[6 * 650..], usual).seats[0].strokes
  expect kept.size == 2
  expect (650 + kept[1].entry, 650 + kept[1].exit) == (whole[5].entry, whole[5].exit)
}

test "trimming a recording may drop a stroke at an end, but doesn't change one" (
  efforts: [Effort; 2],
  zero: Zero,
  seed: u32,
) {
  forces = rough_lead(efforts, zero, seed).forces
  whole = analyze(forces, usual).seats[0].strokes

  // If noise takes a zero to both sides of 5 N, it may or may not count, which is worth a sample.
  // That sample can join a knock to the stroke.
  longest_knock = max(efforts[0].knock?.length else 0, efforts[1].knock?.length else 0)
  slack = if 2 <= zero.abs() < 8 { 1 + longest_knock } else { 0 }
  for cut in 300..400 {
    for (from, to) in [(cut, 1200), (cut + 300, 1200), (0, cut + 300)] {
      if slack == 0 and hides_the_zero(forces[6 * from..], 0, zero) { continue }
      kept = analyze(forces[6 * from..6 * to], usual).seats[0].strokes
      run_up = if zero.abs() < 2 and forces[6 * from].abs() < 5.0 { 30 } else { 300 + slack }
      expect kept.size
        >= whole.count(stroke => from + run_up < stroke.entry and stroke.exit + 30 < to)
      for stroke in kept {
        expect whole.any(original => {
          (from + stroke.entry - original.entry).abs() <= slack
            and (from + stroke.exit - original.exit).abs() <= slack
        })
      }
    }
  }
}

// The test above once drew this input, and fails on it. NOTES.md has the open question.
test "in noise, trimming can move the zero a little, and so an edge by a sample" {
  resting = Effort { extra_force: 0, dip: 0, knock: none, recovery: :rest }
  forces = rough_lead([resting, Effort { ..resting, recovery: :side_change }], 8, 1567132377).forces
  whole = analyze(forces, usual).seats[0].strokes[4]
  kept = analyze(forces[6 * 674..6 * 1200], usual).seats[0].strokes[0]
  expect (whole.entry, whole.exit) == (1034, 1076)
  expect (674 + kept.entry, 674 + kept.exit) == (1033, 1076)
  expect (kept.peak - whole.peak).abs() < 1.0
}

// How one of a seat's strokes differs from the lead's.
type Habit { lag: Lag, length: RampLength, slope: u8 }
type RampLength = Int where 15 <= it <= 45

// Each stroke is a straight ramp, so its force at any time has a formula.
fn ramp(habit: Habit, time: F64) -> F64 {
  if 0.0 <= time <= F64(habit.length) { 3000.0 + F64(habit.slope) * time } else { 0.0 }
}

test "an average is the plain mean of the counted strokes" (habits: [Habit; 10], skips: Bool) {
  entries = [100, 200, 300, 400, 600, 700, 800, 900, 1000, 1100]
  var crew = Crew.idle()
  crew.draw_at(0, entries, flat())
  for beat, habit in habits {
    if skips and beat == 7 { continue }
    stroke = List.filled_by(habit.length + 1, sample => ramp(habit, F64(sample)))
    crew.draw(4, entries[beat] + habit.lag, stroke)
  }

  seat = analyze(crew.forces, Settings { ..usual, shape_points: 9 }).seats[4]
  var counted = List<Habit>()
  for beat, timing in seat.timings {
    if timing is :counted(_) { counted.push(habits[beat]) }
  }

  average = seat.average else panic("some strokes count")
  expect is_mean(average.entry_offset, counted, habit => F64(habit.lag))
  expect is_mean(average.exit_offset, counted, habit => F64(habit.lag + habit.length - 40))
  variance_and_square = average.entry_spread.powi(2) + average.entry_offset.powi(2)
  expect is_mean(variance_and_square, counted, habit => F64(habit.lag * habit.lag))
  for point in 0..9 {
    share = F64(point) / 8.0
    expect is_mean(average.shape[point], counted, habit => ramp(habit, share * F64(habit.length)))
    expect is_mean(
      average.shape_against_lead[point],
      counted,
      habit => ramp(habit, share * 80.0 - 20.0 - F64(habit.lag)),
    )
  }
}

test "an empty recording has empty tables" {
  expect analyze([], usual).seats.all(seat => seat.strokes.is_empty() and seat.timings.is_empty())
}

// Returns the rows of a seat that takes all ten plain strokes with this lag.
fn ten_rows(lag: Int) -> List<Timing> {
  List.filled_by(10, stroke => Timing.counted(Pair { stroke, entry_offset: lag, exit_offset: lag }))
}

test "a sensor's zero doesn't change a seat's timing, peaks or shapes" {
  var crew = Crew(plain(), count: 10)
  crew.shift(1, each(-200, -100, -30, 30, 55, 200))
  seats = crew.seats()
  expect seats[1].timings == ten_rows(0)
  expect seats[1].strokes[4] == Stroke { entry: 904, exit: 946, peak: 200.0 }
  expect seats[1].strokes.all(stroke => stroke.peak == 200.0)
  expect seats[1].average == seats[0].average
}

test "the lead's zero doesn't take away the crew's rows" {
  var crew = Crew(plain(), count: 10)
  crew.shift(0, 55)
  for seat in crew.seats() { expect seat.timings == ten_rows(0) }
}

test "the lead's zero is followed as it drifts" {
  var crew = Crew(plain(), count: 300)
  crew.drift(0, 0.003)
  for seat in crew.seats() {
    expect seat.timings.size == 300
    expect seat.timings.all(timing => timing is :counted(_) and is_within_a_sample(timing))
  }
}

type Period = Int where 80 <= it <= 130
type Unison { extra_force: u8, period: Period }

fn Unison.start(self, beat: Int) -> Int { 100 + beat * @period }

// The first two seats take the same ten strokes. The forces are whole, so adding a zero is exact.
fn in_unison(unison: Unison) -> Crew {
  var crew = Crew.idle()
  stroke = rounded(arch(60.0 + F64(unison.extra_force), 50))
  for seat in 0..2 {
    crew.draw_at(seat, List.filled_by(10, beat => unison.start(beat)), stroke)
  }

  crew
}

// Trims the start, but not to where the second seat's pull hides its zero.
fn Crew.from(self, start: Int, zero: Int) -> [F32] {
  var forces = @forces[6 * start..]
  while hides_the_zero(forces, 1, zero) { forces = forces[6..] }
  forces
}

// The second seat's strokes must be the lead's, apart from any that are cut off at the start.
fn expect_unison(forces: [F32], zero: Int) {
  seats = analyze(forces, usual).seats
  expect seats[0].strokes.size >= 4  // The trimming and the run-up take six at most.

  // A zero that's less than 5 N from 0 counts as 0, which is worth a sample.
  slack = if 0 < zero.abs() < 5 { 1 } else { 0 }
  for beat, timing in seats[1].timings {
    lead = seats[0].strokes[beat]
    if timing.pair() is some(pair) {
      expect is_within_a_sample(timing)
      if slack == 0 { expect seats[1].strokes[pair.stroke] == lead }
    } else {
      expect timing == :cut_off and lead.entry <= 300 + slack
    }
  }
}

test "no steady zero changes a stroke, wherever the recording starts" (
  unison: Unison,
  zero: Zero,
  start: u8,
) {
  var crew = in_unison(unison)
  crew.shift(1, zero)
  expect_unison(crew.from(start, zero), zero)
}

test "a faint zero can move a stroke into the first 3 s, where it's cut off" {
  var crew = in_unison(Unison { extra_force: 0, period: 80 })
  crew.shift(1, 2)
  expect offsets(analyze(crew.forces[6 * 203..], usual).seats[1]) == "cut -1 -1 -1 -1"
}

test "a recording that starts where a stroke hides the zero blames nobody" {
  var crew = Crew(plain(), count: 10)
  zero = each(-200, -100, -30)
  crew.shift(1, zero)
  for start in 500..600 { expect_unison(crew.forces[6 * start..], zero) }
}

// In thousandths of a newton a sample, so 5 is 0.5 N a second.
type Drift = Int where -5 <= it <= 5

test "a noisy zero is followed as it drifts, even through a long rest" (
  zero: Zero,
  drift: Drift,
  seed: u32?,
) {
  var crew = Crew.idle(7000)
  for seat in 0..2 {
    crew.draw_at(seat, [400, 500, 600, 6600, 6700, 6800], arch(200.0, 50))
  }

  crew.drift(1, F64(drift) / 1000.0, zero)
  if seed is some(noise) { crew.disturb(1, 0, noise) }
  seat = crew.seats()[1]
  expect seat.strokes.size == 6
  expect seat.timings.all(timing => timing.pair() is not none and is_within_a_sample(timing))
}

test "a light load before the catch doesn't make a stroke late" {
  var crew = Crew(plain(), count: 10)
  crew.draw(1, 875, flat(30.0, 28))
  expect crew.seats()[1].timings == ten_rows(0)
}

test "a drag before the catch doesn't move a stroke, and backing gives none" {
  var crew = Crew(plain(), count: 10)
  crew.draw_in_each(1, -6, flat(-48.0, 6))
  crew.draw(2, 0, crew.readings(2).map(force => -force))
  seats = crew.seats()
  expect seats[1].timings == ten_rows(0)
  expect seats[2].strokes == []
}

// Under 10 N is a sensor's noise, and from 40 N a load would be a plain stroke's entry.
type FirmLoad = Int where -100 <= it < 40 and it.abs() >= 10
type LoadLength = Int where 1 <= it <= 30

test "no load or drag is taken for the zero, even before every catch" (
  load: FirmLoad,
  length: LoadLength,
) {
  var crew = Crew(plain(), count: 10)
  crew.draw_in_each(1, 1 - length, flat(F64(load), length))
  crew.shift(1, each(0, -30, 120))
  seats = crew.seats()
  expect seats[1].strokes == seats[0].strokes
}

test "backing gives no strokes at any zero, wherever the recording starts" (
  unison: Unison,
  zero: Zero,
  start: u8,
) {
  var crew = in_unison(unison)
  crew.forces = crew.forces.map(force => -force)
  crew.shift(1, zero)
  expect analyze(crew.from(start, zero), usual).seats.all(seat => seat.strokes == [])
}

test "a zero that backing hides at the start is followed like a jump" {
  var crew = in_unison(Unison { extra_force: 12, period: 80 })
  crew.forces = crew.forces.map(force => 50.0 - force)
  strokes = analyze(crew.forces[6 * 111..], usual).seats[1].strokes
  expect strokes.all(stroke => stroke.exit < 300)
}

test "a knock in a stroke isn't its peak" {
  var crew = Crew(plain(), count: 10)
  crew.draw(1, 925, flat(F64(each(500, 900, 1200)), each(1, 2)))
  seat = crew.seats()[1]
  expect seat.timings == ten_rows(0)
  expect seat.strokes[4].peak == 200.0
}

test "a tap before the catch isn't the entry" {
  var crew = Crew(plain(), count: 10)
  crew.draw(1, 900, [80.0])
  expect crew.seats()[1].timings == ten_rows(0)
}

test "a delayed copy has its exact lag, with a zero and a knock" {
  var crew = Crew(plain(), count: 10)
  crew.draw(0, 925, [1200.0])
  crew.shift(0, -100)
  crew.copy_lead(1, flat(crew.first_reading(), 7))
  expect crew.seats()[1].timings == ten_rows(7)
}

// A knock comes `at` samples after a stroke starts to rise.
type Knock { at: KnockTime, length: KnockLength, force: u16 }
type KnockTime = Int where -15 <= it <= 65

fn Knock.forces(self) -> List<F64> { flat(F64(@force), @length) }

test "a knock moves an edge by its own length at most, and not at all if it stands clear" (
  unison: Unison,
  knock: Knock,
) {
  var crew = in_unison(unison)
  crew.add(1, unison.start(4) + knock.at, knock.forces())
  crew.shift(1, each(0, -100))
  seats = crew.seats()
  expect not seats[1].timings.has(:missed)

  (lead, start) = (seats[0].strokes[4], unison.start(4) + knock.at)
  is_clear = start + knock.length < lead.entry or start > lead.exit + 1
  limit = if is_clear { 0 } else { knock.length }
  pair = seats[1].timings[4].pair() else panic("the stroke isn't cut off")
  expect pair.entry_offset.abs() <= limit and pair.exit_offset.abs() <= limit
  expect lead.peak <= seats[1].strokes[pair.stroke].peak <= 60.0 + F32(unison.extra_force)
}

test "a copy is cut off if it stops by a stroke's exit, even if that reads under 10 N" {
  var crew = Crew.idle(1852)
  crew.draw_at(0, [1600, 1700, 1800], arch(60.0, 50))
  crew.drift(0, -0.005)
  crew.copy_lead(1, [0.0])
  expect crew.readings(0)[1846..].all(force => force.abs() < 10.0)

  seats = crew.seats()
  expect seats[0].strokes[2].exit == 1846
  expect offsets(seats[1]) == "1 1 cut"
}
