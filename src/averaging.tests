fn paired(own: (Int, Int), lead: (Int, Int)) -> PairedStroke {
  PairedStroke {
    own: Stroke { entry: own.0, exit: own.1, peak: 100.0 },
    lead: Stroke { entry: lead.0, exit: lead.1, peak: 100.0 },
    side: :unknown,
  }
}

fn averaged(signal: [Int], pairs: [PairedStroke], points: Int) -> Average {
  forces = signal.map(force => F32(force))
  var tally = Tally()
  for pair in pairs {
    tally.add(stretch(pair, forces[pair.own.entry..pair.own.exit + 1], points))
  }

  tally.average() else panic("there are strokes")
}

test "a short stroke and a long one are stretched alike, and weigh the same" {
  signal = [20, 100, 20, 0, 40, 120, 200, 120, 40]
  average = averaged(signal, [paired((0, 2), (0, 2)), paired((4, 8), (4, 8))], 5)
  expect average.shape == [30.0, 90.0, 150.0, 90.0, 30.0]
}

test "on the lead's clock, an early stroke lies to the left and a late one to the right" {
  signal = [9, 9, 9, 20, 100, 40, 9, 9, 9]
  early = averaged(signal, [paired((3, 5), (4, 6))], 5)
  on_time = averaged(signal, [paired((3, 5), (3, 5))], 5)
  late = averaged(signal, [paired((3, 5), (2, 4))], 5)
  expect early.shape_against_lead == [20.0, 100.0, 40.0, 0.0, 0.0]
  expect on_time.shape_against_lead == [0.0, 20.0, 100.0, 40.0, 0.0]
  expect late.shape_against_lead == [0.0, 0.0, 20.0, 100.0, 40.0]
  expect early.shape == late.shape
}

test "a stroke has exactly the same shape later in the recording" {
  signal = [20, 97, 131, 20]
  later = averaged(List.filled(5000, 0) + signal, [paired((5000, 5003), (5000, 5003))], 8)
  expect later == averaged(signal, [paired((0, 3), (0, 3))], 8)
}

test "the spread shows a ragged paddler" {
  average = averaged(List.filled(30, 50), [paired((2, 9), (4, 8)), paired((24, 28), (20, 26))], 2)
  expect (average.entry_offset, average.entry_spread, average.exit_offset) == (1.0, 3.0, 1.5)
}

test "the spread is the standard deviation, in which one wild stroke weighs more" {
  pairs = [0, 0, 0, 0, 10].map(late => paired((late, late + 5), (0, 5)))
  average = averaged(List.filled(30, 50), pairs, 2)
  expect (average.entry_offset, average.entry_spread) == (2.0, 4.0)
}

test "a stroke of one sample is flat" {
  expect averaged([70], [paired((0, 0), (0, 0))], 3).shape == [70.0, 70.0, 70.0]
}
