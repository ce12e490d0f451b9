// Reads one seat's forces out of the caller's interleaved array, without copying them.

pub const seat_count = 6

// A seat's index. The front seat, which leads, is 0.
pub type Seat = Size where it < seat_count

pub const lead_seat: Seat = 0

// Why a recording was refused.
pub type BadRecording =
  // The array doesn't end on a whole sample of six forces.
  | partial_sample(extra_forces: Size)
  // A force is NaN or infinite. This is the first such force.
  | not_finite(sample: Size, seat: Seat)

BadRecording is Shown {
  fn text(self) -> Text {
    match self {
      :partial_sample(extra_forces) =>
        "the last sample has {extra_forces} of its {seat_count} forces"
      :not_finite(sample, seat) => "the force at sample {sample}, seat index {seat}, isn't finite"
    }
  }
}

pub fn check(forces: [F32]) fails BadRecording {
  claim succeeds == (forces.size % 6 == 0 and forces.all(force => force.is_finite()))

  if forces.size % seat_count != 0 { fail :partial_sample(forces.size % seat_count) }
  if forces.find_where(force => not force.is_finite()) is some(at) {
    fail :not_finite(at / seat_count, at % seat_count)
  }
}

// One seat's sensor.
pub data Channel { forces: [F32], seat: Seat }

pub fn Channel.sample_count(self) -> Size { @forces.size / seat_count }

pub fn Channel.force(self, sample: Size) -> F32 {
  require sample < @sample_count()

  @forces[sample * seat_count + @seat]
}

// Does the same for a loop over every sample, which would otherwise spend half of its time waiting
// for memory.
pub fn Channel.force_in_turn(self, sample: Size) -> F32 {
  require sample < @sample_count()

  @forces.prefetch((sample + 256) * seat_count)
  @force(sample)
}
