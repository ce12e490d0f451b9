// What the caller can adjust to suit the sensors and the crew.

pub type Force = F32 where it.is_finite() and it > 0.0
pub type Share = F32 where 0.0 <= it <= 1.0
pub type Percent = u32 where it >= 100
pub type ShapePoints = Size where it >= 2
pub type SampleRate = u32 where it >= 1

// Forces are in the recording's units, and lengths are in samples. Start from `default_settings`.
pub data Settings {
  // A force below this is the sensor's noise, with the blade in the air.
  water_force: Force,
  // A stroke has to reach this force.
  min_peak: Force,
  // A stroke's entry and exit are where it crosses this share of its own peak. A fixed force would
  // make a weaker paddler look late.
  edge_share: Share,
  // A stroke goes on through this many samples in a row that are below its edge. To get through
  // several dropouts that are close together, keep it at twice `max_knock` or more.
  max_dip: Size,
  // A jump up and back down in this many samples or fewer is a knock. At 0, nothing is.
  max_knock: Size,
  // A pull with fewer samples than this isn't a stroke.
  min_length: Size,
  // A stroke with more samples than this is a blade that's held in the water to steer.
  max_length: Size,
  // A sensor's zero takes up to this long to read, at the start or after a jump. A steady hold that
  // lasts for 70% of it passes for the zero, so keep it at twice `max_length` or more.
  zero_time: Size,
  // A gap between entries is a pause if it's longer than this percentage of the stroke period.
  pause_percent: Percent,
  // A pause that's longer than this, from the lead's exit to its next entry, is a rest.
  max_side_change: Size,
  // How many points each average stroke is stretched to.
  shape_points: ShapePoints,
}

// Returns settings for forces in newtons, at this many samples a second from each sensor.
export fn default_settings(sample_rate: SampleRate) -> Settings {
  second = Int(sample_rate)
  Settings {
    water_force: 10.0,
    min_peak: 50.0,
    edge_share: 0.2,
    max_dip: second / 25,
    max_knock: second / 50,
    min_length: second / 8,
    max_length: second * 3 / 2,
    zero_time: second * 3,
    pause_percent: 130,
    max_side_change: second * 3,
    shape_points: 101,
  }
}
