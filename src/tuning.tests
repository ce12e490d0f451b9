test "the defaults are those that NOTES.md gives" {
  expect default_settings(1000) == Settings {
    water_force: 10.0,
    min_peak: 50.0,
    edge_share: 0.2,
    max_dip: 40,
    max_knock: 20,
    min_length: 125,
    max_length: 1500,
    zero_time: 3000,
    pause_percent: 130,
    max_side_change: 3000,
    shape_points: 101,
  }
}

test "a default length is rounded down to whole samples" {
  settings = default_settings(99)
  expect (settings.max_dip, settings.min_length, settings.max_length) == (3, 12, 148)
  expect settings.max_knock == 1 and default_settings(49).max_knock == 0
}
