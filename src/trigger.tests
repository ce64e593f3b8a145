import ./pack { slots }

// The third channel isn't watched.
fn zone_of(comparison: Comparison, level: Reading, rearm: Reading? = none) -> Zone? {
  condition = Condition { comparison, channels: [0, 1, 3], level, rearm: rearm else level }
  condition.zone(Sample { number: 0, time: 0, readings: slots([3.7, 3.9, 99, 3.6]) })
}

test "any watched channel trips a condition, but only past its level" {
  expect zone_of(:over, 3.899999) == :tripped
  expect zone_of(:over, 3.9) == :clear
  expect zone_of(:under, 3.600001) == :tripped
  expect zone_of(:under, 3.6) == :clear
}

test "a spread is the exact difference between the highest and the lowest reading" {
  expect zone_of(:spread, 0.299999) == :tripped
  expect zone_of(:spread, 0.3) == :clear
}

test "a sample that's past only the rearm level is between" {
  expect zone_of(:over, 4, rearm: 3.8) == :between
  expect zone_of(:over, 4, rearm: 3.9) == :clear
  expect zone_of(:under, 3, rearm: 3.7) == :between
  expect zone_of(:spread, 0.5, rearm: 0.2) == :between
}
