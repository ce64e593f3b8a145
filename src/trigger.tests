import ./pack { slots }

// Returns the positions at which a trigger fires. Each character is a sample: # if it's tripped,
// ~ if it's between, and . if it's clear.
fn firings(kind: Kind, picture: Str) -> List<Int> {
  var detector = Detector.new(kind), positions = List<Int>()
  for position, mark in picture.bytes {
    zone: Zone = match mark {
      '#' => :tripped
      '~' => :between
      else => :clear
    }

    if detector.observe(zone) { positions.push(position) }
  }

  positions
}

test "a condition that stays true fires once" {
  expect firings(each(:level, :edge), "..######") == [2]
}

test "a trigger fires again once its condition has cleared" {
  expect firings(each(:level, :edge), ".##.#..#") == [1, 4, 7]
}

test "a condition that's true from the start is a level, but not an edge" {
  expect firings(:level, "##.#") == [0, 3]
  expect firings(:edge, "##.#") == [3]
}

test "a pulse fires as it ends, if it was brief enough" {
  expect firings(:pulse(2), ".#..##.###.#.") == [2, 6, 12]
}

test "a pulse whose start or end wasn't seen doesn't fire" {
  expect firings(:pulse(5), "#..#") == []
}

test "noise around the level doesn't rearm a trigger" {
  expect firings(each(:level, :edge), ".~#~#~#~.~#") == [2, 10]
}

test "the first edge counts even if the readings start between the two levels" {
  expect firings(:edge, "~#") == [1]
}

test "a pulse lasts from passing the level until it clears" {
  expect firings(:pulse(2), ".~~#~.#~~.~.") == [5]
}

// The third channel isn't watched.
fn zone_of(comparison: Comparison, level: Reading, rearm: Reading? = none) -> Zone? {
  condition = Condition { comparison, channels: [0, 1, 3], level, rearm: rearm else level }
  condition.zone(Sample { number: 0, time: 0, readings: slots([3.7, 3.9, 99, 3.6]) })
}

test "any watched channel trips a condition, but only past its level" {
  expect zone_of(:over, 3.899999) == :tripped
  expect zone_of(:over, 3.9) == :clear
  expect zone_of(:under, 3.600001) == :tripped
  expect zone_of(:under, 3.6) == :clear
}

test "a spread is the exact difference between the highest and the lowest reading" {
  expect zone_of(:spread, 0.299999) == :tripped
  expect zone_of(:spread, 0.3) == :clear
}

test "a sample that's past only the rearm level is between" {
  expect zone_of(:over, 4, rearm: 3.8) == :between
  expect zone_of(:over, 4, rearm: 3.9) == :clear
  expect zone_of(:under, 3, rearm: 3.7) == :between
  expect zone_of(:spread, 0.5, rearm: 0.2) == :between
}
