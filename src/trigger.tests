// Returns the positions at which a trigger fires. Each character is a sample: # if it's tripped,
// and . if it's clear.
fn firings(kind: Kind, picture: Str) -> List<Int> {
  var detector = Detector.new(kind), positions = List<Int>()
  for position, mark in picture.bytes {
    if detector.observe(if mark == '#' { :tripped } else { :clear }) { positions.push(position) }
  }

  positions
}

test "a condition that stays true fires once" {
  expect firings(each(:level, :edge), "..######") == [2]
}

test "a trigger fires again once its condition has cleared" {
  expect firings(each(:level, :edge), ".##.#..#") == [1, 4, 7]
}

test "a condition that's true from the start is a level, but not an edge" {
  expect firings(:level, "##.#") == [0, 3]
  expect firings(:edge, "##.#") == [3]
}

test "a pulse fires as it ends, if it was brief enough" {
  expect firings(:pulse(2), ".#..##.###.#.") == [2, 6, 12]
}

test "a pulse whose start or end wasn't seen doesn't fire" {
  expect firings(:pulse(5), "#..#") == []
}

// The third channel isn't watched.
fn zone_of(comparison: Comparison, level: Reading) -> Zone {
  condition = Condition { comparison, channels: [0, 1, 3], level }
  condition.zone(Sample { number: 0, time: 0, readings: [3.7, 3.9, 99, 3.6] })
}

test "any watched channel trips a condition, but only past its level" {
  expect zone_of(:over, 3.899999) == :tripped
  expect zone_of(:over, 3.9) == :clear
  expect zone_of(:under, 3.600001) == :tripped
  expect zone_of(:under, 3.6) == :clear
}

test "a spread is the exact difference between the highest and the lowest reading" {
  expect zone_of(:spread, 0.299999) == :tripped
  expect zone_of(:spread, 0.3) == :clear
}
