// Returns the positions at which a trigger fires. Each character is a sample: # if it's tripped,
// ~ if it's between, and . if it's clear.
fn firings(kind: Kind, picture: Str) -> List<Int> {
  var detector = Detector.new(kind), positions = List<Int>()
  for position, mark in picture.bytes {
    zone: Zone = match mark {
      '#' => :tripped
      '~' => :between
      else => :clear
    }

    if detector.observe(kind, cue_for(zone)) { positions.push(position) }
  }

  positions
}

test "a condition that stays true fires once" {
  expect firings(each(:level, :edge), "..######") == [2]
}

test "a trigger fires again once its condition has cleared" {
  expect firings(each(:level, :edge), ".##.#..#") == [1, 4, 7]
}

test "a condition that's true from the start is a level, but not an edge" {
  expect firings(:level, "##.#") == [0, 3]
  expect firings(:edge, "##.#") == [3]
}

test "a pulse fires as it ends, if it was brief enough" {
  expect firings(:pulse(2), ".#..##.###.#.") == [2, 6, 12]
}

test "a pulse whose start or end wasn't seen doesn't fire" {
  expect firings(:pulse(5), "#..#") == []
}

test "noise around the level doesn't rearm a trigger" {
  expect firings(each(:level, :edge), ".~#~#~#~.~#") == [2, 10]
}

test "the first edge counts even if the readings start between the two levels" {
  expect firings(:edge, "~#") == [1]
}

test "a pulse lasts from passing the level until it clears" {
  expect firings(:pulse(2), ".~~#~.#~~.~.") == [5]
}
