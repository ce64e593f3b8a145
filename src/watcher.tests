import ./pack { Pack, slots }
import ./protocol

// Runs a trigger over rows of four cells. Describes each firing by its sample and its channels.
fn firings(trigger: Str, rows: [[Reading?; 4]]) -> List<Text> {
  line = "subscribe all before 0 after 0 when {trigger}"
  :subscriber(request) =
    protocol.parse_role(line, Pack { cells: 4, temps: 1 }) else panic("that's a subscription")
  var watcher = Watcher.new(request.trigger), described = List<Text>()
  for number, row in rows {
    if watcher.observe(request.trigger, Sample { number, time: 0, readings: slots(row) })
        is some(firing) {
      described.push("{number}:" + firing.by.map(channel => " cell{channel + 1}").join(""))
    }
  }

  described
}

test "channels that are watched together fire once, and aren't named" {
  expect firings("above cells 3", [[4, 3, 3, 3], [4, 4, 3, 3]]) == ["0:"]
}

test "each channel is judged by itself at the first sample" {
  rows: [[Reading?; 4]; 2] = [[4, 3, 3, 4], [4, 4, 3, 4]]
  expect firings("each above cells 3", rows) == ["0: cell1 cell4", "1: cell2"]
  expect firings("each rise cells 3", rows) == ["1: cell2"]
}

test "each channel's dip has its own length" {
  rows: [[Reading?; 4]; 5] = [[3, 3, 3, 2], [2, 2, 3, 3], [2, 2, 2, 3], [3, 2, 2, 3], [3, 3, 3, 3]]
  expect firings("each dip cells 3 within 2", rows) == ["3: cell1", "4: cell3"]
}

test "a channel trips and rearms as the median moves, and the level applies to the difference" {
  rows: [[Reading?; 4]; 5] = [
    [3, 3, 0, 0],
    [3, 5, 0, 0],
    [3, 4, 0, 0],
    [3, 3.5, 0, 0],
    [3, 5, 0, 0],
  ]
  expect firings("each fall cell1 -1 rearm -0.5 from median cell2", rows)
    == ["1: cell1", "4: cell1"]
  expect firings("each fall cell1 -1 rearm -0.4 from median cell2", rows) == ["1: cell1"]
}

test "a difference can be two billion" {
  rows: [[Reading?; 4]; 1] = [[1_000_000_000, -1_000_000_000, -1_000_000_000, -1_000_000_000]]
  expect firings("each above cells 1000000000 from median cells", rows) == ["0: cell1"]
  expect firings("each below cell4,cell1 -1000000000 from median cell1", rows) == ["0: cell4"]
}

// The same, for these readings of cell1. The other cells stay at 3.3.
fn cell1_firings(trigger: Str, readings: [Reading?]) -> List<Text> {
  firings(trigger, readings.map(reading => [reading, 3.3, 3.3, 3.3]))
}

test "a sensor that comes and goes during an event doesn't fire it again" {
  (trigger, names) = each(
    ("below cell1 3", ""),
    ("fall cell1 3", ""),
    ("spread cell1,cell2 0.2", ""),
    ("below cells 3", ""),
    ("fall cells 3", ""),
    ("spread cells 0.2", ""),
    ("each fall cells 3", " cell1"),
    ("each below cells -0.1 from median cells", " cell1"),
    ("each rise cell2 0.1 from median cell1", " cell2"),
  )
  expect cell1_firings(trigger, [3.3, 2.9, none, 2.9, none, none, 2.9, none, 3.3, 2.9])
    == ["1:{names}", "9:{names}"]
}

test "a failure doesn't end a dip, and counts toward its length" {
  (dip, names) = each(("dip cell1 3", ""), ("dip cells 3", ""), ("each dip cells 3", " cell1"))
  expect cell1_firings("{dip} within 9", [3.3, 2.9, none, none]) == []
  expect cell1_firings("{dip} within 3", [3.3, 2.9, none, none, 3.3]) == ["4:{names}"]
  expect cell1_firings("{dip} within 2", [3.3, 2.9, none, none, 3.3]) == []
}

test "a sensor that comes back short of rearm hasn't rearmed" {
  trigger = each("fall cells 3 rearm 3.1", "spread cells 0.3 rearm 0.2")
  expect cell1_firings(trigger, [3.3, 2.9, none, 3.05, none, 2.9, 3.1, 3.05, none, 2.9])
    == ["1:", "9:"]
}

test "a sensor that dies past the level doesn't silence the others, or fire as it comes back" {
  rows: [[Reading?; 4]; 10] = [
    [3.3, 3.3, 3.3, 3.3],
    [2.9, 3.3, 3.3, 3.3],
    [none, 3.3, 3.3, 3.3],
    [none, 2.9, 3.3, 3.3],
    [none, 3.3, 3.3, 3.3],
    [none, 2.9, 3.3, 3.3],
    [none, 3.3, 3.3, 3.3],
    [2.9, 3.3, 3.3, 3.3],
    [2.9, 3.3, 3.3, 3.3],
    [3.3, 3.3, 3.3, 3.3],
  ]
  expect firings(each("fall cells 3", "below cells 3", "spread cells 0.2"), rows)
    == ["1:", "3:", "5:"]
  expect firings("dip cells 3 within 1", rows) == ["4:", "6:"]
}

test "a sensor that comes back healthy doesn't hide an event that starts at that sample" {
  rows: [[Reading?; 4]; 3] = [
    each([2.9, 3.3, 3.3, 3.3], [3.3, 2.9, 3.3, 3.3]),
    [none, 3.3, 3.3, 3.3],
    [3.3, 2.9, 3.3, 3.3],
  ]
  expect firings(each("below cells 3", "spread cells 0.2"), rows) == ["0:", "2:"]
}

test "a healthy sensor that fails in another's event can come back with its own" {
  rows: [[Reading?; 4]; 3] = [[3.3, 2.9, 3.3, 3.3], [none, 3.3, 3.3, 3.3], [2.9, 3.3, 3.3, 3.3]]
  expect firings(each("below cells 3", "spread cells 0.2"), rows) == ["0:", "2:"]
}

test "a dip of two cells ends when the one whose sensor works recovers" {
  rows: [[Reading?; 4]; 4] = [[3, 3, 3, 3], [2, 2, 3, 3], [none, 2, 3, 3], [none, 3, 3, 3]]
  expect firings("dip cells 3 within 2", rows) == ["3:"]
}

test "a spread is the same event if the whole pack moves while its low sensor is out" {
  rows: [[Reading?; 4]; 3] = [[2.9, 3.3, 3.3, 3.3], [none, 2.9, 2.9, 2.9], [2.5, 2.9, 2.9, 2.9]]
  expect firings("spread cells 0.2", rows) == ["0:"]
}

type Small = Int where 0 <= it <= 3

test "if no reading changes, sensors that come and go fire nothing" (
  values: [Small; 4],
  failures: [[Bool; 4]; 12],
) {
  trigger = each("above cells 1", "fall cells 2 rearm 3", "spread cells 1", "dip cells 2 within 99")
  var steady: [Reading?; 4] = [none; 4]
  for at, value in values { steady[at] = pack.Quantity.units(value * 1_000_000) }
  start: List<[Reading?; 4]> = [[2, 2, 2, 2], steady]
  flickers = failures.map(failed => {
    var row = steady
    for at in 0..4 {
      if failed[at] { row[at] = none }
    }

    row
  })

  expect firings(trigger, start + flickers) == firings(trigger, start)
}

test "sensors that die at both ends of a spread don't make a later one look like theirs" {
  rows: [[Reading?; 4]; 3] = [
    [2.3, 4.3, 3.3, 3.3],
    [none, none, 3.3, 3.3],
    each([none, none, 3.3, 2.9], [3.1, 3.1, 3.3, 2.9], [3.3, 3.3, 3.3, 2.9]),
  ]
  expect firings("spread cells 0.2", rows) == ["0:", "2:"]
}

test "a new spread fires if it grows slowly through rearm, whichever sensors come back" {
  rows: [[Reading?; 4]; 4] = each(
    [[2.3, 4.3, 3.3, 3.3], [none, none, 3.3, 3.3], [none, none, 3.3, 3.05], [none, none, 3.3, 2.9]],
    [[3.3, 2.9, 3.3, 3.3], [none, 3.3, 3.3, 3.3], [3.3, 3.05, 3.3, 3.3], [3.3, 2.9, 3.3, 3.3]],
  )
  expect firings("spread cells 0.3 rearm 0.2", rows) == ["0:", "3:"]
}

test "a spread that comes back is the old one, even if the others have drifted past rearm" {
  rows: [[Reading?; 4]; 3] = [[2.9, 3.3, 3.3, 3.3], [none, 3.3, 3.3, 3.3], [2.9, 3.05, 3.3, 3.3]]
  expect firings("spread cells 0.3 rearm 0.2", rows) == ["0:"]
}

test "beside a sensor that died in a spread, a cell that recovered can collapse in an outage" {
  rows: [[Reading?; 4]; 4] = [
    each([3.3, 2.9, 3.3, 3.3], [2.9, 2.9, 3.3, 3.3]),
    [none, 3.3, 3.3, 3.3],
    [none, none, 3.3, 3.3],
    [none, 2.5, 3.3, 3.3],
  ]
  expect firings("spread cells 0.2", rows) == ["0:", "3:"]
}
