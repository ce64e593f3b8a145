import ./pack { Pack }
import ./protocol

// Runs a trigger over rows of four cells. Describes each firing by its sample and its channels.
fn firings(trigger: Str, rows: [[Reading?; 4]]) -> List<Text> {
  line = "subscribe all before 0 after 0 when {trigger}"
  :subscriber(request) =
    protocol.parse_role(line, Pack { cells: 4, temps: 1 }) else panic("that's a subscription")
  var watcher = Watcher.new(request.trigger), described = List<Text>()
  for number, row in rows {
    if watcher.observe(request.trigger, Sample { number, time: 0, readings: copy row[..] })
        is some(firing) {
      described.push("{number}:" + firing.by.map(channel => " cell{channel + 1}").join(""))
    }
  }

  described
}

test "channels that are watched together fire once, and aren't named" {
  expect firings("above cells 3", [[4, 3, 3, 3], [4, 4, 3, 3]]) == ["0:"]
}

test "each channel is judged by itself at the first sample" {
  rows: [[Reading?; 4]; 2] = [[4, 3, 3, 4], [4, 4, 3, 4]]
  expect firings("each above cells 3", rows) == ["0: cell1 cell4", "1: cell2"]
  expect firings("each rise cells 3", rows) == ["1: cell2"]
}

test "each channel's dip has its own length" {
  rows: [[Reading?; 4]; 5] = [[3, 3, 3, 2], [2, 2, 3, 3], [2, 2, 2, 3], [3, 2, 2, 3], [3, 3, 3, 3]]
  expect firings("each dip cells 3 within 2", rows) == ["3: cell1", "4: cell3"]
}

test "a channel trips and rearms as the median moves, and the level applies to the difference" {
  rows: [[Reading?; 4]; 5] = [
    [3, 3, 0, 0],
    [3, 5, 0, 0],
    [3, 4, 0, 0],
    [3, 3.5, 0, 0],
    [3, 5, 0, 0],
  ]
  expect firings("each fall cell1 -1 rearm -0.5 from median cell2", rows)
    == ["1: cell1", "4: cell1"]
  expect firings("each fall cell1 -1 rearm -0.4 from median cell2", rows) == ["1: cell1"]
}

test "a difference can be two billion" {
  rows: [[Reading?; 4]; 1] = [[1_000_000_000, -1_000_000_000, -1_000_000_000, -1_000_000_000]]
  expect firings("each above cells 1000000000 from median cells", rows) == ["0: cell1"]
  expect firings("each below cell4,cell1 -1000000000 from median cell1", rows) == ["0: cell4"]
}

// The same, for these readings of cell1. The other cells stay at 3.3.
fn cell1_firings(trigger: Str, readings: [Reading?]) -> List<Text> {
  firings(trigger, readings.map(reading => [reading, 3.3, 3.3, 3.3]))
}

test "a sensor that comes and goes during an event doesn't fire it again" {
  (trigger, names) = each(
    ("below cell1 3", ""),
    ("fall cell1 3", ""),
    ("spread cell1,cell2 0.2", ""),
    ("each fall cells 3", " cell1"),
    ("each below cells -0.1 from median cells", " cell1"),
    ("each rise cell2 0.1 from median cell1", " cell2"),
  )
  expect cell1_firings(trigger, [3.3, 2.9, none, 2.9, none, none, 2.9, none, 3.3, 2.9])
    == ["1:{names}", "9:{names}"]
}

test "a failure doesn't end a dip, and counts toward its length" {
  (dip, names) = each(("dip cell1 3", ""), ("each dip cells 3", " cell1"))
  expect cell1_firings("{dip} within 9", [3.3, 2.9, none, none]) == []
  expect cell1_firings("{dip} within 3", [3.3, 2.9, none, none, 3.3]) == ["4:{names}"]
  expect cell1_firings("{dip} within 2", [3.3, 2.9, none, none, 3.3]) == []
}
