// Sensors fail and come back. The scenes that are only about spreads are in spread_failures.tests.
import server/scenarios { write_bytes }
import ../main { expect_firings, publish, receive, send, subscribe, with_four_cells }

with scenarios

test "a failed sensor's reading is passed on as nan" {
  with_four_cells(() => {
    subscribe("ann", "cell1,temps before 4 after 1 when fall cell1 3")
    publish([
      "3.3 3.3 3.3 3.3 25 NaN 0",
      "nan nan nan nan nan nan nan",
      "3.3 3.3 3.3 3.3 -nan +NAN 0",
      "2.9 3.3 3.3 3.3 -1000000000 nan 0",
      "2.9 3.3 3.3 3.3 1000000000 0 0",
    ])
    expect receive("ann") == """
      capture 3 first 0 last 4 missing 1
      sample 0 0 3.3 25 nan
      sample 1 10 nan nan nan
      sample 2 20 3.3 nan nan
      sample 3 30 2.9 -1000000000 nan
      sample 4 40 2.9 1000000000 0
      end

      """
  })
}

test "nan is refused in a subscription" {
  request = each(
    "all before 0 after 0 when above cell1 nan",
    "all before 0 after 0 when above cell1 4 rearm nan",
    "all before nan after 0 when above cell1 4",
    "all before 0 after 0 when dip cell1 3 within nan",
  )
  with_four_cells(() => {
    expect send("ann", "subscribe {request}\n").starts_with("error 'nan' isn't ")
  })
}

test "nan is refused as a sample's number or time, and excuses no other fault" {
  line = each(
    "sample nan 0 3.3 3.3 3.3 3.3 25 25 0",
    "sample 0 nan 3.3 3.3 3.3 3.3 25 25 0",
    "sample 0 0 inf 3.3 3.3 3.3 25 25 0",
    "sample 0 0 nano 3.3 3.3 3.3 25 25 0",
    "sample 0 0 --nan 3.3 3.3 3.3 25 25 0",
    "sample 0 0 nan 3.3 3.3 3.3 25 25",
  )
  ok = "ok next 0 channels cell1 cell2 cell3 cell4 temp1 temp2 current\n"
  with_four_cells(() => {
    expect send("rig", "rig\n") == ok
    expect send("rig", "{line}\n").starts_with("error ")
    expect send("next rig", "rig\n") == ok
  })
}

test "a dead sensor fires nothing and hides nothing" {
  rows = [
    "3.3 3.3 3.3 3.3",
    "nan 3.3 3.3 3.3",
    "nan 2.9 3.3 3.3",
    "nan 3.3 3.3 3.3",
    "nan 3.3 2.9 3.3",
    "nan 3.3 3.3 3.3",
    "3.3 3.3 3.3 3.3",
  ]
  expect_firings(rows, [
    ("fall cells 3", "2, 4"),
    ("each dip cells 3 within 9", "3 by cell2, 5 by cell3"),
    ("above cells 4", "never"),
    ("below cell1 3", "never"),
  ])
}

test "a median leaves out a failed sensor" {
  rows = [
    "3.3  3.3 3.3 3.3",
    "3.2  3.3 3.5 nan",
    "3.15 3.3 3.5 nan",
    "3.3  3.3 3.3 nan",
    "2    nan nan nan",
    "3.3  nan 3   nan",
  ]
  expect_firings(rows, [
    ("each below cells -0.1 from median cells", "2 by cell1, 5 by cell3"),
    ("each above cell1 0.1 from median cell2,cell4", "never"),
  ])
}

test "a failure can move the median, and so trip a steady cell" {
  rows = ["3.2 3.2 3.35 3.35", "3.2 nan 3.35 3.35", "3.2 3.2 3.35 3.35", "3.2 nan 3.35 3.35"]
  expect_firings(rows, [("each below cells -0.1 from median cells", "1 by cell1, 3 by cell1")])
}

// A row for each of these readings of cell1, in which three other cells read 3.3.
fn cell1_reads(readings: Str) -> List<Text> { readings.words().map(cell1 => "{cell1} 3.3 3.3 3.3") }

test "an event that begins while its sensor is out counts from its first reading" {
  expect_firings(cell1_reads("nan nan 2.9 3.3 nan nan 2.9 3.3"), [
    ("fall cell1 3", "2, 6"),
    ("dip cell1 3 within 1", "3, 7"),
  ])
}

test "a sensor that comes and goes during an event doesn't fire it again" {
  expect_firings(cell1_reads("3.3 2.9 nan 2.9 nan nan 2.9 nan 3.3 2.9"), [
    ("below cell1 3", "1, 9"),
    ("fall cell1 3", "1, 9"),
    ("spread cell1,cell2 0.2", "1, 9"),
    ("below cells 3", "1, 9"),
    ("fall cells 3", "1, 9"),
    ("spread cells 0.2", "1, 9"),
    ("each fall cells 3", "1 by cell1, 9 by cell1"),
    ("each below cells -0.1 from median cells", "1 by cell1, 9 by cell1"),
    ("each rise cell2 0.1 from median cell1", "1 by cell2, 9 by cell2"),
  ])
}

type Small = Int where 0 <= it <= 3

test "if no reading changes, sensors that come and go fire nothing" (
  values: [Small; 4],
  failures: [[Bool; 4]; 12],
) {
  trigger = each("above cells 1", "fall cells 2 rearm 3", "spread cells 1", "dip cells 2 within 99")
  with_four_cells(() => {
    subscribe("ann", "current before 0 after 0 when {trigger}")
    publish(["2 2 2 2 25 25 0", readings_line(values, has_failed: [false; 4])])
    _ = receive("ann")
    publish(failures.map(has_failed => readings_line(values, has_failed)))
    reply = write_bytes("ann", "", 1s)
    expect reply.bytes().is_empty() and not reply.is_closed()
  })
}

fn readings_line(cells: [Small; 4], has_failed: [Bool; 4]) -> Text {
  List.filled_by(4, at => if has_failed[at] { "nan" } else { "{cells[at]}" }).join(" ") + " 25 25 0"
}

test "a sensor that comes back short of rearm hasn't rearmed" {
  expect_firings(cell1_reads("3.3 2.9 nan 3.05 nan 2.9 3.1 3.05 nan 2.9"), [
    ("fall cells 3 rearm 3.1", "1, 9"),
    ("spread cells 0.3 rearm 0.2", "1, 9"),
  ])
}

test "a sensor that dies past the level doesn't silence the others, or fire as it comes back" {
  rows = [
    "3.3 3.3 3.3 3.3",
    "2.9 3.3 3.3 3.3",
    "nan 3.3 3.3 3.3",
    "nan 2.9 3.3 3.3",
    "nan 3.3 3.3 3.3",
    "nan 2.9 3.3 3.3",
    "nan 3.3 3.3 3.3",
    "2.9 3.3 3.3 3.3",
    "2.9 3.3 3.3 3.3",
    "3.3 3.3 3.3 3.3",
  ]
  expect_firings(rows, [
    ("fall cells 3", "1, 3, 5"),
    ("below cells 3", "1, 3, 5"),
    ("spread cells 0.2", "1, 3, 5"),
    ("dip cells 3 within 1", "4, 6"),
  ])
}

test "a sensor that comes back healthy doesn't hide an event that starts at that sample" {
  rows = [each("2.9 3.3 3.3 3.3", "3.3 2.9 3.3 3.3"), "nan 3.3 3.3 3.3", "3.3 2.9 3.3 3.3"]
  expect_firings(rows, [("below cells 3", "0, 2"), ("spread cells 0.2", "0, 2")])
}

test "a healthy sensor that fails in another's event can come back with its own" {
  rows = ["3.3 2.9 3.3 3.3", "nan 3.3 3.3 3.3", "2.9 3.3 3.3 3.3"]
  expect_firings(rows, [("below cells 3", "0, 2"), ("spread cells 0.2", "0, 2")])
}

test "a cell that recovered between two outages fires when it falls again" {
  rows = ["3.3 3.3", "2.9 3.3", "nan 3.3", "3.3 3.1", "nan 3.3", "2.9 3.3"]
  expect_firings(rows, [("fall cells 3 rearm 3.2", "1, 5")])
}

test "a cell that recovered between two outages has its dip reported" {
  rows = ["3.3 3.3", "2.9 3.3", "nan 3.3", "3.3 3.1", "nan 3.3", "2.9 3.3"]
  expect_firings(rows, [("dip cells 3 within 9 rearm 3.2", "4")])
}

test "a failure doesn't end a dip, and counts toward its length" {
  (dip, names) = each(("dip cell1 3", ""), ("dip cells 3", ""), ("each dip cells 3", " by cell1"))
  expect_firings(cell1_reads("3.3 2.9 nan nan 3.3"), [
    ("{dip} within 9", "4{names}"),
    ("{dip} within 3", "4{names}"),
    ("{dip} within 2", "never"),
  ])
}

test "a dip of two cells ends when the one whose sensor works recovers" {
  rows = ["3 3 3 3", "2 2 3 3", "nan 2 3 3", "nan 3 3 3"]
  expect_firings(rows, [("dip cells 3 within 2", "3")])
}

test "a dip of two cells ends if one has recovered and the other's sensor then fails" {
  rows: List<Str> = ["3.3 3.3", "2.9 2.9", "2.9 3.3"] + List.filled(100, "nan 3.3") + ["3.3 3.3"]
  expect_firings(rows, [
    ("dip cells 3 within 9", "3"),
    ("dip cells 3 within 2", "3"),
    ("dip cells 3 within 1", "never"),
  ])
}

test "a stray reading from a failed sensor doesn't lose another cell's dip" {
  start: List<Str> = ["3.3 3.3", "2.9 3.3", "nan 3.3", "nan 2.9", "2.9 3.3"]
  rows = start + List.filled(100, "nan 3.3") + ["3.3 3.3"]
  expect_firings(rows, [("dip cells 3 within 9", "5")])
}

test "a sensor that comes back healthy from an earlier sag doesn't end another cell's dip" {
  rows = [
    "3.3 3.3",
    "2.9 3.3",
    "2.9 3.3",
    "2.9 3.3",
    "nan 3.3",
    "nan 2.9",
    "3.3 nan",
    "3.3 2.9",
    "3.3 2.9",
    "3.3 2.9",
    "3.3 3.3",
  ]
  expect_firings(rows, [("dip cells 3 within 2", "never"), ("dip cells 3 within 5", "10")])
}

test "a dip is replaced by one that begins just as its sensor comes back healthy" {
  rows = ["3.3 3.3", "2.9 3.3", "nan 3.3", "3.3 2.9", "3.3 3.3"]
  expect_firings(rows, [("dip cells 3 within 1", "4")])
}

test "a flickering sensor hides another cell's fall" {
  rows = ["3.3 3.3", "2.9 3.3", "nan 3.3", "2.9 3.3", "nan 2", "nan 3.3"]
  expect_firings(rows, [("fall cells 3", "1")])
}

test "a cell that never passed the level doesn't end another's dip" {
  rows = ["3.3 3.3", "2.9 3.1", "nan 3.3", "2.9 3.3", "3.3 3.3"]
  expect_firings(rows, [("dip cells 3 within 9 rearm 3.2", "4")])
}

test "a total outage joins two cells' events, except with each" {
  expect_firings(
    ["3.3 3.3", "2.9 3.3", "nan nan", "3.3 2.9"],
    [("fall cells 3", "1"), ("each fall cells 3", "1 by cell1, 3 by cell2")],
  )
}

test "a cell that's short of rearm is in another's event, except with each" {
  expect_firings(
    ["3.3 3.3", "2.9 3.1", "3.3 nan", "3.3 2"],
    [("fall cells 3 rearm 3.2", "1"), ("each fall cells 3 rearm 3.2", "1 by cell1, 3 by cell2")],
  )
}

test "a dip is replaced by one whose end is never seen, except with each" {
  expect_firings(
    ["3.3 3.3", "2.9 3.3", "nan 3.3", "3.3 2.9", "3.3 nan"],
    [("dip cells 3 within 9", "never"), ("each dip cells 3 within 9", "3 by cell1")],
  )
}
