// Sensors fail and come back in a spread, which has a rule of its own for that.
import server/scenarios
import ../main { expect_firings }

with scenarios

test "a spread leaves out a failed sensor" {
  rows = [
    "3.3 nan 3.3 3.4",
    "nan nan 3.9 nan",
    "nan nan nan nan",
    "3.3 nan nan 3.6",
    "3.3 nan nan 3.5",
    "3.3 3   nan 3.3",
  ]
  expect_firings(rows, [("spread cells 0.2", "3, 5")])
}

test "a cell that had no part in a spread fires if it collapses while its sensor is out" {
  rows = [
    "3.3  3.3  3.3 3.3",
    "2.85 3.15 3   3",
    "3.3  3.3  3.3 nan",
    "3.3  3.3  3.3 2.5",
  ]
  expect_firings(rows, [("spread cells 0.2", "1, 3")])
}

test "a cell at the healthy end of a spread fires if it collapses while its sensor is out" {
  rows = ["3.3 3.3 3.3 2.9", "nan 3.3 3.3 3.3", "2.5 3.3 3.3 3.3"]
  expect_firings(rows, [("spread cells 0.2", "0, 2")])
}

test "a spread fires once if the pack moves while a sensor is out" {
  rows = ["3 3.05 3.3 3.3", "nan 3 3.1 3.1", "2.8 3 3.1 3.1"]
  expect_firings(rows, [("spread cells 0.2", "0")])
}

test "a spread is the same event if the whole pack moves while its low sensor is out" {
  rows = ["2.9 3.3 3.3 3.3", "nan 2.9 2.9 2.9", "2.5 2.9 2.9 2.9"]
  expect_firings(rows, [("spread cells 0.2", "0")])
}

test "a spread fires once if cells tie for lowest and highest" {
  rows = ["3.1 3.1 3.301 3.301", "3.1 3.1 nan nan", "3.101 3.1 3.3 3.301"]
  expect_firings(rows, [("spread cells 0.2", "0")])
}

test "a spread fires once if two boards drop out in turn" {
  rows = ["2.9 2.9 3.3 3.3", "2.9 2.9 nan nan", "nan nan 3.3 3.3", "2.9 2.9 3.3 3.3"]
  expect_firings(rows, [("spread cells 0.2", "0")])
}

// README.md gives these two runs as the limit of its rule.
test "a new spread between channels that are still marked is taken for the old one" {
  rows = ["2.9 3.3 3.3", "3.3 nan 3.3", "nan 3.3 3.3", "2.9 3.3 3.3"]
  expect_firings(rows, [("spread cells 0.2", "0")])
}

test "an old spread that comes back with only one end marked is taken for a new one" {
  rows = ["2.9 3.3 3.1 3.1", "nan nan 3.1 3.1", "2.8 nan 3.1 3.1"]
  expect_firings(rows, [("spread cells 0.2", "0, 2")])
}

test "a sensor that dies in a spread doesn't silence the rest" {
  rows = [
    "3.3 3.3 3.3 3.3",
    "2.9 3.3 3.3 3.3",
    "nan 3.3 3.3 3.3",
    "nan 2.9 3.3 3.3",
    "nan 3.3 3.3 3.3",
    "nan 3.3 2.9 3.3",
  ]
  expect_firings(rows, [("spread cells 0.2", "1, 3, 5")])
}

test "sensors that die at both ends of a spread don't make a later one look like theirs" {
  last = each("nan nan 3.3 2.9", "3.1 3.1 3.3 2.9", "3.3 3.3 3.3 2.9")
  expect_firings(["2.3 4.3 3.3 3.3", "nan nan 3.3 3.3", last], [("spread cells 0.2", "0, 2")])
}

test "a new spread fires if it grows slowly through rearm, whichever sensors come back" {
  rows = each(
    ["2.3 4.3 3.3 3.3", "nan nan 3.3 3.3", "nan nan 3.3 3.05", "nan nan 3.3 2.9"],
    ["3.3 2.9 3.3 3.3", "nan 3.3 3.3 3.3", "3.3 3.05 3.3 3.3", "3.3 2.9 3.3 3.3"],
  )
  expect_firings(rows, [("spread cells 0.3 rearm 0.2", "0, 3")])
}

test "a spread that comes back is the old one, even if the others have drifted past rearm" {
  rows = ["2.9 3.3 3.3 3.3", "nan 3.3 3.3 3.3", "2.9 3.05 3.3 3.3"]
  expect_firings(rows, [("spread cells 0.3 rearm 0.2", "0")])
}

test "beside a sensor that died in a spread, a cell that recovered can collapse in an outage" {
  rows = [
    each("3.3 2.9 3.3 3.3", "2.9 2.9 3.3 3.3"),
    "nan 3.3 3.3 3.3",
    "nan nan 3.3 3.3",
    "nan 2.5 3.3 3.3",
  ]
  expect_firings(rows, [("spread cells 0.2", "0, 3")])
}
