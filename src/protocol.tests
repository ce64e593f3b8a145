import ./pack { slots }
import ./work { steps_of }

const small_pack = Pack { cells: 2, temps: 1 }

test "a sample has a number, a time and an exact reading for each channel" {
  expect parse_sample("sample 7 1500  3.701 3.7e0 25 -0.000001", small_pack)
    == Sample { number: 7, time: 1500, readings: slots([3.701, 3.7, 25, -0.000001]) }
}

test "nan may have any capitals and one sign" {
  word = "{each("", "+", "-")}{each("n", "N")}{each("a", "A")}{each("n", "N")}"
  expect parse_sample("sample 0 0 1 {word} 3 4", small_pack).readings == slots([1, none, 3, 4])
}

test "nothing else is nan" {
  word = each("-", "na", "+-nan", "nan-", "nan(1)", "1nan", "nan.0", "-inf")
  expect parse_sample("sample 0 0 1 {word} 3 4", small_pack) fails Refusal { .. }
}

test "a malformed sample is refused" {
  line = each(
    "sample",
    "simple 0 0 1 2 3 4",
    "sample 0 0 1 2 3",
    "sample 0 0 1 2 3 4 5",
    "sample -1 0 1 2 3 4",
    "sample 0 0.5 1 2 3 4",
    "sample 0 0 1 2 3 inf",
    "sample 0 0 1 2 3 0.0000001",
    "sample 0 0 1 2 3 -1000000001",
  )
  expect parse_sample(line, small_pack) fails Refusal { .. }
}

test "channels are named singly or in groups, and keep their order" {
  expect parse_channels("current,cell2", small_pack) == [3, 1]
  expect parse_channels("temps,cells", small_pack) == [2, 0, 1]
  expect parse_channels("all", small_pack) == [0, 1, 2, 3]
}

test "a channel has just one spelling" {
  name = each("cell0", "cell3", "cell01", "cell+1", "cell-1", "cell", "Cell1", "temp0", "temp2")
  expect parse_channels(name, small_pack) fails Refusal { .. }
}

test "a subscription that's malformed, or could never work, is refused" {
  line = each(
    "subscribe all",
    "subscribe all before 1 after 1 when",
    "subscribe cell3 before 1 after 1 when rise current 5",
    "subscribe cell1, before 1 after 1 when rise current 5",
    "subscribe cell1,cells before 1 after 1 when rise current 5",
    "subscribe all before -1 after 1 when rise current 5",
    "subscribe all before 1 after 1000000001 when rise current 5",
    "subscribe all before 1 after 1 when wobble current 5",
    "subscribe all before 1 after 1 when rise current high",
    "subscribe all before 1 after 1 when rise current 5 please",
    "subscribe all before 1 after 1 when spread cell1 0.1",
    "subscribe all before 1 after 1 when spread cells -0.1",
    "subscribe all before 1 after 1 when dip cells 3",
    "subscribe all before 1 after 1 when dip cells 3 within 0",
    "subscribe all before 1 after 1 when fall cells 3 within 2",
    "subscribe all before 1 after 1 when rearm 3",
    "subscribe all before 1 after 1 when rise current 5 rearm 6",
    "subscribe all before 1 after 1 when dip cells 3 within 2 rearm 2.9",
    "subscribe all before 1 after 1 when spread cells 0.1 rearm -0.1",
  )
  expect parse_role(line, small_pack) fails Refusal { .. }
}

// Why a trigger is refused on a pack of four cells and two temperatures, or none if it's accepted.
fn refusal_of(trigger: Str) -> Text? {
  _ = parse_role("subscribe all before 0 after 0 when {trigger}", Pack {
    cells: 4,
    temps: 2,
  }) catch Refusal(refusal) {
    return refusal.reason
  }

  none
}

test "a wrong trigger with each is told what's wrong" {
  (trigger, reason) = each(
    ("each spread cells 0.1", "each can't be used with spread"),
    ("each", each_usage),
    ("each each above cells 4", each_usage),
    ("each dip cells 3", each_usage),
    ("each dip cells 3 within 0", "a dip lasts at least one sample"),
    ("each above cell1,cells 4", "cells repeats a channel"),
    ("each rise current 5 rearm 6", "rearm is on the wrong side of the level"),
  )
  expect refusal_of(trigger) == "{reason}"
}

test "a wrong use of from median is told what's wrong" {
  too_few = "from median needs two channels or more in its two lists together"
  mixed = "from median can't mix cells, temperatures and current"
  (trigger, reason): (Str, Str) = each(
    ("below cells -0.1 from median cells", "from median needs each"),
    ("spread cells 0.1 from median cells rearm 0", "from median needs each"),
    ("each spread cells 0.1 from median cells", "each can't be used with spread"),
    ("each below cell1 -0.1 from median cell1", too_few),
    ("each above current 1 from median current", too_few),
    ("each below cells -0.1 from median temps", mixed),
    ("each above all 1 from median all", mixed),
    ("each above cell4 1 from median cell3,temp1", mixed),
    ("each above temp2,current 1 from median temp2", mixed),
    ("each below cells -0.1 from median", each_usage),
    ("each from median cells", each_usage),
    ("each below cells -0.1 from median cells rearm -0.05", each_usage),
    ("each below cells -0.1 from median cells from median cells", each_usage),
    ("each below cells -0.1 from median cell1,cells", "cells repeats a channel"),
    ("each below cells -0.1 from median cell5", "'cell5' isn't a channel"),
    (
      "each below cells -0.1 rearm -0.2 from median cells",
      "rearm is on the wrong side of the level",
    ),
  )
  expect refusal_of(trigger) == "{reason}"
}

test "a median's list may share channels with the trigger's or not, and may be one channel" {
  trigger = each(
    "each below cell1 -0.1 from median cell1,cell2",
    "each dip cells -0.1 within 5 rearm -0.05 from median cells",
    "each above temps 5 from median temp2",
    "each fall cell1 0 from median cell4",
  )
  expect refusal_of(trigger) is none
}

test "each takes any list of channels" {
  expect refusal_of(each("each above all 50", "each rise current 50 rearm 45")) is none
}

test "a subscription at every limit is accepted" {
  largest = Pack { cells: 1000, temps: 1000 }
  names = largest.channel_names().reversed().join(",")
  trigger = "dip {names} -1000000000 within 1000000000 rearm 1000000000"
  line = "subscribe all before 1000000000 after 1000000000 when {trigger}"
  channels = List.filled_by(2001, channel => Size(channel))
  condition = Condition {
    comparison: :under,
    channels: channels.reversed(),
    level: -1_000_000_000,
    rearm: 1_000_000_000,
  }

  expect parse_role(line, largest) == :subscriber(Frozen.of(Request {
    channels,
    before: 1_000_000_000,
    after: 1_000_000_000,
    trigger: Trigger { kind: :pulse(1_000_000_000), condition },
  }))
}

test "listing every channel by name costs about as much as reading a sample of them" {
  largest = Pack { cells: 1000, temps: 1000 }
  names = largest.channel_names().join(",")
  sample = "sample 0 0" + " 3.700001".repeat(2001)
  listing = steps_of(() => { _ = parse_channels(names, largest) })
  expect listing < 10 * steps_of(() => { _ = parse_sample(sample, largest) })
}

// The work of reading a line and answering it, if it's made from a template for such a pack.
fn steps_to_answer(template: Str, sensors: pack.SensorCount) -> Int {
  pack = Pack { cells: sensors, temps: sensors }
  line = template
    .replace("NAMES", pack.channel_names().reversed().join(","))
    .replace("READINGS", "3.7 ".repeat(pack.channel_count()))
  steps_of(() => {
    _ = answer(line, pack) catch Refusal(refusal) { error_line(refusal.reason) }
  })
}

fn answer(line: Str, pack: Pack) -> Text {
  if line.starts_with("sample") {
    _ = parse_sample(line, pack)
    return ""
  }

  match parse_role(line, pack) {
    :rig(_) => rig_greeting(0, pack)
    :subscriber(request) => subscriber_greeting(0, request.channels, pack)
  }
}

test "the work for any line grows no faster than the line and the pack" {
  channels = each("NAMES", "all", "temps,cells", "NAMES,NAMES", "NAMES,cell0", "all,NAMES")
  template = each(
    "rig",
    "sample 0 0 READINGS",
    "subscribe {channels} before 0 after 0 when above current 1",
    "subscribe current before 0 after 0 when spread {channels} 1 rearm 0",
    "subscribe current before 0 after 0 when each above {channels} 1 from median {channels}",
  )
  expect steps_to_answer(template, sensors: 1000) < 20 * steps_to_answer(template, sensors: 100)
}

test "a greeting names every channel, in the order of the readings" {
  pack = Pack { cells: 3, temps: 2 }
  expect rig_greeting(7, pack) == "ok next 7 channels cell1 cell2 cell3 temp1 temp2 current\n"
  expect subscriber_greeting(7, [5, 3, 4, 2, 0, 1], pack)
    == "ok next 7 channels current temp1 temp2 cell3 cell1 cell2\n"
}

test "a sample that's written reads back the same" (
  number: SampleNumber,
  time: Int,
  readings: [Reading?; 4],
) {
  sample = Sample { number, time, readings: slots(readings) }
  var line = ""
  add_sample(edit line, sample, [0, 1, 2, 3])
  expect parse_sample(line.trim(), small_pack) == sample
}

test "a reading is written as the library would write it" (reading: Reading) {
  var text = ""
  add_reading(edit text, reading)
  expect text == reading.text().without_trailing_zeros()
}
