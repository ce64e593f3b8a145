// Where each kind of trigger fires, while all of its sensors work.
import server/scenarios { write_bytes_until }
import ../main {
  expect_firings, publish, receive, subscribe, with_broker, with_flags, with_four_cells,
}

with scenarios

test "engineers who share the pack each get their own events" {
  with_broker(() => {
    subscribe("ann", "temp1 before 0 after 0 when above temps 60")
    subscribe("bob", "cell2 before 0 after 0 when below cells 3")
    subscribe("cat", "cells before 0 after 0 when spread cells 0.5")
    subscribe("dan", "current before 0 after 0 when fall current -5")
    publish(["3.7 3.7 61 -9", "3.2 2.9 61 0", "3.5 2.9 61 0", "3.5 2.9 61 -6"])
    expect receive("ann") == "capture 0 first 0 last 0 missing 0\nsample 0 0 61\nend\n"
    expect receive("bob") == "capture 1 first 1 last 1 missing 0\nsample 1 10 2.9\nend\n"
    expect receive("cat") == "capture 2 first 2 last 2 missing 0\nsample 2 20 3.5 2.9\nend\n"
    expect receive("dan") == "capture 3 first 3 last 3 missing 0\nsample 3 30 -6\nend\n"
  })
}

test "a brief dip in any cell is captured as it ends, and a long sag isn't" {
  with_broker(() => {
    subscribe("ann", "cells before 3 after 0 when dip cells 3 within 2")
    publish(["3.7 3.7 25 0", "2.9 3.7 25 0", "2.9 3.7 25 0", "2.9 3.7 25 0", "3.7 3.7 25 0"])
    expect receive("ann") == ""

    publish(["3.7 2.8 25 0", "3.7 2.9 25 0", "3.7 3 25 0"])
    expect receive("ann") == """
      capture 7 first 4 last 7 missing 0
      sample 4 40 3.7 3.7
      resumed 5
      sample 5 50 3.7 2.8
      sample 6 60 3.7 2.9
      sample 7 70 3.7 3
      end

      """
  })
}

// The readings of 96 cells, 8 temperatures and the current, which are all 3.7 but for one.
fn large_pack_readings(odd_channel: Int, odd_reading: Str) -> Text {
  List.filled_by(105, channel => if channel == odd_channel { odd_reading } else { "3.7" }).join(" ")
}

test "a trigger watches every channel that it names in a large pack, and no other" {
  (names, first, last) = each(
    ("cells", 0, 95),
    ("temps", 96, 103),
    ("all", 0, 104),
    ("cell96,current,cell95,temps", 94, 104),
  )
  (kind, limits, odd_reading, delay) = each(
    ("above", "4", "4.1", 0),
    ("rise", "4", "4.1", 0),
    ("below", "3", "2.9", 0),
    ("fall", "3", "2.9", 0),
    ("spread", "0.5", "2.9", 0),
    ("dip", "3 within 1", "2.9", 1),
  )
  with_flags("--cells=96 --temps=8", () => {
    subscribe("ann", "cell96 before 0 after 0 when {kind} {names} {limits}")

    // Each channel in turn is odd for one sample.
    quiet = large_pack_readings(0, "3.7")
    var lines: List<Text> = [quiet]
    for channel in 0..105 { lines += [large_pack_readings(channel, odd_reading), quiet] }
    publish(lines)

    var expected = ""
    for channel in first..=last {
      fired = 2 * channel + 1 + delay
      cell96 = if channel == 95 and delay == 0 { odd_reading } else { "3.7" }
      expected.add("capture {fired} first {fired} last {fired} missing 0\n")
      expected.add("sample {fired} {10 * fired} {cell96}\nend\n")
    }

    expect receive("ann") == expected
  })
}

test "a noisy reading fires once, until it's back at the rearm level" {
  with_broker(() => {
    subscribe("ann", "current before 0 after 0 when rise current 50 rearm 45")
    publish(["3 3 25 49", "3 3 25 51", "3 3 25 49", "3 3 25 52"])
    expect receive("ann") == "capture 1 first 1 last 1 missing 0\nsample 1 10 51\nend\n"
    publish(["3 3 25 45", "3 3 25 53"])
    expect receive("ann") == "capture 5 first 5 last 5 missing 0\nsample 5 50 53\nend\n"
  })
}

test "channels that are watched together fire once, and aren't named" {
  expect_firings(["4 3 3 3", "4 4 3 3"], [("above cells 3", "0")])
}

// Publishes these readings of the cells, with both temperatures at 25 and no current.
fn publish_cells(rows: [Str]) { publish(rows.map(cells => "{cells} 25 25 0")) }

test "with each, a weak cell doesn't hide a dip in another" {
  with_four_cells(() => {
    subscribe("ann", "cell2 before 1 after 1 when each dip cells 3 within 2")
    subscribe("bob", "cell2 before 1 after 1 when dip cells 3 within 2")
    publish_cells([
      "3.3 3.3 3.3 3.3",
      "2.9 3.3 3.3 3.3",
      "2.9 2.5 3.3 3.3",
      "2.9 3.3 3.3 3.3",
      "2.9 3.3 3.3 3.3",
      "3.3 3.3 3.3 3.3",
    ])
    expect receive("bob") == ""
    expect receive("ann") == """
      capture 3 first 2 last 4 missing 0 by cell2
      sample 2 20 2.5
      sample 3 30 3.3
      sample 4 40 3.3
      end

      """
  })
}

test "with each, channels rearm separately, and are named in the trigger's order" {
  with_four_cells(() => {
    subscribe("ann", "current before 2 after 2 when each fall cell4,cell1,cell2 3 rearm 3.1")
    publish_cells(["3.3 2.9 3.3 3.3", "2.9 2.9 3.3 2.9", "3.05 3.1 2.9 3.1"])
    publish_cells(["2.9 2.9 3.3 3.3", "2.9 2.9 3.3 2.9", "2.9 2.9 3.3 2.9", "2.9 2.9 3.3 2.9"])
    expect receive("ann") == """
      capture 1 first 0 last 3 missing 1 by cell4,cell1
      sample 0 0 0
      sample 1 10 0
      sample 2 20 0
      resumed 3
      again 3 by cell2
      sample 3 30 0
      end
      capture 4 first 2 last 6 missing 0 by cell4
      sample 2 20 0
      resumed 3
      sample 3 30 0
      sample 4 40 0
      sample 5 50 0
      sample 6 60 0
      end

      """
  })
}

test "each channel is judged by itself at the first sample" {
  expect_firings(
    ["4 3 3 4", "4 4 3 4"],
    [("each above cells 3", "0 by cell1,cell4, 1 by cell2"), ("each rise cells 3", "1 by cell2")],
  )
}

test "each channel's dip has its own length" {
  rows = ["3 3 3 2", "2 2 3 3", "2 2 2 3", "3 2 2 3", "3 3 3 3"]
  expect_firings(rows, [("each dip cells 3 within 2", "3 by cell1, 4 by cell3")])
}

test "every channel of the largest pack can be named at once" {
  with_flags("--cells=1000 --temps=1000", () => {
    subscribe("ann", "all before 1 after 2 when each fall all -5")
    quiet = List.filled(2001, "0").join(" ")
    low = List.filled(2001, "-999999999.999999").join(" ")
    publish([quiet, low, quiet, low])
    cells = List.filled_by(1000, at => "cell{at + 1}")
    temps = List.filled_by(1000, at => "temp{at + 1}")
    names = "{cells.join(",")},{temps.join(",")},current"
    reply = write_bytes_until("ann", [], 10s, _ => false)
    expect reply.bytes().utf8_lossy() == """
      capture 1 first 0 last 3 missing 0 by {names}
      sample 0 0 {quiet}
      sample 1 10 {low}
      sample 2 20 {quiet}
      again 3 by {names}
      sample 3 30 {low}
      end

      """
  })
}

test "from the median, a load pulse fires nothing, and a dip is found at any charge" {
  with_four_cells(() => {
    subscribe("ann", "cells before 1 after 0 when each dip cells -0.1 within 2 from median cells")
    subscribe("bob", "cells before 1 after 0 when each dip cell1 -0.1 within 2 from median cells")
    publish_cells([
      "3.9 3.9 3.9 3.9",
      "2.9 2.9 2.9 2.9",
      "3.8 3.8 3.6 3.8",
      "3.7 3.7 3.6 3.7",
      "2.95 3.1 3.2 3",
      "3.1 3.1 3.1 3.1",
      "2.8 3.1 3.2 3",
      "3 3 3 3",
    ])
    first = """
      capture 3 first 2 last 3 missing 0 by cell3
      sample 2 20 3.8 3.8 3.6 3.8
      sample 3 30 3.7 3.7 3.6 3.7
      end

      """
    second = """
      capture 7 first 6 last 7 missing 0 by cell1
      sample 6 60 2.8 3.1 3.2 3
      sample 7 70 3 3 3 3
      end

      """
    expect receive("ann") == first + second
    expect receive("bob") == second
  })
}

test "a channel trips and rearms as the median moves, and the level applies to the difference" {
  rows = ["3 3 0 0", "3 5 0 0", "3 4 0 0", "3 3.5 0 0", "3 5 0 0"]
  expect_firings(rows, [
    ("each fall cell1 -1 rearm -0.5 from median cell2", "1 by cell1, 4 by cell1"),
    ("each fall cell1 -1 rearm -0.4 from median cell2", "1 by cell1"),
  ])
}

test "a difference can be two billion" {
  expect_firings(
    ["1000000000 -1000000000 -1000000000 -1000000000"],
    [
      ("each above cells 1000000000 from median cells", "0 by cell1"),
      ("each below cell4,cell1 -1000000000 from median cell1", "0 by cell4"),
    ],
  )
}

test "the median isn't rounded" {
  with_four_cells(() => {
    subscribe("ann", "current before 0 after 0 when each above cells 0.1 from median cell1,cell2")
    subscribe("bob", "current before 0 after 0 when each below cells -0.1 from median cell1,cell2")
    publish_cells(["3 3.000001 3.1 2.900001", "3 3.000001 3.100001 2.9"])
    expect receive("ann") == "capture 1 first 1 last 1 missing 0 by cell3\nsample 1 10 0\nend\n"
    expect receive("bob") == "capture 1 first 1 last 1 missing 0 by cell4\nsample 1 10 0\nend\n"
  })
}

test "one temperature is measured from another" {
  with_four_cells(() => {
    subscribe("ann", "temps before 0 after 0 when each above temp1 5 from median temp2")
    temps = ["31 25", "41 35", "41 36", "1000000000 -1000000000"]
    publish(temps.map(pair => "3.3 3.3 3.3 3.3 {pair} 0"))
    expect receive("ann") == """
      capture 0 first 0 last 0 missing 0 by temp1
      sample 0 0 31 25
      end
      capture 3 first 3 last 3 missing 0 by temp1
      sample 3 30 1000000000 -1000000000
      end

      """
  })
}
