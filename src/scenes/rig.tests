// The rig connects, drops out and is taken over.
import tasks
import server/scenarios { close, wait }
import ../main {
  expect_refusal, greeting, publish, receive, sample_lines, send, subscribe, with_broker,
  with_flags,
}

with scenarios

test "a rig that reconnects is told where to resume, and its half-sent sample is dropped" {
  with_broker(() => {
    expect send("rig", "rig\n") == greeting(0)
    expect send("rig", "sample 0 0 3.7 3.7 25 10\nsample 1 10 3.7 3.7 25 1") == ""
    close("rig")
    expect send("rig", "rig\n") == greeting(1)
  })
}

test "a rig can't skip or repeat a sample" {
  number = each(0, 2)
  with_broker(() => {
    expect send("rig", "rig\nsample 0 0 3.7 3.7 25 1\n") == greeting(0)
    expect_refusal("rig", "sample {number} 10 3.7 3.7 25 1\n", "expected sample 1")
    expect send("next rig", "rig\n") == greeting(1)
  })
}

test "a reading with too many places disconnects the rig, and a capture waits for it" {
  with_flags("--cells=2 --temps=1", () => {
    subscribe("ann", "cell1 before 0 after 1 when below cell1 3")
    expect send("rig", "rig\nsample 0 0 2.9 3.3 25 0\n") == greeting(0)
    expect_refusal(
      "rig",
      "sample 1 1 3.3000000000000003 3.3 25 0\n",
      "'3.3000000000000003' isn't a number within a billion of zero, with at most 6 decimal places",
    )
    expect send("next rig", "rig\nsample 1 1 3.3 3.3 25 0\n") == greeting(1)
    expect receive("ann") == """
      capture 0 first 0 last 1 missing 0
      sample 0 0 2.9
      resumed 1
      sample 1 1 3.3
      end

      """
  })
}

test "of several rigs that connect at once, one gets in" {
  with_broker(() => {
    replies = simulate(only: [], () => tasks.map_index(3, i => send("rig-{i}", "rig\n")))
    expect replies.count(reply => reply == greeting(0)) == 1
    expect replies.count(reply => reply == "error another rig is connected\n") == 2
  })
}

test "of several rigs that take over as another publishes, one is left, and no number is lost" {
  with_broker(() => {
    expect send("old", "rig\n") == greeting(0)
    names = ["old", "first", "second"]
    replies = simulate(only: [], () => tasks.map(names, name => {
      send(name, if name == "old" { sample_lines(0, 3, current: 0) } else { "rig takeover\n" })
    }))

    // The old rig can't publish after either greeting, so both name the same sample.
    next = replies[1].words().get(2)?.to_int() else panic("the takeover was refused")
    heard = List.filled_by(3, i => replies[i] + receive(names[i]))
    (winner, loser) = if heard[1] == greeting(next) { (1, 2) } else { (2, 1) }
    expect heard[0] == "error another rig took over\n"
    expect heard[loser] == greeting(next) + "error another rig took over\n"
    expect heard[winner] == greeting(next)

    subscribe("ann", "all before {next} after 0 when above current 50")
    expect send(names[winner], sample_lines(next, next, current: 51)) == ""
    expect receive("ann")
      == "capture {next} first 0 last {next} missing 0\n"
        + sample_lines(0, next - 1, current: 0)
        + (if next > 0 { "resumed {next}\n" } else { "" })
        + sample_lines(next, next, current: 51)
        + "end\n"
  })
}

test "blank lines keep a rig connected, and a silent one gives up its place" {
  with_broker(() => {
    expect send("rig", "rig\n") == greeting(0)
    for _ in 0..3 {
      wait(40s)
      expect send("rig", "\n") == ""
    }

    wait(61s)
    expect receive("rig") == "error silent for too long\n"
    expect send("next rig", "rig\n") == greeting(0)
  })
}

// The rig is away for ten minutes in a dip, and is left connected after sample 3.
fn capture_dip_across_outage() {
  subscribe("ann", "cell1 before 2 after 1 when dip cell1 3 within 2")
  expect send("rig", "rig\nsample 0 0 3.7 3.7 25 0\nsample 1 10 2.9 3.7 25 0\n") == greeting(0)
  close("rig")
  wait(10m)
  expect send("rig", "rig\n") == greeting(2)
  expect send("rig", "sample 2 600010 3.7 3.7 25 0\nsample 3 600020 3.7 3.7 25 0\n") == ""
  expect receive("ann") == """
    capture 2 first 0 last 3 missing 0
    sample 0 0 3.7
    sample 1 10 2.9
    resumed 2
    sample 2 600010 3.7
    sample 3 600020 3.7
    end

    """
}

test "a capture shows where the rig was away" {
  with_flags("--cells=2 --temps=1", capture_dip_across_outage)
}

test "a rig takes over from one that has gone silent, and captures show each change" {
  with_flags("--cells=2 --temps=1", () => {
    capture_dip_across_outage()
    expect send("bob", "subscribe cell1 before 3 after 0 when above current 50\n")
      == "ok next 4 channels cell1\n"
    close("rig")
    publish<Text>([])
    expect send("old", "rig takeover\n") == greeting(4)
    expect send("old", "sample 4 700000 3.6 3.7 25 60\n") == ""
    expect receive("ann") == ""
    expect receive("bob") == """
      capture 4 first 1 last 4 missing 0
      sample 1 10 2.9
      resumed 2
      sample 2 600010 3.7
      sample 3 600020 3.7
      resumed 4
      sample 4 700000 3.6
      end

      """
    close("bob")

    expect send("old", "sample 5 700010 3.6 3.7 25 1") == ""
    expect_refusal("plain", "rig\n", "another rig is connected")
    expect send("wordy", "rig takeover now\n").starts_with("error ")
    expect receive("old") == ""
    expect send("new", "rig takeover\n") == greeting(5)
    expect_refusal("old", "", "another rig took over")
    _ = send("old", "\n")
    close("old")
    wait(10s)
    expect_refusal("later", "rig\n", "another rig is connected")

    expect send("cy", "subscribe current before 0 after 3 when above current 50\n")
      == "ok next 5 channels current\n"
    expect send("new", "sample 5 800000 3.6 3.7 25 60\nsample 6 800010 3.6 3.7 25 0\n") == ""
    close("new")
    expect send("new", "rig\n") == greeting(7)
    expect send("new", "sample 7 900000 3.6 3.7 25 60\nsample 8 900010 3.6 3.7 25 60\n") == ""
    expect receive("cy") == """
      capture 5 first 5 last 8 missing 0
      resumed 5
      sample 5 800000 60
      sample 6 800010 0
      resumed 7
      again 7
      sample 7 900000 60
      sample 8 900010 60
      end

      """
  })
}
