// What a subscriber may send, and what its captures hold.
import tasks
import server/scenarios { checkpoint, send_sigterm, wait, write_bytes }
import ../main {
  expect_refusal, greeting, publish, receive, sample_lines, send, subscribe, with_broker,
  with_flags,
}

with scenarios

test "a subscriber hears nothing, then the lead-up, then live readings, then nothing" {
  with_broker(() => {
    publish(["3.70 3.7 25 1", "3.71 3.7 25 2"])
    expect send("ann", "subscribe current,cell1 before 2 after 2 when rise current 50\n")
      == "ok next 2 channels current cell1\n"
    publish(["3.72 3.7 25 3"])
    wait(24h * 365)
    expect send("ann", "\n") == ""

    publish(["3.6 3.7 25 80"])
    expect receive("ann") == """
      capture 3 first 1 last 5 missing 0
      sample 1 10 2 3.71
      resumed 2
      sample 2 20 3 3.72
      resumed 3
      sample 3 30 80 3.6

      """

    publish(["3.5 3.7 25 81"])
    expect receive("ann") == "resumed 4\nsample 4 40 81 3.5\n"
    publish(["3.4 3.7 25 82", "3.3 3.7 25 83"])
    expect receive("ann") == "resumed 5\nsample 5 50 82 3.4\nend\n"
    publish(["3.3 3.7 25 84"])
    expect receive("ann") == ""
  })
}

test "a capture says how much of its lead-up is missing" {
  with_broker(() => {
    subscribe("ann", "current before 10 after 0 when above current 50")
    publish(["3 3 25 0", "3 3 25 51"])
    expect receive("ann").starts_with("capture 1 first 0 last 1 missing 9\nsample 0 ")

    // By now the limit is --history.
    publish(["3 3 25 0", "3 3 25 0", "3 3 25 0", "3 3 25 0", "3 3 25 51"])
    expect receive("ann").starts_with("capture 6 first 2 last 6 missing 6\nresumed 2\nsample 2 ")
  })
}

test "a subscriber that arrives as the rig publishes gets a whole capture, once" {
  with_broker(() => {
    expect send("rig", "rig\n" + sample_lines(0, 3, current: 51)) == greeting(0)
    replies = simulate(only: [], () => tasks.map_index(3, i => {
      if i == 0 { return send("rig", sample_lines(4, 5, current: 51)) }
      send("engineer-{i}", "subscribe all before 3 after 2 when above current 50\n")
    }))

    expect send("rig", sample_lines(6, 12, current: 51)) == ""
    for i in 1..3 {
      heard = replies[i] + receive("engineer-{i}")
      start = heard.words().get(2)?.to_int() else panic("the subscription was refused")
      expect heard
        == greeting(start)
          + "capture {start} first {start - 3} last {start + 2} missing 0\n"
          + sample_lines(start - 3, start + 2, current: 51)
          + "end\n"
    }
  })
}

test "lines may end in CR LF, and readings are sent plainly however they were spelled" {
  with_flags("--cells=2 --temps=1 --history=0", () => {
    expect send("ann", "subscribe all before 3 after 0 when above current 50\r\n") == greeting(0)
    samples = "sample 0 0 3.3 3.3 25 0\r\nsample 1 -7 3.300000000 .5 -0.0 1e2\r\n"
    expect send("rig", "rig\r\n{samples}") == greeting(0)
    expect receive("ann") == "capture 1 first 1 last 1 missing 3\nsample 1 -7 3.3 0.5 0 100\nend\n"
  })
}

test "a client that speaks another protocol is refused" {
  with_broker(() => {
    expect_refusal(
      "a",
      "hello\n",
      "expected rig, or subscribe CHANNELS before COUNT after COUNT when TRIGGER",
    )
    expect_refusal("b", "x".repeat(70_000), "line too long")
  })
}

test "a subscriber can't publish, or subscribe twice" {
  with_broker(() => {
    subscribe("ann", "all before 0 after 0 when above current 50")
    expect_refusal("ann", "sample 0 0 3 3 25 99\n", "a connection has one subscription")
    expect send("rig", "rig\n") == greeting(0)
  })
}

test "a subscriber's blanks are ignored and all else is refused alike, however its lines fall" (
  words: List<u8>,
) {
  blanks = each("", "\n", " \t\r\n ", " ".repeat(70_000))
  ending = each("", "\n", "x".repeat(70_000))
  with_broker(() => {
    subscribe("ann", "current before 0 after 0 when above current 50")
    expect send("ann", blanks) == ""
    publish(["3 3 25 51"])
    expect receive("ann") == "capture 0 first 0 last 0 missing 0\nsample 0 0 51\nend\n"
    reply = write_bytes("ann", concat([words, "x", ending]), 1s)
    expect reply.bytes().utf8_lossy() == "error a connection has one subscription\n"
    expect reply.is_closed()
  })
}

test "a shutdown tells a subscriber, and doesn't pass off half a capture as whole" {
  with_broker(() => {
    subscribe("ann", "current before 0 after 5 when above current 50")
    publish(["3 3 25 51"])
    expect receive("ann") == "capture 0 first 0 last 5 missing 0\nsample 0 0 51\n"
    since = checkpoint()
    send_sigterm()
    expect since.exit_codes() == [0]
    expect receive("ann") == "error the broker is shutting down\n"
  })
}
