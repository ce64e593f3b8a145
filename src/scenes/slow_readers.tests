// Subscribers fall behind the rig, or stop reading.
import tasks
import server/scenarios { checkpoint, close, send_sigterm, wait, write_bytes_until }
import ../main { greeting, receive, sample_lines, send, subscribe, with_broker, with_flags }

with scenarios

test "a burst that's longer than the backlog doesn't overrun a subscriber that keeps up" {
  with_broker(() => {
    subscribe("ann", "all before 2 after 0 when above current 50")
    burst = sample_lines(0, 4999, current: 0) + sample_lines(5000, 5000, current: 51)
    expect send("rig", "rig\n" + burst) == greeting(0)
    expect receive("ann").starts_with("capture 5000 first 4998 last 5000 missing 0\n")
  })
}

test "a subscriber that stops reading is cut off without a gap, and holds up nobody" {
  with_broker(() => {
    subscribe("slow", "all before 0 after 9999 when above current 50")
    subscribe("prompt", "all before 0 after 9999 when above current 50")
    expect send("rig", "rig\n") == greeting(0)
    var heard = ""
    for batch in 0..20 {
      expect send("rig", sample_lines(batch * 500, batch * 500 + 499, current: 51)) == ""
      heard.add(receive("prompt"))
    }

    header = "capture 0 first 0 last 9999 missing 0\n"
    expect heard == header + sample_lines(0, 9999, current: 51) + "end\n"

    reply = write_bytes_until("slow", [], 10s, _ => false)
    text = reply.bytes().utf8_lossy()
    sent = text.count("\n") - 2
    expect text
      == header
        + sample_lines(0, sent - 1, current: 51)
        + "error too slow: sample {sent} is no longer kept\n"
    expect reply.is_closed()
  })
}

// Flags, with the history and the backlog that they give. Each lead-up is too long for a connection
// to hold unread.
fn each_buffer() -> (Str, Int, Int) {
  each(
    ("--history=8000 --backlog=0", 8000, 0),
    ("--history=8000 --backlog=1000", 8000, 1000),
    ("", 10_000, 50_000),
  )
}

// Leaves "slow" stuck in the lead-up of an event at sample `history`. A second event comes two
// samples later, and then `behind` more samples. Returns the first event's capture.
fn fall_behind_second_event(history: Int, behind: Int) -> Text {
  subscribe("slow", "all before {history} after 0 when above current 50")
  first = sample_lines(0, history - 1, current: 0) + sample_lines(history, history, current: 51)
  expect send("rig", "rig\n" + first) == greeting(0)
  later = sample_lines(history + 1, history + 1, current: 0)
    + sample_lines(history + 2, history + 2, current: 51)
    + sample_lines(history + 3, history + 2 + behind, current: 0)
  expect send("rig", later) == ""
  "capture {history} first 0 last {history} missing 0\n{first}end\n"
}

test "a subscriber that's a whole --backlog behind its event still gets all of --history" {
  (flags, history, backlog) = each_buffer()
  with_flags("--cells=2 --temps=1 {flags}", () => {
    first_capture = fall_behind_second_event(history, behind: backlog)
    reply = write_bytes_until("slow", [], 10s, _ => false)
    expect reply.bytes().utf8_lossy()
      == first_capture
        + "capture {history + 2} first 2 last {history + 2} missing 0\n"
        + sample_lines(2, history - 1, current: 0)
        + sample_lines(history, history, current: 51)
        + sample_lines(history + 1, history + 1, current: 0)
        + sample_lines(history + 2, history + 2, current: 51)
        + "end\n"
    expect not reply.is_closed()
  })
}

test "a subscriber whose next lead-up has left the buffer is told, and gets none of it" {
  (flags, history, backlog) = each_buffer()
  lost = each(1, 100)
  with_flags("--cells=2 --temps=1 {flags}", () => {
    first_capture = fall_behind_second_event(history, behind: backlog + lost)
    reply = write_bytes_until("slow", [], 10s, _ => false)
    expect reply.bytes().utf8_lossy()
      == first_capture
        + "capture {history + 2} first 2 last {history + 2} missing 0\n"
        + "error too slow: sample 2 is no longer kept\n"
    expect reply.is_closed()
  })
}

test "a subscriber that's overrun between captures is told, since it may have missed an event" {
  with_flags("--cells=2 --temps=1 --history=999 --backlog=1000", () => {
    subscribe("slow", "all before 999 after 0 when above current 50")
    expect send("rig", "rig\n") == greeting(0)

    // Each capture is short enough for one write, so the subscriber gets stuck at the end of one.
    var captures = List<Text>()
    for first in 0..10_000 by 1000 {
      last = first + 999
      samples = sample_lines(first, last - 1, current: 0) + sample_lines(last, last, current: 51)
      expect send("rig", samples) == ""
      captures.push("capture {last} first {first} last {last} missing 0\n{samples}end\n")
    }

    reply = write_bytes_until("slow", [], 10s, _ => false)
    text = reply.bytes().utf8_lossy()
    whole = text.count("end\n")
    expect text
      == captures[..whole].join("") + "error too slow: sample {1000 * whole} is no longer kept\n"
    expect reply.is_closed()
  })
}

// Leaves "slow" in the middle of a capture of samples 0 to 9999, with more than its connection
// holds unread. Returns that capture.
fn stall_in_capture() -> Text {
  subscribe("slow", "all before 0 after 9999 when above current 50")
  samples = sample_lines(0, 9999, current: 51)
  expect send("rig", "rig\n" + samples) == greeting(0)
  close("rig")
  "capture 0 first 0 last 9999 missing 0\n{samples}end\n"
}

test "a subscriber that reads nothing for a long time still gets its whole capture" {
  pause = each(61s, 24h)
  with_flags("--cells=2 --temps=1", () => {
    capture = stall_in_capture()
    wait(pause)
    reply = write_bytes_until("slow", [], 10s, _ => false)
    expect not reply.is_closed()
    expect reply.bytes().utf8_lossy() == capture
  })
}

test "a subscriber that's overrun while it reads nothing is told, however late it looks" {
  pause = each(61s, 24h)
  with_flags("--cells=2 --temps=1 --history=0 --backlog=10000", () => {
    capture = stall_in_capture()
    expect send("rig", "rig\n" + sample_lines(10_000, 20_000, current: 51)) == greeting(10_000)
    wait(pause)
    reply = write_bytes_until("slow", [], 10s, _ => false)
    text = reply.bytes().utf8_lossy()
    sent = text.count("\n") - 2
    (start, _) = capture.cut_text("sample {sent} ")
    expect text == start + "error too slow: sample {sent} is no longer kept\n"
    expect reply.is_closed()
  })
}

test "a subscriber that reads nothing doesn't hold up a shutdown, and can tell that it was cut short" {
  with_flags("--cells=2 --temps=1", () => {
    capture = stall_in_capture()
    since = checkpoint()
    send_sigterm()
    expect since.exit_codes() == [0]
    reply = write_bytes_until("slow", [], 10s, _ => false)
    expect capture.trim_suffix("end\n").starts_with(reply.bytes().utf8_lossy())
    expect reply.is_closed()
  })
}

test "a subscriber that leaves in the middle of a capture spoils nobody else's" {
  with_flags("--cells=2 --temps=1", () => {
    subscribe("prompt", "all before 0 after 10009 when above current 50")
    _ = stall_in_capture()
    expect send("rig", "rig\n") == greeting(10_000)
    replies = simulate(only: [], () => tasks.map_index(3, i => {
      if i == 0 {
        return send("rig", sample_lines(10_000, 10_009, current: 51))
      }

      if i == 1 {
        return write_bytes_until("prompt", [], 10s, _ => false).bytes().utf8_lossy()
      }

      close("slow")
      ""
    }))

    expect replies[0] == ""
    expect replies[1]
      == "capture 0 first 0 last 10009 missing 0\n{sample_lines(0, 9999, current: 51)}"
        + "resumed 10000\n{sample_lines(10_000, 10_009, current: 51)}end\n"
  })
}
