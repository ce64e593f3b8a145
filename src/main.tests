// These tests run the real main on a simulated network and clock.
import tasks
import server/scenarios { close, wait, write_bytes }

with scenarios

// Runs `scenario` against a broker for a pack of two cells and one temperature.
fn with_broker(scenario: fn()) {
  scenarios.run(
    main,
    settings: ["--listen", "127.0.0.1:8090", "--cells", "2", "--temps", "1", "--history", "4"],
    scenario,
  )
}

// Sends text on the named connection, which stays open, and returns what arrives within a second.
fn send(connection: Str, text: Str) -> Text {
  write_bytes(connection, text, 1s).bytes().utf8_lossy()
}

fn receive(connection: Str) -> Text { send(connection, "") }

fn expect_refusal(connection: Str, text: Str, reason: Str) {
  reply = write_bytes(connection, text, 1s)
  expect reply.bytes().utf8_lossy() == "error {reason}\n"
  expect reply.is_closed()
}

fn greeting(next_number: Int) -> Text {
  "ok next {next_number} channels cell1 cell2 temp1 current\n"
}

test "a rig that reconnects is told where to resume, and its half-sent sample is dropped" {
  with_broker(() => {
    expect send("rig", "rig\n") == greeting(0)
    expect send("rig", "sample 0 0 3.7 3.7 25 10\nsample 1 10 3.7 3.7 25 1") == ""
    close("rig")
    expect send("rig", "rig\n") == greeting(1)
  })
}

test "a rig can't skip or repeat a sample" {
  number = each(0, 2)
  with_broker(() => {
    expect send("rig", "rig\nsample 0 0 3.7 3.7 25 1\n") == greeting(0)
    expect_refusal("rig", "sample {number} 10 3.7 3.7 25 1\n", "expected sample 1")
    expect send("next rig", "rig\n") == greeting(1)
  })
}

test "of several rigs that connect at once, one gets in" {
  with_broker(() => {
    replies = simulate(only: [], () => tasks.map_index(3, i => send("rig-{i}", "rig\n")))
    expect replies.count(reply => reply == greeting(0)) == 1
    expect replies.count(reply => reply == "error another rig is connected\n") == 2
  })
}

test "blank lines keep a rig connected, and a silent one gives up its place" {
  with_broker(() => {
    expect send("rig", "rig\n") == greeting(0)
    for _ in 0..3 {
      wait(40s)
      expect send("rig", "\n") == ""
    }

    wait(61s)
    expect receive("rig") == "error silent for too long\n"
    expect send("next rig", "rig\n") == greeting(0)
  })
}

test "a client that speaks another protocol is refused" {
  with_broker(() => {
    expect_refusal("a", "hello\n", "expected rig")
    expect_refusal("b", "x".repeat(70_000), "line too long")
  })
}
