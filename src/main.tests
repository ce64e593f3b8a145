// What the tests in scenes/ share. They run the real main on a simulated network and clock.
import server/scenarios { close, write_bytes }

pub fn with_flags(flags: Str, scenario: fn()) {
  settings: List<Text> = "--listen=127.0.0.1:8090 {flags}".words().map(flag => "{flag}")
  scenarios.run(main, settings: settings, scenario)
}

// Runs `scenario` against a broker for a pack of two cells and one temperature.
pub fn with_broker(scenario: fn()) {
  with_flags("--cells=2 --temps=1 --history=4 --backlog=1000", scenario)
}

pub fn with_four_cells(scenario: fn()) { with_flags("--cells=4 --temps=2", scenario) }

// Sends text on the named connection, which stays open, and returns what arrives within a second.
pub fn send(connection: Str, text: Str) -> Text {
  write_bytes(connection, text, 1s).bytes().utf8_lossy()
}

pub fn receive(connection: Str) -> Text { send(connection, "") }

pub fn expect_refusal(connection: Str, text: Str, reason: Str) {
  reply = write_bytes(connection, text, 1s)
  expect reply.bytes().utf8_lossy() == "error {reason}\n"
  expect reply.is_closed()
}

pub fn greeting(next_number: Int) -> Text {
  "ok next {next_number} channels cell1 cell2 temp1 current\n"
}

pub fn subscribe(connection: Str, request: Str) {
  expect send(connection, "subscribe {request}\n").starts_with("ok next ")
}

// Connects a rig, and publishes a sample for each line of readings. Its time is 10 times its
// number. Each call is a new connection, so a capture marks the first of these samples.
pub fn publish<Line: Shown>(lines: [Line]) {
  reply = send("rig", "rig\n")
  first = reply.words().get(2)?.to_int() else panic("the rig was refused")
  var text = ""
  for at, line in lines { text.add("sample {first + at} {10 * (first + at)} {line}\n") }
  expect send("rig", text) == ""
  close("rig")
}

// The lines for these samples, which read the same to the rig and to a subscriber to `all`.
pub fn sample_lines(first: Int, last: Int, current: Int) -> Text {
  var text = ""
  for number in first..=last { text.add("sample {number} 0 3.7 3.7 25 {current}\n") }
  text
}

// Gives each trigger a subscriber of its own, and publishes these rows of the cells' readings. With
// each trigger are the samples where it has to fire, as in "1, 4", "3 by cell1,cell2" or "never".
pub fn expect_firings<Row: Shown>(rows: [Row], triggers: [(Text, Text)]) {
  cells = "{rows[0]}".words().count()
  with_flags("--cells={cells} --temps=1", () => {
    for i, (trigger, _) in triggers {
      subscribe("engineer-{i}", "current before 0 after 0 when {trigger}")
    }

    publish(rows.map(row => "{row} 25 0"))
    for i, (_, firings) in triggers { expect receive("engineer-{i}") == captures_at(firings) }
  })
}

fn captures_at(firings: Str) -> Text {
  if firings == "never" { return "" }
  var text = ""
  for firing in firings.split_text(", ") {
    (number, _) = firing.cut(' ')
    at = number.to_int() else panic("a firing begins with its sample's number")
    text.add("capture {at} first {at} last {at} missing 0{firing[number.size..]}\n")
    text.add("sample {at} {10 * at} 0\nend\n")
  }

  text
}
