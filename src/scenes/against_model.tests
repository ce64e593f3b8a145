// The whole broker is compared with the plain model, on generated subscriptions and readings.
import server/scenarios { close, wait }
import ../main { expect_refusal, publish, receive, send, subscribe, with_flags }
import ./model { Hunt, Row, Small, written }

with scenarios

data Sensor { value: Small, health: Small }
type DrawnRow = [Sensor; 6]

// The rate is in quarters, so no sensor fails at 0.
fn with_failures(row: DrawnRow, rate: Int) -> Row {
  var readings: Row = [none; 6]
  for at, sensor in row {
    if sensor.health >= rate { readings[at] = sensor.value }
  }

  readings
}

fn publish_rows(run: [Row]) { publish(run.map(row => written(row))) }

test "subscribers hear what the model says" (
  drawn: [Hunt; 6],
  drawn_earlier: List<DrawnRow>,
  drawn_later: [DrawnRow; 24],
) {
  failure_rate = each(0, 1, 2)
  earlier = drawn_earlier.map(row => with_failures(row, failure_rate))
  later = drawn_later.map(row => with_failures(row, failure_rate))
  hunts = drawn.map(hunt => hunt.made_valid())
  connections = earlier.map(_ => 1) + later.map(_ => 2)
  with_flags("--cells=3 --temps=2 --history=4 --backlog=1000", () => {
    publish_rows(earlier)
    for i, hunt in hunts { subscribe("engineer-{i}", hunt.request()) }
    publish_rows(later)
    for i, hunt in hunts {
      expect receive("engineer-{i}")
        == hunt.transcript(earlier + later[..], connections, earlier.size)
    }
  })
}

// What the rig does before it sends a row.
type Interlude = nothing | pause | reconnect | reconnect_twice | refused_line | takeover(Small)
data Step { interlude: Interlude, row: DrawnRow }

// The rig's latest connection, and the one that each sample so far was sent over.
type ModelRig { connection: Int = 0, connections: List<Int> = [] }

fn ModelRig.name(self) -> Text { "rig-{@connection}" }

fn ModelRig.connect(edit self, first_line: Str = "rig") {
  @connection += 1
  expect send(@name(), "{first_line}\n").starts_with("ok next {@connections.size} ")
}

fn ModelRig.reconnect(edit self) {
  close(@name())
  @connect()
}

fn ModelRig.play(edit self, interlude: Interlude, row: Row) {
  number = @connections.size
  line = "sample {number} {10 * number} {written(row)}"
  match interlude {
    :nothing => {}
    :pause => wait(30s)
    :reconnect => @reconnect()
    :reconnect_twice => for _ in 0..2 { @reconnect() }
    :refused_line => {
      expect_refusal(@name(), "{line} 0\n", "expected 6 readings, but got 7")
      @reconnect()
    }
    :takeover(thirds) => {
      // The old rig has sent that much of a different sample, and sends the rest too late.
      old_rig = @name()
      stale = "sample {number} -1 9 9 9 9 9 9"
      cut = stale.size * thirds / 3
      expect send(old_rig, stale[..cut]) == ""
      @connect("rig takeover")
      expect_refusal(old_rig, "{stale[cut..]}\n", "another rig took over")
      close(old_rig)
    }
  }

  expect send(@name(), "{line}\n") == ""
  @connections.push(@connection)
}

test "subscribers hear what the model says, however the rig comes and goes" (
  drawn: [Hunt; 4],
  earlier: [Step; 3],
  later: [Step; 12],
) {
  hunts = drawn.map(hunt => hunt.made_valid())
  failure_rate = each(0, 1)
  run = (earlier[..] + later[..]).map(step => with_failures(step.row, failure_rate))
  with_flags("--cells=3 --temps=2 --history=4 --backlog=1000", () => {
    var rig = ModelRig {}
    rig.connect()
    for at, step in earlier { rig.play(step.interlude, run[at]) }
    for i, hunt in hunts { subscribe("engineer-{i}", hunt.request()) }
    for at, step in later { rig.play(step.interlude, run[earlier.size + at]) }
    for i, hunt in hunts {
      expect receive("engineer-{i}") == hunt.transcript(run, rig.connections, earlier.size)
    }
  })
}
