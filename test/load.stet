// Runs the built broker on real sockets, with the largest pack and with many subscribers.
import exec
import net
import settings
import streams
import tasks

// A capture's samples are numbered from 0 to `last`, and its trigger fires halfway. By default, the
// sensors' readings are as long as a reading can be.
data Load { sensors: Int, subscribers: Int, last: Int, reading: Text = "-999999999.999999" }

fn main() {
  port = settings.port("PORT") else panic("PORT isn't set")
  run(Load { sensors: 1000, subscribers: 2, last: 2000 }, port)
  run(Load { sensors: 1000, subscribers: 2, last: 2000, reading: "nan" }, port)
  run(Load { sensors: 1, subscribers: 200, last: 20_000 }, port)
}

fn run(load: Load, port: net.Port) {
  program = Env.get("PROGRAM") else panic("PROGRAM isn't set")
  command = exec.any_program(program, [
    "--listen=127.0.0.1:{port}",
    "--cells={load.sensors}",
    "--temps={load.sensors}",
  ])
  :started(broker) = exec.start(command, exec.Start { output: :pipe, error: :inherit })
    else panic("the broker didn't start")
  if Exec.stream(broker, :output)?.next() is none { panic("the broker didn't start") }

  half = load.last / 2
  request = "subscribe all before {half} after {half} when rise current 50"
  var subscribers = List<net.Conn>()
  for _ in 0..load.subscribers { subscribers.push(join(port, request)) }

  readings = " {load.reading}".repeat(2 * load.sensors)
  samples = List.filled_by(
    load.last + 1,
    number => "sample {number} {number}{readings} {if number < half { 0 } else { 51 }}",
  )

  rig = join(port, "rig")
  for sample in samples { rig.add("{sample}\n") }
  header = "capture {half} first 0 last {load.last} missing 0"
  for subscriber in subscribers {
    var lines = streams.LineReader.new(1 << 20)
    expect_line(subscriber, edit lines, header)
    for sample in samples { expect_line(subscriber, edit lines, sample) }
    expect_line(subscriber, edit lines, "end")
  }

  if exec.stop(broker, :term, 10s) is not :exited(0) { panic("the broker didn't stop cleanly") }
}

// Connects, sends a first line and waits for it to be accepted.
fn join(port: net.Port, first_line: Str) -> net.Conn {
  connection = net.connect("127.0.0.1", port)
  connection.add("{first_line}\n")
  var lines = streams.LineReader.new(1 << 20)
  if not connection.next_line(edit lines) or not lines.line().starts_with("ok next 0 ") {
    panic("{first_line} was refused")
  }

  connection
}

fn expect_line(connection: net.Conn, edit lines: streams.LineReader, expected: Str) {
  if not connection.next_line(edit lines) or lines.line() != expected.bytes {
    panic("expected a line that begins {expected.first_bytes(40)}")
  }
}
