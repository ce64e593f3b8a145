// Starts the built broker and talks to it, for the scripts that time it.
import exec
import net
import streams

pub fn start_broker(port: net.Port, cells: Int, temps: Int) -> exec.Child {
  program = Env.get("PROGRAM") else panic("PROGRAM isn't set")
  command =
    exec.any_program(program, ["--listen=127.0.0.1:{port}", "--cells={cells}", "--temps={temps}"])
  :started(broker) = exec.start(command, exec.Start { output: :pipe, error: :inherit })
    else panic("the broker didn't start")
  if Exec.stream(broker, :output)?.next() is none { panic("the broker didn't start") }
  broker
}

pub fn stop_broker(take broker: exec.Child) {
  if exec.stop(broker, :term, 10s) is not :exited(0) { panic("the broker didn't stop cleanly") }
}

pub type Client { pub socket: net.Conn, lines: streams.LineReader }

// Connects, sends a first line and waits for a reply that begins with `greeting`.
pub fn join(port: net.Port, first_line: Str, greeting: Str = "ok next ") -> Client {
  socket = net.connect("127.0.0.1", port)
  socket.add("{first_line}\n")
  var lines = streams.LineReader.new(1 << 20)
  if not socket.next_line(edit lines) or not lines.line().starts_with(greeting) {
    panic("{first_line} was refused")
  }

  Client { socket, lines }
}

pub fn Client.expect_line(edit self, expected: Str) { _ = @hears(expected, may_be_cut_off: false) }

// Returns false if the client is told that it's too slow, and panics at any other surprise.
pub fn Client.hears(edit self, expected: Str, may_be_cut_off: Bool) -> Bool {
  if @socket.next_line(edit @lines) {
    if @lines.line() == expected.bytes { return true }
    if may_be_cut_off and @lines.line().starts_with("error too slow: ") { return false }
  }

  panic("expected a line that begins {expected.first_bytes(40)}")
}
