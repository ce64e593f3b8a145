// Runs the built broker on real sockets, with the largest pack and with many subscribers.
import net
import settings
import ./client { Client, join, start_broker, stop_broker }

// A capture's samples are numbered from 0 to `last`, and its trigger fires halfway. By default, the
// sensors' readings are as long as a reading can be.
data Load { sensors: Int, subscribers: Int, last: Int, reading: Text = "-999999999.999999" }

fn main() {
  port = settings.port("PORT") else panic("PORT isn't set")
  run(Load { sensors: 1000, subscribers: 2, last: 2000 }, port)
  run(Load { sensors: 1000, subscribers: 2, last: 2000, reading: "nan" }, port)
  run(Load { sensors: 1, subscribers: 200, last: 20_000 }, port)
}

fn run(load: Load, port: net.Port) {
  broker = start_broker(port, cells: load.sensors, temps: load.sensors)
  half = load.last / 2
  request = "subscribe all before {half} after {half} when rise current 50"
  var subscribers = List<Client>()
  for _ in 0..load.subscribers {
    subscribers.push(join(port, request, greeting: "ok next 0 "))
  }

  readings = " {load.reading}".repeat(2 * load.sensors)
  samples = List.filled_by(
    load.last + 1,
    number => "sample {number} {number}{readings} {if number < half { 0 } else { 51 }}",
  )

  rig = join(port, "rig", greeting: "ok next 0 ")
  for sample in samples { rig.socket.add("{sample}\n") }
  header = "capture {half} first 0 last {load.last} missing 0"
  for edit subscriber in subscribers {
    subscriber.expect_line(header)
    for sample in samples { subscriber.expect_line(sample) }
    subscriber.expect_line("end")
  }

  stop_broker(broker)
}
