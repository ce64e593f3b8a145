// While many colleagues hunt from the median, the rig keeps its pace and every capture comes within
// a second. Work takes no time in a scene, so this runs the built broker.
//
// Run it by `stet test --thorough --scripts`. Without --thorough it gets a development build, which
// can be too slow.
import net
import random
import settings
import tasks
import ./client { Client, join, start_broker, stop_broker }

// cell1 dips at the end of each second, and the rig goes on for another fifth of one. The last
// `failing` cells each read nan half of the time.
data Load {
  cells: Size,
  colleagues: Size,
  samples_per_second: Size,
  seconds: Size,
  failing: Size = 0,
}

fn main() {
  port = settings.port("PORT") else panic("PORT isn't set")
  run(Load { cells: 96, colleagues: 30, samples_per_second: 5000, seconds: 8 }, port)
  run(Load { cells: 1000, colleagues: 30, samples_per_second: 1000, seconds: 3 }, port)
  run(
    Load { cells: 1000, colleagues: 30, samples_per_second: 1000, seconds: 3, failing: 500 },
    port,
  )
}

fn run(load: Load, port: net.Port) {
  Log.line("{load}")
  broker = start_broker(port, load.cells, temps: 8)
  samples = load.samples()
  hunt = "each dip cells -0.1 within 5 rearm -0.05 from median cells"
  var clients: List<Client> = [join(port, "subscribe cell1 before 2 after 0 when fall cell1 3")]
  for _ in 0..load.colleagues {
    clients.push(join(port, "subscribe all before 20 after 20 when {hunt}"))
  }

  rig = join(port, "rig")
  start = Clock.monotonic()
  _ = tasks.all(
    () => tasks.each(edit clients, (i, client) => {
      for second in 1..=load.seconds {
        dip = second * load.samples_per_second
        last = if i == 0 {
          hear_mine(edit client, dip, samples)
        } else {
          hear_theirs(edit client, dip, samples)
        }

        delay = Clock.monotonic() - load.due(last, start)
        if delay > 1s { panic("a capture came after {delay}") }
      }
    }),
    () => {
      for number, sample in samples {
        early_by = load.due(number, start) - Clock.monotonic()
        if early_by > 0s { _ = tasks.sleep(early_by) }
        rig.socket.add("{sample}\n")
      }
    },
  )

  stop_broker(broker)
}

fn Load.due(self, number: Int, start: MonotonicTime) -> MonotonicTime {
  start + 1s * number / @samples_per_second
}

// The lines that the rig sends, which read the same to a subscriber to `all`.
fn Load.samples(self) -> List<Text> {
  var rng = random.new(1)
  List.filled_by(@seconds * @samples_per_second + @samples_per_second / 5, number => {
    var line = "sample {number} {number}"
    for cell in 1..=@cells {
      if cell > @cells - @failing and rng.below(2) == 0 {
        line.add(" nan")
        continue
      }

      is_dip = cell == 1 and number > 0 and number % @samples_per_second == 0
      millionths = if is_dip { 2_500_000 } else { 3_690_000 + rng.below(20_001) }
      line.add(" {Volts.units(millionths).text().without_trailing_zeros()}")
    }

    line + " 25".repeat(8) + " 0"
  })
}

type Volts = Decimal(6)

// Each of these checks the capture of one dip, and returns the number of its last sample.
fn hear_mine(edit client: Client, dip: Int, samples: [Text]) -> Int {
  client.expect_line("capture {dip} first {dip - 2} last {dip} missing 0")
  for sample in samples[dip - 2..=dip] { client.expect_line(sample.words().list()[..4].join(" ")) }
  client.expect_line("end")
  dip
}

fn hear_theirs(edit client: Client, dip: Int, samples: [Text]) -> Int {
  client.expect_line("capture {dip + 1} first {dip - 19} last {dip + 21} missing 0 by cell1")
  for sample in samples[dip - 19..=dip + 21] { client.expect_line(sample) }
  client.expect_line("end")
  dip + 21
}
