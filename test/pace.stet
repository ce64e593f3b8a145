// However often colleagues' triggers fire, the rig keeps its pace and my captures come within a
// second. Work takes no time in a scene, so this runs the built broker.
//
// Run it by `stet test --thorough --scripts`. Without --thorough it gets a development build, which
// can be too slow.
import cores
import net
import settings
import tasks
import ./client { join, start_broker, stop_broker }

const quiet_samples = 10_000

data Window { before: Int, after: Int }
type Channels = cell1 | every_channel

// After the quiet samples, the colleagues' triggers fire at every `period`th, and mine each second.
data Load {
  colleagues: Size,
  theirs: Window = Window { before: 10_000, after: 10 },
  period: Int = 20,
  my_channels: Channels = :cell1,
  my_lead_up: Int = 2,
  samples_per_second: Int = 5000,
  seconds: Int = 8,
}

locked port Subscribed = Counter { add_one, total }

type Counter { count: Int = 0 }

fn Counter.add_one(edit self) { @count += 1 }

fn Counter.total(self) -> Int { @count }

fn main() {
  port = settings.port("PORT") else panic("PORT isn't set")
  run(Load { colleagues: 3 }, port)
  run(Load { colleagues: 30, samples_per_second: 1000 }, port)

  // Their captures are each shorter than one write, or have long stretches that don't overlap.
  run(Load { colleagues: 60, theirs: Window { before: 10, after: 0 }, period: 2, seconds: 3 }, port)
  run(Load { colleagues: 60, theirs: Window { before: 2000, after: 1000 }, seconds: 3 }, port)

  // Mine take many writes, and mustn't wait behind all of theirs for each.
  run(
    Load {
      colleagues: 100,
      theirs: Window { before: 500, after: 0 },
      my_channels: :every_channel,
      my_lead_up: 4999,
      seconds: 3,
    },
    port,
  )
}

fn run(load: Load, port: net.Port) {
  Log.line("{load}")
  broker = start_broker(port, cells: 96, temps: 8)

  others = " 3.700001".repeat(95) + " 25".repeat(8)
  samples = List.filled_by(quiet_samples + load.seconds * load.samples_per_second, number => {
    current = if is_event(number, load.period) { 51 } else { 49 }
    "{load.cell1_line(number)}{others} {current}"
  })

  // The colleagues read on a thread of their own, so that only the broker can make me late.
  with Subscribed = Counter {} {
    cores.each(2, core => {
      if core == 0 { return play_rig_and_me(load, samples, port) }
      tasks.each_index(load.colleagues, _ => play_colleague(load, samples, port))
    })
  }

  stop_broker(broker)
}

fn is_event(number: Int, period: Int) -> Bool {
  number >= quiet_samples and (number - quiet_samples + 1) % period == 0
}

fn Load.cell1_line(self, number: Int) -> Text {
  "sample {number} {number} {if is_event(number, @samples_per_second) { "2.5" } else { "3.7" }}"
}

fn play_rig_and_me(load: Load, samples: [Text], port: net.Port) {
  rig = join(port, "rig")
  for sample in samples[..quiet_samples] { rig.socket.add("{sample}\n") }
  channels = if load.my_channels is :cell1 { "cell1" } else { "all" }
  var me = join(port, "subscribe {channels} before {load.my_lead_up} after 0 when fall cell1 3")
  while Subscribed.total() < load.colleagues {
    if tasks.sleep(10ms) is not :woke { return }
  }

  start = Clock.monotonic()
  _ = tasks.all(
    () => {
      for second in 1..=load.seconds {
        fired = quiet_samples + second * load.samples_per_second - 1
        first = fired - load.my_lead_up
        me.expect_line("capture {fired} first {first} last {fired} missing 0")
        for number in first..=fired {
          line = if load.my_channels is :cell1 { load.cell1_line(number) } else { samples[number] }
          me.expect_line(line)
        }

        me.expect_line("end")
        delay = Clock.monotonic() - (start + 1s * second)
        Log.line("my capture came after {delay}")
        if delay > 1s { panic("my capture was late") }
      }
    },
    () => {
      for at, sample in samples[quiet_samples..] {
        early_by = start + 1s * (at + 1) / load.samples_per_second - Clock.monotonic()
        if early_by > 0s { _ = tasks.sleep(early_by) }
        rig.socket.add("{sample}\n")
      }
    },
  )
}

// Checks every line, until the rig has finished and at least two captures have come. From the
// second on they overlap, so the colleague may be cut off.
fn play_colleague(load: Load, samples: [Text], port: net.Port) {
  Window { before, after } = load.theirs
  var client = join(port, "subscribe all before {before} after {after} when rise current 50")
  Subscribed.add_one()
  stop_at = Clock.monotonic() + 1s * (load.seconds + 1)
  var last = 0, captures = 0
  for fired in quiet_samples + load.period - 1..samples.size - after by load.period {
    if fired <= last { continue }
    last = fired + after
    header = "capture {fired} first {fired - before} last {last} missing 0"
    may_be_cut_off = captures > 0
    if not client.hears(header, may_be_cut_off) { return }
    for number in fired - before..=last {
      fires_again = number > fired and is_event(number, load.period)
      if fires_again and not client.hears("again {number}", may_be_cut_off) { return }
      if not client.hears(samples[number], may_be_cut_off) { return }
    }

    client.expect_line("end")
    captures += 1
    if captures >= 2 and Clock.monotonic() > stop_at { return }
  }
}
