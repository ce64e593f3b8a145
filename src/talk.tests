import ./feed { Buffer }
import ./pack { Reading, Sample, SensorCount }
import ./work { steps_of }

fn subscribe(words: Str, pack: Pack = Pack { cells: 1, temps: 1 }) -> Subscription {
  :subscriber(request) =
    protocol.parse_role("subscribe {words}", pack) else panic("that's a subscription")
  Subscription.new(request, history: 30, start: 0)
}

// The work that a subscriber does in one go, if it's behind by this many samples with no event.
fn steps_for_one_batch(behind: Size) -> Int {
  var subscription = subscribe("all before 0 after 0 when above all 9")
  with Feed = Buffer.new(history: 30, backlog: 50_000) {
    for number in 0..behind {
      expect Feed.publish(Sample { number, time: 0, readings: [1, 2, 3] })
    }

    steps_of(() => { _ = next_batch(edit subscription) })
  }
}

test "a subscriber that's far behind doesn't keep the rig waiting any longer for that" {
  expect steps_for_one_batch(behind: 20_000) < 2 * steps_for_one_batch(behind: 2000)
}

test "a subscriber's batch covers more than the rig's turn, unless it fills a write" {
  before = each(0, 1, 10, 30)
  gap = each(2, 10, 100)
  var subscription = subscribe("current before {before} after 0 when above current 0")
  with Feed = Buffer.new(history: 30, backlog: 2000) {
    for number in 0..2000 {
      current: Reading = if number % gap == 0 { 1 } else { 0 }
      expect Feed.publish(Sample { number, time: 0, readings: [0, 0, current] })
    }

    batch = next_batch(edit subscription)
    expect is_full(batch, subscription.request)
      or subscription.cursor > rig_turn_size / "sample 0 0 0 0 0".size
  }
}

test "a batch stays within 64 KiB, however its longest lines fall" {
  sensors: SensorCount = each(1, 96, 680, 1000)
  pack = Pack { cells: sensors, temps: sensors }
  var subscription = subscribe("all before 0 after 999 when below all 0", pack)
  with Feed = Buffer.new(history: 30, backlog: 1000) {
    readings: List<Reading> = List.filled(pack.channel_count(), -999_999_999.999999)
    for number in 0..min(1000, 4000 / sensors) {
      expect Feed.publish(Sample { number, time: Int.min_value(), readings })
    }

    expect 32 << 10 < next_batch(edit subscription).size <= 64 << 10
  }
}
