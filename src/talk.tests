import ./feed { Buffer }
import ./pack { Sample }
import ./work { steps_of }

// The work that a subscriber does in one go, if it's behind by this many samples with no event.
fn steps_for_one_batch(behind: Size) -> Int {
  pack = Pack { cells: 1, temps: 1 }
  :subscriber(request) = protocol.parse_role(
    "subscribe all before 0 after 0 when above all 9",
    pack,
  ) else panic("that's a subscription")
  var subscription = Subscription.new(request, history: 0, start: 0)
  with Feed = Buffer.new(history: 0, backlog: 50_000) {
    for number in 0..behind {
      expect Feed.publish(Sample { number, time: 0, readings: [1, 2, 3] })
    }

    steps_of(() => { _ = next_batch(edit subscription) })
  }
}

test "a subscriber that's far behind doesn't keep the rig waiting any longer for that" {
  expect steps_for_one_batch(behind: 20_000) < 2 * steps_for_one_batch(behind: 2000)
}

test "a subscriber's batch covers more than the rig's turn, unless it fills a write" {
  before = each(0, 1, 10, 30)
  gap = each(2, 10, 100)
  line = "subscribe current before {before} after 0 when above current 0"
  :subscriber(request) =
    protocol.parse_role(line, Pack { cells: 1, temps: 1 }) else panic("that's a subscription")
  var subscription = Subscription.new(request, history: 30, start: 0)
  with Feed = Buffer.new(history: 30, backlog: 2000) {
    for number in 0..2000 {
      current: pack.Reading = if number % gap == 0 { 1 } else { 0 }
      expect Feed.publish(Sample { number, time: 0, readings: [0, 0, current] })
    }

    batch = next_batch(edit subscription)
    expect batch.size >= write_size or subscription.cursor > rig_turn_size / "sample 0 0 0 0 0".size
  }
}
