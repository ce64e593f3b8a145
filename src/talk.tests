import ./feed { Buffer }
import ./pack { Sample }
import ./work { steps_of }

// The work that a subscriber does in one go, if it's behind by this many samples with no event.
fn steps_for_one_batch(behind: Size) -> Int {
  pack = Pack { cells: 1, temps: 1 }
  :subscriber(request) = protocol.parse_role(
    "subscribe all before 0 after 0 when above all 9",
    pack,
  ) else panic("that's a subscription")
  var subscription = Subscription.new(request, history: 0, start: 0)
  with Feed = Buffer.new(history: 0, backlog: 50_000) {
    for number in 0..behind {
      expect Feed.publish(Sample { number, time: 0, readings: [1, 2, 3] })
    }

    steps_of(() => { _ = next_batch(edit subscription) })
  }
}

test "a subscriber that's far behind doesn't keep the rig waiting any longer for that" {
  expect steps_for_one_batch(behind: 20_000) < 2 * steps_for_one_batch(behind: 2000)
}
