import ./pack { Pack, Reading, Sample, slots }
import ./subscription { subscription_to }

const small_pack = Pack { cells: 1, temps: 1 }

// Feeds a subscription the samples before `end`, with an event at every `period`th.
fn run_to(edit subscription: Subscription, end: Size, period: Int) {
  while subscription.cursor < end {
    number = subscription.cursor
    current: Reading = if number % period == 0 { 1 } else { 0 }
    _ = subscription.accept(Frozen.of(Sample { number, time: 0, readings: slots([0, 0, current]) }))
  }
}

test "captures that only touch repeat nothing, and are urgent a quarter of the backlog behind" {
  request = "all before 40 after 9 when above current 0"
  var subscription = subscription_to(request, small_pack, history: 100, start: 100)
  pace = Pace.new(subscription, backlog: 400)
  run_to(edit subscription, 1000, period: 50)
  expect subscription.repeats == 0
  expect pace.priority(subscription, published: 1100) == :normal
  expect pace.priority(subscription, published: 1101) == :urgent
}

test "one overlapping lead-up isn't queued, but two are, until the subscriber has caught up" {
  request = "all before {each(100, 1_000_000_000)} after 0 when above current 0"
  var subscription = subscription_to(request, small_pack, history: 100, start: 100)
  var pace = Pace.new(subscription, backlog: 400)
  run_to(edit subscription, 111, period: 10)
  expect subscription.repeats == 91
  expect pace.priority(subscription, published: 400) == :normal

  run_to(edit subscription, 121, period: 10)
  expect pace.priority(subscription, published: 400) == :queued

  pace.note_caught_up(subscription)
  expect pace.priority(subscription, published: 400) == :urgent
}
