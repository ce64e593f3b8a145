import ./pack { Pack, slots }
import ./protocol

// Takes what follows `subscribe` in a client's line.
pub fn subscription_to(
  words: Str,
  pack: Pack,
  history: SampleCount = 30,
  start: Size = 0,
) -> Subscription {
  :subscriber(request) =
    protocol.parse_role("subscribe {words}", pack) else panic("that's a subscription")
  Subscription.new(request, history, start)
}

// Runs a subscription over a picture of one channel, in which # is over the level, and describes
// its messages. A capture is in brackets, and begins with the number of samples that it's missing.
fn heard(
  picture: Str,
  before: SampleCount,
  after: SampleCount,
  history: SampleCount = 100,
  start: Size = 0,
) -> Text {
  condition = trigger.Condition { comparison: :over, channels: [0], level: 0, rearm: 0 }
  request = Request { channels: [0], before, after, trigger: Trigger { kind: :level, condition } }
  var subscription = Subscription.new(Frozen.of(request), history, start), description = ""
  while picture.get(subscription.cursor) is some(mark) {
    reading: pack.Reading = if mark == '#' { 1 } else { 0 }
    sample = Sample { number: subscription.cursor, time: 0, readings: slots([reading]) }
    for message in subscription.accept(Frozen.of(sample)) {
      description.add(match message {
        :begin(window, _) => "[missing {window.missing}:"
        :resumed(_) => " resumed"
        :again(_, _) => " again"
        :sample(sent) => " {sent.number}"
        :end => "]"
      })
    }
  }

  description
}

test "nothing is heard until the trigger fires" {
  expect heard("........", before: 2, after: 2) == ""
}

test "a capture has the lead-up, the trigger's sample and what follows" {
  expect heard("....#######", before: 2, after: 3) == "[missing 0: 2 3 4 5 6 7]"
  expect heard("....#######", before: 0, after: 0) == "[missing 0: 4]"
}

test "a capture counts the samples that were never published, or are no longer kept" {
  expect heard("#.", before: 3, after: 1) == "[missing 3: 0 1]"
  expect heard("..#.", before: 3, after: 1) == "[missing 1: 0 1 2 3]"
  expect heard("......#", before: 5, after: 0, history: 2) == "[missing 3: 4 5 6]"
}

test "a lead-up reaches back before the subscription, whose trigger ignores that time" {
  expect heard("#.#.#", before: 3, after: 0, start: 3) == "[missing 0: 1 2 3 4]"
}

test "a firing within a capture is marked, and doesn't start another" {
  expect heard(".#.#####", before: 1, after: 3) == "[missing 0: 0 1 2 again 3 4]"
}

test "a capture straight after another has its own whole lead-up" {
  expect heard("..#.#.", before: 2, after: 1) == "[missing 0: 0 1 2 3][missing 0: 2 3 4 5]"
}
