// Two lists that read alike fire alike. The claims about a list's order, dead channels, channels
// that it doesn't name and a pack that moves all rest on this. None of it is built.
part of watcher

// The same channels work in both lists, and `moved` reads higher by `amount`, which only a spread
// may have.
spec fn reads_alike(
  first: Condition,
  sample: Sample,
  second: Condition,
  moved: Sample,
  amount: Int,
) -> Bool {
  second == Condition { ..first, channels: second.channels }
    and (amount == 0 or first.comparison is :spread)
    and working_count(second, moved) == working_count(first, sample)
    and every channel in first.channels + second.channels {
      is_channel_moved(channel, sample, moved, amount)
        and (sample.reading(channel) is none
          or (first.channels.has(channel) and second.channels.has(channel)))
    }
}

spec fn runs_read_alike(
  first: Condition,
  run: [Sample],
  second: Condition,
  moved: [Sample],
  amounts: [Int],
) -> Bool {
  moved.size == run.size
    and amounts.size == run.size
    and every i, sample in run { reads_alike(first, sample, second, moved[i], amounts[i]) }
}

spec fn is_channel_moved(channel: Int, sample: Sample, moved: Sample, amount: Int) -> Bool {
  before = sample.reading(channel) else return moved.reading(channel) is none
  moved.reading(channel) is some(after) and after.units == before.units + amount
}

spec fn working_count(condition: Condition, sample: Sample) -> Int {
  sample.listed(condition.channels).count(reading => reading is not none)
}

proof fn firings_are_alike(
  first: Trigger,
  run: [Sample],
  second: Trigger,
  moved: [Sample],
  amounts: [Int],
  at: Int,
) {
  require first.scope is :together and second.scope is :together and second.kind == first.kind
  require 0 <= at < run.size and moved.size == run.size and amounts.size == run.size
  require every i, sample in run {
    reads_alike(first.condition, sample, second.condition, moved[i], amounts[i])
  }

  claim fires_at(second, moved[..at], moved[at]) == fires_at(first, run[..at], run[at])

  cues_are_alike(first.condition, run[..=at], second.condition, moved[..=at], amounts[..=at])
}

// Whether two lists hold the same channels, all of which both conditions name.
spec fn are_same(first: Condition, these: [Size], second: Condition, others: [Size]) -> Bool {
  (every channel in these { others.has(channel) and first.channels.has(channel) })
    and every channel in others { these.has(channel) and second.channels.has(channel) }
}

proof fn filters_are_same(
  first: Condition,
  keeps: fn(Size) -> Bool,
  second: Condition,
  also_keeps: fn(Size) -> Bool,
) {
  require every channel in first.channels {
    if keeps(channel) { second.channels.has(channel) and also_keeps(channel) }
  }

  require every channel in second.channels {
    if also_keeps(channel) { first.channels.has(channel) and keeps(channel) }
  }

  claim are_same(first, first.channels.filter(keeps), second, second.channels.filter(also_keeps))
  claim (first.channels.filter(keeps).size > 0) == (second.channels.filter(also_keeps).size > 0)
}
