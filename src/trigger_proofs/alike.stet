// Two lists that read alike fire alike. The claims about a list's order, dead channels, channels
// that it doesn't name and a pack that moves all rest on this. None of it is built.
part of watcher

// The same channels work in both lists, and `moved` reads higher by `amount`, which only a spread
// may have.
spec fn reads_alike(
  first: Condition,
  sample: Sample,
  second: Condition,
  moved: Sample,
  amount: Int,
) -> Bool {
  second == Condition { ..first, channels: second.channels }
    and (amount == 0 or first.comparison is :spread)
    and working_count(second, moved) == working_count(first, sample)
    and every channel in first.channels + second.channels {
      is_channel_moved(channel, sample, moved, amount)
        and (sample.reading(channel) is none
          or (first.channels.has(channel) and second.channels.has(channel)))
    }
}

spec fn is_channel_moved(channel: Int, sample: Sample, moved: Sample, amount: Int) -> Bool {
  before = sample.reading(channel) else return moved.reading(channel) is none
  moved.reading(channel) is some(after) and after.units == before.units + amount
}

spec fn working_count(condition: Condition, sample: Sample) -> Int {
  sample.listed(condition.channels).count(reading => reading is not none)
}

proof fn cues_are_alike(
  first: Condition,
  run: [Sample],
  second: Condition,
  moved: [Sample],
  amounts: [Int],
) {
  require moved.size == run.size and amounts.size == run.size
  require second == Condition { ..first, channels: second.channels }
  require every i, sample in run { reads_alike(first, sample, second, moved[i], amounts[i]) }
  claim together_cues(second, moved) == together_cues(first, run)
  claim if first.comparison is :spread {
    are_spreads_alike(
      first,
      spread.memory_after(first, run),
      second,
      spread.memory_after(second, moved),
    )
  } else {
    are_crossings_alike(
      first,
      crossing.memory_after(first, run),
      second,
      crossing.memory_after(second, moved),
    )
  }

  if run.size > 0 {
    last = run.size - 1
    cues_are_alike(first, run[..last], second, moved[..last], amounts[..last])
    if first.comparison is :spread {
      spreads_stay_alike(
        first,
        spread.memory_after(first, run[..last]),
        run[last],
        second,
        spread.memory_after(second, moved[..last]),
        moved[last],
        amounts[last],
      )
    } else {
      crossings_stay_alike(
        first,
        crossing.memory_after(first, run[..last]),
        run[last],
        second,
        crossing.memory_after(second, moved[..last]),
        moved[last],
      )
    }
  }
}

proof fn firings_are_alike(
  first: Trigger,
  run: [Sample],
  second: Trigger,
  moved: [Sample],
  amounts: [Int],
  at: Int,
) {
  require first.scope is :together and second.scope is :together and second.kind == first.kind
  require 0 <= at < run.size and moved.size == run.size and amounts.size == run.size
  require every i, sample in run {
    reads_alike(first.condition, sample, second.condition, moved[i], amounts[i])
  }

  claim fires_at(second, moved[..at], moved[at]) == fires_at(first, run[..at], run[at])

  cues_are_alike(first.condition, run[..=at], second.condition, moved[..=at], amounts[..=at])
}

// Whether two lists hold the same channels, all of which both conditions name.
spec fn are_same(first: Condition, these: [Size], second: Condition, others: [Size]) -> Bool {
  (every channel in these { others.has(channel) and first.channels.has(channel) })
    and every channel in others { these.has(channel) and second.channels.has(channel) }
}

proof fn filters_are_same(
  first: Condition,
  keeps: fn(Size) -> Bool,
  second: Condition,
  also_keeps: fn(Size) -> Bool,
) {
  require every channel in first.channels {
    if keeps(channel) { second.channels.has(channel) and also_keeps(channel) }
  }

  require every channel in second.channels {
    if also_keeps(channel) { first.channels.has(channel) and keeps(channel) }
  }

  claim are_same(first, first.channels.filter(keeps), second, second.channels.filter(also_keeps))
  claim (first.channels.filter(keeps).size > 0) == (second.channels.filter(also_keeps).size > 0)
}

spec fn are_crossings_alike(
  first: Condition,
  one: crossing.Memory,
  second: Condition,
  other: crossing.Memory,
) -> Bool {
  one.shows_event == other.shows_event
    and one.awaits_end == other.awaits_end
    and are_same(first, one.needing_rearm, second, other.needing_rearm)
    and are_same(first, one.tripped, second, other.tripped)
    and are_same(first, one.recovered, second, other.recovered)
}

proof fn crossings_stay_alike(
  first: Condition,
  one: crossing.Memory,
  sample: Sample,
  second: Condition,
  other: crossing.Memory,
  moved: Sample,
) {
  require first.comparison is not :spread and reads_alike(first, sample, second, moved, 0)
  require are_crossings_alike(first, one, second, other)
  claim are_crossings_alike(first, one.after(first, sample), second, other.after(second, moved))
  claim one.cue(first, sample) == other.cue(second, moved)

  zone_by_channel(first, sample)
  zone_by_channel(second, moved)
  prove every channel in first.channels + second.channels {
    first.zone_alone(sample, channel) == second.zone_alone(moved, channel)
  }

  prove first.zone_meant(sample.listed(first.channels))
    == second.zone_meant(moved.listed(second.channels))
  prove one.goes_on(first, sample) == other.goes_on(second, moved)
  filters_are_same(
    first,
    c => one.needs_rearm_after(first, sample, c),
    second,
    c => other.needs_rearm_after(second, moved, c),
  )
  filters_are_same(
    first,
    c => one.is_tripped_after(first, sample, c),
    second,
    c => other.is_tripped_after(second, moved, c),
  )
  filters_are_same(
    first,
    c => one.is_recovered_after(first, sample, c),
    second,
    c => other.is_recovered_after(second, moved, c),
  )
}

spec fn are_spreads_alike(
  first: Condition,
  one: spread.Memory,
  second: Condition,
  other: spread.Memory,
) -> Bool {
  one.shows_event == other.shows_event
    and are_same(first, one.low, second, other.low)
    and are_same(first, one.high, second, other.high)
    and are_same(first, one.working, second, other.working)
}

proof fn spreads_stay_alike(
  first: Condition,
  one: spread.Memory,
  sample: Sample,
  second: Condition,
  other: spread.Memory,
  moved: Sample,
  amount: Int,
) {
  require first.comparison is :spread and reads_alike(first, sample, second, moved, amount)
  require are_spreads_alike(first, one, second, other)
  claim are_spreads_alike(first, one.after(first, sample), second, other.after(second, moved))
  claim one.cue(first, sample) == other.cue(second, moved)

  zone_by_pairs(first, sample)
  zone_by_pairs(second, moved)
  prove every width in [first.level, first.rearm] {
    is_any_under(sample, first.channels, first.channels, width)
        == is_any_under(moved, second.channels, second.channels, width)
      and is_any_under(sample, one.working, one.working, width)
        == is_any_under(moved, other.working, other.working, width)
  }

  prove is_any_under(sample, one.low, one.high, first.rearm)
    == is_any_under(moved, other.low, other.high, first.rearm)
  prove first.zone_meant(sample.listed(first.channels))
    == second.zone_meant(moved.listed(second.channels))
  prove one.goes_on(first, sample) == other.goes_on(second, moved)
  prove every channel in first.channels + second.channels {
    is_any_under(sample, [channel], first.channels, first.rearm)
        == is_any_under(moved, [channel], second.channels, first.rearm)
      and is_any_under(sample, first.channels, [channel], first.rearm)
        == is_any_under(moved, second.channels, [channel], first.rearm)
  }

  prove is_any_out(sample, one.low) == is_any_out(moved, other.low)
  prove is_any_out(sample, one.high) == is_any_out(moved, other.high)
  filters_are_same(
    first,
    c => one.is_low_after(first, sample, c),
    second,
    c => other.is_low_after(second, moved, c),
  )
  filters_are_same(
    first,
    c => one.is_high_after(first, sample, c),
    second,
    c => other.is_high_after(second, moved, c),
  )
  filters_are_same(
    first,
    c => sample.reading(c) is not none,
    second,
    c => moved.reading(c) is not none,
  )
}
