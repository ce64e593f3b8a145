// A SpreadTracker's share of tracker_lemmas.stet. None of this is built.
part of watcher

proof fn spread_is_plain(condition: Condition, earlier: [Sample], sample: Sample) {
  require condition.comparison is :spread
  require every seen in earlier { not is_partial(condition, seen) }
  require not is_partial(condition, sample)

  spec memory = spread.memory_after(condition, earlier)
  spec was_true = is_plainly_true(condition, earlier)
  spec is_true = is_plainly_true(condition, earlier + [sample])
  claim acts_as(memory.cue(condition, sample), plain_cue(condition, sample), was_true)
  claim spread_hides_nothing(condition, memory.after(condition, sample), is_true)

  if earlier.last() is some(last) {
    spread_is_plain(condition, earlier[..earlier.size - 1], last)
    prove earlier[..earlier.size - 1] + [last] == earlier
  }

  prove spread_hides_nothing(condition, memory, was_true)
  if condition.zone_meant(sample.listed(condition.channels)) is not none {
    prove every channel in condition.channels { sample.reading(channel) is not none }
  }

  plain_step(condition, earlier, sample)
}

// Whether all that's remembered is that the condition `is_true`.
spec fn spread_hides_nothing(condition: Condition, memory: spread.Memory, is_true: Bool) -> Bool {
  memory.shows_event == is_true
    and (is_true or memory.low.size == 0)
    and every channel in memory.high { condition.channels.has(channel) }
}

proof fn spreads_are_alike(
  first: Condition,
  run: [Sample],
  second: Condition,
  moved: [Sample],
  amounts: [Int],
) {
  require first.comparison is :spread and runs_read_alike(first, run, second, moved, amounts)
  claim together_cues(second, moved) == together_cues(first, run)
  claim are_spreads_alike(
    first,
    spread.memory_after(first, run),
    second,
    spread.memory_after(second, moved),
  )

  if run.size > 0 {
    last = run.size - 1
    spreads_are_alike(first, run[..last], second, moved[..last], amounts[..last])
    one = spread.memory_after(first, run[..last])
    other = spread.memory_after(second, moved[..last])
    spreads_stay_alike(first, one, run[last], second, other, moved[last], amounts[last])
  }
}

spec fn are_spreads_alike(
  first: Condition,
  one: spread.Memory,
  second: Condition,
  other: spread.Memory,
) -> Bool {
  one.shows_event == other.shows_event
    and are_same(first, one.low, second, other.low)
    and are_same(first, one.high, second, other.high)
    and are_same(first, one.working, second, other.working)
}

proof fn spreads_stay_alike(
  first: Condition,
  one: spread.Memory,
  sample: Sample,
  second: Condition,
  other: spread.Memory,
  moved: Sample,
  amount: Int,
) {
  require first.comparison is :spread and reads_alike(first, sample, second, moved, amount)
  require are_spreads_alike(first, one, second, other)
  claim are_spreads_alike(first, one.after(first, sample), second, other.after(second, moved))
  claim one.cue(first, sample) == other.cue(second, moved)

  zone_by_pairs(first, sample)
  zone_by_pairs(second, moved)
  prove every width in [first.level, first.rearm] {
    is_any_under(sample, first.channels, first.channels, width)
        == is_any_under(moved, second.channels, second.channels, width)
      and is_any_under(sample, one.working, one.working, width)
        == is_any_under(moved, other.working, other.working, width)
  }

  prove is_any_under(sample, one.low, one.high, first.rearm)
    == is_any_under(moved, other.low, other.high, first.rearm)
  prove first.zone_meant(sample.listed(first.channels))
    == second.zone_meant(moved.listed(second.channels))
  prove one.goes_on(first, sample) == other.goes_on(second, moved)
  prove every channel in first.channels + second.channels {
    is_any_under(sample, [channel], first.channels, first.rearm)
        == is_any_under(moved, [channel], second.channels, first.rearm)
      and is_any_under(sample, first.channels, [channel], first.rearm)
        == is_any_under(moved, second.channels, [channel], first.rearm)
  }

  prove is_any_out(sample, one.low) == is_any_out(moved, other.low)
  prove is_any_out(sample, one.high) == is_any_out(moved, other.high)
  filters_are_same(
    first,
    c => one.is_low_after(first, sample, c),
    second,
    c => other.is_low_after(second, moved, c),
  )
  filters_are_same(
    first,
    c => one.is_high_after(first, sample, c),
    second,
    c => other.is_high_after(second, moved, c),
  )
  filters_are_same(
    first,
    c => sample.reading(c) is not none,
    second,
    c => moved.reading(c) is not none,
  )
}
