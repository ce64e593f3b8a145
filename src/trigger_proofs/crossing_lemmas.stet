// A CrossingTracker's share of tracker_lemmas.stet. None of this is built.
part of watcher

proof fn crossing_is_plain(condition: Condition, earlier: [Sample], sample: Sample) {
  require condition.comparison is not :spread
  require every seen in earlier { not is_partial(condition, seen) }
  require not is_partial(condition, sample)

  spec memory = crossing.memory_after(condition, earlier)
  spec was_true = is_plainly_true(condition, earlier)
  spec is_true = is_plainly_true(condition, earlier + [sample])
  claim acts_as(memory.cue(condition, sample), plain_cue(condition, sample), was_true)
  claim crossing_hides_nothing(condition, memory.after(condition, sample), is_true)

  if earlier.last() is some(last) {
    crossing_is_plain(condition, earlier[..earlier.size - 1], last)
    prove earlier[..earlier.size - 1] + [last] == earlier
  }

  prove crossing_hides_nothing(condition, memory, was_true)
  if condition.zone_meant(sample.listed(condition.channels)) is not none {
    prove every channel in condition.channels { sample.reading(channel) is not none }
  }

  plain_step(condition, earlier, sample)
  zone_by_channel(condition, sample)
}

// Whether all that's remembered is that the condition `is_true`.
spec fn crossing_hides_nothing(
  condition: Condition,
  memory: crossing.Memory,
  is_true: Bool,
) -> Bool {
  memory.shows_event == is_true
    and memory.awaits_end == is_true
    and if is_true {
      any channel in condition.channels { memory.tripped.has(channel) }
    } else {
      memory.needing_rearm.size == 0
    }
}

proof fn crossings_are_alike(
  first: Condition,
  run: [Sample],
  second: Condition,
  moved: [Sample],
  amounts: [Int],
) {
  require first.comparison is not :spread and runs_read_alike(first, run, second, moved, amounts)
  claim together_cues(second, moved) == together_cues(first, run)
  claim are_crossings_alike(
    first,
    crossing.memory_after(first, run),
    second,
    crossing.memory_after(second, moved),
  )

  if run.size > 0 {
    last = run.size - 1
    crossings_are_alike(first, run[..last], second, moved[..last], amounts[..last])
    one = crossing.memory_after(first, run[..last])
    other = crossing.memory_after(second, moved[..last])
    crossings_stay_alike(first, one, run[last], second, other, moved[last])
  }
}

spec fn are_crossings_alike(
  first: Condition,
  one: crossing.Memory,
  second: Condition,
  other: crossing.Memory,
) -> Bool {
  one.shows_event == other.shows_event
    and one.awaits_end == other.awaits_end
    and are_same(first, one.needing_rearm, second, other.needing_rearm)
    and are_same(first, one.tripped, second, other.tripped)
    and are_same(first, one.recovered, second, other.recovered)
}

proof fn crossings_stay_alike(
  first: Condition,
  one: crossing.Memory,
  sample: Sample,
  second: Condition,
  other: crossing.Memory,
  moved: Sample,
) {
  require first.comparison is not :spread and reads_alike(first, sample, second, moved, 0)
  require are_crossings_alike(first, one, second, other)
  claim are_crossings_alike(first, one.after(first, sample), second, other.after(second, moved))
  claim one.cue(first, sample) == other.cue(second, moved)

  zone_by_channel(first, sample)
  zone_by_channel(second, moved)
  prove every channel in first.channels + second.channels {
    first.zone_alone(sample, channel) == second.zone_alone(moved, channel)
  }

  prove first.zone_meant(sample.listed(first.channels))
    == second.zone_meant(moved.listed(second.channels))
  prove one.goes_on(first, sample) == other.goes_on(second, moved)
  filters_are_same(
    first,
    c => one.needs_rearm_after(first, sample, c),
    second,
    c => other.needs_rearm_after(second, moved, c),
  )
  filters_are_same(
    first,
    c => one.is_tripped_after(first, sample, c),
    second,
    c => other.is_tripped_after(second, moved, c),
  )
  filters_are_same(
    first,
    c => one.is_recovered_after(first, sample, c),
    second,
    c => other.is_recovered_after(second, moved, c),
  )
}
