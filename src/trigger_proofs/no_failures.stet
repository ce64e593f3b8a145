// What a list without `each` makes of a run of samples. None of this is built.
part of watcher

// The zone of a sample that's judged by itself, with no memory.
spec fn plain_zone(condition: Condition, sample: Sample) -> Zone {
  condition.zone_meant(sample.listed(condition.channels)) else :between
}

spec fn plain_cue(condition: Condition, sample: Sample) -> Cue {
  match plain_zone(condition, sample) {
    :tripped => :start
    :between => :hold
    :clear => :stop
  }
}

spec fn plain_cues(condition: Condition, samples: [Sample]) -> [Cue] {
  samples.map(sample => plain_cue(condition, sample))
}

// Whether a sample has enough readings to be judged, but not all of them.
spec fn is_partial(condition: Condition, sample: Sample) -> Bool {
  readings = sample.listed(condition.channels)
  readings.has(none) and condition.zone_meant(readings) is not none
}

// The memory makes no difference to a run with no nan, or to a trigger on one channel.
pub proof fn fires_plainly_unless_partial(
  kind: Kind,
  condition: Condition,
  earlier: [Sample],
  sample: Sample,
) {
  require every seen in earlier { not is_partial(condition, seen) }
  require not is_partial(condition, sample)
  claim should_fire(
    kind,
    together_cues(condition, earlier),
    together_cue(condition, earlier, sample),
  ) == should_fire(kind, plain_cues(condition, earlier), plain_cue(condition, sample))

  nothing_is_hidden_unless_partial(condition, earlier)
  plain_step(condition, earlier, sample, time_true(plain_cues(condition, earlier)) > 0)
}

proof fn nothing_is_hidden_unless_partial(condition: Condition, samples: [Sample]) {
  require every sample in samples { not is_partial(condition, sample) }

  spec length = time_true(plain_cues(condition, samples))
  claim time_true(together_cues(condition, samples)) == length
  claim hides_nothing(condition, samples, length > 0)

  if samples.last() is some(last) {
    earlier = samples[..samples.size - 1]
    nothing_is_hidden_unless_partial(condition, earlier)
    plain_step(condition, earlier, last, time_true(plain_cues(condition, earlier)) > 0)
    prove plain_cues(condition, samples)[..earlier.size] == plain_cues(condition, earlier)
  }
}

// Whether all that's remembered after a run is that its condition `is_true`.
spec fn hides_nothing(condition: Condition, run: [Sample], is_true: Bool) -> Bool {
  if condition.comparison is :spread {
    memory = spread.memory_after(condition, run)
    memory.shows_event == is_true
      and (is_true or memory.low.size == 0)
      and every channel in memory.high { condition.channels.has(channel) }
  } else {
    memory = crossing.memory_after(condition, run)
    memory.shows_event == is_true
      and memory.awaits_end == is_true
      and if is_true {
        any channel in condition.channels { memory.tripped.has(channel) }
      } else {
        memory.needing_rearm.size == 0
      }
  }
}

proof fn plain_step(condition: Condition, earlier: [Sample], sample: Sample, was_true: Bool) {
  require hides_nothing(condition, earlier, was_true) and not is_partial(condition, sample)

  spec plain = plain_cue(condition, sample)
  spec tracked = together_cue(condition, earlier, sample)
  claim hides_nothing(
    condition,
    earlier + [sample],
    plain is :start or (was_true and plain is :hold),
  )
  claim plain is not :restart and tracked is not :start
  claim (tracked is :restart) == (plain is :start and not was_true)
  claim if was_true { (tracked is :stop) == (plain is :stop) }

  if condition.zone_meant(sample.listed(condition.channels)) is not none {
    prove every channel in condition.channels { sample.reading(channel) is not none }
  }

  if condition.comparison is :spread {
    prove spread.memory_after(condition, earlier + [sample])
      == spread.memory_after(condition, earlier).after(condition, sample)
  } else {
    zone_by_channel(condition, sample)
    prove crossing.memory_after(condition, earlier + [sample])
      == crossing.memory_after(condition, earlier).after(condition, sample)
  }
}
