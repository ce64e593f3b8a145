// While its sensors all work, a list without `each` fires as if each sample were judged by itself.
// None of this is built.
part of watcher

// The zone of a sample that's judged by itself, with no memory.
spec fn plain_zone(condition: Condition, sample: Sample) -> Zone {
  condition.zone_meant(sample.listed(condition.channels)) else :between
}

spec fn plain_cue(condition: Condition, sample: Sample) -> Cue {
  match plain_zone(condition, sample) {
    :tripped => :start
    :between => :hold
    :clear => :stop
  }
}

spec fn plain_cues(condition: Condition, samples: [Sample]) -> [Cue] {
  samples.map(sample => plain_cue(condition, sample))
}

// Whether a sample has enough readings to be judged, but not all of them.
spec fn is_partial(condition: Condition, sample: Sample) -> Bool {
  readings = sample.listed(condition.channels)
  readings.has(none) and condition.zone_meant(readings) is not none
}

// The memory makes no difference to a run with no nan, or to a trigger on one channel.
pub proof fn fires_plainly_unless_partial(
  kind: Kind,
  condition: Condition,
  earlier: [Sample],
  sample: Sample,
) {
  require every seen in earlier { not is_partial(condition, seen) }
  require not is_partial(condition, sample)
  claim should_fire(
    kind,
    together_cues(condition, earlier),
    together_cue(condition, earlier, sample),
  ) == should_fire(kind, plain_cues(condition, earlier), plain_cue(condition, sample))

  lasts_as_long_unless_partial(condition, earlier)
  cue_is_plain(condition, earlier, sample)
}

proof fn lasts_as_long_unless_partial(condition: Condition, samples: [Sample]) {
  require every sample in samples { not is_partial(condition, sample) }
  claim time_true(together_cues(condition, samples)) == time_true(plain_cues(condition, samples))

  if samples.last() is some(last) {
    earlier = samples[..samples.size - 1]
    lasts_as_long_unless_partial(condition, earlier)
    cue_is_plain(condition, earlier, last)
  }
}
