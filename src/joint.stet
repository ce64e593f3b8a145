// What a list without `each` makes of a run of samples. None of this is built.
part of watcher

// The zone that a sample counts as, after the `earlier` ones.
spec fn joint_zone(condition: Condition, earlier: [Sample], sample: Sample) -> Zone {
  if condition.comparison is :spread {
    return spread.memory_after(condition, earlier).zone(condition, sample)
  }

  event.memory_after(condition, earlier).zone(condition, sample)
}

spec fn joint_zones(condition: Condition, samples: [Sample]) -> [Zone] {
  claim result.size == samples.size

  last = samples.last() else return []
  earlier = samples[..samples.size - 1]
  joint_zones(condition, earlier) + [joint_zone(condition, earlier, last)]
}

// The zone of a sample that's judged by itself, with no memory.
spec fn plain_zone(condition: Condition, sample: Sample) -> Zone {
  condition.zone_meant(sample.listed(condition.channels)) else :between
}

spec fn plain_zones(condition: Condition, samples: [Sample]) -> [Zone] {
  samples.map(sample => plain_zone(condition, sample))
}

// Whether a sample has enough readings to be judged, but not all of them.
spec fn is_partial(condition: Condition, sample: Sample) -> Bool {
  readings = sample.listed(condition.channels)
  readings.has(none) and condition.zone_meant(readings) is not none
}

// The memory makes no difference to a run with no nan, or to a trigger on one channel.
pub proof fn fires_plainly_unless_partial(
  kind: Kind,
  condition: Condition,
  earlier: [Sample],
  sample: Sample,
) {
  require every seen in earlier { not is_partial(condition, seen) }
  require not is_partial(condition, sample)
  claim should_fire(kind, joint_zones(condition, earlier), joint_zone(condition, earlier, sample))
    == should_fire(kind, plain_zones(condition, earlier), plain_zone(condition, sample))

  nothing_is_hidden_unless_partial(condition, earlier)
}

proof fn nothing_is_hidden_unless_partial(condition: Condition, samples: [Sample]) {
  require every sample in samples { not is_partial(condition, sample) }

  spec length = time_true(plain_zones(condition, samples))
  claim time_true(joint_zones(condition, samples)) == length
  claim if condition.comparison is :spread {
    memory = spread.memory_after(condition, samples)
    memory.is_on == (length > 0) and (memory.is_on or memory.low.size == 0)
  } else {
    memory = event.memory_after(condition, samples)
    memory.is_on == (length > 0)
      and memory.is_open == memory.is_on
      and if memory.is_on { memory.tripped.size > 0 } else { memory.members.size == 0 }
  }

  if samples.last() is some(last) {
    earlier = samples[..samples.size - 1]
    nothing_is_hidden_unless_partial(condition, earlier)
  }
}
