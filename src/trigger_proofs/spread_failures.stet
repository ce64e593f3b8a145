// The harm that a failed sensor must never do to a spread. None of this is built.
part of watcher

// Once a spread has been seen with all of its sensors working, and while their readings stay the
// same, no pattern of failures and returns fires it again.
pub proof fn steady_spread_fires_once(trigger: Trigger, run: [Sample], seen: Int, at: Int) {
  require is_spread(trigger) and seen < at < run.size
  require stays_steady(trigger.condition, run, seen)
  claim not fires_at(trigger, run[..at], run[at])

  ends_stay_marked(trigger.condition, run, seen, at)
  steady_step(
    trigger.condition,
    spread.memory_after(trigger.condition, run[..at]),
    run[seen],
    run[at],
  )
}

spec fn stays_steady(condition: Condition, run: [Sample], seen: Int) -> Bool {
  0 <= seen < run.size
    and plain_zone(condition, run[seen]) is :tripped
    and (every channel in condition.channels { run[seen].reading(channel) is not none })
    and every at in seen..run.size { is_part_of(condition, run[at], run[seen]) }
}

// Whether `sample` is `whole`, but for sensors that have failed.
spec fn is_part_of(condition: Condition, sample: Sample, whole: Sample) -> Bool {
  every channel in condition.channels {
    sample.reading(channel) is none or sample.reading(channel) == whole.reading(channel)
  }
}

// Every pair that differs by more than `rearm` in `whole` is marked, and unless the spread shows,
// none of them worked last.
spec fn knows_ends(condition: Condition, memory: spread.Memory, whole: Sample) -> Bool {
  (every channel in memory.working { condition.channels.has(channel) })
    and every under in condition.channels {
      every over in condition.channels {
        if is_under(whole, under, over, condition.rearm) {
          memory.low.has(under)
            and memory.high.has(over)
            and (memory.shows_event or not (memory.working.has(under) and memory.working.has(over)))
        }
      }
    }
}

proof fn ends_stay_marked(condition: Condition, run: [Sample], seen: Int, at: Int) {
  require condition.comparison is :spread and condition.rearm <= condition.level
  require stays_steady(condition, run, seen) and seen < at <= run.size
  claim knows_ends(condition, spread.memory_after(condition, run[..at]), run[seen])

  memory = spread.memory_after(condition, run[..at - 1])
  prove spread.memory_after(condition, run[..at]) == memory.after(condition, run[at - 1])
  if at > seen + 1 {
    ends_stay_marked(condition, run, seen, at - 1)
    steady_step(condition, memory, run[seen], run[at - 1])
  }
}

proof fn steady_step(condition: Condition, memory: spread.Memory, whole: Sample, sample: Sample) {
  require condition.comparison is :spread and condition.rearm <= condition.level
  require knows_ends(condition, memory, whole) and is_part_of(condition, sample, whole)
  claim memory.cue(condition, sample) is :stop | :hold
  claim knows_ends(condition, memory.after(condition, sample), whole)

  zone_by_pairs(condition, sample)
  if condition.zone_meant(sample.listed(condition.channels)) is some(:tripped | :between) {
    prove is_any_under(sample, condition.channels, condition.channels, condition.rearm)
    prove is_any_under(sample, memory.low, memory.high, condition.rearm)
    prove memory.shows_event
      or not is_any_under(sample, memory.working, memory.working, condition.rearm)
    prove memory.goes_on(condition, sample)
  }
}

// A channel that has had no part in any spread fires one if it comes back far from the others,
// whatever they did before they settled.
pub proof fn bystander_can_start_a_spread(
  trigger: Trigger,
  bystander: Size,
  earlier: [Sample],
  quiet: Sample,
  sample: Sample,
) {
  require is_spread(trigger) and trigger.condition.channels.has(bystander)
  require every seen in earlier { is_close_to_all(trigger.condition, seen, bystander) }
  require plain_zone(trigger.condition, quiet) is :clear and quiet.reading(bystander) is none
  require plain_zone(trigger.condition, sample) is :tripped
  require every channel in trigger.condition.channels {
    channel == bystander or sample.reading(channel) == quiet.reading(channel)
  }

  claim fires_at(trigger, earlier + [quiet], sample)

  condition = trigger.condition
  bystander_isnt_marked(condition, bystander, earlier + [quiet])
  zone_by_pairs(condition, quiet)
  memory = spread.memory_after(condition, earlier + [quiet])
  prove memory == spread.memory_after(condition, earlier).after(condition, quiet)
  prove not memory.shows_event
  prove not is_any_under(sample, memory.low, memory.high, condition.rearm)
}

proof fn bystander_isnt_marked(condition: Condition, bystander: Size, run: [Sample]) {
  require every sample in run { is_close_to_all(condition, sample, bystander) }

  spec memory = spread.memory_after(condition, run)
  claim not memory.low.has(bystander) and not memory.high.has(bystander)

  if run.size > 0 {
    bystander_isnt_marked(condition, bystander, run[..run.size - 1])
  }
}

spec fn is_close_to_all(condition: Condition, sample: Sample, channel: Int) -> Bool {
  reading = sample.reading(channel) else return true
  every other in condition.channels {
    if sample.reading(other) is some(value) {
      (reading.units - value.units).abs() <= condition.rearm.units
    }
  }
}

// Moving all of each sample's readings by its own amount never changes when a spread fires.
pub proof fn spread_ignores_common_moves(
  trigger: Trigger,
  run: [Sample],
  moved: [Sample],
  amounts: [Int],
  at: Int,
) {
  require is_spread(trigger)
  require 0 <= at < run.size and moved.size == run.size and amounts.size == run.size
  require every i, sample in run {
    every channel in trigger.condition.channels {
      is_channel_moved(channel, sample, moved[i], amounts[i])
    }
  }

  claim fires_at(trigger, moved[..at], moved[at]) == fires_at(trigger, run[..at], run[at])

  prove every i, sample in run {
    reads_alike(trigger.condition, sample, trigger.condition, moved[i], amounts[i])
  }

  firings_are_alike(trigger, run, trigger, moved, amounts, at)
}

// A request for any other spread is refused.
spec fn is_spread(trigger: Trigger) -> Bool {
  trigger.condition.comparison is :spread
    and trigger.kind is :level
    and 0 <= trigger.condition.rearm <= trigger.condition.level
}
