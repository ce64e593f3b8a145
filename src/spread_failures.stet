// The harm that a failed sensor must never do to a spread. None of this is built.
part of watcher

// Once a spread has been seen with all of its sensors working, and while their readings stay the
// same, no pattern of failures and returns fires it again.
pub proof fn steady_spread_fires_once(trigger: Trigger, run: [Sample], seen: Int, at: Int) {
  require is_spread(trigger) and seen < at < run.size
  require stays_steady(trigger.condition, run, seen)
  claim not fires_at(trigger, run[..at], run[at])
}

spec fn stays_steady(condition: Condition, run: [Sample], seen: Int) -> Bool {
  0 <= seen < run.size
    and plain_zone(condition, run[seen]) is :tripped
    and every channel in condition.channels {
      run[seen].reading(channel) is not none and every at in seen..run.size {
        run[at].reading(channel) is none or run[at].reading(channel) == run[seen].reading(channel)
      }
    }
}

// A channel that has had no part in any spread fires one if it comes back far from the others,
// whatever they did before they settled.
pub proof fn bystander_can_start_a_spread(
  trigger: Trigger,
  bystander: Size,
  earlier: [Sample],
  quiet: Sample,
  sample: Sample,
) {
  require is_spread(trigger) and trigger.condition.channels.has(bystander)
  require every seen in earlier { is_close_to_all(trigger.condition, seen, bystander) }
  require plain_zone(trigger.condition, quiet) is :clear and quiet.reading(bystander) is none
  require plain_zone(trigger.condition, sample) is :tripped
  require every channel in trigger.condition.channels {
    channel == bystander or sample.reading(channel) == quiet.reading(channel)
  }

  claim fires_at(trigger, earlier + [quiet], sample)
}

spec fn is_close_to_all(condition: Condition, sample: Sample, channel: Int) -> Bool {
  reading = sample.reading(channel) else return true
  every other in condition.channels {
    if sample.reading(other) is some(value) {
      (reading.units - value.units).abs() <= min(condition.level.units, condition.rearm.units)
    }
  }
}

// Moving all of each sample's readings by its own amount never changes when a spread fires.
pub proof fn spread_ignores_common_moves(
  trigger: Trigger,
  run: [Sample],
  moved: [Sample],
  amounts: [Int],
  at: Int,
) {
  require is_spread(trigger)
  require 0 <= at < run.size and moved.size == run.size and amounts.size == run.size
  require every i, sample in run {
    every channel in trigger.condition.channels {
      is_channel_moved(channel, sample, moved[i], amounts[i])
    }
  }

  claim fires_at(trigger, moved[..at], moved[at]) == fires_at(trigger, run[..at], run[at])
}

spec fn is_spread(trigger: Trigger) -> Bool {
  trigger.condition.comparison is :spread and trigger.kind is :level
}
