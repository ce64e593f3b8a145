// The harm that a failed sensor must never do to a trigger. None of this is built.
part of watcher

// A trigger fires the same, whatever happens to the channels that it doesn't name.
pub proof fn other_channels_dont_matter(trigger: Trigger, run: [Sample], other: [Sample], at: Int) {
  require 0 <= at < run.size and other.size == run.size
  require every i, sample in run { looks_the_same(trigger, sample, other[i]) }
  claim named_at(trigger, other[..at], other[at]) == named_at(trigger, run[..at], run[at])
  claim fires_at(trigger, other[..at], other[at]) == fires_at(trigger, run[..at], run[at])

  if trigger.scope is :together {
    prove every i, sample in run {
      reads_alike(trigger.condition, sample, trigger.condition, other[i], 0)
    }

    firings_are_alike(trigger, run, trigger, other, run.map(_ => 0), at)
  }

  prove every channel in trigger.condition.channels {
    every i, sample in run {
      channel_cue(trigger, channel, other[i]) == channel_cue(trigger, channel, sample)
    }
  } by {
    cue_is_the_same(trigger, channel, sample, other[i])
  }

  prove every channel in trigger.condition.channels {
    channel_cues(trigger, channel, other[..at]) == channel_cues(trigger, channel, run[..at])
  }

  prove every channel in trigger.condition.channels {
    channel_fires(trigger, channel, other[..at], other[at])
      == channel_fires(trigger, channel, run[..at], run[at])
  }
}

spec fn looks_the_same(trigger: Trigger, sample: Sample, other: Sample) -> Bool {
  channels = trigger.condition.channels
  if sample.listed(channels) != other.listed(channels) { return false }
  :each(some(median_of)) = trigger.scope else return true
  sample.listed(median_of) == other.listed(median_of)
}

proof fn cue_is_the_same(trigger: Trigger, channel: Size, sample: Sample, other: Sample) {
  require trigger.condition.channels.has(channel) and looks_the_same(trigger, sample, other)
  claim channel_cue(trigger, channel, other) == channel_cue(trigger, channel, sample)

  if trigger.scope is :each(some(channels)) { readings_move_together(channels, sample, other, 0) }
}

// The order of a list never changes when it fires. Nor does adding channels whose sensors never
// work.
pub proof fn order_and_dead_channels_dont_matter(
  trigger: Trigger,
  other: Trigger,
  dead: [Size],
  run: [Sample],
  at: Int,
) {
  require trigger.scope is :together and other.scope is :together and other.kind == trigger.kind
  require other.condition == Condition { ..trigger.condition, channels: other.condition.channels }
  require is_permutation(other.condition.channels, trigger.condition.channels + dead)
  require every sample in run {
    every channel in dead { sample.reading(channel) is none }
  }

  require 0 <= at < run.size
  claim fires_at(other, run[..at], run[at]) == fires_at(trigger, run[..at], run[at])

  firings_are_alike(trigger, run, other, run, run.map(_ => 0), at)
}

// A channel is never named while its sensor is out, so a failure doesn't pass for the end of a dip.
pub proof fn failed_channel_isnt_named(
  trigger: Trigger,
  channel: Size,
  earlier: [Sample],
  sample: Sample,
) {
  require sample.reading(channel) is none
  claim not named_at(trigger, earlier, sample).has(channel)
}

// A channel passes the level, and is never read back at `rearm`. However often its sensor fails,
// and whatever the other channels do, its list never fires again at a sample where it has a
// reading.
pub proof fn returning_sensor_fires_nothing(
  trigger: Trigger,
  position: Int,
  run: [Sample],
  began: Int,
  at: Int,
) {
  require trigger.scope is :together and began < at < run.size
  require never_recovers(trigger.condition, position, run, began)
  require run[at].reading(trigger.condition.channels[position]) is not none
  claim not fires_at(trigger, run[..at], run[at])

  event_is_remembered(trigger.condition, position, run, began, at)
}

spec fn never_recovers(condition: Condition, position: Int, run: [Sample], began: Int) -> Bool {
  condition.comparison is not :spread
    and 0 <= position < condition.channels.size
    and 0 <= began < run.size
    and plain_zone(condition, run[began]) is :tripped
    and every at in began..run.size {
      zone = condition.zone_alone(run[at], condition.channels[position])
      (zone is none and at > began) or zone is some(:tripped | :between)
    }
}

proof fn event_is_remembered(
  condition: Condition,
  position: Int,
  run: [Sample],
  began: Int,
  at: Int,
) {
  require never_recovers(condition, position, run, began) and began < at <= run.size
  claim crossing.memory_after(condition, run[..at]).needing_rearm.has(condition.channels[position])

  if at > began + 1 { event_is_remembered(condition, position, run, began, at - 1) }
}

// A recovery always counts, whatever came with it. So after a clear sample, a list fires at the
// next one past the level, unless a channel that was last read short of `rearm` has come back still
// so.
pub proof fn recovered_channel_fires_again(
  trigger: Trigger,
  earlier: [Sample],
  quiet: Sample,
  sample: Sample,
) {
  spec condition = trigger.condition

  require trigger.scope is :together and trigger.kind is :level | :edge
  require condition.comparison is not :spread
  require plain_zone(condition, quiet) is :clear and plain_zone(condition, sample) is :tripped
  require every channel in condition.channels {
    condition.last_zone_alone(earlier + [quiet], channel) is none | some(:clear)
      or condition.zone_alone(sample, channel) is none | some(:clear)
  }

  claim fires_at(trigger, earlier + [quiet], sample)

  needs_rearm_only_if_last_read_short(condition, earlier + [quiet])
  prove not crossing.memory_after(condition, earlier + [quiet]).shows_event
}

proof fn needs_rearm_only_if_last_read_short(condition: Condition, run: [Sample]) {
  require condition.comparison is not :spread
  claim every channel in crossing.memory_after(condition, run).needing_rearm {
    condition.channels.has(channel)
      and condition.last_zone_alone(run, channel) is some(:tripped | :between)
  }

  if run.last() is some(last) {
    needs_rearm_only_if_last_read_short(condition, run[..run.size - 1])
    zone_by_channel(condition, last)
  }
}

// Whichever sensors are dead, and whatever they read as they died, a list fires when the others go
// from clear to tripped.
pub proof fn dead_sensors_silence_nothing(
  trigger: Trigger,
  earlier: [Sample],
  quiet: Sample,
  sample: Sample,
) {
  require trigger.scope is :together and trigger.kind is :level | :edge
  require plain_zone(trigger.condition, quiet) is :clear
  require plain_zone(trigger.condition, sample) is :tripped
  require every channel in trigger.condition.channels {
    (sample.reading(channel) is none) == (quiet.reading(channel) is none)
  }

  claim fires_at(trigger, earlier + [quiet], sample)
}
