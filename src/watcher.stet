// Runs a trigger over the samples, on its channels together or on each by itself.
part alike, dip_failures, failures, no_failures, spread_failures

import ./crossing { CrossingTracker }
import ./detector { Cue, Detector, cue_for, should_fire, time_true }
import ./median { median_moves_with_values, middle_two, twice_median }
import ./pack { Channels, Reading, Sample }
import ./spread { SpreadTracker, is_any_under, is_any_out, is_under, zone_by_pairs }
import ./trigger { Bounds, Condition, Kind, Trigger, Zone, zone_by_channel }

// The channels that fired at a sample, in the trigger's order. Only `each` names any.
pub data Firing { by: List<Size> = [] }

// It keeps no copy of its trigger, since a subscriber's memory has no room for one on a large pack.
pub type Watcher {
  detectors: List<Detector>,  // One for each channel, or just one if they're watched together.
  // Only for channels that are held to a level together.
  crossing: CrossingTracker = CrossingTracker.new(),
  spread: SpreadTracker = SpreadTracker.new(),  // Only for a spread.
  pub readonly seen: ProofOnly<List<Sample>> = proof_only([]),
}

pub fn Watcher.new(trigger: Trigger) -> Watcher {
  claim result.follows(trigger) and result.seen.size == 0

  count = if trigger.scope is :together { 1 } else { trigger.condition.channels.size }
  detectors = List.filled(count, Detector.new(trigger.kind))
  Watcher { detectors }
}

// Takes the next sample, and returns none unless the trigger fires there.
pub fn Watcher.observe(edit self, trigger: Trigger, sample: Sample) -> Firing? {
  proved require @follows(trigger)
  claim @seen == old @seen + [sample] and @follows(trigger)
  claim (result is not none) == fires_at(trigger, old @seen, sample)
  claim if result is some(firing) { firing.by == named_at(trigger, old @seen, sample) }

  spec earlier = @seen
  @seen = proof_only(@seen + [sample])
  condition = trigger.condition
  :each(median_of) = trigger.scope else {
    cue = if condition.comparison is :spread {
      @spread.observe(condition, sample)
    } else {
      @crossing.observe(condition, sample)
    }

    return if @detectors[0].observe(cue) { Firing {} } else { none }
  }

  bounds = Bounds.new(condition, twice_baseline(median_of, sample))
  var fired = List<Size>()
  for at, channel in condition.channels {
    invariant fired
      == condition.channels[..at].filter(done => channel_fires(trigger, done, earlier, sample))

    invariant every i, detector in @detectors {
      detector.kind == trigger.kind
        and detector.seen
          == channel_cues(trigger, condition.channels[i], if i < at { @seen } else { earlier })
    }

    cue = cue_for(bounds.zone(sample.readings[channel]))
    prove cue == channel_cue(trigger, channel, sample)
    if @detectors[at].observe(cue) { fired.push(channel) }
  }

  if fired.is_empty() { none } else { Firing { by: fired } }
}

// What readings are measured from. A median can have a seventh decimal place, so this is in
// halves of a millionth. It's none if every sensor in the median's list has failed.
fn twice_baseline(median_of: Channels?, sample: Sample) -> Int? {
  claim result == baseline_meant(median_of, sample)

  channels = median_of else return 0
  var values = List.filled(channels.size, 0), count = 0
  for at, channel in channels {
    invariant 0 <= count <= at and values[..count] == millionths(sample, channels[..at])

    reading = sample.readings[channel].reading() else continue
    values[count] = reading.units
    count += 1
  }

  values.truncate(count)
  if values.is_empty() { none } else { twice_median(values) }
}

// Whether each detector has been given just what this trigger makes of the samples so far.
pub spec fn Watcher.follows(self, trigger: Trigger) -> Bool {
  channels = trigger.condition.channels
  if trigger.scope is :together {
    return @detectors is [detector]
      and detector.kind == trigger.kind
      and detector.seen == together_cues(trigger.condition, @seen)
      and if trigger.condition.comparison is :spread {
        @spread.remembers(trigger.condition)
          and @spread.memory == spread.memory_after(trigger.condition, @seen)
      } else {
        @crossing.remembers(trigger.condition)
          and @crossing.memory == crossing.memory_after(trigger.condition, @seen)
      }
  }

  @detectors.size == channels.size and every at, detector in @detectors {
    detector.kind == trigger.kind and detector.seen == channel_cues(trigger, channels[at], @seen)
  }
}

// Whether a trigger that has seen the `earlier` samples is meant to fire at the next.
pub spec fn fires_at(trigger: Trigger, earlier: [Sample], sample: Sample) -> Bool {
  if trigger.scope is not :together { return named_at(trigger, earlier, sample).size > 0 }
  should_fire(
    trigger.kind,
    together_cues(trigger.condition, earlier),
    together_cue(trigger.condition, earlier, sample),
  )
}

// The channels that it's meant to name there.
pub spec fn named_at(trigger: Trigger, earlier: [Sample], sample: Sample) -> [Size] {
  if trigger.scope is :together { return [] }
  trigger.condition.channels.filter(channel => channel_fires(trigger, channel, earlier, sample))
}

spec fn channel_fires(trigger: Trigger, channel: Int, earlier: [Sample], sample: Sample) -> Bool {
  cues = channel_cues(trigger, channel, earlier)
  should_fire(trigger.kind, cues, channel_cue(trigger, channel, sample))
}

spec fn channel_cues(trigger: Trigger, channel: Int, samples: [Sample]) -> [Cue] {
  samples.map(sample => channel_cue(trigger, channel, sample))
}

spec fn channel_cue(trigger: Trigger, channel: Int, sample: Sample) -> Cue {
  :each(median_of) = trigger.scope else return :hold
  baseline = baseline_meant(median_of, sample) else return :hold
  reading = sample.reading(channel) else return :hold
  twice_difference = 2 * reading.units - baseline
  Condition { comparison, level, rearm, .. } = trigger.condition
  match comparison {
    :over if twice_difference > 2 * level.units => :start
    :under if twice_difference < 2 * level.units => :start
    :over if twice_difference > 2 * rearm.units => :hold
    :under if twice_difference < 2 * rearm.units => :hold
    else => :stop
  }
}

spec fn baseline_meant(median_of: Channels?, sample: Sample) -> Int? {
  channels = median_of else return 0
  values = millionths(sample, channels)
  if values.size == 0 { none } else { middle_two(values) }
}

// The readings that there are.
spec fn millionths(sample: Sample, channels: [Size]) -> [Int] {
  channels.filter_map(channel => sample.reading(channel)?.units)
}

// A channel is named exactly when the same trigger would fire with only that channel in its list.
// Unless there's a median, that one needn't even have `each`.
pub proof fn is_named_as_if_alone(
  trigger: Trigger,
  alone: Trigger,
  channel: Size,
  earlier: [Sample],
  sample: Sample,
) {
  require trigger.scope is :each(_) and trigger.condition.channels.has(channel)
  require alone.kind == trigger.kind
  require alone.condition == Condition { ..trigger.condition, channels: [channel] }
  require alone.scope == trigger.scope
    or (alone.scope is :together and trigger.scope is :each(none))
  require every seen in earlier + [sample] { channel < seen.readings.size }
  claim named_at(trigger, earlier, sample).has(channel) == fires_at(alone, earlier, sample)

  if alone.scope is :together {
    fires_plainly_unless_partial(alone.kind, alone.condition, earlier, sample)
    prove plain_cue(alone.condition, sample) == channel_cue(trigger, channel, sample)
    prove plain_cues(alone.condition, earlier) == channel_cues(trigger, channel, earlier)
  }
}

// Moving all of each sample's readings by its own amount changes nothing for `from median`.
pub proof fn median_ignores_common_moves(
  trigger: Trigger,
  run: [Sample],
  moved: [Sample],
  amounts: [Int],
  at: Int,
) {
  require trigger.scope is :each(some(_))
  require 0 <= at < run.size and moved.size == run.size and amounts.size == run.size
  require every i, sample in run { is_moved(trigger, sample, moved[i], amounts[i]) }
  claim named_at(trigger, moved[..at], moved[at]) == named_at(trigger, run[..at], run[at])
  claim fires_at(trigger, moved[..at], moved[at]) == fires_at(trigger, run[..at], run[at])

  prove every channel in trigger.condition.channels {
    every i, sample in run {
      channel_cue(trigger, channel, moved[i]) == channel_cue(trigger, channel, sample)
    }
  } by {
    cue_ignores_common_move(trigger, channel, sample, moved[i], amounts[i])
  }

  prove every channel in trigger.condition.channels {
    channel_cues(trigger, channel, moved[..at]) == channel_cues(trigger, channel, run[..at])
  }

  prove every channel in trigger.condition.channels {
    channel_fires(trigger, channel, moved[..at], moved[at])
      == channel_fires(trigger, channel, run[..at], run[at])
  }
}

proof fn cue_ignores_common_move(
  trigger: Trigger,
  channel: Size,
  sample: Sample,
  moved: Sample,
  amount: Int,
) {
  require trigger.scope is :each(some(_)) and trigger.condition.channels.has(channel)
  require is_moved(trigger, sample, moved, amount)
  claim channel_cue(trigger, channel, moved) == channel_cue(trigger, channel, sample)

  if trigger.scope is :each(some(channels)) {
    readings_move_together(channels, sample, moved, amount)
    values = millionths(sample, channels)
    if values.size > 0 {
      median_moves_with_values(values, millionths(moved, channels), amount)
    }
  }
}

proof fn readings_move_together(channels: [Size], sample: Sample, moved: Sample, amount: Int) {
  require every channel in channels { is_channel_moved(channel, sample, moved, amount) }
  claim millionths(moved, channels) == millionths(sample, channels).map(value => value + amount)

  if channels.size > 0 {
    readings_move_together(channels[..channels.size - 1], sample, moved, amount)
  }
}

// Whether each reading that the trigger uses is higher in `moved` by `amount` millionths.
spec fn is_moved(trigger: Trigger, sample: Sample, moved: Sample, amount: Int) -> Bool {
  trigger.scope is :each(some(median_of))
    and every channel in trigger.condition.channels + median_of {
      is_channel_moved(channel, sample, moved, amount)
    }
}

spec fn is_channel_moved(channel: Int, sample: Sample, moved: Sample, amount: Int) -> Bool {
  before = sample.reading(channel) else return moved.reading(channel) is none
  moved.reading(channel) is some(after) and after.units == before.units + amount
}
