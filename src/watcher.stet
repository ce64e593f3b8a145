// Runs a trigger over the samples, on its channels together or on each by itself.
part trigger_proofs/no_failures
part trigger_proofs/each_channel
part trigger_proofs/medians
part trigger_proofs/failures
part trigger_proofs/dip_failures
part trigger_proofs/spread_failures
part trigger_proofs/alike

import ./baseline { baseline_meant, millionths, twice_baseline }
import ./crossing { CrossingTracker }
import ./detector { Cue, Detector, cue_for, should_fire, time_true }
import ./median { median_moves_with_values }
import ./pack { Sample }
import ./spread { SpreadTracker, is_any_under, is_any_out, is_under, zone_by_pairs }
import ./trigger { Bounds, Condition, Kind, Trigger, Zone, zone_by_channel }

// The channels that fired at a sample, in the trigger's order. Only `each` names any.
pub data Firing { by: List<Size> = [] }

// It keeps no copy of its trigger, since a subscriber's memory has no room for one on a large pack.
pub type Watcher {
  detectors: List<Detector>,  // One for each channel, or just one if they're watched together.
  // Only for channels that are held to a level together.
  crossing: CrossingTracker = CrossingTracker.new(),
  spread: SpreadTracker = SpreadTracker.new(),  // Only for a spread.
  pub readonly seen: ProofOnly<List<Sample>> = proof_only([]),
}

pub fn Watcher.new(trigger: Trigger) -> Watcher {
  claim result.follows(trigger) and result.seen.size == 0

  count = if trigger.scope is :together { 1 } else { trigger.condition.channels.size }
  detectors = List.filled(count, Detector.new(trigger.kind))
  Watcher { detectors }
}

// Takes the next sample, and returns none unless the trigger fires there.
pub fn Watcher.observe(edit self, trigger: Trigger, sample: Sample) -> Firing? {
  proved require @follows(trigger)
  claim @seen == old @seen + [sample] and @follows(trigger)
  claim (result is not none) == fires_at(trigger, old @seen, sample)
  claim if result is some(firing) { firing.by == named_at(trigger, old @seen, sample) }

  spec earlier = @seen
  @seen = proof_only(@seen + [sample])
  condition = trigger.condition
  :each(median_of) = trigger.scope else {
    cue = if condition.comparison is :spread {
      @spread.observe(condition, sample)
    } else {
      @crossing.observe(condition, sample)
    }

    return if @detectors[0].observe(cue) { Firing {} } else { none }
  }

  bounds = Bounds.new(condition, twice_baseline(median_of, sample))
  var fired = List<Size>()
  for at, channel in condition.channels {
    invariant fired
      == condition.channels[..at].filter(done => channel_fires(trigger, done, earlier, sample))

    invariant every i, detector in @detectors {
      detector.kind == trigger.kind
        and detector.seen
          == channel_cues(trigger, condition.channels[i], if i < at { @seen } else { earlier })
    }

    cue = cue_for(bounds.zone(sample.readings[channel]))
    prove cue == channel_cue(trigger, channel, sample)
    if @detectors[at].observe(cue) { fired.push(channel) }
  }

  if fired.is_empty() { none } else { Firing { by: fired } }
}

// Whether each detector has been given just what this trigger makes of the samples so far.
pub spec fn Watcher.follows(self, trigger: Trigger) -> Bool {
  channels = trigger.condition.channels
  if trigger.scope is :together {
    return @detectors is [detector]
      and detector.kind == trigger.kind
      and detector.seen == together_cues(trigger.condition, @seen)
      and if trigger.condition.comparison is :spread {
        @spread.remembers(trigger.condition)
          and @spread.memory == spread.memory_after(trigger.condition, @seen)
      } else {
        @crossing.remembers(trigger.condition)
          and @crossing.memory == crossing.memory_after(trigger.condition, @seen)
      }
  }

  @detectors.size == channels.size and every at, detector in @detectors {
    detector.kind == trigger.kind and detector.seen == channel_cues(trigger, channels[at], @seen)
  }
}

// Whether a trigger that has seen the `earlier` samples is meant to fire at the next.
pub spec fn fires_at(trigger: Trigger, earlier: [Sample], sample: Sample) -> Bool {
  if trigger.scope is not :together { return named_at(trigger, earlier, sample).size > 0 }
  should_fire(
    trigger.kind,
    together_cues(trigger.condition, earlier),
    together_cue(trigger.condition, earlier, sample),
  )
}

// The channels that it's meant to name there.
pub spec fn named_at(trigger: Trigger, earlier: [Sample], sample: Sample) -> [Size] {
  if trigger.scope is :together { return [] }
  trigger.condition.channels.filter(channel => channel_fires(trigger, channel, earlier, sample))
}

spec fn channel_fires(trigger: Trigger, channel: Int, earlier: [Sample], sample: Sample) -> Bool {
  cues = channel_cues(trigger, channel, earlier)
  should_fire(trigger.kind, cues, channel_cue(trigger, channel, sample))
}

spec fn channel_cues(trigger: Trigger, channel: Int, samples: [Sample]) -> [Cue] {
  samples.map(sample => channel_cue(trigger, channel, sample))
}

spec fn channel_cue(trigger: Trigger, channel: Int, sample: Sample) -> Cue {
  :each(median_of) = trigger.scope else return :hold
  baseline = baseline_meant(median_of, sample) else return :hold
  reading = sample.reading(channel) else return :hold
  twice_difference = 2 * reading.units - baseline
  Condition { comparison, level, rearm, .. } = trigger.condition
  match comparison {
    :over if twice_difference > 2 * level.units => :start
    :under if twice_difference < 2 * level.units => :start
    :over if twice_difference > 2 * rearm.units => :hold
    :under if twice_difference < 2 * rearm.units => :hold
    else => :stop
  }
}
