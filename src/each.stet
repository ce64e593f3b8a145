// Runs a trigger with `each`, which watches every channel by itself.
import ./baseline { baseline_meant, twice_baseline }
import ./detector { Cue, Detector, cue_for, should_fire }
import ./pack { Sample }
import ./trigger { Bounds, Condition, Trigger }

pub type EachWatcher {
  detectors: List<Detector>,  // One for each channel.
  pub readonly seen: ProofOnly<List<Sample>> = proof_only([]),
}

pub fn EachWatcher.new(trigger: Trigger) -> EachWatcher {
  claim result.follows(trigger) and result.seen.size == 0

  detectors = List.filled(trigger.condition.channels.size, Detector.new(trigger.kind))
  EachWatcher { detectors }
}

// Takes the next sample, and returns the channels that fire there. On a few channels, a call would
// add a twentieth to the cost, so this is inline.
pub inline fn EachWatcher.observe(edit self, trigger: Trigger, sample: Sample) -> List<Size> {
  proved require trigger.scope is :each(_) and @follows(trigger)
  claim @seen == old @seen + [sample] and @follows(trigger)
  claim result == firing_channels(trigger, old @seen, sample)

  spec earlier = @seen
  @seen = proof_only(@seen + [sample])
  condition = trigger.condition
  :each(median_of) = trigger.scope else never
  halves = twice_baseline(median_of, sample) else {
    // With no median to measure from, no channel can be judged.
    for edit detector in @detectors { _ = detector.observe(trigger.kind, :hold) }
    return []
  }

  bounds = Bounds.new(condition, halves)
  var fired = List<Size>()
  for at, channel in condition.channels {
    // The channels that are done have been named as they should be, and in order.
    invariant fired
      == condition.channels[..at].filter(done => channel_fires(trigger, done, earlier, sample))

    invariant every i, detector in @detectors {
      detector.kind == trigger.kind
        and detector.seen
          == channel_cues(trigger, condition.channels[i], if i < at { @seen } else { earlier })
    }

    zone = sample.readings[channel].reading().map(reading => bounds.zone(reading))
    cue = cue_for(zone)
    prove cue == channel_cue(trigger, channel, sample)
    if @detectors[at].observe(trigger.kind, cue) { fired.push(channel) }
  }

  fired
}

// Whether each detector has been given just its channel's cues for the samples so far.
pub spec fn EachWatcher.follows(self, trigger: Trigger) -> Bool {
  channels = trigger.condition.channels
  @detectors.size == channels.size and every at, detector in @detectors {
    detector.kind == trigger.kind and detector.seen == channel_cues(trigger, channels[at], @seen)
  }
}

// The channels that are meant to fire at a sample, after the `earlier` ones.
pub spec fn firing_channels(trigger: Trigger, earlier: [Sample], sample: Sample) -> [Size] {
  trigger.condition.channels.filter(channel => channel_fires(trigger, channel, earlier, sample))
}

pub spec fn channel_fires(
  trigger: Trigger,
  channel: Int,
  earlier: [Sample],
  sample: Sample,
) -> Bool {
  cues = channel_cues(trigger, channel, earlier)
  should_fire(trigger.kind, cues, channel_cue(trigger, channel, sample))
}

pub spec fn channel_cues(trigger: Trigger, channel: Int, samples: [Sample]) -> [Cue] {
  samples.map(sample => channel_cue(trigger, channel, sample))
}

pub spec fn channel_cue(trigger: Trigger, channel: Int, sample: Sample) -> Cue {
  :each(median_of) = trigger.scope else return :hold
  baseline = baseline_meant(median_of, sample) else return :hold
  reading = sample.reading(channel) else return :hold
  twice_difference = 2 * reading.units - baseline
  Condition { comparison, level, rearm, .. } = trigger.condition
  match comparison {
    :over if twice_difference > 2 * level.units => :start
    :under if twice_difference < 2 * level.units => :start
    :over if twice_difference > 2 * rearm.units => :hold
    :under if twice_difference < 2 * rearm.units => :hold
    else => :stop
  }
}
