// Runs a trigger over the samples, on its channels together or on each by itself.
import ./pack { Reading, Sample }
import ./trigger { Condition, Detector, Trigger, Zone, should_fire }

// The channels that fired at a sample, in the trigger's order. Only `each` names any.
pub data Firing { by: List<Size> = [] }

pub type Watcher {
  pub readonly trigger: Trigger,
  detectors: List<Detector>,  // One for each channel, or just one if they're watched together.
  pub readonly seen: ProofOnly<List<Sample>> = proof_only([]),
}

pub fn Watcher.new(take trigger: Trigger) -> Watcher {
  claim result.trigger == old trigger and result.seen.size == 0

  count = if trigger.scope is :together { 1 } else { trigger.condition.channels.size }
  detectors = List.filled(count, Detector.new(trigger.kind))
  Watcher { trigger, detectors }
}

// Takes the next sample, and returns none unless the trigger fires there.
pub fn Watcher.observe(edit self, sample: Sample) -> Firing? {
  claim @seen == old @seen + [sample] and @trigger == old @trigger
  claim (result is not none) == fires_at(@trigger, old @seen, sample)
  claim if result is some(firing) { firing.by == named_at(@trigger, old @seen, sample) }

  @seen = proof_only(@seen + [sample])
  condition = @trigger.condition
  if @trigger.scope is :together {
    return if @detectors[0].observe(condition.zone(sample)) { Firing {} } else { none }
  }

  var fired = List<Size>()
  for at, channel in condition.channels {
    if @detectors[at].observe(zone_of(sample.readings[channel], condition)) { fired.push(channel) }
  }

  if fired.is_empty() { none } else { Firing { by: fired } }
}

fn zone_of(reading: Reading, condition: Condition) -> Zone {
  sign = if condition.comparison is :under { -1 } else { 1 }
  if (reading - condition.level) * sign > 0 {
    :tripped
  } else if (reading - condition.rearm) * sign > 0 {
    :between
  } else {
    :clear
  }
}

// Whether a trigger that has seen the `earlier` samples is meant to fire at the next.
pub spec fn fires_at(trigger: Trigger, earlier: [Sample], sample: Sample) -> Bool {
  if trigger.scope is not :together { return named_at(trigger, earlier, sample).size > 0 }
  zones = earlier.map(seen => trigger.condition.zone(seen))
  should_fire(trigger.kind, zones, trigger.condition.zone(sample))
}

// The channels that it's meant to name there.
pub spec fn named_at(trigger: Trigger, earlier: [Sample], sample: Sample) -> [Size] {
  if trigger.scope is :together { return [] }
  trigger.condition.channels.filter(channel => {
    zones = earlier.map(seen => channel_zone(trigger, channel, seen))
    should_fire(trigger.kind, zones, channel_zone(trigger, channel, sample))
  })
}

spec fn channel_zone(trigger: Trigger, channel: Int, sample: Sample) -> Zone {
  reading = sample.readings.get(channel) else return :clear
  Condition { comparison, level, rearm, .. } = trigger.condition
  match comparison {
    :over if reading > level => :tripped
    :under if reading < level => :tripped
    :over if reading > rearm => :between
    :under if reading < rearm => :between
    else => :clear
  }
}
