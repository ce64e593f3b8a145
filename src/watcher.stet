// Runs a trigger over the samples, on its channels together or on each by itself.
//
// `fires_at` and `named_at` say what it's meant to do, and these parts prove what follows from
// that.
part trigger_proofs/no_failures
part trigger_proofs/each_channel
part trigger_proofs/medians
part trigger_proofs/failures
part trigger_proofs/dip_failures
part trigger_proofs/spread_failures
part trigger_proofs/alike
part trigger_proofs/tracker_lemmas
part trigger_proofs/crossing_lemmas
part trigger_proofs/spread_lemmas

import ./baseline { millionths }
import ./crossing
import ./detector { Cue, should_fire, time_true }
import ./each { EachWatcher, channel_cue, channel_cues, channel_fires, firing_channels }
import ./median { median_moves_with_values }
import ./pack { Sample }
import ./spread { is_any_out, is_any_under, is_under, zone_by_pairs }
import ./together { TogetherWatcher, fires_together, together_cue, together_cues }
import ./trigger { Condition, Kind, Trigger, Zone, zone_by_channel }

// The channels that fired at a sample, in the trigger's order. Only `each` names any.
pub data Firing { by: List<Size> = [] }

// It keeps no copy of its trigger, since a subscriber's memory has no room for one on a large pack.
pub type Watcher = together(TogetherWatcher) | each(EachWatcher)

pub fn Watcher.new(trigger: Trigger) -> Watcher {
  claim result.follows(trigger) and result.seen().size == 0

  match trigger.scope {
    :together => :together(TogetherWatcher.new(trigger))
    :each(_) => :each(EachWatcher.new(trigger))
  }
}

// Takes the next sample, and returns none unless the trigger fires there.
pub fn Watcher.observe(edit self, trigger: Trigger, sample: Sample) -> Firing? {
  proved require @follows(trigger)
  claim @seen() == (old self).seen() + [sample] and @follows(trigger)
  claim (result is not none) == fires_at(trigger, (old self).seen(), sample)
  claim if result is some(firing) { firing.by == named_at(trigger, (old self).seen(), sample) }

  match edit self {
    :together(watcher) => if watcher.observe(trigger, sample) { Firing {} } else { none }
    :each(watcher) => {
      fired = watcher.observe(trigger, sample)
      if fired.is_empty() { none } else { Firing { by: fired } }
    }
  }
}

pub spec fn Watcher.seen(self) -> [Sample] {
  match self {
    :together(watcher) => watcher.seen
    :each(watcher) => watcher.seen
  }
}

// Whether this has run just that trigger over the samples so far.
pub spec fn Watcher.follows(self, trigger: Trigger) -> Bool {
  match self {
    :together(watcher) => trigger.scope is :together and watcher.follows(trigger)
    :each(watcher) => trigger.scope is :each(_) and watcher.follows(trigger)
  }
}

// Whether a trigger that has seen the `earlier` samples is meant to fire at the next.
pub spec fn fires_at(trigger: Trigger, earlier: [Sample], sample: Sample) -> Bool {
  match trigger.scope {
    :together => fires_together(trigger, earlier, sample)
    :each(_) => firing_channels(trigger, earlier, sample).size > 0
  }
}

// The channels that it's meant to name there.
pub spec fn named_at(trigger: Trigger, earlier: [Sample], sample: Sample) -> [Size] {
  match trigger.scope {
    :together => []
    :each(_) => firing_channels(trigger, earlier, sample)
  }
}
