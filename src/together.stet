// Runs a trigger without `each`, whose channels together make one condition.
//
// A tracker says where the list's events start and stop, as its sensors fail and come back. A
// spread has a rule of its own for that, so there are two, and only this module chooses between
// them.
import ./crossing { CrossingTracker }
import ./detector { Cue, Detector, should_fire }
import ./pack { Sample }
import ./spread { SpreadTracker }
import ./trigger { Condition, Trigger }

pub type TogetherWatcher {
  tracker: Tracker,
  detector: Detector,
  pub readonly seen: ProofOnly<List<Sample>> = proof_only([]),
}

pub fn TogetherWatcher.new(trigger: Trigger) -> TogetherWatcher {
  claim result.follows(trigger) and result.seen.size == 0

  TogetherWatcher { tracker: Tracker.new(trigger.condition), detector: Detector.new(trigger.kind) }
}

// Takes the next sample, and returns whether the trigger fires there. This and `Tracker.observe`
// are inline, since on a few channels the calls would be much of the cost.
pub inline fn TogetherWatcher.observe(edit self, trigger: Trigger, sample: Sample) -> Bool {
  proved require @follows(trigger)
  claim @seen == old @seen + [sample] and @follows(trigger)
  claim result == fires_together(trigger, old @seen, sample)

  cue = @tracker.observe(trigger.condition, @seen, sample)
  @seen = proof_only(@seen + [sample])
  @detector.observe(trigger.kind, cue)
}

type Tracker = crossing(CrossingTracker) | spread(SpreadTracker)

fn Tracker.new(condition: Condition) -> Tracker {
  match condition.comparison {
    :over | :under => :crossing(CrossingTracker.new())
    :spread => :spread(SpreadTracker.new())
  }
}

inline fn Tracker.observe(
  edit self,
  condition: Condition,
  earlier: ProofOnly<List<Sample>>,
  sample: Sample,
) -> Cue {
  proved require @remembers(condition, earlier)
  claim result == together_cue(condition, earlier, sample)
  claim @remembers(condition, earlier + [sample])

  match edit self {
    :crossing(tracker) => tracker.observe(condition, sample)
    :spread(tracker) => tracker.observe(condition, sample)
  }
}

// Whether this is the condition's tracker, and holds what it should after the run.
spec fn Tracker.remembers(self, condition: Condition, run: [Sample]) -> Bool {
  match (self, condition.comparison) {
    (:crossing(tracker), :over | :under) =>
      tracker.remembers(condition) and tracker.memory == crossing.memory_after(condition, run)
    (:spread(tracker), :spread) =>
      tracker.remembers(condition) and tracker.memory == spread.memory_after(condition, run)
    else => false
  }
}

// The cue that a sample is meant to give, after the `earlier` ones.
pub spec fn together_cue(condition: Condition, earlier: [Sample], sample: Sample) -> Cue {
  match condition.comparison {
    :over | :under => crossing.memory_after(condition, earlier).cue(condition, sample)
    :spread => spread.memory_after(condition, earlier).cue(condition, sample)
  }
}

pub spec fn together_cues(condition: Condition, samples: [Sample]) -> [Cue] {
  claim result.size == samples.size

  last = samples.last() else return []
  earlier = samples[..samples.size - 1]
  together_cues(condition, earlier) + [together_cue(condition, earlier, last)]
}

pub spec fn fires_together(trigger: Trigger, earlier: [Sample], sample: Sample) -> Bool {
  should_fire(
    trigger.kind,
    together_cues(trigger.condition, earlier),
    together_cue(trigger.condition, earlier, sample),
  )
}

// Whether the detector has been given just this trigger's cues for the samples so far.
pub spec fn TogetherWatcher.follows(self, trigger: Trigger) -> Bool {
  @tracker.remembers(trigger.condition, @seen)
    and @detector.kind == trigger.kind
    and @detector.seen == together_cues(trigger.condition, @seen)
}
