// Decides at which samples a trigger fires, from where its events start and stop.
import ./pack { SampleCount }
import ./trigger { Kind, Zone }

// What a Detector is to do at a sample.
pub type Cue =
  | start    // Start an event, unless one is under way.
  | restart  // Start an event, in place of any that's under way.
  | hold     // Neither start nor stop one.
  | stop     // End any event that's under way.

// The cue from a zone that's taken by itself. The zone is none if failed sensors hide it.
pub fn cue_for(zone: Zone?) -> Cue {
  match zone {
    some(:tripped) => :start
    some(:between) | none => :hold
    some(:clear) => :stop
  }
}

// In a pulse, `samples_left` is how much longer the condition may last and still count as brief.
type Phase = starting | armed | in_pulse(samples_left: SampleCount) | waiting_to_rearm

// Follows a condition from sample to sample. It's given its kind each time, since `each` has a
// detector for every channel, and is slower if they all store it.
pub type Detector {
  pub readonly kind: ProofOnly<Kind>,
  phase: Phase = :starting,
  pub readonly seen: ProofOnly<List<Cue>> = proof_only([]),
}
  claim (@phase is :starting) == (@seen.size == 0)
  claim (@phase is :starting | :armed) == (time_true(@seen) == 0)
  claim (@phase is :in_pulse(_)) == is_brief_so_far(@kind, @seen)
  claim if @phase is :in_pulse(left) and @kind is :pulse(max_length) {
    left == max_length - time_true(@seen)
  }

pub fn Detector.new(kind: Kind) -> Detector {
  claim result.kind == kind and result.seen.size == 0

  Detector { kind: proof_only(kind) }
}

// Takes the next sample's cue, and returns whether the trigger fires at that sample.
pub fn Detector.observe(edit self, kind: Kind, cue: Cue) -> Bool {
  proved require kind == @kind
  claim result == should_fire(@kind, old @seen, cue)
  claim @seen == old @seen + [cue] and @kind == old @kind

  @seen = proof_only(@seen + [cue])
  if cue is :stop { return replace(edit @phase, :armed) is :in_pulse(_) }
  if cue is :restart and @phase is not :starting { @phase = :armed }

  // Until the level is passed, the condition hasn't turned true.
  if cue is :hold and @phase is :starting | :armed {
    @phase = :armed
    return false
  }

  fires = match @phase {
    :starting => kind is :level
    :armed => kind is not :pulse(_)
    :in_pulse(_) | :waiting_to_rearm => false
  }

  @phase = match (@phase, kind) {
    (:armed, :pulse(left)) | (:in_pulse(left), _) if left > 0 => :in_pulse(left - 1)
    else => :waiting_to_rearm
  }

  fires
}

// For how many samples the condition has been true, at the end of `cues`.
pub spec fn time_true(cues: [Cue]) -> Int {
  claim 0 <= result <= cues.size
  claim if result > 0 { cues[cues.size - result] is :start | :restart }
  claim every at in cues.size - result..cues.size { cues[at] is not :stop }

  last = cues.last() else return 0
  if last is :restart { return 1 }
  so_far = time_true(cues[..cues.size - 1])
  if last is :start or (last is :hold and so_far > 0) { so_far + 1 } else { 0 }
}

// Whether `cues` ends in a pulse whose start was seen, and that isn't too long yet.
pub spec fn is_brief_so_far(kind: Kind, cues: [Cue]) -> Bool {
  length = time_true(cues)
  kind is :pulse(max_length) and 0 < length <= max_length and length < cues.size
}

// Whether a trigger that has seen `earlier` is meant to fire at a sample with this cue.
pub spec fn should_fire(kind: Kind, earlier: [Cue], cue: Cue) -> Bool {
  turns_true = cue is :restart or (cue is :start and time_true(earlier) == 0)
  match kind {
    :level => turns_true
    :edge => turns_true and earlier.size > 0
    :pulse(_) => cue is :stop and is_brief_so_far(kind, earlier)
  }
}

// A condition that stays true fires only once: to fire again, its event has to stop and another
// start, or a new event has to start in its place.
pub proof fn fires_once_for_each_event(kind: Kind, cues: [Cue], first: Int, second: Int) {
  require 0 <= first < second < cues.size
  require should_fire(kind, cues[..first], cues[first])
  require should_fire(kind, cues[..second], cues[second])
  claim any at in first + 1..=second { cues[at] is :stop | :restart }
  claim any at in first + 1..=second { cues[at] is :start | :restart }

  if kind is not :pulse(_) { stays_true_until_clear(cues[..second], first) }
}

proof fn stays_true_until_clear(cues: [Cue], start: Int) {
  require 0 <= start < cues.size and cues[start] is :start | :restart
  claim time_true(cues) > 0 or any at in start + 1..cues.size { cues[at] is :stop }

  if start < cues.size - 1 { stays_true_until_clear(cues[..cues.size - 1], start) }
}

// Whatever came before, a stop rearms a trigger for the next event.
pub proof fn rearms_when_clear(kind: Kind, earlier: [Cue]) {
  claim match kind {
    :level | :edge => should_fire(kind, earlier + [:stop], :start)
    :pulse(max_length) => max_length == 0 or should_fire(kind, earlier + [:stop, :start], :stop)
  }
}
