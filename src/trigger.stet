// Decides at which samples a trigger fires.
import ./pack { Channels, Quantity, Reading, Sample, SampleCount }

// What a condition looks for in its channels: a reading over the level, a reading under it, or a
// difference between two readings that's over it.
pub type Comparison = over | under | spread

// A condition turns true past `level`, and stays true until it's no longer past `rearm`. The room
// between the two keeps noise around the level from firing a trigger again and again.
pub data Condition { comparison: Comparison, channels: Channels, level: Reading, rearm: Reading }

// Where a sample stands in relation to a condition.
pub type Zone = tripped | between | clear

pub fn Condition.zone(self, sample: Sample) -> Zone {
  if @is_past(@level, sample) {
    :tripped
  } else if @is_past(@rearm, sample) {
    :between
  } else {
    :clear
  }
}

fn Condition.is_past(self, level: Reading, sample: Sample) -> Bool {
  var lowest = sample.readings[@channels[0]], highest = lowest
  for channel in @channels {
    lowest = min(lowest, sample.readings[channel])
    highest = max(highest, sample.readings[channel])
  }

  spread: Quantity = highest - lowest
  match @comparison {
    :over => highest > level
    :under => lowest < level
    :spread => spread > level
  }
}

// A `level` trigger fires even if its condition is true from the first sample that it sees. An
// `edge` has to see the condition turn true. A `pulse` fires when the condition clears again, if it
// lasted no longer than that many samples.
pub type Kind = level | edge | pulse(max_length: SampleCount)

pub data Trigger { kind: Kind, condition: Condition }

// In a pulse, `samples_left` is how much longer the condition may last and still count as brief.
type Phase = starting | armed | in_pulse(samples_left: SampleCount) | waiting_to_rearm

// Follows a condition from sample to sample.
pub type Detector { kind: Kind, phase: Phase = :starting }

pub fn Detector.new(kind: Kind) -> Detector { Detector { kind } }

// Takes the next sample's zone, and returns whether the trigger fires at that sample.
pub fn Detector.observe(edit self, zone: Zone) -> Bool {
  if zone is :clear { return replace(edit @phase, :armed) is :in_pulse(_) }

  // Until the level is passed, the condition hasn't turned true.
  if zone is :between and @phase is :starting | :armed {
    @phase = :armed
    return false
  }

  fires = match @phase {
    :starting => @kind is :level
    :armed => @kind is not :pulse(_)
    :in_pulse(_) | :waiting_to_rearm => false
  }

  @phase = match (@phase, @kind) {
    (:armed, :pulse(left)) | (:in_pulse(left), _) if left > 0 => :in_pulse(left - 1)
    else => :waiting_to_rearm
  }

  fires
}
