// Keeps track of an event whose sensors may fail, for channels that are held to a level together.
//
// When the channel that's past the level fails, the rest look clear. Rearming for it would fire
// again as soon as it came back, and waiting for it would silence the rest. So the list rearms, but
// that channel stays in its event until it's read back at `rearm`.
import ./pack { Sample }
import ./trigger { Condition, Zone }

pub type Event {
  is_on: Bool = false,         // Whether the last sample that could be judged showed an event.
  is_member: List<Bool> = [],  // For each channel, or empty while none is in an event.
  pub readonly memory: ProofOnly<Memory> = proof_only(Memory {}),
}

pub fn Event.new() -> Event {
  claim result.memory == Memory {} and every condition: Condition { result.remembers(condition) }

  Event {}
}

// Takes the next sample, and returns the zone that it counts as.
pub fn Event.observe(edit self, condition: Condition, sample: Sample) -> Zone {
  proved require condition.comparison is not :spread and @remembers(condition)
  claim result == (old @memory).zone(condition, sample)
  claim @memory == (old @memory).after(condition, sample) and @remembers(condition)

  @memory = proof_only(@memory.after(condition, sample))
  zone = condition.zone(sample) else return :between
  if @is_member.is_empty() and zone is not :tripped { return :between }

  goes_on = zone is not :clear and (@is_on or @is_back(condition, sample))
  begins = zone is :tripped and not goes_on
  @is_on = begins or goes_on
  @is_member.grow_to(condition.channels.size, false)
  var has_recovered = false
  for at, channel in condition.channels {
    reading = sample.readings[channel].reading() else continue
    has_recovered |= @is_member[at]
    @is_member[at] = @is_on and condition.zone_of_reading(reading) is not :clear
  }

  if not @is_on and not @is_member.has(true) { @is_member.clear() }
  if begins { :tripped_anew } else if zone is :clear and has_recovered { :clear } else { :between }
}

// Whether a channel that's still in an event is read short of `rearm`.
fn Event.is_back(self, condition: Condition, sample: Sample) -> Bool {
  for at, is_member in @is_member {
    if is_member
        and sample.readings[condition.channels[at]].reading() is some(reading)
        and condition.zone_of_reading(reading) is not :clear {
      return true
    }
  }

  false
}

// The rules that an Event keeps to, which README.md gives in words. `members` are the channels that
// are in an event.
pub spec data Memory { is_on: Bool = false, members: [Size] = [] }

pub spec fn Event.remembers(self, condition: Condition) -> Bool {
  @is_on == @memory.is_on
    and if @is_member.size == 0 {
      not @is_on and @memory.members.size == 0
    } else {
      @is_member == condition.channels.map(channel => @memory.members.has(channel))
    }
}

pub spec fn memory_after(condition: Condition, run: [Sample]) -> Memory {
  last = run.last() else return Memory {}
  memory_after(condition, run[..run.size - 1]).after(condition, last)
}

pub spec fn Memory.after(self, condition: Condition, sample: Sample) -> Memory {
  zone = condition.zone_meant(sample.listed(condition.channels)) else return self
  is_on = zone is :tripped or @goes_on(condition, sample)
  Memory {
    is_on,
    members: condition.channels.filter(channel => match condition.zone_alone(sample, channel) {
      none => @members.has(channel)
      some(:clear) => false
      some(_) => is_on
    }),
  }
}

pub spec fn Memory.zone(self, condition: Condition, sample: Sample) -> Zone {
  match condition.zone_meant(sample.listed(condition.channels)) {
    some(:clear) if any channel in @members { sample.reading(channel) is not none } => :clear
    some(:tripped) if not @goes_on(condition, sample) => :tripped_anew
    else => :between
  }
}

spec fn Memory.goes_on(self, condition: Condition, sample: Sample) -> Bool {
  any channel in condition.channels {
    condition.zone_alone(sample, channel) is some(:tripped | :between)
      and (@is_on or @members.has(channel))
  }
}
