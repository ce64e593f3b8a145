// Keeps track of an event whose sensors may fail, for channels that are held to a level together.
//
// When the channel that's past the level fails, the rest look clear. Rearming for it would fire
// again as soon as it came back, and waiting for it would silence the rest. So the list rearms, but
// that channel stays in its event until it's read back at `rearm`.
import ./pack { Sample }
import ./trigger { Bounds, Condition, Zone, zone_by_channel }

// A channel's part in the latest event: whether it was read past the level, and back since then.
type Part = none_yet | down | recovered

pub type Event {
  is_on: Bool = false,    // The last sample that could be judged showed an event.
  is_open: Bool = false,  // The latest event hasn't been seen to end, which is what fires a dip.

  // Each list has an item for each channel, or is empty while there's nothing to remember.
  is_member: List<Bool> = [],  // Whether it's still in an event, which needn't be the latest.
  parts: List<Part> = [],
  pub readonly memory: ProofOnly<Memory> = proof_only(Memory {}),
}

pub fn Event.new() -> Event {
  claim result.memory == Memory {} and every condition: Condition { result.remembers(condition) }

  Event {}
}

// Takes the next sample, and returns the zone that it counts as.
pub fn Event.observe(edit self, condition: Condition, sample: Sample) -> Zone {
  proved require condition.comparison is not :spread and @remembers(condition)
  claim result == (old @memory).zone(condition, sample)
  claim @memory == (old @memory).after(condition, sample) and @remembers(condition)

  spec before = @memory
  spec channels = condition.channels
  proof zone_by_channel(condition, sample)
  @memory = proof_only(@memory.after(condition, sample))
  var begins = false
  if not @is_on {
    zone = condition.zone(sample) else return :between
    is_back = zone is not :clear and @is_back(condition, sample)
    begins = zone is :tripped and not is_back
    @is_on = begins or is_back
    if begins { @begin(condition.channels.size) }
    if @parts.is_empty() { return :between }
  }

  prove begins == before.begins(condition, sample)
  prove @is_on == (before.is_on or @memory.is_on)
  is_clear = @follow(condition, sample)
  prove is_clear == (condition.zone_meant(sample.listed(channels)) is some(:clear))
  prove every at, channel in channels { @is_member[at] == @memory.members.has(channel) }
  prove every at, channel in channels { @parts[at] == @memory.part_of(channel) }
  if not is_clear {
    return if begins { :tripped_anew } else { :between }
  }

  prove @parts.has(:recovered) == (@memory.recovered.size > 0)
  prove @is_member.has(true) == (@memory.members.size > 0)
  ends = @is_open and @parts.has(:recovered)
  @is_on = false
  if ends { @is_open = false }
  if not @is_open and not @is_member.has(true) {
    @is_member.clear()
    @parts.clear()
  }

  if ends { :clear } else { :between }
}

fn Event.begin(edit self, channel_count: Size) {
  @is_open = true
  @is_member.grow_to(channel_count, false)
  @parts.clear()
  @parts.grow_to(channel_count, :none_yet)
}

// Brings each channel that has a reading up to date, and returns whether the sample is clear. Doing
// both in one pass keeps a long event as cheap as it can be.
fn Event.follow(edit self, condition: Condition, sample: Sample) -> Bool {
  require @is_member.size == condition.channels.size and @parts.size == condition.channels.size
  proved require condition.comparison is not :spread
  claim result == (condition.zone_meant(sample.listed(condition.channels)) is some(:clear))
  claim identical(self, Event { ..old self, is_member: @is_member, parts: @parts })
  claim @is_member.size == condition.channels.size and @parts.size == condition.channels.size
  claim every at, channel in condition.channels {
    @has_followed(old self, at, condition.zone_alone(sample, channel))
  }

  proof zone_by_channel(condition, sample)
  bounds = Bounds.new(condition)
  var is_any_clear = false, is_any_short = false
  for at, channel in condition.channels {
    invariant is_any_clear
      == any done in condition.channels[..at] { condition.zone_alone(sample, done) is some(:clear) }
    invariant is_any_short == any done in condition.channels[..at] {
      condition.zone_alone(sample, done) is some(:tripped | :between)
    }

    invariant every i, each in condition.channels {
      @has_followed(old self, i, if i < at { condition.zone_alone(sample, each) } else { none })
    }

    slot = sample.readings[channel]
    if slot.reading() is none { continue }
    zone = bounds.zone(slot)
    if zone is :clear {
      is_any_clear = true
      @is_member[at] = false
      if @parts[at] is :down { @parts[at] = :recovered }
    } else {
      is_any_short = true
      @is_member[at] = @is_on
      if zone is :tripped or @parts[at] is :recovered { @parts[at] = :down }
    }
  }

  is_any_clear and not is_any_short
}

spec fn Event.has_followed(self, before: Event, at: Int, zone: Zone?) -> Bool {
  (some(was_member), some(part)) =
    (before.is_member.get(at), before.parts.get(at)) else return false
  (some(is_member), some(now)) = (@is_member.get(at), @parts.get(at)) else return false
  match zone {
    none => is_member == was_member and now == part
    some(:clear) => not is_member and now == if part is :none_yet { part } else { :recovered }
    some(:tripped) => is_member == @is_on and now is :down
    some(_) => is_member == @is_on and now == if part is :none_yet { part } else { :down }
  }
}

// Whether a channel that's still in an event is read short of `rearm`.
fn Event.is_back(self, condition: Condition, sample: Sample) -> Bool {
  proved require condition.comparison is not :spread and @is_member.size <= condition.channels.size
  claim result == any at, is_member in @is_member {
    is_member and condition.zone_alone(sample, condition.channels[at]) is some(:tripped | :between)
  }

  bounds = Bounds.new(condition)
  for at, is_member in @is_member {
    if not is_member { continue }
    slot = sample.readings[condition.channels[at]]
    if slot.reading() is not none and bounds.zone(slot) is not :clear { return true }
  }

  false
}

// The rules that an Event keeps to, which README.md gives in words. The lists hold channels.
pub spec data Memory {
  is_on: Bool = false,
  is_open: Bool = false,
  members: [Size] = [],
  tripped: [Size] = [],    // Those that have been read past the level since the latest event began.
  recovered: [Size] = [],  // Those of them that were last read back at `rearm`.
}

pub spec fn Event.remembers(self, condition: Condition) -> Bool {
  channels = condition.channels
  Memory { is_on, is_open, members, .. } = @memory
  @is_on == is_on
    and @is_open == is_open
    and if @parts.size == 0 {
      @is_member.size == 0 and not is_on and not is_open and members.size == 0
    } else {
      @is_member == channels.map(channel => members.has(channel))
        and @parts == channels.map(channel => @memory.part_of(channel))
    }
}

spec fn Memory.part_of(self, channel: Size) -> Part {
  if not @tripped.has(channel) {
    :none_yet
  } else if @recovered.has(channel) {
    :recovered
  } else {
    :down
  }
}

pub spec fn memory_after(condition: Condition, run: [Sample]) -> Memory {
  last = run.last() else return Memory {}
  memory_after(condition, run[..run.size - 1]).after(condition, last)
}

pub spec fn Memory.after(self, condition: Condition, sample: Sample) -> Memory {
  channels = condition.channels
  zone = condition.zone_meant(sample.listed(channels)) else return self
  recovered = channels.filter(channel => @is_recovered_after(condition, sample, channel))
  Memory {
    is_on: @begins(condition, sample) or @goes_on(condition, sample),
    is_open: @begins(condition, sample)
      or (@is_open and not (zone is :clear and recovered.size > 0)),
    members: channels.filter(channel => @is_member_after(condition, sample, channel)),
    tripped: channels.filter(channel => @is_tripped_after(condition, sample, channel)),
    recovered,
  }
}

pub spec fn Memory.zone(self, condition: Condition, sample: Sample) -> Zone {
  if @begins(condition, sample) { return :tripped_anew }
  if @is_open and not @after(condition, sample).is_open { :clear } else { :between }
}

pub spec fn Memory.begins(self, condition: Condition, sample: Sample) -> Bool {
  condition.zone_meant(sample.listed(condition.channels)) is some(:tripped)
    and not @goes_on(condition, sample)
}

pub spec fn Memory.goes_on(self, condition: Condition, sample: Sample) -> Bool {
  any channel in condition.channels {
    condition.zone_alone(sample, channel) is some(:tripped | :between)
      and (@is_on or @members.has(channel))
  }
}

pub spec fn Memory.is_member_after(
  self,
  condition: Condition,
  sample: Sample,
  channel: Size,
) -> Bool {
  zone = condition.zone_alone(sample, channel) else return @members.has(channel)
  zone is not :clear and (@begins(condition, sample) or @goes_on(condition, sample))
}

pub spec fn Memory.is_tripped_after(
  self,
  condition: Condition,
  sample: Sample,
  channel: Size,
) -> Bool {
  condition.zone_alone(sample, channel) is some(:tripped)
    or (@tripped.has(channel) and not @begins(condition, sample))
}

pub spec fn Memory.is_recovered_after(
  self,
  condition: Condition,
  sample: Sample,
  channel: Size,
) -> Bool {
  if @begins(condition, sample) or not @tripped.has(channel) { return false }
  zone = condition.zone_alone(sample, channel) else return @recovered.has(channel)
  zone is :clear
}
