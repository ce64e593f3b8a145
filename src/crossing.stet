// Keeps track of a list's events as its sensors fail, where an event is any of its channels
// crossing the level. That's every trigger without `each` but a spread.
//
// When the channel that's past the level fails, the rest look clear. Rearming for it would fire
// again as soon as it came back, and waiting for it would silence the rest. So the list rearms, but
// that channel stays in its event until it's read back at `rearm`.
import ./detector { Cue }
import ./pack { Sample }
import ./trigger { Bounds, Condition, Zone, zone_by_channel }

// Whether a channel has been read past the level in the latest event, and back at `rearm` since.
// Only one that has recovered can end a dip.
type DipStage = not_tripped | tripped | recovered

pub type CrossingTracker {
  shows_event: Bool = false,  // The last sample that could be judged showed an event.
  awaits_end: Bool = false,  // The latest event hasn't been seen to end, which is what fires a dip.

  // Each list has an item for each channel, or is empty while there's nothing to remember.
  needs_rearm: List<Bool> = [],  // Whether it's still in an event, which needn't be the latest.
  dip_stages: List<DipStage> = [],
  pub readonly memory: ProofOnly<Memory> = proof_only(Memory {}),
}

pub fn CrossingTracker.new() -> CrossingTracker {
  claim result.memory == Memory {} and every condition: Condition { result.remembers(condition) }

  CrossingTracker {}
}

// Takes the next sample, and returns what it means for the list's event.
pub fn CrossingTracker.observe(edit self, condition: Condition, sample: Sample) -> Cue {
  proved require condition.comparison is not :spread and @remembers(condition)
  claim result == (old @memory).cue(condition, sample)
  claim @memory == (old @memory).after(condition, sample) and @remembers(condition)

  spec before = @memory
  spec channels = condition.channels
  proof zone_by_channel(condition, sample)
  @memory = proof_only(@memory.after(condition, sample))
  var begins = false
  if not @shows_event {
    // Nearly every sample ends here, and finding its extremes costs less than `follow` would.
    zone = condition.zone(sample) else return :hold
    is_back = zone is not :clear and @is_back(condition, sample)
    begins = zone is :tripped and not is_back
    @shows_event = begins or is_back
    if begins { @begin(condition.channels.size) }
    if @dip_stages.is_empty() { return :hold }
  }

  prove begins == before.begins(condition, sample)
  prove @shows_event == (before.shows_event or @memory.shows_event)
  is_clear = @follow(condition, sample)
  prove is_clear == (condition.zone_meant(sample.listed(channels)) is some(:clear))
  prove every at, channel in channels { @needs_rearm[at] == @memory.needing_rearm.has(channel) }
  prove every at, channel in channels { @dip_stages[at] == @memory.dip_stage_of(channel) }
  if not is_clear {
    return if begins { :restart } else { :hold }
  }

  prove @dip_stages.has(:recovered) == (@memory.recovered.size > 0)
  prove @needs_rearm.has(true) == (@memory.needing_rearm.size > 0)
  ends = @awaits_end and @dip_stages.has(:recovered)
  @shows_event = false
  if ends { @awaits_end = false }
  if not @awaits_end and not @needs_rearm.has(true) {
    @needs_rearm.clear()
    @dip_stages.clear()
  }

  if ends { :stop } else { :hold }
}

fn CrossingTracker.begin(edit self, channel_count: Size) {
  @awaits_end = true
  @needs_rearm.grow_to(channel_count, false)
  @dip_stages.clear()
  @dip_stages.grow_to(channel_count, :not_tripped)
}

// Brings each channel that has a reading up to date, and returns whether the sample is clear. Doing
// both in one pass keeps a long event as cheap as it can be.
fn CrossingTracker.follow(edit self, condition: Condition, sample: Sample) -> Bool {
  require @needs_rearm.size == condition.channels.size
    and @dip_stages.size == condition.channels.size
  proved require condition.comparison is not :spread
  claim result == (condition.zone_meant(sample.listed(condition.channels)) is some(:clear))
  claim identical(self, CrossingTracker {
    ..old self,
    needs_rearm: @needs_rearm,
    dip_stages: @dip_stages,
  })

  claim @needs_rearm.size == condition.channels.size and @dip_stages.size == condition.channels.size
  claim every at, channel in condition.channels {
    @has_followed(old self, at, condition.zone_alone(sample, channel))
  }

  proof zone_by_channel(condition, sample)
  bounds = Bounds.new(condition)
  var is_any_clear = false, is_any_short = false
  for at, channel in condition.channels {
    invariant is_any_clear
      == any done in condition.channels[..at] { condition.zone_alone(sample, done) is some(:clear) }
    invariant is_any_short == any done in condition.channels[..at] {
      condition.zone_alone(sample, done) is some(:tripped | :between)
    }

    invariant every i, each in condition.channels {
      @has_followed(old self, i, if i < at { condition.zone_alone(sample, each) } else { none })
    }

    reading = sample.readings[channel].reading() else continue
    zone = bounds.zone(reading)
    if zone is :clear {
      is_any_clear = true
      @needs_rearm[at] = false
      if @dip_stages[at] is :tripped { @dip_stages[at] = :recovered }
    } else {
      is_any_short = true
      @needs_rearm[at] = @shows_event
      if zone is :tripped or @dip_stages[at] is :recovered { @dip_stages[at] = :tripped }
    }
  }

  is_any_clear and not is_any_short
}

spec fn CrossingTracker.has_followed(self, before: CrossingTracker, at: Int, zone: Zone?) -> Bool {
  (some(needed_rearm), some(stage)) =
    (before.needs_rearm.get(at), before.dip_stages.get(at)) else return false
  (some(needs_rearm), some(now)) = (@needs_rearm.get(at), @dip_stages.get(at)) else return false
  match zone {
    none => needs_rearm == needed_rearm and now == stage
    some(:clear) => not needs_rearm
      and now == if stage is :not_tripped { stage } else { :recovered }
    some(:tripped) => needs_rearm == @shows_event and now is :tripped
    some(_) => needs_rearm == @shows_event
      and now == if stage is :not_tripped { stage } else { :tripped }
  }
}

// Whether a channel that's still in an event is read short of `rearm`.
fn CrossingTracker.is_back(self, condition: Condition, sample: Sample) -> Bool {
  proved require condition.comparison is not :spread
    and @needs_rearm.size <= condition.channels.size
  claim result == any at, needs_rearm in @needs_rearm {
    needs_rearm
      and condition.zone_alone(sample, condition.channels[at]) is some(:tripped | :between)
  }

  bounds = Bounds.new(condition)
  for at, needs_rearm in @needs_rearm {
    if not needs_rearm { continue }
    reading = sample.readings[condition.channels[at]].reading() else continue
    if bounds.zone(reading) is not :clear { return true }
  }

  false
}

// The rules that a CrossingTracker keeps to, which README.md gives in words. The lists hold
// channels.
pub spec data Memory {
  shows_event: Bool = false,
  awaits_end: Bool = false,
  needing_rearm: [Size] = [],
  tripped: [Size] = [],    // Those that have been read past the level since the latest event began.
  recovered: [Size] = [],  // Those of them that were last read back at `rearm`.
}

pub spec fn CrossingTracker.remembers(self, condition: Condition) -> Bool {
  channels = condition.channels
  Memory { shows_event, awaits_end, needing_rearm, .. } = @memory
  @shows_event == shows_event
    and @awaits_end == awaits_end
    and if @dip_stages.size == 0 {
      @needs_rearm.size == 0 and not shows_event and not awaits_end and needing_rearm.size == 0
    } else {
      @needs_rearm == channels.map(channel => needing_rearm.has(channel))
        and @dip_stages == channels.map(channel => @memory.dip_stage_of(channel))
    }
}

spec fn Memory.dip_stage_of(self, channel: Size) -> DipStage {
  if not @tripped.has(channel) {
    :not_tripped
  } else if @recovered.has(channel) {
    :recovered
  } else {
    :tripped
  }
}

pub spec fn memory_after(condition: Condition, run: [Sample]) -> Memory {
  last = run.last() else return Memory {}
  memory_after(condition, run[..run.size - 1]).after(condition, last)
}

pub spec fn Memory.after(self, condition: Condition, sample: Sample) -> Memory {
  channels = condition.channels
  zone = condition.zone_meant(sample.listed(channels)) else return self
  recovered = channels.filter(channel => @is_recovered_after(condition, sample, channel))
  Memory {
    shows_event: @begins(condition, sample) or @goes_on(condition, sample),
    awaits_end: @begins(condition, sample)
      or (@awaits_end and not (zone is :clear and recovered.size > 0)),
    needing_rearm: channels.filter(channel => @needs_rearm_after(condition, sample, channel)),
    tripped: channels.filter(channel => @is_tripped_after(condition, sample, channel)),
    recovered,
  }
}

pub spec fn Memory.cue(self, condition: Condition, sample: Sample) -> Cue {
  if @begins(condition, sample) { return :restart }
  if @awaits_end and not @after(condition, sample).awaits_end { :stop } else { :hold }
}

pub spec fn Memory.begins(self, condition: Condition, sample: Sample) -> Bool {
  condition.zone_meant(sample.listed(condition.channels)) is some(:tripped)
    and not @goes_on(condition, sample)
}

pub spec fn Memory.goes_on(self, condition: Condition, sample: Sample) -> Bool {
  any channel in condition.channels {
    condition.zone_alone(sample, channel) is some(:tripped | :between)
      and (@shows_event or @needing_rearm.has(channel))
  }
}

pub spec fn Memory.needs_rearm_after(
  self,
  condition: Condition,
  sample: Sample,
  channel: Size,
) -> Bool {
  zone = condition.zone_alone(sample, channel) else return @needing_rearm.has(channel)
  zone is not :clear and (@begins(condition, sample) or @goes_on(condition, sample))
}

pub spec fn Memory.is_tripped_after(
  self,
  condition: Condition,
  sample: Sample,
  channel: Size,
) -> Bool {
  condition.zone_alone(sample, channel) is some(:tripped)
    or (@tripped.has(channel) and not @begins(condition, sample))
}

pub spec fn Memory.is_recovered_after(
  self,
  condition: Condition,
  sample: Sample,
  channel: Size,
) -> Bool {
  if @begins(condition, sample) or not @tripped.has(channel) { return false }
  zone = condition.zone_alone(sample, channel) else return @recovered.has(channel)
  zone is :clear
}
