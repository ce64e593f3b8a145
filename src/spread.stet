// Keeps track of a spread whose sensors may fail.
//
// When the sensors at one end fail, the rest look clear. A spread that shows as they come back may
// be the old one or a new one, and the readings can't always tell which. So this goes by which end
// each channel was at. It never compares two samples' readings, since the whole pack may move.
import ./detector { Cue, cue_for }
import ./pack { Channels, Quantity, Reading, Sample, Slot }
import ./trigger { Condition, Extremes, Zone }

pub type SpreadTracker {
  shows_event: Bool = false,  // The last sample that could be judged showed an event.
  marks: Marks = Marks {},
  slots: List<Slot> = [],  // Room for one sample's readings, so that it isn't allocated each time.
  pub readonly memory: ProofOnly<Memory> = proof_only(Memory {}),
}

// Each list has an item for each channel, or is empty while there's nothing to remember. They're
// separate so that `update` is vectorized, without which a long spread costs a quarter more.
data Marks {
  is_low: List<Bool> = [],
  is_high: List<Bool> = [],
  was_working: List<Bool> = [],  // In the last sample that had enough readings to be judged.
}

pub fn SpreadTracker.new() -> SpreadTracker {
  claim result.memory == Memory {} and every condition: Condition { result.remembers(condition) }

  SpreadTracker {}
}

// Takes the next sample, and returns what it means for the list's event.
pub fn SpreadTracker.observe(edit self, condition: Condition, sample: Sample) -> Cue {
  proved require condition.comparison is :spread and @remembers(condition)
  claim result == (old @memory).cue(condition, sample)
  claim @memory == (old @memory).after(condition, sample) and @remembers(condition)

  spec before = @memory
  spec channels = condition.channels
  proof zone_by_pairs(condition, sample)
  @memory = proof_only(@memory.after(condition, sample))
  if @marks.is_empty() {
    zone = condition.zone(sample) else return :hold
    if zone is not :tripped { return cue_for(zone) }
  }

  survey = @marks.survey(condition.channels, sample, edit @slots)
  zone = condition.zone_of(survey.extremes) else return :hold
  prove condition.zone_meant(sample.listed(channels)) == zone
  prove survey.is_low_out == is_any_out(sample, before.low)
  prove survey.is_high_out == is_any_out(sample, before.high)
  goes_on = zone is not :clear and (@shows_event or @marks.is_back(condition, sample, zone))
  prove goes_on == before.goes_on(condition, sample)
  begins = zone is :tripped and not goes_on
  @shows_event = begins or goes_on
  if @shows_event or survey.is_low_out or survey.is_high_out {
    prove every at, channel in channels {
      if @slots[at].reading() is some(reading) {
        is_any_under(sample, [channel], channels, condition.rearm)
            == (reading.units < survey.extremes.highest.units - condition.rearm.units)
          and is_any_under(sample, channels, [channel], condition.rearm)
            == (reading.units > survey.extremes.lowest.units + condition.rearm.units)
      }
    }

    @marks.update(@slots, survey, condition.rearm, @shows_event)
    prove every at, channel in channels { @marks.is_low[at] == @memory.low.has(channel) }
    prove every at, channel in channels { @marks.is_high[at] == @memory.high.has(channel) }
    prove every at, channel in channels { @marks.was_working[at] == @memory.working.has(channel) }
  } else {
    @marks = Marks {}
  }

  if begins { :restart } else if zone is :clear { :stop } else { :hold }
}

fn Marks.is_empty(self) -> Bool { @was_working.is_empty() }

spec fn Marks.fits(self, size: Int) -> Bool {
  @is_low.size == @is_high.size == @was_working.size and (@is_low.size == 0 or @is_low.size == size)
}

// A sample's extremes, and whether any low or high channel's sensor is out.
data Survey { extremes: Extremes, is_low_out: Bool, is_high_out: Bool }

// The same pass gathers the channels' readings in `slots`, side by side for `update`.
fn Marks.survey(self, channels: Channels, sample: Sample, edit slots: List<Slot>) -> Survey {
  proved require slots.size <= channels.size and @fits(channels.size)
  claim slots.size == channels.size
    and every at, channel in channels { slots[at].reading() == sample.reading(channel) }
  claim result.extremes.describes(sample.listed(channels))
  claim result.is_low_out
    == any at, is_low in @is_low { is_low and sample.reading(channels[at]) is none }
  claim result.is_high_out
    == any at, is_high in @is_high { is_high and sample.reading(channels[at]) is none }

  slots.grow_to(channels.size, Slot(none))
  var extremes = Extremes {}, is_low_out = false, is_high_out = false
  for at, channel in channels {
    invariant extremes.describes(sample.listed(channels)[..at])
    invariant is_low_out
      == any i, is_low in @is_low { i < at and is_low and sample.reading(channels[i]) is none }
    invariant is_high_out
      == any i, is_high in @is_high { i < at and is_high and sample.reading(channels[i]) is none }

    slot = sample.readings[channel]
    slots[at] = slot
    extremes.add(slot.reading())
    if slot.reading() is none and not @is_empty() {
      is_low_out |= @is_low[at]
      is_high_out |= @is_high[at]
    }
  }

  Survey { extremes, is_low_out, is_high_out }
}

// Whether it's only returning sensors that take the spread into this zone, with a low channel still
// under a high one.
fn Marks.is_back(self, condition: Condition, sample: Sample, zone: Zone) -> Bool {
  proved require @fits(condition.channels.size)

  Condition { channels, level, rearm, .. } = condition
  passed = if zone is :tripped { level } else { rearm }
  has_gap(sample, channels, @is_low, @is_high, rearm)
    and not has_gap(sample, channels, @was_working, @was_working, passed)
}

// Whether a channel that's a lower one reads more than `width` under one that's an upper one.
fn has_gap(
  sample: Sample,
  channels: Channels,
  is_lower: [Bool],
  is_upper: [Bool],
  width: Reading,
) -> Bool {
  proved require is_upper.size == is_lower.size <= channels.size
  claim result == any under in 0..is_lower.size {
    any over in 0..is_lower.size {
      is_lower[under]
        and is_upper[over]
        and is_under(sample, channels[under], channels[over], width)
    }
  }

  var lower = Extremes {}, upper = Extremes {}
  for at in 0..is_lower.size {
    invariant lower.describes(picked(sample, channels, is_lower)[..at])
    invariant upper.describes(picked(sample, channels, is_upper)[..at])

    reading = sample.readings[channels[at]].reading()
    if is_lower[at] { lower.add(reading) }
    if is_upper[at] { upper.add(reading) }
  }

  gap: Quantity = upper.highest - lower.lowest
  lower.count > 0 and upper.count > 0 and gap > width
}

spec fn picked(sample: Sample, channels: [Size], is_picked: [Bool]) -> [Reading?] {
  range_list(0, min(channels.size, is_picked.size))
    .map(at => if is_picked[at] { sample.reading(channels[at]) } else { none })
}

// `&` and `|` keep the loop free of branches.
simd fn Marks.update(edit self, slots: [Slot], survey: Survey, rearm: Reading, shows_event: Bool) {
  proved require @fits(slots.size)
  claim @is_low.size == slots.size
    and @is_high.size == slots.size
    and @was_working.size == slots.size
  claim every at, slot in slots {
    was_low = (old @is_low).get(at) else false
    was_high = (old @is_high).get(at) else false
    @was_working[at] == (slot.reading() is not none) and match slot.reading() {
      some(reading) => @is_low[at]
          == ((shows_event and reading.units < survey.extremes.highest.units - rearm.units)
            or (was_low and survey.is_high_out))
        and @is_high[at]
          == ((shows_event and reading.units > survey.extremes.lowest.units + rearm.units)
            or (was_high and survey.is_low_out))
      none => @is_low[at] == was_low and @is_high[at] == was_high
    }
  }

  Survey { extremes, is_low_out, is_high_out } = survey
  low_under: Quantity = extremes.highest - rearm
  high_over: Quantity = extremes.lowest + rearm
  @is_low.grow_to(slots.size, false)
  @is_high.grow_to(slots.size, false)
  @was_working.grow_to(slots.size, false)
  for at, slot in slots {
    var is_low = @is_low[at], is_high = @is_high[at], is_working = false
    if slot.reading() is some(reading) {
      is_low = (shows_event & (reading < low_under)) | (is_low & is_high_out)
      is_high = (shows_event & (reading > high_over)) | (is_high & is_low_out)
      is_working = true
    }

    @is_low[at] = is_low
    @is_high[at] = is_high
    @was_working[at] = is_working
  }
}

// The rule that a SpreadTracker keeps to, which README.md gives in words. The lists hold channels.
pub spec data Memory {
  shows_event: Bool = false,
  low: [Size] = [],
  high: [Size] = [],
  working: [Size] = [],
}

pub spec fn SpreadTracker.remembers(self, condition: Condition) -> Bool {
  channels = condition.channels
  Memory { shows_event, low, high, working } = @memory
  @shows_event == shows_event
    and @slots.size <= channels.size
    and (every channel in low + high + working { channels.has(channel) })
    and if @marks.was_working.size == 0 {
      @marks == Marks {} and not shows_event and low.size == 0 and high.size == 0
    } else {
      @marks.is_low == channels.map(channel => low.has(channel))
        and @marks.is_high == channels.map(channel => high.has(channel))
        and @marks.was_working == channels.map(channel => working.has(channel))
    }
}

pub spec fn memory_after(condition: Condition, run: [Sample]) -> Memory {
  last = run.last() else return Memory {}
  memory_after(condition, run[..run.size - 1]).after(condition, last)
}

pub spec fn Memory.after(self, condition: Condition, sample: Sample) -> Memory {
  channels = condition.channels
  if condition.zone_meant(sample.listed(channels)) is none { return self }
  Memory {
    shows_event: @shows_event_after(condition, sample),
    low: channels.filter(channel => @is_low_after(condition, sample, channel)),
    high: channels.filter(channel => @is_high_after(condition, sample, channel)),
    working: channels.filter(channel => sample.reading(channel) is not none),
  }
}

pub spec fn Memory.shows_event_after(self, condition: Condition, sample: Sample) -> Bool {
  condition.zone_meant(sample.listed(condition.channels)) is some(:tripped)
    or @goes_on(condition, sample)
}

pub spec fn Memory.is_low_after(self, condition: Condition, sample: Sample, channel: Size) -> Bool {
  (@shows_event_after(condition, sample)
      and is_any_under(sample, [channel], condition.channels, condition.rearm))
    or (@low.has(channel) and (sample.reading(channel) is none or is_any_out(sample, @high)))
}

pub spec fn Memory.is_high_after(
  self,
  condition: Condition,
  sample: Sample,
  channel: Size,
) -> Bool {
  (@shows_event_after(condition, sample)
      and is_any_under(sample, condition.channels, [channel], condition.rearm))
    or (@high.has(channel) and (sample.reading(channel) is none or is_any_out(sample, @low)))
}

pub spec fn Memory.cue(self, condition: Condition, sample: Sample) -> Cue {
  match condition.zone_meant(sample.listed(condition.channels)) {
    some(:clear) => :stop
    some(:tripped) if not @goes_on(condition, sample) => :restart
    else => :hold
  }
}

pub spec fn Memory.goes_on(self, condition: Condition, sample: Sample) -> Bool {
  passed = match condition.zone_meant(sample.listed(condition.channels)) {
    some(:tripped) => condition.level
    some(:between) => condition.rearm
    else => return false
  }

  @shows_event
    or (is_any_under(sample, @low, @high, condition.rearm)
      and not is_any_under(sample, @working, @working, passed))
}

// Whether one of the `lower` channels reads more than `width` under one of the `upper` ones.
pub spec fn is_any_under(sample: Sample, lower: [Size], upper: [Size], width: Reading) -> Bool {
  any under in lower {
    any over in upper { is_under(sample, under, over, width) }
  }
}

pub spec fn is_under(sample: Sample, under: Int, over: Int, width: Reading) -> Bool {
  sample.reading(under) is some(low)
    and sample.reading(over) is some(high)
    and high.units - low.units > width.units
}

// A spread stands where its widest pair does.
pub proof fn zone_by_pairs(condition: Condition, sample: Sample) {
  require condition.comparison is :spread

  spec channels = condition.channels
  spec zone = condition.zone_meant(sample.listed(channels))
  claim if zone is some(judged) {
    judged
      == if is_any_under(sample, channels, channels, condition.level) {
        :tripped
      } else if is_any_under(sample, channels, channels, condition.rearm) {
        :between
      } else {
        :clear
      }
  }
}

pub spec fn is_any_out(sample: Sample, channels: [Size]) -> Bool {
  any channel in channels { sample.reading(channel) is none }
}
