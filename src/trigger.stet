// What a trigger looks for, and where a sample stands in relation to that.
import ./pack { Channels, Quantity, Reading, Sample, SampleCount, Slot }

// What a condition looks for in its channels: a reading over the level, a reading under it, or a
// difference between two readings that's over it.
pub type Comparison = over | under | spread

// A condition turns true past `level`, and stays true until it's no longer past `rearm`. The room
// between the two keeps noise around the level from firing a trigger again and again.
pub data Condition { comparison: Comparison, channels: Channels, level: Reading, rearm: Reading }

// Where a sample or one reading stands: past the level, past only `rearm`, or past neither.
pub type Zone = tripped | between | clear

// Returns none if there are too few readings to judge.
pub fn Condition.zone(self, sample: Sample) -> Zone? {
  claim result == @zone_meant(sample.listed(@channels))

  var extremes = Extremes {}
  for at, channel in @channels {
    invariant extremes.describes(sample.listed(@channels)[..at])

    extremes.add(sample.readings[channel].reading())
  }

  @zone_of(extremes)
}

// A list stands where its worst reading does, or for a spread, its widest difference.
pub fn Condition.zone_of(self, extremes: Extremes) -> Zone? {
  (worst, needed): (Quantity, Int) = match @comparison {
    :over => (extremes.highest, 1)
    :under => (extremes.lowest, 1)
    :spread => (extremes.highest - extremes.lowest, 2)
  }

  if extremes.count < needed { none } else { Bounds.new(self).zone(worst) }
}

// Where a condition's levels lie at one sample, worked out once for all of its channels. They're in
// halves of a millionth, as a median is. `scale` turns a value into those, and is negative if low
// values trip the condition, so that a loop over channels needn't choose a comparison for each.
pub type Bounds { scale: Int, level: Int, rearm: Int }

// `baseline` is what values are measured from, in the same halves.
pub fn Bounds.new(condition: Condition, baseline: Int = 0) -> Bounds {
  sign = if condition.comparison is :under { -1 } else { 1 }
  Bounds {
    scale: sign * 2,
    level: sign * (baseline + 2 * condition.level.units),
    rearm: sign * (baseline + 2 * condition.rearm.units),
  }
}

// Every zone that the broker works out comes from here.
pub fn Bounds.zone(self, value: Quantity) -> Zone {
  scaled = @scale * value.units
  if scaled > @level { :tripped } else if scaled > @rearm { :between } else { :clear }
}

// `count` is how many readings there are. With none, the other two mean nothing.
pub data Extremes {
  lowest: Reading = 1_000_000_000,
  highest: Reading = -1_000_000_000,
  count: Int = 0,
}

pub fn Extremes.add(edit self, reading: Reading?) {
  value = reading else return
  @lowest = min(@lowest, value)
  @highest = max(@highest, value)
  @count += 1
}

pub spec fn Extremes.describes(self, readings: [Reading?]) -> Bool {
  @count == readings.count(reading => reading is not none)
    and (every reading in readings {
      if reading is some(value) { @lowest <= value <= @highest }
    })
    and if @count == 0 {
      self == Extremes {}
    } else {
      readings.has(@lowest) and readings.has(@highest)
    }
}

pub spec fn Condition.zone_meant(self, readings: [Reading?]) -> Zone? {
  count = readings.count(reading => reading is not none)
  if count == 0 or (count == 1 and @comparison is :spread) { return none }
  if @has_reading_past(@level, readings) { return :tripped }
  if @has_reading_past(@rearm, readings) { :between } else { :clear }
}

spec fn Condition.has_reading_past(self, level: Reading, readings: [Reading?]) -> Bool {
  match @comparison {
    :over => any reading in readings { reading is some(value) and value > level }
    :under => any reading in readings { reading is some(value) and value < level }
    :spread => any first in readings {
      any second in readings {
        first is some(high) and second is some(low) and high.units - low.units > level.units
      }
    }
  }
}

// Where one channel stands by itself, or none if its sensor is out. This isn't for a spread.
pub spec fn Condition.zone_alone(self, sample: Sample, channel: Int) -> Zone? {
  reading = try sample.reading(channel)
  match @comparison {
    :over if reading > @level => :tripped
    :under if reading < @level => :tripped
    :over if reading > @rearm => :between
    :under if reading < @rearm => :between
    else => :clear
  }
}

// A list stands where its worst channel does.
pub proof fn zone_by_channel(condition: Condition, sample: Sample) {
  require condition.comparison is not :spread

  spec channels = condition.channels
  spec zone = condition.zone_meant(sample.listed(channels))
  claim (zone is none) == every channel in channels { sample.reading(channel) is none }
  claim (zone is some(:tripped))
    == any channel in channels { condition.zone_alone(sample, channel) is some(:tripped) }
  claim (zone is some(:tripped | :between)) == any channel in channels {
    condition.zone_alone(sample, channel) is some(:tripped | :between)
  }
}

// Where a channel stood when it was last read.
pub spec fn Condition.last_zone_alone(self, run: [Sample], channel: Int) -> Zone? {
  last = try run.last()
  @zone_alone(last, channel) else @last_zone_alone(run[..run.size - 1], channel)
}

// Whether a dip that began at the first of these samples is over at the last. Every sensor that
// works is back at `rearm`, and some channel that was read past the level was last read back there.
pub spec fn Condition.has_ended(self, dip: [Sample]) -> Bool {
  dip.last() is some(last)
    and @zone_meant(last.listed(@channels)) is some(:clear)
    and any channel in @channels {
      @has_tripped_alone(dip, channel) and @last_zone_alone(dip, channel) is some(:clear)
    }
}

pub spec fn Condition.has_tripped_alone(self, run: [Sample], channel: Int) -> Bool {
  any sample in run { @zone_alone(sample, channel) is some(:tripped) }
}

// A `level` trigger fires even if its condition is true from the first sample that it sees. An
// `edge` has to see the condition turn true. A `pulse` fires when the condition clears again, if it
// lasted no longer than that many samples.
pub type Kind = level | edge | pulse(max_length: SampleCount)

// Whether a trigger's channels make one condition, or each is watched by itself. With
// `median_of`, the condition is about a reading minus the median of those channels.
pub type Scope = together | each(median_of: Channels?)

pub data Trigger { kind: Kind, condition: Condition, scope: Scope = :together }
  where scope is :together or condition.comparison is not :spread
