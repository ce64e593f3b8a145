// Keeps track of an event whose sensors may fail, for channels that are held to a level together.
//
// When the channel that's past the level fails, the rest look clear. Rearming then would fire again
// as soon as it came back, and waiting for it would silence the rest. So the event is set aside,
// and recognized by its readings if it comes back.
import ./pack { Channels, Reading, Sample }
import ./trigger { Condition, Zone }

// An event is `hidden` if no reading shows it, but it hasn't been seen to end.
type Status = over | in_view | hidden

pub type Event {
  status: Status = :over,
  latest: List<Reading?> = [],  // What each channel last read in the event.
}

pub fn Event.new() -> Event {
  claim result.memory() is :over

  Event {}
}

// Takes the next sample, and returns the zone that it counts as.
pub fn Event.observe(edit self, condition: Condition, sample: Sample) -> Zone {
  proved require @memory().fits(condition)
  spec meant = step(condition, (old self).memory(), sample.listed(condition.channels))
  claim result == meant.zone and @memory() == meant.memory

  channels = condition.channels
  zone = condition.zone(sample) else return :between
  if @status is :over {
    if zone is :tripped {
      self = Event { status: :in_view, latest: readings_of(channels, sample) }
    }

    return zone
  }

  if zone is :clear and channels.all(channel => sample.readings[channel].reading() is not none) {
    @status = :over
    return :clear
  }

  if zone is not :clear and @status is :in_view {
    @remember(channels, sample)
    return :between
  }

  // Only a failed sensor leads here.
  readings = readings_of(channels, sample)
  is_back = zone is not :clear and condition.shares_cause(only_working(@latest, readings), readings)
  if is_back or zone is :tripped {
    @remember(channels, sample)
    @status = :in_view
    return if is_back { :between } else { :tripped_anew }
  }

  // It's a recovery only if the sensors that work now were enough to show the event.
  has_recovered = zone is :clear and holds(condition, only_working(@latest, readings))
  if has_recovered { @remember(channels, sample) }
  @status = if has_recovered and not holds(condition, @latest) { :over } else { :hidden }
  if has_recovered { :clear } else { :between }
}

fn Event.remember(edit self, channels: Channels, sample: Sample) {
  proved require @latest.size == channels.size
  claim @latest == updated(old @latest, sample.listed(channels))

  for at, channel in channels {
    invariant every i, reading in @latest {
      reading
        == if i < at { sample.reading(channels[i]) else (old @latest)[i] } else { (old @latest)[i] }
    }

    if sample.readings[channel].reading() is some(reading) { @latest[at] = reading }
  }
}

fn holds(condition: Condition, readings: [Reading?]) -> Bool {
  condition.zone_of_readings(readings) is some(:tripped | :between)
}

fn readings_of(channels: Channels, sample: Sample) -> List<Reading?> {
  claim result == sample.listed(channels)

  channels.map(channel => sample.readings[channel].reading())
}

// Leaves out the readings of the sensors that are out in `other`.
fn only_working(readings: [Reading?], other: [Reading?]) -> List<Reading?> {
  require readings.size == other.size
  claim result == without_failed(readings, other)

  List.filled_by(readings.size, at => if other[at] is none { none } else { readings[at] })
}

// The rules that an Event keeps to, which README.md gives in words.
pub spec type Memory = over | in_view(latest: List<Reading?>) | hidden(latest: List<Reading?>)

pub spec data Step { memory: Memory, zone: Zone }

pub spec fn Event.memory(self) -> Memory {
  match @status {
    :over => :over
    :in_view => :in_view(@latest)
    :hidden => :hidden(@latest)
  }
}

pub spec fn Memory.fits(self, condition: Condition) -> Bool {
  (:in_view(latest) | :hidden(latest)) = self else return true
  latest.size == condition.channels.size
}

pub spec fn step(condition: Condition, memory: Memory, readings: [Reading?]) -> Step {
  zone = condition.zone_meant(readings) else return Step { memory, zone: :between }
  (:in_view(latest) | :hidden(latest)) = memory
    else return Step { memory: if zone is :tripped { :in_view(readings) } else { :over }, zone }

  earlier = without_failed(latest, readings)
  now = updated(latest, readings)
  goes_on = memory is :in_view(_) or condition.has_same_cause(earlier, readings)
  match zone {
    :clear if not readings.has(none) => Step { memory: :over, zone }
    :clear if condition.is_held(earlier) => Step {
      memory: if condition.is_held(now) { :hidden(now) } else { :over },
      zone,
    }
    :tripped | :between if goes_on => Step { memory: :in_view(now), zone: :between }
    :tripped => Step { memory: :in_view(now), zone: :tripped_anew }
    else => Step { memory: :hidden(latest), zone: :between }
  }
}

pub spec fn updated(latest: [Reading?], readings: [Reading?]) -> [Reading?] {
  range_list(0, min(latest.size, readings.size)).map(at => readings[at] else latest[at])
}

pub spec fn without_failed(latest: [Reading?], readings: [Reading?]) -> [Reading?] {
  range_list(0, min(latest.size, readings.size))
    .map(at => if readings[at] is none { none } else { latest[at] })
}

pub spec fn memory_after(condition: Condition, samples: [Sample]) -> Memory {
  claim result.fits(condition)

  last = samples.last() else return :over
  step(
    condition,
    memory_after(condition, samples[..samples.size - 1]),
    last.listed(condition.channels),
  ).memory
}
