// What a trigger with `each` measures readings from: zero, or the median of some channels.
import ./median { middle_two, twice_median }
import ./pack { Channels, Sample }

// A median can have a seventh decimal place, so this is in halves of a millionth. It's none if
// every sensor in the median's list has failed.
pub fn twice_baseline(median_of: Channels?, sample: Sample) -> Int? {
  claim result == baseline_meant(median_of, sample)

  channels = median_of else return 0
  var values = List.filled(channels.size, 0), count = 0
  for at, channel in channels {
    invariant 0 <= count <= at and values[..count] == millionths(sample, channels[..at])

    reading = sample.readings[channel].reading() else continue
    values[count] = reading.units
    count += 1
  }

  values.truncate(count)
  if values.is_empty() { none } else { twice_median(values) }
}

pub spec fn baseline_meant(median_of: Channels?, sample: Sample) -> Int? {
  channels = median_of else return 0
  values = millionths(sample, channels)
  if values.size == 0 { none } else { middle_two(values) }
}

// The readings that there are.
pub spec fn millionths(sample: Sample, channels: [Size]) -> [Int] {
  channels.filter_map(channel => sample.reading(channel)?.units)
}
