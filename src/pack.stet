// The test pack's channels, and the samples that the rig takes of them.

// Volts, degrees or amps, exact to six places.
pub type Quantity = Decimal(6)
pub type Reading = Quantity where -1_000_000_000 <= it <= 1_000_000_000

pub const max_sensors = 1000
pub type SensorCount = Int where 1 <= it <= max_sensors

// Samples are numbered from 0. At a million a second, the numbers would last 300 years.
pub type SampleNumber = Int where 0 <= it <= 10_000_000_000_000_000

pub type SampleCount = Int where 0 <= it <= 1_000_000_000

// A reading of every channel at one moment. The time is the rig's own, and is only passed on.
pub data Sample { number: SampleNumber, time: Int, readings: List<Reading> }

// Positions in a sample's readings.
pub type Channels = List<Size> where it.size > 0

pub data Pack { cells: SensorCount, temps: SensorCount }

pub fn Pack.channel_count(self) -> Size { @cells + @temps + 1 }

// The channels' names, in the order of a sample's readings.
pub fn Pack.channel_names(self) -> List<Text> {
  var names = List<Text>()
  for cell in 1..=@cells { names.push("cell{cell}") }
  for temp in 1..=@temps { names.push("temp{temp}") }
  names.push("current")
  names
}

// The channels that a name stands for: either one, or the group `cells`, `temps` or `all`.
pub fn Pack.channels_named(self, name: Str) -> List<Size>? {
  (first, count) = match name {
    "cells" => (0, Size(@cells))
    "temps" => (Size(@cells), Size(@temps))
    "all" => (0, @channel_count())
    else => (try @channel_names().find(name), 1)
  }

  List.filled_by(count, offset => Size(first + offset))
}

expect Pack { cells: 2, temps: 1 }.channel_names() == ["cell1", "cell2", "temp1", "current"]
