// The test pack's channels, and the samples that the rig takes of them.

// Volts, degrees or amps, exact to six places.
pub type Quantity = Decimal(6)
pub type Reading = Quantity where -1_000_000_000 <= it <= 1_000_000_000

// A reading, or none if its sensor has failed. A `Reading?` would take a ninth byte, which makes
// the buffer larger and triggers slower.
pub type Slot { quantity: Quantity } where failed_mark <= quantity <= 1_000_000_000

const failed_mark: Quantity = -1_000_000_000.000001

pub fn Slot.new(reading: Reading?) -> Slot {
  claim result.reading() == reading

  match reading {
    some(quantity) => Slot { quantity }
    none => Slot { quantity: failed_mark }
  }
}

pub fn Slot.reading(self) -> Reading? {
  if @quantity == failed_mark { none } else { Reading(@quantity) }
}

pub const max_sensors = 1000
pub type SensorCount = Int where 1 <= it <= max_sensors

// Samples are numbered from 0. At a million a second, the numbers would last 300 years.
pub type SampleNumber = Int where 0 <= it <= 10_000_000_000_000_000

pub type SampleCount = Int where 0 <= it <= 1_000_000_000

// A reading of every channel at one moment. The time is the rig's own, and is only passed on.
pub data Sample {
  number: SampleNumber,
  time: Int,
  readings: List<Slot>,
  is_resumed: Bool = false,  // The sample before it came over another of the rig's connections.
}

// Positions in a sample's readings.
pub type Channels = List<Size> where it.size > 0

pub spec fn Sample.listed(self, channels: [Size]) -> [Reading?] {
  channels.map(channel => @reading(channel))
}

pub spec fn Sample.reading(self, channel: Int) -> Reading? {
  if 0 <= channel < @readings.size { @readings[channel].reading() } else { none }
}

pub data Pack { cells: SensorCount, temps: SensorCount }

pub fn Pack.channel_count(self) -> Size { @cells + @temps + 1 }

pub type Unit = volts | degrees | amps

pub fn Pack.unit_of(self, channel: Size) -> Unit {
  if channel < @cells { :volts } else if channel < @cells + @temps { :degrees } else { :amps }
}

// The channels' names, in the order of a sample's readings.
pub fn Pack.channel_names(self) -> List<Text> {
  claim result.size == @channel_count()
  claim every channel, name in result { name.bytes == @name_of(channel) }

  var names = List<Text>()
  for cell in 1..=@cells { names.push("cell{cell}") }
  for temp in 1..=@temps { names.push("temp{temp}") }
  names.push("current")
  names
}

pub fn Pack.add_name(self, edit output: Text, channel: Size) {
  claim output == old output + @name_of(channel)

  if channel < @cells {
    output.add("cell{channel + 1}")
  } else if channel < @cells + @temps {
    output.add("temp{channel - @cells + 1}")
  } else {
    output.add("current")
  }
}

// The channels that a name stands for: either one, or the group `cells`, `temps` or `all`.
pub fn Pack.channels_named(self, name: Str) -> List<Size>? {
  claim (result is none) == (@meaning_of(name).size == 0)
  claim if result is some(channels) { channels == @meaning_of(name) }

  (first, count) = match name {
    "cells" => (0, Size(@cells))
    "temps" => (Size(@cells), Size(@temps))
    "all" => (0, @channel_count())
    else => {
      channel = try @channel_named(name)
      proof each_channel_has_its_own_name(self, channel)
      (channel, 1)
    }
  }

  List.filled_by(count, offset => Size(first + offset))
}

// A list may name every channel, so this reads the name and doesn't search for it.
fn Pack.channel_named(self, name: Str) -> Size? {
  claim if result is some(channel) { channel < @channel_count() and @name_of(channel) == name }
  claim if result is none {
    every channel in 0..@channel_count() { @name_of(channel) != name }
  }

  if name == "current" { return @cells + @temps }
  if number_after("cell", name) is some(cell) and 1 <= cell <= @cells { return cell - 1 }
  if number_after("temp", name) is some(temp) and 1 <= temp <= @temps { return @cells + temp - 1 }
  none
}

// The 7 in `cell7`. Other spellings, such as `cell07`, aren't names.
fn number_after(prefix: Str, name: Str) -> Int? {
  digits = try name.strip_prefix(prefix)
  number = try digits.to_int()
  if digits == "{number}" { number } else { none }
}

pub spec fn Pack.name_of(self, channel: Int) -> [u8] {
  if channel < @cells { return "cell" + signed_decimal(channel + 1) }
  if channel < @cells + @temps { return "temp" + signed_decimal(channel - @cells + 1) }
  "current"
}

// The channels that a name stands for, which are none if it isn't a name.
pub spec fn Pack.meaning_of(self, name: [u8]) -> [Int] {
  claim every channel in result { 0 <= channel < @channel_count() }

  all = range_list(0, @cells + @temps + 1)
  if name == "all" { return all }
  if name == "cells" { return range_list(0, @cells) }
  if name == "temps" { return range_list(@cells, @cells + @temps) }
  named = all.find_where(channel => @name_of(channel) == name) else return []
  [named]
}

// Every channel can be asked for by its own name, which stands for no other.
pub proof fn each_channel_has_its_own_name(pack: Pack, channel: Int) {
  require 0 <= channel < pack.channel_count()
  claim pack.meaning_of(pack.name_of(channel)) == [channel]
}

expect Pack { cells: 2, temps: 1 }.channel_names() == ["cell1", "cell2", "temp1", "current"]
