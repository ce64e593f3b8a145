// Reads the lines that clients send, and writes the broker's. README.md describes them.
import ./pack { Channels, Pack, Quantity, Reading, Sample, SampleCount, SampleNumber }
import ./subscription { Message, Request }
import ./trigger { Comparison, Condition, Kind, Trigger }

const trigger_usage =
  "expected above|below|rise|fall|spread CHANNELS LEVEL, or dip CHANNELS LEVEL within COUNT"

// Why a client's session can't go on. The client is told, and then disconnected.
pub data Refusal { reason: Text }

pub type Role = rig | subscriber(Request)

// Reads a connection's first line.
pub fn parse_role(line: Str, pack: Pack) -> Role {
  words = line.words().list()
  match words {
    ["rig"] => :rig
    ["subscribe", channels, "before", before, "after", after, "when", ..] => :subscriber(Request {
      channels: parse_channels(channels, pack),
      before: parse_count(before),
      after: parse_count(after),
      trigger: parse_trigger(words[7..], pack),
    })
    else => fail Refusal {
      reason: "expected rig, or subscribe CHANNELS before COUNT after COUNT when TRIGGER",
    }
  }
}

fn parse_trigger(all_words: [Str], pack: Pack) -> Trigger {
  (words, rearm): ([Str], Reading?) = match all_words.last_items(2) {
    ["rearm", level] => (all_words[..all_words.size - 2], parse_reading(level))
    else => (all_words, none)
  }

  (kind, comparison): (Kind, Comparison) = match words {
    ["above", _, _] => (:level, :over)
    ["below", _, _] => (:level, :under)
    ["spread", _, _] => (:level, :spread)
    ["rise", _, _] => (:edge, :over)
    ["fall", _, _] => (:edge, :under)
    ["dip", _, _, "within", length] => (:pulse(parse_dip_length(length)), :under)
    else => fail Refusal { reason: trigger_usage }
  }

  channels = parse_channels(words[1], pack)
  level = parse_reading(words[2])
  condition = Condition { comparison, channels, level, rearm: rearm else level }
  check_condition(condition)
  Trigger { kind, condition }
}

fn parse_dip_length(word: Str) -> SampleCount {
  length = parse_count(word)
  if length == 0 { fail Refusal { reason: "a dip lasts at least one sample" } }
  length
}

// Refuses a condition that could never work, so that nobody waits for it in vain.
fn check_condition(condition: Condition) {
  Condition { comparison, channels, level, rearm } = condition
  is_rearm_past_level = if comparison is :under { rearm < level } else { rearm > level }
  if is_rearm_past_level {
    fail Refusal { reason: "rearm is on the wrong side of the level" }
  }

  if comparison is :spread {
    if channels.size < 2 {
      fail Refusal { reason: "a spread needs two channels or more" }
    }

    if rearm < 0 { fail Refusal { reason: "a spread is never negative" } }
  }
}

fn parse_channels(names: Str, pack: Pack) -> Channels {
  var channels = Set<Size>()
  for name in names.split(',') {
    for channel in (pack.channels_named(name) else fail invalid(name, "a channel")) {
      if not channels.add(channel) { fail Refusal { reason: "{name} repeats a channel" } }
    }
  }

  channels.keys()
}

fn parse_count(word: Str) -> SampleCount {
  if word.to_int() is some(number) and SampleCount.of(number) is some(count) { return count }
  fail invalid(word, "a count from 0 to a billion")
}

pub fn parse_sample(line: Str, pack: Pack) -> Sample {
  words = line.words().list()
  ["sample", number, time, ..] = words
    else fail Refusal { reason: "expected sample NUMBER TIME READINGS" }
  readings = words[3..]
  if readings.size != pack.channel_count() {
    fail Refusal { reason: "expected {pack.channel_count()} readings, but got {readings.size}" }
  }

  Sample {
    number: parse_sample_number(number) else fail invalid(number, "a sample number"),
    time: time.to_int() else fail invalid(time, "a whole number"),
    readings: readings.map(parse_reading),
  }
}

fn parse_sample_number(word: Str) -> SampleNumber? { SampleNumber.of(try word.to_int()) }

fn parse_reading(word: Str) -> Reading {
  if Quantity.read(word) is some(quantity) and Reading.of(quantity) is some(reading) {
    return reading
  }

  fail invalid(word, "a number within a billion of zero, with at most 6 decimal places")
}

fn invalid(word: Str, expected: Str) -> Refusal {
  Refusal { reason: "'{word.first_bytes(40)}' isn't {expected}" }
}

pub fn rig_greeting(next_number: Size, pack: Pack) -> Text {
  greeting(next_number, pack.channel_names())
}

pub fn subscriber_greeting(next_number: Size, channels: Channels, pack: Pack) -> Text {
  names = pack.channel_names()
  greeting(next_number, channels.map(channel => names[channel]))
}

fn greeting(next_number: Size, channel_names: [Text]) -> Text {
  "ok next {next_number} channels {channel_names.join(" ")}\n"
}

pub fn message_line(message: Message, channels: Channels) -> Text {
  match message {
    :begin(window) => {
      range = "first {window.first} last {window.last}"
      "capture {window.fired_at} {range} missing {window.missing}\n"
    }
    :again(number) => "again {number}\n"
    :sample(sample) => sample_line(sample.value, channels)
    :end => "end\n"
  }
}

fn sample_line(sample: Sample, channels: Channels) -> Text {
  var line = "sample {sample.number} {sample.time}"
  for channel in channels {
    line.push(' ')
    line.add(sample.readings[channel].text().without_trailing_zeros())
  }

  line.push('\n')
  line
}

pub fn error_line(reason: Str) -> Text { "error {reason}\n" }
