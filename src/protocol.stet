// Reads the lines that clients send, and writes the broker's. README.md describes them.
import ./pack { Channels, Pack, Quantity, Reading, Sample, SampleCount, SampleNumber, Slot }
import ./subscription { Message, Request, Window }
import ./trigger { Comparison, Condition, Kind, Scope, Trigger }
import ./wording {
  fraction_digits, message_line, names_field, reading_field, reading_text, sample_line,
}

const trigger_usage =
  "expected above|below|rise|fall|spread CHANNELS LEVEL, or dip CHANNELS LEVEL within COUNT"

const each_usage = "expected each above|below|rise|fall CHANNELS LEVEL, or each dip CHANNELS LEVEL within COUNT, and then [rearm LEVEL] [from median CHANNELS]"

// Why a client's session can't go on. The client is told, and then disconnected.
pub data Refusal { reason: Text }

// A request can list thousands of channels, so it's shared with its subscription and not copied.
pub type Role = rig(is_takeover: Bool) | subscriber(Frozen<Request>)

// Reads a connection's first line.
pub fn parse_role(line: Str, pack: Pack) -> Role {
  claim if succeeds {
    match result {
      :rig(false) => line.words().list() == ["rig"]
      :rig(true) => line.words().list() == ["rig", "takeover"]
      :subscriber(request) => spells_request(line.words().list(), request.value, pack)
    }
  }

  words = line.words().list()
  match words {
    ["rig"] => :rig(is_takeover: false)
    ["rig", "takeover"] => :rig(is_takeover: true)
    ["subscribe", channels, "before", before, "after", after, "when", ..] => :subscriber(
      Frozen.of(Request {
        channels: parse_channels(channels, pack),
        before: parse_count(before),
        after: parse_count(after),
        trigger: parse_trigger(words[7..], pack),
      })
    )
    else => fail Refusal {
      reason: "expected rig, or subscribe CHANNELS before COUNT after COUNT when TRIGGER",
    }
  }
}

fn parse_trigger(words: [Str], pack: Pack) -> Trigger {
  claim if succeeds { spells_trigger(words, result, pack) }

  match words {
    ["each", "spread", ..] => fail Refusal { reason: "each can't be used with spread" }
    ["each", ..] => parse_each(words[1..], pack)
    _ if mentions_median(words) => fail Refusal { reason: "from median needs each" }
    else => parse_basic_trigger(words, :together, pack)
  }
}

fn mentions_median(words: [Str]) -> Bool {
  words.find("from") is some(at) and words[at..] is ["from", "median", ..]
}

// Reads what follows `each`.
fn parse_each(words: [Str], pack: Pack) -> Trigger {
  claim if succeeds { spells_each(words, result, pack) }

  ["from", "median", names] =
    words.last_items(3) else return parse_basic_trigger(words, :each(none), pack)
  median_of = parse_channels(names, pack)
  trigger = parse_basic_trigger(words[..words.size - 3], :each(median_of), pack)
  check_median(trigger.condition.channels + median_of, pack)
  trigger
}

// Takes both lists. A channel never differs from itself, and volts can't be taken from degrees.
fn check_median(channels: Channels, pack: Pack) {
  first = channels[0]
  if channels.all(channel => channel == first) {
    fail Refusal { reason: "from median needs two channels or more in its two lists together" }
  }

  if channels.any(channel => pack.unit_of(channel) != pack.unit_of(first)) {
    fail Refusal { reason: "from median can't mix cells, temperatures and current" }
  }
}

// Reads a trigger without its `each` and its `from median`.
fn parse_basic_trigger(all_words: [Str], take scope: Scope, pack: Pack) -> Trigger {
  claim if succeeds {
    spells_basic_trigger(all_words, result, pack) and result.scope == old scope
  }

  (words, rearm): ([Str], Reading?) = match all_words.last_items(2) {
    ["rearm", level] => (all_words[..all_words.size - 2], parse_reading(level))
    else => (all_words, none)
  }

  (kind, comparison): (Kind, Comparison) = match words {
    ["above", _, _] => (:level, :over)
    ["below", _, _] => (:level, :under)
    ["spread", _, _] => (:level, :spread)
    ["rise", _, _] => (:edge, :over)
    ["fall", _, _] => (:edge, :under)
    ["dip", _, _, "within", length] => (:pulse(parse_dip_length(length)), :under)
    else => fail Refusal { reason: if scope is :together { trigger_usage } else { each_usage } }
  }

  channels = parse_channels(words[1], pack)
  level = parse_reading(words[2])
  condition = Condition { comparison, channels, level, rearm: rearm else level }
  check_condition(condition)
  Trigger { kind, condition, scope }
}

fn parse_dip_length(word: Str) -> SampleCount {
  length = parse_count(word)
  if length == 0 { fail Refusal { reason: "a dip lasts at least one sample" } }
  length
}

// Refuses a condition that could never work, so that nobody waits for it in vain.
fn check_condition(condition: Condition) {
  Condition { comparison, channels, level, rearm } = condition
  is_rearm_past_level = if comparison is :under { rearm < level } else { rearm > level }
  if is_rearm_past_level {
    fail Refusal { reason: "rearm is on the wrong side of the level" }
  }

  if comparison is :spread {
    if channels.size < 2 {
      fail Refusal { reason: "a spread needs two channels or more" }
    }

    if rearm < 0 { fail Refusal { reason: "a spread is never negative" } }
  }
}

fn parse_channels(names: Str, pack: Pack) -> Channels {
  claim if succeeds { result == listed_channels(names, pack) }
  claim if succeeds {
    every channel in result { channel < pack.channel_count() }
  }

  var channels = Set<Size>()
  for name in names.split(',') {
    invariant channels.keys() + _rest.remaining().flat_map(later => pack.meaning_of(later))
      == listed_channels(names, pack)

    named = pack.channels_named(name) else fail invalid(name, "a channel")
    spec earlier = channels.keys()
    for at, channel in named {
      invariant channels.keys() == earlier + named[..at]

      if not channels.add(channel) { fail Refusal { reason: "{name} repeats a channel" } }
    }
  }

  channels.keys()
}

fn parse_count(word: Str) -> SampleCount {
  if word.to_int() is some(number) and SampleCount.of(number) is some(count) { return count }
  fail invalid(word, "a count from 0 to a billion")
}

pub fn parse_sample(line: Str, pack: Pack) -> Sample {
  claim if succeeds { spells_sample(line.words().list(), result) }
  claim if succeeds { result.readings.size == pack.channel_count() }

  words = line.words().list()
  ["sample", number, time, ..] = words
    else fail Refusal { reason: "expected sample NUMBER TIME READINGS" }
  readings = words[3..]
  if readings.size != pack.channel_count() {
    fail Refusal { reason: "expected {pack.channel_count()} readings, but got {readings.size}" }
  }

  Sample {
    number: parse_sample_number(number) else fail invalid(number, "a sample number"),
    time: time.to_int() else fail invalid(time, "a whole number"),
    readings: readings.map(parse_reading_or_nan),
  }
}

fn parse_sample_number(word: Str) -> SampleNumber? { SampleNumber.of(try word.to_int()) }

fn parse_reading_or_nan(word: Str) -> Slot {
  if is_nan(word) { Slot(none) } else { Slot(parse_reading(word)) }
}

fn is_nan(word: [u8]) -> Bool {
  claim result == spells_nan(word)

  unsigned = if word is ['+' | '-', ..] { word[1..] } else { word }
  unsigned.equals_no_case_ascii("nan")
}

fn parse_reading(word: Str) -> Reading {
  if Quantity.read(word) is some(quantity) and Reading.of(quantity) is some(reading) {
    return reading
  }

  fail invalid(word, "a number within a billion of zero, with at most 6 decimal places")
}

fn invalid(word: Str, expected: Str) -> Refusal {
  Refusal { reason: "'{word.first_bytes(40)}' isn't {expected}" }
}

pub fn rig_greeting(next_number: Size, pack: Pack) -> Text {
  greeting(next_number, pack.channel_names())
}

pub fn subscriber_greeting(next_number: Size, channels: Channels, pack: Pack) -> Text {
  names = pack.channel_names()
  greeting(next_number, channels.map(channel => names[channel]))
}

fn greeting(next_number: Size, channel_names: [Text]) -> Text {
  "ok next {next_number} channels {channel_names.join(" ")}\n"
}

pub fn add_message(edit output: Text, message: Message, channels: Channels, pack: Pack) {
  claim output == old output + message_line(message, channels, pack)

  match message {
    :begin(Window { fired_at, first, last, missing }, firing) => {
      output.add("capture {fired_at} first {first} last {last} missing {missing}")
      add_names(edit output, firing.by, pack)
      output.push('\n')
    }
    :resumed(number) => output.add("resumed {number}\n")
    :again(number, firing) => {
      output.add("again {number}")
      add_names(edit output, firing.by, pack)
      output.push('\n')
    }
    :sample(sample) => add_sample(edit output, sample.value, channels)
    :end => output.add("end\n")
  }
}

fn add_names(edit output: Text, fired: [Size], pack: Pack) {
  claim output == old output + names_field(fired, pack)

  for at, channel in fired {
    output.add(if at == 0 { " by " } else { "," })
    pack.add_name(edit output, channel)
  }
}

fn add_sample(edit output: Text, sample: Sample, channels: Channels) {
  claim output == old output + sample_line(sample, channels)

  output.add("sample {sample.number} {sample.time}")
  spec start = output.bytes
  for at, channel in channels {
    invariant output == start + channels[..at].flat_map(done => reading_field(sample, done))

    output.push(' ')
    match sample.readings[channel].reading() {
      some(reading) => add_reading(edit output, reading)
      none => output.add("nan")
    }
  }

  output.push('\n')
}

// Writes a reading without trailing zeros. This has to cost less than parsing one, which
// Decimal.text doesn't: busy connections share the processor, so the rig would pull ahead of its
// subscribers in a long burst.
fn add_reading(edit output: Text, reading: Reading) {
  claim output == old output + reading_text(reading.units)

  if reading < 0 { output.push('-') }
  millionths = reading.units.abs()
  output.add_int(millionths / 1_000_000)
  var fraction = millionths % 1_000_000
  if fraction > 0 { output.push('.') }
  spec whole = output.bytes + fraction_digits(fraction, 6)
  spec var places = 6
  while fraction > 0 {
    invariant 0 <= places <= 6 and 0 <= fraction < 1_000_000 and fraction % pow10(6 - places) == 0
    invariant output + fraction_digits(fraction, places) == whole

    spec places -= 1
    output.push('0' + u8(fraction / 100_000))
    fraction = fraction % 100_000 * 10
  }
}

pub fn error_line(reason: Str) -> Text { "error {reason}\n" }

// The channels that a list with commas stands for, in its order.
pub spec fn listed_channels(names: [u8], pack: Pack) -> [Int] {
  names.parts(',').flat_map(name => pack.meaning_of(name))
}

// subscribe CHANNELS before COUNT after COUNT when TRIGGER
pub spec fn spells_request(words: [Str], request: Request, pack: Pack) -> Bool {
  words is ["subscribe", channels, "before", before, "after", after, "when", ..]
    and request.channels == listed_channels(channels, pack)
    and parsed_int(before) == request.before
    and parsed_int(after) == request.after
    and spells_trigger(words[7..], request.trigger, pack)
}

// A basic trigger, or `each` and what follows it.
spec fn spells_trigger(words: [Str], trigger: Trigger, pack: Pack) -> Bool {
  match trigger.scope {
    :together => spells_basic_trigger(words, trigger, pack)
    :each(_) => words is ["each", ..] and spells_each(words[1..], trigger, pack)
  }
}

// A basic trigger, and then perhaps `from median CHANNELS`.
spec fn spells_each(words: [Str], trigger: Trigger, pack: Pack) -> Bool {
  match trigger.scope {
    :together => false
    :each(none) => spells_basic_trigger(words, trigger, pack)
    :each(some(median_of)) => words.size >= 3
      and words[words.size - 3..] is ["from", "median", names]
      and median_of == listed_channels(names, pack)
      and spells_basic_trigger(words[..words.size - 3], trigger, pack)
  }
}

// WORD CHANNELS LEVEL, then `within COUNT` for a dip, and then perhaps `rearm LEVEL`.
spec fn spells_basic_trigger(words: [Str], trigger: Trigger, pack: Pack) -> Bool {
  [word, channels, level, ..] = words else return false
  Trigger { kind, condition, .. } = trigger
  is_right_kind = match (kind, condition.comparison) {
    (:level, :over) => word == "above"
    (:level, :under) => word == "below"
    (:level, :spread) => word == "spread"
    (:edge, :over) => word == "rise"
    (:edge, :under) => word == "fall"
    (:pulse(length), :under) =>
      words is ["dip", _, _, "within", count, ..] and parsed_int(count) == length
    else => false
  }

  is_right_rearm = match words[min(if word == "dip" { 5 } else { 3 }, words.size)..] {
    [] => condition.rearm == condition.level
    ["rearm", rearm] => spells_reading(rearm, condition.rearm)
    else => false
  }

  is_right_kind
    and condition.channels == listed_channels(channels, pack)
    and spells_reading(level, condition.level)
    and is_right_rearm
}

// sample NUMBER TIME READING…
pub spec fn spells_sample(words: [Str], sample: Sample) -> Bool {
  words is ["sample", number, time, ..]
    and parsed_int(number) == sample.number
    and parsed_int(time) == sample.time
    and words.size == 3 + sample.readings.size
    and every channel, slot in sample.readings {
      match slot.reading() {
        some(value) =>
          spells_reading(words[3 + channel], value) and not spells_nan(words[3 + channel])
        none => spells_nan(words[3 + channel])
      }
    }
}

spec fn spells_nan(word: [u8]) -> Bool {
  word is ['n' | 'N', 'a' | 'A', 'n' | 'N'] or word is ['+' | '-', 'n' | 'N', 'a' | 'A', 'n' | 'N']
}

spec fn spells_reading(word: Str, reading: Reading) -> Bool {
  Quantity.read(word) is some(quantity) and quantity == reading
}
