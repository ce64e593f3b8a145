// Reads the lines that clients send, and writes the broker's. README.md describes them.
import ./pack { Pack, Quantity, Reading, Sample, SampleNumber }

// Why a client's session can't go on. The client is told, and then disconnected.
pub data Refusal { reason: Text }

pub type Role = rig

// Reads a connection's first line.
pub fn parse_role(line: Str) -> Role {
  match line.words().list() {
    ["rig"] => :rig
    else => fail Refusal { reason: "expected rig" }
  }
}

pub fn parse_sample(line: Str, pack: Pack) -> Sample {
  words = line.words().list()
  ["sample", number, time, ..] = words
    else fail Refusal { reason: "expected sample NUMBER TIME READINGS" }
  readings = words[3..]
  if readings.size != pack.channel_count() {
    fail Refusal { reason: "expected {pack.channel_count()} readings, but got {readings.size}" }
  }

  Sample {
    number: parse_sample_number(number) else fail invalid(number, "a sample number"),
    time: time.to_int() else fail invalid(time, "a whole number"),
    readings: readings.map(parse_reading),
  }
}

fn parse_sample_number(word: Str) -> SampleNumber? { SampleNumber.of(try word.to_int()) }

fn parse_reading(word: Str) -> Reading {
  if Quantity.read(word) is some(quantity) and Reading.of(quantity) is some(reading) {
    return reading
  }

  fail invalid(word, "a number within a billion of zero, with at most 6 decimal places")
}

fn invalid(word: Str, expected: Str) -> Refusal {
  Refusal { reason: "'{word.first_bytes(40)}' isn't {expected}" }
}

pub fn rig_greeting(next_number: Size, pack: Pack) -> Text {
  "ok next {next_number} channels {pack.channel_names().join(" ")}\n"
}

pub fn error_line(reason: Str) -> Text { "error {reason}\n" }
