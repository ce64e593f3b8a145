// The exact bytes that a subscriber is sent for each message. Only claims use these definitions.
import ./pack { Pack, Sample }
import ./subscription { Message }

pub spec fn lines(messages: [Message], channels: [Size], pack: Pack) -> [u8] {
  messages.flat_map(message => message_line(message, channels, pack))
}

pub spec fn message_line(message: Message, channels: [Size], pack: Pack) -> [u8] {
  match message {
    :begin(window, firing) => "capture {window.fired_at} first {window.first} last {window.last} missing {window.missing}".bytes
      + names_field(firing.by, pack)
      + "\n"
    :resumed(number) => "resumed {number}\n".bytes
    :again(number, firing) => "again {number}".bytes + names_field(firing.by, pack) + "\n"
    :sample(sample) => sample_line(sample.value, channels)
    :end => "end\n"
  }
}

pub spec fn names_field(fired: [Size], pack: Pack) -> [u8] {
  first = fired.first() else return []
  " by " + pack.name_of(first) + fired[1..].flat_map(channel => "," + pack.name_of(channel))
}

pub spec fn sample_line(sample: Sample, channels: [Size]) -> [u8] {
  fields = channels.flat_map(channel => reading_field(sample, channel))
  "sample {sample.number} {sample.time}".bytes + fields + "\n"
}

pub spec fn reading_field(sample: Sample, channel: Int) -> [u8] {
  slot = sample.readings.get(channel) else return []
  match slot.reading() {
    some(value) => " " + reading_text(value.units)
    none => " nan"
  }
}

pub spec fn reading_text(millionths: Int) -> [u8] {
  size = max(millionths, -millionths)
  sign = if millionths < 0 { "-" } else { "" }
  point = if size % 1_000_000 > 0 { "." } else { "" }
  sign + signed_decimal(size / 1_000_000) + point + fraction_digits(size % 1_000_000, 6)
}

// Up to `places` digits of a fraction, without trailing zeros.
pub spec fn fraction_digits(millionths: Int, places: Int) -> [u8] {
  if places <= 0 or not 0 < millionths < 1_000_000 { return [] }
  [u8('0' + millionths / 100_000)] + fraction_digits(millionths % 100_000 * 10, places - 1)
}

// `fraction_digits` works as the code does, so this checks it from the reader's side: no reading is
// rounded or has its digits shifted.
pub proof fn fraction_is_exact(millionths: Int, places: Int) {
  require 0 <= millionths < 1_000_000
  require 0 <= places <= 6 and millionths % pow10(6 - places) == 0
  claim millionths_in(fraction_digits(millionths, places)) == millionths

  if places > 0 { fraction_is_exact(millionths % 100_000 * 10, places - 1) }
}

// What the digits after a decimal point are worth.
spec fn millionths_in(digits: [u8]) -> Int {
  first = digits.first() else return 0
  (first - '0') * 100_000 + millionths_in(digits[1..]) / 10
}
