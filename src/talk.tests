import ./feed { Buffer, take_over }
import ./pack { Reading, Sample, SensorCount, slots }
import ./subscription { subscription_to }
import ./work { steps_of }

const small_pack = Pack { cells: 1, temps: 1 }

// The work that a subscriber does in one go, if it's behind by this many samples with no event.
fn steps_for_one_batch(behind: Size) -> Int {
  var subscription = subscription_to("all before 0 after 0 when above all 9", small_pack)
  with Feed = Buffer.new(history: 30, backlog: 50_000) {
    rig = take_over()
    for number in 0..behind {
      expect Feed.publish(rig.key, Sample { number, time: 0, readings: slots([1, 2, 3]) })
    }

    steps_of(() => { _ = next_batch(edit subscription, small_pack) })
  }
}

test "a subscriber that's far behind doesn't keep the rig waiting any longer for that" {
  expect steps_for_one_batch(behind: 20_000) < 2 * steps_for_one_batch(behind: 2000)
}

test "a subscriber's batch covers more than the rig's turn, unless it fills a write" {
  before = each(0, 1, 10, 30)
  gap = each(2, 10, 100)
  var subscription =
    subscription_to("current before {before} after 0 when above current 0", small_pack)
  with Feed = Buffer.new(history: 30, backlog: 2000) {
    rig = take_over()
    for number in 0..2000 {
      current: Reading = if number % gap == 0 { 1 } else { 0 }
      expect Feed.publish(rig.key, Sample { number, time: 0, readings: slots([0, 0, current]) })
    }

    batch = next_batch(edit subscription, small_pack)
    expect is_full(batch, subscription.request) or subscription.cursor > turns.full_turn_samples
  }
}

// Publishes a burst in the rig's turns, while subscribers take theirs. Returns how many were
// overrun. In a scene, the rig would give way after every line.
fn overrun_by_readings(
  request: Str,
  pack: Pack,
  subscribers: Size,
  backlog: SampleCount,
  line_size: Size,
  readings_at: fn(Int) -> List<Reading?>,
) -> Int {
  samples = 4 * backlog + 100
  with Feed = Buffer.new(history: 30, backlog: backlog),
      turns.ShortTurns = turns.ShortTurnCount {},
      turns.OverlapQueue = semaphore.Semaphore.new(1) {
    outcomes = tasks.map_index(subscribers + 1, i => {
      if i < subscribers {
        return is_overrun(subscription_to(request, pack), pack, samples, backlog)
      }

      rig = take_over()
      var turn = RigTurn { backlog }
      for number in 0..samples {
        expect Feed.publish(rig.key, Sample {
          number,
          time: 0,
          readings: slots(readings_at(number)),
        })

        turn.after_sample(line_size)
      }

      false
    })

    outcomes.count(was_overrun => was_overrun)
  }
}

// The same, with an event at every `period`th sample.
fn overrun_by_burst(request: Str, subscribers: Size, period: Int, backlog: SampleCount) -> Int {
  pack = Pack { cells: 48, temps: 48 }
  line_size = 96 * " 1e9".size  // No reading grows more as it's written out.
  overrun_by_readings(request, pack, subscribers, backlog, line_size, number => {
    var readings: List<Reading?> = List.filled(96, 1_000_000_000)
    readings.push(if number % period == 0 { 1 } else { 0 })
    readings
  })
}

fn is_overrun(
  take subscription: Subscription,
  pack: Pack,
  samples: Int,
  backlog: SampleCount,
) -> Bool {
  var pace = Pace.new(subscription, backlog)
  while subscription.cursor < samples {
    expect feed.sample_added.wait_until(() => Feed.next_number() > subscription.cursor)
    if Feed.get(subscription.cursor) is :dropped { return true }
    _ = next_batch(edit subscription, pack)
    if subscription.cursor == Feed.next_number() {
      pace.note_caught_up(subscription)
    } else {
      pace.wait_for_turn(subscription)
    }
  }

  false
}

test "in a burst, the rig waits for large captures that don't overlap, or barely do" {
  (window, period) = each(
    ("before 0 after 999999", 2),
    ("before 1 after 0", 2),
    ("before 30 after 0", 31),
    ("before 3 after 40", 2),
  )
  backlog = each(0, 10, 600)
  expect overrun_by_burst("all {window} when above current 0", 2, period, backlog) == 0
}

test "in a burst, the rig waits for a subscriber that's sent many names" {
  sensors: SensorCount = each(48, 680, 1000)
  (reading, spelling): (Reading, Str) = each((1, " 1"), (1_000_000_000, " 1e9"))
  window = each("before 0 after 999999", "before 0 after 0")
  pack = Pack { cells: sensors, temps: sensors }
  count = pack.channel_count()

  // Every channel fires as often as it can, and half of them do at each sample.
  request = "all {window} when each above all 0"
  overrun = overrun_by_readings(request, pack, 1, 40, count * spelling.size, number => {
    List.filled_by(count, channel => if (number + channel) % 2 == 0 { reading } else { 0 })
  })

  expect overrun == 0
}

test "in a burst, the rig leaves large overlapping captures behind, but not small ones" {
  expect overrun_by_burst("all before 3 after 0 when above current 0", 2, 2, 600) == 2
  expect overrun_by_burst("cell1 before 3 after 0 when above current 0", 2, 2, 600) == 0
}

test "a batch stays within 64 KiB, however its longest lines fall" {
  sensors: SensorCount = each(1, 96, 680, 1000)
  pack = Pack { cells: sensors, temps: sensors }
  var subscription = subscription_to("all before 0 after 999 when below all 0", pack)
  with Feed = Buffer.new(history: 30, backlog: 1000) {
    readings: List<Reading?> = List.filled(pack.channel_count(), -999_999_999.999999)
    for number in 0..min(1000, 4000 / sensors) {
      rig = take_over()  // This gives every sample but the first a `resumed` line.
      expect Feed.publish(rig.key, Sample {
        number,
        time: Int.min_value(),
        readings: slots(readings),
      })
    }

    expect 32 << 10 < next_batch(edit subscription, pack).size <= 64 << 10
  }
}

test "a batch stays within 64 KiB, even if every channel is named" {
  sensors: SensorCount = each(96, 450, 680, 1000)
  first_firing = each(0, 1)
  pack = Pack { cells: sensors, temps: sensors }
  request = "{each("all", "current")} before 0 after 999 when each below all -999999999.5"
  var subscription = subscription_to(request, pack)
  with Feed = Buffer.new(history: 30, backlog: 1000) {
    samples = 20_000 / sensors
    for number in 0..samples {
      rig = take_over()
      fires = number % 2 == first_firing
      reading: Reading = if fires { -999_999_999.999999 } else { -999_999_999.111111 }
      readings: List<Reading?> = List.filled(pack.channel_count(), reading)
      expect Feed.publish(rig.key, Sample {
        number,
        time: Int.min_value(),
        readings: slots(readings),
      })
    }

    while subscription.cursor < samples {
      expect next_batch(edit subscription, pack).size <= 64 << 10
    }
  }
}
