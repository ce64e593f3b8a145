// The buffer of recent samples, which is all that connections share.
//
// It's edited in place, so a panic here would end the whole broker.
must not panic

import tasks
import ./pack { Pack, Sample, SampleCount }

pub const sample_added = tasks.Notify.new()

pub shared port Feed = Buffer { attach_rig, detach_rig, is_rig, publish, next_number, get }

type Capacity = Int where 1 <= it <= 2_000_000_001  // A history, a sample and a backlog.

// Tells one rig connection from another, and wakes it when it's displaced.
pub type RigKey = tasks.Notify

// Each rig connection that's let in gets the next number.
spec data ConnectionId { number: Int }

pub type Buffer {
  pub readonly capacity: Capacity,
  samples: Deque<Frozen<Sample>> = Deque(),  // Oldest first.
  pub readonly count: Size = 0,              // How many have ever been published.
  rig: RigKey? = none,
  is_rig_new: Bool = false,  // A rig has connected since the latest sample.
  published: ProofOnly<List<Sample>> = proof_only([]),
  connection: ProofOnly<ConnectionId> = proof_only(ConnectionId { number: 0 }),  // The latest.
  came_over: ProofOnly<List<ConnectionId>> = proof_only([]),  // Each published sample's connection.
}
  // Samples are numbered in turn, and the buffer has the latest of them, unchanged.
  claim @published.size == @count and @samples.size == min(@count, @capacity)
  claim every number in 0..@count { @published[number].number == number }
  claim every at in 0..@samples.size {
    @samples[at].value == @published[@count - @samples.size + at]
  }

  // A sample is marked exactly when the one before it came over a different connection.
  claim @came_over.size == @count
  claim every number in 0..@count {
    @published[number].is_resumed == (number > 0 and @came_over[number] != @came_over[number - 1])
  }

  claim if @came_over.last() is some(latest) {
    latest.number <= @connection.number and @is_rig_new == (latest != @connection)
  }

  // Nothing takes a sample back, not even a rig that comes or goes.
  claim every method {
    @capacity == old @capacity and (old @published).is_prefix_of(@published)
  }

pub type Lookup = found(Frozen<Sample>) | not_yet | dropped

// A subscriber that's `backlog` samples behind the newest still finds `history` before its own.
pub fn Buffer.new(history: SampleCount, backlog: SampleCount) -> Buffer {
  claim result.count == 0 and result.capacity == history + 1 + backlog

  Buffer { capacity: history + 1 + backlog }
}

// A little more than the memory that the buffer takes once it's full.
pub fn Buffer.full_size(self, pack: Pack) -> Int { @capacity * (160 + 10 * pack.channel_count()) }

// However the rig's connection ends, dropping this lets the next rig in.
pub unique type Rig { pub readonly key: RigKey } cleanup Feed.detach_rig(key)

// Two rigs would interleave their samples. So if there's one already, a takeover displaces it, and
// any other newcomer gets none.
pub fn Buffer.attach_rig(edit self, is_takeover: Bool) -> Rig? {
  claim (result is none) == (old @rig is not none and not is_takeover)
  claim match result {
    none => @rig == old @rig and @connection == old @connection
    some(rig) => @rig == rig.key and @connection.number == old @connection.number + 1
  }

  if @rig is some(displaced) {
    if not is_takeover { return none }
    displaced.wake_all()
  }

  key = tasks.Notify.new()
  @rig = key
  @is_rig_new = true
  @connection = proof_only(ConnectionId { number: @connection.number + 1 })
  Rig { key }
}

pub fn Buffer.detach_rig(edit self, key: RigKey) {
  // A displaced rig doesn't free its successor's place.
  claim @rig == if old @rig == key { none } else { old @rig }

  if @is_rig(key) { @rig = none }
}

pub fn Buffer.is_rig(self, key: RigKey) -> Bool { @rig == key }

pub fn Buffer.next_number(self) -> Size {
  claim result == @published.size

  @count
}

// Adds a sample, and drops the oldest if the buffer is full. Returns false, and adds nothing, if
// the sample isn't from the present rig, or would leave a gap or repeat a number.
pub fn Buffer.publish(edit self, sender: RigKey, take sample: Sample) -> Bool {
  claim result == (old @rig == sender and old sample.number == old @count)
  claim @published
    == if result {
      old @published + [Sample { ..old sample, is_resumed: @published[old @count].is_resumed }]
    } else {
      old @published
    }

  claim if result { @came_over == old @came_over + [old @connection] }
  claim @rig == old @rig and @connection == old @connection

  if not @is_rig(sender) or sample.number != @count { return false }
  sample.is_resumed = @is_rig_new and @count > 0
  @is_rig_new = false
  @came_over = proof_only(@came_over + [@connection])
  if @samples.size >= @capacity { @samples.pop_front() }
  @published = proof_only(@published + [sample])
  @samples.push_back(Frozen.of(sample))
  @count += 1
  sample_added.wake_all()
  true
}

pub fn Buffer.get(self, number: Size) -> Lookup {
  claim match result {
    :found(sample) => number < @count and sample.value == @published[number]
    :not_yet => number >= @count
    :dropped => number < @count - @capacity
  }

  if number >= @count { return :not_yet }
  sample = @samples.get(number - (@count - @samples.size)) else return :dropped
  :found(sample)
}
