// The buffer of recent samples, which is all that connections share.
//
// It's edited in place, so a panic here would end the whole broker.
must not panic

import tasks
import ./pack { Pack, Sample, SampleCount }

pub const sample_added = tasks.Notify.new()

pub shared port Feed = Buffer { attach_rig, detach_rig, publish, next_number, get }

type Capacity = Int where 1 <= it <= 2_000_000_001  // A history, a sample and a backlog.

// Each rig connection that's let in gets the next number.
spec data ConnectionId { number: Int }

pub type Buffer {
  pub readonly capacity: Capacity,
  samples: Deque<Frozen<Sample>> = Deque(),  // Oldest first.
  pub readonly count: Size = 0,              // How many have ever been published.
  has_rig: Bool = false,
  is_rig_new: Bool = false,  // A rig has connected since the latest sample.
  published: ProofOnly<List<Sample>> = proof_only([]),
  connection: ProofOnly<ConnectionId> = proof_only(ConnectionId { number: 0 }),  // The latest.
  came_over: ProofOnly<List<ConnectionId>> = proof_only([]),  // Each published sample's connection.
}
  // Samples are numbered in turn, and the buffer has the latest of them, unchanged.
  claim @published.size == @count and @samples.size == min(@count, @capacity)
  claim every number in 0..@count { @published[number].number == number }
  claim every at in 0..@samples.size {
    @samples[at].value == @published[@count - @samples.size + at]
  }

  // A sample is marked exactly when the one before it came over a different connection.
  claim @came_over.size == @count
  claim every number in 0..@count {
    @published[number].is_resumed == (number > 0 and @came_over[number] != @came_over[number - 1])
  }

  claim if @came_over.last() is some(latest) {
    latest.number <= @connection.number and @is_rig_new == (latest != @connection)
  }

  // Nothing takes a sample back, not even a rig that comes or goes.
  claim every method {
    @capacity == old @capacity and (old @published).is_prefix_of(@published)
  }

pub type Lookup = found(Frozen<Sample>) | not_yet | dropped

// A subscriber that's `backlog` samples behind the newest still finds `history` before its own.
pub fn Buffer.new(history: SampleCount, backlog: SampleCount) -> Buffer {
  claim result.count == 0 and result.capacity == history + 1 + backlog

  Buffer { capacity: history + 1 + backlog }
}

// A little more than the memory that the buffer takes once it's full.
pub fn Buffer.full_size(self, pack: Pack) -> Int { @capacity * (160 + 10 * pack.channel_count()) }

// However the rig's connection ends, dropping this lets the next rig in.
pub unique type Rig {} cleanup Feed.detach_rig()

// Returns none if there's a rig already, since two would interleave their samples.
pub fn Buffer.attach_rig(edit self) -> Rig? {
  claim @connection.number - old @connection.number == if result is none { 0 } else { 1 }

  if @has_rig { return none }
  @has_rig = true
  @is_rig_new = true
  @connection = proof_only(ConnectionId { number: @connection.number + 1 })
  Rig {}
}

pub fn Buffer.detach_rig(edit self) { @has_rig = false }

pub fn Buffer.next_number(self) -> Size {
  claim result == @published.size

  @count
}

// Adds a sample, and drops the oldest if the buffer is full. Returns false, and adds nothing, if
// the sample would leave a gap or repeat a number.
pub fn Buffer.publish(edit self, take sample: Sample) -> Bool {
  claim result == (old sample.number == old @count)
  claim @published
    == if result {
      old @published + [Sample { ..old sample, is_resumed: @published[old @count].is_resumed }]
    } else {
      old @published
    }

  claim if result { @came_over == old @came_over + [old @connection] }

  if sample.number != @count { return false }
  sample.is_resumed = @is_rig_new and @count > 0
  @is_rig_new = false
  @came_over = proof_only(@came_over + [@connection])
  if @samples.size >= @capacity { @samples.pop_front() }
  @published = proof_only(@published + [sample])
  @samples.push_back(Frozen.of(sample))
  @count += 1
  sample_added.wake_all()
  true
}

pub fn Buffer.get(self, number: Size) -> Lookup {
  claim match result {
    :found(sample) => number < @count and sample.value == @published[number]
    :not_yet => number >= @count
    :dropped => number < @count - @capacity
  }

  if number >= @count { return :not_yet }
  sample = @samples.get(number - (@count - @samples.size)) else return :dropped
  :found(sample)
}
