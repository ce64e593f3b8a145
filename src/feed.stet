// The buffer of recent samples, which is all that connections share.
//
// It's edited in place, so a panic here would end the whole broker.
must not panic

import tasks
import ./pack { Pack, Sample, SampleCount }

pub const sample_added = tasks.Notify.new()

pub shared port Feed = Buffer { attach_rig, detach_rig, publish, next_number, get }

type Capacity = Int where 1 <= it <= 2_000_000_001  // A history, a sample and a backlog.

pub type Buffer {
  pub readonly capacity: Capacity,
  samples: Deque<Frozen<Sample>> = Deque(),  // Oldest first.
  pub readonly count: Size = 0,              // How many have ever been published.
  has_rig: Bool = false,
  published: ProofOnly<List<Sample>> = proof_only([]),
}
  // Samples are numbered in turn, and the buffer has the latest of them, unchanged.
  claim @published.size == @count and @samples.size == min(@count, @capacity)
  claim every number in 0..@count { @published[number].number == number }
  claim every at in 0..@samples.size {
    @samples[at].value == @published[@count - @samples.size + at]
  }

  // Nothing takes a sample back, not even a rig that comes or goes.
  claim every method {
    @capacity == old @capacity and (old @published).is_prefix_of(@published)
  }

pub type Lookup = found(Frozen<Sample>) | not_yet | dropped

// A subscriber that's `backlog` samples behind the newest still finds `history` before its own.
pub fn Buffer.new(history: SampleCount, backlog: SampleCount) -> Buffer {
  claim result.count == 0 and result.capacity == history + 1 + backlog

  Buffer { capacity: history + 1 + backlog }
}

// A little more than the memory that the buffer takes once it's full.
pub fn Buffer.full_size(self, pack: Pack) -> Int { @capacity * (160 + 10 * pack.channel_count()) }

// However the rig's connection ends, dropping this lets the next rig in.
pub unique type Rig {} cleanup Feed.detach_rig()

// Returns none if there's a rig already, since two would interleave their samples.
pub fn Buffer.attach_rig(edit self) -> Rig? {
  if @has_rig { return none }
  @has_rig = true
  Rig {}
}

pub fn Buffer.detach_rig(edit self) { @has_rig = false }

pub fn Buffer.next_number(self) -> Size {
  claim result == @published.size

  @count
}

// Adds a sample, and drops the oldest if the buffer is full. Returns false, and adds nothing, if
// the sample would leave a gap or repeat a number.
pub fn Buffer.publish(edit self, take sample: Sample) -> Bool {
  claim result == (old sample.number == old @count)
  claim @published == if result { old @published + [old sample] } else { old @published }

  if sample.number != @count { return false }
  if @samples.size >= @capacity { @samples.pop_front() }
  @published = proof_only(@published + [sample])
  @samples.push_back(Frozen.of(sample))
  @count += 1
  sample_added.wake_all()
  true
}

pub fn Buffer.get(self, number: Size) -> Lookup {
  claim match result {
    :found(sample) => number < @count and sample.value == @published[number]
    :not_yet => number >= @count
    :dropped => number < @count - @capacity
  }

  if number >= @count { return :not_yet }
  sample = @samples.get(number - (@count - @samples.size)) else return :dropped
  :found(sample)
}
