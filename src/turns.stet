// Shares the one core among the connections, which run in rounds.
//
// In a round, the rig publishes hundreds of samples if it has them, and each subscriber sends one
// batch. Those that are behind with overlapping captures queue, and get one batch between them. If
// any other falls far behind, the rig takes short turns so that it isn't overrun.
import semaphore
import tasks
import server/listener
import ./feed { Feed }
import ./pack { SampleCount }
import ./subscription { Subscription }

// A subscriber with little to send covers a full turn of the rig in one batch. One whose captures
// don't overlap covers a short turn, however much it has to send.
pub const full_turn_samples = 512
pub const short_turn_size = 8 << 10

// A subscriber misses a few rounds whenever its socket fills, so its request has to outlast those.
const short_turns_per_request = 16

pub shared port ShortTurns = ShortTurnCount { request, is_turn_over, use_one }

// `names_size` is the most that names can add to a sample, for the subscribers that asked.
pub data ShortTurnCount { left: Size = 0, names_size: Size = 0 }

pub fn ShortTurnCount.request(edit self, names_size: Size) {
  @names_size = if @left > 0 { max(@names_size, names_size) } else { names_size }
  @left = short_turns_per_request
}

// Names count toward a short turn, since they can fill a batch however little the rig sends.
pub fn ShortTurnCount.is_turn_over(self, bytes: Size, samples: Size) -> Bool {
  @left > 0 and bytes + samples * @names_size >= short_turn_size
}

pub fn ShortTurnCount.use_one(edit self) {
  if @left > 0 { @left -= 1 }
}

// It has one permit, which is held for one round. It's never held during a write, which may stall.
pub shared port OverlapQueue = semaphore.Semaphore

// What the rig has published in this turn. The listener also ends a turn, after a millisecond.
pub data RigTurn { backlog: SampleCount, bytes: Size = 0, samples: Size = 0 }

// Counts a sample, and lets the subscribers run if that ends the turn.
pub fn RigTurn.after_sample(edit self, line_size: Size) {
  @bytes += line_size
  @samples += 1
  if @samples >= min(full_turn_samples, leeway(@backlog))
      or ShortTurns.is_turn_over(@bytes, @samples) {
    @bytes = 0
    @samples = 0
    ShortTurns.use_one()
    _ = tasks.sleep(0s)
  }
}

// How far a subscriber falls behind before the rig slows for it. It may only find out a turn later,
// so that's the most that a turn can add, too.
fn leeway(backlog: SampleCount) -> Size { backlog / 4 }

// Where a subscription stood when it last had nothing left to send.
pub type Pace { backlog: SampleCount, unwatched: Size, repeats: Size }

pub fn Pace.new(subscription: Subscription, backlog: SampleCount) -> Pace {
  Pace { backlog, unwatched: subscription.unwatched, repeats: subscription.repeats }
}

pub fn Pace.note_caught_up(edit self, subscription: Subscription) {
  self = Pace.new(subscription, @backlog)
}

// Waits until a subscriber that has more to send may make its next batch.
pub fn Pace.wait_for_turn(self, subscription: Subscription) {
  match @priority(subscription, Feed.next_number()) {
    :urgent => {
      ShortTurns.request(subscription.request.names_size())
      give_way()
    }
    :normal => give_way()
    :queued => semaphore.with_permit(OverlapQueue, give_way) catch tasks.CancelReason(_) {
      fail listener.EndReason.draining
    }
  }
}

type Priority = urgent | normal | queued

// Overlapping captures could need any amount of work, so the rig doesn't slow for them. But one
// lead-up costs the same whether or not it overlaps, so it takes more than that to be queued.
fn Pace.priority(self, subscription: Subscription, published: Size) -> Priority {
  // Captures that barely overlap cost about as much as one long one, and are treated like it.
  excess_repeats = subscription.repeats - @repeats - (subscription.unwatched - @unwatched) / 10
  if excess_repeats > subscription.longest_lead_up() { return :queued }
  is_far_behind = published - subscription.unwatched > leeway(@backlog)
  if is_far_behind and excess_repeats <= 0 { :urgent } else { :normal }
}

// Lets the other connections run, and fails only in a shutdown. `tasks.yield_now` wouldn't do,
// since it leaves each busy task a whole millisecond.
pub fn give_way() {
  claim tasks.Tasks.sleep called

  if tasks.sleep(0s) is not :woke { fail listener.EndReason.draining }
}
