// Turns the feed's samples into one subscriber's captures.
//
// A subscription reads the feed through a single cursor. When its trigger fires, the cursor jumps
// back to the start of the lead-up, and then runs on into the live samples. So there's no handover
// from history to live readings at which a sample could be lost or repeated.
import ./feed { Buffer }
import ./pack { Channels, Sample, SampleCount }
import ./trigger { Trigger }
import ./watcher { Firing, Watcher, fires_at, named_at }

// `before` and `after` count the samples on each side of the one at which the trigger fires.
pub data Request { channels: Channels, before: SampleCount, after: SampleCount, trigger: Trigger }

// The most bytes that the names on one line can take. None is longer than `cell1000,`.
pub fn Request.names_size(self) -> Size {
  if @trigger.scope is :together { 0 } else { 9 * @trigger.condition.channels.size }
}

// The sample numbers that a capture covers, and how much of the lead-up it lacks.
pub data Window { fired_at: Size, first: Size, last: Size, missing: Size }

pub type Message =
  | begin(Window, Firing)
  | resumed(Size)  // The rig had reconnected before the sample that follows.
  // The trigger has fired again within a capture, at the sample that follows.
  | again(Size, Firing)
  | sample(Frozen<Sample>)
  | end

pub type Subscription {
  pub readonly request: Frozen<Request>,
  history: SampleCount,            // The longest lead-up that the feed keeps.
  pub readonly cursor: Size,       // The sample that `accept` needs next.
  pub readonly unwatched: Size,    // The first sample that the trigger hasn't seen.
  unsent: Size = 0,                // The sample after the latest that has been sent.
  pub readonly repeats: Size = 0,  // How many times a capture has had a sample of an earlier one.
  watcher: Watcher,
  capture: Window? = none,
  pub readonly sent: ProofOnly<List<Message>> = proof_only([]),
}
  claim @watcher.follows(@request.trigger)

  // The cursor is never further back than the longest lead-up of the last sample that was watched.
  claim @cursor >= @unwatched - 1 - @history

  // A subscriber that checks every message never finds a fault, and expects the cursor's sample
  // next.
  claim match @capture {
    none => progress(@sent) is :between_captures and @cursor == @unwatched
    some(window) => progress(@sent) is :in_capture(next, last)
      and next == @cursor
      and last == window.last
      and @cursor <= last
      and @cursor <= @unwatched <= last + 1
  }

// The trigger watches from sample `start` on, but a lead-up can reach back before that.
pub fn Subscription.new(
  take request: Frozen<Request>,
  history: SampleCount,
  start: Size,
) -> Subscription {
  claim result.request == old request and result.history == history
  claim result.cursor == start and result.unwatched == start
  claim result.sent.size == 0 and result.watcher.seen().size == 0

  watcher = Watcher.new(request.trigger)
  Subscription { request, history, cursor: start, unwatched: start, watcher }
}

pub fn Subscription.longest_lead_up(self) -> SampleCount { min(@request.before, @history) }

// Takes the sample at the cursor, and returns what to tell the subscriber.
pub fn Subscription.accept(edit self, sample: Frozen<Sample>) -> List<Message> {
  require sample.number == @cursor
  claim @sent == old @sent + result
  claim @request == old @request and @history == old @history

  // The trigger sees each sample once, and the subscriber is told just when it should fire.
  spec is_new = sample.number == old @unwatched
  claim @unwatched == if is_new { old @unwatched + 1 } else { old @unwatched }
  claim @watcher.seen()
    == if is_new { (old @watcher).seen() + [sample.value] } else { (old @watcher).seen() }
  claim result.any(message => message is :begin(_, _) | :again(_, _))
    == (is_new and fires_at(@request.trigger, (old @watcher).seen(), sample.value))

  spec named = named_at((old @request).trigger, (old @watcher).seen(), sample.value)
  claim every message in result {
    match message {
      :begin(window, firing) =>
        window == window_around(sample.number, @request, @history) and firing.by == named
      :sample(sent) => sent.value == sample.value
      :resumed(number) => number == sample.number
      :again(number, firing) => number == sample.number and firing.by == named
      :end => true
    }
  }

  // A marked sample is always sent with one `resumed`, which comes first, and no other has any.
  spec is_marked = sample.is_resumed and result.any(message => message is :sample(_))
  claim every at, message in result { (message is :resumed(_)) == (is_marked and at == 0) }

  // Within a capture, no sample is held back.
  claim if old @capture is not none { result.any(message => message is :sample(_)) }

  // The trigger has already seen a lead-up's samples, and mustn't fire on them again.
  var firing: Firing? = none
  if sample.number == @unwatched {
    firing = @watcher.observe(@request.trigger, sample.value)
    @unwatched += 1
  }

  var messages = List<Message>()
  if @capture is some(capture) {
    if sample.is_resumed { messages.push(:resumed(sample.number)) }
    if firing is some(again) { messages.push(:again(sample.number, again)) }
    messages.push(:sample(sample))
    if sample.number < @unsent { @repeats += 1 } else { @unsent = sample.number + 1 }
    if sample.number == capture.last {
      messages.push(:end)
      @capture = none
    }

    @cursor += 1
  } else if firing is some(first) {
    window = window_around(sample.number, @request, @history)
    messages.push(:begin(window, first))
    @capture = window
    @cursor = window.first
  } else {
    @cursor += 1
  }

  @sent = proof_only(@sent + messages)
  messages
}

// A subscriber whose trigger is at most `backlog` samples behind finds the sample that it needs,
// even if that's the first of the longest lead-up.
pub proof fn is_served_within_backlog(
  subscription: Subscription,
  buffer: Buffer,
  backlog: SampleCount,
) {
  require buffer.capacity == Buffer.new(subscription.history, backlog).capacity
  require buffer.count - subscription.unwatched <= backlog
  claim buffer.get(subscription.cursor) is not :dropped
}

fn window_around(fired_at: pack.SampleNumber, request: Request, history: SampleCount) -> Window {
  claim result.fired_at == fired_at and result.last - fired_at == request.after

  // Each sample of the lead-up is either sent or counted as missing, and none that's kept is left
  // out.
  claim result.first <= fired_at and (fired_at - result.first) + result.missing == request.before
  claim result.missing == 0 or result.first == 0 or fired_at - result.first == history
  claim fired_at - result.first <= history

  lead_up = min(request.before, min(history, fired_at))
  Window {
    fired_at,
    first: fired_at - lead_up,
    last: fired_at + request.after,
    missing: request.before - lead_up,
  }
}

// Where a wary subscriber stands after some messages. Within a capture it accepts only the next
// sample, and the end only after the last. Between captures it accepts only the start of one.
spec type Progress = between_captures | in_capture(next: Int, last: Int) | found_fault

spec fn progress(messages: [Message]) -> Progress {
  message = messages.last() else return :between_captures
  match (progress(messages[..messages.size - 1]), message) {
    (:between_captures, :begin(window, _)) => :in_capture(window.first, window.last)
    (:in_capture(next, last), :resumed(number) | :again(number, _)) if number == next =>
      :in_capture(next, last)
    (:in_capture(next, last), :sample(sample)) if sample.number == next and next <= last =>
      :in_capture(next + 1, last)
    (:in_capture(next, last), :end) if next == last + 1 => :between_captures
    else => :found_fault
  }
}
