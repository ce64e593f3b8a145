// Turns the feed's samples into one subscriber's captures.
//
// A subscription reads the feed through a single cursor. When its trigger fires, the cursor jumps
// back to the start of the lead-up, and then runs on into the live samples. So there's no handover
// from history to live readings at which a sample could be lost or repeated.
import ./pack { Channels, Sample, SampleCount }
import ./trigger { Detector, Trigger }

// `before` and `after` count the samples on each side of the one at which the trigger fires.
pub data Request { channels: Channels, before: SampleCount, after: SampleCount, trigger: Trigger }

// The sample numbers that a capture covers, and how much of the lead-up it lacks.
pub data Window { fired_at: Size, first: Size, last: Size, missing: Size }

pub type Message =
  | begin(Window)
  | again(Size)  // The trigger has fired again within a capture, at the sample that follows.
  | sample(Frozen<Sample>)
  | end

pub type Subscription {
  pub readonly request: Request,
  history: SampleCount,       // The longest lead-up that the feed keeps.
  pub readonly cursor: Size,  // The sample that `accept` needs next.
  unwatched: Size,            // The first sample that the trigger hasn't seen.
  detector: Detector,
  capture: Window? = none,
}

// The trigger watches from sample `start` on, but a lead-up can reach back before that.
pub fn Subscription.new(take request: Request, history: SampleCount, start: Size) -> Subscription {
  detector = Detector.new(request.trigger.kind)
  Subscription { request, history, cursor: start, unwatched: start, detector }
}

// Takes the sample at the cursor, and returns what to tell the subscriber.
pub fn Subscription.accept(edit self, sample: Frozen<Sample>) -> List<Message> {
  require sample.number == @cursor

  // The trigger has already seen a lead-up's samples, and mustn't fire on them again.
  var fires = false
  if sample.number == @unwatched {
    fires = @detector.observe(@request.trigger.condition.zone(sample.value))
    @unwatched += 1
  }

  if @capture is some(capture) {
    var messages = List<Message>()
    if fires { messages.push(:again(sample.number)) }
    messages.push(:sample(sample))
    if sample.number == capture.last {
      messages.push(:end)
      @capture = none
    }

    @cursor += 1
    messages
  } else if fires {
    window = window_around(sample.number, @request, @history)
    @capture = window
    @cursor = window.first
    [:begin(window)]
  } else {
    @cursor += 1
    []
  }
}

fn window_around(fired_at: pack.SampleNumber, request: Request, history: SampleCount) -> Window {
  lead_up = min(request.before, min(history, fired_at))
  Window {
    fired_at,
    first: fired_at - lead_up,
    last: fired_at + request.after,
    missing: request.before - lead_up,
  }
}
