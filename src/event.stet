// Keeps track of an event whose sensors may fail, for channels that are watched together.
//
// When the channel that's past the level fails, the rest look clear. Rearming then would fire again
// as soon as it came back, and waiting for it would silence the rest. So the event is set aside,
// and recognized by its readings if it comes back.
import ./pack { Reading }
import ./trigger { Condition, Zone }

// An event is `hidden` if no reading shows it, but it hasn't been seen to end.
type Status = over | in_view | hidden

pub type Event {
  status: Status = :over,
  latest: List<Reading?> = [],  // What each channel last read in the event.
}

pub fn Event.new() -> Event { Event {} }

// Takes the next readings of the condition's channels, and returns the zone that they count as.
pub fn Event.observe(edit self, condition: Condition, readings: [Reading?]) -> Zone {
  zone = condition.zone(readings) else return :between
  if @status is :over {
    if zone is :tripped { self = Event { status: :in_view, latest: readings } }
    return zone
  }

  if zone is not :clear and (@status is :in_view or condition.is_same_event(@latest, readings)) {
    self = Event { status: :in_view, latest: @updated(readings) }
    return :between
  }

  if zone is :tripped {
    self = Event { status: :in_view, latest: @updated(readings) }
    return :tripped_anew
  }

  // It's a recovery only if the sensors that work now were enough to show the event.
  if zone is :clear and condition.holds(@still_read(readings)) {
    @latest = @updated(readings)
    @status = if condition.holds(@latest) { :hidden } else { :over }
    return :clear
  }

  @status = :hidden
  :between
}

fn Event.updated(self, readings: [Reading?]) -> List<Reading?> {
  List.filled_by(readings.size, at => readings[at] else @latest[at])
}

// The event's readings, without those whose sensors are now out.
fn Event.still_read(self, readings: [Reading?]) -> List<Reading?> {
  List.filled_by(readings.size, at => if readings[at] is none { none } else { @latest[at] })
}
