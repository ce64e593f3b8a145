// Keeps track of an event whose sensors may fail, for channels that are watched together.
//
// When the channel that's past the level fails, the rest look clear. Rearming then would fire again
// as soon as it came back, and waiting for it would silence the rest. So the event is set aside,
// and recognized by its readings if it comes back.
import ./pack { Channels, Reading, Sample }
import ./trigger { Condition, Zone }

// An event is `hidden` if no reading shows it, but it hasn't been seen to end.
type Status = over | in_view | hidden

pub type Event {
  status: Status = :over,
  latest: List<Reading?> = [],  // What each channel last read in the event.
}

pub fn Event.new() -> Event { Event {} }

// Takes the next sample, and returns the zone that it counts as.
pub fn Event.observe(edit self, condition: Condition, sample: Sample) -> Zone {
  channels = condition.channels
  zone = condition.zone(sample) else return :between
  if @status is :over {
    if zone is :tripped {
      self = Event { status: :in_view, latest: sample.readings_of(channels) }
    }

    return zone
  }

  if zone is :clear and channels.all(channel => sample.readings[channel].reading() is not none) {
    @status = :over
    return :clear
  }

  goes_on = zone is not :clear
    and (@status is :in_view or condition.is_same_event(@latest, sample.readings_of(channels)))
  if goes_on or zone is :tripped {
    @remember(channels, sample)
    @status = :in_view
    return if goes_on { :between } else { :tripped_anew }
  }

  // It's a recovery only if the sensors that work now were enough to show the event.
  if zone is :clear and condition.holds(@still_read(channels, sample)) {
    @remember(channels, sample)
    @status = if condition.holds(@latest) { :hidden } else { :over }
    return :clear
  }

  @status = :hidden
  :between
}

fn Event.remember(edit self, channels: Channels, sample: Sample) {
  for at, channel in channels {
    if sample.readings[channel].reading() is some(reading) { @latest[at] = reading }
  }
}

// The event's readings, without those whose sensors are now out.
fn Event.still_read(self, channels: Channels, sample: Sample) -> List<Reading?> {
  List.filled_by(channels.size, at => {
    if sample.readings[channels[at]].reading() is none { none } else { @latest[at] }
  })
}
