// A pack that moves as a whole changes nothing for `from median`. None of this is built.
part of watcher

// Moving all of each sample's readings by its own amount changes nothing for `from median`.
pub proof fn median_ignores_common_moves(
  trigger: Trigger,
  run: [Sample],
  moved: [Sample],
  amounts: [Int],
  at: Int,
) {
  require trigger.scope is :each(some(_))
  require 0 <= at < run.size and moved.size == run.size and amounts.size == run.size
  require every i, sample in run { is_moved(trigger, sample, moved[i], amounts[i]) }
  claim named_at(trigger, moved[..at], moved[at]) == named_at(trigger, run[..at], run[at])
  claim fires_at(trigger, moved[..at], moved[at]) == fires_at(trigger, run[..at], run[at])

  prove every channel in trigger.condition.channels {
    every i, sample in run {
      channel_cue(trigger, channel, moved[i]) == channel_cue(trigger, channel, sample)
    }
  } by {
    cue_ignores_common_move(trigger, channel, sample, moved[i], amounts[i])
  }

  prove every channel in trigger.condition.channels {
    channel_fires(trigger, channel, moved[..at], moved[at])
      == channel_fires(trigger, channel, run[..at], run[at])
  }

  prove firing_channels(trigger, moved[..at], moved[at])
    == firing_channels(trigger, run[..at], run[at])
}

proof fn cue_ignores_common_move(
  trigger: Trigger,
  channel: Size,
  sample: Sample,
  moved: Sample,
  amount: Int,
) {
  require trigger.scope is :each(some(_)) and trigger.condition.channels.has(channel)
  require is_moved(trigger, sample, moved, amount)
  claim channel_cue(trigger, channel, moved) == channel_cue(trigger, channel, sample)

  if trigger.scope is :each(some(channels)) {
    readings_move_together(channels, sample, moved, amount)
    values = millionths(sample, channels)
    if values.size > 0 {
      median_moves_with_values(values, millionths(moved, channels), amount)
    }
  }
}

proof fn readings_move_together(channels: [Size], sample: Sample, moved: Sample, amount: Int) {
  require every channel in channels { is_channel_moved(channel, sample, moved, amount) }
  claim millionths(moved, channels) == millionths(sample, channels).map(value => value + amount)

  if channels.size > 0 {
    readings_move_together(channels[..channels.size - 1], sample, moved, amount)
  }
}

// Whether each reading that the trigger uses is higher in `moved` by `amount` millionths.
spec fn is_moved(trigger: Trigger, sample: Sample, moved: Sample, amount: Int) -> Bool {
  trigger.scope is :each(some(median_of))
    and every channel in trigger.condition.channels + median_of {
      is_channel_moved(channel, sample, moved, amount)
    }
}
