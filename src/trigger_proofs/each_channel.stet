// With `each`, a channel is watched as if it had the trigger to itself. None of this is built.
part of watcher

// A channel is named exactly when the same trigger would fire with only that channel in its list.
// Unless there's a median, that one needn't even have `each`.
pub proof fn is_named_as_if_alone(
  trigger: Trigger,
  alone: Trigger,
  channel: Size,
  earlier: [Sample],
  sample: Sample,
) {
  require trigger.scope is :each(_) and trigger.condition.channels.has(channel)
  require alone.kind == trigger.kind
  require alone.condition == Condition { ..trigger.condition, channels: [channel] }
  require alone.scope == trigger.scope
    or (alone.scope is :together and trigger.scope is :each(none))
  require every seen in earlier + [sample] { channel < seen.readings.size }
  claim named_at(trigger, earlier, sample).has(channel) == fires_at(alone, earlier, sample)

  if alone.scope is :together {
    fires_plainly_unless_partial(alone.kind, alone.condition, earlier, sample)
    prove plain_cue(alone.condition, sample) == channel_cue(trigger, channel, sample)
    prove plain_cues(alone.condition, earlier) == channel_cues(trigger, channel, earlier)
  }
}
