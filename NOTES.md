# Notes
There are no open questions about the spec.

## Rules that must always hold
1. I hear no readings until my trigger fires, and none after its capture ends.
2. My capture runs from history into live readings with no gap and no repeated sample. If the
   broker can't keep to that, it tells me and hangs up.
3. A condition that simply stays true fires only once, and once my trigger has rearmed, I'm told of
   the next event. For a spread whose sensors fail, that holds only as far as rule 13 and README.md's
   "When a spread comes back" say.
4. If there's too little history, my capture says exactly how many samples are missing.
5. The readings that I get are the ones that the rig sent, for the channels that I named. A `nan`
   never disconnects the rig, and it reaches me as `nan`, never as a number.
6. Another engineer doesn't hold up the rig or spoil my captures, whether their connection is slow or
   broken or their trigger fires all the time. Nor does a burst cut me off, if I read promptly and my
   captures don't overlap. No event is dropped to achieve that, so when there's more work than the
   broker can do, there are two exceptions:
   - Subscribers whose captures overlap share the time that's left. They fall behind until they're told
     that they're too slow, so while mine overlap, others can delay me or cut me off. Captures count as
     overlapping once I've been sent over one repeated sample for every ten new ones that my trigger
     has watched, since I last caught up.
   - The rig is slowed for any other work. That includes captures that don't overlap, the first
     lead-ups of very many noisy triggers, and triggers that together need more than the one core.
7. Only one rig publishes at a time, and a takeover never skips or repeats a number.
8. Two neighboring samples in my capture have a `resumed` line between them exactly when they came
   over different rig connections.
9. With `each`, a channel is named at a sample exactly when that trigger on that channel alone would
   fire there. Other channels affect it only through the median.
10. Without `each`, a list is one condition, and I'm never sent `by`. The list's order never changes
    when it fires. Nor does adding a channel whose sensor never works.
11. A trigger that names none of the failed channels, in either list, fires exactly as if they had
    readings.
12. Moving all of a sample's readings by the same amount never changes when a spread or a `from median`
    trigger fires, or whom it names, whichever sensors have failed.
13. Once a spread has been seen with all of its sensors working, and while their readings stay the
    same, no pattern of failures and returns fires it again.

## Other rules
### Triggers and captures
- A trigger watches from the sample that its `ok` line names. Its lead-up can reach back before
  that, but an earlier event doesn't fire it.
- A dip that was under way at the first sample doesn't fire, since its length isn't known.
- A reading's difference from a median is never refused, even if it's over a billion.
- A firing within a capture doesn't extend that capture or start another.
- Readings are sent without trailing zeros, however the rig spelled them.
- A trigger that could never work is refused: a `rearm` past its level, a dip `within 0`, a spread
  that's negative or has only one channel, and `from median` without `each`. So is any list that
  names a channel twice.

### Failed sensors
- A sample with too few readings to judge neither starts an event nor ends one. So if one channel of
  a list is past the level before a total outage, and another is after it, that's one event.
- Except in a spread, a sensor that fails during an event is still in that event if it comes back
  short of `rearm`, however much later, and even if its list has fired for others meanwhile.
- A channel that's short of `rearm` during a list's event is in that event, even if it never passed
  the level. But it can't end a dip.
- A median can move because a sensor fails or comes back, and that can trip or rearm other channels.

### Connections
- If the rig disconnects, subscriptions and open captures wait for it. A half-sent line is dropped.
- A subscriber may be silent for any time, and its blanks are ignored. Anything else that it sends is
  refused, even before the line ends.
- After a subscriber's `error`, the broker closes only its sending side, so that nothing unread is
  lost. The connection keeps its place until the subscriber closes it too.
- A shutdown doesn't wait for the rig. Samples that are read after it begins may reach nobody.
