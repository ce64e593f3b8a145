# Notes

## Open questions
- Should a dip be forgotten if its sensor comes back healthy just as another cell dips? On
  `3.3 3.3 / 2.9 3.3 / nan 3.3 / 3.3 2.9 / 3.3 3.3`, the list had rearmed, so cell2's dip is a new one
  and replaces cell1's. It fires with a length of 1, not 3. Had cell2's sensor died instead of
  recovering, neither would be reported.

## Rules that must always hold
1. I hear no readings until my trigger fires, and none after its capture ends.
2. My capture runs from history into live readings with no gap and no repeated sample. If the
   broker can't keep to that, it tells me and hangs up.
3. A condition that simply stays true fires only once.
4. Once my trigger has rearmed, I'm told of the next event.
5. If there's too little history, my capture says exactly how many samples are missing.
6. The readings that I get are the ones that the rig sent, for the channels that I named.
7. Another engineer's slow or broken connection doesn't hold up the rig or spoil my captures.
8. However often another engineer's trigger fires, it doesn't hold up the rig or my captures. No
   event is dropped for that: a subscriber whose overlapping captures need more than the broker can
   send falls behind, until it's told that it's too slow.
9. A burst doesn't cut me off, if I read promptly and my captures don't overlap.
10. Two neighboring samples in my capture have a `resumed` line between them exactly when they came
    over different rig connections.
11. Only one rig publishes at a time, and a takeover never skips or repeats a number.
12. With `each`, a channel is named at a sample exactly when that trigger on that channel alone would
    fire there. Other channels affect it only through the median.
13. Moving all of a sample's readings by the same amount never changes when a `from median` trigger
    fires, or whom it names.
14. A subscription without `each` is never sent `by`, and its channels are one condition.
15. A `nan` reading never disconnects the rig. In a capture it reaches me as `nan`, never as a number.
16. A trigger that names none of the failed channels, in either list, fires exactly as if they had
    readings.
17. The order of a list without `each` never changes when it fires. Nor does adding a channel whose
    sensor never works.
18. Moving all of one sample's readings by the same amount never changes when a spread fires,
    whichever sensors have failed.
19. Once a spread has been seen with all of its sensors working, and while their readings stay the
    same, no pattern of failures and returns fires it again.

## Other rules
- If captures that don't overlap need more than the broker can send, it slows the rig: rule 9 comes
  before rule 8. That includes the first lead-ups of noisy triggers, if very many fire together.
- The same goes if the triggers together need more than the one core, as very many medians can.
- There's no sign-in. Anyone who can reach the port can subscribe, or take over as the rig.
- Nothing is saved, so history doesn't survive a restart, and numbers start again from 0.
- A firing within a capture is marked. It doesn't extend that capture or start another.
- A subscriber that stops reading keeps its place until it reads again or disconnects. A shutdown may
  reset it, which loses all that it hadn't received.
- A trigger watches from the sample that its `ok` line names. Its lead-up can reach back before
  that, but an earlier event doesn't fire it.
- A trigger keeps watching during its capture, so it can rearm there. Two captures that are close
  together can share samples, since each has its whole lead-up.
- Without `each`, while one cell stays past the level, a second that passes it isn't a new event.
- With `each`, channels that fire at the same sample give one capture, or one `again`.
- A median, and a reading's difference from it, are never rounded or refused.
- A dip that was under way at the first sample doesn't fire, since its length isn't known. One
  whose sensor was out then counts from its first reading under the level.
- If the rig disconnects, subscriptions and open captures wait for it. Numbers carry on where they
  stopped. A half-sent line is dropped.
- Readings and levels lie within a billion of zero, and one with more than six decimal places is
  refused and not rounded. Readings are sent without trailing zeros.
- A count is at most a billion, and a request or a sample at most 64 KiB. A list can't name a
  channel twice.
- A trigger that could never work is refused: a `rearm` past its level, a dip `within 0`, or a
  spread that's negative or has only one channel. So are `each spread`, `from median` without `each`,
  and `from median` where the two lists together name only one channel, or mix cells, temperatures
  and current.
- A subscriber may be silent for any time, and its blanks are ignored. Anything else that it sends is
  refused, even before the line ends.
- After a subscriber's `error`, the broker closes only its sending side, so that nothing unread is
  lost. The connection keeps its place until the subscriber closes it too.
- Captures count as overlapping once a subscriber has been sent over one repeated sample for every
  ten new ones that its trigger has watched, since it last caught up.
- A shutdown doesn't wait for the rig. Samples that are read after it begins may reach nobody.
- Subscribers can have all but four of the broker's places, so that the rig can always reconnect.
- The broker doesn't start if its full buffer wouldn't fit in memory, or if it has no place for a
  subscriber.

### Failed sensors
- A sample with too few readings to judge neither starts an event nor ends one. So if one channel of
  a list is past the level before a total outage, and another is after it, that's one event.
- A sensor that fails during an event is still in that event if it comes back short of `rearm`,
  however much later, and even if its list has fired for others meanwhile. A spread goes by
  README.md's "When a spread comes back", which is a guess: rules 3 and 4 hold for it only as far as
  rule 19 and that section say.
- A dip of several channels is forgotten if another begins before it has been seen to end. That takes
  a clear sample in between, in which all of its sensors were out.
- A channel that's short of `rearm` during a list's event is in that event, even if it never passed
  the level. But it can't end a dip.
- A median can move because a sensor fails or comes back, and that can trip or rearm other channels.
