# Triggered battery data feed

This is a TCP broker for battery engineers who share one test pack, and are each hunting a different
rare event. The test rig publishes samples of the pack's cell voltages, temperatures and current. Each
engineer subscribes with a trigger, such as a brief dip in any cell, and hears nothing until it fires.
The broker then sends a *capture*, which has the samples from just before the event and just after it.

## Try it
Build the broker, and start it for a pack with two cells and one temperature:

    stet build
    tmp/main --listen 127.0.0.1:9000 --cells 2 --temps 1

That pack's channels are `cell1`, `cell2`, `temp1` and `current`. Leave the broker running, and paste this
into bash in another terminal. It plays a subscriber on descriptor 3, who wants to know if a cell dips
under 3 V for at most two samples, and then plays the rig on descriptor 4.

```bash
exec 3<>/dev/tcp/127.0.0.1/9000 4<>/dev/tcp/127.0.0.1/9000
echo 'subscribe cell2,current before 5 after 1 when dip cells 3.0 within 2' >&3
head -n 1 <&3
cat >&4 <<END
rig
sample 0 1000 3.70 3.71 25 2
sample 1 1010 3.69 2.85 25 40
sample 2 1020 3.70 3.68 25 3
sample 3 1030 3.70 3.70 25 2
END
head -n 6 <&3
```
```
ok next 0 channels cell2 current
capture 2 first 0 last 3 missing 3
sample 0 1000 3.71 2
sample 1 1010 2.85 40
sample 2 1020 3.68 3
sample 3 1030 3.7 2
end
```

The trigger fired at sample 2, as cell2 recovered. The subscriber asked for five samples before that, but
there were only two, so the capture says that three are missing.

| Option | Meaning |
|-|-|
| `--listen` | Where the rig and the subscribers connect |
| `--cells`, `--temps` | How many of each the rig reads, from 1 to 1,000 |
| `--history` | The longest *lead-up*, which is the samples before an event. The default is 10,000 |
| `--backlog` | How many samples a subscriber may fall behind. The default is 50,000 |

## Find a bad cell
Start a fresh broker for four cells:

    tmp/main --listen 127.0.0.1:9001 --cells 4 --temps 1

This hunts for a cell that briefly falls more than 0.1 V behind the pack. The level is negative
because it applies to the cell's reading minus the median. The load pulse at sample 1 pulls every
cell down and fires nothing, but cell3's much smaller dip at sample 2 is caught as it ends.

```bash
exec 3<>/dev/tcp/127.0.0.1/9001 4<>/dev/tcp/127.0.0.1/9001
echo 'subscribe cells before 2 after 0 when each dip cells -0.1 within 5 from median cells' >&3
head -n 1 <&3
cat >&4 <<END
rig
sample 0 1000 3.90 3.91 3.90 3.89 25 2
sample 1 1010 2.90 2.91 2.88 2.89 25 200
sample 2 1020 3.80 3.81 3.62 3.79 25 2
sample 3 1030 3.80 3.81 3.78 3.79 25 2
END
head -n 5 <&3
```
```
ok next 0 channels cell1 cell2 cell3 cell4
capture 3 first 1 last 3 missing 0 by cell3
sample 1 1010 2.9 2.91 2.88 2.89
sample 2 1020 3.8 3.81 3.62 3.79
sample 3 1030 3.8 3.81 3.78 3.79
end
```

## The protocol
Each message is a line of words. A connection's first line makes it the rig or a subscriber, and is
answered by `ok next NUMBER channels NAME…`, which gives the next sample's number and the order of
the readings. Anything that's refused gets `error REASON`, and the connection is closed.

### The rig
    rig [takeover]
    sample NUMBER TIME READING…

There's one rig at a time, and its samples get no reply. Each has the next number, so a rig that
reconnects can't skip or repeat one. TIME is a whole number in any unit, and is passed on unchanged.
A reading has at most six decimal places, or is `nan` if its sensor has failed. That may have any
capitals and one sign, as in `NaN` or `-nan`. A rig that's silent for a minute is disconnected, so one
that pauses should send blank lines.

Plain `rig` is refused while a rig is connected. `rig takeover` is accepted either way, so a rig that
lost power needn't wait for its dead connection to time out. The old connection gets
`error another rig took over`. Nothing more from it is published, even if it had been sent already,
so the new rig carries on from the number in its `ok`.

### A subscriber
    subscribe CHANNELS before COUNT after COUNT when TRIGGER

CHANNELS is a list with commas, of names or the groups `cells`, `temps` and `all`. A connection has
one subscription, which lasts until the client closes it or its sending side.

| TRIGGER | It fires when |
|-|-|
| `above CHANNELS LEVEL` | any of the channels is over the level |
| `below CHANNELS LEVEL` | any is under it |
| `rise CHANNELS LEVEL` | as `above`, but not if that's already so at the first sample |
| `fall CHANNELS LEVEL` | as `below`, but not if that's already so at the first sample |
| `spread CHANNELS LEVEL` | the highest and the lowest differ by more than the level |
| `dip CHANNELS LEVEL within COUNT` | the channels recover, after at most COUNT samples under the level |

A trigger rearms once all of its channels are back at the level or short of it. For a noisy signal,
add `rearm LEVEL` to say how far back they must come, as in `rise current 50 rearm 45`. A dip then
lasts until that level too.

    each KIND CHANNELS LEVEL [within COUNT] [rearm LEVEL] [from median CHANNELS]

With `each`, every listed channel is watched as if it had the trigger to itself, so one that stays
past the level hides nothing. KIND is any of the above but `spread`. Every `capture` and `again` line
then ends in the channels that fired at that sample, in the trigger's order, as in
`again 43 by cell7,cell9`. They needn't be among those that you receive.

With `from median`, the level and `rearm` apply to a channel's reading minus the median of the second
list in the same sample. That's **negative under the median**: `below cells -0.1` finds a cell more
than 0.1 V under it, and `above cells 0.1` one that far over it. `below cells 0.1` would be true of
every healthy cell. The median of an even count is halfway between the middle two, and nothing is
rounded. A channel can trip or rearm just because the median moved. Captures still carry the rig's
own readings.

The two lists may share channels, and the second may be just one, as in
`each above temp1 5 from median temp2`. Together they need two channels or more, which are all cells
or all temperatures.

| The subscriber gets | Meaning |
|-|-|
| `capture N first A last B missing M` | The trigger fired at sample N, and samples A to B follow. The lead-up is M short of `before` |
| `sample NUMBER TIME READING…` | One sample of the subscribed channels. A failed sensor reads `nan` |
| `resumed N` | Sample N, which follows, was the first over a new rig connection. Any `again N` comes between |
| `again N` | The trigger fired again at sample N, which comes next in this capture |
| `end` | The capture is whole. One that stops without this was cut short |

The broker can't know whether readings were lost, so every reconnection is marked, however brief,
and a pause on an open connection isn't. A dip's length is counted straight across either, in
samples, as are lead-ups and `missing`. Every capture that holds a marked sample has one `resumed`
line for it, even if it's the capture's first. Sample 0 is never marked.

A subscriber that needs a sample which has left the buffer gets `error too slow: …`. That can come
straight after a `capture` line, if its lead-up has gone. A subscriber may stop reading for any time, and
when it reads again, it gets the rest of its captures or that error.

### When a sensor fails
A sample with `nan` is numbered, kept and captured like any other. Triggers go by the readings that
there are:
- A `nan` is neither over nor under any level, and the list's other channels go on working.
- A spread and a median leave it out. With fewer than two readings for a spread, or none for a
  median, nothing trips and nothing rearms.
- An event that begins while its sensor is out counts from its first reading past the level, even if
  the sensor has been out since you subscribed.

A sensor can also fail during an event:
- That isn't a recovery. The readings `2.9 nan 2.9` fire `below cells 3` once.
- A channel leaves its event at its first reading back at `rearm`, or at the level if you gave none,
  whatever the others read in that sample. A spread has its own rule, below.
- A dip ends at the first sample in which every sensor that works is back at `rearm`, and some channel
  that was read under the level during that dip was last read back there. At least one sensor must
  work. Its length includes the samples without a reading, so `3.3 2.9 nan nan 3.3` is a dip of three.
- The rest of the list doesn't wait for that sensor. Once its other channels have been seen clear,
  one that passes the level is a new event, unless that sensor is back by then and still short of
  `rearm`.

So a flickering sensor can hide another cell's event. Whenever it comes back still past the level, its
old event is on again, and a second cell that passes the level before the list is next clear is part of
it. And a dip that begins before an earlier one has been seen to end replaces it, so the earlier one
is never reported. That takes a clear sample in between, in which all of the earlier dip's sensors were
out. **Use `each` where every cell's events matter.**

### When a spread comes back
If a spread shows as sensors come back, the readings can't always tell whether it's the old event.
The broker goes by this rule, which skips samples with fewer than two readings. If you gave no
`rearm`, that means the level.
1. Each sample of a spread marks every channel that's more than `rearm` under another as *low*, and
   the other as *high*.
2. A low mark lasts until that channel is next read with every high sensor working, and a high mark
   until it's next read with every low sensor working.
3. If a spread is past the level, or past `rearm`, only because of sensors that have just come back,
   it's the old event just when some low channel is more than `rearm` under a high one.

The rule can guess wrong either way. `spread cells 0.2` **misses** sample 3 here. cell1 had recovered,
but it kept its mark, since cell2's sensor was out then:

    0: 2.9 3.3 3.3
    1: 3.3 nan 3.3
    2: nan 3.3 3.3
    3: 2.9 3.3 3.3

And it **repeats** itself at sample 2 here. cell1 never recovered, but the only high channel is out:

    0: 2.9 3.3 3.1 3.1
    1: nan nan 3.1 3.1
    2: 2.8 nan 3.1 3.1

## Limits
### Running the broker
- **There's no sign-in.** Anyone who can reach the port can subscribe, or take over as the rig. Listen
  only on a network that you trust.
- **Nothing is saved.** After a restart the history is gone, and numbers start again from 0. A shutdown
  can also reset a subscriber that has stopped reading, without a message. Write your captures to a file
  as they come, and trust only those that have their `end`.
- **The full buffer has to fit in memory,** with a place for at least one subscriber, or the broker
  doesn't start. Lower `--history` or `--backlog`, or raise its limit on memory or open files.
- **A full broker can keep the rig out.** Subscribers can have all but four of its places. Once they do,
  a dead rig connection and three silent ones take the rest, and even `rig takeover` is refused. Have the
  rig keep trying, since a silent connection can lose its place after five seconds, and the dead one goes
  after a minute. Closing a subscriber frees a place, and more memory and open files give more places.

### Publishing
- **A rig that closes without reading its `ok` can lose samples, with no warning.** A replay of 20,000
  by `cat FILE >/dev/tcp/…` lost over 16,000 of them. Read all that the broker sends before you close.
  A rig that did so lost none.
- **One reading such as `3.3000000000000003` disconnects the rig,** since the broker never rounds. Have
  the rig round to six decimal places.
- **Anything too large is refused.** Readings and levels lie within a billion of zero, so choose units
  that fit. A count is at most a billion, and a line at most 64 KiB.
- **The broker has one core, and slows the rig when that isn't enough.** Medians cost the most, since
  each subscriber works out its own. Long lists also cost more while a sensor that failed in their event
  is out or flickers. Use fewer or shorter lists, or a lower rate.
- **Captures that don't overlap can slow the rig,** if together they need more than the broker can send.
  Once such a subscriber is a quarter of `--backlog` behind, the rig is slowed so that it isn't cut off.
  That can happen when very many lead-ups start together, or many stalled subscribers read again at once.
  Subscribe to fewer channels or samples. With `each`, keep the level out of the noise, since the names
  count too.
- **Captures that overlap by under a tenth count as not overlapping,** so they can slow the rig in the
  same way. Give a trigger that fires that often a `rearm`, or a shorter capture.

### Subscribing
- **If you fall more than `--backlog` samples behind, you can be cut off** with `error too slow: …`. The
  rig never waits for your socket, and in a burst it sends hundreds of samples each millisecond. Read
  promptly, or raise `--backlog` to cover your longest pause.
- **While your own captures overlap, noisy colleagues can delay you or cut you off.** No event is dropped,
  and each capture has its whole lead-up, so captures overlap when a trigger is noisy or rare events
  come in a cluster. Subscribers that fall behind for that reason share what time the others leave. Make
  `after` long enough to hold a cluster in one capture, or shorten `before`.
- **Nobody is told when failed sensors leave a trigger blind.** It stays silent, as it would for a healthy
  pack. Have the rig raise its own alarm when it sends `nan`.
- **Failed sensors can make a list miss an event, and a spread repeat one,** as "When a sensor fails" and
  "When a spread comes back" describe. Use `each` where you can.

## How fast it is
These figures were measured by hand in January 2027, over loopback on a four-core machine, with
`--temps 8`, six decimal places and the default buffer. Each delay is the longest in three runs of eight
seconds, from test/pace.stet and test/medians.stet with these loads.

A noisy colleague had `all before 10000 after 10`, and an event at every 20th sample. One with a median had
`all before 20 after 20 when each dip cells -0.1 within 5 rearm -0.05 from median cells`.

| Colleagues | Cells | The rig's samples a second | The delay of another engineer's small capture |
|-|-|-|-|
| 3 noisy | 96 | 5,000 | 1 ms |
| 30 noisy | 96 | 20,000 | 24 ms |
| 100 noisy | 96 | 5,000 | 41 ms |
| 200 noisy | 96 | 5,000 | 2.6 s |
| 30 with medians | 96 | 20,000 | under 1 ms |
| 30 with medians | 1,000 | 1,000 | under 1 ms |

A rig that sent as fast as it could reached about 320,000 samples a second on 96 cells, and 29,000 on
1,000. Beside thirty colleagues with medians, that fell to about 47,000 and 6,000.

## What's proved and what's only tested
`stet prove --thorough` checks the proofs, which hold for every input, and
`stet test --thorough --scripts` runs the tests. SPEC.md makes three promises:

1. **A capture runs from history into live readings with no gap or repeated sample.** This is proved, and
   so is that no sample is sent outside a capture. That you're told when a capture can't be finished is
   only tested.
2. **A condition that simply stays true fires only once.** This is proved while the trigger's sensors work,
   and so is that it fires again after it has cleared. It's also proved that a sensor which comes back
   still past the level doesn't fire it again. For a spread, that's proved only if it was seen with all of
   its sensors working, and their readings have stayed the same.
3. **If too little history exists, the capture says exactly how many samples are missing.** This is proved.
   The lead-up and `missing` add up to `before`, and samples are missing only if they'd come before
   sample 0 or lie beyond `--history`.

These are proved too:
- **You get what the rig sent.** A line that's accepted means just what it says. Only the latest rig can
  publish, and only in order. Your capture has the exact readings of your channels, with `nan` and
  `resumed` just where they belong.
- **A trigger fires where "A subscriber" says,** while its sensors work. Channels that it doesn't name
  never affect it, and `each` names a channel exactly when that channel alone would fire. Moving all of a
  sample's readings by the same amount changes nothing for a spread or for `from median`.
- **With failed sensors, `each` and a trigger on one channel keep to "When a sensor fails".** A longer list
  without `each` keeps to a model of that section and the next. Its order doesn't matter, a dead sensor
  doesn't silence the rest, and a dip fires only once a channel has recovered.
- **The sample that you need is still kept,** if your trigger is at most `--backlog` samples behind. Other
  connections get their turns while you catch up, though how long they wait isn't proved.

The proofs start at a line that's been read, and stop where bytes are handed to the connection. They
rely on Stet's library to read a number and to give each rig connection a different key. The library also
picks out a median's middle readings, and its answer is checked on every call. The proofs don't rule out a
panic outside the buffer, which would end that connection without a message.

These are only tested:
- A valid line is accepted, a trigger that could never work is refused, and the `ok` and `error` lines
  are right.
- The model of a list's failed sensors says what this page does.
- A subscriber is woken for each new sample, and a burst doesn't overrun one that keeps up.
- Slow readers, noisy triggers, medians and floods of input hold up nobody else, short of the limits above.
  The tests allow a capture a second.
- Takeovers are answered, and timeouts, a full broker and a shutdown behave as this page says.
- The buffer and the subscribers that a broker accepts fit in its memory, which it only estimates.

The tests compare the whole broker with a plain model of their own, and run the built program with 2,001
channels and with 200 subscribers. slow/stall.sh stops reading a real socket for minutes, so it's run by
hand.
