# Reviews
The six bugs in these two reviews have since been fixed, and their inputs are in src/main.tests.

## 2027-01-07, at d30e1ac
Four bugs, all in triggers on several channels without `each`, when a sensor fails during an event.

Tried on the built program, with nothing else found:
- 2,400 random subscriptions against a separate model, with takeovers and short histories. `nan` was
  drawn only for those with `each`. Lists without it got `nan` in some twenty cases made by hand.
- Odd numbers, times and text, CR LF, and lines that are cut short or too long.
- Bursts on 2,001 channels, a lead-up of five million samples, and `--backlog` down to 0.
- Four rigs taking over at once, a stalled reader, a full broker, a shutdown in a capture, a restart.

### Bugs, worst first
Each has a fresh broker with `--temps 1` and as many cells as are shown. I send
`subscribe current before 0 after 0 when TRIGGER`, and then the rig sends each row as
`sample N N CELLS 25 0`.

1. **A spread misses a cell that collapses while its sensor is out.** `spread cells 0.2`:

       0: 3.3  3.3  3.3 3.3
       1: 2.85 3.15 3   3      under load, cell1 and cell2 are 0.3 apart
       2: 3.3  3.3  3.3 nan    both have recovered
       3: 3.3  3.3  3.3 2.5

   It should fire at 1 and 3. "An event that begins while its sensor is out counts from its first
   reading past the level" (README.md). NOTES.md's rule for a spread that comes back doesn't apply,
   since cell4 had never been over 0.15 from any cell. **It fires only at 1.** That's so even with
   row 2 repeated 1,000 times, row 3 100 times, and cell4 then falling to 1. With row 1 moved up by
   0.3 on every cell, it fires at both.

2. **A cell that was seen to recover doesn't fire when it falls again.** `fall cells 3 rearm 3.2`:

       0: 3.3 3.3
       1: 2.9 3.3
       2: nan 3.3
       3: 3.3 3.1    cell1 has recovered, and cell2 is above the level
       4: nan 3.3
       5: 2.9 3.3

   It should fire at 1 and 5. Both cells were last read at 3.3, so this is an event that began while
   its sensor was out (README.md, and rule 4 in NOTES.md). **It fires only at 1.** With 2.9, 3.1 or
   3.3 in place of row 2's `nan`, it fires at both. On rows 0 to 4,
   `dip cells 3 within 9 rearm 3.2` likewise never reports cell1's dip, but does at 4 if row 2 has 2.9.

3. **A spread that stays true fires twice.** `spread cells 0.2`:

       0: 3   3.05 3.3 3.3
       1: nan 3    3.1 3.1
       2: 2.8 3    3.1 3.1

   It should fire only at 0. cell1 is the lowest, and 0.3 under cell3 both before and after, and the
   sensors that kept working don't trip it. NOTES.md calls that the same event, and SPEC.md has it
   fire once. **It fires at 0 and 2.** With rows 1 and 2 moved up by 0.2 on every cell, it fires once.

4. **A dip fires though the cell in it hasn't recovered.** `dip cells 3 within 2`:

       0:      3.3 3.3
       1 to 3: 2.9 3.3    too long to be a dip
       4:      nan 3.3
       5:      nan 2.9
       6:      3.3 nan
       7 to 9: 3.3 2.9    also too long
       10:     3.3 3.3

   It should never fire. By NOTES.md, cell1's dip is forgotten at 5, and by README.md, cell2's failure
   at 6 isn't a recovery. **It fires at 6.** With cell1 at 3.3 in rows 1 to 3, it doesn't.

### For the owner to decide
README.md or NOTES.md allows each of these, and I saw each happen. Rows are set apart by `/`.
- **A cell that never passed the level can be taken into another's event, and lose its own.**
  `fall cells 3 rearm 3.2` on `3.3 3.3 / 2.9 3.1 / 3.3 nan / 3.3 nan / 3.3 2` fires only at 1.
- **A total outage joins two cells' events.** `fall cells 3` on
  `3.3 3.3 / 2.9 3.3 / nan nan / 3.3 2.9` fires only at 1.
- **A failure can make a long sag a dip, or hide a dip.** `dip cells 3 within 2` on
  `3.3 3.3 / 2.9 2.9 / nan 3.3` fires at 2, though cell1 then comes back at 2.9 for three samples.
  `dip cell1 3 within 2` on `3.3 / 2.9 / nan / nan / 3.3` never fires.
- **One flickering sensor can accuse a steady cell again and again.**
  `each below cells -0.1 from median cells` on `3.2 3.2 3.35 3.35` names cell1 whenever cell2 fails.
- **Nobody is told that a trigger has gone blind.** The same trigger on `3.3 3.3 / 2 nan / 2 nan`
  sends nothing, which looks like a healthy pack.
- **A dip is counted across the rig's absence.** One that spanned a minute fired `within 1`.
- **One reading of `3.3000000000000003` disconnects the rig,** which stops everyone's feed as `nan`
  used to. A rig that prints floats in full would send such readings.
- **Any client can harm the others.** With no sign-in, it can take over as the rig and publish what it
  likes. 200 medians on 1,000 cells slowed the rig from 24,000 samples a second to 620. Subscribers
  that got an `error` and didn't close kept every place, so that a new one was refused.
- **A shutdown loses data.** A stalled subscriber is reset partway through its capture, with no
  message. After a restart the history is gone, and numbers begin again at 0.

## 2027-01-07, at a25e4ce
Two more bugs, again in lists without `each` whose sensors fail during an event. The code hasn't
changed since the review above, so its four are still open.

Tried on the built program, with nothing found but what's below:
- Several hundred thousand short random runs with `nan`, for `fall`, `dip` and `spread` without
  `each`. I compared them with the list reversed and with a dead sensor added. For `fall` and `dip`, I
  also compared them with `each`, and made a healthy sensor flicker.
- Real timeouts: subscribers silent for two minutes, a rig that stops halfway through a line or sends
  only blank lines, and a broker that's suspended for 70 s.
- Nearly the largest buffer that's accepted, filled twice, for 11 sizes of pack in 256 MB or 1 GB.
  15,000 subscribers and rigs that came and went left memory where it was.
- Bursts of short lines during a lead-up of long ones, on up to 2,001 channels.
- A cluster of events beside noisy colleagues, and takeovers while clients crowd a full broker.

### Bugs, worst first
They're set up as in the review above.

1. **A cell's whole dip is lost if another cell's sensor fails just after it.** `dip cells 3 within 9`:

       0:        3.3 3.3
       1:        2.9 2.9
       2:        2.9 3.3    cell2 has recovered
       3 to 102: nan 3.3
       103:      3.3 3.3

   It should fire at 3. "A dip of several channels ends when those whose sensors work have recovered"
   (NOTES.md), and "the rest of the list doesn't wait for that sensor" (README.md). **It never fires.**
   With row 2 as `2.9 2.9` it fires at 3, and as `nan 3.3` at 2.

   One stray reading from a failed sensor does the same. `3.3 3.3 / 2.9 3.3 / nan 3.3 / nan 2.9 /
   2.9 3.3`, followed by rows 3 to 103, never reports cell2's dip, though that began as a new event.
   With `nan` for that last 2.9, it fires at 4.

2. **A spread that stays true fires twice, if cells tie for lowest and highest.** `spread cells 0.2`:

       0: 3.1   3.1 3.301 3.301
       1: 3.1   3.1 nan   nan
       2: 3.101 3.1 3.3   3.301

   It should fire only at 0. cell2 and cell4 are lowest and highest, and 0.201 apart, both before and
   after, so NOTES.md calls it the same event. **It fires at 0 and 2.** The same cells in another order,
   `spread cell2,cell1,cell3,cell4 0.2`, fire only at 0. Unlike in bug 3 above, the pack doesn't move.

### For the owner to decide
I saw each of these happen. README.md or NOTES.md allows the first four, and the last two come from
the server library and from TCP. The loads had `--cells 96 --temps 8` and the default buffer, and each
colleague's trigger fired at every 20th sample.
- **A flickering sensor can hide another cell's events.** `fall cells 3` on `3.3 3.3 / 2.9 3.3`, and
  then ten times `nan 3.3 / 2.9 3.3 / nan 2 / nan 3.3`, reports none of cell2's ten falls.
  `fall cells 3 rearm 3.2` on `3.3 3.3 / 2.9 3.3 / nan 3.3 / 3.1 2 / 3.3 2` also fires only at 1. NOTES.md
  has cell1 still in its event there, but README.md says that cell2's is a new one.
- **A cell that never passed the level can end another's dip.** `dip cells 3 within 2 rearm 3.2` on
  `3.3 3.3 / 2.9 3.1 / nan 3.3` fires at 2, though cell1 then comes back at 2.9 for twenty samples.
- **Noisy colleagues can cut off an engineer whose rare events come in a cluster.** I had
  `all before 10000 after 10`, and ten events 100 samples apart, at 20,000 samples a second. Alone, I had
  them all in 0.2 s. Beside thirty with `all before 25 after 10`, I got eight and then `error too slow`,
  in both of two runs. At 5,000 a second, the last of twenty took 10 s beside thirty with
  `all before 100 after 10`, and 0.4 s alone. "Under load" allows it, but rule 8 begins by promising more.
- **Captures that overlap a little still hold up the rig.** Beside 100 with `all before 20 after 1`, a rig
  at 10,000 samples a second needed 24 s to send 10 s of them. With `all before 25 after 0` it kept its
  pace. NOTES.md counts the first as not overlapping, which README.md doesn't say.
- **Three silent connections can keep the rig out of a full broker.** Subscribers had all their places,
  the old rig's connection was still open, and three clients reconnected every 4 s and sent nothing.
  `rig takeover` got `error the broker is full` on all of 35 tries in 19 s. Thirty refused subscribers
  that kept sending blank lines delayed its `ok` by up to 8 s.
- **A rig that closes without reading its `ok` can lose its last samples, and nobody is told.** Replaying
  200,000 samples with `cat FILE >/dev/tcp/…` succeeded, but only 99,608 were published. A rig that read
  the `ok` lost none. README.md doesn't warn of it.
