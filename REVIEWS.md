# Reviews

## 2027-01-07, at d30e1ac
Four bugs, all in triggers on several channels without `each`, when a sensor fails during an event.

Tried on the built program, with nothing else found:
- 2,400 random subscriptions against a separate model, with takeovers and short histories. `nan` was
  drawn only for those with `each`. Lists without it got `nan` in some twenty cases made by hand.
- Odd numbers, times and text, CR LF, and lines that are cut short or too long.
- Bursts on 2,001 channels, a lead-up of five million samples, and `--backlog` down to 0.
- Four rigs taking over at once, a stalled reader, a full broker, a shutdown in a capture, a restart.

### Bugs, worst first
Each has a fresh broker with `--temps 1` and as many cells as are shown. I send
`subscribe current before 0 after 0 when TRIGGER`, and then the rig sends each row as
`sample N N CELLS 25 0`.

1. **A spread misses a cell that collapses while its sensor is out.** `spread cells 0.2`:

       0: 3.3  3.3  3.3 3.3
       1: 2.85 3.15 3   3      under load, cell1 and cell2 are 0.3 apart
       2: 3.3  3.3  3.3 nan    both have recovered
       3: 3.3  3.3  3.3 2.5

   It should fire at 1 and 3. "An event that begins while its sensor is out counts from its first
   reading past the level" (README.md). NOTES.md's rule for a spread that comes back doesn't apply,
   since cell4 had never been over 0.15 from any cell. **It fires only at 1.** That's so even with
   row 2 repeated 1,000 times, row 3 100 times, and cell4 then falling to 1. With row 1 moved up by
   0.3 on every cell, it fires at both.

2. **A cell that was seen to recover doesn't fire when it falls again.** `fall cells 3 rearm 3.2`:

       0: 3.3 3.3
       1: 2.9 3.3
       2: nan 3.3
       3: 3.3 3.1    cell1 has recovered, and cell2 is above the level
       4: nan 3.3
       5: 2.9 3.3

   It should fire at 1 and 5. Both cells were last read at 3.3, so this is an event that began while
   its sensor was out (README.md, and rule 4 in NOTES.md). **It fires only at 1.** With 2.9, 3.1 or
   3.3 in place of row 2's `nan`, it fires at both. On rows 0 to 4,
   `dip cells 3 within 9 rearm 3.2` likewise never reports cell1's dip, but does at 4 if row 2 has 2.9.

3. **A spread that stays true fires twice.** `spread cells 0.2`:

       0: 3   3.05 3.3 3.3
       1: nan 3    3.1 3.1
       2: 2.8 3    3.1 3.1

   It should fire only at 0. cell1 is the lowest, and 0.3 under cell3 both before and after, and the
   sensors that kept working don't trip it. NOTES.md calls that the same event, and SPEC.md has it
   fire once. **It fires at 0 and 2.** With rows 1 and 2 moved up by 0.2 on every cell, it fires once.

4. **A dip fires though the cell in it hasn't recovered.** `dip cells 3 within 2`:

       0:      3.3 3.3
       1 to 3: 2.9 3.3    too long to be a dip
       4:      nan 3.3
       5:      nan 2.9
       6:      3.3 nan
       7 to 9: 3.3 2.9    also too long
       10:     3.3 3.3

   It should never fire. By NOTES.md, cell1's dip is forgotten at 5, and by README.md, cell2's failure
   at 6 isn't a recovery. **It fires at 6.** With cell1 at 3.3 in rows 1 to 3, it doesn't.

### For the owner to decide
README.md or NOTES.md allows each of these, and I saw each happen. Rows are set apart by `/`.
- **A cell that never passed the level can be taken into another's event, and lose its own.**
  `fall cells 3 rearm 3.2` on `3.3 3.3 / 2.9 3.1 / 3.3 nan / 3.3 nan / 3.3 2` fires only at 1.
- **A total outage joins two cells' events.** `fall cells 3` on
  `3.3 3.3 / 2.9 3.3 / nan nan / 3.3 2.9` fires only at 1.
- **A failure can make a long sag a dip, or hide a dip.** `dip cells 3 within 2` on
  `3.3 3.3 / 2.9 2.9 / nan 3.3` fires at 2, though cell1 then comes back at 2.9 for three samples.
  `dip cell1 3 within 2` on `3.3 / 2.9 / nan / nan / 3.3` never fires.
- **One flickering sensor can accuse a steady cell again and again.**
  `each below cells -0.1 from median cells` on `3.2 3.2 3.35 3.35` names cell1 whenever cell2 fails.
- **Nobody is told that a trigger has gone blind.** The same trigger on `3.3 3.3 / 2 nan / 2 nan`
  sends nothing, which looks like a healthy pack.
- **A dip is counted across the rig's absence.** One that spanned a minute fired `within 1`.
- **One reading of `3.3000000000000003` disconnects the rig,** which stops everyone's feed as `nan`
  used to. A rig that prints floats in full would send such readings.
- **Any client can harm the others.** With no sign-in, it can take over as the rig and publish what it
  likes. 200 medians on 1,000 cells slowed the rig from 24,000 samples a second to 620. Subscribers
  that got an `error` and didn't close kept every place, so that a new one was refused.
- **A shutdown loses data.** A stalled subscriber is reset partway through its capture, with no
  message. After a restart the history is gone, and numbers begin again at 0.
