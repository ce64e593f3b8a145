# Notes

## Open questions
- **Who may connect?** SPEC.md doesn't mention sign-in, so there is none. Anyone who can reach the
  port can subscribe, and can act as the rig while no rig is connected.
- **Should history survive a restart?** SPEC.md speaks only of a buffer, so nothing is saved.
- **What if a trigger fires again during its own capture?** The capture marks that sample and ends
  where it said it would. It isn't extended, and no second capture starts.

## Rules that must always hold
1. I hear no readings until my trigger fires, and none after its capture ends.
2. My capture runs from history into live readings with no gap and no repeated sample. If the
   broker can't keep to that, it tells me and hangs up.
3. A condition that simply stays true fires only once.
4. Once my trigger has rearmed, I'm told of the next event.
5. If there's too little history, my capture says exactly how many samples are missing.
6. The readings that I get are the ones that the rig sent, for the channels that I named.
7. Another engineer's slow or broken connection doesn't hold up the rig or spoil my captures.
