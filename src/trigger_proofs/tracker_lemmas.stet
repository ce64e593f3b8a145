// The two facts that hold of either tracker, so that the proofs which use them needn't tell a
// spread from the rest. None of this is built.
part of watcher

// Until some but not all of its sensors fail, a tracker adds nothing to the plain cues.
proof fn cue_is_plain(condition: Condition, earlier: [Sample], sample: Sample) {
  require every seen in earlier { not is_partial(condition, seen) }
  require not is_partial(condition, sample)

  spec was_true = is_plainly_true(condition, earlier)
  claim acts_as(together_cue(condition, earlier, sample), plain_cue(condition, sample), was_true)

  match condition.comparison {
    :over | :under => crossing_is_plain(condition, earlier, sample)
    :spread => spread_is_plain(condition, earlier, sample)
  }
}

spec fn is_plainly_true(condition: Condition, run: [Sample]) -> Bool {
  time_true(plain_cues(condition, run)) > 0
}

// Whether a tracker's cue does to a detector what the plain one would.
spec fn acts_as(tracked: Cue, plain: Cue, was_true: Bool) -> Bool {
  tracked is not :start
    and (tracked is :restart) == (plain is :start and not was_true)
    and (not was_true or (tracked is :stop) == (plain is :stop))
}

proof fn plain_step(condition: Condition, earlier: [Sample], sample: Sample) {
  spec cue = plain_cue(condition, sample)
  claim is_plainly_true(condition, earlier + [sample])
    == (cue is :start or (cue is :hold and is_plainly_true(condition, earlier)))
}

// Two lists that read alike are given the same cues.
proof fn cues_are_alike(
  first: Condition,
  run: [Sample],
  second: Condition,
  moved: [Sample],
  amounts: [Int],
) {
  require runs_read_alike(first, run, second, moved, amounts)
  claim together_cues(second, moved) == together_cues(first, run)

  match first.comparison {
    :over | :under => crossings_are_alike(first, run, second, moved, amounts)
    :spread => spreads_are_alike(first, run, second, moved, amounts)
  }
}
