// The harm that a failed sensor must never do to a list's dip. None of this is built.
part of watcher

// No dip is lost. It begins where the same list would fire `fall`. Unless another begins first, it
// fires at the first sample at which it has ended, if that's soon enough.
pub proof fn dip_fires_as_it_ends(dip: Trigger, fall: Trigger, run: [Sample], began: Int, at: Int) {
  require is_list_dip(dip) and fall == Trigger { ..dip, kind: :edge }
  require 0 <= began < at < run.size and fires_at(fall, run[..began], run[began])
  require every later in began + 1..at {
    not fires_at(fall, run[..later], run[later]) and not dip.condition.has_ended(run[began..=later])
  }

  claim fires_at(dip, run[..at], run[at])
    == (dip.condition.has_ended(run[began..=at]) and at - began <= longest(dip))

  dip_awaits_its_end(dip.condition, run, began, at)
  ends_as_read(dip.condition, run, began, at)
}

proof fn dip_awaits_its_end(condition: Condition, run: [Sample], began: Int, at: Int) {
  require is_latest(condition, run, began, at)
  require every later in began + 1..at { not condition.has_ended(run[began..=later]) }
  claim crossing.memory_after(condition, run[..at]).awaits_end
  claim time_true(together_cues(condition, run[..at])) == at - began

  if at > began + 1 {
    dip_awaits_its_end(condition, run, began, at - 1)
    ends_as_read(condition, run, began, at - 1)
  }
}

// No dip is invented. When one fires, every sensor that works is back at `rearm`, and so is some
// channel that was read past the level no more than `within` samples ago.
pub proof fn dip_fires_only_on_a_recovery(dip: Trigger, run: [Sample], at: Int) {
  require is_list_dip(dip) and 0 <= at < run.size and fires_at(dip, run[..at], run[at])
  claim any began in 0..at {
    at - began <= longest(dip) and dip.condition.has_ended(run[began..=at])
  }

  length = time_true(together_cues(dip.condition, run[..at]))
  latest_is_known(dip.condition, run, at)
  ends_as_read(dip.condition, run, at - length, at)
}

proof fn latest_is_known(condition: Condition, run: [Sample], at: Int) {
  require condition.comparison is not :spread and 0 <= at <= run.size

  spec length = time_true(together_cues(condition, run[..at]))
  claim if length > 0 { is_latest(condition, run, at - length, at) }

  if at > 0 { latest_is_known(condition, run, at - 1) }
}

proof fn ends_as_read(condition: Condition, run: [Sample], began: Int, at: Int) {
  require is_latest(condition, run, began, at) and at < run.size
  require crossing.memory_after(condition, run[..at]).awaits_end
  claim (together_cue(condition, run[..at], run[at]) is :stop)
    == condition.has_ended(run[began..=at])

  takes_one_more(condition, run, at)
  if not begins_at(condition, run, at) { dip_stages_are_as_read(condition, run, began, at + 1) }
}

proof fn dip_stages_are_as_read(condition: Condition, run: [Sample], began: Int, at: Int) {
  require is_latest(condition, run, began, at)

  spec memory = crossing.memory_after(condition, run[..at])
  claim every channel in condition.channels {
    memory.tripped.has(channel) == condition.has_tripped_alone(run[began..at], channel)
  }

  claim every channel in condition.channels {
    memory.recovered.has(channel)
      == (memory.tripped.has(channel)
        and condition.last_zone_alone(run[began..at], channel) is some(:clear))
  }

  takes_one_more(condition, run, at - 1)
  zone_by_channel(condition, run[at - 1])
  prove run[began..at][..at - began - 1] == run[began..at - 1]
  if at > began + 1 { dip_stages_are_as_read(condition, run, began, at - 1) }
}

proof fn takes_one_more(condition: Condition, run: [Sample], at: Int) {
  require 0 <= at < run.size
  claim crossing.memory_after(condition, run[..at + 1])
    == crossing.memory_after(condition, run[..at]).after(condition, run[at])
  claim together_cues(condition, run[..at + 1])
    == together_cues(condition, run[..at]) + [together_cue(condition, run[..at], run[at])]
}

// Whether an event began at `began`, and no other has before `at`.
spec fn is_latest(condition: Condition, run: [Sample], began: Int, at: Int) -> Bool {
  condition.comparison is not :spread
    and 0 <= began < at <= run.size
    and every later in began..at { begins_at(condition, run, later) == (later == began) }
}

spec fn begins_at(condition: Condition, run: [Sample], at: Int) -> Bool {
  0 <= at < run.size and crossing.memory_after(condition, run[..at]).begins(condition, run[at])
}

spec fn is_list_dip(trigger: Trigger) -> Bool {
  trigger.scope is :together
    and trigger.kind is :pulse(_)
    and trigger.condition.comparison is not :spread
}

spec fn longest(dip: Trigger) -> Int {
  if dip.kind is :pulse(max_length) { max_length } else { 0 }
}
