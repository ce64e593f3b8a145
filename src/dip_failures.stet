// The harm that a failed sensor must never do to a list's dip. None of this is built.
part of watcher

// No dip is lost. It begins where the same list would fire `fall`. Unless another begins first, it
// fires at the first sample at which it has ended, if that's soon enough.
pub proof fn dip_fires_as_it_ends(dip: Trigger, fall: Trigger, run: [Sample], began: Int, at: Int) {
  require is_list_dip(dip) and fall == Trigger { ..dip, kind: :edge }
  require 0 <= began < at < run.size and fires_at(fall, run[..began], run[began])
  require every later in began + 1..at {
    not fires_at(fall, run[..later], run[later]) and not dip.condition.has_ended(run[began..=later])
  }

  claim fires_at(dip, run[..at], run[at])
    == (dip.condition.has_ended(run[began..=at]) and at - began <= longest(dip))
}

// No dip is invented. When one fires, every sensor that works is back at `rearm`, and so is some
// channel that was read past the level no more than `within` samples ago.
pub proof fn dip_fires_only_on_a_recovery(dip: Trigger, run: [Sample], at: Int) {
  require is_list_dip(dip) and 0 <= at < run.size and fires_at(dip, run[..at], run[at])
  claim any began in 0..at {
    at - began <= longest(dip) and dip.condition.has_ended(run[began..=at])
  }
}

spec fn is_list_dip(trigger: Trigger) -> Bool {
  trigger.scope is :together
    and trigger.kind is :pulse(_)
    and trigger.condition.comparison is not :spread
}

spec fn longest(dip: Trigger) -> Int {
  if dip.kind is :pulse(max_length) { max_length } else { 0 }
}
