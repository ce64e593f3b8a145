#!/bin/bash
# A broker that starts has the memory for its full buffer and for every subscriber that it accepts,
# even if they all stop reading in the middle of a capture.
#
# This is meant for the build that `stet test --thorough --scripts` makes. Without --thorough it gets
# a development build, where `each` on 2,001 channels takes about 50 KB more and may not fit.
set -eo pipefail
source "$(dirname "$0")/client.bash"
export STET_MEMORY=64M

start_with_history() { start_broker --cells "$sensors" --temps "$sensors" --history "$1" --backlog 200; }

largest_history() {
  low=0 high=1000000
  while ((high - low > low / 100 + 1)); do
    middle=$(((low + high) / 2))
    if (start_with_history "$middle") 2>/dev/null; then low=$middle; else high=$middle; fi
  done

  echo $((low * 99 / 100)) # The limit differs a little from one start to the next.
}

# Prints samples $1 to $2, in which every sensor reads $3 and the current is $4.
samples() {
  seq "$1" "$2" | awk -v sensors=$((2 * sensors)) -v reading="$3" -v current="$4" '
    BEGIN { while (sensors--) readings = readings " " reading }
    { print "sample", $1, "0" readings, current }'
}

# Each of these prints the samples before an event at $2, whose lead-up starts at $1.
working_sensors() {
  samples 0 $(($1 - 1)) 0 0
  samples "$1" $(($2 - 1)) -999999999.999999 0
}

# Every sensor fails while it's over 0, so a list has all of its channels to remember.
failing_sensors() {
  samples 0 "$1" 1 0
  samples $(($1 + 1)) $(($1 + 1)) nan 0
  samples $(($1 + 2)) $(($2 - 1)) -999999999.999999 0
}

# `names` is what the trigger adds to the `capture` line.
try() (
  history=$1 print_samples=$2 trigger=$3 names=$4
  start_with_history "$history"

  # The lead-up is about 1 MB, which is more than a socket holds.
  before=$((1000000 / (36 * sensors + 16))) event=$((2 * history))
  first=$((event - before))
  { "$print_samples" $first $event; samples $event $event 0 1; } >"samples$sensors"
  capture=$(tail -n $((before + 1)) "samples$sensors")
  printf 'capture %s first %s last %s missing 0%s\n%s\nend\n' $event $first $event "$names" "$capture" >"expected$sensors"

  connect rig
  { echo rig; head -n $first "samples$sensors"; } >&"$rig"

  subscribers=()
  for _ in {1..200}; do
    join_broker client "subscribe all before $before after 0 when $trigger"
    if [[ $reply != 'ok next '* ]]; then break; fi
    subscribers+=("$client")
  done
  echo "$sensors sensors, --history $history, ${#subscribers[@]} subscribers"
  test "$reply" = 'error the broker is full'
  test "${#subscribers[@]}" -gt 0

  echo "$capture" >&"$rig"
  sleep 4 # When memory is low, the listener resets a connection that reads nothing for 2 s.
  for client in "${subscribers[@]}"; do
    timeout 60 head -c "$(wc -c <"expected$sensors")" <&"$client" | cmp - "expected$sensors"
  done
)

# The largest buffer that's accepted, and one that leaves room for many more subscribers.
runs=()
for sensors in 1000 96 1; do
  (
    PORT=$((PORT + ${#runs[@]}))
    largest=$(largest_history)
    try "$largest" working_sensors 'above current 0' ''
    try $((largest * 2 / 3)) working_sensors 'above current 0' ''
    try "$largest" working_sensors 'each above all 0' ' by current'
    try "$largest" failing_sensors 'rise all 0' ''
  ) &
  runs+=($!)
done
for run in "${runs[@]}"; do wait "$run"; done
