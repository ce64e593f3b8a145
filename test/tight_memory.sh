#!/bin/bash
# A broker that starts has the memory for its full buffer and for every subscriber that it accepts,
# even if they all stop reading in the middle of a capture.
set -eo pipefail
source "$(dirname "$0")/client.bash"
export STET_MEMORY=64M

start_with_history() { start_broker --cells "$sensors" --temps "$sensors" --history "$1" --backlog 200; }

largest_history() {
  low=0 high=1000000
  while ((high - low > low / 100 + 1)); do
    middle=$(((low + high) / 2))
    if (start_with_history "$middle") 2>/dev/null; then low=$middle; else high=$middle; fi
  done

  echo $((low * 99 / 100)) # The limit differs a little from one start to the next.
}

# Prints samples $1 to $2, in which every sensor reads $3 and the current is $4.
samples() {
  seq "$1" "$2" | awk -v sensors=$((2 * sensors)) -v reading="$3" -v current="$4" '
    BEGIN { while (sensors--) readings = readings " " reading }
    { print "sample", $1, "0" readings, current }'
}

# $2 is the trigger, and $3 is what it adds to the `capture` line. With $4, every sensor reads that
# until the lead-up starts, and then fails for one sample.
try() (
  history=$1 trigger=$2 names=$3
  start_with_history "$history"

  # The lead-up is about 1 MB, which is more than a socket holds.
  before=$((1000000 / (36 * sensors + 16))) event=$((2 * history))
  capture=$(
    first=$((event - before))
    if [ "$4" ]; then
      samples $first $first "$4" 0
      samples $((first + 1)) $((first + 1)) nan 0
      first=$((first + 2))
    fi
    samples $first $((event - 1)) -999999999.999999 0
    samples $event $event 0 1
  )
  printf 'capture %s first %s last %s missing 0%s\n%s\nend\n' $event $((event - before)) $event "$names" "$capture" >"expected$sensors"

  connect rig
  { echo rig; samples 0 $((event - before - 1)) "${4:-0}" 0; } >&"$rig"

  subscribers=()
  for _ in {1..200}; do
    join_broker client "subscribe all before $before after 0 when $trigger"
    if [[ $reply != 'ok next '* ]]; then break; fi
    subscribers+=("$client")
  done
  echo "$sensors sensors, --history $history, ${#subscribers[@]} subscribers"
  test "$reply" = 'error the broker is full'
  test "${#subscribers[@]}" -gt 0

  echo "$capture" >&"$rig"
  sleep 4 # When memory is low, the listener resets a connection that reads nothing for 2 s.
  for client in "${subscribers[@]}"; do
    timeout 60 head -c "$(wc -c <"expected$sensors")" <&"$client" | cmp - "expected$sensors"
  done
)

# The largest buffer that's accepted, and one that leaves room for many more subscribers.
runs=()
for sensors in 1000 96 1; do
  (
    PORT=$((PORT + ${#runs[@]}))
    largest=$(largest_history)
    try "$largest" 'above current 0'
    try $((largest * 2 / 3)) 'above current 0'
    try "$largest" 'each above all 0' ' by current'
    try "$largest" 'rise all 0' '' 1
  ) &
  runs+=($!)
done
for run in "${runs[@]}"; do wait "$run"; done
