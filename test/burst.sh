#!/bin/bash
# Whatever the buffer's size, a burst from the rig doesn't overrun subscribers that read promptly.
# A scene can't show this, since there the rig gives way after every line.
set -eo pipefail
source "$(dirname "$0")/client.bash"

# The samples are as short as can be, so that many arrive at once. Every 997th is an event.
samples() { seq "$1" "$2" | awk '{ print "sample", $1, "0 0 0", ($1 % 997 == 996) }'; }
{ echo rig; samples 0 19999; } >burst

# Each subscriber asks for the whole history, so that the backlog is all the room there is.
try() (
  history=$1 backlog=$2
  start_broker --cells 1 --temps 1 --history "$history" --backlog "$backlog"

  for event in $(seq 996 997 19999); do
    echo "capture $event first $((event - history)) last $event missing 0"
    samples $((event - history)) "$event"
    echo end
  done >expected

  subscribers=()
  for _ in 1 2 3; do
    join_broker client "subscribe all before $history after 0 when above current 0"
    subscribers+=("$client")
  done

  connect rig
  cat burst >&"$rig"
  for client in "${subscribers[@]}"; do
    timeout 60 head -n "$(wc -l <expected)" <&"$client" | cmp - expected
  done
)

for history in 0 5; do
  for backlog in 1000 300 10 2 1 0; do
    echo "--history $history --backlog $backlog"
    try "$history" "$backlog"
  done
done
