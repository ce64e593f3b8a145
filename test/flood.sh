#!/bin/bash
# The rig's burst is published promptly while ten subscribers send lines as fast as they can, whether
# those are ignored or have got them hung up on.
set -eo pipefail
source "$(dirname "$0")/client.bash"

readings=$(printf ' 3.700001%.0s' {1..96})$(printf ' 25%.0s' {1..8})
{ echo rig; seq 0 19999 | awk -v readings="$readings" '{ print "sample", $1, "0" readings, 0 }'; } >burst

try() (
  start_broker --cells 96 --temps 8

  for _ in {1..10}; do
    join_broker client 'subscribe cell1 before 0 after 0 when above current 50'
    yes "$1" >&"$client" &
    started+=($!)
  done

  # The refusal of one more sample shows that all the others have been published.
  connect rig
  { cat burst; echo "sample 0 0$readings 0"; } >&"$rig" &
  test "$(timeout 2 head -n 2 <&"$rig" | tail -n 1)" = 'error expected sample 20000'
)

try ''
try hello
