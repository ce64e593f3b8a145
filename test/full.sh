#!/bin/bash
# A full broker says so to a newcomer, and drops no subscriber to make room. A second broker on its
# port exits with 1.
set -eo pipefail
source "$(dirname "$0")/client.bash"
open_files=100 start_broker --cells 1 --temps 1

status=0
"$PROGRAM" --listen "127.0.0.1:$PORT" --cells 1 --temps 1 || status=$?
test "$status" = 1

join_broker rig rig

subscribers=()
for _ in {1..100}; do
  join_broker client 'subscribe current before 0 after 0 when above current 1'
  if [ "$reply" != 'ok next 0 channels current' ]; then break; fi
  subscribers+=("$client")
done
test "$reply" = 'error the broker is full'
test "${#subscribers[@]}" -gt 0

# The rig drops out, and another engineer tries for its place before it's back.
exec {rig}>&-
sleep 1
join_broker client 'subscribe current before 0 after 0 when above current 1'

join_broker rig rig
echo "the rig was told: $reply"
test "$reply" = 'ok next 0 channels cell1 temp1 current'

# It loses power many times, and each of its dead connections stays open.
for _ in {1..20}; do
  dead=$rig
  join_broker rig 'rig takeover' 1
  test "$reply" = 'ok next 0 channels cell1 temp1 current'
  read -r -t 30 reply <&"$dead"
  test "$reply" = 'error another rig took over'
done

echo 'sample 0 0 3.7 25 2' >&"$rig"
for client in "${subscribers[@]}"; do
  test "$(timeout 30 head -n 3 <&"$client")" = $'capture 0 first 0 last 0 missing 0\nsample 0 0 2\nend'
done

# A subscriber that leaves frees its place.
client=${subscribers[0]}
exec {client}>&-
sleep 1
join_broker client 'subscribe current before 0 after 0 when above current 1'
test "$reply" = 'ok next 1 channels current'
