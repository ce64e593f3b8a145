#!/bin/bash
# A full broker says so to a newcomer, and drops no subscriber to make room. A second broker on its
# port exits with 1.
set -eo pipefail
flags=(--listen "127.0.0.1:$PORT" --cells 1 --temps 1)
coproc broker { ulimit -n 100 && exec "$PROGRAM" "${flags[@]}"; }
trap 'kill $broker_PID' EXIT
read -r _ <&"${broker[0]}"

status=0
"$PROGRAM" "${flags[@]}" || status=$?
test "$status" = 1

exec {rig}<>"/dev/tcp/127.0.0.1/$PORT"
echo rig >&"$rig"
read -r _ <&"$rig"

subscribers=()
for _ in {1..100}; do
  exec {client}<>"/dev/tcp/127.0.0.1/$PORT"
  echo 'subscribe current before 0 after 0 when above current 1' >&"$client"
  read -r -t 30 reply <&"$client"
  if [ "$reply" != 'ok next 0 channels current' ]; then break; fi
  subscribers+=("$client")
done
test "$reply" = 'error the broker is full'
test "${#subscribers[@]}" -gt 0

# The rig drops out, and another engineer tries for its place before it's back.
exec {rig}>&-
sleep 1
exec {client}<>"/dev/tcp/127.0.0.1/$PORT"
echo 'subscribe current before 0 after 0 when above current 1' >&"$client"
read -r -t 30 _ <&"$client"

exec {rig}<>"/dev/tcp/127.0.0.1/$PORT"
echo rig >&"$rig"
read -r -t 30 reply <&"$rig"
echo "the rig was told: $reply"
test "$reply" = 'ok next 0 channels cell1 temp1 current'

# It loses power many times, and each of its dead connections stays open.
for _ in {1..20}; do
  dead=$rig
  exec {rig}<>"/dev/tcp/127.0.0.1/$PORT"
  echo 'rig takeover' >&"$rig"
  read -r -t 1 reply <&"$rig"
  test "$reply" = 'ok next 0 channels cell1 temp1 current'
  read -r -t 30 reply <&"$dead"
  test "$reply" = 'error another rig took over'
done

echo 'sample 0 0 3.7 25 2' >&"$rig"
for client in "${subscribers[@]}"; do
  test "$(timeout 30 head -n 3 <&"$client")" = $'capture 0 first 0 last 0 missing 0\nsample 0 0 2\nend'
done

# A subscriber that leaves frees its place.
client=${subscribers[0]}
exec {client}>&-
sleep 1
exec {client}<>"/dev/tcp/127.0.0.1/$PORT"
echo 'subscribe current before 0 after 0 when above current 1' >&"$client"
read -r -t 30 reply <&"$client"
test "$reply" = 'ok next 1 channels current'
