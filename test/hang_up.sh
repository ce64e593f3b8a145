#!/bin/bash
# A subscriber that the broker has hung up on still gets its last capture and the error, even if it
# sends a blank line before it has read them. A closed socket would answer that line with a reset,
# which scenes don't simulate.
set -eo pipefail
source "$(dirname "$0")/client.bash"
start_broker --cells 96 --temps 8

# The capture is sized to overflow the subscriber's socket, so that its end waits in the broker's.
readings=$(printf ' 3.700001%.0s' {1..104})
samples() {
  for number in {0..199}; do echo "sample $number 0$readings $((number / 199))"; done
}

# Subscribes, and once its capture has begun, sends what the arguments print.
misbehave() {
  join_broker client 'subscribe all before 199 after 0 when above current 0'
  echo >>subscribed
  read -r header <&"$client"
  test "$header" = 'capture 199 first 0 last 199 missing 0'

  printf "$@" >&"$client"
  sleep 4 # The listener by itself would close the socket after 2 s.
  echo >&"$client"
  timeout 60 cat <&"$client" | cmp - <(samples; echo end; echo 'error a connection has one subscription')
}

: >subscribed
subscribers=()
start() {
  misbehave "$@" &
  subscribers+=($!)
}

# Words, blanks before a word, and bytes that aren't text, in short and long lines that may not end.
for size in 1 70000; do
  for ending in '\n' ''; do
    start "%0${size}d$ending"
    start "%${size}s$ending" x
    start "\377\0%${size}s$ending"
  done
done

timeout 60 sh -c "until [ \$(wc -l <subscribed) = ${#subscribers[@]} ]; do sleep 0.1; done"
connect rig
{ echo rig; samples; } >&"$rig"
for subscriber in "${subscribers[@]}"; do wait "$subscriber"; done
