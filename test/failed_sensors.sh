#!/bin/bash
# Lists of all 2,001 channels fire where they should as sensors fail, wherever in the list those are.
# Only the built broker marks a spread's channels with vector instructions.
set -eo pipefail
source "$(dirname "$0")/client.bash"

# Each row has the readings of two channels, and then what all the others read.
rows='3.3 3.3 3.3
2.9 3.3 3.3
nan 3.3 3.3
2.9 nan 3.3
nan nan nan
3.3 3.1 3.3
nan 3.3 3.3
2.9 3.3 3.3
2.9 2.9 3.3
2.9 3.3 3.3
nan 3.3 3.3
3.3 3.3 3.3
3.3 2.9 3.3
nan 3.3 3.3
2.5 3.3 3.3'

# $1 and $2 are those two channels, $3 is the trigger, and the rest are the samples where it fires.
try() (
  start_broker --cells 1000 --temps 1000 --history 0 --backlog 100

  join_broker client "subscribe current before 0 after 0 when $3"
  join_broker rig rig
  awk -v first="$1" -v second="$2" '{
    line = "sample " NR - 1 " 0"
    for (at = 1; at <= 2001; at++) line = line " " (at == first ? $1 : at == second ? $2 : $3)
    print line
  }' <<<"$rows" >&"$rig"

  for number in "${@:4}"; do
    read -r -t 30 capture <&"$client"
    read -r -t 30 _ <&"$client"
    read -r -t 30 _ <&"$client"
    echo "$1 $2 $3: $capture"
    test "$capture" = "capture $number first $number last $number missing 0"
  done
)

for channels in '1 2001' '2001 1000' '1000 1'; do
  try $channels 'spread all 0.2' 1 7 12 14
  try $channels 'fall all 3 rearm 3.2' 1 7 12 14
  try $channels 'dip all 3 within 5 rearm 3.2' 6 10 13
done
