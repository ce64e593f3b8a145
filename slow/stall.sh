#!/bin/bash
# A subscriber that reads nothing for minutes, with 38 MB to come, still gets its whole capture.
# To run it: stet build && PROGRAM=tmp/main PORT=9000 slow/stall.sh
set -eo pipefail
source "$(dirname "$0")/../test/client.bash"
start_broker --cells 96 --temps 8

readings=$(printf ' 3.700001%.0s' {1..105})
samples() { for number in {0..39999}; do echo "sample $number 0$readings"; done; }

join_broker client 'subscribe all before 0 after 39999 when above current 1'
connect rig
{ echo rig; samples; } >&"$rig"

sleep 150
timeout 60 head -n 40002 <&"$client" | cmp - <(echo 'capture 0 first 0 last 39999 missing 0'; samples; echo end)
echo passed
