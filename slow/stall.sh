#!/bin/bash
# A subscriber that reads nothing for minutes, with 38 MB to come, still gets its whole capture.
# To run it: stet build && PROGRAM=tmp/main PORT=9000 slow/stall.sh
set -eo pipefail
coproc broker { exec "$PROGRAM" --listen "127.0.0.1:$PORT" --cells 96 --temps 8; }
trap 'kill $broker_PID' EXIT
read -r _ <&"${broker[0]}"

readings=$(printf ' 3.700001%.0s' {1..105})
samples() { for number in {0..39999}; do echo "sample $number 0$readings"; done; }

exec 3<>"/dev/tcp/127.0.0.1/$PORT" 4<>"/dev/tcp/127.0.0.1/$PORT"
echo 'subscribe all before 0 after 39999 when above current 1' >&3
read -r _ <&3
{ echo rig; samples; } >&4

sleep 150
timeout 60 head -n 40002 <&3 | cmp - <(echo 'capture 0 first 0 last 39999 missing 0'; samples; echo end)
echo passed
