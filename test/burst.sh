#!/bin/bash
# A burst from the rig doesn't overrun a subscriber that reads promptly. A scene can't show this,
# since there the rig gives way after every line.
set -eo pipefail
coproc broker { exec "$PROGRAM" --listen "127.0.0.1:$PORT" --cells 1 --temps 1 --history 0 --backlog 0; }
trap 'kill $broker_PID' EXIT
read -r _ <&"${broker[0]}"

exec 3<>"/dev/tcp/127.0.0.1/$PORT" 4<>"/dev/tcp/127.0.0.1/$PORT"
echo 'subscribe all before 0 after 0 when above current 0' >&3
read -r _ <&3
printf 'rig\nsample 0 0 0 0 0\nsample 1 0 0 0 1\n' >burst
cat burst >&4
diff <(timeout 60 head -n 3 <&3) <(printf 'capture 1 first 1 last 1 missing 0\nsample 1 0 0 0 1\nend\n')
