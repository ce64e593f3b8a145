#!/bin/bash
# However other clients fill the broker, the rig gets in, and again after it has dropped out.
set -eo pipefail
trap '' PIPE

# Tries for more places than there are, with clients that send this and never close or read.
crowd() {
  for _ in {1..80}; do
    exec {client}<>"/dev/tcp/127.0.0.1/$PORT"
    printf "$1" >&"$client" || true # One that's turned away may have been reset already.
  done

  sleep 6 # A client has 5 s to say what it is, before it can lose its place.
}

try() (
  PORT=$1
  coproc broker { ulimit -n 100 && exec "$PROGRAM" --listen "127.0.0.1:$PORT" --cells 1 --temps 1; }
  trap 'kill $broker_PID' EXIT
  read -r _ <&"${broker[0]}"

  for _ in 1 2; do
    crowd "$2"
    exec {rig}<>"/dev/tcp/127.0.0.1/$PORT"
    echo rig >&"$rig"
    read -r -t 30 reply <&"$rig"
    echo "after '$2', the rig was told: $reply"
    test "$reply" = 'ok next 0 channels cell1 temp1 current'
    exec {rig}>&-
  done
)

# They subscribe, are hung up on, are refused, or never finish their first line.
request='subscribe current before 0 after 0 when above current 1'
runs=()
for text in "$request\n" "$request\nhello\n" 'hello\n' "$request"; do
  try $((PORT + ${#runs[@]})) "$text" &
  runs+=($!)
done
for run in "${runs[@]}"; do wait "$run"; done
