#!/bin/bash
# However other clients fill the broker, the rig gets in, and again after it has dropped out.
set -eo pipefail
source "$(dirname "$0")/client.bash"
trap '' PIPE

# Tries for more places than there are, with clients that send this and never close or read.
crowd() {
  for _ in {1..80}; do
    connect client
    printf "$1" >&"$client" || true # One that's turned away may have been reset already.
  done

  sleep 6 # A client has 5 s to say what it is, before it can lose its place.
}

try() (
  PORT=$1
  open_files=100 start_broker --cells 1 --temps 1

  for _ in 1 2; do
    crowd "$2"
    join_broker rig rig
    echo "after '$2', the rig was told: $reply"
    test "$reply" = 'ok next 0 channels cell1 temp1 current'
    exec {rig}>&-
  done
)

# They subscribe, are hung up on, are refused, or never finish their first line.
request='subscribe current before 0 after 0 when above current 1'
runs=()
for text in "$request\n" "$request\nhello\n" 'hello\n' "$request"; do
  try $((PORT + ${#runs[@]})) "$text" &
  runs+=($!)
done
for run in "${runs[@]}"; do wait "$run"; done
