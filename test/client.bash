# Starts the built broker and talks to it. The shell scripts source this.

# Starts the broker on $PORT with these options, and waits until it listens. `open_files=N` before the
# call gives it that limit. When this shell exits, it stops every process in `started`.
start_broker() {
  coproc broker {
    if [ "$open_files" ]; then ulimit -n "$open_files" || exit; fi
    exec "$PROGRAM" --listen "127.0.0.1:$PORT" "$@"
  }
  started=("$broker_PID")
  trap 'kill "${started[@]}"; wait' EXIT
  read -r _ <&"${broker[0]}"
}

# Opens a connection, and puts its descriptor in the variable that $1 names.
connect() {
  local descriptor
  exec {descriptor}<>"/dev/tcp/127.0.0.1/$PORT"
  printf -v "$1" %s "$descriptor"
}

# Connects in the same way, and sends $2 as the first line. The answer goes in `reply`, and has to
# come within $3 seconds, or 30.
join_broker() {
  connect "$1"
  echo "$2" >&"${!1}"
  read -r -t "${3:-30}" reply <&"${!1}"
}
