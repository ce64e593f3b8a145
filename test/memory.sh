#!/bin/sh
# A buffer that can't fit is refused at the start, and not hours into a test.
set -e
status=0
"$PROGRAM" --listen "127.0.0.1:$PORT" --cells 1000 --temps 1000 --history 1000000000 2>errors ||
  status=$?
test "$status" = 2
grep -q 'lower --history or --backlog' errors
