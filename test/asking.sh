#!/bin/sh
# Asks for reports faster than they can be made, and expects the replay to end well all the same.
set -eu
. "$(dirname "$0")/helpers.sh"
mkfifo trace

# Replays this many transitions, and asks until the program has gone.
replay_while_asking() {
  "$PROGRAM" --speed 1000 trace > out &
  replay=$!

  # The trace is a pipe, so once it's written, the program has started.
  awk -v count="$1" 'BEGIN {
    for (number = 1; number <= count; number++)
      printf "%.6f ash web 0 %d %s\n", number / 1000000, number,
        (number % 2 ? "running runnable" : "runnable running")
  }' > trace

  while kill -USR1 "$replay" 2> /dev/null; do :; done &
  deadline=$(($(date +%s) + 40))
  while kill -0 "$replay" 2> /dev/null; do
    [ "$(date +%s)" -le "$deadline" ] || kill -KILL "$replay"
    sleep 0.05
  done &

  expect_exit 0 wait "$replay"
  wait
  tail -n 1 out | grep -q "^$1 placed, 0 not placed, " || fail "expected $1 placed"
}

replay_while_asking 1000000
[ "$(grep -c '^== So far ==$' out)" -ge 2 ] || fail "expected several reports so far"

# In some of these, a request comes between the final report and the exit.
for _ in 1 2 3 4 5; do replay_while_asking 200000; done
