#!/bin/sh
# Sends one SIGTERM while a report of millions of rows is being made, and expects a whole last
# report. It takes a few minutes and about 7 GB. Run it in an empty folder, with PROGRAM set.
set -eu
. "$(dirname "$0")/../test/helpers.sh"
mkfifo pipe

# Starts the replay of a minute of 320 vCPUs, each of which has lost its first line. The trace is
# a pipe, so this returns once it has been read.
start() {
  "$PROGRAM" pipe > out 2> err &
  replay=$!
  awk 'BEGIN {
    for (n = 2; n <= 30001; n++) for (i = 0; i < 320; i++)
      printf "%.3f ash g%d %d %d %s\n", n / 500, i / 8, i % 8, n,
        (n % 2 ? "running runnable" : "runnable running")
  }' > pipe
}

# Checks that the program ends by the signal, that its last report has this heading, and that every
# report has all its rows and its last line.
expect_whole() {
  expect_exit 143 wait "$replay"
  last=$(awk '
    /^== / { if (open) cut = 1; open = 1; rows = 0; heading = $0 }
    / held: / { rows++ }
    / not placed, / { if (rows != $3) cut = 1; open = 0 }
    END { print (open || cut ? "one that was cut short" : heading) }' out)
  [ "$last" = "== $1 ==" ] || fail "expected '$1', but got '$last'"
}

start
sleep 55
kill -USR1 "$replay"
sleep 0.5
kill -TERM "$replay"
expect_whole "Stopped early"

# The replay is over, and the final report is being made.
start
sleep 66
kill -TERM "$replay"
expect_whole "Final"
