#!/bin/sh
# Asks for reports faster than they can be made, and expects the replay to end all the same.
set -eu

mkfifo trace
"$PROGRAM" --speed 1000 trace > out &
replay=$!

# The trace is a pipe, so once it's written, the program has started.
awk 'BEGIN {
  for (number = 1; number <= 1000000; number++)
    printf "%.6f ash web 0 %d %s\n", number / 1000000, number,
      (number % 2 ? "running runnable" : "runnable running")
}' > trace

deadline=$(($(date +%s) + 40))
while kill -USR1 "$replay" 2> /dev/null; do
  [ "$(date +%s)" -le "$deadline" ] || kill -KILL "$replay"
done &

code=0
wait "$replay" || code=$?
wait
if [ "$code" != 0 ]; then
  echo "expected exit code 0, but got $code after: $(grep ' placed, ' out | tail -n 1)"
  exit 1
fi

[ "$(grep -c '^== So far ==$' out)" -ge 2 ] || { echo "expected several reports so far"; exit 1; }
tail -n 1 out | grep -q '^1000000 placed, 0 not placed, ' || { tail -n 1 out; exit 1; }
