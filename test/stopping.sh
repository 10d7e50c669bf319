#!/bin/sh
# Sends one SIGTERM while a report is being printed. slow/stopping.sh does so while one is made.
set -eu
. "$(dirname "$0")/helpers.sh"
mkfifo output

# Every transition is held, so the report is 8 MB, which is too long for a pipe.
awk 'BEGIN { for (n = 2; n <= 100001; n++) print "0 ash web 0", n, "halted runnable" }' > trace
expect_exit 1 "$PROGRAM" --hiccups 0 trace > whole 2> suggestion

# The reader takes 8 s over the final report, and the signal comes after its first line.
"$PROGRAM" --hiccups 0 trace > output 2> err &
replay=$!
{
  read -r heading
  echo "$heading"
  kill -TERM "$replay"
  for _ in $(seq 16); do sleep 0.5; head -c 8192; done
  cat
} < output > out
expect_exit 143 wait "$replay"
cmp out whole
cmp err suggestion

# The reader stalls, and the messages go to it too. One signal is still enough.
timeout --foreground -s KILL 40 sh -c 'echo $$ > pid; exec "$@"' sh \
  "$PROGRAM" trace > output 2>&1 &
replay=$!
exec 3< output
read -r _ <&3
kill -TERM "$(cat pid)"
expect_exit 143 wait "$replay"
