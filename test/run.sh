#!/bin/sh
# Tests the output and exit codes of the built program, $PROGRAM. It runs in an empty folder.
set -eu
. "$(dirname "$0")/helpers.sh"

expect_text() { grep -qF -- "$2" "$1" || fail "expected '$2' in $1"; }

cat > trace <<'END'
10.00 ash web 0 1 halted runnable
10.05 ash web 0 2 runnable running
10.20 ash web 0 3 running halted
END
expect_exit 0 "$PROGRAM" trace > out 2> err
expect_text out 'ash   web       0  0.050000  0.150000  0.000000    25.0  halted since 10.200000'

echo '10.30 ash web 0 4 running runnable' >> trace
expect_exit 1 "$PROGRAM" trace > out 2> err
expect_text out 'the vCPU was halted'

expect_exit 2 "$PROGRAM" missing > out 2> err
expect_text err 'no such file or folder'

expect_exit 0 "$PROGRAM" --help > out 2> err
expect_text out usage

# The operator asks for a report. The trace is a pipe, so once it's written, the program has started.
mkfifo pipe
"$PROGRAM" pipe > out &
replay=$!
printf '0 ash web 0 1 halted runnable\n3 ash web 0 2 runnable running\n' > pipe
kill -USR1 "$replay"
expect_exit 0 wait "$replay"
expect_text out '== So far =='
expect_text out '3.000000  0.000000  0.000000   100.0'

# The replay ends while a report so far, too long for a pipe, is waiting for a slow reader.
mkfifo slow
"$PROGRAM" pipe > slow &
replay=$!
{ sleep 6; cat; } < slow > out &
awk 'BEGIN {
  for (i = 0; i < 20000; i++) print "0 ash web", i, "1 halted runnable"
  print "2 ash web 0 2 runnable running"
}' > pipe
sleep 1
kill -USR1 "$replay"
expect_exit 0 wait "$replay"
wait
[ "$(grep -c '^2000[01] placed, 0 not placed, ' out)" = 2 ] || fail "expected two whole reports"
