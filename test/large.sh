#!/bin/sh
# Replays a million transitions of 10,000 vCPUs on ten hosts, with many hiccups.
set -eu
. "$(dirname "$0")/helpers.sh"

# Each vCPU waits for 1 ms and runs for 1 ms, 50 times, but its last run has no end.
awk 'BEGIN {
  for (number = 1; number <= 100; number++)
    for (i = 0; i < 10000; i++)
      printf "0.%03d host%d guest%d %d %d %s\n", number, i % 10, i / 40, i / 10 % 4, number,
        (number % 2 ? "running runnable" : "runnable running") > ("trace" i % 10)
}'
expect_exit 0 "$PROGRAM" --hiccups 30 trace? > out

expect_count() {
  count=$(grep -cE -- "$2" out || true)
  [ "$count" = "$1" ] || fail "expected $1 lines like '$2', but got $count"
}

expect_count 10000 ' [0-3]  0\.050000  0\.049000  0\.000000    50\.5  running since 0\.100000$'
expect_count 2500 ' 4  0\.200000  0\.196000  0\.000000    50\.5$'
expect_count 1 '^1000000 placed, 0 not placed, [0-9]+ repeats ignored$'

# Each host has a guest7, with four vCPUs.
expect_exit 0 "$PROGRAM" --hiccups 30 --guest guest7 --show-windows --window 2ms \
  --longest 1000000 trace? > out

expect_count 40 ' guest7 .* running since 0\.100000$'
expect_count 10 ' guest7 +4  0\.200000  0\.196000  0\.000000    50\.5$'
expect_count 2000 ' guest7 .* closed$'
expect_count 2000 ' guest7 .*  0\.001000$'
expect_count 4050 '^host'
expect_count 1 '^1000000 placed, 0 not placed, [0-9]+ repeats ignored$'

# Two captures of one vCPU share 200,000 numbers, and the second goes on for 100 more.
capture() {
  awk -v start="$1" -v count="$2" 'BEGIN {
    for (number = 1; number <= count; number++)
      printf "%.6f ash db 0 %d %s\n", start + number / 1000000, number,
        (number % 2 ? "running runnable" : "runnable running")
  }'
}

capture 0 200000 > first
capture 1 200100 > second
expect_exit 1 "$PROGRAM" --hiccups 30 first second > out

expect_count 1 ' 0  0\.000050  0\.000049  0\.000000    50\.5  running since 1\.200100$'
expect_count 400000 ' its number is shared$'
expect_count 1 '^100 placed, 400000 not placed, [0-9]+ repeats ignored$'

# A capture begins at a huge number, and loses every third line of the 900,000 that follow.
awk 'BEGIN {
  for (i = 1; i <= 900000; i++)
    if (i % 3) printf "%.6f ash db 0 9223372036850%06d %s\n", i / 1000000, i,
      (i % 2 ? "running runnable" : "runnable running")
}' > lossy
expect_exit 0 "$PROGRAM" --hiccups 30 --write-off lossy > out

expect_count 1 ' 0  0\.150000  0\.150000  0\.000000   0\.599998    50\.0  runnable since 0\.899999$'
expect_count 1 ' 1  9223372036850000000  +-  0\.000001  +-$'
expect_count 299999 '  0\.000002$'
expect_count 1 '^600000 placed, 0 not placed, [0-9]+ repeats ignored, 300000 gaps written off$'

# Nothing is placed between 300,000 gaps, so they all have one span.
awk 'BEGIN {
  print "0 ash db 0 1 halted runnable"
  for (i = 1; i < 300000; i++) print "0.5 ash db 0", 2 * i + 1, "halted halted"
  print "1 ash db 0 600001 runnable running"
}' > broken
expect_exit 1 "$PROGRAM" --hiccups 30 --write-off broken > out

expect_count 300000 '[02468]  0\.000000  1\.000000  1\.000000$'
expect_count 1 '^2 placed, 299999 not placed, [0-9]+ repeats ignored, 300000 gaps written off$'
