#!/bin/sh
# Asks for a report while a trace is coming through a pipe. A simulated machine has no pipes.
set -eu
. "$(dirname "$0")/helpers.sh"
mkfifo pipe
cat > trace <<'END'
# Two guests share one core.
100.00 ash db  0 1 runnable running
100.00 ash web 0 1 halted   runnable
100.40 ash db  0 2 running  runnable
100.40 ash web 0 2 runnable running
101.30 ash db  0 3 runnable running
102.00 ash db  0 4 running  halted
END

# Starts the program, and returns once it has opened the pipe, which descriptor 3 then writes to.
start() {
  timeout --foreground -s KILL 20 sh -c 'echo $$ > pid; exec "$@"' sh \
    "$PROGRAM" --hiccups 0 "$@" > out 2> err &
  job=$!
  exec 3> pipe
}

send() { kill "-$1" "$(cat pid)"; }

# Waits for the program to exit with this code, and then closes the pipe.
finish() {
  expect_exit "$1" wait "$job"
  exec 3>&-
}

expect_refusal() {
  finish 2
  [ ! -s out ] && [ "$(wc -l < err)" = 1 ] && grep -q 'may be cut short' err ||
    fail "expected a refusal"
}

# In a terminal, Ctrl-\ ends the writer too.
case="Ctrl-\\ after four lines"
start --speed 1000 pipe
head -n 4 trace >&3
send QUIT
exec 3>&-
expect_refusal

# Wherever the trace is cut, and whatever else was given or asked, there's only the refusal. It
# mustn't be taken for an empty trace, a damaged one or one that lacks the guest.
echo '7 elm mail 0 1 halted runnable' > file
size=$(wc -c < trace)
for cut in $(seq 0 13 "$size") "$size"; do
  for arguments in "pipe" "file pipe" "pipe file" "--guest web pipe"; do
    for signals in "QUIT" "USR1 QUIT" "QUIT USR1"; do
      case="$signals after $cut bytes of $arguments"
      start --speed 1000 $arguments
      head -c "$cut" trace >&3
      for signal in $signals; do send "$signal" 2> /dev/null || true; done
      exec 3>&-
      expect_refusal
    done
  done
done

case="a writer that outlives Ctrl-\\"
start --speed 1000 pipe
send QUIT
expect_refusal

awk 'BEGIN { for (i = 0; i < 1000000; i++) print "0 elm mail 0 1 halted runnable" }' > long
case="Ctrl-\\ while a file is read after a pipe"
start --speed 1000 pipe long long long long long
cat trace >&3
exec 3>&-
sleep 0.1
send QUIT
expect_refusal

# Any other request is answered, and leaves the final report as it would have been.
expect_answers() {
  [ ! -s err ] && [ "$(grep -c '^== So far ==$' out)" = "$1" ] &&
    sed -n '/^== Final ==$/,$p' out | cmp -s - whole ||
    fail "expected $1 reports so far, and the whole final one"
}

expect_exit 0 "$PROGRAM" --hiccups 0 --speed 1000 trace > whole
for cut in 0 40 100 "$size"; do
  case="USR1 after $cut bytes"
  start --speed 10 pipe
  head -c "$cut" trace >&3
  send USR1
  tail -c "+$((cut + 1))" trace >&3
  exec 3>&-
  finish 0
  expect_answers 1
done

# The answer to SIGUSR1 shows that the replay has begun.
case="Ctrl-\\ during the replay of a piped trace"
start pipe
cat trace >&3
exec 3>&-
send USR1
until [ -s out ]; do sleep 0.01; done
send QUIT
finish 0
expect_answers 2

# A pipe has nothing left for a second reading, but that doesn't make it an empty trace.
case="a pipe that's given twice"
cat trace | expect_exit 0 "$PROGRAM" --hiccups 0 --speed 1000 /dev/stdin /dev/stdin > out 2> err
expect_answers 0

case="an empty pipe"
true | expect_exit 0 "$PROGRAM" --hiccups 0 --speed 1000 trace /dev/stdin > out 2> err
cmp -s out whole && [ "$(cat err)" = "steal-ledger: /dev/stdin has no transitions" ] ||
  fail "expected a warning"
