#!/bin/sh
# Asks for a report while a trace is coming through a pipe. A simulated machine has no pipes.
set -eu
mkfifo pipe
cat > trace <<'END'
# Two guests share one core.
100.00 ash db  0 1 runnable running
100.00 ash web 0 1 halted   runnable
100.40 ash db  0 2 running  runnable
100.40 ash web 0 2 runnable running
101.30 ash db  0 3 runnable running
102.00 ash db  0 4 running  halted
END

fail() {
  echo "$case: $1, but got exit code $code and: $(cat err out)"
  exit 1
}

# Starts the program, and returns once it has opened the pipe, which descriptor 3 then writes to.
start() {
  timeout --foreground -s KILL 20 sh -c 'echo $$ > pid; exec "$@"' sh \
    "$PROGRAM" --hiccups 0 "$@" > out 2> err &
  job=$!
  exec 3> pipe
}

send() { kill "-$1" "$(cat pid)"; }

finish() {
  code=0
  wait "$job" || code=$?
  exec 3>&-
}

expect_refusal() {
  [ "$code" = 2 ] && [ ! -s out ] && [ "$(wc -l < err)" = 1 ] && grep -q 'may be cut short' err ||
    fail "expected a refusal"
}

# In a terminal, Ctrl-\ ends the writer too.
case="Ctrl-\\ after four lines"
start --speed 1000 pipe
head -n 4 trace >&3
send QUIT
exec 3>&-
finish
expect_refusal
