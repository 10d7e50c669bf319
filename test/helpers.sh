# What the scripts share. They save the program's output and its messages in the files out and err.

# Failures are told to descriptor 9, since a check's own output is often redirected.
exec 9>&2

# Ends the script, and shows $case, if it's set, and the last of what the program printed.
fail() {
  echo "${case:+$case: }$1" >&9
  tail -n 20 err out >&9 2> /dev/null || true
  exit 1
}

# expect_exit CODE COMMAND... runs the command. For a job in the background, that's `wait PID`.
expect_exit() {
  expected_code=$1
  shift
  code=0
  "$@" || code=$?
  [ "$code" = "$expected_code" ] || fail "$*: expected exit code $expected_code, but got $code"
}
