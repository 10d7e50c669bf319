// Runs the real main, to see how it takes its options.
import server/scenarios { CommandResult }
import ./helpers { ash, run_fast, run_on, two_guests }

test "the options choose what's listed" with scenarios {
  text = run_on([("ash", ash)], "--longest 0 --show-windows --window 4s ash").stdout
  expect text.contains("0  10.000000  12.000000  2.000000  0.000000  0.000000   100.0  closed\n")
  expect text.contains("0  16.000000  18.000000  0.000000  2.000000  0.000000     0.0  open\n")
  expect not text.contains("Longest")
}

test "a window of no length is refused by its option's name" with scenarios {
  trace = "1 ash db 0 1 halted runnable\n1.5 ash db 0 2 runnable running\n"
  outcome = run_fast([("a.trace", trace)], "--window 0s a.trace")
  expect outcome.exit_code == 2 and outcome.stdout == "" and outcome.stderr.contains("--window")
}

const refusal = "steal-ledger: --guest: can be given only once (see --help)\n"

test "a second --guest is refused, even with the same name" with scenarios {
  options = each("--guest web --guest db", "--guest web --longest 1 --guest web")
  outcome = run_fast([("ash.trace", two_guests)], "{options} ash.trace")
  expect outcome == CommandResult { exit_code: 2, stderr: refusal }
}

table Argument | text: Str         | chooses: Bool = false {
  web          | "--guest web"     | true
  db           | "--guest=db"      | true
  unknown      | "--guest="        | true
  dashed       | "--guest --guest" | true
  longest      | "--longest 1"
  write_off    | "--write-off"
  trace        | "ash.trace"
}

test "a command line is refused for its guests just if it chooses more than one" (
  arguments: List<Argument>,
) with scenarios {
  line = arguments.map(argument => argument.text).join(" ")
  outcome = run_on([("ash.trace", two_guests)], "--speed 100000 ash.trace {line}")
  is_refused = outcome == CommandResult { exit_code: 2, stderr: refusal }
  expect is_refused == (arguments.count(argument => argument.chooses) > 1)
}

test "the help doesn't offer a second --guest" with scenarios {
  outcome = run_fast([], "--help")
  expect outcome.exit_code == 0
  expect outcome.stdout.contains("\n  --guest NAME    report on just the guests with this name\n")
}

test "another option may still be repeated, and its last value is used" with scenarios {
  arguments = "--longest 3 --guest web --longest 1 ash.trace"
  expect run_fast([("ash.trace", two_guests)], arguments) == CommandResult {
    stdout: """
      == Final ==
      Seconds per vCPU
      HOST  GUEST  VCPU     STEAL   RUNNING    HALTED  STEAL%  LAST STATE
      ash   web       0  0.400000  0.350000  0.000000    53.3  halted since 100.750000
      ash   web       1  0.650000  0.550000  0.000000    54.2  halted since 101.300000

      Seconds per guest
      HOST  GUEST  VCPUS     STEAL   RUNNING    HALTED  STEAL%
      ash   web        2  1.050000  0.900000  0.000000    53.8

      Longest steal intervals
      HOST  GUEST  VCPU       START         END     STEAL
      ash   web       1  100.100000  100.750000  0.650000

      Transitions that couldn't be placed: none

      10 placed, 0 not placed, 0 repeats ignored

      """,
  }
}
