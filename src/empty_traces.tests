// Runs the real main on traces that have no transitions.
import sim
import server/scenarios { CommandResult }
import ./helpers { run_fast, start_on, suggestion, two_guests }

const elm = """
  # This host's trace has lost a line.
  7.00 elm mail 0 1 halted   runnable
  7.02 elm mail 0 2 runnable running
  8.50 elm mail 0 4 halted   runnable

  """

const files: [(Str, [u8])] = [
  ("ash.trace", two_guests),
  ("elm.trace", elm),
  ("fir.trace", ""),
  ("oak.trace", "# The capture failed.\r\n\r\n  \n"),
  ("yew.trace", "# Nothing was captured.\n"),
]

fn warning(name: Str) -> Text { "steal-ledger: {name} has no transitions\n" }

test "an empty trace beside a good one is named" with scenarios {
  expect run_fast(files, "ash.trace fir.trace") == CommandResult {
    stdout: """
      == Final ==
      Seconds per vCPU
      HOST  GUEST  VCPU     STEAL   RUNNING    HALTED  STEAL%  LAST STATE
      ash   db        0  0.900000  1.100000  0.000000    45.0  halted since 102.000000
      ash   web       0  0.400000  0.350000  0.000000    53.3  halted since 100.750000
      ash   web       1  0.650000  0.550000  0.000000    54.2  halted since 101.300000

      Seconds per guest
      HOST  GUEST  VCPUS     STEAL   RUNNING    HALTED  STEAL%
      ash   db         1  0.900000  1.100000  0.000000    45.0
      ash   web        2  1.050000  0.900000  0.000000    53.8

      Longest steal intervals
      HOST  GUEST  VCPU       START         END     STEAL
      ash   db        0  100.400000  101.300000  0.900000
      ash   web       1  100.100000  100.750000  0.650000
      ash   web       0  100.000000  100.400000  0.400000

      Transitions that couldn't be placed: none

      10 placed, 0 not placed, 0 repeats ignored

      """,
    stderr: warning("fir.trace"),
  }
}

test "so is one with only comments and blank lines" with scenarios {
  expect run_fast(files, "oak.trace elm.trace") == CommandResult {
    exit_code: 1,
    stdout: """
      == Final ==
      Seconds per vCPU
      HOST  GUEST  VCPU     STEAL   RUNNING    HALTED  STEAL%  LAST STATE
      elm   mail      0  0.020000  0.000000  0.000000   100.0  running since 7.020000

      Seconds per guest
      HOST  GUEST  VCPUS     STEAL   RUNNING    HALTED  STEAL%
      elm   mail       1  0.020000  0.000000  0.000000   100.0

      Longest steal intervals
      HOST  GUEST  VCPU     START       END     STEAL
      elm   mail      0  7.000000  7.020000  0.020000

      Transitions that couldn't be placed
      HOST  GUEST  VCPU  NUMBER      TIME  FROM    TO        WHY
      elm   mail      0       4  8.500000  halted  runnable  held: number 3 hasn't arrived

      2 placed, 1 not placed, 0 repeats ignored

      """,
    stderr: warning("oak.trace") + suggestion,
  }
}

test "an empty trace by itself is named" with scenarios {
  expect run_fast(files, "fir.trace") == CommandResult {
    stdout: """
      == Final ==
      Seconds per vCPU: none

      Seconds per guest: none

      Longest steal intervals: none

      Transitions that couldn't be placed: none

      0 placed, 0 not placed, 0 repeats ignored

      """,
    stderr: warning("fir.trace"),
  }
}

test "each is named, whatever the options" with scenarios {
  expect run_fast(files, "--guest db --write-off fir.trace ash.trace yew.trace") == CommandResult {
    stdout: """
      == Final ==
      Seconds per vCPU
      HOST  GUEST  VCPU     STEAL   RUNNING    HALTED  UNCOUNTED  STEAL%  LAST STATE
      ash   db        0  0.900000  1.100000  0.000000   0.000000    45.0  halted since 102.000000

      Seconds per guest
      HOST  GUEST  VCPUS     STEAL   RUNNING    HALTED  UNCOUNTED  STEAL%
      ash   db         1  0.900000  1.100000  0.000000   0.000000    45.0

      Longest steal intervals
      HOST  GUEST  VCPU       START         END     STEAL
      ash   db        0  100.400000  101.300000  0.900000

      Gaps written off: none

      Transitions that couldn't be placed: none

      10 placed, 0 not placed, 0 repeats ignored, 0 gaps written off

      """,
    stderr: warning("fir.trace") + warning("yew.trace"),
  }
}

test "one is named even if the guest is then missing" with scenarios {
  expect run_fast(files, "--guest mail ash.trace fir.trace") == CommandResult {
    exit_code: 2,
    stderr: warning("fir.trace") + "steal-ledger: no trace has a guest named \"mail\"\n",
  }
}

table Line  | text: Str                       | is_transition: Bool = false {
  blank     | ""
  spaces    | " \t\r"
  comment   | "# 0 ash web 0 1 halted runnable"
  indented  | "  #"
  first     | "0 ash web 0 1 halted runnable" | true
  held      | "0 ash web 0 9 halted runnable" | true
  no_change | "0 elm mail 0 1 halted halted"  | true
}

type Name = ash | elm | fir | oak

test "just the traces that have no transitions are named, once each, before the replay" (
  lines: List<(Name, Line)>,
  given: List<Name>,
) with scenarios {
  sim.set_max_delay(0ms)  // Reading the files takes no time, however many there are.
  texts = Name.all.map(name => {
    lines.filter(line => line.0 == name).map(line => line.1.text).join("\n")
  })

  var drawn: List<(Str, [u8])> = [
    ("long", "0 yew db 0 1 halted running\n9 yew db 0 2 running halted"),
  ]
  for name in Name.all { drawn.push((name.name, texts[Int(name)].bytes)) }

  var warnings = List<Text>()
  for name in given {
    if not lines.any(line => line.0 == name and line.1.is_transition) {
      warnings.push_unique(warning(name.name))
    }
  }

  start_on(drawn, "--write-off long {given.map(name => name.name).join(" ")}", process => {
    expect process.wait_for_exit(1s) == none and process.stderr() == warnings.join("")
    expect process.wait_for_exit(1m) is not none and process.stderr() == warnings.join("")
  })
}
