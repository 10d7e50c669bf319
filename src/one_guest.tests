// Runs the real main with --guest.
import unix { SignalKind }
import server/scenarios { CommandResult }
import ./helpers { run_fast, run_on, start_on, suggestion }

const ash = """
  100.0 ash database 0 1 halted runnable
  112.5 ash database 0 2 runnable running
  113.0 ash database 0 3 running runnable
  116.0 ash database 0 4 runnable running
  100.0 ash web 0 1 halted runnable
  100.25 ash web 0 2 runnable running
  101.0 ash web 0 3 running runnable
  101.5 ash web 0 4 runnable running
  102.0 ash web 0 5 running halted
  100.5 ash web 1 1 halted runnable
  101.0 ash web 1 2 runnable running
  101.25 ash web 1 3 running halted
  """

const elm = """
  7.0 elm web 0 1 halted runnable
  7.75 elm web 0 2 runnable running
  8.0 elm web 0 3 running halted
  7.0 elm web2 0 1 halted runnable
  9.0 elm web2 0 2 runnable running
  7.0 elm Web 0 1 halted runnable
  10.0 elm Web 0 2 runnable running
  """

const idle = """
  100.0 ash idle 0 1 runnable running
  100.5 ash idle 0 2 running halted
  100.5 ash idle 0 2 running halted
  """

const mail = """
  100.0 ash mail 0 1 halted runnable
  100.5 ash mail 0 2 runnable running
  101.0 ash mail 0 3 halted runnable
  102.0 ash mail 0 5 running halted
  102.5 ash mail 0 6 halted runnable
  102.75 ash mail 0 7 runnable running
  """

const files: [(Str, [u8])] = [("ash", ash), ("elm", elm), ("idle", idle), ("mail", mail)]

test "the longest intervals are the guest's, however long its neighbor's are" with scenarios {
  expect run_fast(files, "--guest web --longest 2 ash") == CommandResult {
    stdout: """
      == Final ==
      Seconds per vCPU
      HOST  GUEST  VCPU     STEAL   RUNNING    HALTED  STEAL%  LAST STATE
      ash   web       0  0.750000  1.250000  0.000000    37.5  halted since 102.000000
      ash   web       1  0.500000  0.250000  0.000000    66.7  halted since 101.250000

      Seconds per guest
      HOST  GUEST  VCPUS     STEAL   RUNNING    HALTED  STEAL%
      ash   web        2  1.250000  1.500000  0.000000    45.5

      Longest steal intervals
      HOST  GUEST  VCPU       START         END     STEAL
      ash   web       0  101.000000  101.500000  0.500000
      ash   web       1  100.500000  101.000000  0.500000

      Transitions that couldn't be placed: none

      12 placed, 0 not placed, 0 repeats ignored

      """,
  }
}

test "the whole name is matched exactly, on every host" with scenarios {
  expect run_fast(files, "--guest web --longest 3 ash elm") == CommandResult {
    stdout: """
      == Final ==
      Seconds per vCPU
      HOST  GUEST  VCPU     STEAL   RUNNING    HALTED  STEAL%  LAST STATE
      ash   web       0  0.750000  1.250000  0.000000    37.5  halted since 102.000000
      ash   web       1  0.500000  0.250000  0.000000    66.7  halted since 101.250000
      elm   web       0  0.750000  0.250000  0.000000    75.0  halted since 8.000000

      Seconds per guest
      HOST  GUEST  VCPUS     STEAL   RUNNING    HALTED  STEAL%
      ash   web        2  1.250000  1.500000  0.000000    45.5
      elm   web        1  0.750000  0.250000  0.000000    75.0

      Longest steal intervals
      HOST  GUEST  VCPU       START         END     STEAL
      elm   web       0    7.000000    7.750000  0.750000
      ash   web       0  101.000000  101.500000  0.500000
      ash   web       1  100.500000  101.000000  0.500000

      Transitions that couldn't be placed: none

      19 placed, 0 not placed, 0 repeats ignored

      """,
  }
}

test "the windows are the guest's too" with scenarios {
  expect run_fast(files, "--guest web --show-windows --longest 0 ash") == CommandResult {
    stdout: """
      == Final ==
      Seconds per vCPU
      HOST  GUEST  VCPU     STEAL   RUNNING    HALTED  STEAL%  LAST STATE
      ash   web       0  0.750000  1.250000  0.000000    37.5  halted since 102.000000
      ash   web       1  0.500000  0.250000  0.000000    66.7  halted since 101.250000

      Seconds per guest
      HOST  GUEST  VCPUS     STEAL   RUNNING    HALTED  STEAL%
      ash   web        2  1.250000  1.500000  0.000000    45.5

      Seconds per window
      HOST  GUEST  VCPU       START         END     STEAL   RUNNING    HALTED  STEAL%  WINDOW
      ash   web       0  100.000000  101.000000  0.250000  0.750000  0.000000    25.0  closed
      ash   web       0  101.000000  102.000000  0.500000  0.500000  0.000000    50.0  closed
      ash   web       1  100.500000  101.000000  0.500000  0.000000  0.000000   100.0  closed
      ash   web       1  101.000000  101.250000  0.000000  0.250000  0.000000     0.0  open

      Transitions that couldn't be placed: none

      12 placed, 0 not placed, 0 repeats ignored

      """,
  }
}

test "a table that's left with no rows says none" with scenarios {
  expect run_fast(files, "--guest idle ash idle") == CommandResult {
    stdout: """
      == Final ==
      Seconds per vCPU
      HOST  GUEST  VCPU     STEAL   RUNNING    HALTED  STEAL%  LAST STATE
      ash   idle      0  0.000000  0.500000  0.000000     0.0  halted since 100.500000

      Seconds per guest
      HOST  GUEST  VCPUS     STEAL   RUNNING    HALTED  STEAL%
      ash   idle       1  0.000000  0.500000  0.000000     0.0

      Longest steal intervals: none

      Transitions that couldn't be placed: none

      14 placed, 0 not placed, 1 repeat ignored

      """,
  }
}

test "the guest's unplaced transitions are listed" with scenarios {
  expect run_fast(files, "--guest mail ash mail") == CommandResult {
    exit_code: 1,
    stdout: """
      == Final ==
      Seconds per vCPU
      HOST  GUEST  VCPU     STEAL   RUNNING    HALTED  STEAL%  LAST STATE
      ash   mail      0  0.500000  0.000000  0.000000   100.0  unknown

      Seconds per guest
      HOST  GUEST  VCPUS     STEAL   RUNNING    HALTED  STEAL%
      ash   mail       1  0.500000  0.000000  0.000000   100.0

      Longest steal intervals
      HOST  GUEST  VCPU       START         END     STEAL
      ash   mail      0  100.000000  100.500000  0.500000

      Transitions that couldn't be placed
      HOST  GUEST  VCPU  NUMBER        TIME  FROM      TO        WHY
      ash   mail      0       3  101.000000  halted    runnable  the vCPU was running
      ash   mail      0       5  102.000000  running   halted    held: number 4 hasn't arrived
      ash   mail      0       6  102.500000  halted    runnable  held: number 4 hasn't arrived
      ash   mail      0       7  102.750000  runnable  running   held: number 4 hasn't arrived

      14 placed, 4 not placed, 0 repeats ignored

      """,
    stderr: suggestion,
  }
}

test "the guest's gaps are written off and listed" with scenarios {
  expect run_fast(files, "--guest mail --write-off ash mail") == CommandResult {
    exit_code: 1,
    stdout: """
      == Final ==
      Seconds per vCPU
      HOST  GUEST  VCPU     STEAL   RUNNING    HALTED  UNCOUNTED  STEAL%  LAST STATE
      ash   mail      0  0.750000  0.000000  0.500000   1.500000    60.0  running since 102.750000

      Seconds per guest
      HOST  GUEST  VCPUS     STEAL   RUNNING    HALTED  UNCOUNTED  STEAL%
      ash   mail       1  0.750000  0.000000  0.500000   1.500000    60.0

      Longest steal intervals
      HOST  GUEST  VCPU       START         END     STEAL
      ash   mail      0  100.000000  100.500000  0.500000
      ash   mail      0  102.500000  102.750000  0.250000

      Gaps written off
      HOST  GUEST  VCPU  FIRST  LAST       START         END   SECONDS
      ash   mail      0      4     4  100.500000  102.000000  1.500000

      Transitions that couldn't be placed
      HOST  GUEST  VCPU  NUMBER        TIME  FROM    TO        WHY
      ash   mail      0       3  101.000000  halted  runnable  the vCPU was running

      17 placed, 1 not placed, 0 repeats ignored, 1 gap written off

      """,
  }
}

test "a name that no trace gives a guest is refused" with scenarios {
  name = each("data", "WEB", "web2", "ash", "")
  expect run_fast(files, "--guest={name} ash") == CommandResult {
    exit_code: 2,
    stderr: "steal-ledger: no trace has a guest named \"{name}\"\n",
  }
}

test "it's refused before the replay begins" with scenarios {
  start_on(files, "--guest data ash", process => { expect process.wait_for_exit(500ms) == 2 })
}

test "any name that a trace can give may be chosen" with scenarios {
  name = each("-h", "café", "a=b", "w*")
  trace = "0 ash {name} 0 1 halted runnable\n0 ash web 0 1 halted runnable"
  outcome = run_on([("trace", trace)], "--guest {name} trace")
  expect outcome.exit_code == 0
  expect outcome.stdout.contains("\nash   {name} ") and not outcome.stdout.contains("web")
}

test "the final report hides no other guest's unplaced transitions" with scenarios {
  outcome = run_fast(files, "--guest web --longest 0 ash mail")
  expect outcome.exit_code == 1 and outcome.stderr == suggestion
  expect outcome.stdout.ends_with("""
    Seconds per guest
    HOST  GUEST  VCPUS     STEAL   RUNNING    HALTED  STEAL%
    ash   web        2  1.250000  1.500000  0.000000    45.5

    Transitions that couldn't be placed
    HOST  GUEST  VCPU  NUMBER        TIME  FROM      TO        WHY
    ash   mail      0       3  101.000000  halted    runnable  the vCPU was running
    ash   mail      0       5  102.000000  running   halted    held: number 4 hasn't arrived
    ash   mail      0       6  102.500000  halted    runnable  held: number 4 hasn't arrived
    ash   mail      0       7  102.750000  runnable  running   held: number 4 hasn't arrived

    14 placed, 4 not placed, 0 repeats ignored

    """)
}

test "nor does it hide their gaps" with scenarios {
  expect run_fast(files, "--guest web --write-off ash mail").stdout.contains("""
    Gaps written off
    HOST  GUEST  VCPU  FIRST  LAST       START         END   SECONDS
    ash   mail      0      4     4  100.500000  102.000000  1.500000

    """)
}

test "another guest's contradiction after a gap is listed, and sets the exit code" with scenarios {
  trace = """
    1 ash db 0 1 halted runnable
    1.5 ash db 0 2 runnable running
    1 ash mail 0 1 halted runnable
    2 ash mail 0 3 running halted
    3 ash mail 0 4 running runnable
    """
  expect run_fast([("a.trace", trace)], "--guest db --write-off a.trace") == CommandResult {
    exit_code: 1,
    stdout: """
      == Final ==
      Seconds per vCPU
      HOST  GUEST  VCPU     STEAL   RUNNING    HALTED  UNCOUNTED  STEAL%  LAST STATE
      ash   db        0  0.500000  0.000000  0.000000   0.000000   100.0  running since 1.500000

      Seconds per guest
      HOST  GUEST  VCPUS     STEAL   RUNNING    HALTED  UNCOUNTED  STEAL%
      ash   db         1  0.500000  0.000000  0.000000   0.000000   100.0

      Longest steal intervals
      HOST  GUEST  VCPU     START       END     STEAL
      ash   db        0  1.000000  1.500000  0.500000

      Gaps written off
      HOST  GUEST  VCPU  FIRST  LAST     START       END   SECONDS
      ash   mail      0      2     2  1.000000  2.000000  1.000000

      Transitions that couldn't be placed
      HOST  GUEST  VCPU  NUMBER      TIME  FROM     TO        WHY
      ash   mail      0       4  3.000000  running  runnable  the vCPU was halted

      4 placed, 1 not placed, 0 repeats ignored, 1 gap written off

      """,
  }
}

// Returns what's printed in answer to a signal, 5 s into a replay in which mail has ended.
fn report_after(signal: SignalKind, arguments: Str) -> Text {
  late: [(Str, [u8])] = [("late", "110 ash late 0 1 halted runnable")]
  var output = ""
  start_on(
    files + late,
    "--hiccups 0 --write-off --longest 1 {arguments} ash mail late",
    process => {
      scenarios.wait(5s)
      process.signal(signal)
      scenarios.wait(1s)
      output = process.stdout()
      expect process.wait_for_exit(1m) == if signal == :usr1 { 1 } else { 143 }
    },
  )

  output
}

const web_after_5s = """
  Seconds per vCPU
  HOST  GUEST  VCPU     STEAL   RUNNING    HALTED  UNCOUNTED  STEAL%  LAST STATE
  ash   web       0  0.750000  1.250000  0.000000   0.000000    37.5  halted since 102.000000
  ash   web       1  0.500000  0.250000  0.000000   0.000000    66.7  halted since 101.250000

  Seconds per guest
  HOST  GUEST  VCPUS     STEAL   RUNNING    HALTED  UNCOUNTED  STEAL%
  ash   web        2  1.250000  1.500000  0.000000   0.000000    45.5

  Longest steal intervals
  HOST  GUEST  VCPU       START         END     STEAL
  ash   web       0  101.000000  101.500000  0.500000

  Gaps written off: none
  """

const counts_after_5s =
  "14 placed, 1 not placed, 0 repeats ignored, 1 gap written off, 4 still to arrive"

test "every table of a report so far is the guest's alone" with scenarios {
  expect report_after(:usr1, "--guest web") == """
    == So far ==
    {web_after_5s}

    Transitions that couldn't be placed: none

    {counts_after_5s}


    """
}

test "a stopped report also has the others' unplaced transitions, since no report follows it"
    with scenarios {
  expect report_after(:term, "--guest web") == """
    == Stopped early ==
    {web_after_5s}

    Transitions that couldn't be placed
    HOST  GUEST  VCPU  NUMBER        TIME  FROM    TO        WHY
    ash   mail      0       3  101.000000  halted  runnable  the vCPU was running

    {counts_after_5s}

    """
}

test "a guest has no rows until one of its transitions has arrived" with scenarios {
  expect report_after(:usr1, "--guest late") == """
    == So far ==
    Seconds per vCPU: none

    Seconds per guest: none

    Longest steal intervals: none

    Gaps written off: none

    Transitions that couldn't be placed: none

    {counts_after_5s}


    """
}
