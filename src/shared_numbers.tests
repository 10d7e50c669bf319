// Runs the real main on traces that give one number to several transitions.
import unix { SignalKind }
import server/scenarios { CommandResult }
import ./helpers { run_fast, run_on, start_on, suggestion }

test "the time between two captures of one vCPU isn't steal" with scenarios {
  mon = """
    10 ash db 0 1 halted running
    11 ash db 0 2 running runnable
    """
  tue = """
    4000 ash db 0 1 halted running
    4000.5 ash db 0 2 running runnable
    4001 ash db 0 3 runnable running
    4002 ash db 0 4 running runnable
    4002.25 ash db 0 5 runnable running
    """
  outcome = run_fast([("mon.trace", mon), ("tue.trace", tue)], "mon.trace tue.trace")
  expect outcome == CommandResult {
    exit_code: 1,
    stdout: """
      == Final ==
      Seconds per vCPU
      HOST  GUEST  VCPU     STEAL   RUNNING    HALTED  STEAL%  LAST STATE
      ash   db        0  0.250000  1.000000  0.000000    20.0  running since 4002.250000

      Seconds per guest
      HOST  GUEST  VCPUS     STEAL   RUNNING    HALTED  STEAL%
      ash   db         1  0.250000  1.000000  0.000000    20.0

      Longest steal intervals
      HOST  GUEST  VCPU        START          END     STEAL
      ash   db        0  4002.000000  4002.250000  0.250000

      Transitions that couldn't be placed
      HOST  GUEST  VCPU  NUMBER         TIME  FROM     TO        WHY
      ash   db        0       1    10.000000  halted   running   its number is shared
      ash   db        0       1  4000.000000  halted   running   its number is shared
      ash   db        0       2    11.000000  running  runnable  its number is shared
      ash   db        0       2  4000.500000  running  runnable  its number is shared

      3 placed, 4 not placed, 0 repeats ignored

      """,
  }
}

const two_versions = """
  1 ash db 0 1 halted runnable
  1.01 ash db 0 2 runnable running
  1.04 ash db 0 2 runnable running
  2 ash db 0 3 running halted
  """

test "neither of two transitions with one number is counted" with scenarios {
  outcome = run_fast([("ash.trace", two_versions)], "ash.trace")
  expect outcome == CommandResult {
    exit_code: 1,
    stdout: """
      == Final ==
      Seconds per vCPU
      HOST  GUEST  VCPU     STEAL   RUNNING    HALTED  STEAL%  LAST STATE
      ash   db        0  0.000000  0.000000  0.000000       -  halted since 2.000000

      Seconds per guest
      HOST  GUEST  VCPUS     STEAL   RUNNING    HALTED  STEAL%
      ash   db         1  0.000000  0.000000  0.000000       -

      Longest steal intervals: none

      Transitions that couldn't be placed
      HOST  GUEST  VCPU  NUMBER      TIME  FROM      TO       WHY
      ash   db        0       2  1.010000  runnable  running  its number is shared
      ash   db        0       2  1.040000  runnable  running  its number is shared

      2 placed, 2 not placed, 0 repeats ignored

      """,
  }
}

test "the seed doesn't choose between two transitions with one number" with scenarios {
  seed = each(1, 2)
  outcome = run_on([("ash.trace", two_versions)], "--speed 10 --hiccups 50 --seed {seed} ash.trace")
  expect outcome.exit_code == 1
  expect outcome.stdout.contains("0  0.000000  0.000000  0.000000       -  halted since 2.000000\n")
}

test "windows break off at a shared number, in either order of the files" with scenarios {
  a = """
    1 ash db 0 1 halted runnable
    1.25 ash db 0 2 runnable running
    2.5 ash db 0 3 running runnable
    3 ash db 0 4 runnable running
    3.25 ash db 0 5 running runnable
    4.5 ash db 0 6 runnable running
    """
  b = "2.5 ash db 0 3 running halted"
  order = each("a.trace b.trace", "b.trace a.trace")
  outcome = run_fast([("a.trace", a), ("b.trace", b)], "--show-windows {order}")
  expect outcome == CommandResult {
    exit_code: 1,
    stdout: """
      == Final ==
      Seconds per vCPU
      HOST  GUEST  VCPU     STEAL   RUNNING    HALTED  STEAL%  LAST STATE
      ash   db        0  1.500000  0.250000  0.000000    85.7  running since 4.500000

      Seconds per guest
      HOST  GUEST  VCPUS     STEAL   RUNNING    HALTED  STEAL%
      ash   db         1  1.500000  0.250000  0.000000    85.7

      Seconds per window
      HOST  GUEST  VCPU     START       END     STEAL   RUNNING    HALTED  STEAL%  WINDOW
      ash   db        0  1.000000  1.250000  0.250000  0.000000  0.000000   100.0  closed
      ash   db        0  3.000000  4.000000  0.750000  0.250000  0.000000    75.0  closed
      ash   db        0  4.000000  4.500000  0.500000  0.000000  0.000000   100.0  open

      Longest steal intervals
      HOST  GUEST  VCPU     START       END     STEAL
      ash   db        0  3.250000  4.500000  1.250000
      ash   db        0  1.000000  1.250000  0.250000

      Transitions that couldn't be placed
      HOST  GUEST  VCPU  NUMBER      TIME  FROM     TO        WHY
      ash   db        0       3  2.500000  running  halted    its number is shared
      ash   db        0       3  2.500000  running  runnable  its number is shared

      5 placed, 2 not placed, 0 repeats ignored

      """,
  }
}

test "lines that say the same thing are repeats, and share no number" with scenarios {
  a = """
    1 ash db 0 1 halted runnable
    1.5 ash db 0 2 runnable running
    """
  b = """
    1.500000 ash db 0 2 runnable running
    2 ash db 0 3 running halted
    1.75 ash db 1 2 runnable running
    1.25 ash db 1 1 halted runnable
    """
  outcome = run_fast([("a.trace", a), ("b.trace", b)], "a.trace b.trace")
  expect outcome == CommandResult {
    stdout: """
      == Final ==
      Seconds per vCPU
      HOST  GUEST  VCPU     STEAL   RUNNING    HALTED  STEAL%  LAST STATE
      ash   db        0  0.500000  0.500000  0.000000    50.0  halted since 2.000000
      ash   db        1  0.500000  0.000000  0.000000   100.0  running since 1.750000

      Seconds per guest
      HOST  GUEST  VCPUS     STEAL   RUNNING    HALTED  STEAL%
      ash   db         2  1.000000  0.500000  0.000000    66.7

      Longest steal intervals
      HOST  GUEST  VCPU     START       END     STEAL
      ash   db        0  1.000000  1.500000  0.500000
      ash   db        1  1.250000  1.750000  0.500000

      Transitions that couldn't be placed: none

      5 placed, 0 not placed, 1 repeat ignored

      """,
  }
}

test "a shared number is listed as such after a gap, by time and then by its states"
    with scenarios {
  ash = """
    1 ash db 0 1 halted runnable
    2 ash db 0 2 runnable running
    5 ash db 0 4 runnable running
    4 ash db 0 4 runnable running
    4 ash db 0 4 halted running
    4 ash db 0 4 runnable running
    6 ash db 0 5 running halted
    """
  outcome = run_fast([("ash.trace", ash)], "ash.trace")
  expect outcome == CommandResult {
    exit_code: 1,
    stdout: """
      == Final ==
      Seconds per vCPU
      HOST  GUEST  VCPU     STEAL   RUNNING    HALTED  STEAL%  LAST STATE
      ash   db        0  1.000000  0.000000  0.000000   100.0  running since 2.000000

      Seconds per guest
      HOST  GUEST  VCPUS     STEAL   RUNNING    HALTED  STEAL%
      ash   db         1  1.000000  0.000000  0.000000   100.0

      Longest steal intervals
      HOST  GUEST  VCPU     START       END     STEAL
      ash   db        0  1.000000  2.000000  1.000000

      Transitions that couldn't be placed
      HOST  GUEST  VCPU  NUMBER      TIME  FROM      TO       WHY
      ash   db        0       4  4.000000  halted    running  its number is shared
      ash   db        0       4  4.000000  runnable  running  its number is shared
      ash   db        0       4  5.000000  runnable  running  its number is shared
      ash   db        0       5  6.000000  running   halted   held: number 3 hasn't arrived

      2 placed, 4 not placed, 1 repeat ignored

      """,
    stderr: suggestion,
  }
}

test "a shared number's times make nothing go back, and it leaves the state unknown"
    with scenarios {
  ash = """
    1 ash db 0 1 halted runnable
    900 ash db 0 2 runnable running
    2 ash db 0 2 runnable running
    3 ash db 0 3 running runnable
    3.5 ash db 0 4 runnable running
    4 ash db 0 5 running halted
    4 ash db 0 5 running runnable
    """
  outcome = run_fast([("ash.trace", ash)], "ash.trace")
  expect outcome == CommandResult {
    exit_code: 1,
    stdout: """
      == Final ==
      Seconds per vCPU
      HOST  GUEST  VCPU     STEAL   RUNNING    HALTED  STEAL%  LAST STATE
      ash   db        0  0.500000  0.000000  0.000000   100.0  unknown

      Seconds per guest
      HOST  GUEST  VCPUS     STEAL   RUNNING    HALTED  STEAL%
      ash   db         1  0.500000  0.000000  0.000000   100.0

      Longest steal intervals
      HOST  GUEST  VCPU     START       END     STEAL
      ash   db        0  3.000000  3.500000  0.500000

      Transitions that couldn't be placed
      HOST  GUEST  VCPU  NUMBER        TIME  FROM      TO        WHY
      ash   db        0       2    2.000000  runnable  running   its number is shared
      ash   db        0       2  900.000000  runnable  running   its number is shared
      ash   db        0       5    4.000000  running   halted    its number is shared
      ash   db        0       5    4.000000  running   runnable  its number is shared

      3 placed, 4 not placed, 0 repeats ignored

      """,
  }
}

test "a report so far counts nothing at a shared number whose other sharer is still to arrive"
    with scenarios {
  trace = """
    0 ash db 0 1 halted runnable
    1 ash db 0 2 runnable running
    60 ash db 0 2 runnable running
    60 ash db 0 2 runnable running
    2 ash db 0 3 running runnable
    2.5 ash db 0 4 runnable running
    """
  signal = each(SignalKind.usr1, SignalKind.term)
  start_on([("trace", trace)], "--hiccups 0 trace", process => {
    scenarios.wait(5s)
    process.signal(signal)
    scenarios.wait(1s)
    expect process.stdout()
      .contains("0  0.500000  0.000000  0.000000   100.0  running since 2.500000\n")
    expect process.stdout().contains("""
      ash   db        0       2  1.000000  runnable  running  its number is shared

      3 placed, 1 not placed, 0 repeats ignored, 1 still to arrive

      """)
    expect process.wait_for_exit(1m) == if signal == :usr1 { 1 } else { 143 }
  })
}
