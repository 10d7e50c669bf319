// Runs the real main on traces that have lost lines.
import unix { SignalKind }
import server/scenarios { CommandResult }
import ./helpers { run_fast, start_on, suggestion }

const lost_third = """
  10 ash db 0 1 halted runnable
  10.25 ash db 0 2 runnable running
  11.5 ash db 0 4 runnable running
  12.25 ash db 0 5 running runnable
  12.75 ash db 0 6 runnable running
  """

test "what follows a lost line is counted, and the time across it isn't" with scenarios {
  outcome = run_fast([("a.trace", lost_third)], "--write-off --show-windows a.trace")
  expect outcome == CommandResult {
    stdout: """
      == Final ==
      Seconds per vCPU
      HOST  GUEST  VCPU     STEAL   RUNNING    HALTED  UNCOUNTED  STEAL%  LAST STATE
      ash   db        0  0.750000  0.750000  0.000000   1.250000    50.0  running since 12.750000

      Seconds per guest
      HOST  GUEST  VCPUS     STEAL   RUNNING    HALTED  UNCOUNTED  STEAL%
      ash   db         1  0.750000  0.750000  0.000000   1.250000    50.0

      Seconds per window
      HOST  GUEST  VCPU      START        END     STEAL   RUNNING    HALTED  STEAL%  WINDOW
      ash   db        0  10.000000  10.250000  0.250000  0.000000  0.000000   100.0  closed
      ash   db        0  11.500000  12.000000  0.000000  0.500000  0.000000     0.0  closed
      ash   db        0  12.000000  12.750000  0.500000  0.250000  0.000000    66.7  open

      Longest steal intervals
      HOST  GUEST  VCPU      START        END     STEAL
      ash   db        0  12.250000  12.750000  0.500000
      ash   db        0  10.000000  10.250000  0.250000

      Gaps written off
      HOST  GUEST  VCPU  FIRST  LAST      START        END   SECONDS
      ash   db        0      3     3  10.250000  11.500000  1.250000

      Transitions that couldn't be placed: none

      5 placed, 0 not placed, 0 repeats ignored, 1 gap written off

      """,
  }
}

test "without the option, what follows a lost line is held, and the option is suggested"
    with scenarios {
  outcome = run_fast([("a.trace", lost_third)], "a.trace")
  expect outcome == CommandResult {
    exit_code: 1,
    stdout: """
      == Final ==
      Seconds per vCPU
      HOST  GUEST  VCPU     STEAL   RUNNING    HALTED  STEAL%  LAST STATE
      ash   db        0  0.250000  0.000000  0.000000   100.0  running since 10.250000

      Seconds per guest
      HOST  GUEST  VCPUS     STEAL   RUNNING    HALTED  STEAL%
      ash   db         1  0.250000  0.000000  0.000000   100.0

      Longest steal intervals
      HOST  GUEST  VCPU      START        END     STEAL
      ash   db        0  10.000000  10.250000  0.250000

      Transitions that couldn't be placed
      HOST  GUEST  VCPU  NUMBER       TIME  FROM      TO        WHY
      ash   db        0       4  11.500000  runnable  running   held: number 3 hasn't arrived
      ash   db        0       5  12.250000  running   runnable  held: number 3 hasn't arrived
      ash   db        0       6  12.750000  runnable  running   held: number 3 hasn't arrived

      2 placed, 3 not placed, 0 repeats ignored

      """,
    stderr: suggestion,
  }
}

test "the option isn't suggested by a report that's stopped early" with scenarios {
  start_on([("trace", lost_third)], "--hiccups 0 trace", process => {
    scenarios.wait(2s)
    process.signal(:term)
    expect process.wait_for_exit(1s) == 143
    expect process.stdout().contains("held: number 3") and process.stderr() == ""
  })
}

test "a number that another trace gives isn't lost" with scenarios {
  b = """
    11 ash db 0 3 running runnable
    10.25 ash db 0 2 runnable running
    """
  outcome = run_fast([("a.trace", lost_third), ("b.trace", b)], "--write-off a.trace b.trace")
  expect outcome == CommandResult {
    stdout: """
      == Final ==
      Seconds per vCPU
      HOST  GUEST  VCPU     STEAL   RUNNING    HALTED  UNCOUNTED  STEAL%  LAST STATE
      ash   db        0  1.250000  1.500000  0.000000   0.000000    45.5  running since 12.750000

      Seconds per guest
      HOST  GUEST  VCPUS     STEAL   RUNNING    HALTED  UNCOUNTED  STEAL%
      ash   db         1  1.250000  1.500000  0.000000   0.000000    45.5

      Longest steal intervals
      HOST  GUEST  VCPU      START        END     STEAL
      ash   db        0  11.000000  11.500000  0.500000
      ash   db        0  12.250000  12.750000  0.500000
      ash   db        0  10.000000  10.250000  0.250000

      Gaps written off: none

      Transitions that couldn't be placed: none

      6 placed, 0 not placed, 1 repeat ignored, 0 gaps written off

      """,
  }
}

test "a capture may begin at any number, and end at the highest" with scenarios {
  cut = """
    5000 ash web 0 81234567890 running runnable
    5000.1 ash web 1 9223372036854775805 halted runnable
    5000.3 ash web 1 9223372036854775806 runnable running
    5000.4 ash web 0 81234567891 runnable running
    5000.5 ash web 1 9223372036854775807 running halted
    5001 ash web 0 81234567892 running halted
    """
  outcome = run_fast([("cut.trace", cut)], "--write-off cut.trace")
  expect outcome == CommandResult {
    stdout: """
      == Final ==
      Seconds per vCPU
      HOST  GUEST  VCPU     STEAL   RUNNING    HALTED  UNCOUNTED  STEAL%  LAST STATE
      ash   web       0  0.400000  0.600000  0.000000   0.000000    40.0  halted since 5001.000000
      ash   web       1  0.200000  0.200000  0.000000   0.000000    50.0  halted since 5000.500000

      Seconds per guest
      HOST  GUEST  VCPUS     STEAL   RUNNING    HALTED  UNCOUNTED  STEAL%
      ash   web        2  0.600000  0.800000  0.000000   0.000000    42.9

      Longest steal intervals
      HOST  GUEST  VCPU        START          END     STEAL
      ash   web       0  5000.000000  5000.400000  0.400000
      ash   web       1  5000.100000  5000.300000  0.200000

      Gaps written off
      HOST  GUEST  VCPU  FIRST                 LAST  START          END  SECONDS
      ash   web       0      1          81234567889      -  5000.000000        -
      ash   web       1      1  9223372036854775804      -  5000.100000        -

      Transitions that couldn't be placed: none

      6 placed, 0 not placed, 0 repeats ignored, 2 gaps written off

      """,
  }
}

test "gaps cut windows short, and a guest's uncounted time is its vCPUs'" with scenarios {
  a = """
    1 ash db 0 1 running runnable
    1.5 ash db 0 2 runnable running
    2 ash db 0 3 running runnable
    9 ash db 0 6 runnable running
    9.5 ash db 0 7 running halted
    1 ash db 1 1 halted runnable
    1.25 ash db 1 2 runnable running
    1.25 ash db 1 4 halted runnable
    1.75 ash db 1 5 runnable running
    3 ash db 1 10 running halted
    7 elm db 0 2 halted runnable
    7.125 elm db 0 3 runnable running
    """
  outcome = run_fast([("a.trace", a)], "--write-off --show-windows --window 10s a.trace")
  expect outcome == CommandResult {
    stdout: """
      == Final ==
      Seconds per vCPU
      HOST  GUEST  VCPU     STEAL   RUNNING    HALTED  UNCOUNTED  STEAL%  LAST STATE
      ash   db        0  0.500000  1.000000  0.000000   7.000000    33.3  halted since 9.500000
      ash   db        1  0.750000  0.000000  0.000000   1.250000   100.0  halted since 3.000000
      elm   db        0  0.125000  0.000000  0.000000   0.000000   100.0  running since 7.125000

      Seconds per guest
      HOST  GUEST  VCPUS     STEAL   RUNNING    HALTED  UNCOUNTED  STEAL%
      ash   db         2  1.250000  1.000000  0.000000   8.250000    55.6
      elm   db         1  0.125000  0.000000  0.000000   0.000000   100.0

      Seconds per window
      HOST  GUEST  VCPU     START       END     STEAL   RUNNING    HALTED  STEAL%  WINDOW
      ash   db        0  1.000000  2.000000  0.500000  0.500000  0.000000    50.0  closed
      ash   db        0  9.000000  9.500000  0.000000  0.500000  0.000000     0.0  open
      ash   db        1  1.000000  1.250000  0.250000  0.000000  0.000000   100.0  closed
      ash   db        1  1.250000  1.750000  0.500000  0.000000  0.000000   100.0  closed
      elm   db        0  7.000000  7.125000  0.125000  0.000000  0.000000   100.0  open

      Longest steal intervals
      HOST  GUEST  VCPU     START       END     STEAL
      ash   db        0  1.000000  1.500000  0.500000
      ash   db        1  1.250000  1.750000  0.500000
      ash   db        1  1.000000  1.250000  0.250000
      elm   db        0  7.000000  7.125000  0.125000

      Gaps written off
      HOST  GUEST  VCPU  FIRST  LAST     START       END   SECONDS
      ash   db        0      4     5  2.000000  9.000000  7.000000
      ash   db        1      3     3  1.250000  1.250000  0.000000
      ash   db        1      6     9  1.750000  3.000000  1.250000
      elm   db        0      1     1         -  7.000000         -

      Transitions that couldn't be placed: none

      12 placed, 0 not placed, 0 repeats ignored, 4 gaps written off

      """,
  }
}

test "gaps with nothing placed between them have one span, which is uncounted once" with scenarios {
  a = """
    1 ash db 0 1 halted runnable
    2 ash db 0 2 runnable running
    3 ash db 0 4 runnable running
    3.5 ash db 0 4 runnable running
    5 ash db 0 7 halted runnable
    5.5 ash db 0 8 runnable running
    6 ash db 0 9 halted runnable
    7 ash db 0 10 runnable running
    7.25 ash db 0 11 running halted
    """
  outcome = run_fast([("a.trace", a)], "--write-off a.trace")
  expect outcome == CommandResult {
    exit_code: 1,
    stdout: """
      == Final ==
      Seconds per vCPU
      HOST  GUEST  VCPU     STEAL   RUNNING    HALTED  UNCOUNTED  STEAL%  LAST STATE
      ash   db        0  1.500000  0.250000  0.000000   4.500000    85.7  halted since 7.250000

      Seconds per guest
      HOST  GUEST  VCPUS     STEAL   RUNNING    HALTED  UNCOUNTED  STEAL%
      ash   db         1  1.500000  0.250000  0.000000   4.500000    85.7

      Longest steal intervals
      HOST  GUEST  VCPU     START       END     STEAL
      ash   db        0  1.000000  2.000000  1.000000
      ash   db        0  5.000000  5.500000  0.500000

      Gaps written off
      HOST  GUEST  VCPU  FIRST  LAST     START       END   SECONDS
      ash   db        0      3     3  2.000000  5.000000  3.000000
      ash   db        0      5     6  2.000000  5.000000  3.000000

      Transitions that couldn't be placed
      HOST  GUEST  VCPU  NUMBER      TIME  FROM      TO        WHY
      ash   db        0       4  3.000000  runnable  running   its number is shared
      ash   db        0       4  3.500000  runnable  running   its number is shared
      ash   db        0       9  6.000000  halted    runnable  the vCPU was running

      6 placed, 3 not placed, 0 repeats ignored, 2 gaps written off

      """,
  }
}

test "gaps may lie on both sides of a shared number, even at the start" with scenarios {
  trace = """
    1 ash db 0 3 halted runnable
    1.25 ash db 0 3 halted runnable
    2 ash db 0 5 running runnable
    2.5 ash db 0 6 runnable running
    3 ash db 0 7 running halted
    3 ash db 0 7 running runnable
    4 ash db 0 9 halted runnable
    4.25 ash db 0 10 runnable running
    """
  expect run_fast([("a.trace", trace)], "--write-off a.trace") == CommandResult {
    exit_code: 1,
    stdout: """
      == Final ==
      Seconds per vCPU
      HOST  GUEST  VCPU     STEAL   RUNNING    HALTED  UNCOUNTED  STEAL%  LAST STATE
      ash   db        0  0.750000  0.000000  0.000000   1.500000   100.0  running since 4.250000

      Seconds per guest
      HOST  GUEST  VCPUS     STEAL   RUNNING    HALTED  UNCOUNTED  STEAL%
      ash   db         1  0.750000  0.000000  0.000000   1.500000   100.0

      Longest steal intervals
      HOST  GUEST  VCPU     START       END     STEAL
      ash   db        0  2.000000  2.500000  0.500000
      ash   db        0  4.000000  4.250000  0.250000

      Gaps written off
      HOST  GUEST  VCPU  FIRST  LAST     START       END   SECONDS
      ash   db        0      1     2         -  2.000000         -
      ash   db        0      4     4         -  2.000000         -
      ash   db        0      8     8  2.500000  4.000000  1.500000

      Transitions that couldn't be placed
      HOST  GUEST  VCPU  NUMBER      TIME  FROM     TO        WHY
      ash   db        0       3  1.000000  halted   runnable  its number is shared
      ash   db        0       3  1.250000  halted   runnable  its number is shared
      ash   db        0       7  3.000000  running  halted    its number is shared
      ash   db        0       7  3.000000  running  runnable  its number is shared

      4 placed, 4 not placed, 0 repeats ignored, 3 gaps written off

      """,
  }
}

test "what follows a gap can't go back, and a gap may have nothing placed around it"
    with scenarios {
  a = """
    4 ash db 0 1 halted runnable
    5 ash db 0 2 runnable running
    4.5 ash db 0 5 running runnable
    6 ash db 0 6 runnable running
    6.5 ash db 0 7 running runnable
    7 ash db 0 9 halted halted
    4 ash db 1 3 running running
    """
  outcome = run_fast([("a.trace", a)], "--write-off --longest 0 a.trace")
  expect outcome == CommandResult {
    exit_code: 1,
    stdout: """
      == Final ==
      Seconds per vCPU
      HOST  GUEST  VCPU     STEAL   RUNNING    HALTED  UNCOUNTED  STEAL%  LAST STATE
      ash   db        0  1.000000  0.500000  0.000000   1.000000    66.7  unknown
      ash   db        1  0.000000  0.000000  0.000000   0.000000       -  unknown

      Seconds per guest
      HOST  GUEST  VCPUS     STEAL   RUNNING    HALTED  UNCOUNTED  STEAL%
      ash   db         2  1.000000  0.500000  0.000000   1.000000    66.7

      Gaps written off
      HOST  GUEST  VCPU  FIRST  LAST     START       END   SECONDS
      ash   db        0      3     4  5.000000  6.000000  1.000000
      ash   db        0      8     8  6.500000         -         -
      ash   db        1      1     2         -         -         -

      Transitions that couldn't be placed
      HOST  GUEST  VCPU  NUMBER      TIME  FROM     TO        WHY
      ash   db        0       5  4.500000  running  runnable  it's earlier than the last one placed, at 5.000000
      ash   db        0       9  7.000000  halted   halted    it doesn't change the state
      ash   db        1       3  4.000000  running  running   it doesn't change the state

      4 placed, 3 not placed, 0 repeats ignored, 3 gaps written off

      """,
  }
}

test "a report so far has just the gaps that have had their turn, of vCPUs that have reported"
    with scenarios {
  trace = """
    0 ash db 0 2 halted runnable
    1 ash db 0 3 runnable running
    60 ash db 0 6 running runnable
    61 ash db 0 8 running halted
    60 ash db 1 5 halted runnable
    """
  signal = each(SignalKind.usr1, SignalKind.term)
  start_on([("trace", trace)], "--hiccups 0 --write-off trace", process => {
    scenarios.wait(5s)
    process.signal(signal)
    scenarios.wait(1s)
    expect process.stdout().contains("100.0  unknown\n")
    expect process.stdout().contains("""
      Gaps written off
      HOST  GUEST  VCPU  FIRST  LAST     START       END  SECONDS
      ash   db        0      1     1         -  0.000000        -
      ash   db        0      4     5  1.000000         -        -

      Transitions that couldn't be placed: none

      2 placed, 0 not placed, 0 repeats ignored, 2 gaps written off, 3 still to arrive

      """)
    expect process.wait_for_exit(2m) == if signal == :usr1 { 0 } else { 143 }
    if signal == :usr1 {
      expect process.stdout()
        .ends_with("\n5 placed, 0 not placed, 0 repeats ignored, 4 gaps written off\n")
    }
  })
}

test "a transition that's in the traces is waited for, however late it arrives" with scenarios {
  trace = """
    0 ash db 0 1 halted runnable
    900 ash db 0 2 runnable running
    2 ash db 0 4 runnable running
    """
  start_on([("trace", trace)], "--hiccups 0 --write-off trace", process => {
    scenarios.wait(899s)
    process.signal(:usr1)
    scenarios.wait(100ms)
    expect process.stdout().contains("\nGaps written off: none\n")
    expect process.stdout().ends_with("""
      held: number 2 hasn't arrived

      1 placed, 1 not placed, 0 repeats ignored, 0 gaps written off, 1 still to arrive


      """)
    expect process.wait_for_exit(1m) == 1
    expect process.stdout().ends_with("""
      it's earlier than the last one placed, at 900.000000

      2 placed, 1 not placed, 0 repeats ignored, 1 gap written off

      """)
  })
}
