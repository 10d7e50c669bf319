// These tests run the real main on a simulated machine.
import sim
import sockets { FakeSignals }
import system { FakeDisk, FakeEnv, FakeStdout }
import unix { SignalKind }
import server/scenarios { CommandResult }
import ./helpers { ash, elm, run_fast, run_on, start_on, traces_of }

const both_hosts = """
  == Final ==
  Seconds per vCPU
  HOST  GUEST  VCPU     STEAL   RUNNING    HALTED  STEAL%  LAST STATE
  ash   db        0  0.000000  2.000000  0.000000     0.0  halted since 12.000000
  ash   web       0  2.000000  6.000000  0.000000    25.0  halted since 18.000000
  elm   web       0  0.500000  0.000000  0.000000   100.0  running since 500.500000

  Seconds per guest
  HOST  GUEST  VCPUS     STEAL   RUNNING    HALTED  STEAL%
  ash   db         1  0.000000  2.000000  0.000000     0.0
  ash   web        1  2.000000  6.000000  0.000000    25.0
  elm   web        1  0.500000  0.000000  0.000000   100.0

  Longest steal intervals
  HOST  GUEST  VCPU       START         END     STEAL
  ash   web       0   10.000000   12.000000  2.000000
  elm   web       0  500.000000  500.500000  0.500000

  Transitions that couldn't be placed: none


  """

const files: [(Str, [u8])] = [
  ("ash", ash),
  ("elm", elm),
  ("empty", ""),
  ("gap", "20 ash web 0 5 runnable running\n"),
  ("damaged", "# A comment.\n20 ash web 0 4 halted asleep\n"),
]

test "the traces of several hosts make one report" with scenarios {
  expect run_on(files, "--hiccups 0 ash elm")
    == CommandResult { stdout: "{both_hosts}7 placed, 0 not placed, 0 repeats ignored\n" }
}

test "a trace that's given twice is counted once" with scenarios {
  expect run_on(files, "--hiccups 0 ash elm ash")
    == CommandResult { stdout: "{both_hosts}7 placed, 0 not placed, 5 repeats ignored\n" }
}

test "hiccups change nothing but the number of repeats" with scenarios {
  seed = each(1..6)
  outcome = run_on(files, "--hiccups 90 --seed {seed} ash elm")
  expect outcome.exit_code == 0
  expect outcome.stdout.starts_with("{both_hosts}7 placed, 0 not placed, ")
  expect not outcome.stdout.ends_with(" 0 repeats ignored\n")
}

test "each kind of contradiction is listed, and the time around it isn't counted" with scenarios {
  trace = """
    1 ash db 0 1 halted runnable
    1.5 ash db 0 2 runnable running
    2 ash db 0 3 halted runnable
    3 ash db 0 4 runnable running
    2.5 ash db 0 5 running runnable
    4 ash db 0 6 running runnable
    4.25 ash db 0 7 runnable running
    5 ash db 0 8 running running
    """
  expect run_fast([("a.trace", trace)], "a.trace") == CommandResult {
    exit_code: 1,
    stdout: """
      == Final ==
      Seconds per vCPU
      HOST  GUEST  VCPU     STEAL   RUNNING    HALTED  STEAL%  LAST STATE
      ash   db        0  0.750000  0.000000  0.000000   100.0  unknown

      Seconds per guest
      HOST  GUEST  VCPUS     STEAL   RUNNING    HALTED  STEAL%
      ash   db         1  0.750000  0.000000  0.000000   100.0

      Longest steal intervals
      HOST  GUEST  VCPU     START       END     STEAL
      ash   db        0  1.000000  1.500000  0.500000
      ash   db        0  4.000000  4.250000  0.250000

      Transitions that couldn't be placed
      HOST  GUEST  VCPU  NUMBER      TIME  FROM     TO        WHY
      ash   db        0       3  2.000000  halted   runnable  the vCPU was running
      ash   db        0       5  2.500000  running  runnable  it's earlier than the last one placed, at 3.000000
      ash   db        0       8  5.000000  running  running   it doesn't change the state

      5 placed, 3 not placed, 0 repeats ignored

      """,
  }
}

test "a trace may have tabs and CR LF, and its lines in any order" with scenarios {
  trace = "  # From another system.\r\n0.5\tash\tweb\t10\t2\trunnable\trunning\r\n\r\n"
    + "0 ash web 10 1 halted runnable\r\n0 ash web 2 1 halted runnable\r\n"
    + "0 ash web 2 2 runnable running\r\n1 ash web 2 3 running runnable\r\n"
    + "1.5 ash web 2 4 runnable running"
  expect run_fast([("a.trace", trace)], "a.trace") == CommandResult {
    stdout: """
      == Final ==
      Seconds per vCPU
      HOST  GUEST  VCPU     STEAL   RUNNING    HALTED  STEAL%  LAST STATE
      ash   web       2  0.500000  1.000000  0.000000    33.3  running since 1.500000
      ash   web      10  0.500000  0.000000  0.000000   100.0  running since 0.500000

      Seconds per guest
      HOST  GUEST  VCPUS     STEAL   RUNNING    HALTED  STEAL%
      ash   web        2  1.000000  1.000000  0.000000    50.0

      Longest steal intervals
      HOST  GUEST  VCPU     START       END     STEAL
      ash   web       2  1.000000  1.500000  0.500000
      ash   web      10  0.000000  0.500000  0.500000

      Transitions that couldn't be placed: none

      6 placed, 0 not placed, 0 repeats ignored

      """,
  }
}

test "a run of whole windows is one row, and an open window of no length has none" with scenarios {
  trace = """
    0.1 ash db 0 1 halted runnable
    1.1 ash db 0 2 runnable running
    1.2 ash db 0 3 running halted
    1.5 ash db 0 4 halted runnable
    """
  expect run_fast([("a.trace", trace)], "--show-windows --window 250ms a.trace") == CommandResult {
    stdout: """
      == Final ==
      Seconds per vCPU
      HOST  GUEST  VCPU     STEAL   RUNNING    HALTED  STEAL%  LAST STATE
      ash   db        0  1.000000  0.100000  0.300000    71.4  runnable since 1.500000

      Seconds per guest
      HOST  GUEST  VCPUS     STEAL   RUNNING    HALTED  STEAL%
      ash   db         1  1.000000  0.100000  0.300000    71.4

      Seconds per window
      HOST  GUEST  VCPU     START       END     STEAL   RUNNING    HALTED  STEAL%  WINDOW
      ash   db        0  0.100000  0.250000  0.150000  0.000000  0.000000   100.0  closed
      ash   db        0  0.250000  1.000000  0.750000  0.000000  0.000000   100.0  closed
      ash   db        0  1.000000  1.250000  0.100000  0.100000  0.050000    40.0  closed
      ash   db        0  1.250000  1.500000  0.000000  0.000000  0.250000     0.0  closed

      Longest steal intervals
      HOST  GUEST  VCPU     START       END     STEAL
      ash   db        0  0.100000  1.100000  1.000000

      Transitions that couldn't be placed: none

      4 placed, 0 not placed, 0 repeats ignored

      """,
  }
}

test "the latest times are counted to the microsecond" with scenarios {
  trace = """
    99999999999.998 ash db 0 1 halted runnable
    99999999999.998001 ash db 0 2 runnable running
    100000000000 ash db 0 3 running halted
    """
  expect run_fast([("a.trace", trace)], "a.trace") == CommandResult {
    stdout: """
      == Final ==
      Seconds per vCPU
      HOST  GUEST  VCPU     STEAL   RUNNING    HALTED  STEAL%  LAST STATE
      ash   db        0  0.000001  0.001999  0.000000     0.1  halted since 100000000000.000000

      Seconds per guest
      HOST  GUEST  VCPUS     STEAL   RUNNING    HALTED  STEAL%
      ash   db         1  0.000001  0.001999  0.000000     0.1

      Longest steal intervals
      HOST  GUEST  VCPU               START                 END     STEAL
      ash   db        0  99999999999.998000  99999999999.998001  0.000001

      Transitions that couldn't be placed: none

      3 placed, 0 not placed, 0 repeats ignored

      """,
  }
}

test "an empty trace makes an empty report" with scenarios {
  outcome = run_on(files, "empty")
  expect outcome.exit_code == 0
    and outcome.stdout.starts_with("== Final ==\nSeconds per vCPU: none\n")
}

test "the replay takes as long as the trace, divided by the speed" with scenarios {
  (arguments, length) = each(("ash", 8s), ("--speed 4 ash", 2s))
  start_on(files, arguments, process => {
    expect process.wait_for_exit(length - 500ms) == none
    expect process.wait_for_exit(1s) == 0
  })
}

test "a replay runs to its end, however long the operator is silent" with scenarios {
  // The second is longer than `forever`, but its halves aren't.
  last = each(183_647, 1_900_000_000)
  trace = """
    0 ash web 0 1 halted runnable
    {last / 2} ash web 0 2 runnable running
    {last} ash web 0 3 running halted
    """
  start_on([("trace", trace)], "--hiccups 0 trace", process => {
    expect process.wait_for_exit(last * 1s + 1s) == 0
    expect process.stdout().ends_with("\n3 placed, 0 not placed, 0 repeats ignored\n")
  })
}

test "a time that goes back to 0 is reported, and doesn't hold up its host" with scenarios {
  trace = """
    1790000000 ash web 0 1 halted runnable
    1790000001 ash web 0 2 runnable running
    0 ash web 0 3 running runnable
    1790000000 ash db 0 1 halted runnable
    1790000002 ash db 0 2 runnable running
    """
  start_on([("trace", trace)], "--hiccups 0 trace", process => {
    expect process.wait_for_exit(3s) == 1
    expect process.stdout().contains("earlier than the last one placed, at 1790000001.000000\n")
    expect process.stdout().ends_with("\n4 placed, 1 not placed, 0 repeats ignored\n")
  })
}

test "the operator gets a report so far on request, and the replay goes on" with scenarios {
  signal = each(SignalKind.usr1, SignalKind.quit)
  start_on(files, "--hiccups 0 ash elm", process => {
    scenarios.wait(1s)
    process.signal(signal)
    scenarios.wait(3s)
    process.signal(signal)
    expect process.wait_for_exit(1m) == 0

    [_, first, second] =
      process.stdout().split_text("== So far ==\n").list() else panic("expected two reports so far")
    expect first.contains(
      "web       0  0.000000  0.000000  0.000000       -  runnable since 10.000000\n"
    )
    expect first.ends_with("4 placed, 0 not placed, 0 repeats ignored, 3 still to arrive\n\n")
    expect second.contains(
      "web       0  2.000000  0.000000  0.000000   100.0  running since 12.000000\n"
    )
    expect second.ends_with("{both_hosts}7 placed, 0 not placed, 0 repeats ignored\n")
  })
}

const short_run = """
  10.00 ash web 0 1 halted runnable
  11.00 ash web 0 2 runnable running
  11.01 ash web 0 3 running runnable
  13.00 ash web 0 4 runnable running
  """

// Returns a seed at which the only hiccups lose number 2 twice, so that number 3 overtakes it.
fn seed_that_opens_a_gap() -> Int {
  for seed in 0..10_000 {
    deliveries = runner.plan(traces_of(short_run), Pace { hiccups: 50, seed })[0].deliveries
    arrivals = deliveries.map(delivery => (delivery.transition.number, delivery.due))
    if arrivals == [(1, 0ms), (3, 1010ms), (2, 1100ms), (4, 3s)] { return seed }
  }

  panic("about one seed in 256 does that")
}

test "a report so far lists a held transition, and counts it once the gap is filled"
    with scenarios {
  seed = seed_that_opens_a_gap()
  start_on([("trace", short_run)], "--hiccups 50 --seed {seed} trace", process => {
    scenarios.wait(1055ms)
    process.signal(:usr1)
    scenarios.wait(1s)
    process.signal(:usr1)
    expect process.wait_for_exit(1m) == 0

    (so_far, some(final)) = process.stdout().cut_text("== Final ==\n") else panic("no final report")
    expect so_far == """
      == So far ==
      Seconds per vCPU
      HOST  GUEST  VCPU     STEAL   RUNNING    HALTED  STEAL%  LAST STATE
      ash   web       0  0.000000  0.000000  0.000000       -  runnable since 10.000000

      Seconds per guest
      HOST  GUEST  VCPUS     STEAL   RUNNING    HALTED  STEAL%
      ash   web        1  0.000000  0.000000  0.000000       -

      Longest steal intervals: none

      Transitions that couldn't be placed
      HOST  GUEST  VCPU  NUMBER       TIME  FROM     TO        WHY
      ash   web       0       3  11.010000  running  runnable  held: number 2 hasn't arrived

      1 placed, 1 not placed, 0 repeats ignored, 2 still to arrive

      == So far ==
      Seconds per vCPU
      HOST  GUEST  VCPU     STEAL   RUNNING    HALTED  STEAL%  LAST STATE
      ash   web       0  1.000000  0.010000  0.000000    99.0  runnable since 11.010000

      Seconds per guest
      HOST  GUEST  VCPUS     STEAL   RUNNING    HALTED  STEAL%
      ash   web        1  1.000000  0.010000  0.000000    99.0

      Longest steal intervals
      HOST  GUEST  VCPU      START        END     STEAL
      ash   web       0  10.000000  11.000000  1.000000

      Transitions that couldn't be placed: none

      3 placed, 0 not placed, 0 repeats ignored, 1 still to arrive


      """
    expect final.contains("0  2.990000  0.010000  0.000000    99.7  running since 13.000000\n")
    expect final.ends_with("\n4 placed, 0 not placed, 0 repeats ignored\n")
  })
}

test "the replay stops if a report so far can't be written" with scenarios {
  start_on(files, "ash", process => {
    process.close_output()
    scenarios.wait(1s)
    process.signal(:usr1)
    expect process.wait_for_exit(1s) == 3
  })
}

fn disk_with_traces() -> FakeDisk {
  var disk = FakeDisk.new()
  disk.files["placed"] = copy ash.bytes
  disk.files["held"] = copy "0 ash web 0 2 halted runnable".bytes
  disk
}

test "however the command ends, no request for a report can kill it on its way out"
    with Signals = FakeSignals.new(),
      Stdout = FakeStdout.new(),
      Fs, Disk, FileInfo, FileControl = disk_with_traces() {
  (argument, exit_code) = each(("placed", 0), ("held", 1), ("missing", 2), ("--unknown", 2))
  with Env = FakeEnv { arguments: [argument], trusts_arguments: true } {
    expect main() == exit_code
  }

  expect Signals.levels.lists(:usr1) and Signals.levels.lists(:quit)
}

test "a request that comes while ordinary files are read is answered in the replay"
    with Signals = FakeSignals.new(),
      Stdout = FakeStdout.new(),
      Fs, Disk, FileInfo, FileControl = disk_with_traces() {
  Signals.scheduled.push(each(SignalKind.usr1, SignalKind.quit))
  with Env = FakeEnv { arguments: ["placed"], trusts_arguments: true } { expect main() == 0 }
  expect Stdout.out.starts_with("== So far ==\n") and Stdout.out.contains("\n== Final ==\n")
}

test "the exit code is 1 if a transition couldn't be placed" with scenarios {
  outcome = run_on(files, "ash gap")
  expect outcome.exit_code == 1 and outcome.stdout.contains("held: number 4 hasn't arrived\n")
}

test "the exit code is 2 for a bad trace or a bad option, and nothing is replayed" with scenarios {
  expect run_on(files, "ash damaged") == CommandResult {
    exit_code: 2,
    stderr: "steal-ledger: damaged:2: a state must be runnable, running or halted\n",
  }

  expect run_on(files, "ash oak")
    == CommandResult { exit_code: 2, stderr: "steal-ledger: \"oak\": no such file or folder\n" }
  for arguments in [
    "", "--speed 0 ash", "--hiccups 100 ash", "--window 0s ash", "--longest -1 ash",
  ] {
    outcome = run_on(files, arguments)
    expect outcome.exit_code == 2 and outcome.stdout == ""
  }
}

test "a bad line is named by its own file, and comments and blank lines are counted"
    with scenarios {
  sound = "1 ash db 0 1 halted runnable\n1.5 ash db 0 2 runnable running\n"
  damaged = "# A comment.\n\n1.0000001 elm db 0 1 halted runnable\n"
  outcome = run_fast([("a.trace", sound), ("b.trace", damaged)], "a.trace b.trace")
  expect outcome.exit_code == 2 and outcome.stdout == "" and outcome.stderr.contains("b.trace:3")
}

test "the exit code is 3 if the report can't be written" with scenarios {
  start_on(files, "ash", process => {
    process.close_output()
    expect process.wait_for_exit(1m) == 3
  })
}
