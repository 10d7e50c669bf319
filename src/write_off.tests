// Runs the real main on traces that have lost lines.
import unix { SignalKind }
import server/scenarios { start_command }
import ./main

test "a report so far has just the gaps that have had their turn, of vCPUs that have reported"
    with scenarios {
  trace = """
    0 ash db 0 2 halted runnable
    1 ash db 0 3 runnable running
    60 ash db 0 6 running runnable
    61 ash db 0 8 running halted
    60 ash db 1 5 halted runnable
    """
  signal = each(SignalKind.usr1, SignalKind.term)
  scenarios.run(main.main, autostart: false, files: [("trace", trace)], () => {
    process = start_command("--hiccups 0 --write-off trace")
    scenarios.wait(5s)
    process.signal(signal)
    scenarios.wait(1s)
    expect process.stdout().contains("100.0  unknown\n")
    expect process.stdout().contains("""
      Gaps written off
      HOST  GUEST  VCPU  FIRST  LAST     START       END  SECONDS
      ash   db        0      1     1         -  0.000000        -
      ash   db        0      4     5  1.000000         -        -

      Transitions that couldn't be placed: none

      2 placed, 0 not placed, 0 repeats ignored, 2 gaps written off, 3 still to arrive

      """)
    expect process.wait_for_exit(2m) == if signal == :usr1 { 0 } else { 143 }
    if signal == :usr1 {
      expect process.stdout()
        .ends_with("\n5 placed, 0 not placed, 0 repeats ignored, 4 gaps written off\n")
    }
  })
}

test "a transition that's in the traces is waited for, however late it arrives" with scenarios {
  trace = """
    0 ash db 0 1 halted runnable
    900 ash db 0 2 runnable running
    2 ash db 0 4 runnable running
    """
  scenarios.run(main.main, autostart: false, files: [("trace", trace)], () => {
    process = start_command("--hiccups 0 --write-off trace")
    scenarios.wait(899s)
    process.signal(:usr1)
    scenarios.wait(100ms)
    expect process.stdout().contains("\nGaps written off: none\n")
    expect process.stdout().ends_with("""
      held: number 2 hasn't arrived

      1 placed, 1 not placed, 0 repeats ignored, 0 gaps written off, 1 still to arrive


      """)
    expect process.wait_for_exit(1m) == 1
    expect process.stdout().ends_with("""
      it's earlier than the last one placed, at 900.000000

      2 placed, 1 not placed, 0 repeats ignored, 1 gap written off

      """)
  })
}
