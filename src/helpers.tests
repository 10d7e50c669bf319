import server/scenarios { CommandResult, run_command }
import ./main
import ./traces { Traces }

pub const two_guests = """
  # Two guests share one core.
  # SECONDS HOST GUEST VCPU NUMBER FROM TO
  100.00 ash db  0 1 runnable running
  100.00 ash web 0 1 halted   runnable
  100.10 ash web 1 1 halted   runnable
  100.40 ash db  0 2 running  runnable
  100.40 ash web 0 2 runnable running
  100.75 ash web 0 3 running  halted
  100.75 ash web 1 2 runnable running
  101.30 ash web 1 3 running  halted
  101.30 ash db  0 3 runnable running
  102.00 ash db  0 4 running  halted

  """

pub fn traces_of(text: Str) -> Traces {
  var traces = Traces.new()
  for line in text.lines() { _ = traces.add_line(line) }
  traces
}

pub fn run_on(files: [(Str, [u8])], arguments: Str) -> CommandResult {
  var outcome = CommandResult {}
  scenarios.run(main.main, autostart: false, files: files, () => {
    outcome = run_command(arguments)
  })

  outcome
}
