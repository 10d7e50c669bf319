// What the tests of several modules share.
import server/scenarios { CommandResult, HostProcess, run_command, start_command }
import ./main
import ./traces { Traces }

pub const two_guests = """
  # Two guests share one core.
  # SECONDS HOST GUEST VCPU NUMBER FROM TO
  100.00 ash db  0 1 runnable running
  100.00 ash web 0 1 halted   runnable
  100.10 ash web 1 1 halted   runnable
  100.40 ash db  0 2 running  runnable
  100.40 ash web 0 2 runnable running
  100.75 ash web 0 3 running  halted
  100.75 ash web 1 2 runnable running
  101.30 ash web 1 3 running  halted
  101.30 ash db  0 3 runnable running
  102.00 ash db  0 4 running  halted

  """

// Replayed together, these take 8 s, and only the last transition comes after 2 s.
pub const ash = """
  10 ash web 0 1 halted runnable
  10 ash db 0 1 runnable running
  12 ash db 0 2 running halted
  12 ash web 0 2 runnable running
  18 ash web 0 3 running halted
  """

pub const elm = """
  500 elm web 0 1 running runnable
  500.5 elm web 0 2 runnable running
  """

pub fn traces_of(text: Str) -> Traces {
  var traces = Traces.new()
  for line in text.lines() { _ = traces.add_line(line) }
  traces
}

pub const suggestion = "steal-ledger: some transitions are held for lost lines; try --write-off\n"

// Runs the scene on a simulated machine that has the real main and these files.
fn with_files(files: [(Str, [u8])], scene: fn()) {
  scenarios.run(main.main, autostart: false, files: files, scene)
}

// Starts the command, and hands it to the scene while it's running.
pub fn start_on(files: [(Str, [u8])], arguments: Str, scene: fn(HostProcess)) {
  with_files(files, () => scene(start_command(arguments)))
}

// Runs the command to its end.
pub fn run_on(files: [(Str, [u8])], arguments: Str) -> CommandResult {
  var outcome = CommandResult {}
  with_files(files, () => { outcome = run_command(arguments) })
  outcome
}

// The same, with hardly any waiting, and no hiccups to add to the count of repeats.
pub fn run_fast(files: [(Str, [u8])], arguments: Str) -> CommandResult {
  run_on(files, "--speed 100000 --hiccups 0 {arguments}")
}
