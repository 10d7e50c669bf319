import server/scenarios { CommandResult, run_command }
import ./main
import ./traces { Traces }

pub fn traces_of(text: Str) -> Traces {
  var traces = Traces.new()
  for line in text.lines() { traces.add_line(line) }
  traces
}

pub fn run_on(files: [(Str, [u8])], arguments: Str) -> CommandResult {
  var outcome = CommandResult {}
  scenarios.run(main.main, autostart: false, files: files, () => {
    outcome = run_command(arguments)
  })

  outcome
}
