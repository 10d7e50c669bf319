// What the command says on standard error, and the exit code for each failure.
import io
import system
import ./output { Incomplete }
import ./trace_files { Refusal }

pub fn warn_of_empty_trace(name: Str) {
  Log.line("steal-ledger: {system.unquoted_line(name)} has no transitions")
}

pub fn suggest_write_off() {
  Log.line("steal-ledger: some transitions are held for lost lines; try --write-off")
}

pub fn report_refusal(refusal: Refusal) -> u8 {
  report_error(2, match refusal {
    :bad_trace(message) => message
    :cut_short => "a trace may be cut short, since Ctrl-\\ can end a pipe's writer"
    :unknown_guest(name) => "no trace has a guest named \"{name}\""
  })
}

pub fn report_incomplete(incomplete: Incomplete) -> u8 {
  why: Text = match incomplete {
    :unwritable(reason) => "{io.error("standard output", reason).text()}"
    :stalled(_) => "its reader has stalled"
  }

  report_error(3, "the output is incomplete: {why}")
}

// Prints the message, with any control characters escaped, and returns the code.
fn report_error(exit_code: u8, message: Str) -> u8 {
  io.report(exit_code, "steal-ledger: {system.unquoted_line(message)}")
}
