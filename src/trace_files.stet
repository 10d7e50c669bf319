// Reads the traces that the command line names, which may be files or pipes.
import cli
import io
import ./signals { Asks }
import ./traces { Traces }

// `empty_names` has the name of each trace with no transitions, once.
pub data Reading { traces: Traces, empty_names: List<Text> }

// Why the traces aren't replayed.
pub type Refusal = bad_trace(message: Text) | cut_short | unknown_guest(name: Text)

// A side of a race can't fail, so it returns one of these.
type Attempt = finished(Reading) | refused(Refusal)

// Ctrl-\ also ends the writer of a pipe, and nothing shows that a pipe was cut short. So if there's
// one, the key refuses the traces, whatever was made of them.
pub fn read_all(files: [cli.File], edit asks: Asks) -> Reading {
  if not files.any(file => is_pipe(file)) { return read_each(files) }

  attempt = asks.unless_quit(() => Attempt.finished(read_each(files)) catch e { :refused(e) })
    else fail Refusal.cut_short
  match take attempt {
    :finished(reading) => reading
    :refused(refusal) => fail refusal
  }
}

// A file that can't be looked at is reported when it's read.
fn is_pipe(file: cli.File) -> Bool {
  (io.stat(file.path())?.kind == :pipe) catch _ { false }
}

fn read_each(files: [cli.File]) -> Reading {
  // `has_transitions` goes by name, since a pipe that's given twice has nothing the second time.
  var traces = Traces.new(), has_transitions = Map<Text, Bool>()
  for file in files {
    edit has_any = has_transitions.get_or_insert(file.text(), false)
    var line_number = 0
    io.reader(file.path()).each_line(line => {
      line_number += 1
      is_transition = traces.add_line(line) catch problem {
        fail Refusal.bad_trace("{file.text()}:{line_number}: {problem.message}")
      }

      if is_transition { has_any = true }
    }) catch io.Error(e) {
      fail Refusal.bad_trace("{e}")
    }
  }

  Reading { traces, empty_names: has_transitions.keys().filter(name => not has_transitions[name]) }
}
