// steal-ledger [OPTIONS] TRACE...
import cli
import sockets { Signals }
import ./books { Books }
import ./census { Census }
import ./command_line { Options }
import ./messages
import ./output { Incomplete }
import ./replay
import ./report { Layout }
import ./runner { Pace }
import ./signals { Asks, Stop }
import ./trace_files { Reading, Refusal }

// Every report, so far or final, has windows of the length that the command line gave, and writes
// gaps off only if it said to.
claim before report.render(books, _) {
  any cli.read<Options>(_, _, _, _, _) returned options {
    books.window_length == options.window.micros() and books.census.writes_off == options.write_off
  }
}

// It also knows the shared numbers, the gaps and the count of the very traces that are replayed.
claim before report.render(books, _) {
  any runner.plan(traces, _) returned _ { books.census.is_of(traces) }
}

// Returns the exit code.
fn run(options: Options, edit asks: Asks) -> u8 {
  // The last report is of the books that the replay left, for the guest that was chosen, and the
  // code says if all were placed.
  claim if succeeds {
    last report.render(reported, layout) returned text
      and (layout.stage == :final or Signals.exit_with_signal called)
      and layout.guest == options.guest.first()?.text()
      and last output.print(printed, _) returned _
      and printed == text.bytes
      and any replay.run(_, replayed, _, _, _) returned stopped_by {
        identical(replayed, reported)
          and layout.stage == (if stopped_by is none { :final } else { :stopped })
      }
      and result == (if reported.are_all_placed() { 0 } else { 1 })
  }

  // It ends by a signal only if that one came, and then not until the last report has been printed.
  claim before Signals.exit_with_signal(signal) {
    last output.print returned _
      and (any Stop.end(_) returned came { came == signal }
        or any replay.run(_, _, _, _, _) returned came { came == signal })
  }

  // There's no replay for a name that no trace gives a guest.
  claim before runner.plan(traces, _) {
    if options.guest.first() is some(name) {
      any vcpu, _ in traces.by_vcpu { vcpu.guest == name.text() }
    }
  }

  pace = Pace { speed: options.speed, hiccups: options.hiccups, seed: options.seed }
  Reading { traces, empty_names } = trace_files.read_all(options.traces, edit asks)
  for name in empty_names { messages.warn_of_empty_trace(name) }

  guest = options.guest.first()?.text()
  if guest is some(name) and not traces.has_guest(name) { fail Refusal.unknown_guest(name) }

  var books = Books.new(options.window.micros(), Census.of(traces, options.write_off))
  runners = runner.plan(traces, pace)
  layout = Layout { longest: options.longest, has_windows: options.show_windows, guest }
  stop = Stop.begin()
  stopped_by = replay.run(runners, edit books, layout, asks, stop)

  last_layout = Layout { ..layout, stage: if stopped_by is none { :final } else { :stopped } }
  output.print(report.render(books, last_layout), stop)

  // This call returns, and the signal ends the command after main does, or within a few seconds.
  // It comes before the suggestion, so that a stalled reader of that can't hold up a stop.
  if (stop.end() else stopped_by) is some(signal) { Signals.exit_with_signal(signal) }

  // Once every transition has arrived, only a lost line can leave one held.
  if stopped_by is none and not options.write_off and books.holds_any() {
    messages.suggest_write_off()
  }

  if books.unplaced_count() == 0 { 0 } else { 1 }
}

fn main() -> u8 {
  claim run called or cli.read<Options> failed _
  claim every run(_, _) returned exit_code { result == exit_code }
  claim if run failed _ { result == 2 or result == 3 }

  var asks = Asks.open()
  options = cli.read<Options>("steal-ledger", prints_help: false) catch e {
    return if e.reason is :help { command_line.print_help(e.help) } else { cli.report(e) }
  }

  run(options, edit asks) catch failure {
    match failure {
      Refusal(refusal) => messages.report_refusal(refusal)
      Incomplete(incomplete) => {
        // This call returns, so the message is still tried, and then the signal ends the command.
        if incomplete is :stalled(signal) { Signals.exit_with_signal(signal) }
        messages.report_incomplete(incomplete)
      }
    }
  }
}
