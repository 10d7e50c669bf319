// steal-ledger [OPTIONS] TRACE...
import cli
import io
import sockets { Signals }
import system
import ./books { Books }
import ./census { Census }
import ./output { Incomplete }
import ./report { Layout }
import ./runner { HiccupPercent, Pace, Speed }
import ./signals { Asks, Stop }
import ./trace_files { Reading, Refusal }
import ./replay

// Replays scheduler traces, and prints how long each vCPU waited for a core.
// Press Ctrl-\ or send SIGUSR1 for a report so far.
data Options {
  traces: TraceFiles,          // files with lines of SECONDS HOST GUEST VCPU NUMBER FROM TO
  speed: Speed = 1,            // replay this many times as fast as recorded
  hiccups: HiccupPercent = 5,  // the percentage of reports that a runner has to retry
  seed: Int = 1,               // chooses which reports those are
  longest: Size = 10,          // how many of the longest steal intervals to list
  window: Window = 1s,         // the length of a window
  show_windows: Bool,          // also list each vCPU's windows
  write_off: Bool,             // count what follows lost lines, and list the gaps
  guest: GuestNames,           // report on just the guests with this name
}

Options is cli.Cli { traces as "TRACE", guest as "--guest NAME" }

type TraceFiles = List<cli.File> where it.size > 0, "needs at least one file"

// It's a list because the parser would otherwise keep just the last name.
type GuestNames = List<cli.AnyText> where it.size <= 1, "can be given only once"

type Window = Duration where 1us <= it <= 100_000_000_000s, "must be from 1us to 100000000000s"

type UnknownGuest { name: Text }

// Every report, so far or final, has windows of the length that the command line gave, and writes
// gaps off only if it said to.
claim before report.render(books, _) {
  any cli.read<Options>(_, _, _, _, _) returned options {
    books.window_length == options.window.micros() and books.census.writes_off == options.write_off
  }
}

// It also knows the shared numbers, the gaps and the count of the very traces that are replayed.
claim before report.render(books, _) {
  any runner.plan(traces, _) returned _ { books.census.is_of(traces) }
}

// Returns the exit code.
fn run(options: Options, edit asks: Asks) -> u8 {
  // The last report is of the books that the replay left, for the guest that was chosen, and the
  // code says if all were placed.
  claim if succeeds {
    last report.render(reported, layout) returned text
      and (layout.stage == :final or Signals.exit_with_signal called)
      and layout.guest == options.guest.first()?.text()
      and last output.print(printed, _) returned _
      and printed == text.bytes
      and any replay.run(_, replayed, _, _, _) returned stopped_by {
        identical(replayed, reported)
          and layout.stage == (if stopped_by is none { :final } else { :stopped })
      }
      and result == (if reported.are_all_placed() { 0 } else { 1 })
  }

  // It ends by a signal only if that one came, and then not until the last report has been printed.
  claim before Signals.exit_with_signal(signal) {
    last output.print returned _
      and (any Stop.end(_) returned came { came == signal }
        or any replay.run(_, _, _, _, _) returned came { came == signal })
  }

  // There's no replay for a name that no trace gives a guest.
  claim before runner.plan(traces, _) {
    if options.guest.first() is some(name) {
      any vcpu, _ in traces.by_vcpu { vcpu.guest == name.text() }
    }
  }

  pace = Pace { speed: options.speed, hiccups: options.hiccups, seed: options.seed }
  Reading { traces, empty_names } = trace_files.read_all(options.traces, edit asks)
  for name in empty_names {
    Log.line("steal-ledger: {system.unquoted_line(name)} has no transitions")
  }

  guest = options.guest.first()?.text()
  if guest is some(name) and not traces.has_guest(name) { fail UnknownGuest { name } }

  var books = Books.new(options.window.micros(), Census.of(traces, options.write_off))
  runners = runner.plan(traces, pace)
  layout = Layout { longest: options.longest, has_windows: options.show_windows, guest }
  stop = Stop.begin()
  stopped_by = replay.run(runners, edit books, layout, asks, stop)

  last_layout = Layout { ..layout, stage: if stopped_by is none { :final } else { :stopped } }
  output.print(report.render(books, last_layout), stop)

  // This call returns, and the signal ends the command after main does, or within a few seconds.
  // It comes before the suggestion, so that a stalled reader of that can't hold up a stop.
  if (stop.end() else stopped_by) is some(signal) { Signals.exit_with_signal(signal) }

  // Once every transition has arrived, only a lost line can leave one held.
  if stopped_by is none and not options.write_off and books.holds_any() {
    Log.line("steal-ledger: some transitions are held for lost lines; try --write-off")
  }

  if books.unplaced_count() == 0 { 0 } else { 1 }
}

// Prints the message on standard error, with any control characters escaped, and returns the code.
fn report_error(exit_code: u8, message: Str) -> u8 {
  io.report(exit_code, "steal-ledger: {system.unquoted_line(message)}")
}

// The parser says of any list that it can be repeated, but --guest can't.
fn print_help(lines: [LogLine]) -> u8 {
  for line in lines {
    Console.print(line.unquoted().trim_suffix(" (can be repeated)"))
  }

  0
}

fn main() -> u8 {
  claim run called or cli.read<Options> failed _
  claim every run(_, _) returned exit_code { result == exit_code }
  claim if run failed _ { result == 2 or result == 3 }

  var asks = Asks.open()
  options = cli.read<Options>("steal-ledger", prints_help: false) catch e {
    return if e.reason is :help { print_help(e.help) } else { cli.report(e) }
  }

  run(options, edit asks) catch failure {
    match failure {
      Refusal(:bad_trace(message)) => report_error(2, message)
      Refusal(:cut_short) =>
        report_error(2, "a trace may be cut short, since Ctrl-\\ can end a pipe's writer")
      UnknownGuest(guest) => report_error(2, "no trace has a guest named \"{guest.name}\"")
      Incomplete(:unwritable(reason)) =>
        report_error(3, "the output is incomplete: {io.error("standard output", reason).text()}")
      Incomplete(:stalled(signal)) => {
        // This call returns, so the message is still tried, and then the signal ends the command.
        Signals.exit_with_signal(signal)
        report_error(3, "the output is incomplete: its reader has stalled")
      }
    }
  }
}
