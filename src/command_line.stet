// The options. The comments on Options and its fields are the text of --help.
import cli
import ./runner { HiccupPercent, Speed }

// Replays scheduler traces, and prints how long each vCPU waited for a core.
// Press Ctrl-\ or send SIGUSR1 for a report so far.
pub data Options {
  traces: TraceFiles,           // files with lines of SECONDS HOST GUEST VCPU NUMBER FROM TO
  speed: Speed = 1,             // replay this many times as fast as recorded
  hiccups: HiccupPercent = 5,   // the percentage of reports that a runner has to retry
  seed: Int = 1,                // chooses which reports those are
  longest: Size = 10,           // how many of the longest steal intervals to list
  window: WindowDuration = 1s,  // the length of a window
  show_windows: Bool,           // also list each vCPU's windows
  write_off: Bool,              // count what follows lost lines, and list the gaps
  guest: GuestNames,            // report on just the guests with this name
}

pub Options is cli.Cli { traces as "TRACE", guest as "--guest NAME" }

type TraceFiles = List<cli.File> where it.size > 0, "needs at least one file"

// It's a list because the parser would otherwise keep just the last name.
type GuestNames = List<cli.AnyText> where it.size <= 1, "can be given only once"

type WindowDuration = Duration
  where 1us <= it <= 100_000_000_000s, "must be from 1us to 100000000000s"

// The parser says of any list that it can be repeated, but --guest can't.
pub fn print_help(lines: [LogLine]) -> u8 {
  for line in lines {
    Console.print(line.unquoted().trim_suffix(" (can be repeated)"))
  }

  0
}
