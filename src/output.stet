// Prints a report whole, unless the command is stopped and the report's reader has stalled.
import system { FsError, Stdout }
import tasks
import unix { SignalKind }
import ./signals { Stop }

pub type Incomplete = unwritable(FsError) | stalled(SignalKind)

const stall_seconds = 5

// All that standard output has taken so far.
spec fn written() -> [u8] {
  Stdout.write_unbuffered.calls.flat_map(call => match call.result {
    :done => call.args.data
    :torn(count) => call.args.data[..count]
    else => []
  })
}

pub fn print(report: [u8], stop: Stop) {
  claim if succeeds { written() == report }

  var at = tasks.cancel_when(() => write_some(report), () => { _ = stop.wait() })

  // The rest is offered afresh each second, since a terminal or a socket may have room for some
  // long before it says so. And a pause such as Ctrl-Z then costs the reader just one second.
  var idle_seconds = 0
  while at < report.size {
    invariant at <= report.size and written() == report[..at]

    signal = stop.wait() else panic("only a stop interrupts the first write")
    if idle_seconds == stall_seconds { fail Incomplete.stalled(signal) }
    count = tasks.limit_waits(1s, () => write_some(report[at..]))
    at += count
    idle_seconds = if count > 0 { 0 } else { idle_seconds + 1 }
  }
}

// Returns how many bytes were written before the task was canceled or ran out of time.
fn write_some(bytes: [u8]) -> Size {
  match Stdout.write_unbuffered(bytes, more_ms: 0) {
    :done => bytes.size
    :torn(count) => count
    :canceled | :timed_out => 0
    :failed(reason) => fail Incomplete.unwritable(reason)
    :malformed => fail Incomplete.unwritable(:other)
  }
}
