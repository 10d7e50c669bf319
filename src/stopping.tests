// Stops the real main at any point, while its output is read slowly or not at all.
import sim
import sockets { FakeSignals, Signals }
import system { FakeDisk, FakeEnv, Stdout }
import tasks
import unix { SignalKind }
import ./main

// The replay takes 10 s, and each report is about 15 KB.
fn disk_with_trace() -> FakeDisk {
  var trace = "10 ash web 0 2 runnable running\n", disk = FakeDisk.new()
  for vcpu in 0..200 { trace.add("0 ash web {vcpu} 1 halted runnable\n") }
  disk.files["trace"] = trace.into_bytes()
  disk
}

with Signals = FakeSignals.new(),
  Fs, Disk, FileInfo, FileControl = disk_with_trace(),
  Env = FakeEnv { arguments: ["--hiccups", "0", "trace"], trusts_arguments: true }

type SlowReader { time_per_byte: Duration }

SlowReader is Stdout {
  fn write(self, _data: [u8]) {
    panic("a write that blocks would keep signals from being noticed")
  }

  fn flush(self) -> Stdout.flush { :done }

  fn write_unbuffered(self, data: [u8], _more_ms: Int) -> Stdout.write_unbuffered {
    if tasks.sleep(@time_per_byte * data.size) is :woke { :done } else { :canceled }
  }
}

fn output() -> Text {
  written = Stdout.write_unbuffered.calls.filter(call => call.result is :done)
  written.flat_map(call => call.args.data).utf8_lossy()
}

type Seconds = Int where 0 <= it <= 40
type MicrosPerByte = Int where 0 <= it <= 1000

table Key | signal: SignalKind {
  ctrl_c  | :int
  sigterm | :term
}

test "one stop leaves a whole last report, so long as the output is being read" (
  key: Key,
  stop_after: Seconds,
  ask_after: Seconds?,
  pace: MicrosPerByte,
) with Stdout = SlowReader { time_per_byte: pace * 1us } {
  sim.set_max_delay(0ms)
  stop_at = stop_after * 1s + 500ms
  Signals.after(stop_at, key.signal)
  if ask_after is some(seconds) { Signals.after(seconds * 250ms + 1ms, :usr1) }

  began = Clock.monotonic()
  expect main.main() == 0
  expect Signals.exit_signal == if Clock.monotonic() - began >= stop_at { key.signal } else { none }

  reports = output().split_text("== ").list()[1..].map(report => "{report}")
  (heading, ending) = if stop_at > 10s {
    ("Final ==\n", "\n201 placed, 0 not placed, 0 repeats ignored\n")
  } else {
    ("Stopped early ==\n", "\n200 placed, 0 not placed, 0 repeats ignored, 1 still to arrive\n")
  }

  expect reports.last() is some(last) and last.starts_with(heading) and last.ends_with(ending)
  for report in reports[..reports.size - 1] {
    expect report.starts_with("So far ==\n") and report.ends_with(" 1 still to arrive\n\n")
  }

  for report in reports { expect report.count(" since ") == 200 }
}

test "one stop ends the command if its reader has stalled, and nothing else does" (
  key: Key,
  stop_after: Seconds,
  asks: Bool,
) with Stdout = SlowReader { time_per_byte: 1h } {
  sim.set_max_delay(0ms)
  stop_at = stop_after * 1s + 500ms
  Signals.after(stop_at, key.signal)
  if asks { Signals.after(100ms, :usr1) }

  began = Clock.monotonic()
  _ = main.main()
  expect Clock.monotonic() - began == stop_at + 5s and Signals.exit_signal == key.signal
}
