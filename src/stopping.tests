// Stops the real main at any point, while its output is read slowly or not at all.
import sim
import sockets { FakeSignals, Signals }
import system { FakeDisk, FakeEnv, Stdout }
import tasks
import unix { SignalKind }
import server/scenarios
import ./helpers { ash, elm, start_on }
import ./main

const files: [(Str, [u8])] = [("ash", ash), ("elm", elm)]

test "a replay that's stopped prints what it has, and ends by the signal" with scenarios {
  (signal, exit_code) = each((SignalKind.int, 130), (SignalKind.term, 143))
  start_on(files, "--hiccups 0 ash elm", process => {
    scenarios.wait(3s)
    process.signal(signal)
    expect process.wait_for_exit(1s) == exit_code
    expect process.stdout().starts_with("== Stopped early ==\n")
    expect process.stdout()
      .ends_with("\n6 placed, 0 not placed, 0 repeats ignored, 1 still to arrive\n")
  })
}

test "a request for a report may come just as the replay is stopped, or ends" with scenarios {
  (asked_after, stop) = each<(Duration, SignalKind?)>((3s, :int), (8s, none))
  start_on(files, "--hiccups 0 ash", process => {
    scenarios.wait(asked_after - 1ms)
    process.signal(:usr1)
    if stop is some(signal) { process.signal(signal) }
    expect process.wait_for_exit(1m) == if stop is none { 0 } else { 130 }
  })
}

// The replay takes 10 s, and each report is about 15 KB.
fn disk_with_trace() -> FakeDisk {
  var trace = "10 ash web 0 2 runnable running\n", disk = FakeDisk.new()
  for vcpu in 0..200 { trace.add("0 ash web {vcpu} 1 halted runnable\n") }
  disk.files["trace"] = trace.into_bytes()
  disk
}

// A full pipe, whose reader makes room for a page every so often.
type SlowReader { ms_per_page: Int, began: MonotonicTime }

SlowReader is Stdout {
  fn write(self, _data: [u8]) {
    panic("a write that blocks would keep signals from being noticed")
  }

  fn flush(self) -> Stdout.flush { :done }

  fn write_unbuffered(self, data: [u8], _more_ms: Int) -> Stdout.write_unbuffered {
    for at in 0..data.size by 4096 {
      now = Clock.monotonic()
      due = now + (@ms_per_page - (now - @began).ms() % @ms_per_page) * 1ms
      _ = tasks.sleep(due - now)
      if Clock.monotonic() < due {
        return if at == 0 { :canceled } else { :torn(at) }
      }
    }

    :done
  }
}

fn output() -> Text {
  var written = List<u8>()
  for call in Stdout.write_unbuffered.calls {
    if call.result is :done { written.extend(call.args.data) }
    if call.result is :torn(count) { written.extend(call.args.data[..count]) }
  }

  written.utf8_lossy()
}

type Seconds = Int where 0 <= it <= 40
type MillisPerPage = Int where 1 <= it < 5000

table Key | signal: SignalKind {
  ctrl_c  | :int
  sigterm | :term
}

data Ending { exit_code: u8, took: Duration, signal: SignalKind? }

// This calls main itself, so that the test can provide the output's reader.
fn run_and_stop(key: Key, stop_at: Duration, ask_at: Duration?) -> Ending {
  sim.set_max_delay(0ms)
  with Signals = FakeSignals.new(),
      Fs, Disk, FileInfo, FileControl = disk_with_trace(),
      Env = FakeEnv { arguments: ["--hiccups", "0", "trace"], trusts_arguments: true } {
    Signals.after(stop_at, key.signal)
    if ask_at is some(time) { Signals.after(time, :usr1) }

    began = Clock.monotonic()
    exit_code = main.main()
    Ending { exit_code, took: Clock.monotonic() - began, signal: Signals.exit_signal }
  }
}

fn expect_whole_reports(key: Key, stop_after: Seconds, ask_after: Seconds?) {
  stop_at = stop_after * 1s + 500ms
  ended = run_and_stop(key, stop_at, ask_after.map(seconds => seconds * 1s + 1ms))
  expect ended.exit_code == 0
  expect ended.signal == if ended.took >= stop_at { key.signal } else { none }

  reports = output().split_text("== ").list()[1..].map(report => "{report}")
  (heading, ending) = if stop_at > 10s {
    ("Final ==\n", "\n201 placed, 0 not placed, 0 repeats ignored\n")
  } else {
    ("Stopped early ==\n", "\n200 placed, 0 not placed, 0 repeats ignored, 1 still to arrive\n")
  }

  expect reports.last() is some(last) and last.starts_with(heading) and last.ends_with(ending)
  for report in reports[..reports.size - 1] {
    expect report.starts_with("So far ==\n") and report.ends_with(" 1 still to arrive\n\n")
  }

  for report in reports { expect report.count(" since ") == 200 }
}

test "one stop leaves a whole last report, so long as the output is being read" (
  key: Key,
  stop_after: Seconds,
  ask_after: Seconds?,
  pace: MillisPerPage,
) with Stdout = SlowReader { ms_per_page: pace, began: Clock.monotonic() } {
  expect_whole_reports(key, stop_after, ask_after)
}

test "a stop just after a request waits for both reports to be read"
    with Stdout = SlowReader { ms_per_page: 1500, began: Clock.monotonic() } {
  expect_whole_reports(:sigterm, stop_after: 1, ask_after: 1)
}

test "a page that's read just as a second ends counts as progress"
    with Stdout = SlowReader { ms_per_page: 3100, began: Clock.monotonic() } {
  expect_whole_reports(:ctrl_c, stop_after: 0, ask_after: none)
}

test "one stop ends the command if its reader has stalled, and nothing else does" (
  key: Key,
  stop_after: Seconds,
  asks: Bool,
) with Stdout = SlowReader { ms_per_page: 3_600_000, began: Clock.monotonic() } {
  stop_at = stop_after * 1s + 500ms
  ended = run_and_stop(key, stop_at, if asks { 100ms } else { none })
  expect ended.took == stop_at + 5s and ended.signal == key.signal
}
