import sim
import sockets { FakeSignals, Signals }
import system { FakeStdout }
import ./census { Census }
import ./helpers { ash, traces_of }
import ./runner { Pace }

type Millis = Int where 1 <= it <= 50
type VcpuCount = Int where 1 <= it <= 4

// Computing takes no simulated time, so this accountant sleeps: for 1 ms over each transition, and
// for `report_ms` over each report.
test "however often the operator asks, they're answered, and the runners get half of the time" (
  report_ms: Millis,
  ask_every_ms: Millis,
  vcpus: VcpuCount,
) with Signals = FakeSignals.new(), Stdout = FakeStdout.new() {
  sim.set_max_delay(0ms)
  lines = List.filled_by(200, i => "0 ash web {i % vcpus} {i / vcpus + 1} halted runnable")
  runners = runner.plan(traces_of(lines.join("\n")), Pace {})
  for ms in ask_every_ms..1000 by ask_every_ms { Signals.after(ms * 1ms, :usr1) }

  began = Clock.monotonic()
  var records = 0, reports = 0
  with Accountant = mailbox.new() {
    asks = Asks.open()
    stop = Stop.begin()
    _ = tasks.race(
      () => mailbox.serve(Accountant, request => {
        if request is :report(_) {
          reports += 1
          _ = tasks.sleep(report_ms * 1ms)
          return :report("")
        }

        records += 1
        _ = tasks.sleep(1ms)
        :receipt(:entered)
      }),
      () => answer_operator(asks, stop, Layout { longest: 0 }),
      () => runner.run_all(runners),
    )
  }

  took = Clock.monotonic() - began
  expect records == 200 and took <= 2 * 200ms + report_ms * 1ms

  // A request waits for at most a transition of each vCPU, and its report may be followed by a
  // pause.
  expect reports >= (took - ask_every_ms * 1ms) / (max(ask_every_ms, 2 * (report_ms + vcpus)) * 1ms)
}

test "a replay runs to its end, even if a wait for the operator's signals fails"
    with Signals = FakeSignals.new(), Stdout = FakeStdout.new() {
  traces = traces_of(ash)
  runners = runner.plan(traces, Pace {})
  var books = Books.new(1_000_000, Census.of(traces))
  Signals.received.answer_next(:malformed)
  expect run(runners, edit books, Layout { longest: 0 }, Asks.open(), Stop.begin()) is none
  expect books.placed_count() == 5
}
