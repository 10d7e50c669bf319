import concurrency_check { Call, Timing }
import sim
import tasks
import ./census { Census }
import ./helpers { traces_of }
import ./ledger { Ledger }
import ./runner { Pace }
import ./timeline { Totals }
import ./traces { Traces }

// The accountant's books as they were after its latest request, for `always` to read.
type Snapshot { books: Books }

shared port Observed = Snapshot { set, fits_in }

fn Snapshot.set(edit self, take books: Books) { @books = books }

fn Snapshot.fits_in(self, elapsed: Duration) -> Bool {
  @books.ledgers.values().all(ledger => {
    timeline = ledger.account.timeline
    timeline.totals.steal <= elapsed.micros()
      and (timeline.closed + [timeline.open]).all(window => {
        Totals { steal, running, halted } = window.totals
        steal + running + halted <= window.end - window.start
      })
  })
}

test "at every step, no window holds more than its length, and steal is within the time replayed" {
  traces = traces_of("""
    0.00 ash web 0 1 halted runnable
    0.03 ash web 0 2 runnable running
    0.04 ash web 0 3 running runnable
    0.11 ash web 0 4 runnable running
    0.12 ash web 0 5 running halted
    0.00 ash db 0 1 runnable running
    0.03 ash db 0 2 running runnable
    0.04 ash db 0 3 runnable running
    0.11 ash db 0 4 running halted
    7.00 elm web 0 1 running runnable
    7.09 elm web 0 2 runnable running
    """)
  runners = runner.plan(traces, Pace { hiccups: 40, seed: each(1..4) })
  var books = Books.new(25_000, Census.of(traces))
  began = Clock.monotonic()
  with Accountant = mailbox.new(), Observed = Snapshot { books } {
    simulate(
      () => sim.always(
        () => Observed.fits_in(Clock.monotonic() - began),
        () => {
          tasks.cancel_when(
            () => mailbox.serve(Accountant, request => {
              reply = handle(edit books, request)
              Observed.set(books)
              reply
            }),
            () => runner.run_all(runners),
          )
        },
      )
    )
  }

  expect books.ledgers.keys().sorted().map(vcpu => books.ledgers[vcpu].account.timeline.totals) == [
    Totals { steal: 10_000, running: 100_000 },
    Totals { steal: 100_000, running: 20_000 },
    Totals { steal: 90_000 },
  ]
  expect books.unplaced_count() == 0
}

type Step = report(Transition) | read_ledger
type Answer = receipt(Receipt) | ledger(steal: Int, held: List<Int>, sharers: Int)

// The spec's rules for one vCPU whose states agree. It keeps only what has arrived.
data Model { shared_number: Int, lost_number: Int?, arrived: List<Transition> = [] }

fn Model.numbered(self, number: Int) -> Transition? {
  if number == @shared_number { return none }
  @arrived.first_where(transition => transition.number == number)
}

fn Model.has_gap_before(self, number: Int) -> Bool {
  any earlier in 1..number {
    earlier != @shared_number and earlier != @lost_number and @numbered(earlier) is none
  }
}

fn Model.report(edit self, transition: Transition) -> Receipt {
  if @arrived.has(transition) { return :repeated }
  @arrived.push(transition)
  if transition.number == @shared_number { return :shared }
  if @has_gap_before(transition.number) { :held } else { :entered }
}

fn Model.ledger(self) -> Answer {
  var steal = 0, held = List<Int>(), sharers = 0
  for transition in @arrived {
    if transition.number == @shared_number {
      sharers += 1
    } else if @has_gap_before(transition.number) {
      held.push(transition.number)
    } else if @numbered(transition.number - 1) is some(before) and before.to == :runnable {
      steal += transition.time - before.time
    }
  }

  :ledger(steal, held.sorted(), sharers)
}

fn fits(edit model: Model, call: Call<Step, Answer>) -> Bool {
  match call.request {
    :report(transition) => call.result == Answer.receipt(model.report(transition))
    :read_ledger => call.result == model.ledger()
  }
}

// Returns five transitions and a sixth that shares a number with one, so callers often report the
// same number. Another of the five may be lost.
fn small_trace(shared_number: Int, lost_number: Int?) -> Traces {
  lines = [(1, 10), (2, 22), (3, 30), (4, 44), (5, 50), (shared_number, shared_number * 10 + 7)]
    .filter(((number, _)) => number != lost_number)
    .map(((number, time)) => {
      change = if number % 2 == 1 { "running runnable" } else { "runnable running" }
      "0.{time.zero_pad(6)} ash web 0 {number} {change}"
    })

  traces_of(lines.join("\n"))
}

test "some sequential order of the runners' reports explains their receipts and the final ledger" {
  vcpu = VcpuId { host: "ash", guest: "web", index: 0 }
  timing = Timing { gaps: [0ms, 1ms], cancel_one_in: 6, cancel_within: 1ms }
  shared_number = each(1..6)
  lost_number = each<Int?>(none, shared_number % 4 + 1)
  traces = small_trace(shared_number, lost_number)
  var books = Books.new(25, Census.of(traces, writes_off: lost_number is not none))
  var (_, calls) = with Accountant = mailbox.new() {
    simulate(
      () => tasks.race(
        () => serve(edit books),
        () => {
          tasks.map_index(3, _ => List.filled_by(4, _ => {
            transition = sim.one_of(traces.by_vcpu[vcpu])
            concurrency_check.call_or_unknown(Step.report(transition), timing, _ => {
              Answer.receipt(record(vcpu, transition) catch _ { return none })
            })
          }))
        },
      )
    )
  }

  ledger = books.ledgers.get(vcpu) else Ledger.new(25, Set())
  final = Answer.ledger(
    ledger.account.timeline.totals.steal,
    ledger.held.keys().sorted(),
    ledger.sharers.size,
  )
  calls.push([concurrency_check.call(Step.read_ledger, Timing { gaps: [1s] }, _ => final)])
  expect concurrency_check.find_violation(
    Model { shared_number, lost_number },
    concurrency_check.merge(calls),
    fits,
  ) == none
}
