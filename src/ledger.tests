import ./account { Entry }
import ./gaps { Gap }
import ./timeline { Totals }
import ./transition { State }

const wakes = Transition { number: 1, time: 10, from: :halted, to: :runnable }
const runs = Transition { number: 2, time: 13, from: :runnable, to: :running }
const is_preempted = Transition { number: 3, time: 20, from: :running, to: :runnable }
const runs_again = Transition { number: 4, time: 25, from: :runnable, to: :running }

test "early transitions are held until the gap is filled" {
  var ledger = Ledger.new(100, Set())
  expect ledger.record(wakes) == :entered
  expect ledger.record(runs_again) == :held
  expect ledger.record(is_preempted) == :held
  expect ledger.account.timeline.totals == Totals {}

  expect ledger.record(runs) == :entered
  expect ledger.account.timeline.totals == Totals { steal: 8, running: 7 }
  expect ledger.held.is_empty()
}

test "a repeat changes nothing, whether the first was placed, held, refused or a sharer" {
  arrivals = [
    wakes,
    Transition { ..runs, from: :halted },
    runs_again,
    Transition { ..wakes, number: 5 },
    Transition { ..wakes, number: 5, time: 11 },
  ]
  var ledger = Ledger.new(100, Set.of([5]))
  for arrival in arrivals { _ = ledger.record(arrival) }
  expect ledger.held.size == 1 and ledger.sharers.size == 2

  before = ledger
  expect ledger.record(arrivals[each(0..5)]) == :repeated
  expect ledger == before
}

test "of two transitions with one number, neither is entered or held" {
  var ledger = Ledger.new(100, Set.of([2]))
  other = Transition { ..runs, time: 19 }
  expect [runs, other, wakes].map(arrival => ledger.record(arrival))
    == [Receipt.shared, Receipt.shared, Receipt.entered]
  expect ledger.account.timeline.totals == Totals {} and ledger.account.state() is none
  expect ledger.sharers.keys() == [runs, other]
}

test "nothing is held for a shared number, even before its transitions have arrived" {
  var ledger = Ledger.new(100, Set.of([1, 2]))
  expect [is_preempted, runs_again].map(arrival => ledger.record(arrival))
    == [Receipt.entered, Receipt.entered]
  expect ledger.account.timeline.totals == Totals { steal: 5 }
}

test "the highest number is simply held" {
  var ledger = Ledger.new(100, Set())
  expect ledger.record(Transition { ..wakes, number: Int.max_value() }) == :held
}

// `picks` chooses which transitions arrive first, with gaps and repeats. Then all of them arrive.
test "the order of arrival makes no difference" (
  steps: List<(u8, Bool, State, State)>,
  picks: List<u8>,
) {
  var trace = List<Transition>(), time = 0, in_order = Ledger.new(100, Set())
  for i, (gap, goes_back, from, to) in steps {
    time = if goes_back { max(time - gap, 0) } else { time + gap }
    trace.push(Transition { number: i + 1, time, from, to })
    _ = in_order.record(trace[i])
  }

  var shuffled = Ledger.new(100, Set())
  if not trace.is_empty() {
    for pick in picks { _ = shuffled.record(trace[Int(pick) % trace.size]) }
  }

  for arrival in trace.reversed() { _ = shuffled.record(arrival) }
  expect shuffled == in_order
}

test "a time that goes back is refused in its turn, in every order of arrival" {
  goes_back = Transition { ..is_preempted, time: 12 }
  var waiting: List<Transition> = [wakes, runs, goes_back, runs_again]
  var ledger = Ledger.new(100, Set())
  while not waiting.is_empty() { _ = ledger.record(waiting.remove(each(0..waiting.size))) }
  expect ledger.account.entries == [
    Entry.placed(wakes),
    Entry.placed(runs),
    Entry.refused(goes_back, :goes_back(13)),
    Entry.placed(runs_again),
  ]
  expect ledger.account.timeline.totals == Totals { steal: 3 }
}

// A ledger that's told of the gaps among these transitions, which are in order of number.
fn writing_off(trace: [Transition]) -> Ledger { Ledger.new(100, Set(), Gaps.among(trace)) }

test "a gap is written off as soon as the number before it has had its turn" {
  var ledger = writing_off([wakes, runs_again])
  expect ledger.account.entries.is_empty()

  expect ledger.record(wakes) == :entered
  expect ledger.account.entries
    == [Entry.placed(wakes), Entry.written_off(Gap { first: 2, last: 3 })]
  expect ledger.account.state() is none

  // The states on both sides agree, but the time across the gap isn't steal.
  expect ledger.record(runs_again) == :entered
  expect ledger.account.timeline.totals == Totals {} and ledger.account.state() == :running
}

test "a transition that's in the traces is waited for, on either side of a gap" {
  var ledger = writing_off([wakes, is_preempted, runs_again])
  expect [runs_again, is_preempted].map(arrival => ledger.record(arrival))
    == [Receipt.held, Receipt.held]
  expect ledger.account.entries.is_empty()

  expect ledger.record(wakes) == :entered
  expect ledger.account.timeline.totals == Totals { steal: 5 } and ledger.held.is_empty()
  expect ledger.record(each(wakes, is_preempted, runs_again)) == :repeated
}

test "the highest number can have its turn, whether or not it's shared" {
  highest = Transition { ..runs, number: Int.max_value() }
  is_shared = each(false, true)
  var ledger =
    Ledger.new(100, if is_shared { Set.of([highest.number]) } else { Set() }, Gaps.among([highest]))
  expect ledger.record(highest) == if is_shared { :shared } else { :entered }
  expect ledger.record(highest) == :repeated
  expect ledger.account.entries.size == 2 and ledger.account.next_number() is none
}
