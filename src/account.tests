import ./timeline { Totals }

// Numbers the transitions from 1, and enters them.
fn account_of(steps: [(Micros, State, State)]) -> Account {
  var account = Account.new(100)
  for i, (time, from, to) in steps { account.enter(Transition { number: i + 1, time, from, to }) }
  account
}

fn Account.contradictions(self) -> List<Contradiction> {
  @entries.filter_map(entry => if entry is :refused(_, why) { some(why) } else { none })
}

test "only the time between the first and the last transition is counted" {
  account = account_of([
    (10, :halted, :runnable),
    (13, :runnable, :running),
    (20, :running, :halted),
    (50, :halted, :runnable),
  ])
  expect account.timeline.totals == Totals { steal: 3, running: 7, halted: 30 }
  expect account.steal_intervals() == [Interval { start: 10, end: 13 }]
  expect account.state() == :runnable and account.contradictions().is_empty()
}

test "a vCPU that gets its core at once has no steal interval" {
  account = account_of([(10, :halted, :runnable), (10, :runnable, :running)])
  expect account.steal_intervals().is_empty() and account.contradictions().is_empty()
}

test "a contradiction invents no steal, and counting starts again after it" {
  account = account_of([
    (10, :halted, :runnable),
    (11, :halted, :running),
    (900, :running, :runnable),
    (902, :runnable, :running),
  ])
  expect account.contradictions() == [Contradiction.wrong_state(:runnable)]
  expect account.timeline.totals == Totals { steal: 2 }
  expect account.steal_intervals() == [Interval { start: 900, end: 902 }]
}

test "time that was counted isn't counted again when the clock goes back" {
  account = account_of([
    (10, :halted, :runnable),
    (20, :runnable, :running),
    (12, :running, :runnable),
    (15, :running, :runnable),
    (25, :runnable, :running),
  ])
  expect account.contradictions() == [Contradiction.goes_back(20), Contradiction.goes_back(20)]
  expect account.timeline.totals == Totals { steal: 10 }
}

test "a window is cut short only where counting begins or breaks off" {
  account = account_of([
    (30, :halted, :runnable),
    (120, :runnable, :running),
    (130, :halted, :runnable),
    (150, :runnable, :running),
    (170, :running, :halted),
    (210, :halted, :runnable),
  ])
  windows = account.timeline.closed + [account.timeline.open]
  expect windows.map(window => (window.start, window.end))
    == [(30, 100), (100, 120), (150, 200), (200, 210)]
}

test "a transition has to change the state" {
  expect account_of([(10, :halted, :halted)]).contradictions() == [Contradiction.no_change]
}

test "the steal intervals add up to the steal time" (
  steps: List<(Micros, State, State)>,
  is_sorted: Bool,
) {
  account = account_of(if is_sorted { steps.sorted_by(step => step.0) } else { steps })
  intervals = account.steal_intervals()
  expect intervals.sum(interval => interval.end - interval.start) == account.timeline.totals.steal
}
