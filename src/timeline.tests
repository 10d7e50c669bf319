fn Window.row(self) -> (Int, Int, Totals) { (@start, @end, @totals) }

test "an interval is divided between the windows that it crosses" {
  var timeline = Timeline.new(10)
  timeline.skip_to(4)
  timeline.spend(:running, 7)
  timeline.spend(:runnable, 13)
  expect timeline.closed.map(window => window.row()) == [(4, 10, Totals { steal: 3, running: 3 })]
  expect timeline.open.row() == (10, 13, Totals { steal: 3 })
  expect timeline.totals == Totals { steal: 6, running: 3 }
}

test "a window closes as soon as its last microsecond is counted" {
  var timeline = Timeline.new(10)
  timeline.spend(:halted, 9)
  expect timeline.closed.is_empty()
  timeline.spend(:halted, 10)
  expect timeline.closed.map(window => window.row()) == [(0, 10, Totals { halted: 10 })]
}

test "the longest possible interval takes two of the shortest windows" {
  var timeline = Timeline.new(1)
  timeline.spend(:runnable, 100_000_000_000_000_000)
  expect timeline.closed.size == 2
  expect timeline.totals == Totals { steal: 100_000_000_000_000_000 }
}

type ShortWindow = Int where 1 <= it <= 20

// A step with no state is time that isn't counted.
test "each window matches a count of its microseconds" (
  length: ShortWindow,
  steps: List<(State?, u8)>,
) {
  var timeline = Timeline.new(length), states = List<State?>()
  for (state, time) in steps {
    states.grow_by(Int(time), state)
    if state is some(known) {
      timeline.spend(known, states.size)
    } else {
      timeline.skip_to(states.size)
    }
  }

  windows = timeline.closed + [timeline.open]
  for window in windows {
    inside = states[window.start..window.end]
    expect window.totals == count_states(inside) and not inside.has(none)

    is_within_one = window.end <= (window.start / length + 1) * length
    is_quiet_stretch = window.start % length == 0
      and window.end % length == 0
      and inside.all(state => state == inside[0])
    expect is_within_one or is_quiet_stretch
  }

  expect timeline.totals == count_states(states)
  expect windows.sum(window => window.end - window.start) == states.count(it => it is not none)
}

fn count_states(states: [State?]) -> Totals {
  Totals {
    steal: states.count(state => state == :runnable),
    running: states.count(state => state == :running),
    halted: states.count(state => state == :halted),
  }
}
