// Takes one vCPU's transitions in the order of their numbers, and counts the time between them.
import ./timeline { Timeline, Window, WindowLength }
import ./transition { Micros, State, Transition }

pub type Contradiction = no_change | goes_back(known_until: Micros) | wrong_state(known: State)

pub data Entry { transition: Transition, contradiction: Contradiction? }

pub data Interval { start: Micros, end: Micros }

pub type Account { pub readonly entries: List<Entry> = [], pub readonly timeline: Timeline }
  claim every i, entry in @entries { entry.transition.number == i + 1 }
  claim if @entries.last() is some(last) and last.contradiction is none {
    @timeline.open.end == last.transition.time
  }

  // Placed transitions are in order of time, and consecutive ones agree on the state between them.
  claim every i, entry in @entries {
    if entry.contradiction is none { is_counted_by(entry.transition.time, @entries[..i]) }
  }
  claim every i in 1..@entries.size {
    if @entries[i - 1].contradiction is none and @entries[i].contradiction is none {
      @entries[i - 1].transition.to == @entries[i].transition.from
    }
  }

  // Each interval is counted once, and nothing else is counted.
  claim @timeline.totals.steal == time_in(:runnable, @entries)
  claim @timeline.totals.running == time_in(:running, @entries)
  claim @timeline.totals.halted == time_in(:halted, @entries)

  // A window begins and ends at multiples of the length, or where counting begins or breaks
  // off.
  claim every window in @timeline.closed {
    (window.start % @timeline.window_length == 0 or begins_at(window.start, @entries))
      and (window.end % @timeline.window_length == 0 or breaks_off_at(window.end, @entries))
  }
  claim @timeline.open.start % @timeline.window_length == 0
    or begins_at(@timeline.open.start, @entries)
  claim is_counting(@entries)
    or @timeline.open.end == 0
    or breaks_off_at(@timeline.open.end, @entries)

  // Each window shows the time that was spent between its own start and end.
  claim every window in @timeline.closed { shows_its_time(window, @entries) }
  claim shows_its_time(@timeline.open, @entries)
  claim is_counted_by(@timeline.open.end, @entries)

// True if no placed transition is later than `time`.
spec fn is_counted_by(time: Int, entries: [Entry]) -> Bool {
  every entry in entries {
    entry.contradiction is not none or entry.transition.time <= time
  }
}

spec fn shows_its_time(window: Window, entries: [Entry]) -> Bool {
  window.totals.steal == time_between(window.start, window.end, :runnable, entries)
    and window.totals.running == time_between(window.start, window.end, :running, entries)
    and window.totals.halted == time_between(window.start, window.end, :halted, entries)
}

// Adds up the part of each interval that lies between `start` and `end`.
spec fn time_between(start: Int, end: Int, state: State, entries: [Entry]) -> Int {
  if entries.size < 2 { return 0 }
  first = entries[entries.size - 2]
  second = entries[entries.size - 1]
  overlap = max(min(second.transition.time, end) - max(first.transition.time, start), 0)
  time_between(start, end, state, entries[..entries.size - 1])
    + (if is_interval(state, first, second) { overlap } else { 0 })
}

spec fn is_counting(entries: [Entry]) -> Bool {
  entries.last() is some(last) and last.contradiction is none
}

// Counting begins at a placed transition that's the first, or that follows a contradiction.
spec fn begins_at(time: Int, entries: [Entry]) -> Bool {
  any i, entry in entries {
    entry.contradiction is none
      and entry.transition.time == time
      and (i == 0 or entries[i - 1].contradiction is not none)
  }
}

// It breaks off at a placed transition that's followed by a contradiction.
spec fn breaks_off_at(time: Int, entries: [Entry]) -> Bool {
  any i in 1..entries.size {
    entries[i].contradiction is not none
      and entries[i - 1].contradiction is none
      and entries[i - 1].transition.time == time
  }
}

// An interval lies between two consecutive transitions, neither of which is a contradiction.
spec fn is_interval(state: State, first: Entry, second: Entry) -> Bool {
  first.contradiction is none
    and second.contradiction is none
    and first.transition.to == state
    and second.transition.from == state
}

spec fn time_in(state: State, entries: [Entry]) -> Int {
  if entries.size < 2 { return 0 }
  first = entries[entries.size - 2]
  second = entries[entries.size - 1]
  length = second.transition.time - first.transition.time
  time_in(state, entries[..entries.size - 1])
    + (if is_interval(state, first, second) { length } else { 0 })
}

pub fn Account.new(window_length: WindowLength) -> Account {
  claim result.entries.is_empty() and result.timeline.window_length == window_length

  Account { timeline: Timeline.new(window_length) }
}

pub fn Account.next_number(self) -> Int { @entries.size + 1 }

// The state is unknown before the first transition, and after a contradiction.
pub fn Account.state(self) -> State? {
  claim result
    == if is_counting(@entries) { some(@entries[@entries.size - 1].transition.to) } else { none }

  last = try @entries.last()
  if last.contradiction is none { last.transition.to } else { none }
}

fn Account.contradiction(self, transition: Transition) -> Contradiction? {
  if transition.from == transition.to { return :no_change }
  if transition.time < @timeline.now() { return :goes_back(@timeline.now()) }
  if @state() is some(known) and known != transition.from { return :wrong_state(known) }
  none
}

pub fn Account.enter(edit self, transition: Transition) {
  require transition.number == @next_number()
  claim @entries.size == (old @entries).size + 1 and @entries[..@entries.size - 1] == old @entries
  claim @entries[@entries.size - 1].transition == transition
  claim @timeline.window_length == old @timeline.window_length

  // A transition is placed if and only if it fits what's known.
  claim (@entries[@entries.size - 1].contradiction is none)
    == (transition.from != transition.to
      and transition.time >= (old @timeline).now()
      and ((old self).state() is none or (old self).state() == transition.from))

  // The reason that's given for a contradiction is true.
  claim match @entries[@entries.size - 1].contradiction {
    none => true
    some(:no_change) => transition.from == transition.to
    some(:goes_back(known_until)) =>
      transition.time < known_until and known_until == old @timeline.open.end
    some(:wrong_state(known)) => known != transition.from and (old self).state() == known
  }

  contradiction = @contradiction(transition)
  if contradiction is none {
    if @state() is some(state) {
      @timeline.spend(state, transition.time)
    } else {
      @timeline.skip_to(transition.time)
    }
  }

  @entries.push(Entry { transition, contradiction })
  prove every window in @timeline.closed { shows_its_time(window, @entries) } by {
    nothing_later(window.start, window.end, old @timeline.open.end, old @entries)
  }

  proof nothing_later(
    @timeline.open.start,
    @timeline.open.end,
    old @timeline.open.end,
    old @entries,
  )
}

// Only proofs call this, since a claim can't call a method that edits its receiver.
fn Account.after(self, transition: Transition) -> Account? {
  if transition.number != @next_number() { return none }
  var next = copy self
  next.enter(transition)
  next
}

// The account that these entries' transitions make when they're entered in order.
pub spec fn replayed(window_length: WindowLength, entries: [Entry]) -> Account? {
  last = entries.last() else return Account.new(window_length)
  (try replayed(window_length, entries[..entries.size - 1])).after(last.transition)
}

pub proof fn same_transitions_replay_alike(window_length: WindowLength, a: [Entry], b: [Entry]) {
  require a.size == b.size and every i, entry in a { entry.transition == b[i].transition }
  claim replayed(window_length, a) == replayed(window_length, b)
}

// No time has been counted after `now`, so a window gains nothing by reaching past it.
proof fn nothing_later(start: Int, end: Int, now: Int, entries: [Entry]) {
  require is_counted_by(now, entries)
  claim every state: State {
    time_between(start, end, state, entries)
      == if start < now { time_between(start, min(end, now), state, entries) } else { 0 }
  }
}

// The intervals that were spent runnable, apart from those of no length.
pub spec fn waits(entries: [Entry]) -> [Interval] {
  if entries.size < 2 { return [] }
  first = entries[entries.size - 2]
  second = entries[entries.size - 1]
  earlier = waits(entries[..entries.size - 1])
  if is_interval(:runnable, first, second) and first.transition.time < second.transition.time {
    earlier + [Interval { start: first.transition.time, end: second.transition.time }]
  } else {
    earlier
  }
}

// Returns the intervals that make up the steal time, earliest first.
pub fn Account.steal_intervals(self) -> List<Interval> {
  claim result == waits(@entries)

  // No steal is left out, and none is listed twice.
  claim result.sum(interval => interval.end - interval.start) == @timeline.totals.steal
  claim every interval in result { interval.start < interval.end }
  claim every i in 1..result.size { result[i - 1].end <= result[i].start }

  var intervals = List<Interval>(), runnable_since: Micros? = none
  for at, Entry { transition, contradiction } in @entries {
    // The list so far is that of the entries so far.
    invariant intervals == waits(@entries[..at])
    invariant intervals.sum(interval => interval.end - interval.start)
      == time_in(:runnable, @entries[..at])
    invariant runnable_since
      == if is_counting(@entries[..at]) and @entries[at - 1].transition.to == :runnable {
        some(@entries[at - 1].transition.time)
      } else {
        none
      }

    invariant if intervals.last() is some(last) {
      every i in max(at - 1, 0)..@entries.size {
        @entries[i].contradiction is not none or last.end <= @entries[i].transition.time
      }
    }

    is_placed = contradiction is none
    if is_placed and runnable_since is some(start) and start < transition.time {
      intervals.push(Interval { start, end: transition.time })
    }

    runnable_since = if is_placed and transition.to == :runnable { transition.time } else { none }
  }

  intervals
}
