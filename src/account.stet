// Takes one vCPU's transitions in the order of their numbers, and counts the time between them.
// This file has the code that runs, and its claims. The terms in those are in account_terms.stet.
part account_terms, account_proofs

import ./gaps { Gap }
import ./timeline { Timeline, Window, WindowLength }
import ./transition { Micros, Number, State, Transition }

pub type Contradiction = no_change | goes_back(known_until: Micros) | wrong_state(known: State)

// What became of one number, or of a whole gap.
pub type Entry =
  | placed(Transition)
  | refused(Transition, Contradiction)
  | shared(Number)  // Different transitions share the number, so none of them is entered.
  | written_off(Gap)

pub fn Entry.transition(self) -> Transition? {
  match self {
    :placed(transition) | :refused(transition, _) => transition
    :shared(_) | :written_off(_) => none
  }
}

pub fn Entry.last_number(self) -> Number {
  match self {
    :placed(transition) | :refused(transition, _) => transition.number
    :shared(number) => number
    :written_off(gap) => gap.last
  }
}

pub data Interval { start: Micros, end: Micros }

pub type Account {
  pub readonly entries: List<Entry> = [],
  pub readonly last_number: Int = 0,  // The highest that has had its turn.
  pub readonly timeline: Timeline,
}
  // Each number up to that one is in exactly one entry, and they're in order.
  claim @last_number == last_number_in(@entries)
  claim every i, entry in @entries { entry.first_number() == last_number_in(@entries[..i]) + 1 }
  claim every entry in @entries { entry.last_number() <= @last_number }
  claim every j in 0..@entries.size {
    every i in 0..j { @entries[i].last_number() < @entries[j].first_number() }
  }

  claim if @entries.last() is some(:placed(last)) { @timeline.open.end == last.time }
  claim @timeline.open.end == (last_time(@entries) else 0)

  // Placed transitions are in order of time, and consecutive ones agree on the state between them.
  claim every i, entry in @entries {
    if entry is :placed(transition) { is_counted_by(transition.time, @entries[..i]) }
  }
  claim every i in 1..@entries.size {
    if @entries[i - 1] is :placed(first) and @entries[i] is :placed(second) {
      first.to == second.from
    }
  }

  // A transition is placed if and only if it fits those before it.
  claim every i, entry in @entries {
    if entry.transition() is some(transition) {
      (entry is :placed(_)) == fits(transition, @entries[..i])
    }
  }

  // Each interval is counted once, and nothing else is counted.
  claim @timeline.totals.steal == time_in(:runnable, @entries)
  claim @timeline.totals.running == time_in(:running, @entries)
  claim @timeline.totals.halted == time_in(:halted, @entries)

  // The rest of the time from the first placed transition to the last lies across breaks.
  claim @timeline.totals.steal
      + @timeline.totals.running
      + @timeline.totals.halted
      + time_across_breaks(@entries)
    == @timeline.open.end - (first_time(@entries) else 0)
  claim if first_time(@entries) is none { time_across_breaks(@entries) == 0 }

  // A window begins and ends at multiples of the length, or where counting begins or breaks
  // off.
  claim every window in @timeline.closed {
    (window.start % @timeline.window_length == 0 or begins_at(window.start, @entries))
      and (window.end % @timeline.window_length == 0 or breaks_off_at(window.end, @entries))
  }
  claim @timeline.open.start % @timeline.window_length == 0
    or begins_at(@timeline.open.start, @entries)
  claim is_counting(@entries)
    or @timeline.open.end == 0
    or breaks_off_at(@timeline.open.end, @entries)

  // Each window shows the time that was spent between its own start and end.
  claim every window in @timeline.closed { shows_its_time(window, @entries) }
  claim shows_its_time(@timeline.open, @entries)
  claim is_counted_by(@timeline.open.end, @entries)

pub fn Account.new(window_length: WindowLength) -> Account {
  claim result.entries.is_empty() and result.timeline.window_length == window_length

  Account { timeline: Timeline.new(window_length) }
}

// There's none once the highest number that a trace can give has had its turn.
pub fn Account.next_number(self) -> Number? { Number.of(try @last_number.checked_add(1)) }

// Returns the entry for a number that has had its turn.
pub fn Account.entry_for(self, number: Number) -> Entry {
  require number <= @last_number
  claim @entries.has(result) and result.covers(number)
  claim every entry in @entries {
    if entry.covers(number) { entry == result }
  }

  // A search costs cache misses, and isn't needed until a gap has moved the entries up.
  if @entries.get(number - 1) is some(entry) and entry.last_number() == number { return entry }

  @entries[@entries.partition_point(one => one.last_number() < number)]
}

// The state is unknown before the first transition, and after any entry that isn't placed.
pub fn Account.state(self) -> State? {
  claim result == if @entries.last() is some(:placed(last)) { some(last.to) } else { none }

  some(:placed(last)) = @entries.last() else return none
  last.to
}

fn Account.contradiction(self, transition: Transition) -> Contradiction? {
  if transition.from == transition.to { return :no_change }
  if transition.time < @timeline.now() { return :goes_back(@timeline.now()) }
  if @state() is some(known) and known != transition.from { return :wrong_state(known) }
  none
}

pub fn Account.enter(edit self, transition: Transition) {
  require transition.number == @next_number()
  claim @last_number == transition.number
  claim @entries.size == (old @entries).size + 1 and @entries[..@entries.size - 1] == old @entries
  claim @entries[@entries.size - 1].transition() == transition
  claim @timeline.window_length == old @timeline.window_length
  claim @timeline.totals.covers(old @timeline.totals)

  // A transition is placed if and only if it fits what's known.
  claim (@entries[@entries.size - 1] is :placed(_))
    == (transition.from != transition.to
      and transition.time >= (old @timeline).now()
      and ((old self).state() is none or (old self).state() == transition.from))

  // The reason that's given for a contradiction is true.
  claim if @entries[@entries.size - 1] is :refused(_, contradiction) {
    match contradiction {
      :no_change => transition.from == transition.to
      :goes_back(known_until) =>
        transition.time < known_until and known_until == old @timeline.open.end
      :wrong_state(known) => known != transition.from and (old self).state() == known
    }
  }

  if @contradiction(transition) is some(contradiction) {
    @last_number = transition.number
    @entries.push(:refused(transition, contradiction))
    return
  }

  if @state() is some(state) {
    @timeline.spend(state, transition.time)
  } else {
    @timeline.skip_to(transition.time)
  }

  @last_number = transition.number
  @entries.push(:placed(transition))
  prove every window in @timeline.closed { shows_its_time(window, @entries) } by {
    nothing_later(window.start, window.end, old @timeline.open.end, old @entries)
  }

  proof nothing_later(
    @timeline.open.start,
    @timeline.open.end,
    old @timeline.open.end,
    old @entries,
  )
}

// Passes over the next number, which is shared. The time on both sides of it goes uncounted.
pub fn Account.pass_shared(edit self, number: Number) {
  require number == @next_number()
  claim @entries == old @entries + [Entry.shared(number)]
  claim identical(@timeline, old @timeline)

  @last_number = number
  @entries.push(:shared(number))
}

// Passes over the next numbers, which are lost. The time across them goes uncounted.
pub fn Account.write_off(edit self, gap: Gap) {
  require gap.first == @next_number()
  claim @entries == old @entries + [Entry.written_off(gap)]
  claim identical(@timeline, old @timeline)

  @last_number = gap.last
  @entries.push(:written_off(gap))
}

// Returns the intervals that make up the steal time, earliest first.
pub fn Account.steal_intervals(self) -> List<Interval> {
  claim result == waits(@entries)

  // No steal is left out, and none is listed twice.
  claim result.sum(interval => interval.end - interval.start) == @timeline.totals.steal
  claim every interval in result { interval.start < interval.end }
  claim every i in 1..result.size { result[i - 1].end <= result[i].start }

  var intervals = List<Interval>(), runnable_since: Micros? = none
  for at, entry in @entries {
    // The list so far is that of the entries so far.
    invariant intervals == waits(@entries[..at])
    invariant intervals.sum(interval => interval.end - interval.start)
      == time_in(:runnable, @entries[..at])
    invariant runnable_since
      == if @entries[..at].last() is some(:placed(last)) and last.to == :runnable {
        some(last.time)
      } else {
        none
      }

    invariant if intervals.last() is some(last) {
      every i in max(at - 1, 0)..@entries.size {
        if @entries[i] is :placed(later) { last.end <= later.time }
      }
    }

    :placed(transition) = entry else {
      runnable_since = none
      continue
    }

    if runnable_since is some(start) and start < transition.time {
      intervals.push(Interval { start, end: transition.time })
    }

    runnable_since = if transition.to == :runnable { transition.time } else { none }
  }

  intervals
}

// Returns the time between the first and the last placed transitions that isn't in the totals.
pub fn Account.uncounted(self) -> Micros {
  claim result == time_across_breaks(@entries)
  claim @timeline.totals.steal + @timeline.totals.running + @timeline.totals.halted + result
    == (last_time(@entries) else 0) - (first_time(@entries) else 0)

  proof first_time_is_found(@entries)
  some(:placed(first)) = @entries.first_where(entry => entry is :placed(_)) else return 0
  totals = @timeline.totals
  @timeline.now() - first.time - totals.steal - totals.running - totals.halted
}

// A gap, with the times of the last transition placed before it and the first placed after it.
pub data WriteOff { gap: Gap, start: Micros?, end: Micros? }

// Returns the gaps that have been written off, in order of number.
pub fn Account.write_offs(self) -> List<WriteOff> {
  claim result.map(one => one.gap) == @entries.filter_map(entry => entry.gap())

  var found = List<WriteOff>(), ended = 0, start: Micros? = none
  for entry in @entries {
    match entry {
      :written_off(gap) => found.push(WriteOff { gap, start, end: none })
      :placed(transition) => {
        for i in ended..found.size { found[i].end = transition.time }
        ended = found.size
        start = transition.time
      }
      :refused(_, _) | :shared(_) => {}
    }
  }

  found
}
