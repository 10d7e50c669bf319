// The terms that an account's claims use, by subject and in the order of those claims. Nothing here
// runs.
part of account

// --- Entries and their numbers

pub spec fn Entry.first_number(self) -> Int {
  if self is :written_off(gap) { gap.first } else { @last_number() }
}

pub spec fn Entry.covers(self, number: Int) -> Bool { @first_number() <= number <= @last_number() }

// True if they're the same, but for whether a transition was placed or refused.
pub spec fn Entry.is_like(self, other: Entry) -> Bool {
  if @transition() is some(transition) { other.transition() == transition } else { other == self }
}

pub spec fn Entry.gap(self) -> Gap? {
  if self is :written_off(gap) { gap } else { none }
}

pub spec fn last_number_in(entries: [Entry]) -> Int {
  if entries.last() is some(last) { last.last_number() } else { 0 }
}

// --- Placed transitions and their times

// The time of the first placed transition.
spec fn first_time(entries: [Entry]) -> Micros? {
  last = try entries.last()
  if first_time(entries[..entries.size - 1]) is some(time) { return time }
  if last is :placed(transition) { transition.time } else { none }
}

// The time of the last placed transition.
spec fn last_time(entries: [Entry]) -> Micros? {
  claim (result is none) == (first_time(entries) is none)

  last = try entries.last()
  if last is :placed(transition) { transition.time } else { last_time(entries[..entries.size - 1]) }
}

// True if no placed transition is later than `time`.
spec fn is_counted_by(time: Int, entries: [Entry]) -> Bool {
  every entry in entries {
    if entry is :placed(transition) { transition.time <= time }
  }
}

spec fn fits(transition: Transition, earlier: [Entry]) -> Bool {
  transition.from != transition.to
    and transition.time >= (last_time(earlier) else 0)
    and if earlier.last() is some(:placed(last)) { last.to == transition.from }
}

// --- Time that's counted, and time that isn't

pub spec fn Interval.length(self) -> Int { @end - @start }

// The interval between the last two entries, if both are placed and it was spent in `state`.
spec fn last_interval(state: State, entries: [Entry]) -> Interval? {
  if entries.size >= 2
      and entries[entries.size - 2] is :placed(first)
      and entries[entries.size - 1] is :placed(second)
      and first.to == state
      and second.from == state {
    Interval { start: first.time, end: second.time }
  } else {
    none
  }
}

spec fn time_in(state: State, entries: [Entry]) -> Int {
  if entries.size < 2 { return 0 }
  earlier = time_in(state, entries[..entries.size - 1])
  last = last_interval(state, entries) else return earlier
  earlier + last.end - last.start
}

// The intervals that were spent runnable, apart from those of no length.
pub spec fn waits(entries: [Entry]) -> [Interval] {
  if entries.size < 2 { return [] }
  earlier = waits(entries[..entries.size - 1])
  last = last_interval(:runnable, entries) else return earlier
  if last.start < last.end { earlier + [last] } else { earlier }
}

spec fn is_counting(entries: [Entry]) -> Bool { entries.last() is some(:placed(_)) }

// Adds up the time from each placed transition to the next, wherever other entries part them.
spec fn time_across_breaks(entries: [Entry]) -> Int {
  last = entries.last() else return 0
  earlier = entries[..entries.size - 1]
  if last is :placed(transition)
      and not is_counting(earlier)
      and last_time(earlier) is some(start) {
    time_across_breaks(earlier) + transition.time - start
  } else {
    time_across_breaks(earlier)
  }
}

// --- Windows

// Counting begins at a placed transition that doesn't follow another.
spec fn begins_at(time: Int, entries: [Entry]) -> Bool {
  any i, entry in entries {
    entry is :placed(transition)
      and transition.time == time
      and (i == 0 or entries[i - 1] is not :placed(_))
  }
}

// It breaks off at a placed transition that's followed by a contradiction, a shared number or a
// gap.
spec fn breaks_off_at(time: Int, entries: [Entry]) -> Bool {
  any i in 1..entries.size {
    entries[i] is not :placed(_)
      and entries[i - 1] is :placed(transition)
      and transition.time == time
  }
}

spec fn shows_its_time(window: Window, entries: [Entry]) -> Bool {
  window.totals.steal == time_between(window.start, window.end, :runnable, entries)
    and window.totals.running == time_between(window.start, window.end, :running, entries)
    and window.totals.halted == time_between(window.start, window.end, :halted, entries)
}

// Adds up the part of each interval that lies between `start` and `end`.
spec fn time_between(start: Int, end: Int, state: State, entries: [Entry]) -> Int {
  if entries.size < 2 { return 0 }
  earlier = time_between(start, end, state, entries[..entries.size - 1])
  last = last_interval(state, entries) else return earlier
  earlier + max(min(last.end, end) - max(last.start, start), 0)
}
