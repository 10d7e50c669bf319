// Lemmas about accounts. Nothing here runs.
part of account

// No time has been counted after `now`, so a window gains nothing by reaching past it.
proof fn nothing_later(start: Int, end: Int, now: Int, entries: [Entry]) {
  require is_counted_by(now, entries)
  claim every state: State {
    time_between(start, end, state, entries)
      == if start < now { time_between(start, min(end, now), state, entries) } else { 0 }
  }
}

proof fn first_time_is_found(entries: [Entry]) {
  claim every i, entry in entries {
    if entry is :placed(first) and every j in 0..i { entries[j] is not :placed(_) } {
      first_time(entries) == first.time
    }
  }

  claim (first_time(entries) is none) == every entry in entries { entry is not :placed(_) }

  if not entries.is_empty() { first_time_is_found(entries[..entries.size - 1]) }
}

// Only proofs call this, since a claim can't call a method that edits its receiver.
fn Account.after(self, step: Entry) -> Account? {
  var next = copy self
  match step {
    :placed(transition) | :refused(transition, _) if transition.number == @next_number() =>
      next.enter(transition)
    :shared(number) if number == @next_number() => next.pass_shared(number)
    :written_off(gap) if gap.first == @next_number() => next.write_off(gap)
    else => return none
  }

  next
}

// The account that's made by entering these entries' transitions in order, and passing over the
// rest.
pub spec fn replayed(window_length: WindowLength, entries: [Entry]) -> Account? {
  last = entries.last() else return Account.new(window_length)
  (try replayed(window_length, entries[..entries.size - 1])).after(last)
}

pub proof fn same_transitions_replay_alike(window_length: WindowLength, a: [Entry], b: [Entry]) {
  require a.size == b.size and every i, entry in a { entry.is_like(b[i]) }
  claim replayed(window_length, a) == replayed(window_length, b)
}

// Time is counted from `first` to `second`, in the state that `first` went to.
pub spec fn Account.counts(self, first: Transition, second: Transition) -> Bool {
  any i in 1..@entries.size {
    @entries[i - 1] == :placed(first) and @entries[i] == :placed(second)
  }
}

// An account of some of another's placed transitions refuses none, and counts nothing new.
pub proof fn a_part_fits(part: Account, whole: Account) {
  require every entry in part.entries {
    if entry.transition() is some(transition) { whole.entries.has(:placed(transition)) }
  }

  claim every entry in part.entries { entry is not :refused(_, _) }
  claim every first: Transition {
    every second: Transition {
      if part.counts(first, second) { whole.counts(first, second) }
    }
  }

  prove every i, entry in part.entries { entry is not :refused(_, _) } by {
    if entry.transition() is some(transition) {
      earlier = part.entries[..i]
      last_time_is_placed(earlier)
      prove every other in earlier {
        if other is :placed(first) { first.time <= transition.time }
      } by {
        if other is :placed(first) { placed_in_order(whole, first, transition) }
      }

      if earlier.last() is some(:placed(last)) { placed_in_order(whole, last, transition) }
    }
  }

  prove every i in 1..part.entries.size {
    if part.entries[i - 1] is :placed(first) and part.entries[i] is :placed(second) {
      whole.counts(first, second)
    }
  } by {
    if part.entries[i - 1] is :placed(first) and part.entries[i] is :placed(second) {
      placed_in_order(whole, first, second)
    }
  }
}

proof fn last_time_is_placed(entries: [Entry]) {
  claim if last_time(entries) is some(time) {
    any entry in entries { entry is :placed(transition) and transition.time == time }
  }
}

proof fn placed_in_order(one: Account, first: Transition, second: Transition) {
  require one.entries.has(:placed(first)) and one.entries.has(:placed(second))
  require first.number < second.number
  claim first.time <= second.time
  claim if first.number + 1 == second.number {
    first.to == second.from and one.counts(first, second)
  }
}
