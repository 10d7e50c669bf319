// Takes one vCPU's transitions in any order and any number of times, and enters each in the
// account once, in its turn.
import ./account { Account }
import ./timeline { WindowLength }
import ./transition { Number, Transition }

// What happened to a transition when it arrived.
pub type Receipt =
  | entered   // It was next in order. The account has it, perhaps as a contradiction.
  | held      // One before it is missing.
  | repeated  // It had been recorded before.
  | conflict  // A different transition has its number.

pub type Ledger {
  pub readonly account: Account,
  pub readonly held: Map<Int, Transition> = Map(),
  pub readonly conflicts: Set<Transition> = Set(),
}
  // A transition is only held while one before it is missing.
  claim every number, transition in @held {
    transition.number == number and number > @account.entries.size + 1
  }

  // A conflict's number belongs to a different transition.
  claim every rival in @conflicts {
    if rival.number <= @account.entries.size {
      @account.entries[rival.number - 1].transition != rival
    } else {
      @held.get(rival.number) is some(first) and first != rival
    }
  }

  // The account depends only on the transitions in it, and not on when they arrived.
  claim account.replayed(@account.timeline.window_length, @account.entries) == @account

pub fn Ledger.new(window_length: WindowLength) -> Ledger {
  claim result.account.entries.is_empty() and result.held.is_empty() and result.conflicts.is_empty()
  claim result.account.timeline.window_length == window_length

  Ledger { account: Account.new(window_length) }
}

// True if the transition is in the account or is held.
pub spec fn Ledger.stands(self, transition: Transition) -> Bool {
  @account.entries.get(transition.number - 1)?.transition == transition
    or @held.get(transition.number) == transition
}

pub spec fn Ledger.has(self, transition: Transition) -> Bool {
  @stands(transition) or @conflicts.has(transition)
}

pub spec fn Ledger.is_placed(self, transition: Transition) -> Bool {
  @account.entries.get(transition.number - 1) is some(entry)
    and entry.transition == transition
    and entry.contradiction is none
}

pub spec fn Ledger.is_unplaced(self, transition: Transition) -> Bool {
  @has(transition) and not @is_placed(transition)
}

pub spec fn Ledger.placed_count(self) -> Int {
  @account.entries.count(entry => entry.contradiction is none)
}

pub spec fn Ledger.unplaced_count(self) -> Int {
  @account.entries.count(entry => entry.contradiction is not none) + @held.size + @conflicts.size
}

pub proof fn none_unplaced(one: Ledger) {
  claim (one.unplaced_count() == 0)
    == every transition: Transition { not one.is_unplaced(transition) }

  prove every entry in one.account.entries {
    entry.contradiction is none or one.is_unplaced(entry.transition)
  }

  prove every _, transition in one.held { one.is_unplaced(transition) }
  prove every transition in one.conflicts { one.is_unplaced(transition) }
}

// Returns the transition that was the first to arrive with this number.
pub fn Ledger.numbered(self, number: Number) -> Transition? {
  claim every first: Transition {
    (result == first) == (first.number == number and @stands(first))
  }

  if number < @account.next_number() {
    @account.entries[number - 1].transition
  } else {
    @held.get(number)
  }
}

// What happens to a transition that arrives now.
pub spec fn Ledger.receipt_for(self, arrival: Transition) -> Receipt {
  if @has(arrival) { return :repeated }
  if arrival.number <= @account.entries.size or @held.has(arrival.number) { return :conflict }
  if arrival.number == @account.entries.size + 1 { :entered } else { :held }
}

pub fn Ledger.record(edit self, arrival: Transition) -> Receipt {
  claim result == (old self).receipt_for(arrival)

  // Nothing is dropped, now or by a later call, and nothing is made up.
  claim every other: Transition { @has(other) == (other == arrival or (old self).has(other)) }

  // Recording a transition again changes nothing.
  claim (result == :repeated) == (old self).has(arrival)
  claim if (old self).has(arrival) { identical(self, old self) }

  // Nothing is counted until the next transition in order arrives.
  claim if arrival.number != (old @account).entries.size + 1 { identical(@account, old @account) }

  // What was entered stays as it was, and the first to arrive with a number keeps it.
  claim (old @account.entries).is_prefix_of(@account.entries)
  claim every first: Transition {
    if (old self).stands(first) { @stands(first) }
  }

  // A transition is only set aside as a conflict if its number was taken.
  claim every other in @conflicts {
    (old @conflicts).has(other)
      or (other == arrival
        and (arrival.number <= (old @account).entries.size or (old @held).has(arrival.number)))
  }

  claim @account.timeline.window_length == old @account.timeline.window_length

  if @conflicts.has(arrival) { return :repeated }
  if @numbered(arrival.number) is some(first) {
    if first == arrival { return :repeated }
    @conflicts.add(arrival)
    return :conflict
  }

  if arrival.number > @account.next_number() {
    @held[arrival.number] = arrival
    return :held
  }

  @account.enter(arrival)
  while @held.swap_remove(@account.next_number()) is some(waiting) {
    invariant every number, transition in @held {
      transition.number == number and number > @account.entries.size
    }

    invariant every other: Transition { @has(other) == (other == arrival or (old self).has(other)) }

    invariant (old @account.entries).is_prefix_of(@account.entries)
    invariant every first: Transition {
      if (old self).stands(first) { @stands(first) }
    }

    @account.enter(waiting)
  }

  :entered
}

pub spec fn Ledger.has_distinct_numbers(self) -> Bool {
  every one: Transition {
    every other: Transition {
      if @has(one) and @has(other) and one.number == other.number { one == other }
    }
  }
}

// Two ledgers that were given the same transitions are equal, whatever the order and however often
// each arrived.
pub proof fn order_makes_no_difference(a: Ledger, b: Ledger) {
  require a.account.timeline.window_length == b.account.timeline.window_length
  require every transition: Transition { a.has(transition) == b.has(transition) }
  claim a == b

  is_contained(a, b)
  is_contained(b, a)
  account.same_transitions_replay_alike(
    a.account.timeline.window_length, a.account.entries, b.account.entries,
  )
}

// If `b` has all that `a` has, it has entered at least as much, and has whatever `a` holds.
proof fn is_contained(a: Ledger, b: Ledger) {
  require every transition: Transition {
    if a.has(transition) { b.has(transition) }
  }

  require b.has_distinct_numbers()
  claim b.conflicts.is_empty()
  claim a.account.entries.size <= b.account.entries.size
  claim every i, entry in a.account.entries { b.account.entries[i].transition == entry.transition }
  claim every number, transition in a.held {
    number <= b.account.entries.size or b.held.get(number) == transition
  }

  // A conflict would share its number with the transition that stands.
  prove every rival in b.conflicts { false } by { prove b.has(rival) }

  // Otherwise `b` would have the transition that's next in order, and not have entered it.
  if b.account.entries.size < a.account.entries.size {
    prove b.has(a.account.entries[b.account.entries.size].transition)
  }
}
