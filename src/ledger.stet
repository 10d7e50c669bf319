// Takes one vCPU's transitions in any order and any number of times, and enters each in the
// account once, in its turn, unless its number is shared. Any gaps that it's given are written off
// in their turn.
import ./account { Account, Entry }
import ./gaps { Gaps }
import ./timeline { WindowLength }
import ./transition { Number, Transition }

// What happened to a transition when it arrived.
pub type Receipt =
  | entered   // It was next in order. The account has it, perhaps as a contradiction.
  | held      // One before it is missing.
  | repeated  // It had been recorded before.
  | shared    // Its number is shared, so it's neither entered nor held.

pub type Ledger {
  pub readonly account: Account,
  pub readonly shared_numbers: Set<Int>,
  pub readonly lost: Gaps,
  pub readonly held: Map<Int, Transition> = Map(),
  pub readonly sharers: Set<Transition> = Set(),  // The transitions with a shared number.
}
  // A transition is only held while one before it is missing, and nothing waits for a number
  // that's shared or lost.
  claim every number, transition in @held {
    transition.number == number and number > @account.last_number + 1
  }
  claim if @account.next_number() is some(next) { is_awaited(next, @shared_numbers, @lost) }

  // A transition with a shared number is never entered or held, and no other is a sharer. Only
  // whole gaps are written off.
  claim every entry in @account.entries { is_right_kind(entry, @shared_numbers, @lost) }
  claim every number, _ in @held { is_awaited(number, @shared_numbers, @lost) }
  claim every sharer in @sharers {
    @shared_numbers.has(sharer.number) and not @lost.covers(sharer.number)
  }

  // The account depends only on the transitions in it, and not on when they arrived.
  claim account.replayed(@account.timeline.window_length, @account.entries) == @account

spec fn is_awaited(number: Int, shared_numbers: Set<Int>, lost: Gaps) -> Bool {
  not shared_numbers.has(number) and not lost.covers(number)
}

spec fn is_right_kind(entry: Entry, shared_numbers: Set<Int>, lost: Gaps) -> Bool {
  match entry {
    :placed(transition) | :refused(transition, _) =>
      is_awaited(transition.number, shared_numbers, lost)
    :shared(number) => shared_numbers.has(number) and not lost.covers(number)
    :written_off(gap) => lost.runs.has(gap)
  }
}

pub fn Ledger.new(
  window_length: WindowLength,
  take shared_numbers: Set<Int>,
  take lost: Gaps = Gaps.new(),
) -> Ledger {
  claim every entry in result.account.entries { entry.transition() is none }
  claim result.held.is_empty() and result.sharers.is_empty()
  claim result.placed_count() == 0 and result.unplaced_count() == 0
  claim result.account.timeline.window_length == window_length
  claim identical(result.shared_numbers, old shared_numbers) and result.lost == old lost

  var account = Account.new(window_length)
  pass_unawaited(edit account, shared_numbers, lost)
  Ledger { account, shared_numbers, lost }
}

// Gives gaps and shared numbers their turns, until it's the turn of a number that's waited for.
fn pass_unawaited(edit account: Account, shared_numbers: Set<Int>, lost: Gaps) {
  while account.next_number() is some(next) {
    decreases Int.max_value() - account.last_number

    if lost.around(next) is some(gap) {
      account.write_off(gap)
    } else if shared_numbers.has(next) {
      account.pass_shared(next)
    } else {
      break
    }
  }
}

pub spec fn Ledger.is_entered_or_held(self, transition: Transition) -> Bool {
  @held.get(transition.number) == transition
    or any entry in @account.entries { entry.transition() == transition }
}

pub spec fn Ledger.has(self, transition: Transition) -> Bool {
  @is_entered_or_held(transition) or @sharers.has(transition)
}

pub spec fn Ledger.is_placed(self, transition: Transition) -> Bool {
  @account.entries.has(:placed(transition))
}

pub spec fn Ledger.is_unplaced(self, transition: Transition) -> Bool {
  @has(transition) and not @is_placed(transition)
}

pub spec fn Ledger.placed_count(self) -> Int {
  @account.entries.count(entry => entry is :placed(_))
}

pub spec fn Ledger.unplaced_count(self) -> Int {
  @account.entries.count(entry => entry is :refused(_, _)) + @held.size + @sharers.size
}

pub spec fn Ledger.gap_count(self) -> Int {
  @account.entries.count(entry => entry is :written_off(_))
}

pub proof fn none_unplaced(one: Ledger) {
  claim (one.unplaced_count() == 0)
    == every transition: Transition { not one.is_unplaced(transition) }

  prove every entry in one.account.entries {
    if entry is :refused(transition, _) { one.is_unplaced(transition) }
  }

  prove every _, transition in one.held { one.is_unplaced(transition) }
  prove every transition in one.sharers { one.is_unplaced(transition) }
}

// Returns the transition that's entered or held with this number.
fn Ledger.numbered(self, number: Number) -> Transition? {
  claim every first: Transition {
    (result == first) == (first.number == number and @is_entered_or_held(first))
  }

  if number <= @account.last_number {
    @account.entry_for(number).transition()
  } else {
    @held.get(number)
  }
}

// What happens to a transition that arrives now.
pub spec fn Ledger.receipt_for(self, arrival: Transition) -> Receipt {
  if @has(arrival) { return :repeated }
  if @shared_numbers.has(arrival.number) { return :shared }
  if arrival.number == @account.last_number + 1 { :entered } else { :held }
}

// Panics if two different transitions arrive with a number that it wasn't told is shared, or if one
// arrives with a number that it was told is lost.
pub fn Ledger.record(edit self, arrival: Transition) -> Receipt {
  claim result == (old self).receipt_for(arrival)

  // Nothing is dropped, now or by a later call, and nothing is made up.
  claim every other: Transition { @has(other) == (other == arrival or (old self).has(other)) }

  // Recording a transition again changes nothing.
  claim if (old self).has(arrival) { identical(self, old self) }

  // Otherwise it adds one to the count of those that are placed, or of those that aren't.
  claim @placed_count() + @unplaced_count()
    == (old self).placed_count()
      + (old self).unplaced_count()
      + (if result == :repeated { 0 } else { 1 })

  // Nothing is counted until the next transition in order arrives.
  claim if arrival.number != old @account.last_number + 1 { identical(@account, old @account) }

  // What was entered stays as it was, and what was entered or held still is one or the other.
  claim (old @account.entries).is_prefix_of(@account.entries)
  claim @account.timeline.totals.covers(old @account.timeline.totals)
  claim every first: Transition {
    if (old self).is_entered_or_held(first) { @is_entered_or_held(first) }
  }

  claim @account.timeline.window_length == old @account.timeline.window_length
  claim identical(@shared_numbers, old @shared_numbers) and @lost == old @lost

  if @lost.around(arrival.number) is not none { panic("no transition has a lost number") }

  if @shared_numbers.has(arrival.number) {
    return if @sharers.add(arrival) { :shared } else { :repeated }
  }

  if @numbered(arrival.number) is some(first) {
    if first != arrival { panic("the census finds every shared number") }
    return :repeated
  }

  if arrival.number != @account.next_number() {
    @held[arrival.number] = arrival
    return :held
  }

  @account.enter(arrival)
  loop {
    invariant every number, transition in @held {
      transition.number == number
        and number > @account.last_number
        and is_awaited(number, @shared_numbers, @lost)
    }

    invariant every other: Transition { @has(other) == (other == arrival or (old self).has(other)) }

    invariant @placed_count() + @unplaced_count()
      == (old self).placed_count() + (old self).unplaced_count() + 1
    invariant (old @account.entries).is_prefix_of(@account.entries)
    invariant @account.timeline.totals.covers(old @account.timeline.totals)
    invariant every first: Transition {
      if (old self).is_entered_or_held(first) { @is_entered_or_held(first) }
    }

    pass_unawaited(edit @account, @shared_numbers, @lost)
    next = @account.next_number() else break
    @account.enter(@held.swap_remove(next) else break)
  }

  :entered
}

// Once the whole trace has arrived, every number up to its highest has had its turn.
pub proof fn no_gap_is_left(one: Ledger, trace: [Transition]) {
  require every number: Int { one.lost.covers(number) == gaps.is_lost(number, trace) }
  require every transition: Transition { one.has(transition) == trace.has(transition) }
  claim one.held.is_empty()
  claim every number: Int {
    one.account.entries.count(entry => entry is :written_off(_) and entry.covers(number))
      == if gaps.is_lost(number, trace) { 1 } else { 0 }
  }

  prove every transition in trace { transition.number != one.account.last_number + 1 } by {
    prove one.has(transition)
  }

  prove every transition in trace { transition.number <= one.account.last_number } by {
    if one.account.next_number() is some(next) { prove not gaps.is_lost(next, trace) }
  }

  prove every _, transition in one.held { one.has(transition) }
  prove every number: Int {
    one.account.entries.count(entry => entry is :written_off(_) and entry.covers(number))
      == if gaps.is_lost(number, trace) { 1 } else { 0 }
  } by {
    is_written_off_once(one, number, one.account.entries.size)
  }
}

proof fn is_written_off_once(one: Ledger, number: Int, size: Int) {
  require 0 <= size <= one.account.entries.size
  claim one.account.entries[..size].count(
    entry => entry is :written_off(_) and entry.covers(number)
  )
    == if one.lost.covers(number)
        and number <= account.last_number_in(one.account.entries[..size]) {
          1
        } else {
          0
        }

  if size > 0 {
    is_written_off_once(one, number, size - 1)
    prove is_right_kind(one.account.entries[size - 1], one.shared_numbers, one.lost)
  }
}

// Two ledgers that were given the same transitions are equal, whatever the order and however often
// each arrived.
pub proof fn order_makes_no_difference(a: Ledger, b: Ledger) {
  require a.account.timeline.window_length == b.account.timeline.window_length
  require a.shared_numbers == b.shared_numbers and a.lost == b.lost
  require every transition: Transition { a.has(transition) == b.has(transition) }
  claim a == b

  is_contained(a, b)
  is_contained(b, a)
  account.same_transitions_replay_alike(
    a.account.timeline.window_length, a.account.entries, b.account.entries,
  )
}

// If `b` has all that `a` has, it has entered at least as much, and has whatever `a` holds.
proof fn is_contained(a: Ledger, b: Ledger) {
  require every transition: Transition {
    if a.has(transition) { b.has(transition) }
  }

  require a.shared_numbers == b.shared_numbers and a.lost == b.lost
  claim every sharer in a.sharers { b.sharers.has(sharer) }
  claim a.account.entries.size <= b.account.entries.size
  claim every i, entry in a.account.entries { b.account.entries[i].is_like(entry) }

  claim every number, transition in a.held {
    number <= b.account.last_number or b.held.get(number) == transition
  }

  prove every i, entry in a.account.entries {
    i < b.account.entries.size and b.account.entries[i].is_like(entry)
  } by {
    has_like_entry(a, b, i)
  }

  if not a.account.entries.is_empty() { has_like_entry(a, b, a.account.entries.size - 1) }
}

// The entries before this one are alike, so in both ledgers it's the turn of the same number.
proof fn has_like_entry(a: Ledger, b: Ledger, at: Int) {
  require every transition: Transition {
    if a.has(transition) { b.has(transition) }
  }

  require a.shared_numbers == b.shared_numbers and a.lost == b.lost
  require 0 <= at < a.account.entries.size
  claim at < b.account.entries.size and b.account.entries[at].is_like(a.account.entries[at])

  if at > 0 { has_like_entry(a, b, at - 1) }
  entry = a.account.entries[at]
  prove account.last_number_in(b.account.entries[..at]) + 1 == entry.first_number()
  if entry.transition() is some(transition) {
    prove a.has(transition)
    prove b.is_entered_or_held(transition)
  }

  prove at < b.account.entries.size
  prove b.account.entries[at].first_number() == entry.first_number()
}
