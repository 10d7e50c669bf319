// The ledgers of all the vCPUs.
import ./account { Interval }
import ./census { Census }
import ./gaps { Gap }
import ./ledger { Ledger, Receipt }
import ./timeline { WindowLength }
import ./traces { Traces }
import ./transition { Transition, VcpuId }

pub type Books {
  pub readonly window_length: WindowLength,
  pub readonly census: Census,
  pub readonly ledgers: Map<VcpuId, Ledger> = Map(),
  pub readonly repeats: Int = 0,
}
  claim every _, one in @ledgers { one.account.timeline.window_length == @window_length }
  claim every vcpu, one in @ledgers {
    every number: Int {
      one.shared_numbers.has(number) == @census.shares(vcpu, number)
    }
  }
  claim every vcpu, one in @ledgers { one.lost == @census.gaps(vcpu) }
  claim every method {
    @window_length == old @window_length and identical(@census, old @census)
  }

  // A vCPU has no ledger until one of its transitions has arrived.
  claim every _, one in @ledgers {
    any transition: Transition { one.has(transition) }
  }

pub fn Books.new(window_length: WindowLength, take census: Census) -> Books {
  claim result.ledgers.is_empty() and result.repeats == 0 and result.window_length == window_length
  claim identical(result.census, old census)

  Books { window_length, census }
}

// The vCPU's ledger, which is empty if none of its transitions has arrived.
pub spec fn Books.ledger_of(self, vcpu: VcpuId) -> Ledger {
  @ledgers.get(vcpu)
    else Ledger.new(@window_length, @census.shared_numbers(vcpu), @census.gaps(vcpu))
}

pub spec fn Books.has(self, vcpu: VcpuId, transition: Transition) -> Bool {
  @ledgers.get(vcpu) is some(own) and own.has(transition)
}

pub spec fn Books.is_unplaced(self, vcpu: VcpuId, transition: Transition) -> Bool {
  @ledgers.get(vcpu) is some(own) and own.is_unplaced(transition)
}

pub spec fn Books.waits(self, vcpu: VcpuId) -> [Interval] {
  if @ledgers.get(vcpu) is some(own) { account.waits(own.account.entries) } else { [] }
}

pub spec fn Books.gaps_written_off(self, vcpu: VcpuId) -> [Gap] {
  if @ledgers.get(vcpu) is some(own) {
    own.account.entries.filter_map(entry => entry.gap())
  } else {
    []
  }
}

pub spec fn Books.arrived_count(self) -> Int {
  @ledgers.values().sum(one => one.placed_count() + one.unplaced_count())
}

// True if they have this transition and all that `before` had, and nothing else.
pub spec fn Books.has_gained(self, before: Books, vcpu: VcpuId, arrival: Transition) -> Bool {
  every owner: VcpuId {
    every transition: Transition {
      @has(owner, transition)
        == (before.has(owner, transition) or (owner == vcpu and transition == arrival))
    }
  }
}

pub fn Books.record(edit self, vcpu: VcpuId, transition: Transition) -> Receipt {
  // The transition reaches its own vCPU's ledger, and no other.
  claim @ledgers.get(vcpu) is some(own) and own.has(transition)
  claim every other: VcpuId {
    other == vcpu or identical(@ledgers.get(other), (old @ledgers).get(other))
  }

  // A repeat leaves that ledger as it was too.
  claim if (old @ledgers).get(vcpu) is some(before) and before.has(transition) {
    identical(@ledgers[vcpu], before)
  }

  // The ledger keeps what it had, and counts nothing until the next transition in order arrives.
  claim @has_gained(old self, vcpu, transition)
  claim (old self).ledger_of(vcpu).account.entries.is_prefix_of(@ledgers[vcpu].account.entries)
  claim result == (old self).ledger_of(vcpu).receipt_for(transition)
  claim if result != :entered {
    identical(@ledgers[vcpu].account, (old self).ledger_of(vcpu).account)
  }

  // No time that was counted is taken back.
  claim @ledgers[vcpu].account.timeline.totals.covers(
    (old self).ledger_of(vcpu).account.timeline.totals
  )

  claim @repeats == old @repeats + (if result == :repeated { 1 } else { 0 })
  claim @arrived_count() == (old self).arrived_count() + (if result == :repeated { 0 } else { 1 })

  edit own = @ledgers.get_or_insert_by(
    vcpu,
    () => Ledger.new(@window_length, @census.shared_numbers(vcpu), @census.gaps(vcpu)),
  )
  receipt = own.record(transition)
  if receipt == :repeated { @repeats += 1 }
  receipt
}

// Books that were given the same transitions have equal ledgers, whatever the order and however
// often each arrived.
pub proof fn order_makes_no_difference(a: Books, b: Books) {
  require a.window_length == b.window_length
  require every vcpu: VcpuId {
    every number: Int {
      a.census.shares(vcpu, number) == b.census.shares(vcpu, number)
    }
  }

  require every vcpu: VcpuId {
    every number: Int { a.census.loses(vcpu, number) == b.census.loses(vcpu, number) }
  }

  require every vcpu: VcpuId {
    every transition: Transition { a.has(vcpu, transition) == b.has(vcpu, transition) }
  }

  claim a.ledgers == b.ledgers

  prove every vcpu, one in b.ledgers { a.ledgers.has(vcpu) } by {
    prove every transition: Transition {
      if one.has(transition) { b.has(vcpu, transition) }
    }
  }

  prove every vcpu, one in a.ledgers { b.ledgers.get(vcpu) == one } by {
    prove every transition: Transition { one.has(transition) == b.has(vcpu, transition) }
    prove b.ledgers.has(vcpu)
    prove every number: Int { one.lost.covers(number) == a.census.loses(vcpu, number) }
    prove every number: Int {
      b.ledgers[vcpu].lost.covers(number) == b.census.loses(vcpu, number)
    }

    gaps.same_numbers_make_same_runs(one.lost, b.ledgers[vcpu].lost)
    ledger.order_makes_no_difference(one, b.ledgers[vcpu])
  }
}

// Intervals lie between placed transitions, so none begins or ends at one whose number is shared.
pub proof fn no_sharer_is_placed(
  books: Books,
  traces: Traces,
  vcpu: VcpuId,
  one: Transition,
  other: Transition,
) {
  require books.census.is_of(traces)
  require traces.by_vcpu.get(vcpu) is some(recorded) and recorded.has(one) and recorded.has(other)
  require one.number == other.number and one != other
  claim if books.ledgers.get(vcpu) is some(own) { not own.is_placed(one) }
}

// What's written off is a whole run of lost numbers, and nothing is without the option.
pub proof fn only_gaps_are_written_off(books: Books, traces: Traces, vcpu: VcpuId, gap: Gap) {
  require books.census.is_of(traces)
  require books.ledgers.get(vcpu) is some(own) and own.account.entries.has(:written_off(gap))
  claim books.census.writes_off
  claim every number in gap.first..=gap.last { census.is_lost_in(traces, vcpu, number) }
  claim not census.is_lost_in(traces, vcpu, gap.first - 1)
  claim gap.last < Int.max_value() and not census.is_lost_in(traces, vcpu, gap.last + 1)

  lost = books.ledgers[vcpu].lost
  prove lost.runs.has(gap)
  prove lost.covers(gap.first) and lost.covers(gap.last)
  prove not lost.covers(gap.first - 1) and not lost.covers(gap.last + 1)
}

// True if they're the books of these traces, and all of this vCPU's transitions have arrived.
spec fn Books.is_complete(self, traces: Traces, vcpu: VcpuId) -> Bool {
  @census.is_of(traces)
    and @ledgers.has(vcpu)
    and traces.by_vcpu.get(vcpu) is some(recorded)
    and every transition: Transition { @has(vcpu, transition) == recorded.has(transition) }
}

// In the end nothing is held, and each lost number is in exactly one gap.
pub proof fn every_gap_is_written_off(books: Books, traces: Traces, vcpu: VcpuId) {
  require books.census.writes_off and books.is_complete(traces, vcpu)
  claim books.ledgers[vcpu].held.is_empty()
  claim every number: Int {
    books.ledgers[vcpu].account.entries.count(
      entry => entry is :written_off(_) and entry.covers(number)
    ) == if census.is_lost_in(traces, vcpu, number) { 1 } else { 0 }
  }

  ledger.no_gap_is_left(books.ledgers[vcpu], traces.by_vcpu[vcpu])
}

// If `whole` placed every line that `traces` still has of this vCPU, they're all placed again, and
// every interval that's counted was counted in `whole`.
pub proof fn losing_lines_makes_up_no_time(
  books: Books,
  traces: Traces,
  vcpu: VcpuId,
  whole: Ledger,
) {
  require books.census.writes_off and books.is_complete(traces, vcpu)
  require every transition in traces.by_vcpu[vcpu] { whole.is_placed(transition) }
  claim every transition in traces.by_vcpu[vcpu] { books.ledgers[vcpu].is_placed(transition) }
  claim every first: Transition {
    every second: Transition {
      if books.ledgers[vcpu].account.counts(first, second) { whole.account.counts(first, second) }
    }
  }

  part = books.ledgers[vcpu]
  every_gap_is_written_off(books, traces, vcpu)
  prove every transition: Transition { part.has(transition) == books.has(vcpu, transition) }
  prove every entry in part.account.entries {
    if entry.transition() is some(transition) {
      part.has(transition) and whole.is_placed(transition)
    }
  }

  account.a_part_fits(part.account, whole.account)
  prove every number: Int { not books.census.shares(vcpu, number) }
  prove part.sharers.is_empty()
}

pub spec fn Books.are_all_placed(self) -> Bool {
  every _, one in @ledgers {
    every transition: Transition { not one.is_unplaced(transition) }
  }
}

pub fn Books.holds_any(self) -> Bool { @ledgers.any((_, one) => not one.held.is_empty()) }

pub fn Books.placed_count(self) -> Int {
  claim result == @ledgers.values().sum(one => one.placed_count())

  var count = 0
  for _, one in @ledgers {
    count += one.account.entries.count(entry => entry is :placed(_))
  }

  count
}

pub fn Books.unplaced_count(self) -> Int {
  claim result == @ledgers.values().sum(one => one.unplaced_count())
  claim (result == 0) == @are_all_placed()

  prove every _, one in @ledgers {
    (one.unplaced_count() == 0) == every transition: Transition { not one.is_unplaced(transition) }
  } by {
    ledger.none_unplaced(one)
  }

  var count = 0
  for _, one in @ledgers {
    contradictions = one.account.entries.count(entry => entry is :refused(_, _))
    count += contradictions + one.held.size + one.sharers.size
  }

  count
}

pub fn Books.gap_count(self) -> Int {
  claim result == @ledgers.values().sum(one => one.gap_count())

  var count = 0
  for _, one in @ledgers {
    count += one.account.entries.count(entry => entry is :written_off(_))
  }

  count
}

// Counts the different transitions that were read, and haven't arrived at all.
pub fn Books.to_arrive_count(self) -> Int {
  claim result == @census.size - @arrived_count()
  claim @placed_count() + @unplaced_count() + result == @census.size

  @census.size - @placed_count() - @unplaced_count()
}
