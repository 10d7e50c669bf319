// Picks what goes in the report's lists: steal intervals, gaps and unplaced transitions.
import ./account { Contradiction, Interval, WriteOff }
import ./books { Books }
import ./formatting { seconds }
import ./ledger { Ledger }
import ./transition { Transition, VcpuId }

// Something from one vCPU's ledger.
pub data Listed<T> { vcpu: read VcpuId, item: T }

pub data Unplaced { transition: Transition, why: Text }

// True if each has a ledger, and none is there twice.
pub spec fn are_known(vcpus: [VcpuId], books: Books) -> Bool {
  vcpus.all_distinct(vcpu => vcpu) and every vcpu in vcpus { books.ledgers.has(vcpu) }
}

// Lists what `items_in` finds in each of these vCPUs' ledgers, in order.
fn gather<T: Copy + Equal>(
  books: Books,
  vcpus: [VcpuId],
  items_in: fn(Ledger) -> List<T>,
) -> List<Listed<T>> {
  proved require are_known(vcpus, books)
  claim every vcpu: VcpuId {
    result.filter(one => one.vcpu == vcpu).map(one => one.item)
      == if vcpus.has(vcpu) { items_in(books.ledgers[vcpu]) } else { [] }
  }

  claim result.size == vcpus.sum(vcpu => items_in(books.ledgers[vcpu]).size)

  var listed = List<Listed<T>>()
  for at, vcpu in vcpus {
    invariant every owner: VcpuId {
      listed.filter(one => one.vcpu == owner).map(one => one.item)
        == if vcpus[..at].has(owner) { items_in(books.ledgers[owner]) } else { [] }
    }

    items = items_in(books.ledgers[vcpu])
    more = items.map(item => Listed { vcpu, item })
    prove not vcpus[..at].has(vcpu)
    prove every owner: VcpuId {
      more.filter(one => one.vcpu == owner).map(one => one.item)
        == if owner == vcpu { items } else { [] }
    }

    listed.append(more)
  }

  listed
}

// Lists these vCPUs' steal intervals, in order of vCPU and then of time.
pub fn all_waits(books: Books, vcpus: [VcpuId]) -> List<Listed<Interval>> {
  proved require are_known(vcpus, books)
  claim every vcpu: VcpuId {
    result.filter(one => one.vcpu == vcpu).map(one => one.item)
      == if vcpus.has(vcpu) { books.waits(vcpu) } else { [] }
  }

  gather(books, vcpus, own => own.account.steal_intervals())
}

// Lists these vCPUs' gaps that have been written off, in order of vCPU and then of number.
pub fn all_gaps(books: Books, vcpus: [VcpuId]) -> List<Listed<WriteOff>> {
  proved require are_known(vcpus, books)
  claim every vcpu: VcpuId {
    result.filter(one => one.vcpu == vcpu).map(one => one.item.gap)
      == if vcpus.has(vcpu) { books.gaps_written_off(vcpu) } else { [] }
  }

  gather(books, vcpus, own => own.account.write_offs())
}

// Lists each of these vCPUs' transitions that isn't placed exactly once, and no other.
pub fn all_unplaced(books: Books, vcpus: [VcpuId]) -> List<Listed<Unplaced>> {
  proved require are_known(vcpus, books)
  claim every vcpu: VcpuId {
    every transition: Transition {
      result.count(one => one.vcpu == vcpu and one.item.transition == transition)
        == if vcpus.has(vcpu) and books.is_unplaced(vcpu, transition) { 1 } else { 0 }
    }
  }

  claim if is_permutation(vcpus, books.ledgers.keys()) {
    result.size == books.ledgers.values().sum(one => one.unplaced_count())
  }

  listed = gather(books, vcpus, unplaced)
  prove every vcpu in vcpus {
    unplaced(books.ledgers[vcpu]).size == books.ledgers[vcpu].unplaced_count()
  }

  prove listed.size == vcpus.sum(vcpu => books.ledgers.get(vcpu)?.unplaced_count() else 0)
  listed
}

// Returns the `count` longest, longest first.
pub fn longest(take waits: List<Listed<Interval>>, count: Size) -> List<Listed<Interval>> {
  claim result.size == min(count, (old waits).size)
  claim every i in 1..result.size { result[i - 1].item.length() >= result[i].item.length() }

  // None is made up or listed twice, and none that's left out is longer than one that's listed.
  claim every wait in result { result.count_of(wait) <= (old waits).count_of(wait) }
  claim every wait in old waits {
    result.has(wait) or every listed in result { wait.item.length() <= listed.item.length() }
  }

  // The sort is stable, so ties stay in order.
  waits.sort_by_int(wait => wait.item.start - wait.item.end)
  waits.truncate(count)
  waits
}

// Returns each transition that isn't placed, with the reason, in order of number.
fn unplaced(ledger: Ledger) -> List<Unplaced> {
  claim every transition: Transition {
    result.count(item => item.transition == transition)
      == if ledger.is_unplaced(transition) { 1 } else { 0 }
  }

  claim result.size == ledger.unplaced_count()

  var found = List<Unplaced>()
  for sharer in ledger.sharers {
    invariant every transition: Transition {
      found.count(item => item.transition == transition)
        == if ledger.sharers.has(transition) and not _rest.has(transition) { 1 } else { 0 }
    }

    found.push(Unplaced { transition: sharer, why: "its number is shared" })
  }

  // Only these can tie on their numbers, and the sort at the end is stable.
  found.sort_by(item => item.transition.sort_key())

  for at, entry in ledger.account.entries {
    invariant found.size
      == ledger.sharers.size + ledger.account.entries[..at].count(done => done is :refused(_, _))
    invariant every transition: Transition {
      found.count(item => item.transition == transition)
        == if ledger.is_unplaced(transition)
            and (ledger.sharers.has(transition)
              or transition.number <= account.last_number_in(ledger.account.entries[..at])) {
                1
              } else {
                0
              }
    }

    if entry is :refused(transition, why) { found.push(Unplaced { transition, why: explain(why) }) }
  }

  for _, held in ledger.held {
    invariant every transition: Transition {
      found.count(item => item.transition == transition)
        == if ledger.is_unplaced(transition) and not _rest.has(transition.number) { 1 } else { 0 }
    }

    why = "held: number {ledger.account.last_number + 1} hasn't arrived"
    found.push(Unplaced { transition: held, why })
  }

  found.sort_by_int(item => item.transition.number)
  found
}

fn explain(contradiction: Contradiction) -> Text {
  match contradiction {
    :no_change => "it doesn't change the state"
    :goes_back(known_until) => "it's earlier than the last one placed, at {seconds(known_until)}"
    :wrong_state(known) => "the vCPU was {known.name}"
  }
}
