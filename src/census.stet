// What can only be told from all the traces together, and has to be known before the replay.
import ./gaps { Gaps }
import ./traces { Traces }
import ./transition { Transition, VcpuId }

pub type Census {
  pub readonly size: Int = 0,     // The number of different transitions, of all the vCPUs.
  pub readonly writes_off: Bool,  // Without this, no gaps are looked for.
  shared_by_vcpu: Map<VcpuId, Set<Int>> = Map(),
  gaps_by_vcpu: Map<VcpuId, Gaps> = Map(),
}

// True if two different transitions have this number.
spec fn is_shared(number: Int, transitions: [Transition]) -> Bool {
  any one in transitions {
    any other in transitions {
      one.number == number and other.number == number and one != other
    }
  }
}

spec fn is_shared_in(traces: Traces, vcpu: VcpuId, number: Int) -> Bool {
  traces.by_vcpu.get(vcpu) is some(transitions) and is_shared(number, transitions)
}

pub spec fn is_lost_in(traces: Traces, vcpu: VcpuId, number: Int) -> Bool {
  traces.by_vcpu.get(vcpu) is some(transitions) and gaps.is_lost(number, transitions)
}

spec fn count_different(transitions: [Transition]) -> Int { SpecSet.of(transitions).size() }

pub spec fn Census.shares(self, vcpu: VcpuId, number: Int) -> Bool {
  @shared_by_vcpu.get(vcpu) is some(numbers) and numbers.has(number)
}

pub spec fn Census.loses(self, vcpu: VcpuId, number: Int) -> Bool {
  @gaps_by_vcpu.get(vcpu) is some(found) and found.covers(number)
}

pub spec fn Census.is_of(self, traces: Traces) -> Bool {
  @size == traces.by_vcpu.values().sum(transitions => count_different(transitions))
    and every vcpu: VcpuId {
      every number: Int { @shares(vcpu, number) == is_shared_in(traces, vcpu, number) }
    }
    and every vcpu: VcpuId {
      every number: Int {
        @loses(vcpu, number) == (@writes_off and is_lost_in(traces, vcpu, number))
      }
    }
}

pub fn Census.of(traces: Traces, writes_off: Bool = false) -> Census {
  claim result.is_of(traces) and result.writes_off == writes_off

  var census = Census { writes_off }
  for vcpu, transitions in traces.by_vcpu {
    invariant every owner: VcpuId {
      every number: Int {
        census.shares(owner, number)
          == (not _rest.has(owner) and is_shared_in(traces, owner, number))
      }
    }

    invariant every owner: VcpuId {
      every number: Int {
        census.loses(owner, number)
          == (writes_off and not _rest.has(owner) and is_lost_in(traces, owner, number))
      }
    }

    sorted = different(transitions)
    census.size += sorted.size
    numbers = find_shared(sorted)
    if not numbers.is_empty() { census.shared_by_vcpu[vcpu] = numbers }
    if writes_off { census.gaps_by_vcpu[vcpu] = Gaps.among(sorted) }
  }

  census
}

pub fn Census.shared_numbers(self, vcpu: VcpuId) -> Set<Int> {
  claim every number: Int { result.has(number) == @shares(vcpu, number) }

  @shared_by_vcpu.get(vcpu) else Set()
}

// Returns the gaps that are to be written off.
pub fn Census.gaps(self, vcpu: VcpuId) -> Gaps {
  claim every number: Int { result.covers(number) == @loses(vcpu, number) }

  @gaps_by_vcpu.get(vcpu) else Gaps.new()
}

// Returns each transition once, in order of number.
fn different(transitions: [Transition]) -> List<Transition> {
  claim every transition: Transition { result.has(transition) == transitions.has(transition) }
  claim is_increasing(result)
  claim result.size == count_different(transitions)

  var sorted = transitions.sorted_by(transition => transition.sort_key())
  sorted.dedup()
  spec members = SpecSet.of(transitions).keys()
  proof pigeonhole(sorted, transition => transition, members)
  proof pigeonhole(members, transition => transition, sorted)
  sorted
}

spec fn is_increasing(transitions: [Transition]) -> Bool {
  every j in 0..transitions.size {
    every i in 0..j {
      transitions[i].number <= transitions[j].number and transitions[i] != transitions[j]
    }
  }
}

fn find_shared(sorted: [Transition]) -> Set<Int> {
  proved require is_increasing(sorted)
  claim every number: Int { result.has(number) == is_shared(number, sorted) }

  var numbers = Set<Int>()
  for i in 1..sorted.size {
    if sorted[i - 1].number == sorted[i].number { numbers.add(sorted[i].number) }
  }

  numbers
}
