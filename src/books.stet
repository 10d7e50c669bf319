// The ledgers of all the vCPUs.
import ./ledger { Ledger, Receipt }
import ./timeline { WindowLength }
import ./transition { Transition, VcpuId }

pub type Books {
  pub readonly window_length: WindowLength,
  pub readonly ledgers: Map<VcpuId, Ledger> = Map(),
  pub readonly repeats: Int = 0,
}
  claim every _, one in @ledgers { one.account.timeline.window_length == @window_length }
  claim every method { @window_length == old @window_length }

pub fn Books.new(window_length: WindowLength) -> Books { Books { window_length } }

pub fn Books.record(edit self, vcpu: VcpuId, transition: Transition) -> Receipt {
  // The transition reaches its own vCPU's ledger, and no other.
  claim @ledgers.get(vcpu) is some(own) and own.has(transition)
  claim every other: VcpuId {
    other == vcpu or identical(@ledgers.get(other), (old @ledgers).get(other))
  }

  // A repeat leaves that ledger as it was too.
  claim if (old @ledgers).get(vcpu) is some(before) and before.has(transition) {
    identical(@ledgers[vcpu], before)
  }

  receipt = @ledgers.get_or_insert(vcpu, Ledger.new(@window_length)).record(transition)
  if receipt == :repeated { @repeats += 1 }
  receipt
}

pub fn Books.placed_count(self) -> Int {
  var count = 0
  for _, one in @ledgers {
    count += one.account.entries.count(entry => entry.contradiction is none)
  }

  count
}

pub fn Books.unplaced_count(self) -> Int {
  var received = 0
  for _, one in @ledgers {
    received += one.account.entries.size + one.held.size + one.conflicts.size
  }

  received - @placed_count()
}
