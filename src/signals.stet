// The signals by which the operator asks for a report.
import sockets { Signals }
import unix { SignalKind }

pub type Asks { level: Int }

// The queue is never released, so a request that comes as the command ends can't kill it.
pub fn Asks.open() -> Asks {
  Asks { level: Signals.open_queue([:usr1, :quit]) else panic("main's own task can catch these") }
}

// Takes the oldest request. Returns none after `wait`, or if the task is canceled.
pub fn Asks.next(self, wait: Duration = forever) -> SignalKind? {
  if Signals.received(@level, wait.ms()) is :ok(signal) { signal } else { none }
}

// Takes requests until one is Ctrl-\, the task is canceled or none comes within `wait`.
pub fn Asks.take_until_quit(self, wait: Duration) -> Set<SignalKind> {
  var taken = Set<SignalKind>()
  while not taken.has(:quit) and @next(wait) is some(signal) { taken.add(signal) }
  taken
}
