// The signals by which the operator asks for a report, or stops the command.
import sockets { Signals }
import tasks
import unix { SignalKind }

pub type Asks { level: Int }

// The queue is never released, so a request that comes as the command ends can't kill it.
pub fn Asks.open() -> Asks {
  Asks { level: Signals.open_queue([:usr1, :quit]) else panic("main's own task can catch these") }
}

// Takes the oldest request. Returns none after `wait`, or if the task is canceled.
pub fn Asks.next(self, wait: Duration = forever) -> SignalKind? {
  if Signals.received(@level, wait.ms()) is :ok(signal) { signal } else { none }
}

// Takes requests until one is Ctrl-\, the task is canceled or none comes within `wait`.
pub fn Asks.take_until_quit(self, wait: Duration) -> Set<SignalKind> {
  var taken = Set<SignalKind>()
  while not taken.has(:quit) and @next(wait) is some(signal) { taken.add(signal) }
  taken
}

// Ctrl-C and SIGTERM, while they're caught. One has no effect until a task that's waiting for it
// acts, so a report can take as long as it needs. A second Ctrl-C ends the command at once.
pub type Stop { level: Int }

pub fn Stop.begin() -> Stop {
  :held(level, _) = Signals.catch([:int, :term], mutes: false, ms: forever.ms())
    else panic("main's own task can catch these")
  Stop { level }
}

// Returns the signal once it has come, however often it's asked, or none if the task is canceled.
pub fn Stop.wait(self) -> SignalKind? {
  while not tasks.is_canceled() {
    if Signals.received(@level, forever.ms()) is :ok(signal) { return signal }
  }

  none
}

// Gives the signals their usual effect again, and returns the one that came, if any.
pub fn Stop.end(self) -> SignalKind? { Signals.release(@level, failed: false) }
