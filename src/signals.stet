// The signals by which the operator asks for a report, or stops the command.
import sockets { Signals }
import tasks
import unix { SignalKind }

// Ctrl-\ and SIGUSR1, which ask for a report.
pub type Asks {
  level: Int,
  is_owed: Bool = false,  // A request has left the queue, and `wait` has yet to return it.
}

// The queue is never released, so a request that comes as the command ends can't kill it.
pub fn Asks.open() -> Asks {
  Asks { level: Signals.open_queue([:usr1, :quit]) else panic("main's own task can catch these") }
}

// Takes the oldest request. Returns false if the wait ends without one, as when it's canceled.
pub fn Asks.wait(edit self) -> Bool { replace(edit @is_owed, false) or @next(forever) is not none }

// Returns the result of `work`, or cancels it and returns none if Ctrl-\ comes before it has ended.
// Any other requests that come meanwhile are kept for `wait`, as one.
pub fn Asks.unless_quit<T>(edit self, work: fn() -> T) -> T? {
  (outcome, early) = tasks.race(work, () => @take_until_quit(forever))

  // The key may be what ended the work, and yet be noticed after it.
  taken = early.union(@take_until_quit(0s))
  if taken.has(:quit) { return none }
  if not taken.is_empty() { @is_owed = true }
  outcome
}

// Takes requests until one is Ctrl-\, the task is canceled or none comes within `limit`.
fn Asks.take_until_quit(self, limit: Duration) -> Set<SignalKind> {
  var taken = Set<SignalKind>()
  while not taken.has(:quit) and @next(limit) is some(signal) { taken.add(signal) }
  taken
}

fn Asks.next(self, limit: Duration) -> SignalKind? {
  if Signals.received(@level, limit.ms()) is :ok(signal) { signal } else { none }
}

// Ctrl-C and SIGTERM, while they're caught. One has no effect until a task that's waiting for it
// acts, so a report can take as long as it needs. A second Ctrl-C ends the command at once.
pub type Stop { level: Int }

pub fn Stop.begin() -> Stop {
  :held(level, _) = Signals.catch([:int, :term], mutes: false, ms: forever.ms())
    else panic("main's own task can catch these")
  Stop { level }
}

// Returns the signal once it has come, however often it's asked, or none if the task is canceled.
pub fn Stop.wait(self) -> SignalKind? {
  while not tasks.is_canceled() {
    if Signals.received(@level, forever.ms()) is :ok(signal) { return signal }
  }

  none
}

// Gives the signals their usual effect again, and returns the one that came, if any.
pub fn Stop.end(self) -> SignalKind? { Signals.release(@level, failed: false) }
