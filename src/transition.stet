// What a host's scheduler records about one virtual CPU.

// A time on a host's clock, or a length of time, in microseconds. The limit of about 3,000 years
// keeps it within a Duration's range.
pub type Micros = Int where 0 <= it <= 100_000_000_000_000_000

// A runnable vCPU is ready to run but has no core. That time is its steal time.
pub type State = runnable | running | halted

// A transition's place among those of its vCPU.
pub type Number = Int where it >= 1

pub data Transition { number: Number, time: Micros, from: State, to: State }

// Orders transitions by number, then by time, and then by their states, alphabetically.
pub fn Transition.sort_key(self) -> (Int, Int, Str, Str) { (@number, @time, @from.name, @to.name) }

// Hosts name their guests independently, so the host is part of a vCPU's identity.
pub data VcpuId { host: Text, guest: Text, index: Size }

pub VcpuId is Ordered
