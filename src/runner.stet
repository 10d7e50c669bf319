// A simulated vCPU, which reports its transitions to the accountant at the recorded pace.
import random { Rng }
import tasks
import ./accountant
import ./traces { Traces }
import ./transition { Micros, Transition, VcpuId }

pub type Speed = Int where it >= 1, "must be at least 1"

// The share of attempts to report that have a hiccup. At 100, a runner would retry forever.
pub type HiccupPercent = Int where 0 <= it <= 99, "must be from 0 to 99"

pub data Pace { speed: Speed = 1, hiccups: HiccupPercent = 0, seed: Int = 1 }

const retry_delay = 50ms  // On the trace's clock.

// `due` is the time since the replay began.
pub data Delivery { due: Duration, transition: Transition }

pub data Runner { vcpu: VcpuId, deliveries: List<Delivery> }

spec fn delivers(deliveries: [Delivery], transitions: [Transition]) -> Bool {
  every transition in transitions {
    any delivery in deliveries { delivery.transition == transition }
  } and every delivery in deliveries { transitions.has(delivery.transition) }
}

// Makes one runner for each vCPU. The hosts' clocks needn't agree, so each host starts when the
// first of its own vCPUs does.
pub fn plan(traces: Traces, pace: Pace) -> List<Runner> {
  // Each vCPU has one runner, which delivers all of its transitions and no others.
  claim result.map(runner => runner.vcpu) == traces.by_vcpu.keys()
  claim every runner in result {
    traces.by_vcpu.get(runner.vcpu) is some(transitions)
      and delivers(runner.deliveries, transitions)
  }

  var origins = Map<Text, Micros>()
  for vcpu, transitions in traces.by_vcpu {
    // It's the first by number, since a later transition's time may go back by any amount.
    first = transitions.min_by(transition => (transition.number, transition.time))
      else panic("a vCPU is only known by its transitions")
    edit origin = origins.get_or_insert(vcpu.host, first.time)
    origin = min(origin, first.time)
  }

  var runners = List<Runner>(), rng = random.new(pace.seed)
  for vcpu, transitions in traces.by_vcpu {
    deliveries = schedule(transitions, origins[vcpu.host], pace, edit rng)
    runners.push(Runner { vcpu, deliveries })
  }

  runners
}

// A retry doesn't hold up the transitions that follow, so they may overtake it.
fn schedule(
  transitions: [Transition],
  origin: Micros,
  pace: Pace,
  edit rng: Rng,
) -> List<Delivery> {
  claim delivers(result, transitions)

  var deliveries = List<Delivery>()
  for at, transition in transitions {
    invariant delivers(deliveries, transitions[..at])

    // One whose time goes back past the origin is due at once.
    var attempt = max(transition.time - origin, 0) * 1us
    while rng.below(100) < pace.hiccups {
      // A hiccup loses the report, which then arrives late, or its receipt, so it arrives twice.
      if rng.chance(0.5) {
        deliveries.push(Delivery { due: attempt / pace.speed, transition })
      }

      attempt += retry_delay
    }

    deliveries.push(Delivery { due: attempt / pace.speed, transition })
  }

  deliveries.sort_by_int(delivery => delivery.due.micros())
  deliveries
}

// Returns early if the task is canceled.
pub fn Runner.run(self, began: MonotonicTime) {
  // It reports its deliveries in order, and skips none.
  claim before accountant.record(vcpu, transition) {
    vcpu == @vcpu and @deliveries.get(accountant.record.calls.size)?.transition == transition
  }

  for Delivery { due, transition } in @deliveries {
    // Each wait is measured from the beginning, so that delays don't add up.
    wait = began + due - Clock.monotonic()
    if wait > 0s and tasks.sleep(wait) is :canceled { return }
    _ = accountant.record(@vcpu, transition) catch e {
      if tasks.is_canceled() { return }
      panic("the accountant stopped before a runner: {e}")
    }
  }
}

// Runs them all at once.
pub fn run_all(runners: [Runner]) {
  began = Clock.monotonic()
  tasks.each_index(runners.size, i => runners[i].run(began))
}
