import sim
import server/mailbox
import ./accountant { Accountant }
import ./helpers { traces_of }

test "transitions arrive at the recorded pace, from each host's own start" {
  sim.set_max_delay(0ms)
  speed = each(1, 4)
  traces = traces_of("""
    108 ash web 0 2 runnable running
    100 ash web 0 1 halted runnable
    104 ash db 0 1 halted runnable
    9000 elm web 0 1 halted runnable
    9012 elm web 0 2 runnable running
    """)
  runners = plan(traces, Pace { speed })
  began = Clock.monotonic()
  var arrivals = List<(Duration, Int)>()
  with Accountant = mailbox.new() {
    tasks.cancel_when(
      () => mailbox.serve(Accountant, request => {
        :record(_, transition) = request else panic("runners only record")
        arrivals.push(((Clock.monotonic() - began) * speed, transition.time / 1_000_000))
        :receipt(:entered)
      }),
      () => run_all(runners),
    )
  }

  expect arrivals.sorted() == [(0s, 100), (0s, 9000), (4s, 104), (8s, 108), (12s, 9012)]
}

test "no runner waits for another to finish" {
  sim.set_max_delay(0ms)
  lines = List.filled_by(2000, i => "{i % 2} ash web {i / 2} {i % 2 + 1} halted runnable")
  runners = plan(traces_of(lines.join("\n")), Pace {})
  began = Clock.monotonic()
  var seconds = List<Int>()  // Whole ones, since so many calls take a few milliseconds.
  with Accountant = mailbox.new() {
    tasks.cancel_when(
      () => mailbox.serve(Accountant, _ => {
        seconds.push((Clock.monotonic() - began).seconds())
        :receipt(:entered)
      }),
      () => run_all(runners),
    )
  }

  expect seconds == List.filled(1000, 0) + List.filled(1000, 1)
}

// Each step is one of two vCPUs', and comes some seconds after the step before. It may be stamped
// with any time that's earlier than its vCPU's last true one.
test "a time that goes back delays no transition, its own included" (
  start: u32,
  steps: List<(Bool, u8, u32?)>,
) {
  var lines = List<Text>(), last_true = Map<Int, Int>(), happened = List<(Duration, Bool)>()
  var elapsed = 0
  for i, (is_second, gap, jump) in steps {
    index = if is_second { 1 } else { 0 }
    if i > 0 { elapsed += gap }
    now = Int(start) + 1 + elapsed
    var stamp = now
    if jump is some(back) and last_true.get(index) is some(before) {
      stamp = max(before - 1 - back, 0)
    } else {
      last_true[index] = now
    }

    lines.push("{stamp} ash web {index} {i + 1} halted runnable")
    happened.push((elapsed * 1s, stamp == now))
  }

  for runner in plan(traces_of(lines.reversed().join("\n")), Pace {}) {
    for Delivery { due, transition } in runner.deliveries {
      (when, is_true) = happened[transition.number - 1]
      expect if is_true { due == when } else { 0s <= due <= when }
    }
  }
}

// One vCPU, which is preempted or resumed every 10 ms.
fn busy_trace(count: Int) -> Traces {
  lines = List.filled_by(count, i => {
    number = i + 1
    change = if number % 2 == 0 { "runnable running" } else { "running runnable" }
    "{number / 100}.{(number % 100).zero_pad(2)} ash web 0 {number} {change}"
  })

  traces_of(lines.join("\n"))
}

test "a runner that's stopped while it waits for a receipt ends quietly" {
  runners = plan(busy_trace(3), Pace {})
  var numbers = List<Int>()
  with Accountant = mailbox.new() {
    _ = tasks.race(
      () => {
        some((_, :record(_, transition))) =
          mailbox.receive(Accountant) else panic("expected a report")
        numbers.push(transition.number)
      },
      () => run_all(runners),
    )
    expect Accountant.try_receive() is none
  }

  expect numbers == [1]
}

// Returns each transition's number once, in the order in which they first arrive.
fn first_arrivals(deliveries: [Delivery]) -> List<Int> {
  var numbers = List<Int>()
  for delivery in deliveries { _ = numbers.push_unique(delivery.transition.number) }
  numbers
}

test "hiccups make transitions arrive late, early and twice" {
  deliveries = plan(busy_trace(100), Pace { hiccups: 30 })[0].deliveries
  expect deliveries.size > 100
  expect not first_arrivals(deliveries).is_sorted()
}

test "whatever the hiccups, each transition is delivered, and never before its time" (
  hiccups: HiccupPercent,
  seed: Int,
) {
  deliveries = plan(busy_trace(20), Pace { hiccups, seed })[0].deliveries
  expect first_arrivals(deliveries).sorted() == List.filled_by(20, i => i + 1)
  expect deliveries.all(delivery => delivery.due >= (delivery.transition.number - 1) * 10ms)
}
