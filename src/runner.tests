import sim
import server/mailbox
import ./accountant { Accountant }

fn traces_of(text: Str) -> Traces {
  var traces = Traces.new()
  for line in text.lines() { traces.add_line(line) }
  traces
}

test "transitions arrive at the recorded pace, from each host's own start" {
  sim.set_max_delay(0ms)
  speed = each(1, 4)
  traces = traces_of("""
    108 ash web 0 2 runnable running
    100 ash web 0 1 halted runnable
    104 ash db 0 1 halted runnable
    9000 elm web 0 1 halted runnable
    9012 elm web 0 2 runnable running
    """)
  runners = plan(traces, Pace { speed })
  began = Clock.monotonic()
  var arrivals = List<(Duration, Int)>()
  with Accountant = mailbox.new() {
    tasks.cancel_when(
      () => mailbox.serve(Accountant, request => {
        arrivals.push(((Clock.monotonic() - began) * speed, request.transition.time / 1_000_000))
        :entered
      }),
      () => run_all(runners),
    )
  }

  expect arrivals.sorted() == [(0s, 100), (0s, 9000), (4s, 104), (8s, 108), (12s, 9012)]
}
