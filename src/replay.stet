// The tasks that run side by side while the traces are replayed.
import tasks
import unix { SignalKind }
import server/mailbox
import ./accountant { Accountant }
import ./books { Books }
import ./output { Incomplete }
import ./report { Layout }
import ./runner { Runner }
import ./signals { Asks, Stop }

// Runs the accountant and the runners, and answers the operator, until the runners have finished or
// are stopped. Returns the signal that stopped them, and none if they finished.
pub fn run(
  runners: [Runner],
  edit books: Books,
  layout: Layout,
  asks: Asks,
  stop: Stop,
) -> SignalKind? {
  with Accountant = mailbox.new() {
    (_, signal, failure, has_finished) = tasks.race(
      () => accountant.serve(edit books),
      () => stop.wait(),
      () => answer_operator(asks, stop, layout),
      () => {
        runner.run_all(runners)
        not tasks.is_canceled()
      },
    )
    if failure is some(lost) { fail lost }
    if has_finished { none } else { signal else panic("nothing else ends the replay early") }
  }
}

// Prints a report for each signal, until the task is canceled or the output is lost. Returning for
// any other reason would end the replay, and a part of the totals would pass for the final ones.
fn answer_operator(asks: Asks, stop: Stop, layout: Layout) -> Incomplete? {
  var unanswered = copy asks  // A task can't edit what it shares with others.
  while not tasks.is_canceled() {
    if not unanswered.wait() { continue }

    asked_at = Clock.monotonic()
    text = accountant.report_so_far(layout) catch e {
      if tasks.is_canceled() { break }
      panic("the accountant stopped before the operator's task: {e}")
    }

    took = Clock.monotonic() - asked_at

    // Neither a stop nor the end of the replay may cut a report short.
    tasks.uncanceled(forever, () => output.print("{text}\n", stop)) catch lost { return lost }

    // The accountant records nothing while it makes a report, so the runners get as long again.
    _ = tasks.sleep(took)
  }

  none
}
