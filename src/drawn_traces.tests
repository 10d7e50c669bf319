// Makes traces from a test's drawn values, and damages them.
import ./transition { State }

// In the order of the report.
pub table Cpu | guest: Str | index: Int {
  ash_db      | "ash db"   | 0
  ash_web_0   | "ash web"  | 0
  ash_web_1   | "ash web"  | 1
  elm_web     | "elm web"  | 0
}

pub type Few = Int where 0 <= it <= 5

// A scheduler that writes its trace, and also notes each vCPU's state in every second.
pub data Scheduler { lines: List<Text> = [], seconds: Map<Cpu, List<State>> = Map() }

// Leaves one vCPU in its state for some seconds, and then moves it to one of the other two.
pub type Step = (Cpu, Few, Bool)

pub fn schedule(steps: [Step]) -> Scheduler {
  var scheduler = Scheduler {}
  for cpu in Cpu.all {
    var state = State.halted, seconds = List<State>()
    for i, (_, length, goes_first_way) in steps.filter(step => step.0 == cpu) {
      if i > 0 { seconds.extend(List.filled(length + 1, state)) }
      next = [State.runnable, State.running, State.halted].filter(
        other => other != state
      )[if goes_first_way { 0 } else { 1 }]
      scheduler.lines.push(
        "{seconds.size} {cpu.guest} {cpu.index} {i + 1} {state.name} {next.name}"
      )
      scheduler.seconds[cpu] = seconds
      state = next
    }
  }

  scheduler
}

// Adds lines to a scheduler's trace. Each has an old line's vCPU and number, and either its states
// with a time of its own, or its time with states of its own.
pub fn with_sharers(trace: [Text], sharers: [Sharer]) -> List<Text> {
  var lines = copy trace
  if trace.is_empty() { return lines }
  for (pick, change) in sharers {
    var words = trace[Int(pick) % trace.size].words().map(word => "{word}")
    match change {
      :time(time) => words[0] = "{time}"
      :states(from, to) => {
        words[5] = from.name
        words[6] = to.name
      }
    }

    lines.push(words.join(" "))
  }

  lines
}

pub type Change = time(u8) | states(State, State)
pub type Sharer = (u8, Change)

// Takes out a line for each pick, while there are any.
pub fn losing(trace: [Text], picks: [u8]) -> List<Text> {
  var lines = copy trace
  for pick in picks {
    if not lines.is_empty() { _ = lines.remove(Int(pick) % lines.size) }
  }

  lines
}

// A scheduler's trace with sharers for up to about a third of its lines, which then loses up to
// half of all that it has. A sharer whose original is lost is likely to be a contradiction.
pub fn damaged_trace(steps: [Step], sharers: [Sharer], lost: [u8] = []) -> List<Text> {
  lines = with_sharers(schedule(steps).lines, sharers.first_items(steps.size / 3 + 1))
  losing(lines, lost.first_items(lines.size / 2))
}
