// A slow, plain model of what a report should say, written from the spec's words. It shares none of
// the program's logic.
import ./drawn_traces { Cpu, Scheduler }
import ./transition { State }

pub fn times(seconds: [State]) -> Text {
  [State.runnable, State.running, State.halted]
    .map(state => "{seconds.count(one => one == state)}.000000")
    .join(" ")
}

pub fn longest_waits(scheduler: Scheduler, cpus: [Cpu] = Cpu.all) -> List<Text> {
  var waits = List<(Int, Text)>()
  for cpu, seconds in scheduler.seconds {
    if not cpus.has(cpu) { continue }
    var start = 0
    for stretch in seconds.chunks_by(state => state) {
      end = start + stretch.size
      if stretch[0] == :runnable {
        waits.push(
          (
            stretch.size,
            "{cpu.guest} {cpu.index} {start}.000000 {end}.000000 {stretch.size}.000000",
          )
        )
      }

      start = end
    }
  }

  waits.sorted_by(wait => -wait.0).first_items(3).map(wait => wait.1)
}

// In the order in which one vCPU's unplaced transitions are listed.
pub data Line { number: Int, time: Int, from: Text, to: Text }

Line is Ordered

pub fn different_lines(trace: [Text], cpu: Cpu) -> List<Line> {
  var lines = List<Line>()
  for text in trace {
    (time, some(rest)) = text.cut_text(" {cpu.guest} {cpu.index} ") else continue
    [number, from, to] = rest.words().list() else panic("a line has seven words")
    _ = lines.push_unique(Line { number: whole(number), time: whole(time), from, to })
  }

  lines.sorted()
}

fn whole(word: Str) -> Int { word.to_int() else panic("expected a whole number") }

// Returns the state in each of the vCPU's seconds that's counted, its transitions that are placed,
// and the rows of those that aren't.
pub fn judge(lines: [Line], writes_off: Bool = false) -> (List<State>, List<Line>, List<Text>) {
  var seconds = List<State>(), placed = List<Line>(), unplaced = List<Text>()
  for line in lines {
    before = placed.first_where(other => other.number == line.number - 1)
    missing = List
      .filled_by(line.number, i => i + 1)
      .filter(number => lines.all(other => other.number != number))
    why: Text = if lines.count(other => other.number == line.number) > 1 {
      "its number is shared"
    } else if not writes_off and missing.first() is some(number) {
      "held: number {number} hasn't arrived"
    } else if line.from == line.to {
      "it doesn't change the state"
    } else if placed.last() is some(last) and line.time < last.time {
      "it's earlier than the last one placed, at {last.time}.000000"
    } else if before is some(known) and known.to != line.from {
      "the vCPU was {known.to}"
    } else {
      if before is some(start) {
        state = State.from_name(start.to) else panic("expected a state")
        seconds.extend(List.filled(line.time - start.time, state))
      }

      placed.push(line)
      continue
    }

    unplaced.push("{line.number} {line.time}.000000 {line.from} {line.to} {why}")
  }

  (seconds, placed, unplaced)
}

pub fn shown(time: Int?) -> Text {
  if time is some(known) { "{known}.000000" } else { "-" }
}

// Returns the rows of one vCPU's gaps.
pub fn gap_rows(lines: [Line], placed: [Line]) -> List<Text> {
  is_given =
    List.filled_by(lines.last()?.number else 0, i => lines.any(line => line.number == i + 1))
  var found = List<Text>(), last = 0
  for run in is_given.chunks_by(given => given) {
    first = last + 1
    last += run.size
    if run[0] { continue }
    start = placed.last_where(line => line.number < first)?.time
    end = placed.first_where(line => line.number > last)?.time
    length: Int? = if start is some(from) and end is some(to) { to - from } else { none }
    found.push("{first} {last} {shown(start)} {shown(end)} {shown(length)}")
  }

  found
}

// Adds up the time from each placed transition to the next, where a number lies between them.
pub fn uncounted(placed: [Line]) -> Int {
  var total = 0
  for i in 1..placed.size {
    if placed[i].number != placed[i - 1].number + 1 { total += placed[i].time - placed[i - 1].time }
  }

  total
}
