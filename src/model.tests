// Compares the whole program with the spec's words, on generated traces.
import random
import server/scenarios
import ./drawn_traces {
  Cpu, Few, Rival, Scheduler, Step, damaged_trace, losing, schedule, with_rivals,
}
import ./helpers { run_on, start_on }
import ./runner { Pace }
import ./transition { State }

fn option(writes_off: Bool) -> Str {
  if writes_off { "--write-off " } else { "" }
}

// Returns the report on these lines of trace.
fn replay(lines: [Text], seed: u8, writes_off: Bool = false) -> Text {
  arguments = "--speed 100 --hiccups 50 --seed {seed} --longest 3 {option(writes_off)}trace"
  run_on([("trace", lines.join("\n"))], arguments).stdout
}

// Returns the rows of one table, with single spaces, and without the columns after `width`.
fn rows(report: Str, title: Str, width: Size) -> List<Text> {
  (_, some(rest)) = report.cut_text("{title}\n") else return []
  (table, _) = rest.cut_text("\n\n")
  table.lines().list()[1..].map(row => row.words().list().first_items(width).join(" "))
}

fn times(seconds: [State]) -> Text {
  [State.runnable, State.running, State.halted]
    .map(state => "{seconds.count(one => one == state)}.000000")
    .join(" ")
}

fn longest_waits(scheduler: Scheduler, cpus: [Cpu] = Cpu.all) -> List<Text> {
  var waits = List<(Int, Text)>()
  for cpu, seconds in scheduler.seconds {
    if not cpus.has(cpu) { continue }
    var start = 0
    for stretch in seconds.chunks_by(state => state) {
      end = start + stretch.size
      if stretch[0] == :runnable {
        waits.push(
          (
            stretch.size,
            "{cpu.guest} {cpu.index} {start}.000000 {end}.000000 {stretch.size}.000000",
          )
        )
      }

      start = end
    }
  }

  waits.sorted_by(wait => -wait.0).first_items(3).map(wait => wait.1)
}

test "the report agrees with a count of each second" (steps: List<Step>, seed: u8) with scenarios {
  scheduler = schedule(steps)
  report = replay(scheduler.lines.reversed(), seed)
  cpus = scheduler.seconds.keys()
  expect rows(report, "Seconds per vCPU", 6)
    == cpus.map(cpu => "{cpu.guest} {cpu.index} {times(scheduler.seconds[cpu])}")
  expect rows(report, "Seconds per guest", 6)
    == cpus.chunks_by(cpu => cpu.guest).list().map(members => {
      "{members[0].guest} {members.size} {times(members.flat_map(cpu => scheduler.seconds[cpu]))}"
    })

  expect rows(report, "Longest steal intervals", 6) == longest_waits(scheduler)
  expect report.contains("\n{steps.size} placed, 0 not placed, ")
}

test "however little sense a trace makes, each different line is placed or listed" (
  steps: List<(Cpu, Few, Few, State, State)>,
  seed: u8,
) with scenarios {
  var lines = List<Text>(), unlisted = Set<Text>()
  for (cpu, number, time, from, to) in steps {
    lines.push("{time} {cpu.guest} {cpu.index} {number + 1} {from.name} {to.name}")
    unlisted.add("{cpu.guest} {cpu.index} {number + 1} {time}.000000 {from.name} {to.name}")
  }

  report = replay(lines, seed)
  listed = rows(report, "Transitions that couldn't be placed", 7)
  for row in listed { expect unlisted.swap_remove(row) }
  expect report.contains("\n{unlisted.size} placed, {listed.size} not placed, ")
}

// In the order in which one vCPU's unplaced transitions are listed.
data Line { number: Int, time: Int, from: Text, to: Text }

Line is Ordered

fn different_lines(trace: [Text], cpu: Cpu) -> List<Line> {
  var lines = List<Line>()
  for text in trace {
    (time, some(rest)) = text.cut_text(" {cpu.guest} {cpu.index} ") else continue
    [number, from, to] = rest.words().list() else panic("a line has seven words")
    _ = lines.push_unique(Line { number: whole(number), time: whole(time), from, to })
  }

  lines.sorted()
}

fn whole(word: Str) -> Int { word.to_int() else panic("expected a whole number") }

// Returns the state in each of the vCPU's seconds that's counted, its transitions that are placed,
// and the rows of those that aren't.
fn judge(lines: [Line], writes_off: Bool = false) -> (List<State>, List<Line>, List<Text>) {
  var seconds = List<State>(), placed = List<Line>(), unplaced = List<Text>()
  for line in lines {
    before = placed.first_where(other => other.number == line.number - 1)
    missing = List
      .filled_by(line.number, i => i + 1)
      .filter(number => lines.all(other => other.number != number))
    why: Text = if lines.count(other => other.number == line.number) > 1 {
      "its number is shared"
    } else if not writes_off and missing.first() is some(number) {
      "held: number {number} hasn't arrived"
    } else if line.from == line.to {
      "it doesn't change the state"
    } else if placed.last() is some(last) and line.time < last.time {
      "it's earlier than the last one placed, at {last.time}.000000"
    } else if before is some(known) and known.to != line.from {
      "the vCPU was {known.to}"
    } else {
      if before is some(start) {
        state = State.from_name(start.to) else panic("expected a state")
        seconds.extend(List.filled(line.time - start.time, state))
      }

      placed.push(line)
      continue
    }

    unplaced.push("{line.number} {line.time}.000000 {line.from} {line.to} {why}")
  }

  (seconds, placed, unplaced)
}

test "only the time between lines that nothing disputes is counted, and the others are listed" (
  steps: List<Step>,
  rivals: List<Rival>,
  lost: u8?,
  seed: u8,
) with scenarios {
  var trace = damaged_trace(steps, rivals)
  if lost is some(at) and at < trace.size { _ = trace.remove(at) }

  var vcpu_rows = List<Text>(), unplaced_rows = List<Text>()
  for cpu in Cpu.all {
    lines = different_lines(trace, cpu)
    if lines.is_empty() { continue }
    (seconds, _, unplaced) = judge(lines)
    vcpu_rows.push("{cpu.guest} {cpu.index} {times(seconds)}")
    for row in unplaced { unplaced_rows.push("{cpu.guest} {cpu.index} {row}") }
  }

  report = replay(trace, seed)
  expect rows(report, "Seconds per vCPU", 6) == vcpu_rows
  expect rows(report, "Transitions that couldn't be placed", 99) == unplaced_rows
}

fn shown(time: Int?) -> Text {
  if time is some(known) { "{known}.000000" } else { "-" }
}

// Returns the rows of one vCPU's gaps.
fn gap_rows(lines: [Line], placed: [Line]) -> List<Text> {
  is_given =
    List.filled_by(lines.last()?.number else 0, i => lines.any(line => line.number == i + 1))
  var found = List<Text>(), last = 0
  for run in is_given.chunks_by(given => given) {
    first = last + 1
    last += run.size
    if run[0] { continue }
    start = placed.last_where(line => line.number < first)?.time
    end = placed.first_where(line => line.number > last)?.time
    length: Int? = if start is some(from) and end is some(to) { to - from } else { none }
    found.push("{first} {last} {shown(start)} {shown(end)} {shown(length)}")
  }

  found
}

// Adds up the time from each placed transition to the next, where a number lies between them.
fn uncounted(placed: [Line]) -> Int {
  var total = 0
  for i in 1..placed.size {
    if placed[i].number != placed[i - 1].number + 1 { total += placed[i].time - placed[i - 1].time }
  }

  total
}

test "each gap is written off, whatever else is wrong with the trace" (
  steps: List<Step>,
  rivals: List<Rival>,
  lost: List<u8>,
  seed: u8,
) with scenarios {
  trace = damaged_trace(steps, rivals, lost)

  var vcpu_rows = List<Text>(), gaps = List<Text>(), unplaced_rows = List<Text>()
  for cpu in Cpu.all {
    lines = different_lines(trace, cpu)
    if lines.is_empty() { continue }
    (seconds, placed, unplaced) = judge(lines, writes_off: true)
    vcpu_rows.push("{cpu.guest} {cpu.index} {times(seconds)} {shown(uncounted(placed))}")
    for row in gap_rows(lines, placed) { gaps.push("{cpu.guest} {cpu.index} {row}") }
    for row in unplaced { unplaced_rows.push("{cpu.guest} {cpu.index} {row}") }
  }

  report = replay(trace, seed, writes_off: true)
  expect rows(report, "Seconds per vCPU", 7) == vcpu_rows
  expect rows(report, "Gaps written off", 99) == gaps
  expect rows(report, "Transitions that couldn't be placed", 99) == unplaced_rows
  expect counts(report).last() == gaps.size
}

test "losing lines never makes up time" (steps: List<Step>, lost: List<u8>, seed: u8)
    with scenarios {
  scheduler = schedule(steps)
  trace = losing(scheduler.lines, lost.first_items(steps.size / 2))
  outcome = run_on(
    [("trace", trace.join("\n"))],
    "--write-off --speed 100 --hiccups 50 --seed {seed} --show-windows trace",
  )
  warning = if trace.is_empty() { "steal-ledger: trace has no transitions\n" } else { "" }
  expect outcome.exit_code == 0 and outcome.stderr == warning
  expect outcome.stdout.contains("\n{trace.size} placed, 0 not placed, ")

  // Each window has just what the scheduler did in its seconds.
  for row in rows(outcome.stdout, "Seconds per window", 8) {
    words = row.words().list()
    cpu = Cpu.all.first_where(one => row.starts_with("{one.guest} {one.index} "))
      else panic("expected a vCPU")
    (start, end) = (whole(words[3].trim_suffix(".000000")), whole(words[4].trim_suffix(".000000")))
    expect words[5..].join(" ") == times(scheduler.seconds[cpu][start..end])
  }
}

// Returns the exit code, and the whole final report but for the count of repeats. The first `split`
// lines are in one file, and the rest in another.
fn outcome(lines: [Text], split: Size, pace: Pace, writes_off: Bool) -> (Int, Text) {
  files: [(Str, [u8])] = [("a", lines[..split].join("\n")), ("b", lines[split..].join("\n"))]
  var exit_code = 0, output = ""
  arguments = "--speed {pace.speed} --hiccups {pace.hiccups} --seed {pace.seed} {option(writes_off)}--show-windows a b"
  start_on(files, arguments, process => {
    exit_code = process.wait_for_exit(1h) else panic("the replay didn't end")
    output = process.stdout()
  })

  (report, some(rest)) =
    output.cut_text(" not placed, ") else panic("a report ends with its counts")
  (_, some(gaps)) = rest.cut_text(" ignored") else panic("a report counts the repeats")
  (exit_code, "{report}{gaps}")
}

test "the final report is the same at any pace, and in any order of files and lines" (
  steps: List<Step>,
  rivals: List<Rival>,
  lost: List<u8>?,
  writes_off: Bool,
  pace: Pace,
  split: u8,
) with scenarios {
  trace =
    losing(with_rivals(schedule(steps).lines, rivals), (lost else []).first_items(steps.size / 2))
  var shuffled = copy trace, rng = random.new(pace.seed)
  rng.shuffle(edit shuffled)
  expect outcome(shuffled, min(Int(split), trace.size), pace, writes_off)
    == outcome(trace, 0, Pace {}, writes_off)
}

// Returns the numbers in a report's last line.
fn counts(report: Str) -> List<Int> {
  last = report.trim().lines().last() else panic("a report ends with its counts")
  last.words().filter_map(word => word.to_int())
}

// Returns each vCPU's steal, running and halted time, and any uncounted time, in seconds.
fn totals(report: Str, writes_off: Bool = false) -> Map<Text, List<Int>> {
  Map.of(rows(report, "Seconds per vCPU", if writes_off { 7 } else { 6 }), row => {
    words = row.words().list()
    (words[..3].join(" "), words[3..].map(word => whole(word.trim_suffix(".000000"))))
  })
}

// Asks for a report after each pause, and returns them all, with the final one.
fn reports_on(
  trace: [Text],
  pauses: [Few],
  seed: u8,
  writes_off: Bool = false,
  more_options: Str = "",
) -> List<Text> {
  var output = ""
  arguments = "--hiccups 70 --seed {seed} --longest 1000000 {more_options}{option(writes_off)}trace"
  start_on([("trace", trace.join("\n"))], arguments, process => {
    for pause in pauses {
      if process.wait_for_exit(pause * 1s + 30ms) is not none { break }
      process.signal(:usr1)
    }

    expect process.wait_for_exit(1h) is not none
    output = process.stdout()
  })

  output.split_text("== ").list()[1..].map(report => "{report}")
}

test "every report accounts for each different line, and none takes back what another showed" (
  steps: List<Step>,
  rivals: List<Rival>,
  pauses: List<Few>,
  seed: u8,
) with scenarios {
  trace = damaged_trace(steps, rivals)
  reports = reports_on(trace, pauses, seed)
  for i, report in reports {
    match counts(report)[..] {
      [placed, unplaced, _] =>
        expect report.starts_with("Final") and placed + unplaced == Set.of(trace).size
      [placed, unplaced, _, to_arrive] => {
        expect report.starts_with("So far") and to_arrive >= 0
        expect placed + unplaced + to_arrive == Set.of(trace).size
      }
      else => panic("expected three counts or four")
    }

    next = reports.get(i + 1) else break
    for row in rows(report, "Longest steal intervals", 6) {
      expect rows(next, "Longest steal intervals", 6).has(row)
    }

    for vcpu, shown in totals(report) {
      expect every column in 0..3 { shown[column] <= totals(next)[vcpu][column] }
    }
  }
}

test "in every report that writes gaps off, the times span the transitions placed so far" (
  steps: List<Step>,
  rivals: List<Rival>,
  lost: List<u8>,
  pauses: List<Few>,
  seed: u8,
) with scenarios {
  trace = damaged_trace(steps, rivals, lost)
  reports = reports_on(trace, pauses, seed, writes_off: true)
  for i, report in reports {
    [placed_count, unplaced_count, _, gaps, ..] =
      counts(report)[..] else panic("expected four counts")
    expect placed_count + unplaced_count + (counts(report).get(4) else 0) == Set.of(trace).size
    expect gaps == rows(report, "Gaps written off", 5).size

    for cpu in Cpu.all {
      vcpu = "{cpu.guest} {cpu.index}"
      times_shown = totals(report, writes_off: true).get(vcpu) else continue
      (_, placed, _) = judge(different_lines(trace, cpu), writes_off: true)
      last = (placed.first()?.time else 0) + times_shown.sum()
      row = rows(report, "Seconds per vCPU", 99).first_where(one => one.starts_with(vcpu))
        else panic("it has totals")
      expect row.ends_with(" unknown") or row.ends_with(" since {last}.000000")
      expect if placed.is_empty() { last == 0 } else { placed.any(line => line.time == last) }

      next = totals(reports.get(i + 1) else continue, writes_off: true)
      expect every column in 0..4 { times_shown[column] <= next[vcpu][column] }
    }
  }
}

type GuestName = db | web

fn is_named(row: Str, guest: GuestName) -> Bool { row.words().get(1) == guest.name }

test "a guest's longest intervals agree with a count of each second" (
  steps: List<Step>,
  guest: GuestName,
  seed: u8,
) with scenarios {
  scheduler = schedule(steps)
  outcome = run_on(
    [("trace", scheduler.lines.join("\n"))],
    "--guest {guest.name} --speed 100 --hiccups 50 --seed {seed} --longest 3 trace",
  )
  cpus = scheduler.seconds.keys().filter(cpu => is_named(cpu.guest, guest))
  expect outcome.exit_code == if cpus.is_empty() { 2 } else { 0 }
  expect rows(outcome.stdout, "Longest steal intervals", 6) == longest_waits(scheduler, cpus)
}

test "choosing a guest changes none of its rows, in any report, and none of the counts" (
  steps: List<Step>,
  rivals: List<Rival>,
  lost: List<u8>,
  writes_off: Bool,
  guest: GuestName,
  pauses: List<Few>,
  seed: u8,
) with scenarios {
  // The last line makes sure that some host has such a guest.
  trace = damaged_trace(steps, rivals, lost) + ["0 oak {guest.name} 0 1 halted running"]
  wholes = reports_on(trace, pauses, seed, writes_off, "--show-windows ")
  parts = reports_on(trace, pauses, seed, writes_off, "--show-windows --guest {guest.name} ")
  expect parts.size == wholes.size

  figures = [
    "Seconds per vCPU",
    "Seconds per guest",
    "Seconds per window",
    "Longest steal intervals",
  ]
  damage = ["Gaps written off", "Transitions that couldn't be placed"]
  for i, whole in wholes {
    expect parts[i].trim().lines().last() == whole.trim().lines().last()
    for title in figures[..] + damage {
      has_everyone = whole.starts_with("Final") and damage.has(title)
      expect rows(parts[i], title, 99)
        == rows(whole, title, 99).filter(row => has_everyone or is_named(row, guest))
    }
  }
}
