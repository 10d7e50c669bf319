// Compares the whole program with the model, and with itself, on drawn traces.
import random
import server/scenarios
import ./drawn_traces { Cpu, Few, Sharer, Step, damaged_trace, losing, schedule, with_sharers }
import ./helpers { run_on, start_on }
import ./model
import ./report_text { counts, rows, totals, whole_seconds }
import ./runner { Pace }
import ./transition { State }

fn option(writes_off: Bool) -> Str {
  if writes_off { "--write-off " } else { "" }
}

// Returns the report on these lines of trace.
fn replay(lines: [Text], seed: u8, writes_off: Bool = false) -> Text {
  arguments = "--speed 100 --hiccups 50 --seed {seed} --longest 3 {option(writes_off)}trace"
  run_on([("trace", lines.join("\n"))], arguments).stdout
}

test "the report agrees with a count of each second" (steps: List<Step>, seed: u8) with scenarios {
  scheduler = schedule(steps)
  report = replay(scheduler.lines.reversed(), seed)
  cpus = scheduler.seconds.keys()
  expect rows(report, "Seconds per vCPU", 6)
    == cpus.map(cpu => "{cpu.guest} {cpu.index} {model.times(scheduler.seconds[cpu])}")
  expect rows(report, "Seconds per guest", 6)
    == cpus.chunks_by(cpu => cpu.guest).list().map(members => {
      seconds = members.flat_map(cpu => scheduler.seconds[cpu])
      "{members[0].guest} {members.size} {model.times(seconds)}"
    })

  expect rows(report, "Longest steal intervals", 6) == model.longest_waits(scheduler)
  expect report.contains("\n{steps.size} placed, 0 not placed, ")
}

test "however little sense a trace makes, each different line is placed or listed" (
  steps: List<(Cpu, Few, Few, State, State)>,
  seed: u8,
) with scenarios {
  var lines = List<Text>(), unlisted = Set<Text>()
  for (cpu, number, time, from, to) in steps {
    lines.push("{time} {cpu.guest} {cpu.index} {number + 1} {from.name} {to.name}")
    unlisted.add("{cpu.guest} {cpu.index} {number + 1} {time}.000000 {from.name} {to.name}")
  }

  report = replay(lines, seed)
  listed = rows(report, "Transitions that couldn't be placed", 7)
  for row in listed { expect unlisted.swap_remove(row) }
  expect report.contains("\n{unlisted.size} placed, {listed.size} not placed, ")
}

test "only the time between lines that share no number is counted, and the others are listed" (
  steps: List<Step>,
  sharers: List<Sharer>,
  lost: u8?,
  seed: u8,
) with scenarios {
  var trace = damaged_trace(steps, sharers)
  if lost is some(at) and at < trace.size { _ = trace.remove(at) }

  var vcpu_rows = List<Text>(), unplaced_rows = List<Text>()
  for cpu in Cpu.all {
    lines = model.different_lines(trace, cpu)
    if lines.is_empty() { continue }
    (seconds, _, unplaced) = model.judge(lines)
    vcpu_rows.push("{cpu.guest} {cpu.index} {model.times(seconds)}")
    for row in unplaced { unplaced_rows.push("{cpu.guest} {cpu.index} {row}") }
  }

  report = replay(trace, seed)
  expect rows(report, "Seconds per vCPU", 6) == vcpu_rows
  expect rows(report, "Transitions that couldn't be placed", 99) == unplaced_rows
}

test "each gap is written off, whatever else is wrong with the trace" (
  steps: List<Step>,
  sharers: List<Sharer>,
  lost: List<u8>,
  seed: u8,
) with scenarios {
  trace = damaged_trace(steps, sharers, lost)

  var vcpu_rows = List<Text>(), gaps = List<Text>(), unplaced_rows = List<Text>()
  for cpu in Cpu.all {
    lines = model.different_lines(trace, cpu)
    if lines.is_empty() { continue }
    (seconds, placed, unplaced) = model.judge(lines, writes_off: true)
    uncounted = model.shown(model.uncounted(placed))
    vcpu_rows.push("{cpu.guest} {cpu.index} {model.times(seconds)} {uncounted}")
    for row in model.gap_rows(lines, placed) { gaps.push("{cpu.guest} {cpu.index} {row}") }
    for row in unplaced { unplaced_rows.push("{cpu.guest} {cpu.index} {row}") }
  }

  report = replay(trace, seed, writes_off: true)
  expect rows(report, "Seconds per vCPU", 7) == vcpu_rows
  expect rows(report, "Gaps written off", 99) == gaps
  expect rows(report, "Transitions that couldn't be placed", 99) == unplaced_rows
  expect counts(report).last() == gaps.size
}

test "losing lines never makes up time" (steps: List<Step>, lost: List<u8>, seed: u8)
    with scenarios {
  scheduler = schedule(steps)
  trace = losing(scheduler.lines, lost.first_items(steps.size / 2))
  outcome = run_on(
    [("trace", trace.join("\n"))],
    "--write-off --speed 100 --hiccups 50 --seed {seed} --show-windows trace",
  )
  warning = if trace.is_empty() { "steal-ledger: trace has no transitions\n" } else { "" }
  expect outcome.exit_code == 0 and outcome.stderr == warning
  expect outcome.stdout.contains("\n{trace.size} placed, 0 not placed, ")

  // Each window has just what the scheduler did in its seconds.
  for row in rows(outcome.stdout, "Seconds per window", 8) {
    words = row.words().list()
    cpu = Cpu.all.first_where(one => row.starts_with("{one.guest} {one.index} "))
      else panic("expected a vCPU")
    (start, end) = (whole_seconds(words[3]), whole_seconds(words[4]))
    expect words[5..].join(" ") == model.times(scheduler.seconds[cpu][start..end])
  }
}

// Returns the exit code, and the whole final report but for the count of repeats. The first `split`
// lines are in one file, and the rest in another.
fn outcome(lines: [Text], split: Size, pace: Pace, writes_off: Bool) -> (Int, Text) {
  files: [(Str, [u8])] = [("a", lines[..split].join("\n")), ("b", lines[split..].join("\n"))]
  var exit_code = 0, output = ""
  paced = "--speed {pace.speed} --hiccups {pace.hiccups} --seed {pace.seed}"
  start_on(files, "{paced} {option(writes_off)}--show-windows a b", process => {
    exit_code = process.wait_for_exit(1h) else panic("the replay didn't end")
    output = process.stdout()
  })

  (report, some(rest)) =
    output.cut_text(" not placed, ") else panic("a report ends with its counts")
  (_, some(gaps)) = rest.cut_text(" ignored") else panic("a report counts the repeats")
  (exit_code, "{report}{gaps}")
}

test "the final report is the same at any pace, and in any order of files and lines" (
  steps: List<Step>,
  sharers: List<Sharer>,
  lost: List<u8>?,
  writes_off: Bool,
  pace: Pace,
  split: u8,
) with scenarios {
  trace =
    losing(with_sharers(schedule(steps).lines, sharers), (lost else []).first_items(steps.size / 2))
  var shuffled = copy trace, rng = random.new(pace.seed)
  rng.shuffle(edit shuffled)
  expect outcome(shuffled, min(Int(split), trace.size), pace, writes_off)
    == outcome(trace, 0, Pace {}, writes_off)
}

// Asks for a report after each pause, and returns them all, with the final one.
fn reports_on(
  trace: [Text],
  pauses: [Few],
  seed: u8,
  writes_off: Bool = false,
  more_options: Str = "",
) -> List<Text> {
  var output = ""
  options = "--hiccups 70 --seed {seed} --longest 1000000 {more_options}{option(writes_off)}"
  start_on([("trace", trace.join("\n"))], "{options}trace", process => {
    for pause in pauses {
      if process.wait_for_exit(pause * 1s + 30ms) is not none { break }
      process.signal(:usr1)
    }

    expect process.wait_for_exit(1h) is not none
    output = process.stdout()
  })

  output.split_text("== ").list()[1..].map(report => "{report}")
}

test "every report accounts for each different line, and none takes back what another showed" (
  steps: List<Step>,
  sharers: List<Sharer>,
  pauses: List<Few>,
  seed: u8,
) with scenarios {
  trace = damaged_trace(steps, sharers)
  reports = reports_on(trace, pauses, seed)
  for i, report in reports {
    match counts(report)[..] {
      [placed, unplaced, _] =>
        expect report.starts_with("Final") and placed + unplaced == Set.of(trace).size
      [placed, unplaced, _, to_arrive] => {
        expect report.starts_with("So far") and to_arrive >= 0
        expect placed + unplaced + to_arrive == Set.of(trace).size
      }
      else => panic("expected three counts or four")
    }

    next = reports.get(i + 1) else break
    for row in rows(report, "Longest steal intervals", 6) {
      expect rows(next, "Longest steal intervals", 6).has(row)
    }

    for vcpu, shown in totals(report) {
      expect every column in 0..3 { shown[column] <= totals(next)[vcpu][column] }
    }
  }
}

test "in every report that writes gaps off, the times span the transitions placed so far" (
  steps: List<Step>,
  sharers: List<Sharer>,
  lost: List<u8>,
  pauses: List<Few>,
  seed: u8,
) with scenarios {
  trace = damaged_trace(steps, sharers, lost)
  reports = reports_on(trace, pauses, seed, writes_off: true)
  for i, report in reports {
    [placed_count, unplaced_count, _, gaps, ..] =
      counts(report)[..] else panic("expected four counts")
    expect placed_count + unplaced_count + (counts(report).get(4) else 0) == Set.of(trace).size
    expect gaps == rows(report, "Gaps written off", 5).size

    for cpu in Cpu.all {
      vcpu = "{cpu.guest} {cpu.index}"
      times_shown = totals(report, writes_off: true).get(vcpu) else continue
      (_, placed, _) = model.judge(model.different_lines(trace, cpu), writes_off: true)
      last = (placed.first()?.time else 0) + times_shown.sum()
      row = rows(report, "Seconds per vCPU", 99).first_where(one => one.starts_with(vcpu))
        else panic("it has totals")
      expect row.ends_with(" unknown") or row.ends_with(" since {last}.000000")
      expect if placed.is_empty() { last == 0 } else { placed.any(line => line.time == last) }

      next = totals(reports.get(i + 1) else continue, writes_off: true)
      expect every column in 0..4 { times_shown[column] <= next[vcpu][column] }
    }
  }
}

type GuestName = db | web

fn is_named(row: Str, guest: GuestName) -> Bool { row.words().get(1) == guest.name }

test "a guest's longest intervals agree with a count of each second" (
  steps: List<Step>,
  guest: GuestName,
  seed: u8,
) with scenarios {
  scheduler = schedule(steps)
  outcome = run_on(
    [("trace", scheduler.lines.join("\n"))],
    "--guest {guest.name} --speed 100 --hiccups 50 --seed {seed} --longest 3 trace",
  )
  cpus = scheduler.seconds.keys().filter(cpu => is_named(cpu.guest, guest))
  expect outcome.exit_code == if cpus.is_empty() { 2 } else { 0 }
  expect rows(outcome.stdout, "Longest steal intervals", 6) == model.longest_waits(scheduler, cpus)
}

test "choosing a guest changes none of its rows, in any report, and none of the counts" (
  steps: List<Step>,
  sharers: List<Sharer>,
  lost: List<u8>,
  writes_off: Bool,
  guest: GuestName,
  pauses: List<Few>,
  seed: u8,
) with scenarios {
  // The last line makes sure that some host has such a guest.
  trace = damaged_trace(steps, sharers, lost) + ["0 oak {guest.name} 0 1 halted running"]
  wholes = reports_on(trace, pauses, seed, writes_off, "--show-windows ")
  parts = reports_on(trace, pauses, seed, writes_off, "--show-windows --guest {guest.name} ")
  expect parts.size == wholes.size

  figures = [
    "Seconds per vCPU",
    "Seconds per guest",
    "Seconds per window",
    "Longest steal intervals",
  ]
  damage = ["Gaps written off", "Transitions that couldn't be placed"]
  for i, whole in wholes {
    expect parts[i].trim().lines().last() == whole.trim().lines().last()
    for title in figures[..] + damage {
      has_everyone = whole.starts_with("Final") and damage.has(title)
      expect rows(parts[i], title, 99)
        == rows(whole, title, 99).filter(row => has_everyone or is_named(row, guest))
    }
  }
}
