// Turns the books into the report that the operator reads.
import ./account { Interval, WriteOff }
import ./books { Books }
import ./figures { Figure, Times, columns_for, without_uncounted }
import ./formatting { Column, seconds, section }
import ./listing { Listed, Unplaced, all_gaps, all_unplaced, all_waits, are_known, longest }
import ./timeline { Window }
import ./transition { Micros, Transition, VcpuId }

// When a report is made. A choice of guest narrows its tables, but mustn't leave any damage
// unreported. So a run's last report has every guest's unplaced transitions, and a final one has
// every guest's gaps too.
pub table Stage | heading: Str          | has_all_unplaced: Bool | has_all_gaps: Bool {
  so_far        | "== So far =="        | false                  | false
  stopped       | "== Stopped early ==" | true                   | false
  final         | "== Final =="         | true                   | true
}

pub data Layout {
  longest: Size,
  has_windows: Bool = false,
  guest: Text? = none,  // The name of the guests to report on, if that isn't all of them.
  stage: Stage = :so_far,
}

pub fn render(books: Books, layout: Layout) -> Text {
  // Whatever the layout, it lists the transitions that aren't placed, and ends with the counts.
  claim result.ends_with(tally(books, layout.stage == :final))
  claim any unplaced_section(listed, shown) returned table {
    identical(listed, books)
      and are_of(shown, books, if layout.stage == :so_far { layout.guest } else { none })
      and result.contains(table)
  }

  claim layout.longest == 0 or any longest_section(listed, shown, count) returned table {
    identical(listed, books)
      and are_of(shown, books, layout.guest)
      and count == layout.longest
      and result.contains(table)
  }

  claim not books.census.writes_off or any gap_section(listed, shown) returned table {
    identical(listed, books)
      and are_of(shown, books, if layout.stage == :final { none } else { layout.guest })
      and result.contains(table)
  }

  vcpus = books.ledgers.keys().sorted()
  proof permutation_distinct(vcpus, books.ledgers.keys(), vcpu => vcpu)
  chosen = of_guest(vcpus, layout.guest)
  of_gaps = if layout.stage.has_all_gaps { vcpus } else { chosen }
  of_unplaced = if layout.stage.has_all_unplaced { vcpus } else { chosen }
  writes_off = books.census.writes_off
  figures: [Figure] = if writes_off { Figure.all } else { without_uncounted }

  var sections: List<Text> = [layout.stage.heading]
  sections.push(vcpu_section(books, chosen, figures))
  sections.push(guest_section(books, chosen, figures))
  if layout.has_windows { sections.push(window_section(books, chosen)) }
  if layout.longest > 0 {
    sections.push(longest_section(books, chosen, layout.longest))
  }

  if writes_off { sections.push(gap_section(books, of_gaps)) }
  sections.push(unplaced_section(books, of_unplaced))
  sections.push(tally(books, layout.stage == :final))
  joined(sections)
}

// Keeps them all if there's no name.
fn of_guest(vcpus: [VcpuId], guest: Text?) -> List<VcpuId> {
  proved require vcpus.all_distinct(vcpu => vcpu)
  claim result.all_distinct(vcpu => vcpu)
  claim every vcpu: VcpuId {
    result.has(vcpu) == (vcpus.has(vcpu) and (guest else vcpu.guest) == vcpu.guest)
  }

  vcpus.filter(vcpu => guest is none or guest == vcpu.guest)
}

// True if they're just the vCPUs with a ledger whose guest has this name, on whatever host. With no
// name, that's all that have a ledger.
spec fn are_of(vcpus: [VcpuId], books: Books, guest: Text?) -> Bool {
  every vcpu: VcpuId {
    vcpus.has(vcpu) == (books.ledgers.has(vcpu) and (guest else vcpu.guest) == vcpu.guest)
  }
}

fn joined(sections: [Text]) -> Text {
  claim every one in sections { result.contains(one) }
  claim if sections.last() is some(last) { result.ends_with(last) }

  sections.join("\n")
}

fn vcpu_section(books: Books, vcpus: [VcpuId], figures: [Figure]) -> Text {
  rows = vcpus.map(vcpu => {
    account = books.ledgers[vcpu].account
    last_state: Text = if account.state() is some(state) {
      "{state.name} since {seconds(account.timeline.now())}"
    } else {
      "unknown"
    }

    vcpu_cells(vcpu) + times_of(books, [vcpu]).cells(figures) + [last_state]
  })

  section("Seconds per vCPU", vcpu_columns + columns_for(figures) + [:left("LAST STATE")], rows)
}

// `vcpus` is sorted, so those of one guest are together.
fn guest_section(books: Books, vcpus: [VcpuId], figures: [Figure]) -> Text {
  var rows = List<List<Text>>()
  for members in vcpus.chunks_by(vcpu => (vcpu.host, vcpu.guest)) {
    guest: List<Text> = [members[0].host, members[0].guest, "{members.size}"]
    rows.push(guest + times_of(books, members).cells(figures))
  }

  guest_columns: List<Column> = [:left("HOST"), :left("GUEST"), :right("VCPUS")]
  section("Seconds per guest", guest_columns + columns_for(figures), rows)
}

// Adds these vCPUs' times together.
fn times_of(books: Books, vcpus: [VcpuId]) -> Times {
  var times = Times.new()
  for vcpu in vcpus { times.add(books.ledgers[vcpu].account) }
  times
}

fn window_section(books: Books, vcpus: [VcpuId]) -> Text {
  var rows = List<List<Text>>()
  for vcpu in vcpus {
    timeline = books.ledgers[vcpu].account.timeline
    for window in timeline.closed { rows.push(window_row(vcpu, window, "closed")) }
    if timeline.open.start < timeline.open.end {
      rows.push(window_row(vcpu, timeline.open, "open"))
    }
  }

  section(
    "Seconds per window",
    vcpu_columns + span_columns + columns_for(without_uncounted) + [:left("WINDOW")],
    rows,
  )
}

fn window_row(vcpu: VcpuId, window: Window, status: Str) -> List<Text> {
  vcpu_cells(vcpu)
    + [seconds(window.start), seconds(window.end)]
    + Times.new(window.totals).cells(without_uncounted)
    + [status]
}

fn longest_section(books: Books, vcpus: [VcpuId], count: Size) -> Text {
  proved require are_known(vcpus, books)
  claim last section(_, _, rows) returned table
    and result == table
    and rows == longest(all_waits(books, vcpus), count).map(wait => wait_row(wait))

  rows = longest(all_waits(books, vcpus), count).map(wait => wait_row(wait))
  section("Longest steal intervals", vcpu_columns + span_columns + [:right("STEAL")], rows)
}

fn wait_row(wait: Listed<Interval>) -> List<Text> {
  Interval { start, end } = wait.item
  vcpu_cells(wait.vcpu) + [seconds(start), seconds(end), seconds(end - start)]
}

fn gap_section(books: Books, vcpus: [VcpuId]) -> Text {
  proved require are_known(vcpus, books)
  claim last section(_, _, rows) returned table
    and result == table
    and rows == all_gaps(books, vcpus).map(listed => gap_row(listed))

  rows = all_gaps(books, vcpus).map(listed => gap_row(listed))
  number_columns: List<Column> = [:right("FIRST"), :right("LAST")]
  section(
    "Gaps written off",
    vcpu_columns + number_columns + span_columns + [:right("SECONDS")],
    rows,
  )
}

fn gap_row(listed: Listed<WriteOff>) -> List<Text> {
  WriteOff { gap, start, end } = listed.item
  length: Micros? = if start is some(from) and end is some(to) { to - from } else { none }
  vcpu_cells(listed.vcpu)
    + ["{gap.first}", "{gap.last}"]
    + [start, end, length].map(time => if time is some(known) { seconds(known) } else { "-" })
}

fn unplaced_section(books: Books, vcpus: [VcpuId]) -> Text {
  proved require are_known(vcpus, books)
  claim last section(_, _, rows) returned table
    and result == table
    and rows == all_unplaced(books, vcpus).map(listed => unplaced_row(listed))

  columns: List<Column> = [
    :right("NUMBER"),
    :right("TIME"),
    :left("FROM"),
    :left("TO"),
    :left("WHY"),
  ]
  rows = all_unplaced(books, vcpus).map(listed => unplaced_row(listed))
  section("Transitions that couldn't be placed", vcpu_columns + columns, rows)
}

fn unplaced_row(listed: Listed<Unplaced>) -> List<Text> {
  Transition { number, time, from, to } = listed.item.transition
  vcpu_cells(listed.vcpu) + ["{number}", seconds(time), from.name, to.name, listed.item.why]
}

fn tally(books: Books, is_final: Bool) -> Text {
  claim result.starts_with(
    "{books.placed_count()} placed, {books.unplaced_count()} not placed, {books.repeats} repeat"
  )
  claim result.ends_with(
    if is_final {
      " ignored{gap_tally(books)}\n"
    } else {
      "{gap_tally(books)}, {books.to_arrive_count()} still to arrive\n"
    }
  )

  repeats = if books.repeats == 1 { "1 repeat" } else { "{books.repeats} repeats" }
  counts = "{books.placed_count()} placed, {books.unplaced_count()} not placed, {repeats} ignored{gap_tally(books)}"
  if is_final { "{counts}\n" } else { "{counts}, {books.to_arrive_count()} still to arrive\n" }
}

fn gap_tally(books: Books) -> Text {
  claim if books.census.writes_off {
    result.starts_with(", {books.gap_count()} gap")
  } else {
    result == ""
  }

  if not books.census.writes_off { return "" }
  count = books.gap_count()
  if count == 1 { ", 1 gap written off" } else { ", {count} gaps written off" }
}

const vcpu_columns: List<Column> = [:left("HOST"), :left("GUEST"), :right("VCPU")]
const span_columns: List<Column> = [:right("START"), :right("END")]

fn vcpu_cells(vcpu: VcpuId) -> List<Text> { [vcpu.host, vcpu.guest, "{vcpu.index}"] }
