// Turns the books into the report that the operator reads.
import ./account { Contradiction, Interval, WriteOff }
import ./books { Books }
import ./figures { Figure, Times, columns_for, without_uncounted }
import ./formatting { Column, seconds, section }
import ./ledger { Ledger }
import ./timeline { Window }
import ./transition { Micros, Transition, VcpuId }

// When a report is made. A choice of guest narrows its tables, but mustn't leave any damage
// unreported. So a run's last report has every guest's unplaced transitions, and a final one has
// every guest's gaps too.
pub table Stage | heading: Str          | has_all_unplaced: Bool | has_all_gaps: Bool {
  so_far        | "== So far =="        | false                  | false
  stopped       | "== Stopped early ==" | true                   | false
  final         | "== Final =="         | true                   | true
}

pub data Layout {
  longest: Size,
  has_windows: Bool = false,
  guest: Text? = none,  // The name of the guests to report on, if that isn't all of them.
  stage: Stage = :so_far,
}

pub fn render(books: Books, layout: Layout) -> Text {
  // Whatever the layout, it lists the transitions that aren't placed, and ends with the counts.
  claim result.ends_with(tally(books, layout.stage == :final))
  claim any unplaced_section(listed, shown) returned table {
    identical(listed, books)
      and are_of(shown, books, if layout.stage == :so_far { layout.guest } else { none })
      and result.contains(table)
  }

  claim layout.longest == 0 or any longest_section(listed, shown, count) returned table {
    identical(listed, books)
      and are_of(shown, books, layout.guest)
      and count == layout.longest
      and result.contains(table)
  }

  claim not books.census.writes_off or any gap_section(listed, shown) returned table {
    identical(listed, books)
      and are_of(shown, books, if layout.stage == :final { none } else { layout.guest })
      and result.contains(table)
  }

  vcpus = books.ledgers.keys().sorted()
  proof permutation_distinct(vcpus, books.ledgers.keys(), vcpu => vcpu)
  chosen = of_guest(vcpus, layout.guest)
  of_gaps = if layout.stage.has_all_gaps { vcpus } else { chosen }
  of_unplaced = if layout.stage.has_all_unplaced { vcpus } else { chosen }
  writes_off = books.census.writes_off
  figures: [Figure] = if writes_off { Figure.all } else { without_uncounted }

  var sections: List<Text> = [layout.stage.heading]
  sections.push(vcpu_section(books, chosen, figures))
  sections.push(guest_section(books, chosen, figures))
  if layout.has_windows { sections.push(window_section(books, chosen)) }
  if layout.longest > 0 {
    sections.push(longest_section(books, chosen, layout.longest))
  }

  if writes_off { sections.push(gap_section(books, of_gaps)) }
  sections.push(unplaced_section(books, of_unplaced))
  sections.push(tally(books, layout.stage == :final))
  joined(sections)
}

// Keeps them all if there's no name.
fn of_guest(vcpus: [VcpuId], guest: Text?) -> List<VcpuId> {
  proved require vcpus.all_distinct(vcpu => vcpu)
  claim result.all_distinct(vcpu => vcpu)
  claim every vcpu: VcpuId {
    result.has(vcpu) == (vcpus.has(vcpu) and (guest else vcpu.guest) == vcpu.guest)
  }

  vcpus.filter(vcpu => guest is none or guest == vcpu.guest)
}

// True if each has a ledger, and none is there twice.
spec fn are_known(vcpus: [VcpuId], books: Books) -> Bool {
  vcpus.all_distinct(vcpu => vcpu) and every vcpu in vcpus { books.ledgers.has(vcpu) }
}

// True if they're just the vCPUs with a ledger whose guest has this name, on whatever host. With no
// name, that's all that have a ledger.
spec fn are_of(vcpus: [VcpuId], books: Books, guest: Text?) -> Bool {
  every vcpu: VcpuId {
    vcpus.has(vcpu) == (books.ledgers.has(vcpu) and (guest else vcpu.guest) == vcpu.guest)
  }
}

fn joined(sections: [Text]) -> Text {
  claim every one in sections { result.contains(one) }
  claim if sections.last() is some(last) { result.ends_with(last) }

  sections.join("\n")
}

fn vcpu_section(books: Books, vcpus: [VcpuId], figures: [Figure]) -> Text {
  rows = vcpus.map(vcpu => {
    account = books.ledgers[vcpu].account
    last_state: Text = if account.state() is some(state) {
      "{state.name} since {seconds(account.timeline.now())}"
    } else {
      "unknown"
    }

    vcpu_cells(vcpu) + times_of(books, [vcpu]).cells(figures) + [last_state]
  })

  section("Seconds per vCPU", vcpu_columns + columns_for(figures) + [:left("LAST STATE")], rows)
}

// `vcpus` is sorted, so those of one guest are together.
fn guest_section(books: Books, vcpus: [VcpuId], figures: [Figure]) -> Text {
  var rows = List<List<Text>>()
  for members in vcpus.chunks_by(vcpu => (vcpu.host, vcpu.guest)) {
    guest: List<Text> = [members[0].host, members[0].guest, "{members.size}"]
    rows.push(guest + times_of(books, members).cells(figures))
  }

  guest_columns: List<Column> = [:left("HOST"), :left("GUEST"), :right("VCPUS")]
  section("Seconds per guest", guest_columns + columns_for(figures), rows)
}

// Adds these vCPUs' times together.
fn times_of(books: Books, vcpus: [VcpuId]) -> Times {
  var times = Times.new()
  for vcpu in vcpus { times.add(books.ledgers[vcpu].account) }
  times
}

fn window_section(books: Books, vcpus: [VcpuId]) -> Text {
  var rows = List<List<Text>>()
  for vcpu in vcpus {
    timeline = books.ledgers[vcpu].account.timeline
    for window in timeline.closed { rows.push(window_row(vcpu, window, "closed")) }
    if timeline.open.start < timeline.open.end {
      rows.push(window_row(vcpu, timeline.open, "open"))
    }
  }

  section(
    "Seconds per window",
    vcpu_columns + span_columns + columns_for(without_uncounted) + [:left("WINDOW")],
    rows,
  )
}

fn window_row(vcpu: VcpuId, window: Window, status: Str) -> List<Text> {
  vcpu_cells(vcpu)
    + [seconds(window.start), seconds(window.end)]
    + Times.new(window.totals).cells(without_uncounted)
    + [status]
}

fn longest_section(books: Books, vcpus: [VcpuId], count: Size) -> Text {
  proved require are_known(vcpus, books)
  claim last section(_, _, rows) returned table
    and result == table
    and rows == longest(all_waits(books, vcpus), count).map(wait => wait_row(wait))

  rows = longest(all_waits(books, vcpus), count).map(wait => wait_row(wait))
  section("Longest steal intervals", vcpu_columns + span_columns + [:right("STEAL")], rows)
}

data Wait { vcpu: read VcpuId, interval: Interval }

spec fn Wait.length(self) -> Int { @interval.end - @interval.start }

fn wait_row(wait: Wait) -> List<Text> {
  Interval { start, end } = wait.interval
  vcpu_cells(wait.vcpu) + [seconds(start), seconds(end), seconds(end - start)]
}

// Lists these vCPUs' steal intervals, in order of vCPU and then of time.
fn all_waits(books: Books, vcpus: [VcpuId]) -> List<Wait> {
  proved require are_known(vcpus, books)
  claim every vcpu: VcpuId {
    result.filter(wait => wait.vcpu == vcpu).map(wait => wait.interval)
      == if vcpus.has(vcpu) { books.waits(vcpu) } else { [] }
  }

  var waits = List<Wait>()
  for at, vcpu in vcpus {
    invariant every owner: VcpuId {
      waits.filter(wait => wait.vcpu == owner).map(wait => wait.interval)
        == if vcpus[..at].has(owner) { books.waits(owner) } else { [] }
    }

    intervals = books.ledgers[vcpu].account.steal_intervals()
    more = intervals.map(interval => Wait { vcpu, interval })
    prove not vcpus[..at].has(vcpu)
    prove every owner: VcpuId {
      more.filter(wait => wait.vcpu == owner).map(wait => wait.interval)
        == if owner == vcpu { intervals } else { [] }
    }

    waits.append(more)
  }

  waits
}

// Returns the `count` longest, longest first.
fn longest(take waits: List<Wait>, count: Size) -> List<Wait> {
  claim result.size == min(count, (old waits).size)
  claim every i in 1..result.size { result[i - 1].length() >= result[i].length() }

  // None is made up or listed twice, and none that's left out is longer than one that's listed.
  claim every wait in result { result.count_of(wait) <= (old waits).count_of(wait) }
  claim every wait in old waits {
    result.has(wait) or every listed in result { wait.length() <= listed.length() }
  }

  // The sort is stable, so ties stay in order.
  waits.sort_by_int(wait => wait.interval.start - wait.interval.end)
  waits.truncate(count)
  waits
}

fn gap_section(books: Books, vcpus: [VcpuId]) -> Text {
  proved require are_known(vcpus, books)
  claim last section(_, _, rows) returned table
    and result == table
    and rows == all_gaps(books, vcpus).map(item => gap_row(item))

  rows = all_gaps(books, vcpus).map(item => gap_row(item))
  number_columns: List<Column> = [:right("FIRST"), :right("LAST")]
  section(
    "Gaps written off",
    vcpu_columns + number_columns + span_columns + [:right("SECONDS")],
    rows,
  )
}

data ListedGap { vcpu: read VcpuId, write_off: WriteOff }

// Lists these vCPUs' gaps that have been written off, in order of vCPU and then of number.
fn all_gaps(books: Books, vcpus: [VcpuId]) -> List<ListedGap> {
  proved require are_known(vcpus, books)
  claim every vcpu: VcpuId {
    result.filter(item => item.vcpu == vcpu).map(item => item.write_off.gap)
      == if vcpus.has(vcpu) { books.gaps_written_off(vcpu) } else { [] }
  }

  var items = List<ListedGap>()
  for at, vcpu in vcpus {
    invariant every owner: VcpuId {
      items.filter(item => item.vcpu == owner).map(item => item.write_off.gap)
        == if vcpus[..at].has(owner) { books.gaps_written_off(owner) } else { [] }
    }

    found = books.ledgers[vcpu].account.write_offs()
    more = found.map(write_off => ListedGap { vcpu, write_off })
    prove not vcpus[..at].has(vcpu)
    prove every owner: VcpuId {
      more.filter(item => item.vcpu == owner).map(item => item.write_off.gap)
        == if owner == vcpu { found.map(one => one.gap) } else { [] }
    }

    items.append(more)
  }

  items
}

fn gap_row(item: ListedGap) -> List<Text> {
  WriteOff { gap, start, end } = item.write_off
  length: Micros? = if start is some(from) and end is some(to) { to - from } else { none }
  vcpu_cells(item.vcpu)
    + ["{gap.first}", "{gap.last}"]
    + [start, end, length].map(time => if time is some(known) { seconds(known) } else { "-" })
}

fn unplaced_section(books: Books, vcpus: [VcpuId]) -> Text {
  proved require are_known(vcpus, books)
  claim last section(_, _, rows) returned table
    and result == table
    and rows == all_unplaced(books, vcpus).map(item => unplaced_row(item))

  columns: List<Column> = [
    :right("NUMBER"),
    :right("TIME"),
    :left("FROM"),
    :left("TO"),
    :left("WHY"),
  ]
  rows = all_unplaced(books, vcpus).map(item => unplaced_row(item))
  section("Transitions that couldn't be placed", vcpu_columns + columns, rows)
}

data Unplaced { vcpu: read VcpuId, transition: Transition, why: Text }

fn unplaced_row(item: Unplaced) -> List<Text> {
  Transition { number, time, from, to } = item.transition
  vcpu_cells(item.vcpu) + ["{number}", seconds(time), from.name, to.name, item.why]
}

// Lists each of these vCPUs' transitions that isn't placed exactly once, and no other.
fn all_unplaced(books: Books, vcpus: [VcpuId]) -> List<Unplaced> {
  proved require are_known(vcpus, books)
  claim every vcpu: VcpuId {
    every transition: Transition {
      result.count(item => item.vcpu == vcpu and item.transition == transition)
        == if vcpus.has(vcpu) and books.is_unplaced(vcpu, transition) { 1 } else { 0 }
    }
  }

  claim if is_permutation(vcpus, books.ledgers.keys()) {
    result.size == books.ledgers.values().sum(one => one.unplaced_count())
  }

  var items = List<Unplaced>()
  for at, vcpu in vcpus {
    invariant every owner: VcpuId {
      every transition: Transition {
        items.count(item => item.vcpu == owner and item.transition == transition)
          == if books.is_unplaced(owner, transition) { vcpus[..at].count_of(owner) } else { 0 }
      }
    }

    invariant items.size
      == vcpus[..at].sum(done => books.ledgers.get(done)?.unplaced_count() else 0)

    found = unplaced(books.ledgers[vcpu])
    more = found.map(((transition, why)) => Unplaced { vcpu, transition, why })
    prove every owner: VcpuId {
      every transition: Transition {
        more.count(item => item.vcpu == owner and item.transition == transition)
          == if owner == vcpu { found.count(item => item.0 == transition) } else { 0 }
      }
    }

    items.append(more)
  }

  prove every vcpu: VcpuId {
    vcpus.count_of(vcpu) == if vcpus.has(vcpu) { 1 } else { 0 }
  } by {
    counts_once(vcpus, vcpu)
  }

  items
}

proof fn counts_once(vcpus: [VcpuId], vcpu: VcpuId) {
  require every j in 0..vcpus.size {
    every i in 0..j { vcpus[i] != vcpus[j] }
  }

  claim vcpus.count_of(vcpu) == if vcpus.has(vcpu) { 1 } else { 0 }
}

// Returns each transition that isn't placed, with the reason, in order of number.
fn unplaced(ledger: Ledger) -> List<(Transition, Text)> {
  claim every transition: Transition {
    result.count(item => item.0 == transition) == if ledger.is_unplaced(transition) { 1 } else { 0 }
  }

  claim result.size == ledger.unplaced_count()

  var found = List<(Transition, Text)>()
  for rival in ledger.conflicts {
    invariant every transition: Transition {
      found.count(item => item.0 == transition)
        == if ledger.conflicts.has(transition) and not _rest.has(transition) { 1 } else { 0 }
    }

    found.push((rival, "its number is shared"))
  }

  // Only these can tie on their numbers, and the sort at the end is stable.
  found.sort_by(((transition, _)) => transition.sort_key())

  for at, entry in ledger.account.entries {
    invariant found.size
      == ledger.conflicts.size + ledger.account.entries[..at].count(done => done is :refused(_, _))
    invariant every transition: Transition {
      found.count(item => item.0 == transition)
        == if ledger.is_unplaced(transition)
            and (ledger.conflicts.has(transition)
              or transition.number <= account.last_number_in(ledger.account.entries[..at])) {
                1
              } else {
                0
              }
    }

    if entry is :refused(transition, why) { found.push((transition, explain(why))) }
  }

  for _, held in ledger.held {
    invariant every transition: Transition {
      found.count(item => item.0 == transition)
        == if ledger.is_unplaced(transition) and not _rest.has(transition.number) { 1 } else { 0 }
    }

    found.push((held, "held: number {ledger.account.last_number + 1} hasn't arrived"))
  }

  found.sort_by_int(((transition, _)) => transition.number)
  found
}

fn explain(contradiction: Contradiction) -> Text {
  match contradiction {
    :no_change => "it doesn't change the state"
    :goes_back(known_until) => "it's earlier than the last one placed, at {seconds(known_until)}"
    :wrong_state(known) => "the vCPU was {known.name}"
  }
}

fn tally(books: Books, is_final: Bool) -> Text {
  claim result.starts_with(
    "{books.placed_count()} placed, {books.unplaced_count()} not placed, {books.repeats} repeat"
  )
  claim result.ends_with(
    if is_final {
      " ignored{gap_tally(books)}\n"
    } else {
      "{gap_tally(books)}, {books.to_arrive_count()} still to arrive\n"
    }
  )

  repeats = if books.repeats == 1 { "1 repeat" } else { "{books.repeats} repeats" }
  counts = "{books.placed_count()} placed, {books.unplaced_count()} not placed, {repeats} ignored{gap_tally(books)}"
  if is_final { "{counts}\n" } else { "{counts}, {books.to_arrive_count()} still to arrive\n" }
}

fn gap_tally(books: Books) -> Text {
  claim if books.census.writes_off {
    result.starts_with(", {books.gap_count()} gap")
  } else {
    result == ""
  }

  if not books.census.writes_off { return "" }
  count = books.gap_count()
  if count == 1 { ", 1 gap written off" } else { ", {count} gaps written off" }
}

const vcpu_columns: List<Column> = [:left("HOST"), :left("GUEST"), :right("VCPU")]
const span_columns: List<Column> = [:right("START"), :right("END")]

fn vcpu_cells(vcpu: VcpuId) -> List<Text> { [vcpu.host, vcpu.guest, "{vcpu.index}"] }
