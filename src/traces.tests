import ./helpers { traces_of }

test "lines are grouped by host, guest and vCPU" {
  traces = traces_of("""
    # A comment, and a blank line.

    1.5 ash web 0 1 halted runnable
    7 elm web 0 1 running halted
      1.500002\tash  web 0 2 runnable running
    """)
  expect traces.by_vcpu.size == 2
  expect traces.by_vcpu[VcpuId { host: "ash", guest: "web", index: 0 }] == [
    Transition { number: 1, time: 1_500_000, from: :halted, to: :runnable },
    Transition { number: 2, time: 1_500_002, from: :runnable, to: :running },
  ]
}

test "a line that can't be read says why" {
  expect traces_of("1 ash web 0 1 halted") fails :field_count
  expect traces_of("1 ash web 0 1 halted running now") fails :field_count
  expect traces_of("1 ash w\u{1b}b 0 1 halted running") fails :bad_name
  expect traces_of("1 ash web -1 1 halted running") fails :bad_vcpu
  expect traces_of("1 ash web 0 0 halted running") fails :bad_number
  expect traces_of("1 ash web 0 9223372036854775808 halted running") fails :bad_number
  expect traces_of("1 ash web 0 1 asleep running") fails :bad_state
  expect traces_of("1 ash web 0 1 halted Running") fails :bad_state

  var traces = Traces.new()
  expect traces.add_line([0xff]) fails :not_utf8
}

test "a comment that ends in a bare CR doesn't hide the transitions after it" {
  expect traces_of(
    "# ash\r1 ash web 0 1 halted runnable\r2 ash web 0 2 runnable running\r"
  ) fails :bare_cr
}

type LineKind = transition | comment | blank

table Ending | text: Str {
  lf         | "\n"
  cr_lf      | "\r\n"
  cr_cr_lf   | "\r\r\n"
  lf_cr      | "\n\r"
  cr         | "\r"
}

test "however its lines end, a trace is read whole, or is refused for a bare CR" (
  lines: List<(LineKind, Ending)>,
) {
  var text = "", numbers = List<Int>()
  for i, (kind, ending) in lines {
    match kind {
      :transition => {
        text.add("0 ash web 0 {i + 1} halted runnable")
        numbers.push(i + 1)
      }
      :comment => text.add("# 0 ash web 0 {i + 1} halted runnable")
      :blank => {}
    }

    text.add(ending.text)
  }

  traces = traces_of(text) catch problem {
    expect problem == :bare_cr and lines.any(line => line.1 == :cr)
    return
  }

  expect traces.by_vcpu.values().flat_map(all => all.map(one => one.number)) == numbers
}

test "a time is never rounded or clamped" {
  expect parse_time("100000000000") == 100_000_000_000_000_000
  time = each("-0.000001", "0.0000001", "100000000000.000001", "99999999999999999999", "1s")
  expect traces_of("{time} ash web 0 1 halted running") fails :bad_time
}

test "any transition is read as it was written" (index: Size, written: Transition) {
  time = "{written.time / 1_000_000}.{(written.time % 1_000_000).zero_pad(6)}"
  line = "{time} ash web {index} {written.number} {written.from.name} {written.to.name}"
  expect parse_line(line) == (VcpuId { host: "ash", guest: "web", index }, written)
}

test "a damaged line is read or refused, without a panic" (position: u8, byte: u8?) {
  var line = copy "12.000345 ash web 0 17 halted runnable".bytes, traces = Traces.new()
  at = Int(position) % line.size
  if byte is some(new) { line[at] = new } else { line.truncate(at) }
  _ = traces.add_line(line) catch _ { expect traces.by_vcpu.is_empty() }
}
