// Reads scheduler traces, whose lines are `SECONDS HOST GUEST VCPU NUMBER FROM TO`.
import ./transition { Micros, Number, State, Transition, VcpuId }

type Seconds = Decimal(6)

pub table Problem | message: Str {
  not_utf8        | "the line isn't UTF-8"
  bare_cr         | "lines must end in LF or CR LF, and not in CR alone"
  field_count     | "expected SECONDS HOST GUEST VCPU NUMBER FROM TO"
  bad_time        | "the time must be from 0 to 100000000000 seconds, with at most 6 decimal places"
  bad_name        | "a host's or a guest's name has a control character"
  bad_vcpu        | "the vCPU must be a whole number, from 0"
  bad_number      | "the transition's number must be a whole number, from 1"
  bad_state       | "a state must be runnable, running or halted"
}

pub type Traces { pub readonly by_vcpu: Map<VcpuId, List<Transition>> = Map() }

pub fn Traces.new() -> Traces { Traces {} }

// Returns false for a comment or a blank line.
pub fn Traces.add_line(edit self, line: [u8]) -> Bool {
  content = line.trim()
  if content.has('\r') { fail Problem.bare_cr }  // A comment would hide the lines after it.
  if content.is_empty() or content.starts_with("#") { return false }
  (vcpu, transition) = parse_line(line.utf8() else fail Problem.not_utf8)
  @by_vcpu.get_or_insert(vcpu, []).push(transition)
  true
}

pub fn Traces.has_guest(self, name: Str) -> Bool { @by_vcpu.any((vcpu, _) => vcpu.guest == name) }

fn parse_line(line: Str) -> (VcpuId, Transition) {
  [time, host, guest, index, number, from, to] = line.words().list() else fail Problem.field_count
  vcpu = VcpuId {
    host: parse_name(host),
    guest: parse_name(guest),
    index: parse_index(index) else fail Problem.bad_vcpu,
  }

  transition = Transition {
    number: parse_number(number) else fail Problem.bad_number,
    time: parse_time(time) else fail Problem.bad_time,
    from: State.from_name(from) else fail Problem.bad_state,
    to: State.from_name(to) else fail Problem.bad_state,
  }

  (vcpu, transition)
}

fn parse_name(word: Str) -> Str {
  if word.chars.any(char => char.is_unsafe_to_print()) { fail Problem.bad_name }
  word
}

fn parse_index(word: Str) -> Size? { Size.of(try word.parse_digits(10)) }
fn parse_number(word: Str) -> Number? { Number.of(try word.parse_digits(10)) }
fn parse_time(word: Str) -> Micros? { Micros.of((try Seconds.read(word)).units) }
