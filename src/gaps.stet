// The runs of numbers that one vCPU's traces have lost.
import ./transition { Number, Transition }

pub data Gap { first: Number, last: Number } where first <= last

pub spec fn Gap.covers(self, number: Int) -> Bool { @first <= number <= @last }

// A run is kept as its two ends, so its size costs nothing.
pub type Gaps { pub readonly runs: List<Gap> = [] }
  // They're in order, and each is a whole run, since no two touch.
  claim every j in 0..@runs.size {
    every i in 0..j { @runs[i].last + 1 < @runs[j].first }
  }

pub spec fn Gaps.covers(self, number: Int) -> Bool {
  any gap in @runs { gap.covers(number) }
}

// True if no transition has this number, but one has a higher number.
pub spec fn is_lost(number: Int, transitions: [Transition]) -> Bool {
  number >= 1
    and every transition in transitions { transition.number != number }
    and any transition in transitions { transition.number > number }
}

pub fn Gaps.new() -> Gaps {
  claim result.runs.is_empty()

  Gaps {}
}

pub fn Gaps.among(sorted: [Transition]) -> Gaps {
  proved require every j in 0..sorted.size {
    every i in 0..j { sorted[i].number <= sorted[j].number }
  }

  claim every number: Int { result.covers(number) == is_lost(number, sorted) }

  var runs = List<Gap>(), previous = 0
  for transition in sorted {
    if previous < transition.number - 1 {
      runs.push(Gap { first: previous + 1, last: transition.number - 1 })
    }

    previous = transition.number
  }

  Gaps { runs }
}

// Returns the gap that the number is in.
pub fn Gaps.around(self, number: Number) -> Gap? {
  claim (result is not none) == @covers(number)
  claim if result is some(gap) { @runs.has(gap) and gap.covers(number) }

  gap = try @runs.get(@runs.partition_point(run => run.last < number))
  if gap.first <= number { gap } else { none }
}

// There's only one way to divide some numbers into whole runs.
pub proof fn same_numbers_make_same_runs(a: Gaps, b: Gaps) {
  require every number: Int { a.covers(number) == b.covers(number) }
  claim a == b

  prove every i, gap in a.runs { b.runs.get(i) == gap } by { has_same_run(a, b, i) }
  prove every i, gap in b.runs { a.runs.get(i) == gap } by { has_same_run(b, a, i) }
}

proof fn has_same_run(a: Gaps, b: Gaps, at: Int) {
  require every number: Int { a.covers(number) == b.covers(number) }
  require 0 <= at < a.runs.size
  claim b.runs.get(at) == a.runs[at]

  if at > 0 { has_same_run(a, b, at - 1) }
  ours = a.runs[at]
  prove a.covers(ours.first) and b.covers(ours.first)
  theirs = b.runs[at]
  prove b.covers(theirs.first) and a.covers(theirs.first)
  prove not a.covers(ours.last + 1) and not b.covers(theirs.last + 1)
}
