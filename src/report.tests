import ./census { Census }
import ./helpers { traces_of }

fn books_of(trace: Str, writes_off: Bool = false) -> Books {
  traces = traces_of(trace)
  var books = Books.new(1_000_000, Census.of(traces, writes_off))
  for vcpu, transitions in traces.by_vcpu {
    for transition in transitions { _ = books.record(vcpu, transition) }
  }

  books
}

test "vCPUs are sorted and added up by guest, and the longest intervals come first" {
  books = books_of("""
    5 elm web 0 1 running runnable
    5.5 elm web 0 2 runnable running
    0 ash web 10 1 halted runnable
    0.5 ash web 10 2 runnable running
    1.5 ash web 10 3 running runnable
    0 ash web 2 1 running halted
    1 ash web 2 2 halted runnable
    1.000001 ash web 2 3 runnable running
    2 ash web 2 4 running runnable
    4 ash web 2 5 runnable running
    9 ash db 0 1 running halted
    """)
  expect render(books, Layout { longest: 3, stage: :final }) == """
    == Final ==
    Seconds per vCPU
    HOST  GUEST  VCPU     STEAL   RUNNING    HALTED  STEAL%  LAST STATE
    ash   db        0  0.000000  0.000000  0.000000       -  halted since 9.000000
    ash   web       2  2.000001  0.999999  1.000000    50.0  running since 4.000000
    ash   web      10  0.500000  1.000000  0.000000    33.3  runnable since 1.500000
    elm   web       0  0.500000  0.000000  0.000000   100.0  running since 5.500000

    Seconds per guest
    HOST  GUEST  VCPUS     STEAL   RUNNING    HALTED  STEAL%
    ash   db         1  0.000000  0.000000  0.000000       -
    ash   web        2  2.500001  1.999999  1.000000    45.5
    elm   web        1  0.500000  0.000000  0.000000   100.0

    Longest steal intervals
    HOST  GUEST  VCPU     START       END     STEAL
    ash   web       2  2.000000  4.000000  2.000000
    ash   web      10  0.000000  0.500000  0.500000
    elm   web       0  5.000000  5.500000  0.500000

    Transitions that couldn't be placed: none

    11 placed, 0 not placed, 0 repeats ignored

    """
}

test "a guest's total may be too large for an Int" {
  var trace = ""
  for index in 0..100 {
    trace.add("0 ash web {index} 1 halted runnable\n")
    trace.add("100000000000 ash web {index} 2 runnable running\n")
  }

  expect render(books_of(trace), Layout { longest: 0 })
    .contains("ash   web      100  10000000000000.000000  0.000000  0.000000   100.0\n")
}

test "so may its uncounted time" {
  var trace = ""
  for index in 0..100 {
    trace.add("0 ash web {index} 1 halted runnable\n")
    trace.add("100000000000 ash web {index} 3 runnable running\n")
  }

  expect render(books_of(trace, writes_off: true), Layout { longest: 0 })
    .contains("ash   web      100  0.000000  0.000000  0.000000  10000000000000.000000       -\n")
}

test "each transition that isn't placed is listed once, with the reason" {
  books = books_of("""
    1 ash web 0 1 halted runnable
    2 ash web 0 2 halted running
    0.5 ash web 0 3 running halted
    3 ash web 0 4 halted halted
    8 ash web 0 7 running halted
    8 ash web 0 7 running halted
    7 ash web 0 7 running halted
    6 ash web 0 6 runnable running
    9 ash web 0 8 halted runnable
    1.5 ash web 1 1 halted runnable
    1 ash web 1 1 halted runnable
    """)
  text = render(books, Layout { longest: 1, stage: :final })
  expect text.contains("0  0.000000  0.000000  0.000000       -  unknown\n")
  expect text.ends_with("""
    Longest steal intervals: none

    Transitions that couldn't be placed
    HOST  GUEST  VCPU  NUMBER      TIME  FROM      TO        WHY
    ash   web       0       2  2.000000  halted    running   the vCPU was runnable
    ash   web       0       3  0.500000  running   halted    it's earlier than the last one placed, at 1.000000
    ash   web       0       4  3.000000  halted    halted    it doesn't change the state
    ash   web       0       6  6.000000  runnable  running   held: number 5 hasn't arrived
    ash   web       0       7  7.000000  running   halted    its number is shared
    ash   web       0       7  8.000000  running   halted    its number is shared
    ash   web       0       8  9.000000  halted    runnable  held: number 5 hasn't arrived
    ash   web       1       1  1.000000  halted    runnable  its number is shared
    ash   web       1       1  1.500000  halted    runnable  its number is shared

    1 placed, 9 not placed, 1 repeat ignored

    """)
}

test "windows are listed on request" {
  books = books_of("""
    0.5 ash web 0 1 halted runnable
    0.75 ash web 0 2 runnable running
    4.25 ash web 0 3 running halted
    """)
  expect render(books, Layout { longest: 0, has_windows: true }).contains("""
    Seconds per window
    HOST  GUEST  VCPU     START       END     STEAL   RUNNING    HALTED  STEAL%  WINDOW
    ash   web       0  0.500000  1.000000  0.250000  0.250000  0.000000    50.0  closed
    ash   web       0  1.000000  4.000000  0.000000  3.000000  0.000000     0.0  closed
    ash   web       0  4.000000  4.250000  0.000000  0.250000  0.000000     0.0  open

    Transitions
    """)
}

test "a report that isn't final says what's still to arrive, even if nothing is" {
  books = books_of("1 ash web 0 1 halted runnable\n1.0 ash web 0 1 halted runnable")
  expect render(books, Layout { longest: 0 })
    .ends_with("\n1 placed, 0 not placed, 1 repeat ignored, 0 still to arrive\n")
}
