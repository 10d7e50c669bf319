import ./gaps { Gap }
import ./helpers { traces_of }

fn shared_in(census: Census, host: Str, index: Size) -> List<Int> {
  census.shared_numbers(VcpuId { host, guest: "db", index }).keys().sorted()
}

test "a number is shared if one vCPU's transitions differ in time, FROM or TO" {
  census = Census.of(traces_of("""
    1 ash db 0 1 halted runnable
    2 ash db 0 2 runnable running
    3 ash db 0 3 running halted
    4.5 ash db 0 4 halted runnable
    5 ash db 0 5 runnable running
    3 ash db 0 3 running runnable
    2 ash db 0 2 halted running
    1.000001 ash db 0 1 halted runnable
    4.500000 ash db 0 4 halted runnable
    6 ash db 1 5 runnable running
    7 elm db 0 5 runnable running
    """))
  expect census.size == 10
  expect shared_in(census, "ash", 0) == [1, 2, 3]
  expect shared_in(census, "ash", 1).is_empty() and shared_in(census, "elm", 0).is_empty()
}

test "each vCPU's gaps are found, but only if they're to be written off" {
  traces = traces_of("""
    6 ash db 0 6 runnable running
    1 ash db 0 1 halted runnable
    3 ash db 0 3 running halted
    3 ash db 0 3 running runnable
    2 ash db 1 2 runnable running
    """)
  vcpu = VcpuId { host: "ash", guest: "db", index: 0 }
  census = Census.of(traces, writes_off: true)
  expect census.gaps(vcpu).runs == [Gap { first: 2, last: 2 }, Gap { first: 4, last: 5 }]
  expect census.gaps(VcpuId { ..vcpu, index: 1 }).runs == [Gap { first: 1, last: 1 }]
  expect census.size == 5 and Census.of(traces).gaps(vcpu).runs.is_empty()
}
