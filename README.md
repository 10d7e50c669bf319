# steal-ledger

Shows how long each virtual CPU sat ready to run while another guest held its core. It reads scheduler traces from several hosts, and starts one runner per vCPU to replay them at the recorded pace. The runners report to a single accountant, which counts each interval once, even though their hiccups make transitions arrive late, early or twice.

    $ stet build
    $ tmp/main --longest 2 samples/ash.trace samples/elm.trace
    == Final ==
    Seconds per vCPU
    HOST  GUEST  VCPU     STEAL   RUNNING    HALTED  STEAL%  LAST STATE
    ash   db        0  0.900000  1.100000  0.000000    45.0  halted since 102.000000
    ash   web       0  0.400000  0.350000  0.000000    53.3  halted since 100.750000
    ash   web       1  0.650000  0.550000  0.000000    54.2  halted since 101.300000
    elm   mail      0  0.020000  0.000000  0.000000   100.0  running since 7.020000

    Seconds per guest
    HOST  GUEST  VCPUS     STEAL   RUNNING    HALTED  STEAL%
    ash   db         1  0.900000  1.100000  0.000000    45.0
    ash   web        2  1.050000  0.900000  0.000000    53.8
    elm   mail       1  0.020000  0.000000  0.000000   100.0

    Longest steal intervals
    HOST  GUEST  VCPU       START         END     STEAL
    ash   db        0  100.400000  101.300000  0.900000
    ash   web       1  100.100000  100.750000  0.650000

    Transitions that couldn't be placed
    HOST  GUEST  VCPU  NUMBER      TIME  FROM    TO        WHY
    elm   mail      0       4  8.500000  halted  runnable  held: number 3 hasn't arrived

    12 placed, 1 not placed, 0 repeats ignored

During the replay, Ctrl-\ or SIGUSR1 prints a report so far. Ctrl-C or SIGTERM prints one and stops.

| Option | Default | Meaning |
|-|-|-|
| `--speed N` | 1 | Replay N times as fast as recorded. |
| `--hiccups N` | 5 | The percentage of reports that a runner has to retry, from 0 to 99. |
| `--seed N` | 1 | Chooses which reports those are. |
| `--longest N` | 10 | How many of the longest steal intervals to list. |
| `--window TIME` | 1s | The length of a window. |
| `--show-windows` | | Also list each vCPU's windows. |

The exit code is 0 if every transition was placed, 1 if some weren't, 2 for a bad trace or option, and 3 if the report couldn't be written.

## Traces

Each line is one transition: `SECONDS HOST GUEST VCPU NUMBER FROM TO`. Blank lines, and lines that begin with `#`, are skipped.

- SECONDS is the time on the host's clock, from 0 to 100000000000, with at most 6 decimal places.
- NUMBER counts that vCPU's transitions, from 1.
- FROM and TO are `runnable`, `running` or `halted`. The time spent runnable is steal time.

The lines may be in any order, and in any of the files. The traces are kept in memory: ten million transitions take about 800 MB.

## What's proved

These hold for each vCPU's ledger, whatever is recorded in it and in whatever order.

- Recording a transition again changes nothing.
- Nothing is counted when a transition arrives early. It's held only while one before it is missing.
- Steal, running and halted time are each exactly the sum of the intervals between consecutive placed transitions.
- In every window, those three add up to exactly its length. Windows don't overlap, and the totals are theirs, so steal never exceeds the time that has passed on the host's clock.
- The ledger never loses a transition, or makes one up. In its turn, a transition is placed if it changes the state, starts from the known state and doesn't go back in time. Otherwise it's kept as a contradiction.

## What's only tested

- Reading the traces, the pace of the replay, the hiccups and the signals.
- Where windows begin and end, and that the order of arrival makes no difference to the final ledger when no two transitions share a number.
- The report: the sums per guest, the longest intervals, and that it lists every transition that wasn't placed. It's compared with a model, on generated traces.
- The runners and the accountant together. A simulation checks the windows at every step, and that some sequential order of the runners' reports explains the final ledger.
