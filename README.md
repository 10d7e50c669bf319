# steal-ledger

This command is for operators who are tuning an overcommitted host. It shows each virtual CPU's *steal time*, which is how long it sat ready to run while another guest held its core. It replays scheduler traces at the recorded pace, with one runner for each vCPU. The runners have simulated hiccups, so transitions can arrive late, early or twice, but each interval is counted once.

## Running it

Each line of a trace is one transition of one vCPU between the states `runnable`, `running` and `halted`. Time spent runnable is steal time.

    $ cat samples/ash.trace
    # Two guests share one core.
    # SECONDS HOST GUEST VCPU NUMBER FROM TO
    100.00 ash db  0 1 runnable running
    100.00 ash web 0 1 halted   runnable
    100.10 ash web 1 1 halted   runnable
    100.40 ash db  0 2 running  runnable
    100.40 ash web 0 2 runnable running
    100.75 ash web 0 3 running  halted
    100.75 ash web 1 2 runnable running
    101.30 ash web 1 3 running  halted
    101.30 ash db  0 3 runnable running
    102.00 ash db  0 4 running  halted

Build the command with `stet build`, and give it one or more traces. This one takes two seconds to replay.

    $ tmp/main samples/ash.trace
    == Final ==
    Seconds per vCPU
    HOST  GUEST  VCPU     STEAL   RUNNING    HALTED  STEAL%  LAST STATE
    ash   db        0  0.900000  1.100000  0.000000    45.0  halted since 102.000000
    ash   web       0  0.400000  0.350000  0.000000    53.3  halted since 100.750000
    ash   web       1  0.650000  0.550000  0.000000    54.2  halted since 101.300000

    Seconds per guest
    HOST  GUEST  VCPUS     STEAL   RUNNING    HALTED  STEAL%
    ash   db         1  0.900000  1.100000  0.000000    45.0
    ash   web        2  1.050000  0.900000  0.000000    53.8

    Longest steal intervals
    HOST  GUEST  VCPU       START         END     STEAL
    ash   db        0  100.400000  101.300000  0.900000
    ash   web       1  100.100000  100.750000  0.650000
    ash   web       0  100.000000  100.400000  0.400000

    Transitions that couldn't be placed: none

    10 placed, 0 not placed, 0 repeats ignored

So `db` waited 0.9 s for its core. A transition is *placed* once it has been fitted into its vCPU's history. One that comes too soon is *held* until those before it have arrived, and one that contradicts them is listed with the reason.

## What's proved

These rules hold for any transitions, however they arrive. They're about calls that finish, so there's no proof that the command ends, or that it never panics or runs out of memory. A *window* is a fixed slice of the host's clock, and shared numbers, lost numbers and gaps are explained under [Traces](#traces).

- **Arrival doesn't matter.** Neither the order nor a repeat changes what's recorded for a vCPU, and nor does asking for a report. Nothing is counted when a transition arrives early, and counted time is never taken back.
- **No transition is lost or made up.** In its turn, one is placed if it changes the state, starts from the known state and doesn't go back in time. Otherwise it's kept, with a reason that's true. One with a shared number is never placed or held. That no other number has two transitions is checked on every call.
- **The totals are exact.** Each is the sum of the intervals between consecutive placed transitions. With the uncounted time, they span a vCPU's first placed transition to its last.
- **Steal never exceeds wall time.** Windows don't overlap, and each has just the time that was spent within it, which adds up to its length.
- **Writing off makes up no time.** Only whole runs of lost numbers are written off, and only with `--write-off`. In the end each is in exactly one gap, and nothing is held. If lines are taken out of traces that were all placed, the rest are still placed, and no new interval is counted. That no transition has a lost number is checked on every call.
- **The lists are complete.** A report has one row for each unplaced transition that has arrived, and for each gap that has been written off. Its longest intervals really are the longest. `--guest` narrows these lists only as described below.
- **The counts are right.** Placed, not placed and still to arrive add up to the number of different transitions that were read. If the final report is written and no stop came, the exit code is 0 just when every transition that arrived is placed.
- **Each vCPU has one runner,** which is scheduled to report all of its transitions and no others, and skips none.

## What's only tested

- The proofs of the report stop at the rows of those lists. What's in each cell, the layout, the order of ties, and the tables per vCPU, per guest and per window are only tested. Most are compared with a model, on generated traces.
- It's only tested that the runners finish before the final report, and that their reports reach the ledgers. A simulation checks the windows at every step, and that some sequential order of the reports explains the final ledger.
- Generated traces show that the whole final report is the same at any pace and in any order of lines, and that choosing a guest changes none of its figures. That a report so far is given the guest's name is only tested too.
- So are reading the traces, the pace, the hiccups, the signals, the messages, most options' effects, and which failures give the exit codes 2 and 3.

`stet prove` checks the proofs, and `stet test --scripts` runs the tests. `slow/stopping.sh`, which stops very large reports, is run by hand.

## Options and exit codes

| Option | Default | Meaning |
|-|-|-|
| `--speed N` | 1 | Replay N times as fast as recorded. |
| `--hiccups N` | 5 | Make runners retry this percentage of reports, from 0 to 99. |
| `--seed N` | 1 | Choose which reports those are. |
| `--longest N` | 10 | List this many of the longest steal intervals. |
| `--window TIME` | 1s | Set the length of a window. |
| `--show-windows` | | Also list each vCPU's time, window by window. |
| `--write-off` | | Count what follows lost lines, and list the gaps. |
| `--guest NAME` | | Report on just the guests with this name. |

The exit code is 0 if every transition was placed, 1 if some weren't, 2 for a bad trace or option or a trace that may be cut short, and 3 if the report couldn't be written.

`--guest` takes one whole name, exactly as the traces spell it, and shows each host's guest of that name separately. An unknown name or a second `--guest` is refused before the replay. The last line, the exit code and the suggestion of `--write-off` still cover every guest. So that nothing goes unreported, a final or stopped report lists every guest's unplaced transitions, and a final one lists every guest's gaps.

## Asking and stopping

During the replay, Ctrl-\ or SIGUSR1 prints a report so far, and Ctrl-C or SIGTERM prints one and stops. Those reports also count the transitions that are still to arrive. A stop waits for the whole report, even a final one, and the command then ends by that signal. A second Ctrl-C ends it at once.

## Traces

SECONDS is the time on the host's clock, from 0 to 100000000000, with at most 6 decimal places. NUMBER counts that vCPU's transitions, from 1. Lines end in LF or CR LF, and may be in any order and in any of the files. Blank lines and those that begin with `#` are skipped, and a trace with no others gets a warning.

A vCPU's number is *shared* if the traces give it to transitions that differ. None of those is placed, and nothing waits for them. The time on both sides goes uncounted.

A number is *lost* if no trace gives it, but one gives that vCPU a higher number, and a *gap* is a whole run of those. A gap leaves the rest of its vCPU held, as `samples/elm.trace` shows. With `--write-off`, the rest is counted, but the time across the gap isn't, and gaps alone don't make the exit code 1. The report then lists the gaps, and has an UNCOUNTED column for the time that gaps, contradictions and shared numbers left out.

## Limits

- Separate captures of one vCPU need separate runs, since each is numbered from 1.
- Times are believed. If one is far ahead, or a vCPU's first is far too early, the replay waits for it, and the jump can be counted like any other interval.
- Lines that were lost after a vCPU's highest number can't be noticed.
- A trace may be a pipe, but Ctrl-\ ends its writer. So if any trace is a pipe, and that key (SIGQUIT) comes before all have been read, there's no report and the exit code is 2. SIGUSR1 is always safe. A writer that dies for another reason can't be noticed.
- With `| tee log`, Ctrl-\ or Ctrl-C ends `tee` too, and the report is lost, with exit code 3. Send SIGUSR1 or SIGTERM to the command alone.
- After a stop, the command gives the report up, and says so, once its output has taken nothing for 5 s. A pager that's left on one screen counts as stalled in this way, and so does a pipe that's read at less than about 800 bytes a second.
- The traces are kept in memory, and ten million transitions take about 800 MB. Those that can't be placed take about 600 MB a million, and so do gaps that are written off, though a gap's size costs no time or memory.
- Windows take memory too. With `--show-windows --window 1ms`, 3.2 million transitions took 4.5 GB, against 250 MB without.
- So do hiccups. At `--speed 1000`, a million transitions took 1.6 GB and 37 s with `--hiccups 99`, against 80 MB and 1 s by default.

NOTES.md has the finer rules.
