# steal-ledger

Shows how long each virtual CPU sat ready to run while another guest held its core. It reads scheduler traces from several hosts, and starts one runner per vCPU to replay them at the recorded pace. The runners report to a single accountant, which counts each interval once, even though their hiccups make transitions arrive late, early or twice.

    $ stet build
    $ tmp/main --longest 2 samples/ash.trace samples/elm.trace
    == Final ==
    Seconds per vCPU
    HOST  GUEST  VCPU     STEAL   RUNNING    HALTED  STEAL%  LAST STATE
    ash   db        0  0.900000  1.100000  0.000000    45.0  halted since 102.000000
    ash   web       0  0.400000  0.350000  0.000000    53.3  halted since 100.750000
    ash   web       1  0.650000  0.550000  0.000000    54.2  halted since 101.300000
    elm   mail      0  0.020000  0.000000  0.000000   100.0  running since 7.020000

    Seconds per guest
    HOST  GUEST  VCPUS     STEAL   RUNNING    HALTED  STEAL%
    ash   db         1  0.900000  1.100000  0.000000    45.0
    ash   web        2  1.050000  0.900000  0.000000    53.8
    elm   mail       1  0.020000  0.000000  0.000000   100.0

    Longest steal intervals
    HOST  GUEST  VCPU       START         END     STEAL
    ash   db        0  100.400000  101.300000  0.900000
    ash   web       1  100.100000  100.750000  0.650000

    Transitions that couldn't be placed
    HOST  GUEST  VCPU  NUMBER      TIME  FROM    TO        WHY
    elm   mail      0       4  8.500000  halted  runnable  held: number 3 hasn't arrived

    12 placed, 1 not placed, 0 repeats ignored
    steal-ledger: some transitions are held for lost lines; try --write-off

During the replay, Ctrl-\ or SIGUSR1 prints a report so far. Ctrl-C or SIGTERM prints one and stops. Its last line also counts the different transitions that were read and haven't arrived at all:

    12 placed, 1 not placed, 3 repeats ignored, 40 still to arrive

Once the replay is over, Ctrl-C or SIGTERM lets the final report be printed whole. Either way, the command takes as long as its report needs, and then ends by that signal. A second Ctrl-C ends it at once. It gives the report up, and says so, only if its output takes nothing for 5 s after the signal. A pager that's left on one screen counts as stalled, and so does a pipe that's read at less than about 800 bytes a second.

With `| tee log`, Ctrl-\ or Ctrl-C ends `tee` too, and the report is lost, with exit code 3. Send SIGUSR1 or SIGTERM to the command alone.

| Option | Default | Meaning |
|-|-|-|
| `--speed N` | 1 | Replay N times as fast as recorded. |
| `--hiccups N` | 5 | The percentage of reports that a runner has to retry, from 0 to 99. |
| `--seed N` | 1 | Chooses which reports those are. |
| `--longest N` | 10 | How many of the longest steal intervals to list. |
| `--window TIME` | 1s | The length of a window. |
| `--show-windows` | | Also list each vCPU's windows. |
| `--write-off` | | Count what follows lost lines, and list the gaps. |
| `--guest NAME` | | Report on just the guests with this name. |

The exit code is 0 if every transition was placed, 1 if some weren't, 2 for a bad trace or option or a trace that may be cut short, and 3 if the report couldn't be written.

## Traces

Each line is one transition: `SECONDS HOST GUEST VCPU NUMBER FROM TO`. Lines end in LF or CR LF. Blank lines, and lines that begin with `#`, are skipped. If a trace has no other lines, a line on standard error names it, before the replay, and says that it `has no transitions`. That changes neither the report nor the exit code.

- SECONDS is the time on the host's clock, from 0 to 100000000000, with at most 6 decimal places.
- NUMBER counts that vCPU's transitions, from 1.
- FROM and TO are `runnable`, `running` or `halted`. The time spent runnable is steal time.

A vCPU's number is *shared* if the traces give it to transitions that differ in time, FROM or TO. None of those is placed, and each is listed with the reason `its number is shared`. Later transitions aren't held for it, and its times make none of them go back. The time on both sides of it goes uncounted, and the state is unknown until the next transition that's placed. Lines that say the same thing are just repeats.

So **separate captures of one vCPU need separate runs,** since each is numbered from 1.

Times are believed. If one is far ahead, or a vCPU's first is far too early, the replay waits for it, and the jump can be counted like any other interval.

A trace may be a pipe, but nothing shows whether a pipe was cut short, and Ctrl-\ ends its writer. So **if Ctrl-\ (SIGQUIT) comes before the traces have all been read, and any of them is a pipe, there's no report.** The command says that a trace may be cut short, and exits with 2. SIGUSR1 is always safe, and is answered once the replay begins. A writer that dies for another reason can't be noticed.

The lines may be in any order, and in any of the files. The traces are kept in memory: ten million transitions take about 800 MB. Those that can't be placed take more, about 600 MB a million, and so do gaps that are written off.

Windows take memory: 3.2 million transitions took 4.5 GB with `--show-windows --window 1ms`, against 250 MB without. So do hiccups. At `--speed 1000`, a million transitions took 1.6 GB and 37 s with `--hiccups 99`, against 80 MB and 1 s by default.

## Lost lines

A vCPU's number is *lost* if no trace gives it, but one gives that vCPU a higher number. A *gap* is a whole run of lost numbers. It begins at 1 if the capture began while the guest was running. A gap leaves the rest of its vCPU held, and a line on standard error then suggests `--write-off`.

With that option, nothing is held for a gap, though a transition that's in the traces is still waited for. The time across a gap goes uncounted, even if the states on both sides agree. Windows are cut short there, and the state is unknown until the next transition that's placed, which still can't go back in time. Gaps alone don't make the exit code 1, and a gap's size costs no time or memory.

    $ tmp/main --write-off --longest 0 samples/elm.trace
    == Final ==
    Seconds per vCPU
    HOST  GUEST  VCPU     STEAL   RUNNING    HALTED  UNCOUNTED  STEAL%  LAST STATE
    elm   mail      0  0.020000  0.000000  0.000000   1.480000   100.0  runnable since 8.500000

    Seconds per guest
    HOST  GUEST  VCPUS     STEAL   RUNNING    HALTED  UNCOUNTED  STEAL%
    elm   mail       1  0.020000  0.000000  0.000000   1.480000   100.0

    Gaps written off
    HOST  GUEST  VCPU  FIRST  LAST     START       END   SECONDS
    elm   mail      0      3     3  7.020000  8.500000  1.480000

    Transitions that couldn't be placed: none

    3 placed, 0 not placed, 0 repeats ignored, 1 gap written off

- UNCOUNTED is the time between a vCPU's first and last placed transitions that wasn't counted, whether for a gap, a contradiction or a shared number. A guest's is the sum of its vCPUs'. STEAL% is still a share of the counted time.
- FIRST and LAST are the lost numbers. START is the time of the last transition placed before the gap, and END that of the first placed after it. Each is `-` if there's none, and then so is SECONDS. Gaps with nothing placed between them show the same span, and UNCOUNTED has it once.

Lines that were lost after a vCPU's highest number can't be noticed.

## One guest

`--guest NAME` narrows the tables to one guest, and `--longest` then picks from its intervals alone. NAME is the whole name, exactly as the traces spell it. If several hosts have a guest of that name, each is shown, as a separate guest. If no trace has one, the command says so and exits with 2, before the replay. A second `--guest` is refused too, even with the same name.

    $ tmp/main --guest web --longest 2 samples/ash.trace
    == Final ==
    Seconds per vCPU
    HOST  GUEST  VCPU     STEAL   RUNNING    HALTED  STEAL%  LAST STATE
    ash   web       0  0.400000  0.350000  0.000000    53.3  halted since 100.750000
    ash   web       1  0.650000  0.550000  0.000000    54.2  halted since 101.300000

    Seconds per guest
    HOST  GUEST  VCPUS     STEAL   RUNNING    HALTED  STEAL%
    ash   web        2  1.050000  0.900000  0.000000    53.8

    Longest steal intervals
    HOST  GUEST  VCPU       START         END     STEAL
    ash   web       1  100.100000  100.750000  0.650000
    ash   web       0  100.000000  100.400000  0.400000

    Transitions that couldn't be placed: none

    10 placed, 0 not placed, 0 repeats ignored

All the traces are still read and replayed, so the last line, the exit code and the suggestion to use `--write-off` cover every guest.

So that nothing goes unreported, **other guests can still appear in two tables.** A final or stopped report lists every guest's transitions that couldn't be placed, and a final one lists every guest's gaps. A report so far has rows for the chosen guest alone.

## What's proved

These hold for whatever transitions the accountant receives, in whatever order. They're about calls that finish: there's no proof that the command ends, or that it never panics or runs out of memory.

**Counting**
- The order of arrival makes no difference to any vCPU's ledger, and nor does how often a transition arrives.
- The numbers that are treated as shared are exactly those that the traces give to different transitions of one vCPU. None of those transitions is ever placed or held, so no counted interval begins or ends at one. That no other number arrives with two different transitions is checked on every call.
- Time that has been counted is never taken back.
- Recording a transition again changes nothing but the count of repeats. Asking for a report changes nothing.
- Nothing is counted when a transition arrives early. It's held only while one before it is missing, whose number isn't shared or to be written off.
- The accountant never loses a transition, makes one up or gives one to another vCPU. In its turn, a transition whose number isn't shared is placed if it changes the state, starts from the known state and doesn't go back in time. Otherwise it's kept as a contradiction, with a reason that's true.
- Steal, running and halted time are each exactly the sum of the intervals between consecutive placed transitions.

**Writing off**
- Only whole runs of lost numbers are written off, and only with `--write-off`. That no transition arrives with such a number is checked on every call.
- With it, once all of a vCPU's transitions have arrived, none is held, and each lost number is in exactly one gap.
- Losing lines never makes up time. Take any lines out of traces in which every transition is placed. Once the rest have arrived, they're all placed, and every interval that's counted was counted before, in the same state.
- At any point, a vCPU's steal, running, halted and uncounted time add up to exactly the time from its first placed transition to its last. The uncounted time is just that between placed transitions whose numbers aren't consecutive.

**Windows**
- Each window has the time that was spent between its own start and end, and its three totals add up to exactly its length. Windows don't overlap, and the vCPU's totals are theirs, so steal never exceeds the time that has passed on the host's clock.
- A window begins and ends only at a multiple of `--window`, or where counting begins or breaks off. It closes as soon as the counting reaches such a multiple. The only ones that are longer than `--window` are runs of whole windows spent in one state.

**The report without `--guest`**
- Every report has one row for each transition that was received and isn't placed, and none for any other.
- The last line has the right counts. Placed, not placed and still to arrive add up to the number of different transitions that were read.
- With `--write-off`, every report has one row for each gap that has been written off, and no other, and its last line counts them.
- A vCPU's steal intervals don't overlap, and add up to exactly its steal time. The ones that are listed are the longest of all the vCPUs', longest first, and as many as were asked for if there are that many.
- The final report is of the ledgers that the replay left. If it's written, and no Ctrl-C or SIGTERM came, the exit code is 0 if every transition that was received is placed, and otherwise 1.

These stop at the tables' rows. What's written in each cell, and how the tables are laid out, is only tested.

**The report with `--guest`**

The rules above hold, except where these narrow a list:
- The longest intervals are picked from the guests with that name alone, so none of theirs is left out for a shorter one.
- The last line and the exit code still cover every guest.
- A final report still lists every guest's unplaced transitions and gaps. A stopped one lists every guest's unplaced transitions, but just the chosen guest's gaps. A report so far has just the chosen guest's of both.
- There's no replay for a name that no trace has.

**That choosing a guest changes none of its figures is only tested,** as is narrowing the tables per vCPU, per guest and per window. So is passing the name to a report so far, which the rules for that report rely on.

**The runners**
- Each vCPU has one runner. Whatever the hiccups, it's scheduled to report every transition that was read for that vCPU, and no other. It follows that schedule in order, and skips nothing. That it's started and gets to the end before the final report, and that the mailbox takes each report to the accountant, is only tested.

## What's only tested

- Reading the traces, the pace of the replay, how often hiccups happen, and that the options other than `--window`, `--write-off` and `--guest` have their effect.
- The rest of `--guest`, including that it accepts any name that a trace has, and refuses a second. On generated traces, each report with the option is compared with the one without.
- That the whole final report and the exit code are the same at any pace, and in any order of files and lines. What's proved is that the ledgers are.
- That every report but the final one says what's still to arrive.
- The signals, that a report so far is printed, and that asking often doesn't stall the replay. One test of the whole command sees a transition held in one report so far, and counted in the next.
- That one Ctrl-C or SIGTERM leaves a whole report, and stops the command if its reader has stalled. That's tried at drawn times, with readers of drawn speeds. `slow/stopping.sh`, which is run by hand, tries it with reports that take many seconds to make.
- The refusal after Ctrl-\, with a real pipe that's cut at many points, and which traces are said to have no transitions.
- The report's tables per vCPU, per guest and per window, the order of rows that tie, and the wording. The tables per vCPU and per guest, the longest intervals and the list of transitions that weren't placed, with its reasons and its order, are compared with a model, on generated traces.
- A gap's START, END and SECONDS, and the UNCOUNTED columns. The gaps' rows and each vCPU's UNCOUNTED are compared with the model too.
- When `--write-off` is suggested, and that a gap's size costs nothing.
- Which failures give the exit codes 2 and 3.
- The runners and the accountant together. A simulation checks the windows at every step, and that some sequential order of the runners' reports explains the final ledger.
