# Notes

## Rules that must always hold
1. Recording the same transition twice changes nothing, and each steal interval is counted exactly once, in whatever order its transitions arrive.
2. A transition that arrives before the one that precedes it is held, and isn't counted until that one has arrived. Nothing is held for a shared number or, with `--write-off`, for a lost one.
3. In a closed window, a vCPU's steal, running and halted time add up to exactly the window's length. Steal never exceeds wall time.
4. No transition is silently dropped. Each is placed, or is reported as held, as a contradiction or as having a shared number. In every report, placed, not placed and still to arrive add up to the number of different transitions that were read, and lost numbers are in none of those counts.
5. For any traces, the final report and the exit code are the same whatever the seed, the hiccups, the speed, the order of the files and lines, and the reports that were asked for. Only the count of repeats may differ. At worst, Ctrl-\ while piped traces are being read gives a refusal and no report.
6. No counted interval begins or ends at a shared number.
7. Time that a report so far has shown is never taken back.
8. Losing lines never makes up time. If any lines are taken out of traces in which every transition is placed, then with `--write-off` all the rest are placed, and every interval that's counted was counted before, in the same state.
9. Only lost numbers are written off, and the final report with `--write-off` lists each in exactly one gap.
10. In every report with `--write-off`, a vCPU's steal, running, halted and uncounted time add up to exactly the time from its first placed transition to its last.
11. Choosing a guest changes none of its figures. In the final report, its rows per vCPU, per guest and per window say just what they'd say without `--guest`, and none of its steal intervals is left out of the longest in favor of a shorter one.
12. Once the replay has begun, one Ctrl-C or SIGTERM always leaves a whole stopped or final report, so long as the output is being read. A reader that has stalled never makes the command impossible to stop.
13. Every trace that has no transitions is named, and no other is said to have none.

## Other rules

**Reading**
- A malformed line stops the command before the replay, and is named by file and line.
- The refusal of a trace that may be cut short comes without waiting for the pipe's writer, and takes the place of any other message about the traces or the guest.
- A request for a report that comes while the traces are being read, and doesn't refuse them, is answered once the replay begins.
- Traces with no transitions are named on standard error once all have been read, so not if one is refused, but before an unknown guest is. A name that's given twice is one trace. The warning changes neither the report nor the exit code.

**The replay**
- The hosts' clocks needn't agree. Each host's replay starts from the earliest of its vCPUs' lowest-numbered transitions. A transition whose time goes back past that arrives at once, and waits for its turn.
- A hiccup loses a report or its receipt, and the runner retries 50 ms later on the trace's clock. Later transitions don't wait for it.

**Counting**
- Time before a vCPU's first transition and after its last isn't counted, and so nor is a wait that's still going on.
- Transitions with one number differ if their time, FROM or TO does. Otherwise they're repeats.
- The time on both sides of a contradiction goes uncounted. So does the time across a gap, even if the states on both sides agree.
- After a contradiction, a shared number or a gap, the state is unknown, and counting starts again at the next transition that's placed. That one can't go back before the last that was placed, and a shared number's times have no say in this.
- A gap begins at 1 if the capture began while the guest was running. A transition that's in the traces is waited for, even with `--write-off`.
- A window is a fixed slice of the host's clock, which begins at a multiple of its length and closes when the vCPU's counted time reaches its end. One is cut short where counting begins or breaks off, and a run of whole windows within one interval is listed as one row.

**Every report**
- STEAL% is steal's share of the counted time, which includes halted time.
- UNCOUNTED lies between a vCPU's first and last placed transitions, and a guest's is the sum of its vCPUs'.
- A gap's FIRST and LAST are its lost numbers. START is the time of the last transition placed before it, and END that of the first placed after it. Each is `-` if there's none, and then so is SECONDS. Gaps with nothing placed between them show the same span, and UNCOUNTED has it once.
- A steal interval of no length isn't listed. Those of equal length are listed by vCPU, and then by time.
- Transitions that aren't placed are listed by vCPU, number and time, and then by FROM and TO, alphabetically.
- Each column is as wide as its heading and the rows that are shown need.
- Only a final report that lists a held transition is followed by the suggestion to use `--write-off`, on standard error.

**A report so far, or a stopped one**
- It lists only the transitions that have arrived, even of those with a shared number. A vCPU has no rows, and its gaps aren't counted, until one of its transitions has arrived.
- The turn of a shared number, or of a gap that's to be written off, comes as soon as the number before it has had its own, whatever else has arrived. Only gaps that have had their turn are listed and counted. So the report can show the state as unknown before it lists the shared number's transitions, and a gap with no END.
- After a report so far, the next one waits for as long as that one took to make, so the replay gets at least half of the time. Requests that come meanwhile are answered together.

**Stopping**
- A report so far that has been asked for when Ctrl-C or SIGTERM comes is printed whole or left out. If its reader stalls, the command ends there, with that report cut short and no other.
- A second SIGTERM doesn't hurry a stop, since programs such as `timeout` send two.
- If the output is closed or full, the exit code is 3, even after Ctrl-C or SIGTERM.
