# Notes

## Open questions
1. When has a reader stalled? The ticket on stopping doesn't say, so the 5 s that a stop already allowed are kept, counted from the signal or from when the output last took anything. A full pipe makes room 4 KB at a time, so a reader that's slower than about 800 bytes a second counts as stalled, and so does a pager that's left on one screen. The alternative is to wait for any reader until a second signal comes.

## Rules that must always hold
1. Recording the same transition twice changes nothing.
2. A transition that arrives before the one that precedes it is held, and isn't counted until that one has arrived. The exceptions are a shared number and, with `--write-off`, a lost number. Nothing is held for those.
3. Each steal interval is counted exactly once, in whatever order its transitions arrive.
4. In a closed window, a vCPU's steal, running and halted time add up to exactly the window's length. Steal never exceeds wall time.
5. No transition is silently dropped. Each is placed, or is reported as held, as a contradiction or as having a shared number.
6. For any traces, the final report and the exit code are the same whatever the seed, the hiccups, the speed and the order of the files and lines. Only the count of repeats may differ.
7. No counted interval begins or ends at a shared number, and time that a report so far has shown is never taken back.
8. In every report of one run, placed, not placed and still to arrive add up to the number of different transitions that were read. Lost numbers are in none of those counts.
9. Losing lines never makes up time. If any lines are taken out of traces in which every transition is placed, then with `--write-off` all the rest are placed, and every interval that's counted was counted before, in the same state.
10. In every report with `--write-off`, a vCPU's steal, running, halted and uncounted time add up to exactly the time from its first placed transition to its last.
11. Only lost numbers are written off, and the final report with `--write-off` lists each in exactly one gap, whatever the seed, the hiccups, the speed and the order of the lines. A vCPU's number is lost if no trace gives it, but one gives that vCPU a higher number.
12. Choosing a guest changes none of its figures. In the final report, its rows per vCPU, per guest and per window say just what they'd say without `--guest`.
13. No steal interval of the chosen guest is left out of the longest in favor of a shorter one.
14. Asking for a report never changes the final one. At worst, after Ctrl-\ while piped traces are being read, there's a refusal and no report.
15. Once the replay has begun, one Ctrl-C or SIGTERM always leaves a whole stopped or final report, so long as the output is being read. A reader that has stalled never makes the command impossible to stop.
16. Every trace that has no transitions is named, and no other is said to have none.

## Other rules
- A malformed line stops the command before the replay, and is named by file and line.
- The refusal of a trace that may be cut short comes without waiting for the pipe's writer, and takes the place of any other message about the traces or the guest.
- Traces with no transitions are named once all have been read, so not if one is refused, but before an unknown guest is. A name that's given twice is one trace.
- The hosts' clocks needn't agree. Each host's replay starts from the earliest of its vCPUs' lowest-numbered transitions. A transition whose time goes back past that arrives at once, and waits for its turn.
- A hiccup loses a report or its receipt, and the runner retries 50 ms later on the trace's clock. Later transitions don't wait for it.
- A shared number's turn comes as soon as the number before it has had its own, whether or not its transitions have arrived. So a report so far can show the state as unknown before it lists them.
- Transitions that aren't placed are listed by vCPU, number and time, and then by FROM and TO, alphabetically.
- Time before a vCPU's first transition and after its last isn't counted, and so nor is a wait that's still going on.
- The time on both sides of a contradiction goes uncounted, and counting starts again at the next transition that's placed.
- Without `--write-off`, a gap leaves the rest of its vCPU held. So does a trace whose beginning was cut off. Only a final report that lists a held transition is followed by the suggestion to use the option.
- With `--write-off`, a gap's turn comes as soon as the number before it has had its own, whether or not anything after it has arrived. So a report so far can show the state as unknown, and list the gap with no END.
- A report so far, or a stopped one, lists and counts just the gaps that have had their turn, of vCPUs with a transition that has arrived.
- A guest doesn't move between hosts. Guests of one name on two hosts are two guests.
- A report so far, or a stopped one, has no rows for the chosen guest until one of its transitions has arrived.
- With `--guest`, each column is as wide as its heading and the rows that are shown need.
- After a report so far, the next one waits for as long as that one took to make, so the replay gets at least half of the time. Requests that come meanwhile are answered together.
- A report so far, or one that's printed when the replay is stopped, lists only the transitions that have arrived, even of those with a shared number. The others are just counted, as still to arrive.
- A report so far that has been asked for when Ctrl-C or SIGTERM comes is printed whole or left out. If its reader stalls, the command ends there, with that report cut short and no other.
- A second SIGTERM doesn't hurry a stop, since programs such as `timeout` send two.
- If the output is closed or full, the exit code is 3, even after Ctrl-C or SIGTERM.
- STEAL% is steal's share of the counted time, which includes halted time.
- A steal interval of no length isn't listed. Those of equal length are listed by vCPU, and then by time.
- A window is a fixed slice of the host's clock, which closes when the vCPU's counted time reaches its end. Windows begin at multiples of their length. One is cut short where counting begins or breaks off, and a run of whole windows within one interval is listed as one row.
