# Notes

## Open questions
- **Which trace format do the hosts write?** The spec names none, so README.md defines one. It numbers each vCPU's transitions from 1, since a gap or a repeat can't be told without numbers. A trace whose beginning was cut off is held whole until the missing part is given too, and one lost line leaves the rest of its vCPU uncounted. The alternative is to count on past a gap once the replay has ended.
- **What is a window?** It's taken to be a fixed slice of the host's clock, which closes when the vCPU's counted time reaches its end.
- **What happens after a contradiction?** The spec only says to report it. The time on both sides of it goes uncounted, and counting starts again at the next transition. Guessing a state could invent steal, and stopping would lose the rest of the trace.
- **Should a time that jumps far ahead be believed?** It is, since it looks like a long interval. The replay waits for it, and if it's placed, the jump is counted, and the vCPU's later transitions are refused for going back. A vCPU's first transition with a time that's far too early holds up its whole host likewise. The alternative is an option that limits an interval's length.
- **Should a wait that's still going on count as steal?** It doesn't, so a vCPU that's starved to the end of its trace shows that wait only as "runnable since". The alternative is to count it up to its host's latest time, which would invent steal if a transition is merely late.
- **Should a report so far say how many transitions haven't arrived?** It doesn't, and nor does one that's printed when the replay is stopped, so "0 not placed" there is only about those that have. The alternative is one more count in the last line.
- **Can a guest move between hosts?** It's assumed not to. Guests of one name on two hosts are two guests.

## Rules that must always hold
1. Recording the same transition twice changes nothing.
2. A transition that arrives before the one that precedes it is held, and isn't counted until the gap is filled.
3. Each steal interval is counted exactly once, in whatever order its transitions arrive.
4. In a closed window, a vCPU's steal, running and halted time add up to exactly the window's length. Steal never exceeds wall time.
5. No transition is silently dropped. Each is placed, or is reported as held, as a contradiction or as having a shared number.
6. For any traces, the final report and the exit code are the same whatever the seed, the hiccups, the speed and the order of the files and lines. Only the count of repeats may differ.
7. No counted interval begins or ends at a shared number, and time that a report so far has shown is never taken back.

## Other rules
- A malformed line stops the command before the replay, and is named by file and line.
- The hosts' clocks needn't agree. Each host's replay starts from the earliest of its vCPUs' lowest-numbered transitions. A transition whose time goes back past that arrives at once, and waits for its turn.
- A hiccup loses a report or its receipt, and the runner retries 50 ms later on the trace's clock. Later transitions don't wait for it.
- A shared number's turn comes as soon as the number before it has had its own, whether or not its transitions have arrived. So a report so far can show the state as unknown before it lists them.
- Transitions that aren't placed are listed by vCPU, number and time, and then by FROM and TO, alphabetically.
- Time before a vCPU's first transition and after its last isn't counted.
- After a report so far, the next one waits for as long as that one took to make, so the replay gets at least half of the time. Requests that come meanwhile are answered together.
- A report so far, or one that's printed when the replay is stopped, covers only the transitions that have arrived.
- If a report so far is still waiting for its reader 5 s after Ctrl-C or SIGTERM, the command ends there, with that report cut short and no other.
- STEAL% is steal's share of the counted time, which includes halted time.
- A steal interval of no length isn't listed. Those of equal length are listed by vCPU, and then by time.
- Windows begin at multiples of their length. One is cut short where counting begins or breaks off, and a run of whole windows within one interval is listed as one row.
