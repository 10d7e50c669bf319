# Reviews

## 2027-01-07, at cd30979

One bug, which needs a very large report. No wrong figure was found.

### Tried
- 4,000 drawn runs of the built program, against a model written for this review. They mixed lost lines, shared numbers, contradictions, times that go back, ties, odd names and shuffled files with `--guest`, `--write-off`, `--longest`, `--window` and hiccups. Every row, the counts other than repeats, the exit code and the suggestion matched.
- The highest time and number, the edges of each option, odd spellings of times and of `--guest`, a byte-order mark and an 80 MB comment. Files that were empty, cut short, linked or given twice, and output that was full or closed.
- Ten million transitions (16 s, 790 MB), a million vCPUs (46 s, 2.3 GB), and 9.6 million held transitions (5.6 GB).
- Signals during the reading, the replay and the making of a report, with and without `--guest`.

### Bug: stopping while a large report so far is being made prints no report at all
The input is a minute of 320 vCPUs, each of which has lost its first line. The output goes to a file.

    awk 'BEGIN { for (n = 2; n <= 30001; n++) for (i = 0; i < 320; i++)
      printf "%.3f ash g%d %d %d %s\n", n / 500, i / 8, i % 8, n,
        (n % 2 ? "running runnable" : "runnable running") }' > cut.trace
    tmp/main cut.trace > out & p=$!
    sleep 55; kill -USR1 $p; sleep 0.5; kill -TERM $p; wait $p

**The right answer** is a stopped report in `out`. README.md says that during the replay, "Ctrl-C or SIGTERM prints one and stops". The one exception in NOTES.md is a report that's waiting for its reader, and nothing here waits for a reader. Without the SIGUSR1, the same run does print its stopped report.

**What it did:** 5 s after the SIGTERM, it ended with 143, and `out` was empty. So both reports were lost, and the replay with them. Standard error had:

    stopped: the grace period after a signal ran out
    waits: cores not shown, because they're blocked: 1

Ctrl-\ and then Ctrl-C does the same. So does an undamaged trace of this size with `--show-windows --window 2ms`. In each case the report so far had over seven million rows, and needed more than 5 s, so a faster machine may need a larger trace. With the undamaged trace and no windows, both reports were printed.

### For the owner to decide
1. **Should `--guest` hide other guests' unplaced transitions and gaps?** The ticket says that every table "has rows for that guest alone", in a stopped report too. The program departs from that on purpose (NOTES.md, open question 1), and the guest can be buried again:
   - `--guest web samples/ash.trace samples/elm.trace` lists a held transition of `mail`, or with `--write-off` its gap, where the ticket would have `none`.
   - With eight guest names, and 3.2 million transitions whose beginnings were cut off, the final report had 2.8 million rows of other guests.
   - It happens with undamaged traces too, since a stopped report lists whatever a hiccup is holding. Ctrl-C in a replay of that size gave 6,372 rows of other guests, and 853 of the chosen one.
2. **Should Ctrl-C or SIGTERM wait for the final report?** README.md promises a report only during the replay. Once that's over, either signal ends the command at once. With the trace above, the final report takes several seconds to make, and a SIGTERM in that time left no output and no message.
3. **Should README.md give the memory that windows take?** It says that ten million transitions take about 800 MB. But 3.2 million took 2.4 GB with `--show-windows --window 1ms`, against 250 MB without.

The owner has already settled two other limits, which behave as README.md and NOTES.md say. A wait that's still going on isn't counted, so a vCPU that's starved to the end can show no steal. And a time far ahead is believed, so one such line holds up the final report, even if it's another guest's and can't be placed.

## 2027-01-07, at e1d2ce3

One new bug, which needs a trace that's piped in. The code hasn't changed since the review above, so that review's bug and questions still stand.

### Tried
- 2,000 drawn runs at the recorded pace, with requests and stops at random times. Their 12,528 reports so far and stopped reports were checked against a model written for this review, with and without `--guest` and `--write-off`. The rows per vCPU, per guest and per window, the longest intervals and the last line's sum all agreed with it, and no time was taken back.
- A real terminal: Ctrl-\, Ctrl-C, Ctrl-Z and Ctrl-S, and the first two in pipelines. Also `timeout`, two signals in a row, a pause of 7 s, and output that's slow, non-blocking or full.
- Stopping a replay of up to a million vCPUs (3 s at most), and one that's waiting for a time far ahead.
- Three million transitions spread over 1,000 vCPUs (6 s) and up to 300,000 (46 s). Millions of lines of one vCPU that were reversed, sorted as text or going back in time.
- 5,000 files, pipes, a report given as a trace, gzip, UTF-16, trailing NULs, wide and look-alike names, and file names that aren't UTF-8.

### Bug: Ctrl-\ while a piped trace is being read gives a final report of just a part of it
Run this in a terminal, and press Ctrl-\ after a second. The `sleep` stands for a slow source.

    (head -n 7 samples/ash.trace; sleep 5; tail -n +8 samples/ash.trace) | tmp/main /dev/stdin

**The right answer** is the report that it prints without the key, where `db` has 0.900000 s of steal (45.0%) and 10 are placed. Failing that, it's a warning or a failure. `--help` says "Press Ctrl-\ or send SIGUSR1 for a report so far", and asking shouldn't change the totals. README.md offers the key only "during the replay", but the command prints nothing to show when that has begun.

**What it did:** the key ended the writer, as it does most programs in a pipeline, and the command went on with the lines that it had. It printed a report so far, and then `== Final ==`, where `db` has 0.000000 s of steal (0.0%). The last line was `5 placed, 0 not placed, 0 repeats ignored`, and the exit code was 0. Neither the command nor bash printed a warning.

It happens with ordinary sources too. With an undamaged trace of 3,200,000 lines:
- `zcat trace.gz | tmp/main --speed 1000 /dev/stdin` ended with 0 and a final report in three of four tries, with 572,601, 780,064 and 1,170,064 placed. In the fourth, the cut fell inside a line, which was refused.
- `sort -n trace | tmp/main --speed 1000 /dev/stdin` gave an empty final report, and 0.

Traces in files weren't affected, and nor were those given by bash's `<(…)`.

### For the owner to decide
1. **Should an empty trace get a warning?** README.md says that lines lost after a vCPU's highest number can't be noticed, and a test expects an empty report for an empty trace. But a host whose capture failed is then just missing. `samples/ash.trace` with an empty file gives ash's report, no message and the exit code 0.
2. **Should README.md warn against the keys when the output is piped?** With `tmp/main trace | tee log`, Ctrl-\ or Ctrl-C also ends `tee`. The command then says that its output is closed and exits with 3, so asking for a report loses the replay, and `log` is empty.
3. **Should a second `--guest` be refused?** `--guest web --guest db` shows `db` alone, with no message.
4. **Should README.md give the cost of many hiccups?** It says that ten million transitions take about 800 MB. With `--hiccups 99`, one million took 1.6 GB and 58 s, against 81 MB and 1.4 s by default.
