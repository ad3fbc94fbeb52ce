# Reviews

## 2027-01-08, of fff2c85

**No bug found.**

What I tried, on the built program:
- 40,000 random scripts against a separate model that follows README.md and NOTES.md and ticks every
  microsecond. They had every kind of loop up to six deep, suites with totals and overrides, slices
  from 1us, and up to four submissions competing for cores and memory. Every verdict, charge, `family`
  figure, skip and sum matched. The model has no host, so waits were only checked to add up.
- Odd text and files: CRLF, a BOM, bad UTF-8, keywords as names, amounts at and past their limits,
  malformed timed loops, the example cut at every byte, given twice, reached by a link and fed its own
  output, and full or closed output. None panicked, and the exit codes were README.md's.
- Size: nine shapes of nest 200,000 deep (under 0.3 s each), 1,000 submissions of 1,000 tests (2.5 s),
  200,000 programs with a suite each (1.6 s), and 100,000 processes in timed loops at once (9 s).

### For the owner to decide
NOTES.md gives each of these, so none counts as a bug, but each could hurt a candidate. In the scripts,
`;` stands for a new line.

1. **Waiting behind your own processes is charged, even with cores idle.** SPEC.md and rule 2 of
   NOTES.md say that waiting for a core isn't, with no exception. This is stopped by the elapsed limit
   on an idle machine of four cores, since `cores` is 1 by default. The report doesn't show that queue.

       program p; spawn w; spawn w; wait; end; program w; compute 400ms; end
       submit a p elapsed=500ms

2. **A child that has run its last line holds its memory until it gets a core to exit on.** This is
   stopped at 5ms for asking for 400MiB of 256MiB, though the child's last sleep ended at about 1ms.

       program p; spawn w; sleep 1us; compute 5ms; allocate 200MiB; end
       program w; allocate 200MiB; sleep 1ms; end; submit a p

3. **A timed loop's length can be used up before its first pass starts** (the second open question).
   Here the first loop's step ends with the turn, so the second loop notes the time and then queues for
   10ms. It prints 1B. If a step took a process to just "the next line", as the ticket words it, that
   would be the `end`, and it would print 5B, as it does with `compute 10ms` for `compute 9999us`.

       program p; spawn w; repeat for 1ms; compute 9999us; end
       repeat for 5ms; compute 1ms; print 1B; end; end
       program w; compute 10ms; end; submit a p

4. **One submission can take away everyone's verdict,** against rule 1, by running the clock past 2^56
   microseconds. With a suite of 65 tests that each `sleep 1125899906s`, a 1ms submission beside it got
   no verdict, and the exit code was 1. It takes elapsed limits of decades, so it's unlikely to matter.

## 2027-01-08, of fc86943

**No bug found.** This review looked where the one above didn't: at the host, `--trace` and `--alone`.

What I tried, on the built program:
- 20,000 random scripts against a separate model that has a host, with up to ten submissions on one to
  six cores, scarce memory, suites, empty programs and tied arrivals. In about 210,000 families, every
  wait for memory or a core, wall time, "only looked slow", `frozen` figure, verdict and charge
  matched, as did the time, kind and order of each family's trace events. I wrote the model after
  reading the code, and it follows the program on 1 and 4 below.
- Those scripts with and without `--trace`, which changed no report, and their first submission with
  `--alone`, which never waited, and changed only `wall` and "only looked slow".
- Options: repeated, empty and misspelt ones, submissions named `-` and `--trace`, a folder, UTF-16, a
  file name that isn't UTF-8, closed input, and a trace to full or closed output. None panicked.
- Load: 300,000 submissions queued for memory (1.6 s), 50,000 wide families on 4,096 cores (2.5 s),
  500,000 tests that take no time (2 s), a 200 MB trace (1.5 s), and ten million processes (1.8 s,
  1.7 GB). 1,000 submissions that print in `forever` took 74 s, for a thousand million calls. That's
  about 70 ns a call, with or without a crowd, where README.md says 30. It may just be this machine.

### For the owner to decide
An owner could have wanted each of these, so none counts as a bug. `;` stands for a new line.

1. **A newcomer loses a tie for a core, even from an earlier `submit` line.** NOTES.md says that at one
   moment "submissions go in the script's order". But one that's under way always asks before one that
   arrives. Here both ask at 10ms and `b` wins, so `a` waits 10ms and "only looked slow". In the
   script's order it wouldn't wait at all. No charge changes, and the given cases fit either order.

       machine cores=1; program p; compute 20ms; end; program q; compute 5ms; end
       submit a q at=10ms elapsed=10ms; submit b p

2. **The machine's `slice` can decide a verdict.** README.md only says that the proof about load assumes
   the same slice. This is stopped by the memory limit, but finishes with `machine slice=20ms`. No
   report shows the slice.

       program p; spawn w; compute 10ms; allocate 200MiB; end
       program w; allocate 200MiB; compute 15ms; end; submit a p

3. **The trace doesn't show the cores that a family takes during its turn.** This runs on four cores and
   is charged 20.003ms in 5.003ms, but its only grant is `gets 1 core`. A candidate who checks the
   charge against that could think it four times too much.

       program p; repeat 3; spawn w; end; compute 5ms; end
       program w; compute 5ms; end; submit a p cores=4

4. **An exit "needs a core" (NOTES.md) only of the family's own, and none of the host's.** Here `a` exits
   at 1.001ms while `b` holds the only core. That hurts nobody, but the rule doesn't say it.

       machine cores=1; program p; sleep 1ms; end; program q; compute 20ms; end
       submit a p; submit b q

5. **A script with no submission prints nothing, and exits with 0.** So does one that begins with a
   comment and ends its lines with a lone CR, since it's then all one comment. The example, converted
   in that way, loses all seven verdicts with no warning.
