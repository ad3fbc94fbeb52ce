# Reviews

## 2027-01-08, of fff2c85

**No bug found.**

What I tried, on the built program:
- 40,000 random scripts against a separate model that follows README.md and NOTES.md and ticks every
  microsecond. They had every kind of loop up to six deep, suites with totals and overrides, slices
  from 1us, and up to four submissions competing for cores and memory. Every verdict, charge, `family`
  figure, skip and sum matched. The model has no host, so waits were only checked to add up.
- Odd text and files: CRLF, a BOM, bad UTF-8, keywords as names, amounts at and past their limits,
  malformed timed loops, the example cut at every byte, given twice, reached by a link and fed its own
  output, and full or closed output. None panicked, and the exit codes were README.md's.
- Size: nine shapes of nest 200,000 deep (under 0.3 s each), 1,000 submissions of 1,000 tests (2.5 s),
  200,000 programs with a suite each (1.6 s), and 100,000 processes in timed loops at once (9 s).

### For the owner to decide
NOTES.md gives each of these, so none counts as a bug, but each could hurt a candidate. In the scripts,
`;` stands for a new line.

1. **Waiting behind your own processes is charged, even with cores idle.** SPEC.md and rule 2 of
   NOTES.md say that waiting for a core isn't, with no exception. This is stopped by the elapsed limit
   on an idle machine of four cores, since `cores` is 1 by default. The report doesn't show that queue.

       program p; spawn w; spawn w; wait; end; program w; compute 400ms; end
       submit a p elapsed=500ms

2. **A child that has run its last line holds its memory until it gets a core to exit on.** This is
   stopped at 5ms for asking for 400MiB of 256MiB, though the child's last sleep ended at about 1ms.

       program p; spawn w; sleep 1us; compute 5ms; allocate 200MiB; end
       program w; allocate 200MiB; sleep 1ms; end; submit a p

3. **A timed loop's length can be used up before its first pass starts** (the second open question).
   Here the first loop's step ends with the turn, so the second loop notes the time and then queues for
   10ms. It prints 1B. If a step took a process to just "the next line", as the ticket words it, that
   would be the `end`, and it would print 5B, as it does with `compute 10ms` for `compute 9999us`.

       program p; spawn w; repeat for 1ms; compute 9999us; end
       repeat for 5ms; compute 1ms; print 1B; end; end
       program w; compute 10ms; end; submit a p

4. **One submission can take away everyone's verdict,** against rule 1, by running the clock past 2^56
   microseconds. With a suite of 65 tests that each `sleep 1125899906s`, a 1ms submission beside it got
   no verdict, and the exit code was 1. It takes elapsed limits of decades, so it's unlikely to matter.
