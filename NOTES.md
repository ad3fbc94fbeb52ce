# Notes

## Open questions
None.

## Rules that must always hold
1. Other people's submissions never change my verdict or anything that I'm charged.
2. Time that I spend waiting for the host's cores never counts against my elapsed limit.
3. I'm stopped only if I cross a limit, and I'm told the first one, with the numbers that show it.
4. Nobody escapes a limit by spawning: every descendant counts, even one that has exited.
5. Once a family is frozen, it does nothing more and is charged nothing more.
6. After cleanup, a family has no processes, no pages and no timers.
7. Checking a limit takes the same time however large the family is. Nesting loops is free, and
   can't hold up anyone's verdict, whatever their kinds, counts and lengths.
8. Every rule for a submission, here and below, holds for each test of a suite.
9. A test's verdict and charges depend on my earlier tests only through the two totals.
10. My summary is exactly the sum of my tests.
11. No test starts while anything of the one before is left, or once a sum is over its total.
12. My timed loop never ends before its length has passed, and never goes round again after finding
    that it has.
13. How a script's lines end never changes its answer.
14. Every submission in an accepted script gets its verdict, however long the others last.
15. My trace's cores, multiplied by how long I held them, add up to exactly the processor time that
    I'm charged.

## Other rules
- Using exactly a limit or a total isn't crossing it. That takes one microsecond, page, process or
  byte more.
- Limits that run out at the very same moment are named in the order cpu, total-cpu, elapsed,
  total-elapsed. A call's own limit comes last, since it acts only once its microsecond is paid for.
- The processes limit counts those alive at once, the first included. An exited one doesn't count.
- A submission ends with its last process, so a forgotten background process runs into a limit.
- A submission doesn't start until its whole memory limit can be set aside, and that stays set aside
  until its last process is gone.
- A family gets all the cores that it needs or none. While it waits for them its clock stops, sleeps
  included.
- Whoever asked first goes first. Submissions get memory in order of arrival, and cores in order of
  asking, for a slice at a time, though for the rest of its turn a family may take idle cores that
  another is waiting for. A family's processes get its cores in order of asking too.
  - New arrivals ask for cores in order of arrival.
  - Any tie that README.md doesn't settle goes to the earlier `submit` line, or in a family to the
    older process. So after a test that takes no time, the next goes ahead of later `submit` lines.
- A `wait` with no children keeps its core, so the process reaches the next line at once.
- Removing a frozen process takes 10us of wall time and no core.
- A test never "only looked slow" by `total-elapsed`, and a summary never says so at all.
- A suite may have the same name as a program or a submission.
- A script is refused if it has any of these:
  - a second `machine` line or one below a submission, or a name with anything but ASCII letters,
    digits, `_`, `-` and `.`
  - an unknown program or suite, or an empty loop or suite
  - two programs, suites or submissions of one name, or two tests of one name in a suite
  - a memory limit that isn't whole pages, or 0 for the processes limit, `n` or a program's amount
  - a submission that's allowed more cores or memory than the machine has, even if every test
    overrides that, or such a test in a suite that's submitted to
  - an amount over 2^50 microseconds, bytes or times, or with over 18 decimal places. A wait, a
    summary's sums and the trace's times can be larger, and are still exact.
- Only one mistake is reported. It's the first line that's wrong as it's read, or else the first of
  these: a program or loop with no `end`, an unknown program, a suite with no `end`, and, in the order
  of the `submit` lines, a suite that's unknown or has a test that doesn't fit the machine.
- A time or a size is refused for the first that applies: its form or unit, over 18 decimal places,
  not being whole microseconds or bytes, and being too large. For any of those, a count is just
  told that a whole number is expected.
