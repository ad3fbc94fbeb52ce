# Notes

## Open questions
None.

## Rules that must always hold
1. Other people's submissions never change my verdict or anything that I'm charged.
2. Time that I spend waiting for the host's cores never counts against my elapsed limit.
3. I'm stopped only if I cross a limit, and I'm told the first one, with the numbers that show it.
4. Nobody escapes a limit by spawning: every descendant counts, even one that has exited.
5. Once a family is frozen, it does nothing more and is charged nothing more.
6. After cleanup, a family has no processes, no pages and no timers.
7. Checking a limit takes the same time however large the family is. Nesting loops, which is
   free, can't hold up anyone's verdict. That goes for `repeat n` too, whatever `n` is, and for
   `repeat for`, whatever the lengths are.
8. Every rule for a submission, here and below, holds for each test of a suite.
9. A test's verdict and charges depend on my earlier tests only through the two totals.
10. My summary is exactly the sum of my tests.
11. No test starts while anything of the one before is left, or once a sum is over its total.
12. My timed loop never ends before its length has passed, and never goes round again after finding
    that it has.
13. How a script's lines end never changes its answer.
14. Every submission in an accepted script gets its verdict, however long the others last.
15. My trace's cores, multiplied by how long I held them, add up to exactly the processor time that
    I'm charged.

## Other rules
- A family gets all the cores that it needs or none. While it has none its clock stops, sleeps included.
- Waiting behind your own processes counts as elapsed time, even on an idle machine.
- An exit takes no time. It needs one of the family's own cores, and none of the host's. Until it has
  one, the process keeps its memory and its place.
- For the rest of its turn, a family may take idle cores that another is waiting for.
- Using exactly a limit or a total isn't crossing it. That takes one microsecond, page, process or
  byte more.
- A submission ends with its last process, so a forgotten background process runs into a limit.
- A submission doesn't start until its whole memory limit can be set aside. That wait isn't counted.
- Time is counted in whole microseconds, so a family passes its cpu limit, or `total-cpu`, by up to
  one for each core.
- The time limit that ran out first is named, even within a microsecond. At the very same moment the
  order is cpu, total-cpu, elapsed, total-elapsed.
- The totals count every test so far, running or stopped. Tests go on after a stopped one, and are
  skipped only once a sum is over its total, whichever limit was named.
- Each test is a new arrival, at the moment that the one before is gone. It keeps no memory or turn.
- A test that takes no time keeps its submission's place: the next goes ahead of later `submit` lines.
- A test "only looked slow" by its own elapsed limit, never by `total-elapsed`. A summary never says so.
- A `wait` with no children keeps its core, so the process reaches the next line at once.
- A call takes effect after its microsecond is paid for, so running out of time there comes first.
- A refused call has no effect, even in part. The verdict gives the total that it asked for.
- At one moment, a family's older processes act first.
- At one moment, families that are under way ask for cores before new arrivals do, and in the script's
  order. New arrivals ask in order of arrival, and the script's order breaks a tie.
- The processes limit counts those alive at once, the first included. An exited one doesn't count.
- Submissions get memory in order of arrival, and cores in order of asking, for a slice at a time.
- A family's processes take turns on its cores in the same way, by the family's clock. So the
  machine's `slice` can change a family's verdict.
- A timed loop goes by the family's clock, as the elapsed limit does, so it doesn't see the time that
  its family waits for the host.
- A step that ends just as the turn does takes its process through every loop line up to the next
  step. So after an `end`, a `repeat for` just below notes the time before the process queues.
- Removing a frozen process takes 10us of wall time and no core. Memory stays set aside until the last.
- A script is refused if a submission is allowed more cores or memory than the machine has, a memory
  limit isn't whole pages, the processes limit is 0, a loop is empty, or a program's amount is 0.
- So is one with an unknown or empty suite, two suites of one name, two tests of one name in a suite,
  `n=0`, or such limits on a test. A test has to fit the machine only if its suite is submitted to.
- A submission's own limits have to fit the machine, even if every test overrides them.
- A suite may have the same name as a program or a submission.
- An amount can be at most 2^50 microseconds, bytes or times, with up to 18 decimal places. A wait, a
  summary's sums and the trace's times can be larger, and are still exact.
- A time or a size is refused for the first that applies: its form or unit, over 18 decimal places,
  not being whole microseconds or bytes, and being too large. For any of those, a count is just
  told that a whole number is expected.
