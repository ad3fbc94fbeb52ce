# Notes

## Open questions
- **What is "waiting for a core" when a family has several processes?** If one runs or sleeps while
  its sibling waits, load reorders them, which can change their peak memory and so their verdict.
  So a family gets all the cores that it needs or none, and while it has none its clock stops,
  sleeps included. The price is that a core can idle while a wide family waits for more.
- **Does waiting behind your own processes count?** It does here. The family is running then, and a
  candidate could otherwise stop the clock by spawning. So with `cores=1`, four children of 200ms are
  stopped by an elapsed limit of 500ms, even on an idle machine with four cores.
- **Does an exit need a core?** It does here, though it takes no time. A process whose last act is a
  sleep or a wait keeps its memory and its place until its family has a core for it, and meanwhile a
  sibling can be refused them. It could exit as it wakes instead.
- **May a family take idle cores that another is waiting for?** It may here, for the rest of its
  turn, which can put the other off by up to a slice. It could go to the back of the queue instead.
- **Is using exactly the limit a crossing?** Not here. It takes one microsecond, page, process or
  byte more.
- **Does a submission end with its first process?** Not here. It ends with its last, so a forgotten
  background process runs into a limit.
- **What if the machine is short of memory?** A submission doesn't start until its whole memory
  limit can be set aside, so it's never stopped for memory that another took. That wait isn't counted.

## Rules that must always hold
1. Other people's submissions never change my verdict or anything that I'm charged.
2. Time that I spend waiting for a core never counts against my elapsed limit.
3. I'm stopped only if I cross a limit, and I'm told the first one, with the numbers that show it.
4. Nobody escapes a limit by spawning: every descendant counts, even one that has exited.
5. Once a family is frozen, it does nothing more and is charged nothing more.
6. After cleanup, a family has no processes, no pages and no timers.
7. Checking a limit takes the same time however large the family is. Nesting loops, which is
   free, can't hold up anyone's verdict.

## Other rules
- Time is counted in whole microseconds, so a family passes its cpu limit by up to one for each core.
- If cpu and elapsed time run out at the very same moment, the verdict names cpu.
- A call takes effect after its microsecond is paid for, so running out of time there comes first.
- A refused call has no effect, even in part. The verdict gives the total that it asked for.
- At one moment, a family's older processes act first, and submissions go in the script's order.
- The processes limit counts those alive at once, the first included. An exited one doesn't count.
- Submissions get memory in order of arrival, and cores in order of asking, for a slice at a time.
- A family's processes take turns on its cores in the same way, by the family's clock.
- Removing a frozen process takes 10us of wall time and no core. Memory stays set aside until the last.
- A script is refused if a submission is allowed more cores or memory than the machine has, a memory
  limit isn't whole pages, the processes limit is 0, a loop is empty, or a program's amount is 0.
- An amount can be at most 2^50 microseconds, bytes or times, with up to 18 decimal places.
- A whole run can last 2^56 microseconds. A longer one gives nobody a verdict, and exits with 1.
