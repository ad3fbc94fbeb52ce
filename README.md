# verdicts

Runs scripted interview submissions on one simulated machine, and tells each candidate truthfully
why their program was stopped. Limits cover a submission's whole *family*: its first process and
every descendant. A busy host delays a verdict, and never changes it.

Build it with `stet build -o tmp/verdicts`, and then:

    tmp/verdicts examples/interview.txt               # every verdict
    tmp/verdicts examples/interview.txt --alone ana   # one submission, on an idle machine
    tmp/verdicts examples/interview.txt --trace       # each kernel event, and then the verdicts

These are two of the example's seven verdicts:

    ana: finished within its limits, and only looked slow because the host was busy
      cpu        900.002ms of 1s
      elapsed    900.002ms of 1.2s
      memory     12MiB of 64MiB at the peak
      processes  1 of 16 at the peak
      output     80B of 4KiB
      family     1 started, 1 exited after using 900.002ms of cpu
      wall       1.9s = 900.002ms elapsed + 999.998ms waiting for a core
      left       0 processes, 0 pages, 0 timers

    cai: stopped by the cpu limit of 1s: the total reached 1.000001s
      cpu        1.000001s of 1s
      elapsed    500.004ms of 1.2s
      memory     0B of 64MiB at the peak
      processes  3 of 16 at the peak
      output     0B of 4KiB
      family     7 started, 4 exited after using 800ms of cpu
      wall       1.530028s = 500.004ms elapsed + 1.029994s waiting for a core + 30us cleanup
      frozen     3 processes, 0 pages, 2 timers
      left       0 processes, 0 pages, 0 timers

`frozen` is what the family had when it was stopped, and `left` is what it had after cleanup.

With no file, the script is read from standard input. The exit code is 0 whatever the verdicts, 1
for a mistake in the script, 2 for a wrong option or an unreadable file, and 3 if the verdicts
couldn't be written. A reader that goes away, as `head` does, ends it with 141.

## Scripts

    machine cores=4 memory=4GiB slice=10ms    # These two lines show the defaults.
    limits cpu=1s elapsed=5s memory=256MiB processes=32 output=1MiB cores=1

    program solve
      repeat 3
        compute 200ms
        print 20B
      end
    end

    submit ana solve
    submit ben solve at=50ms cpu=0.5s         # Arrives later, with a limit of its own.

`limits` applies to the submissions below it. Its `cores` is how many of a family's processes may
run at once. Times are in `us`, `ms` or `s`, and sizes in `B`, `KiB`, `MiB` or `GiB`.

LF, CRLF and a lone CR each end one line, and any comment on it, in any mixture. A script with no
submission is a mistake, whatever the options, though its other mistakes are reported first. Any
script that's accepted gives all its verdicts, however much simulated time they take.

| In a program | What it does |
|-|-|
| `compute TIME` | Uses that much processor time. |
| `sleep TIME` | Gives up its core for that much elapsed time. |
| `allocate SIZE` | Takes memory, rounded up to 4KiB pages. |
| `free` | Gives back all of this process's memory, as exiting does. |
| `print SIZE` | Writes that much output. |
| `spawn PROGRAM` | Starts a child, with no memory. |
| `wait` | Waits until this process's own children have exited. |
| `repeat COUNT` or `forever` | Loops over the lines up to its `end`. |
| `repeat n` | Loops the test's `n` times, which is 1 if it gives none or there's no suite. |
| `repeat for TIME` | Loops until that much elapsed time has passed. |

The six kernel calls, from `sleep` to `wait`, each cost 1us of processor time. Loops and exits are free.

A process notes the time when it reaches `repeat for`, and looks again at each pass's `end`. It goes
on below once the whole length has passed, so there's always one pass, and only a limit cuts one short.

    repeat for 900ms    # Makes 129 passes, which take 903ms.
      compute 7ms
    end

Time passes while the process sleeps, waits or queues behind its own family, and not while the family
waits for the host. A process only reaches a line while it's running, so after it's spawned or wakes,
that's when its next turn begins. A step that ends just as its turn does still takes it onward.

## Suites

A suite runs a submission on several tests, in order, each as a fresh family.

    suite graphs total-cpu=10ms total-elapsed=1s    # Either total may be left out.
      test small n=3
      test large n=5
      test huge n=50 cpu=2s                         # Overrides the submission's limit.
    end

    submit cai solve suite=graphs

The totals limit the sums of the time of every test so far, running or stopped, and stop the running
test as its own limits do. The rest still run after a stopped test, unless a sum is over its total,
whichever limit was named. Each test arrives when the one before is gone, keeps no memory or turn
from it, and waits for memory and cores as a submission does. The report begins with a summary:

    cai: 1 finished, 1 stopped, 1 skipped; first stopped in large by the total-cpu limit
      cpu        10.002ms of 10ms
      elapsed    5.003ms of 1s
      wall       5.033ms = 5.003ms elapsed + 30us cleanup

Each test then has its own report, under a name such as `cai/large`, or the line `cai/huge: skipped`.
`--trace` uses those names too, and `--alone cai` runs the whole suite.

## The trace

`--trace` shows how many cores a family holds at every moment, so anyone can check its charge. This
one held one core for 1us and two for 5ms, and is charged 10.001ms:

    0.000000 ana: started
    0.000000 ana: needs 1 core
    0.000000 ana: gets 1 core
    0.000001 ana: process 1 asks to spawn worker
    0.000001 ana: now has 2 cores
    0.005001 ana: process 1 has computed for 5ms
    0.005001 ana: process 1 exits
    0.005001 ana: process 2 has computed for 5ms
    0.005001 ana: process 2 exits
    0.005001 ana: gone

`gets` begins a turn, and after `needs`, `frozen` or `gone` the family holds none. `now has` shows
every other rise or fall, down to `now has 0 cores` when nothing is left running. It comes straight
after that moment's lines about the family's processes, and only if the moment ends with another
number than it began with.

## How it stays fair

Each family has its own clock (src/family.stet). It asks the host (src/host.stet) for some cores for
some time, and takes its next step once it has had them. It's told nothing else, so load can only
put that step off. Each limit check (src/meter.stet) compares a running total with a limit. Crossing
one freezes the family at once, and the host then removes its processes one at a time. A
submission's scorecard (src/scorecard.stet) adds up its tests, and tells the next one only the two sums.

The wait that never counts as elapsed time is for the host's cores or memory. Queuing behind the
family's own processes does count. They take turns of one `slice` on the family's clock, so `slice`
can change a verdict. An exit needs only one of the family's own cores, and until it has one, the
process keeps its memory and its place. At one moment, families that are under way ask for
the host's cores before new arrivals do, whatever the order of their `submit` lines.

Limit checks take constant time, and finding the next timer takes logarithmic time. A kernel call
takes about 30 ns to simulate. A fork bomb of a million processes takes 0.4 s and 170 MB, and
100,000 submissions that each compute for a second take 2 s. A run takes longer with more calls and
more slices. Deeper loops add nothing, but for a logarithmic search of timed loops that end together
(src/timing.stet). A million short tests take 3 s and about 400 MB.

## What's proved

These rules hold for every script. What's said of a submission holds for each test of a suite, and
"a time limit" includes the suite's totals. They all rely on four things that are only tested:
- The script is read correctly.
- Each process follows its program, and computes and sleeps for as long as that says.
- The verdicts and figures are put into the right words.
- The run finishes, and doesn't panic or hang.

**Load** (src/host.stet, src/job.stet and src/ideal_run.stet)
- Other submissions never change a submission's verdict, its usage, its `family` and `frozen` figures,
  or which tests it skips. Nor do its arrival time, the machine's cores and memory, or `--alone`. Load
  can change the `wall` line, and whether it "only looked slow".
- That proof compares scripts with the same slice and the same programs, numbered alike and on the same
  lines. Adding someone else's program, or a line above a program, is only tested.
- Waiting for the host's cores or memory never counts as elapsed time. Waiting behind the family's own
  processes does count, even on an idle machine.
- Wall time is exactly the elapsed time, plus the waits for the host, plus the cleanup.

**Totals** (src/family.stet and src/family_rules.stet)
- A family is charged one core for each running process, and runs as many of its ready processes as
  its `cores` allows. A family that finishes has been charged just what its processes used between
  them, however early they exited.
- Each call changes the family's memory, processes and output by just its own amount, whichever
  descendant makes it, and nothing else changes them before cleanup. Memory and processes equal
  what a walk of the live processes would find, and the peaks are the most that those have been.
- A process's memory only changes by its own `allocate`, `free` or exit, until cleanup.
- A call is refused exactly when it would take one of those totals over its limit. It then changes
  none of them, and the verdict has that call, that limit and that total.
- A time limit is reported exactly when a charge takes the total past it. If several are passed in
  one microsecond, the one that ran out first is named. No call is made after that.
- A family passes its elapsed limit by at most 1us, and its cpu limit by at most 1us for each core
  that it's allowed. The same goes for a suite's totals.

**Suites** (src/scorecard.stet and src/host.stet)
- A test's verdict and charges depend on the earlier tests only through the sums that have a total.
- No test starts once a sum is over its total, and none is called finished if it took a sum over.
- A verdict that names a total has the suite's figure for it, and the sum of the tests so far.
- A test arrives at the moment that the one before is gone, and never starts while any of it is left.

**Timed loops** (src/timing.stet)
- The check at a loop's `end` calls for another pass exactly when less than the length has passed since
  the noted time. If it ends several timed loops at once, each one's length has passed.
- Starting or ending an inner loop never changes the time that was noted for a loop around it.
- Only the check and the notes are proved. That a process notes and checks the time at the right lines
  and moments, and then goes where the check says, is only tested.

**Cleanup**
- A family's verdict and charges stay as they were when it was frozen.
- Every submission ends with no processes, no pages and no timers on its clock. The `frozen` and
  `left` figures count every one that the family has.

**Reports** (src/report.stet)
- A submission is only called stopped if it went over the limit that's named, or made a call that would.
- It "only looked slow" exactly when it finished, and waiting for the host took its wall time over its
  elapsed limit.
- A summary's times are exactly the sums of its tests', and it counts each test once, by its verdict.
- The parts of the `wall` line add up.

## What's only tested or checked

- That a process follows its program, how long each run and sleep lasts, the order of events, and
  who gets a core or memory next, are compared with a plain model that ticks every microsecond, on
  3,000 random scripts and 2,000 more with suites. Those also test `repeat n`, and that a test's
  limits override its submission's. Timed loops are compared on another 3,000, and on 1,000 nests up
  to 40 deep.
- Every word of a report is compared with one made from that model, on 1,000 scripts and 1,000 with
  suites, including which test a summary says was stopped first. The two share the spelling of
  amounts, which is tested by reading it back.
- Each submission of 1,000 small scripts, and of 200 crowds of up to 200 with limits of seconds, is
  rerun from a script that has no other submission. Another test adds a program that renumbers the
  lines and programs of those 1,000. Suites are rerun alone too, and so is each of their tests, with
  just what the earlier ones left of the totals. So are 1,000 scripts with timed loops.
- Constant time isn't proved. test/constant_time.sh counts the instructions that each kind of call,
  an exit and a removal take, in families of 1,024 and of 16,384. They may grow by 5%, or by 25%
  where every process has a timer. It also compares loops 20 and 500 deep. It's skipped without
  Valgrind. test/scale.sh runs families of a million, loops 300,000 deep and a suite of 200,000
  tests, under a timeout.
- That a family's cores in the trace add up to its charge is tested from the trace's words, on 1,000
  scripts and 20 crowds. On another 1,000, they're compared with the model's in every microsecond.
- That a long run gives every verdict, with exact figures, is tested on queues and suites that last
  over 2^64 microseconds. The host's clock has 128 bits, but it isn't proved never to overflow.
- Line ends are tested in random mixtures on 300 scripts, and the reasons for refusing an amount on
  random ones in every place and unit. The rest of reading scripts and wording the trace is tested by
  examples.
- Each `end` of a timed loop checks that the process has a note of its start, and none left over from
  the loops inside it.
- Every run checks that the host never lends more cores or memory than it has, and gets them all back.
  It also checks that no test is left to run. Given that check, it's proved that a test is only skipped
  if a sum is over its total.
