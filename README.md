# verdicts

An interview service has to tell candidates truthfully why their programs were stopped. This command
does that for simulated programs. You give it a script that describes a machine and some submissions,
which compute, sleep, allocate, print and spawn. It runs them together under their limits, and prints
a verdict for each, with the measurements behind it.

The limits cover a submission's whole *family*, which is its first process and every descendant. The
machine that they share is the *host*. A busy host delays a verdict, and never changes it.

## Running it

Build the command, and run the example of seven candidates on a machine with two cores:

    stet build -o tmp/verdicts
    tmp/verdicts examples/interview.txt               # every verdict
    tmp/verdicts examples/interview.txt --alone ana   # one submission, on an idle machine
    tmp/verdicts examples/interview.txt --trace       # each kernel event, and then the verdicts

These are two of the example's seven verdicts:

    ana: finished within its limits, and only looked slow because the host was busy
      cpu        900.002ms of 1s
      elapsed    900.002ms of 1.2s
      memory     12MiB of 64MiB at the peak
      processes  1 of 16 at the peak
      output     80B of 4KiB
      family     1 started, 1 exited after using 900.002ms of cpu
      wall       1.9s = 900.002ms elapsed + 999.998ms waiting for a core
      left       0 processes, 0 pages, 0 timers

    cai: stopped by the cpu limit of 1s: the total reached 1.000001s
      cpu        1.000001s of 1s
      elapsed    500.004ms of 1.2s
      memory     0B of 64MiB at the peak
      processes  3 of 16 at the peak
      output     0B of 4KiB
      family     7 started, 4 exited after using 800ms of cpu
      wall       1.530028s = 500.004ms elapsed + 1.029994s waiting for a core + 30us cleanup
      frozen     3 processes, 0 pages, 2 timers
      left       0 processes, 0 pages, 0 timers

The `cpu` line is the processor time of the whole family. The `elapsed` line is the time that passed
for it, leaving out its waits for the host, and `wall` is all the time from its arrival until it was
gone. The `frozen` line is what it had when it was stopped, and `left` is what it had after cleanup.

With no file, the script is read from standard input. The exit code is 0 whatever the verdicts, 1
for a mistake in the script, 2 for a wrong option or an unreadable file, and 3 if the verdicts
couldn't be written. A reader that goes away, as `head` does, ends it with 141.

## Writing a script

This script is examples/first.txt:

    machine cores=4 memory=4GiB slice=10ms    # These two lines show the defaults.
    limits cpu=1s elapsed=5s memory=256MiB processes=32 output=1MiB cores=1

    program solve
      repeat 3
        compute 200ms
        print 20B
      end
    end

    submit ana solve
    submit ben solve at=50ms cpu=0.5s         # Arrives later, with a limit of its own.

With `tmp/verdicts examples/first.txt`, ana finishes, and ben's report begins:

    ben: stopped by the cpu limit of 500ms: the total reached 500.001ms

A `limits` line applies to the submissions below it. Its `cores` is how many of a family's processes
may run at once, and the machine's `slice` is the length of a turn on a core. Times are in `us`, `ms`
or `s`, and sizes are in `B`, `KiB`, `MiB` or `GiB`.

| In a program | What it does |
|-|-|
| `compute TIME` | Uses that much processor time. |
| `sleep TIME` | Gives up its core for that much elapsed time. |
| `allocate SIZE` | Takes memory, rounded up to 4KiB pages. |
| `free` | Gives back all of this process's memory, as exiting does. |
| `print SIZE` | Writes that much output. |
| `spawn PROGRAM` | Starts a child, with no memory. |
| `wait` | Waits until this process's own children have exited. |
| `repeat COUNT` or `forever` | Loops over the lines up to its `end`. |
| `repeat n` | Loops the test's `n` times, which is 1 if it gives none or there's no suite. |
| `repeat for TIME` | Loops until that much elapsed time has passed. |

The six kernel calls, from `sleep` to `wait`, each cost 1us of processor time. Loops and exits are free.

LF, CRLF and a lone CR each end one line, and any comment on it, in any mixture. A script with no
submission is a mistake, whatever the options, though its other mistakes are reported first.
NOTES.md lists the other mistakes, and finer rules such as who wins a tie.

### Timed loops

A process notes the time when it reaches `repeat for`, and looks again at each pass's `end`. It goes
on below once the whole length has passed, so there's always one pass, and only a limit cuts one short.

    program search
      repeat for 900ms
        compute 7ms
      end
    end

    submit ana search

That loop makes 129 passes, so the report from `tmp/verdicts examples/timed_loop.txt` begins:

    ana: finished within its limits
      cpu        903ms of 1s

Time passes while the process sleeps, waits or queues behind its own family, and not while the family
waits for the host. A process only reaches a line while it's running, so after it's spawned or wakes,
that's when its next turn begins. A step that ends just as its turn does still takes it through every
loop line up to the next step, so a `repeat for` there notes the time before the process queues.

### Suites

A suite runs a submission on several tests, in order, each as a fresh family.

    program solve
      repeat n
        compute 2ms
      end
    end

    suite graphs total-cpu=10ms total-elapsed=1s    # Either total may be left out.
      test small n=3
      test large n=5
      test huge n=50 cpu=2s                         # Overrides the submission's limit.
    end

    submit cai solve suite=graphs

The totals limit the sums of the time of every test so far, running or stopped, and stop the running
test as its own limits do. The rest still run after a stopped test, unless a sum is over its total,
whichever limit was named. Each test arrives when the one before is gone, keeps no memory or turn
from it, and waits for memory and cores as a submission does.

The report from `tmp/verdicts examples/suite.txt` begins with a summary:

    cai: 1 finished, 1 stopped, 1 skipped; first stopped in large by the total-cpu limit
      cpu        10.001ms of 10ms
      elapsed    10.001ms of 1s
      wall       10.011ms = 10.001ms elapsed + 10us cleanup

Each test then has its own report, under a name such as `cai/large`, or the line `cai/huge: skipped`.
`--trace` uses those names too, and `--alone cai` runs the whole suite.

## The trace

`--trace` shows how many cores a family holds at every moment, so anyone can check its charge.

    program solve
      spawn worker
      compute 5ms
    end

    program worker
      compute 5ms
    end

    submit ana solve cores=2

That family is charged 10.001ms. `tmp/verdicts examples/trace.txt --trace` shows that it held one core
for 1us and two for 5ms:

    0.000000 ana: started
    0.000000 ana: needs 1 core
    0.000000 ana: gets 1 core
    0.000001 ana: process 1 asks to spawn worker
    0.000001 ana: now has 2 cores
    0.005001 ana: process 1 has computed for 5ms
    0.005001 ana: process 1 exits
    0.005001 ana: process 2 has computed for 5ms
    0.005001 ana: process 2 exits
    0.005001 ana: gone

`gets` begins a turn, and after `needs`, `frozen` or `gone` the family holds none. `now has` shows
every other rise or fall, down to `now has 0 cores` when nothing is left running. It comes straight
after that moment's lines about the family's processes, and only if the moment ends with another
number than it began with.

## How long a run takes

Any script that's accepted gives all its verdicts, however much simulated time they take. But real
time grows with the number of kernel calls and slices, and no verdict is printed until the whole run
is over. Decades of sleep are instant, since the clock jumps over them. Decades of computing, if the
limits allow them, are around a hundred billion slices of 10ms, and hold up every verdict.

A limit check takes constant time, and finding the next timer takes logarithmic time. Deeper loops add
nothing, but for a logarithmic search of timed loops that end together.

## How it stays fair

Each family has its own clock (src/family.stet). It asks the host (src/host.stet) for some cores for
some time, and takes its next step once it has had them. It's told nothing else, so load can only
put that step off. Each limit check (src/meter.stet) compares a running total with a limit. Crossing
one freezes the family at once, and the host then removes its processes one at a time. A
submission's scorecard (src/scorecard.stet) adds up its tests, and tells the next one only the two sums.

The wait that never counts as elapsed time is for the host's cores or memory. Queuing behind the
family's own processes does count, even on an idle machine. They take turns of one `slice` on the
family's clock, so `slice` can change a verdict. An exit needs only one of the family's own cores,
and until it has one, the process keeps its memory and its place. At one moment, families that are
under way ask for the host's cores before new arrivals do, whatever the order of their `submit` lines.

## What's proved

`stet prove` proves these promises for every script. What's said of a submission holds for each test
of a suite, and "a time limit" includes the suite's totals. They all rely on four things that are only
tested: that the script is read correctly, that each process follows its program and computes and
sleeps for as long as that says, that the verdicts and figures are put into the right words, and that
the run finishes without a panic or a hang.

- **Load changes nothing that's charged.** Other submissions never change a verdict, its usage, its
  `family` and `frozen` figures, or which tests are skipped. Nor do the arrival time, the machine's
  cores and memory, or `--alone`. Load can change `wall`, and whether it "only looked slow". The proof
  compares scripts with the same slice and the same programs, numbered alike and on the same lines, so
  adding someone else's program, or a line above a program, is only tested.
- **Waiting for the host is never elapsed time,** though waiting behind the family's own processes
  is. Wall time is exactly the elapsed time, plus the waits for the host, plus the cleanup.
- **Every descendant counts.** A family runs as many ready processes as it may, and is charged a core
  for each. If it finishes, it has paid just what its processes used, however early they exited. Until
  cleanup, its memory, processes and output change only by each call's own amount, and no process
  changes another's memory. Its totals of memory and processes equal what a walk of the live ones would
  find, and the peaks are the most that those have been.
- **A verdict names the first limit that was crossed.** A call is refused exactly when it would pass a
  limit. It then changes no total, and the verdict has that call, that limit and the total that it
  asked for. A time limit is reported exactly when it's passed, by at most 1us, or for processor time
  1us for each core that the family is allowed. The one that ran out first is named, even within a
  microsecond, and no call is made after it.
- **Nothing outlives a family.** Its verdict and charges stay as they were when it was frozen. It ends
  with no processes, no pages and no timers on its clock, and `frozen` and `left` miss none.
- **A suite keeps to its totals.** A test's verdict and charges depend on the earlier tests only
  through the sums that have a total. It arrives just as all of the one before is gone, never starts
  once a sum is over its total, and isn't called finished if it took one over. A verdict that names a
  total has its figure and the true sum. A summary's times are the sums of its tests', and it counts
  each test once, by its verdict.
- **The host is blamed only for its own delays.** A submission "only looked slow" exactly when it
  finished, and waiting for the host took its wall time over its elapsed limit.
- **A timed loop's check is exact.** It calls for another pass exactly when less than the length has
  passed since the noted time, and ends no outer loop early. An inner loop never changes an outer
  one's note. That a process notes and checks the time at the right lines and moments, and then goes
  where the check says, is only tested.

## What's only tested or checked

`stet test --scripts` tests the rest, mostly on random scripts.

- What processes do, who gets a core or memory next, and every word of a report are compared with a
  plain model that ticks every microsecond. The two share the spelling of amounts, which is tested by
  reading it back.
- That the trace adds up to the charge is only tested, as are its words and the reading of scripts.
- Constant time isn't proved. test/constant_time.sh counts instructions in small and large families,
  and in shallow and deep loops, but is skipped without Valgrind. test/scale.sh runs huge scripts.
- Runs of over 2^64 microseconds are tested. The host's clock has 128 bits, but it isn't proved never
  to overflow.
- Each `end` of a timed loop checks that the process has a note of its start, and none left over from
  the loops inside it.
- Every run checks that the host never lends more cores or memory than it has, and gets them all back.
  It also checks that no test is left to run. Given that check, it's proved that a test is only skipped
  if a sum is over its total.
