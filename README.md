# verdicts

Runs scripted interview submissions on one simulated machine, and tells each candidate truthfully
why their program was stopped. Limits cover a submission's whole *family*: its first process and
every descendant. A busy host delays a verdict, and never changes it.

Build it with `stet build -o tmp/verdicts`, and then:

    tmp/verdicts examples/interview.txt               # every verdict
    tmp/verdicts examples/interview.txt --alone ana   # one submission, on an idle machine
    tmp/verdicts examples/interview.txt --trace       # each kernel event, and then the verdicts

These are two of the example's seven verdicts:

    ana: finished within its limits, and only looked slow because the host was busy
      cpu        900.002ms of 1s
      elapsed    900.002ms of 1.2s
      memory     12MiB of 64MiB at the peak
      processes  1 of 16 at the peak
      output     80B of 4KiB
      family     1 started, 1 exited after using 900.002ms of cpu
      wall       1.9s = 900.002ms elapsed + 999.998ms waiting for a core
      left       0 processes, 0 pages, 0 timers

    cai: stopped by the cpu limit of 1s: the total reached 1.000001s
      cpu        1.000001s of 1s
      elapsed    500.004ms of 1.2s
      memory     0B of 64MiB at the peak
      processes  3 of 16 at the peak
      output     0B of 4KiB
      family     7 started, 4 exited after using 800ms of cpu
      wall       1.530028s = 500.004ms elapsed + 1.029994s waiting for a core + 30us cleanup
      frozen     3 processes, 0 pages, 2 timers
      left       0 processes, 0 pages, 0 timers

`frozen` is what the family had when it was stopped, and `left` is what it had after cleanup.

With no file, the script is read from standard input. The exit code is 0 whatever the verdicts, 1
for a mistake in the script, 2 for a wrong option or an unreadable file, and 3 if output was lost.

## Scripts

    machine cores=4 memory=4GiB slice=10ms    # These two lines show the defaults.
    limits cpu=1s elapsed=5s memory=256MiB processes=32 output=1MiB cores=1

    program solve
      repeat 3
        compute 200ms
        print 20B
      end
    end

    submit ana solve
    submit ben solve at=50ms cpu=0.5s         # Arrives later, with a limit of its own.

`limits` applies to the submissions below it. Its `cores` is how many of a family's processes may
run at once. Times are in `us`, `ms` or `s`, and sizes in `B`, `KiB`, `MiB` or `GiB`.

| In a program | What it does |
|-|-|
| `compute TIME` | Uses that much processor time. |
| `sleep TIME` | Gives up its core for that much elapsed time. |
| `allocate SIZE` | Takes memory, rounded up to 4KiB pages. |
| `free` | Gives back all of this process's memory, as exiting does. |
| `print SIZE` | Writes that much output. |
| `spawn PROGRAM` | Starts a child, with no memory. |
| `wait` | Waits until this process's own children have exited. |
| `repeat COUNT` or `forever` | Loops over the lines up to its `end`. |

The six kernel calls, from `sleep` to `wait`, each cost 1us of processor time. Loops and exits are free.

## How it stays fair

Each family has its own clock (src/family.stet). It asks the host (src/host.stet) for some cores for
some time, and takes its next step once it has had them. It's told nothing else, so load can only
put that step off. Each limit check (src/meter.stet) compares a running total with a limit. Crossing
one freezes the family at once, and the host then removes its processes one at a time.

Limit checks take constant time, and finding the next timer takes logarithmic time. A kernel call
takes about 30 ns to simulate. A fork bomb of a million processes takes 0.4 s and 150 MB, and
100,000 submissions that each compute for a second take 2 s.

## What's proved

- A time limit is reported exactly when a charge takes the total past it. If both are passed in one
  microsecond, the one that ran out first is named.
- The meter refuses a total of memory, processes or output exactly when it's over the limit, and
  names that limit and that total.
- A family's live processes, and the pages that they hold between them, never exceed its limits.
- A step charges exactly the cores and time that the family asked for. Nothing else in it, such as
  a child's exit, changes the family's processor time or elapsed time.
- Each removal from a frozen family takes away one process, and changes no charge or verdict.
- A family with no processes left has no pages, and no timers on its clock.

## What's only tested or checked

- That load never changes a verdict or a charge is tested, by running each submission of 1,000
  random scripts both alone and in its crowd.
- What a family asks for, its output total, the order of events, the freeze, and the host's
  scheduling are compared with a plain model that ticks every microsecond, on 3,000 random scripts.
- Constant time isn't proved. The checks have no loops, and a test runs a million processes.
- Reading scripts and wording verdicts are tested by examples.
- Every run checks that no frozen family takes a step, that wall time equals elapsed time plus the
  delays, and that the host gets all of its cores and memory back.
