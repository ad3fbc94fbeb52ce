import ./harness { parse_lines }
import ./meter { Amounts, Breach }

// Starts the program `main`, which may spawn `child`. Their lines are separated by semicolons.
fn start(settings: Str, main: Str, child: Str, n: Positive) -> (Family, Code) {
  text = "submit a main {settings}; program main; {main}; end; program child; {child}; end"
  parsed = parse_lines(text)
  submission = parsed.submissions[0]
  terms = Terms { allowance: submission.allowance, n }
  (Family(parsed.code, submission.program, terms, 1000), parsed.code)
}

// Steps a family until it's frozen or gone.
fn run_family(settings: Str, main: Str, child: Str = "", n: Positive = 1) -> Family {
  var (family, code) = start(settings, main, child, n)
  while not family.is_frozen() and not family.is_gone() { _ = family.step(code) }

  family
}

test "each kernel call costs a microsecond, and a sleep only adds elapsed time" {
  family = run_family("", "compute 5ms; allocate 8KiB; print 10B; sleep 1s; free")
  expect family.is_gone() and not family.is_frozen()
  expect family.meter.used
    == Amounts { cpu: 5004, elapsed: 1_005_004, memory: 8192, processes: 1, output: 10 }
}

test "a family may use exactly what it's allowed" {
  limits = "cpu=12us elapsed=12us memory=4KiB processes=1 output=1B"
  expect not run_family(limits, "allocate 4KiB; print 1B; compute 10us").is_frozen()
}

test "`repeat n` loops n times, in any descendant" {
  n: Positive = each(1, 2, 7)
  child = "repeat n; repeat n; print 1B; end; end"
  expect run_family("", "repeat n; spawn child; end", child, n).meter.used.output == n * n * n
}

test "a timed loop makes whole passes, at least one, until its length has passed" {
  (length, passes) = each(("900ms", 129), ("1us", 1), ("14ms", 2), ("14.001ms", 3))
  expect run_family("", "repeat for {length}; compute 7ms; end").meter.used.cpu == passes * 7000
}

test "a new process notes the time when its first turn begins" {
  family = run_family("", "spawn child; compute 500us", "repeat for 10us; print 1B; end")
  expect family.meter.used.output == 10
}

// The child leaves an orphan behind, which holds the only core as its grandparent wakes.
const leaves_hog = "spawn hog; end; program hog; compute 500us"

test "a process that wakes notes the time when its next turn begins" {
  main = "spawn child; {each("sleep 5us", "wait")}; repeat for 10us; print 1B; end"
  expect run_family("", main, leaves_hog).meter.used.output == 10
}

test "a process that wakes looks at the time when its next turn begins" {
  main = "spawn child; repeat for 100us; print 1B; {each("sleep 5us", "wait")}; end"
  expect run_family("", main, leaves_hog).meter.used.output == 1
}

test "a step that ends with its turn reaches the loop lines below it before it queues" {
  last_step = each("compute 1us", "free")
  ending = "spawn child; repeat for 1ms; print 1B; compute 997us; {last_step}; end"
  expect run_family("", ending, "compute 500us").meter.used.output == 2

  starting = "spawn child; repeat for 1us; compute 998us; {last_step}; end;"
    + "repeat for 10us; print 1B; end"
  expect run_family("", starting, "compute 500us").meter.used.output == 1
}

test "processes that are in one timed loop at once each time it for themselves" {
  main = "repeat 3; spawn child; compute 2us; end"
  expect run_family("cores=4", main, "repeat for 10us; print 1B; end").meter.used.output == 30
}

test "children that have exited still count" {
  family = run_family("cpu=10ms", "forever; spawn child; wait; end", "compute 3ms")
  expect family.meter.breach == Breach { resource: :cpu, reached: 10_001 }
  expect family.history == History { started: 5, exited: 3, exited_cpu: 9000 }
}

test "a chain of orphans can't hide its output" {
  family = run_family("output=25B", "spawn child", "print 10B; spawn child")
  expect family.meter.breach == Breach { resource: :output, reached: 30 }
  expect family.history.refused_call == Call { pid: 4, action: :print(10), line: 6 }
}

test "a process that's left behind keeps the clock running" {
  family = run_family("elapsed=1s", "spawn child", "sleep 3600s")
  expect family.meter.breach == Breach { resource: :elapsed, reached: 1_000_001 }
}

test "memory is totaled over the processes that hold it at once" {
  child = "allocate 8KiB; sleep 1ms"
  expect not run_family("memory=12KiB", "spawn child; wait; spawn child", child).is_frozen()
  expect run_family("memory=12KiB", "spawn child; spawn child", child).meter.breach
    == Breach { resource: :memory, reached: 16 << 10 }
}

test "a process whose last act was a sleep keeps its memory until it has a core to exit on" {
  main = "spawn child; sleep 10us; compute 500us; allocate 8KiB"
  (cores, breach) = each((1, some(Breach { resource: :memory, reached: 16 << 10 })), (2, none))
  family = run_family("memory=12KiB cores={cores}", main, "allocate 8KiB; sleep 100us")
  expect family.meter.breach == breach
}

test "more cores shorten the elapsed time, and not the processor time" {
  (cores, elapsed) = each((1, 20_002), (2, 10_002))
  used = run_family("cores={cores}", "spawn child; spawn child", "compute 10ms").meter.used
  expect used.cpu == 20_002 and used.elapsed == elapsed
}

test "an orphan's exit doesn't wake the process that took its parent's slot" {
  orphan_maker = "spawn short; end; program short; sleep 2ms; end"
  waiter = "program waiter; spawn long; wait; sleep 1s; end; program long; sleep 1s"
  family = run_family("", "spawn child; wait; spawn waiter; wait", "{orphan_maker}; {waiter}")
  expect family.meter.used.elapsed == 2_000_010
}

test "time that runs out during a call comes before the call's own limit" {
  expect run_family("cpu=0s output=0B", "print 1B").meter.breach?.resource == :cpu
  expect run_family("cpu=1us output=0B", "print 1B").meter.breach?.resource == :output
}

test "a freeze stops the calls that were due in the same microsecond" {
  family = run_family("cores=2 memory=0B", "spawn child; allocate 1B", "print 1B")
  expect family.meter.breach?.resource == :memory
  expect family.meter.used.output == 0
}

test "a fork bomb is removed a process at a time, free of charge, until nothing is left" {
  var family =
    run_family("processes=50 cores=3", "allocate 8KiB; forever; spawn main; sleep 5us; end")
  used = family.meter.used
  expect family.census().pages > 0 and family.census().timers > 0

  var reaped = List<Pid>()
  while not family.is_gone() { reaped.push(family.reap()) }
  expect reaped == List.filled_by(50, index => Size(index + 1))
  expect family.census() == Census { processes: 0, pages: 0, timers: 0 }
  expect family.meter.used == used
}

test "a family that ends by itself leaves nothing, even if it never frees its pages" {
  family = run_family("", "allocate 1MiB; spawn child", "allocate 1MiB; sleep 1ms")
  expect family.census() == Census { processes: 0, pages: 0, timers: 0 }
}
