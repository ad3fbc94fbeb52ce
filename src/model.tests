// A slow, plain version of the whole simulation, which shares no code with the real one. It ticks
// once a microsecond, has no timers or running totals, and adds up every process at every check.

pub type Step =
  | compute(Int)
  | sleep(Int)
  | allocate(Int)
  | free
  | print(Int)
  | spawn(Int)
  | wait
  | repeat(Int, List<Step>)
  | repeat_n(List<Step>)
  | repeat_for(Int, List<Step>)
  | repeat_until(Int, List<Step>)  // The `end` of a timed loop that has started.
  | forever(List<Step>)

pub data Entry {
  program: Int,
  arrival: Int,
  cores: Int,
  cpu: Int,
  elapsed: Int,
  memory: Int,
  processes: Int,
  output: Int,
  suite: Int? = none,
}

pub data Test {
  n: Int? = none,
  cores: Int? = none,
  cpu: Int? = none,
  elapsed: Int? = none,
  memory: Int? = none,
  processes: Int? = none,
  output: Int? = none,
}

pub data Suite { total_cpu: Int? = none, total_elapsed: Int? = none, tests: List<Test> }

pub data World {
  cores: Int,
  memory: Int,
  slice: Int,
  programs: List<List<Step>>,
  entries: List<Entry>,
  suites: List<Suite> = [],
}

type State = ready | running(turn_used: Int) | asleep(until: Int) | waiting | exited

type Process {
  parent: Int?,
  steps: List<Step>,
  state: State = :ready,
  progress: Int = 0,
  cpu: Int = 0,
  memory: Int = 0,
  output: Int = 0,
}

type Phase = pending | skipped | absent | active | queued | cleaning(until: Int) | gone

// One test, or a whole submission that has no suite.
pub type Run {
  pub readonly submission: Int,
  pub readonly entry: Entry,  // With the test's own limits and arrival.
  n: Int,
  pub readonly suite: Suite,
  phase: Phase,
  held: Int = 0,
  turn_left: Int = 0,
  ready: List<Int> = [0],
  all: List<Process>,
  pub readonly crossed: (Text, Int)? = none,
  // A process's number, and the step that it was refused.
  pub readonly refused: (Int, Step)? = none,
  pub readonly elapsed: Int = 0,
  pub readonly peak_memory: Int = 0,
  pub readonly peak_processes: Int = 1,
  pub readonly memory_wait: Int = 0,
  pub readonly core_wait: Int = 0,
  pub readonly cleanup: Int = 0,
  // Each microsecond in which it held any cores, and how many.
  pub readonly holdings: List<(Int, Int)> = [],
}

pub fn Run.cpu(self) -> Int { @all.sum(process => process.cpu) }
pub fn Run.output(self) -> Int { @all.sum(process => process.output) }
pub fn Run.memory(self) -> Int { @all.sum(process => process.memory) }
pub fn Run.started(self) -> Int { @all.size }
pub fn Run.alive(self) -> Int { @all.count(process => process.state is not :exited) }
pub fn Run.is_skipped(self) -> Bool { @phase is :skipped }
fn Run.running(self) -> Int { @all.count(process => process.state is :running(_)) }

// A process that was refused a call is no longer waiting for anything.
pub fn Run.timers(self) -> Int {
  @all.count(process => process.state is :running(_) | :asleep(_)) - Int(@refused is not none)
}

pub fn Run.exited_cpu(self) -> Int {
  @all.sum(process => if process.state is :exited { process.cpu } else { 0 })
}

// Unrolls loops until a plain step comes first.
fn Process.unroll(edit self, n: Int, elapsed: Int) {
  while @steps.first() is some(step) {
    @steps = match step {
      :repeat(0, _) => @steps[1..]
      :repeat(times, body) => body + [Step.repeat(times - 1, body)] + @steps[1..]
      :repeat_n(body) => [Step.repeat(n, body)] + @steps[1..]
      :repeat_for(length, body) => body + [Step.repeat_until(elapsed + length, body)] + @steps[1..]
      :repeat_until(time, body) => if elapsed >= time { @steps[1..] } else { body + @steps }
      :forever(body) => body + @steps
      else => return
    }
  }
}

fn Process.has_paid(self) -> Bool {
  step = @steps.first() else return true
  @progress == if step is :compute(time) { time } else { 1 }
}

fn Process.is_due(self, elapsed: Int, slice: Int) -> Bool {
  @state == :asleep(elapsed) or (@state is :running(used) and (used == slice or @has_paid()))
}

fn Run.wake(edit self, at: Int) {
  @all[at].state = :ready
  @ready.push(at)
}

fn Run.has_children(self, at: Int) -> Bool {
  @all.any(process => process.parent == at and process.state is not :exited)
}

fn Run.allows(edit self, name: Str, total: Int, limit: Int) -> Bool {
  if total > limit { @crossed = (name, total) }
  total <= limit
}

fn Run.take_step(edit self, world: World, at: Int) {
  if @all[at].steps.is_empty() {
    @all[at].state = :exited
    @all[at].memory = 0
    parent = @all[at].parent else return
    if @all[parent].state is :waiting and not @has_children(parent) { @wake(parent) }
    return
  }

  @all[at].progress = 0
  step = @all[at].steps.remove(0)
  match step {
    :compute(_) => {}
    :sleep(time) => @all[at].state = :asleep(@elapsed + time)
    :allocate(bytes) => {
      rounded = bytes.round_up(4096)
      if @allows("memory", @memory() + rounded, @entry.memory) { @all[at].memory += rounded }
    }
    :free => @all[at].memory = 0
    :print(bytes) => {
      if @allows("output", @output() + bytes, @entry.output) { @all[at].output += bytes }
    }
    :spawn(program) => if @allows("processes", @alive() + 1, @entry.processes) {
      @ready.push(@all.size)
      @all.push(Process { parent: at, steps: world.programs[program] })
    }
    :wait => if @has_children(at) { @all[at].state = :waiting }
    :repeat(_, _) | :repeat_n(_) | :repeat_for(_, _) | :repeat_until(_, _) | :forever(_) =>
      panic("loops have been unrolled")
  }

  if @crossed is not none { @refused = (at + 1, step) }
  @peak_memory = max(@peak_memory, @memory())
  @peak_processes = max(@peak_processes, @alive())
}

// Does everything that takes no time, oldest process first.
fn Run.settle(edit self, world: World) {
  while @crossed is none {
    while @running() < @entry.cores and not @ready.is_empty() {
      next = @ready.remove(0)
      @all[next].state = :running(0)
    }

    for edit process in @all {
      if process.state is :running(_) { process.unroll(@n, @elapsed) }
    }

    at = @all.find_where(process => process.is_due(@elapsed, world.slice)) else return
    if @all[at].state is :running(_) and @all[at].has_paid() {
      @take_step(world, at)
    } else {
      @wake(at)
    }
  }
}

fn Run.tick(edit self, cpu_sum: Int, elapsed_sum: Int) {
  (cpu_before, cores) = (@cpu(), @running())
  for edit process in @all {
    :running(used) = process.state else continue
    process.state = :running(used + 1)
    process.progress += 1
    process.cpu += 1
  }

  // Look at each hundredth of the tick, to see which limit is crossed first.
  for part in 1..=100 {
    if cpu_before * 100 + part * cores > @entry.cpu * 100 {
      @crossed = ("cpu", @cpu())
    } else if @suite.total_cpu is some(total) and cpu_sum * 100 + part * cores > total * 100 {
      @crossed = ("total-cpu", cpu_sum + cores)
    } else if @elapsed * 100 + part > @entry.elapsed * 100 {
      @crossed = ("elapsed", @elapsed + 1)
    } else if @suite.total_elapsed is some(total) and elapsed_sum * 100 + part > total * 100 {
      @crossed = ("total-elapsed", elapsed_sum + 1)
    }

    if @crossed is not none { break }
  }

  @elapsed += 1
}

type Host { world: World, runs: List<Run>, queue: List<Int> = [], now: Int = 0 }

fn Host.free_cores(self) -> Int { @world.cores - @runs.sum(run => run.held) }

fn Host.enqueue(edit self, id: Int) {
  @runs[id].phase = :queued
  @queue.push(id)
}

// The cpu and elapsed time of all the tests of this run's submission.
fn Host.sums(self, id: Int) -> (Int, Int) {
  submission = @runs[id].submission
  (
    @runs.sum(run => if run.submission == submission { run.cpu() } else { 0 }),
    @runs.sum(run => if run.submission == submission { run.elapsed } else { 0 }),
  )
}

fn Host.end(edit self, id: Int) {
  @runs[id].phase = :gone
  (cpu, elapsed) = @sums(id)
  Suite { total_cpu, total_elapsed, .. } = @runs[id].suite
  is_over = cpu > (total_cpu else cpu) or elapsed > (total_elapsed else elapsed)
  for later in id + 1..@runs.size {
    if @runs[later].submission != @runs[id].submission { return }
    @runs[later].phase = if is_over { :skipped } else { :absent }
    @runs[later].entry.arrival = @now
    if not is_over { return }
  }
}

fn Host.admit(edit self) {
  while @runs.find_min_by(run => (run.phase is not :absent, run.entry.arrival)) is some(id) {
    reserved = @runs.sum(run => if run.phase is :active | :queued | :cleaning(_) {
      run.entry.memory
    } else {
      0
    })

    entry = @runs[id].entry
    if @runs[id].phase is not :absent or entry.arrival > @now { return }
    if reserved + entry.memory > @world.memory { return }
    @runs[id].settle(@world)
    if @runs[id].alive() == 0 { @end(id) } else { @enqueue(id) }
  }
}

fn Host.grant(edit self) {
  while @queue.size > 0 and @runs[@queue[0]].running() <= @free_cores() {
    id = @queue.remove(0)
    edit run = @runs[id]
    (run.phase, run.held, run.turn_left) = (:active, run.running(), @world.slice)
  }
}

fn Host.tick_active(edit self, id: Int) {
  held = @runs[id].held
  if held > 0 { @runs[id].holdings.push((@now - 1, held)) }
  @runs[id].held = 0
  free_cores = @free_cores()
  (cpu_sum, elapsed_sum) = @sums(id)
  edit run = @runs[id]
  run.tick(cpu_sum, elapsed_sum)
  run.settle(@world)
  run.turn_left -= 1
  if run.crossed is not none {
    run.phase = :cleaning(@now + 10 * run.alive())
  } else if run.alive() == 0 {
    @end(id)
  } else if run.running() == 0 {
    run.turn_left = 0
  } else if run.turn_left > 0 and run.running() <= free_cores {
    run.held = run.running()
  } else {
    @enqueue(id)
  }
}

fn World.runs_of(self, submission: Int) -> List<Run> {
  submitted = @entries[submission]
  suite = if submitted.suite is some(id) { @suites[id] } else { Suite { tests: [Test {}] } }
  List.filled_by(suite.tests.size, position => {
    test = suite.tests[position]
    entry = Entry {
      ..submitted,
      cores: test.cores else submitted.cores,
      cpu: test.cpu else submitted.cpu,
      elapsed: test.elapsed else submitted.elapsed,
      memory: test.memory else submitted.memory,
      processes: test.processes else submitted.processes,
      output: test.output else submitted.output,
    }

    phase: Phase = if position == 0 { :absent } else { :pending }
    first = Process { parent: none, steps: @programs[entry.program] }
    Run { submission, entry, n: test.n else 1, suite, phase, all: [first] }
  })
}

// Returns every test of every submission, in the script's order.
pub fn simulate(world: World) -> List<Run> {
  var runs = List<Run>()
  for submission in 0..world.entries.size { runs.append(world.runs_of(submission)) }

  var host = Host { world, runs }
  while host.runs.any(run => run.phase is not :gone | :skipped) {
    host.admit()
    host.grant()
    host.now += 1
    for id in 0..host.runs.size {
      edit run = host.runs[id]
      match run.phase {
        :absent => if run.entry.arrival < host.now { run.memory_wait += 1 }
        :queued => run.core_wait += 1
        :active => host.tick_active(id)
        :cleaning(until) => {
          run.cleanup += 1
          if until == host.now { host.end(id) }
        }
        :pending | :skipped | :gone => {}
      }
    }
  }

  host.runs
}
