// The simulated machine. It shares its cores among families, and keeps the wall clock.
//
// Families take turns in order, and each gets all the cores that it needs or none. The clock jumps
// from one timer to the next, so a long sleep costs no more to simulate than a short one.
import ./family { Call, Census, Demand, Family, History }
import ./meter { Breach, Meter }
import ./process { Pid }
import ./script { Script }

const reap_microseconds = 10

// A position in the script's list of submissions.
pub type JobId = Size

// Wall time that's the host's doing. None of it is charged to the submission.
pub data Delays { memory_wait: Size = 0, core_wait: Size = 0, cleanup: Size = 0 }

pub data Outcome {
  meter: Meter,
  history: History,
  wall: Size,  // From the submission's arrival until its last process was gone.
  delays: Delays,
  frozen: Census?,
  left: Census,
}

pub type Event =
  | started
  | queued(cores: Size)
  | granted(cores: Size)
  | called(Call)
  | frozen(Breach)
  | reaped(Pid)
  | gone

// The wall clock would pass 2^56 microseconds, which is over 2,000 years.
pub data ClockOverflow {}

// A submission that has started. It's either in the run queue or has exactly one timer.
type Job {
  family: Family,
  owed: Demand,  // What the family will still need for its next step, when its timer fires.
  turn_left: Size = 0,
  queued_at: Size = 0,
  delays: Delays,
  frozen: Census? = none,
}

type Timer { due: Size, job: JobId }

fn fires_before(a: Timer, b: Timer) -> Bool { (a.due, a.job) < (b.due, b.job) }

type Host {
  script: read Script,
  now: Size = 0,
  free_cores: Size,
  free_memory: Size,
  not_started: Deque<JobId>,  // In order of arrival.
  run_queue: Deque<JobId> = Deque(),
  timers: Heap<Timer> = Heap(),
  jobs: List<Box<Job>?>,
  outcomes: List<Outcome?>,
}

// Runs every submission to its end, and returns their outcomes in the script's order.
pub fn run(script: Script, observe: fn(Size, JobId, Event)) -> List<Outcome> {
  var host = Host(script)
  loop {
    host.admit(observe)
    host.grant_cores(observe)
    host.now = host.next_moment() else break
    while host.pop_due_timer() is some(id) { host.fire(id, observe) }
  }

  if host.free_cores != script.machine.cores or host.free_memory != script.machine.memory {
    panic("every core and page has been given back")
  }

  host.outcomes.map(outcome => outcome else panic("every submission has ended"))
}

fn Host.new(script: read Script) -> Host {
  count = script.submissions.size
  ids = List.filled_by(count, id => Size(id))
  Host {
    script,
    free_cores: script.machine.cores,
    free_memory: script.machine.memory,
    not_started: Deque.of(ids.sorted_by(id => script.submissions[id].arrival)),
    jobs: List.filled(count, none),
    outcomes: List.filled(count, none),
  }
}

fn Host.job(self, id: JobId) -> edit Job { @jobs[id] else panic("the job is under way") }

fn Host.next_moment(self) -> Size? {
  next_timer = @timers.peek()?.due
  id = @not_started.first() else return next_timer
  arrival = @script.submissions[id].arrival
  if arrival > @now { min(arrival, next_timer else arrival) } else { next_timer }
}

fn Host.set_timer(edit self, job: JobId, span: Size) {
  due = Size.of(@now + span) else fail ClockOverflow {}
  @timers.push(Timer { due, job }, fires_before)
}

fn Host.pop_due_timer(edit self) -> JobId? {
  if @timers.peek()?.due == @now { @timers.pop(fires_before)?.job } else { none }
}

// Sets aside each submission's whole memory limit, so that no allocation can fail for want of it.
fn Host.admit(edit self, observe: fn(Size, JobId, Event)) {
  while @not_started.first() is some(id) {
    submission = @script.submissions[id]
    memory = submission.allowance.limits.memory
    if submission.arrival > @now or memory > @free_memory { return }

    @not_started.pop_front()
    @free_memory -= memory
    family = Family(@script.code, submission.program, submission.allowance, @script.machine.slice)
    delays = Delays { memory_wait: @now - submission.arrival }
    @jobs[id] = Box.of(Job { owed: family.demand(), family, delays })
    observe(@now, id, :started)
    @schedule(id, observe)
  }
}

// Nobody passes the head of the queue, so narrow families can't starve a wide one.
fn Host.grant_cores(edit self, observe: fn(Size, JobId, Event)) {
  (now, slice) = (@now, @script.machine.slice)
  while @run_queue.first() is some(id) and @job(id).owed.cores <= @free_cores {
    @run_queue.pop_front()
    edit job = @job(id)
    job.delays.core_wait += now - job.queued_at
    job.turn_left = slice
    observe(now, id, :granted(job.owed.cores))
    @serve(id)
  }
}

fn Host.schedule(edit self, id: JobId, observe: fn(Size, JobId, Event)) {
  job = @job(id)
  cores = job.owed.cores
  if cores == 0 or (job.turn_left > 0 and cores <= @free_cores) { return @serve(id) }

  @job(id).queued_at = @now
  @run_queue.push_back(id)
  observe(@now, id, :queued(cores))
}

// Provides as much of what's owed as the turn allows. A family that's asleep gives up its turn.
fn Host.serve(edit self, id: JobId) {
  edit job = @job(id)
  cores = job.owed.cores
  span = if cores == 0 { job.owed.span } else { min(job.owed.span, job.turn_left) }
  job.turn_left = if cores == 0 { 0 } else { job.turn_left - span }
  job.owed.span -= span
  @free_cores -= cores
  @set_timer(id, span)
}

fn Host.fire(edit self, id: JobId, observe: fn(Size, JobId, Event)) {
  (now, script) = (@now, @script)
  @free_cores += @job(id).owed.cores
  @job(id).advance(script, event => observe(now, id, event))
  if @job(id).family.is_gone() {
    @retire(id)
    observe(now, id, :gone)
  } else {
    @schedule(id, observe)
  }
}

// Takes each step that the family has been given the time for.
fn Job.advance(edit self, script: Script, observe: fn(Event)) {
  while @owed.span == 0 {
    if @family.is_frozen() {
      @delays.cleanup += reap_microseconds
      observe(:reaped(@family.reap()))
    } else {
      if @family.step(script.code) is some(call) { observe(:called(call)) }
      if @family.meter.breach is some(breach) {
        @frozen = @family.census()
        observe(:frozen(breach))
      }
    }

    if @family.is_gone() { return }
    @owed = if @family.is_frozen() {
      Demand { cores: 0, span: reap_microseconds }
    } else {
      @family.demand()
    }
  }
}

fn Host.retire(edit self, id: JobId) {
  submission = @script.submissions[id]
  Job { family, delays, frozen, .. } = @job(id)
  wall = @now - submission.arrival
  if wall != family.meter.used.elapsed + delays.memory_wait + delays.core_wait + delays.cleanup {
    panic("all of a submission's wall time is accounted for")
  }

  left = family.census()
  @outcomes[id] = Outcome {
    meter: family.meter,
    history: family.history,
    wall,
    delays,
    frozen,
    left,
  }

  @free_memory += submission.allowance.limits.memory
  @jobs[id] = none
}
