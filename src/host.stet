// The simulated machine. It shares its cores among families, and keeps the wall clock.
//
// Families take turns in order, and each gets all the cores that it needs or none. The clock jumps
// from one timer to the next, so a long sleep costs no more to simulate than a short one.
import ./alone { setup_of }
import ./job { Event, Job, JobId, Outcome }
import ./script { Script }

// The wall clock would pass 2^56 microseconds, which is over 2,000 years.
pub data ClockOverflow {}

type Timer { due: Size, job: JobId }

fn fires_before(a: Timer, b: Timer) -> Bool { (a.due, a.job) < (b.due, b.job) }

type Host {
  script: read Script,
  now: Size = 0,
  free_cores: Size,
  free_memory: Size,
  not_started: Deque<JobId>,  // In order of arrival.
  run_queue: Deque<JobId> = Deque(),
  timers: Heap<Timer> = Heap(),
  jobs: List<Box<Job>?>,  // Each is either in the run queue or has exactly one timer.
  outcomes: List<Outcome?>,
}
  claim @jobs.size == @script.submissions.size and @outcomes.size == @jobs.size
  claim every id, slot in @jobs {
    if slot is some(job) { identical(job.setup, setup_of(@script, id)) }
  }
  claim every id, slot in @outcomes {
    if slot is some(outcome) { outcome.is_fair(setup_of(@script, id)) }
  }

  // A job's timer is at the moment up to which it has accounted for its wall time. A job in the
  // queue has accounted for all but its wait there. No job is in two places, or twice in one.
  claim every timer in @timers.items() { @accounted_until(timer.job) == timer.due }
  claim every id in @run_queue.items() {
    id < @jobs.size and @jobs[id] is some(job) and @accounted_until(id) == job.queued_at
  }
  claim every id: JobId { @places(id) <= 1 }
  claim every method except [job] { identical(@script, old @script) }

spec fn Host.accounted_until(self, id: Int) -> Int? {
  job = try (try @jobs.get(id))
  (try @script.submissions.get(id)).arrival + job.age()
}

spec fn Host.places(self, id: Int) -> Int {
  @not_started.items().count_of(id)
    + @run_queue.items().count_of(id)
    + @timers.items().count(timer => timer.job == id)
}

// The host has taken this job from its place, and the job has accounted for all its time so far.
spec fn Host.is_in_hand(self, id: Int) -> Bool { @places(id) == 0 and @accounted_until(id) == @now }

// Runs every submission to its end, and returns their outcomes in the script's order.
pub fn run(script: Script, observe: fn(Size, JobId, Event)) -> List<Outcome> {
  claim if succeeds { result.size == script.submissions.size }
  claim if succeeds {
    every id, outcome in result { outcome.is_fair(setup_of(script, id)) }
  }

  var host = Host(script)
  loop {
    host.admit(observe)
    host.grant_cores(observe)
    host.now = host.next_moment() else break
    while host.pop_due_timer() is some(id) { host.fire(id, observe) }
  }

  if host.free_cores != script.machine.cores or host.free_memory != script.machine.memory {
    panic("every core and page has been given back")
  }

  host.outcomes.map(outcome => outcome else panic("every submission has ended"))
}

// The main promise, given that `run` only returns fair outcomes. Take two scripts with the same
// programs and slice, and a submission in each with the same program and limits. Whatever else is
// submitted, and whenever, and whatever cores and memory the machines have, those two get the same
// verdict and the same charges.
pub proof fn load_changes_nothing(
  busy: Script,
  busy_id: JobId,
  crowded: Outcome,
  quiet: Script,
  quiet_id: JobId,
  lone: Outcome,
) {
  require busy_id < busy.submissions.size, quiet_id < quiet.submissions.size
  require identical(busy.code, quiet.code), busy.machine.slice == quiet.machine.slice
  require busy.submissions[busy_id].program == quiet.submissions[quiet_id].program
  require busy.submissions[busy_id].allowance == quiet.submissions[quiet_id].allowance
  require crowded.is_fair(setup_of(busy, busy_id)), lone.is_fair(setup_of(quiet, quiet_id))
  claim crowded.meter == lone.meter and crowded.history == lone.history
  claim crowded.frozen == lone.frozen

  job.fair_outcomes_agree(setup_of(busy, busy_id), crowded, lone)
}

fn Host.new(script: read Script) -> Host {
  claim identical(result.script, script)

  count = script.submissions.size
  ids = List.filled_by(count, id => Size(id))
  Host {
    script,
    free_cores: script.machine.cores,
    free_memory: script.machine.memory,
    not_started: Deque.of(ids.sorted_by(id => script.submissions[id].arrival)),
    jobs: List.filled(count, none),
    outcomes: List.filled(count, none),
  }
}

fn Host.job(self, id: JobId) -> edit Job { @jobs[id] else panic("the job is under way") }

fn Host.next_moment(self) -> Size? {
  next_timer = @timers.peek()?.due
  id = @not_started.first() else return next_timer
  arrival = @script.submissions[id].arrival
  if arrival > @now { min(arrival, next_timer else arrival) } else { next_timer }
}

fn Host.set_timer(edit self, job: JobId, span: Size) {
  proved require @places(job) == 0 and @accounted_until(job) == @now + span

  due = Size.of(@now + span) else fail ClockOverflow {}
  @timers.push(Timer { due, job }, fires_before)
}

fn Host.pop_due_timer(edit self) -> JobId? {
  claim if result is some(id) { @is_in_hand(id) }

  if @timers.peek()?.due == @now { @timers.pop(fires_before)?.job } else { none }
}

// Sets aside each submission's whole memory limit, so that no allocation can fail for want of it.
fn Host.admit(edit self, observe: fn(Size, JobId, Event)) {
  while @not_started.first() is some(id) {
    submission = @script.submissions[id]
    memory = submission.allowance.limits.memory
    if submission.arrival > @now or memory > @free_memory { return }

    @not_started.pop_front()
    prove @places(id) == 0
    prove every timer in @timers.items() { timer.job != id }
    prove every queued in @run_queue.items() { queued != id }
    @free_memory -= memory
    @jobs[id] = Box.of(Job(@script, id, @now))
    observe(@now, id, :started)
    @schedule(id, observe)
  }
}

// Nobody starts a turn before the head of the queue, so narrow families can't starve a wide one.
fn Host.grant_cores(edit self, observe: fn(Size, JobId, Event)) {
  (now, slice) = (@now, @script.machine.slice)
  while @run_queue.first() is some(id) and @job(id).owed.cores <= @free_cores {
    @run_queue.pop_front()
    prove @places(id) == 0 and @accounted_until(id) == @job(id).queued_at
    prove every queued in @run_queue.items() { queued != id }
    @job(id).start_turn(now, slice)
    observe(now, id, :granted(@job(id).owed.cores))
    @serve(id)
  }
}

fn Host.schedule(edit self, id: JobId, observe: fn(Size, JobId, Event)) {
  proved require @is_in_hand(id)

  job = @job(id)
  cores = job.owed.cores
  if cores == 0 or (job.turn_left > 0 and cores <= @free_cores) { return @serve(id) }

  @job(id).start_waiting(@now)
  @run_queue.push_back(id)
  observe(@now, id, :queued(cores))
}

fn Host.serve(edit self, id: JobId) {
  proved require @is_in_hand(id)

  @free_cores -= @job(id).owed.cores
  @set_timer(id, @job(id).book())
}

fn Host.fire(edit self, id: JobId, observe: fn(Size, JobId, Event)) {
  proved require @is_in_hand(id)

  (now, script) = (@now, @script)
  @free_cores += @job(id).owed.cores
  @job(id).advance(script.code, event => observe(now, id, event))
  if @job(id).is_gone() {
    @retire(id)
    observe(now, id, :gone)
  } else {
    @schedule(id, observe)
  }
}

fn Host.retire(edit self, id: JobId) {
  proved require @is_in_hand(id)

  submission = @script.submissions[id]
  @outcomes[id] = @job(id).outcome(@now - submission.arrival)
  @free_memory += submission.allowance.limits.memory
  @jobs[id] = none
}
