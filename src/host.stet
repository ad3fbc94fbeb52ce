// The simulated machine. It shares its cores among families, and keeps the wall clock.
//
// Families take turns in order, and each gets all the cores that it needs or none. The clock jumps
// from one timer to the next, so a long sleep costs no more to simulate than a short one.
import ./alone { plan_of, suite_of }
import ./job { Event, Job, JobId }
import ./scorecard { Scorecard }
import ./script { Script, TestId }
import ./units { LongTime, max_amount }

// `due` counts from the host's epoch. A heap of LongTimes would make a busy run a fifth slower.
type Timer { due: Size, job: JobId }

fn fires_before(a: Timer, b: Timer) -> Bool { (a.due, a.job) < (b.due, b.job) }

// A submission's next test, which starts once its memory can be set aside.
type Arrival { time: LongTime, job: JobId, memory: Size }

fn arrives_before(a: Arrival, b: Arrival) -> Bool { (a.time, a.job) < (b.time, b.job) }

type Host {
  script: read Script,
  epoch: LongTime = 0,  // A recent moment on the wall clock.
  since_epoch: Size = 0,
  free_cores: Size,
  free_memory: Size,
  not_started: Heap<Arrival> = Heap(),
  run_queue: Deque<JobId> = Deque(),
  timers: Heap<Timer> = Heap(),
  jobs: List<Box<Job>?>,  // Each is either in the run queue or has exactly one timer.
  cards: List<Scorecard>,
}
  claim @jobs.size == @script.submissions.size and @cards.size == @jobs.size
  claim every id, slot in @jobs {
    if slot is some(job) {
      identical(job.setup, @cards[id].next_setup(plan_of(@script, id)))
    }
  }
  claim every id, card in @cards { card.is_fair(plan_of(@script, id)) }

  // A test arrives at the moment that the one before it is gone.
  claim every arrival in @not_started.items() {
    @arrival_of(arrival.job) == arrival.time and @jobs[arrival.job] is none
  }

  // A job's timer is at the moment up to which it has accounted for its wall time. A job in the
  // queue has accounted for all but its wait there. No job is in two places, or twice in one.
  claim every timer in @timers.items() { @accounted_until(timer.job) == @epoch + timer.due }
  claim every id in @run_queue.items() {
    id < @jobs.size and @jobs[id] is some(job) and @accounted_until(id) == job.queued_at
  }
  claim every id: JobId { @places(id) <= 1 }
  claim every method except [job] { identical(@script, old @script) }

// When the test that a submission is taking, or will take next, arrives.
spec fn Host.arrival_of(self, id: Int) -> Int? {
  (try @script.submissions.get(id)).arrival + (try @cards.get(id)).wall
}

spec fn Host.accounted_until(self, id: Int) -> Int? {
  job = try (try @jobs.get(id))
  (try @arrival_of(id)) + job.age()
}

spec fn Host.places(self, id: Int) -> Int {
  @not_started.items().count(arrival => arrival.job == id)
    + @run_queue.items().count_of(id)
    + @timers.items().count(timer => timer.job == id)
}

// The host has taken this job from its place, and the job has accounted for all its time so far.
spec fn Host.is_in_hand(self, id: Int) -> Bool {
  @places(id) == 0 and @accounted_until(id) == @epoch + @since_epoch
}

// Runs every submission to its end, and returns their scorecards in the script's order.
pub fn run(script: Script, observe: fn(LongTime, TestId, Event)) -> List<Scorecard> {
  claim succeeds and result.size == script.submissions.size
  claim every id, card in result { card.is_final(plan_of(script, id)) }

  var host = Host(script)
  for id in 0..script.submissions.size { host.await_next_test(id, script.submissions[id].arrival) }
  loop {
    host.admit(observe)
    host.grant_cores(observe)
    host.since_epoch = host.next_moment() else break
    if host.since_epoch > max_amount { host.start_epoch() }
    while host.pop_due_timer() is some(id) { host.fire(id, observe) }
  }

  if host.free_cores != script.machine.cores or host.free_memory != script.machine.memory {
    panic("every core and page has been given back")
  }

  for id, card in host.cards {
    if card.next_terms(script, id) is not none { panic("every submission has ended") }
  }

  host.cards
}

// The main promise, given that `run` only returns final scorecards. Take two scripts with the same
// programs and slice, and a submission in each with the same program, limits and suite. Whatever
// else is submitted, and whenever, and whatever cores and memory the machines have, those two get
// the same verdict and the same charges in each test, and skip the same tests.
pub proof fn load_changes_nothing(
  busy: Script,
  busy_id: JobId,
  crowded: Scorecard,
  quiet: Script,
  quiet_id: JobId,
  lone: Scorecard,
) {
  require busy_id < busy.submissions.size, quiet_id < quiet.submissions.size
  require identical(busy.code, quiet.code), busy.machine.slice == quiet.machine.slice
  require busy.submissions[busy_id].program == quiet.submissions[quiet_id].program
  require busy.submissions[busy_id].allowance == quiet.submissions[quiet_id].allowance
  require suite_of(busy, busy_id) == suite_of(quiet, quiet_id)
  require crowded.is_final(plan_of(busy, busy_id)), lone.is_final(plan_of(quiet, quiet_id))
  claim crowded.outcomes.size == lone.outcomes.size
  claim every at, outcome in crowded.outcomes { outcome.agrees_with(lone.outcomes[at]) }

  scorecard.final_cards_agree(plan_of(busy, busy_id), crowded, lone)
}

fn Host.new(script: read Script) -> Host {
  claim identical(result.script, script)

  count = script.submissions.size
  Host {
    script,
    free_cores: script.machine.cores,
    free_memory: script.machine.memory,
    jobs: List.filled(count, none),
    cards: List.filled(count, Scorecard()),
  }
}

fn Host.job(self, id: JobId) -> edit Job { @jobs[id] else panic("the job is under way") }

fn Host.now(self) -> LongTime { @epoch + @since_epoch }

// When something next happens, counted from the epoch.
fn Host.next_moment(self) -> Size? {
  next_timer = @timers.peek()?.due
  time = @not_started.peek()?.time else return next_timer
  if time <= @now() { return next_timer }

  arrival = Size(time - @epoch)
  min(arrival, next_timer else arrival)
}

// Makes this moment the epoch. No timer is set for much over max_amount, so each is only moved
// once.
fn Host.start_epoch(edit self) {
  passed = @since_epoch
  timers = @timers.unordered().map(timer => Timer { ..timer, due: timer.due - passed })
  @timers = Heap.of(timers, fires_before)
  @epoch += passed
  @since_epoch = 0
}

fn Host.set_timer(edit self, job: JobId, span: Size) {
  proved require @places(job) == 0 and @accounted_until(job) == @epoch + @since_epoch + span

  @timers.push(Timer { due: @since_epoch + span, job }, fires_before)
}

fn Host.pop_due_timer(edit self) -> JobId? {
  claim if result is some(id) { @is_in_hand(id) }

  if @timers.peek()?.due == @since_epoch { @timers.pop(fires_before)?.job } else { none }
}

// Adds a submission's next test to the arrivals, unless it has no more to run.
fn Host.await_next_test(edit self, id: JobId, time: LongTime) {
  proved require @places(id) == 0 and @arrival_of(id) == time and @jobs[id] is none

  terms = @cards[id].next_terms(@script, id) else return
  @not_started.push(
    Arrival { time, job: id, memory: terms.allowance.limits.memory },
    arrives_before,
  )
}

// Sets aside each test's whole memory limit, so that no allocation can fail for want of it.
fn Host.admit(edit self, observe: fn(LongTime, TestId, Event)) {
  while @not_started.peek() is some(Arrival { time, job: id, memory }) {
    if time > @now() or memory > @free_memory { return }

    @not_started.pop(arrives_before)
    prove @places(id) == 0
    prove every arrival in @not_started.items() { arrival.job != id }
    prove every timer in @timers.items() { timer.job != id }
    prove every queued in @run_queue.items() { queued != id }
    @free_memory -= memory
    terms = @cards[id].next_terms(@script, id) else panic("a skipped test doesn't arrive")
    test = @cards[id].outcomes.size
    @jobs[id] = Box.of(Job(@script, TestId { submission: id, test }, terms, @now() - time))
    observe(@now(), @job(id).test, :started)
    takes_no_time = @job(id).owed.span == 0
    @schedule(id, 0, observe)

    // Let such a test end first, since the next one arrives now too, ahead of later submissions.
    if takes_no_time and test + 1 < @script.suite_of(id).tests.size { return }
  }
}

// Nobody starts a turn before the head of the queue, so narrow families can't starve a wide one.
fn Host.grant_cores(edit self, observe: fn(LongTime, TestId, Event)) {
  (now, slice) = (@now(), @script.machine.slice)
  while @run_queue.first() is some(id) and @job(id).owed.cores <= @free_cores {
    @run_queue.pop_front()
    prove @places(id) == 0 and @accounted_until(id) == @job(id).queued_at
    prove every queued in @run_queue.items() { queued != id }
    @job(id).start_turn(now, slice)
    observe(now, @job(id).test, :granted(@job(id).owed.cores))
    @serve(id)
  }
}

// `held` is how many cores the job had until this moment. Its next timer is at a later one, so each
// moment has at most one change to report.
fn Host.schedule(edit self, id: JobId, held: Size, observe: fn(LongTime, TestId, Event)) {
  proved require @is_in_hand(id)

  job = @job(id)
  cores = job.owed.cores
  if cores == 0 or (job.turn_left > 0 and cores <= @free_cores) {
    if cores != held and not job.is_frozen() { observe(@now(), job.test, :holds(cores)) }
    return @serve(id)
  }

  @job(id).start_waiting(@now())
  @run_queue.push_back(id)
  observe(@now(), @job(id).test, :queued(cores))
}

fn Host.serve(edit self, id: JobId) {
  proved require @is_in_hand(id)

  @free_cores -= @job(id).owed.cores
  @set_timer(id, @job(id).book())
}

fn Host.fire(edit self, id: JobId, observe: fn(LongTime, TestId, Event)) {
  proved require @is_in_hand(id)

  (now, script, test) = (@now(), @script, @job(id).test)
  held = @job(id).owed.cores
  @free_cores += held
  @job(id).advance(script.code, event => observe(now, test, event))
  if @job(id).is_gone() {
    @retire(id)
    observe(now, test, :gone)
  } else {
    @schedule(id, held, observe)
  }
}

fn Host.retire(edit self, id: JobId) {
  proved require @is_in_hand(id)

  arrival = @script.submissions[id].arrival + @cards[id].wall
  outcome = @job(id).outcome(@now() - arrival)
  @free_memory += outcome.meter.limits.memory
  @jobs[id] = none
  @cards[id].record(outcome)
  @await_next_test(id, @now())
}
