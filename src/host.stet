// The simulated machine, which shares its cores and memory among families. They take turns in
// order, and each gets all the cores that it needs or none.
import ./ideal_run { plan_of, suite_of }
import ./job { Event, Job }
import ./scorecard { Scorecard }
import ./script { Script, SubmissionId, TestId }
import ./units { LongTime }
import ./wall_clock { WallClock }

// A submission's next test, which starts once its memory can be set aside.
type Arrival { time: LongTime, submission: SubmissionId, memory: Size }

fn arrives_before(a: Arrival, b: Arrival) -> Bool {
  (a.time, a.submission) < (b.time, b.submission)
}

type Host {
  script: read Script,
  clock: WallClock = WallClock(),
  free_cores: Size,
  free_memory: Size,
  not_started: Heap<Arrival> = Heap(),
  run_queue: Deque<SubmissionId> = Deque(),
  // The test that each submission is taking, which is in the run queue or has exactly one timer.
  jobs: List<Box<Job>?>,
  cards: List<Scorecard>,
}
  claim @jobs.size == @script.submissions.size and @cards.size == @jobs.size
  claim every id, slot in @jobs {
    if slot is some(job) {
      identical(job.setup, @cards[id].next_setup(plan_of(@script, id)))
    }
  }
  claim every id, card in @cards { card.is_fair(plan_of(@script, id)) }

  // A test arrives at the moment that the one before it is gone.
  claim every arrival in @not_started.items() {
    @arrival_of(arrival.submission) == arrival.time and @jobs[arrival.submission] is none
  }

  // A job's timer is at the moment up to which it has accounted for its wall time. A job in the
  // queue has accounted for all but its wait there. No job is in two places, or twice in one.
  claim every timer in @clock.pending() {
    @accounted_until(timer.submission) == @clock.due_time(timer)
  }
  claim every id in @run_queue.items() {
    id < @jobs.size and @jobs[id] is some(job) and @accounted_until(id) == job.queued_at
  }
  claim every id: SubmissionId { @places(id) <= 1 }
  claim every method except [job] { identical(@script, old @script) }

// When the test that a submission is taking, or will take next, arrives.
spec fn Host.arrival_of(self, id: Int) -> Int? {
  (try @script.submissions.get(id)).arrival + (try @cards.get(id)).wall
}

spec fn Host.accounted_until(self, id: Int) -> Int? {
  job = try (try @jobs.get(id))
  (try @arrival_of(id)) + job.age()
}

spec fn Host.places(self, id: Int) -> Int {
  @not_started.items().count(arrival => arrival.submission == id)
    + @run_queue.items().count_of(id)
    + @clock.pending().count(timer => timer.submission == id)
}

// The host has taken this job from its place, and the job has accounted for all its time so far.
spec fn Host.is_in_hand(self, id: Int) -> Bool {
  @places(id) == 0 and @accounted_until(id) == @clock.time()
}

// Runs every submission to its end, and returns their scorecards in the script's order.
pub fn run(script: Script, observe: fn(LongTime, TestId, Event)) -> List<Scorecard> {
  claim succeeds and result.size == script.submissions.size
  claim every id, card in result { card.is_final(plan_of(script, id)) }

  var host = Host(script)
  for id in 0..script.submissions.size { host.await_next_test(id, script.submissions[id].arrival) }
  loop {
    host.admit(observe)
    host.grant_cores(observe)
    if not host.advance_clock() { break }
    while host.pop_due_timer() is some(id) { host.fire(id, observe) }
  }

  if host.free_cores != script.machine.cores or host.free_memory != script.machine.memory {
    panic("every core and page has been given back")
  }

  for id, card in host.cards {
    if card.next_terms(script, id) is not none { panic("every submission has ended") }
  }

  host.cards
}

// The main promise, given that `run` only returns final scorecards. Take two scripts with the same
// programs and slice, and a submission in each with the same program, limits and suite. Whatever
// else is submitted, and whenever, and whatever cores and memory the machines have, those two get
// the same verdict and the same charges in each test, and skip the same tests.
pub proof fn load_changes_nothing(
  busy: Script,
  busy_id: SubmissionId,
  crowded: Scorecard,
  quiet: Script,
  quiet_id: SubmissionId,
  lone: Scorecard,
) {
  require busy_id < busy.submissions.size, quiet_id < quiet.submissions.size
  require identical(busy.code, quiet.code), busy.machine.slice == quiet.machine.slice
  require busy.submissions[busy_id].program == quiet.submissions[quiet_id].program
  require busy.submissions[busy_id].allowance == quiet.submissions[quiet_id].allowance
  require suite_of(busy, busy_id) == suite_of(quiet, quiet_id)
  require crowded.is_final(plan_of(busy, busy_id)), lone.is_final(plan_of(quiet, quiet_id))
  claim crowded.outcomes.size == lone.outcomes.size
  claim every at, outcome in crowded.outcomes { outcome.agrees_with(lone.outcomes[at]) }

  scorecard.final_cards_agree(plan_of(busy, busy_id), crowded, lone)
}

fn Host.new(script: read Script) -> Host {
  claim identical(result.script, script)

  count = script.submissions.size
  Host {
    script,
    free_cores: script.machine.cores,
    free_memory: script.machine.memory,
    jobs: List.filled(count, none),
    cards: List.filled(count, Scorecard()),
  }
}

fn Host.job(self, id: SubmissionId) -> edit Job { @jobs[id] else panic("the job is under way") }

// Returns false if nothing is left to happen.
fn Host.advance_clock(edit self) -> Bool { @clock.advance(@not_started.peek()?.time) }

fn Host.pop_due_timer(edit self) -> SubmissionId? {
  claim if result is some(id) { @is_in_hand(id) }

  @clock.pop_due_timer()
}

// Adds a submission's next test to the arrivals, unless it has no more to run.
fn Host.await_next_test(edit self, id: SubmissionId, time: LongTime) {
  proved require @places(id) == 0 and @arrival_of(id) == time and @jobs[id] is none

  terms = @cards[id].next_terms(@script, id) else return
  @not_started.push(
    Arrival { time, submission: id, memory: terms.allowance.limits.memory },
    arrives_before,
  )
}

// Sets aside each test's whole memory limit, so that no allocation can fail for want of it.
fn Host.admit(edit self, observe: fn(LongTime, TestId, Event)) {
  while @not_started.peek() is some(Arrival { time, submission: id, memory }) {
    if time > @clock.now() or memory > @free_memory { return }

    @not_started.pop(arrives_before)
    prove @places(id) == 0
    prove every arrival in @not_started.items() { arrival.submission != id }
    prove every timer in @clock.pending() { timer.submission != id }
    prove every queued in @run_queue.items() { queued != id }
    @free_memory -= memory
    terms = @cards[id].next_terms(@script, id) else panic("a skipped test doesn't arrive")
    test = @cards[id].outcomes.size
    @jobs[id] = Box.of(Job(@script, TestId { submission: id, test }, terms, @clock.now() - time))
    observe(@clock.now(), @job(id).test, :started)
    is_followed_now = @is_followed_at_once(id)
    @schedule(id, 0, observe)

    // This test has to end before anyone else is admitted, or a later submission that arrived with
    // it would go ahead of its next test. The clock stays where it is, since its timer is due now.
    if is_followed_now { return }
  }
}

// Whether a test that has just started takes no time, so that the next arrives at this same moment.
// Nothing follows a suite's last test, so later submissions start without waiting for it to be
// gone.
fn Host.is_followed_at_once(self, id: SubmissionId) -> Bool {
  is_last = @cards[id].outcomes.size + 1 == @script.suite_of(id).tests.size
  @job(id).owed.span == 0 and not is_last
}

// Nobody starts a turn before the head of the queue, so narrow families can't starve a wide one.
fn Host.grant_cores(edit self, observe: fn(LongTime, TestId, Event)) {
  (now, slice) = (@clock.now(), @script.machine.slice)
  while @run_queue.first() is some(id) and @job(id).owed.cores <= @free_cores {
    @run_queue.pop_front()
    prove @places(id) == 0 and @accounted_until(id) == @job(id).queued_at
    prove every queued in @run_queue.items() { queued != id }
    @job(id).start_turn(now, slice)
    observe(now, @job(id).test, :granted(@job(id).owed.cores))
    @serve(id)
  }
}

// Decides whether a job goes straight on or joins the back of the run queue. It goes on if it needs
// no core, or if it has some of its turn left and enough cores are free.
//
// `held` is how many cores the job had until this moment, and only matters to the trace. Its next
// timer is at a later moment, so each has at most one change to report.
inline fn Host.schedule(
  edit self,
  id: SubmissionId,
  held: Size,
  observe: fn(LongTime, TestId, Event),
) {
  proved require @is_in_hand(id)

  job = @job(id)
  cores = job.owed.cores
  if cores == 0 or (job.turn_left > 0 and cores <= @free_cores) {
    if cores != held and not job.is_frozen() { observe(@clock.now(), job.test, :holds(cores)) }
    return @serve(id)
  }

  @job(id).start_waiting(@clock.now())
  @run_queue.push_back(id)
  observe(@clock.now(), @job(id).test, :queued(cores))
}

// Gives a job the cores that it needs, until its next step or the end of its turn.
inline fn Host.serve(edit self, id: SubmissionId) {
  proved require @is_in_hand(id)

  @free_cores -= @job(id).owed.cores
  span = @job(id).book()

  // The timer is the job's only one, and is due just when the time that it has booked runs out.
  prove @places(id) == 0 and @accounted_until(id) == @clock.time() + span
  @clock.set_timer(id, span)
}

fn Host.fire(edit self, id: SubmissionId, observe: fn(LongTime, TestId, Event)) {
  proved require @is_in_hand(id)

  (now, script, test) = (@clock.now(), @script, @job(id).test)
  held = @job(id).owed.cores
  @free_cores += held
  @job(id).advance(script.code, event => observe(now, test, event))
  if @job(id).is_gone() {
    @retire(id)
    observe(now, test, :gone)
  } else {
    @schedule(id, held, observe)
  }
}

fn Host.retire(edit self, id: SubmissionId) {
  proved require @is_in_hand(id)

  arrival = @script.submissions[id].arrival + @cards[id].wall
  outcome = @job(id).outcome(@clock.now() - arrival)
  @free_memory += outcome.meter.limits.memory
  @jobs[id] = none
  @cards[id].record(outcome)
  @await_next_test(id, @clock.now())
}
