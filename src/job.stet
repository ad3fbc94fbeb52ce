// A test that has started: its family, what the host owes it, and how long it has waited.
import ./ideal_run { Setup, Steps, setup_of }
import ./code { Code }
import ./family { Call, Census, Demand, Family, History, Terms }
import ./meter { Breach, Meter }
import ./process { Pid }
import ./script { Script, TestId }
import ./units { LongTime }

const reap_microseconds = 10

// Wall time that's the host's doing. None of it is charged to the submission.
pub data Delays { memory_wait: LongTime = 0, core_wait: LongTime = 0, cleanup: LongTime = 0 }

pub type Outcome {
  pub readonly meter: Meter,
  pub readonly history: History,
  pub readonly wall: LongTime,  // From the submission's arrival until its last process was gone.
  pub readonly delays: Delays,
  pub readonly frozen: Census?,
  pub readonly left: Census,
}
  claim @wall == @meter.used.elapsed + @delays.memory_wait + @delays.core_wait + @delays.cleanup
  claim if @meter.breach is none {
    @delays.cleanup == 0 and @meter.used.cpu == @history.exited_cpu
  }

pub type Event =
  | started
  | queued(cores: Size)
  | granted(cores: Size)
  | holds(cores: Size)  // A change in its cores that no other event tells of.
  | called(Call)
  | frozen(Breach)
  | reaped(Pid)
  | gone

pub type Job {
  pub readonly test: TestId,
  family: Family,
  // What the family will still need for its next step, when its timer fires.
  pub readonly owed: Demand,
  pub readonly turn_left: Size = 0,
  pub readonly queued_at: LongTime = 0,
  pub readonly delays: Delays,
  frozen: Census? = none,
  pub readonly setup: ProofOnly<Setup?>,
  steps: ProofOnly<Steps> = proof_only(Steps { count: 0 }),
}
  claim @family.is_accounted_for()
  claim @family.is_frozen() or @delays.cleanup == 0

  // However long it has waited, the family is where it would be after as many steps alone.
  claim @steps.count >= 0
  claim @setup is some(setup)
    and if @family.is_frozen() {
      setup.stops_at(@steps.count, @family.meter, @family.history, @frozen)
    } else {
      setup.after(@steps.count) is some(alone) and identical(alone, @family) and @frozen is none
    }
  claim @setup is some(setup) and setup.is_enforced_by(@family.meter)
  claim every method { identical(@setup, old @setup) }

  // It's given the very cores and time that its next step will charge for.
  claim known_demand(@family) is some(demand)
    and @owed.cores == demand.cores
    and @owed.span <= demand.span

// The wall time since its arrival that a job can account for, up to the end of what it has booked.
pub spec fn Job.age(self) -> Int {
  booked = (known_demand(@family)?.span else 0) - @owed.span
  @family.meter.used.elapsed + booked + @delays.memory_wait + @delays.core_wait + @delays.cleanup
}

// To a proof, this is none if `next_demand` panics.
fn known_demand(family: Family) -> Demand? { next_demand(family) }

// The verdict and the charges are those of a run that never waited, and nothing is left over.
pub spec fn Outcome.is_fair(self, setup: Setup?) -> Bool {
  opaque
  setup is some(known)
    and known.is_enforced_by(@meter)
    and @left == Census { processes: 0, pages: 0, timers: 0 }
    and any steps: Steps {
      steps.count >= 0 and known.stops_at(steps.count, @meter, @history, @frozen)
    }
}

pub spec fn Outcome.agrees_with(self, other: Outcome) -> Bool {
  @meter == other.meter and @history == other.history and @frozen == other.frozen
}

// A setup has only one fair verdict, with one set of charges.
pub proof fn fair_outcomes_agree(setup: Setup?, a: Outcome, b: Outcome) {
  require a.is_fair(setup), b.is_fair(setup)
  claim a.agrees_with(b)
}

pub fn Job.new(script: Script, test: TestId, terms: Terms, memory_wait: LongTime) -> Job {
  claim identical(result.setup, setup_of(script, test.submission, terms))
  claim result.age() == memory_wait and result.delays == Delays { memory_wait }

  id = test.submission
  family = Family(script.code, script.submissions[id].program, terms, script.machine.slice)
  delays = Delays { memory_wait }
  spec setup = setup_of(script, id, terms)
  Job { test, owed: family.demand(), family, delays, setup: proof_only(setup) }
}

pub fn Job.is_frozen(self) -> Bool { @family.is_frozen() }

pub fn Job.is_gone(self) -> Bool { @family.is_gone() }

pub fn Job.start_waiting(edit self, now: LongTime) { @queued_at = now }

pub fn Job.start_turn(edit self, now: LongTime, slice: Size) {
  // The whole wait is counted as a delay, and none of it is charged.
  claim @delays == Delays { ..old @delays, core_wait: old @delays.core_wait + now - @queued_at }
  claim identical(@family, old @family) and @owed == old @owed

  @delays.core_wait += now - @queued_at
  @turn_left = slice
}

// Books as much of what's owed as the turn allows, and returns how long that is. A family that's
// asleep gives up its turn.
pub fn Job.book(edit self) -> Size {
  claim @age() == (old self).age() + result and @delays == old @delays

  span = if @owed.cores == 0 { @owed.span } else { min(@owed.span, @turn_left) }
  @turn_left = if @owed.cores == 0 { 0 } else { @turn_left - span }
  @owed.span -= span
  span
}

// Takes each step that the family has been given the time for.
pub fn Job.advance(edit self, code: Code, observe: fn(Event)) {
  proved require @setup is some(setup) and identical(setup.code, code)
  claim @age() == (old self).age()
  claim @delays == Delays { ..old @delays, cleanup: @delays.cleanup }

  while @owed.span == 0 and not @is_gone() {
    if @family.is_frozen() {
      observe(:reaped(@reap()))
    } else {
      if @step(code) is some(call) { observe(:called(call)) }
      if @family.meter.breach is some(breach) { observe(:frozen(breach)) }
    }
  }
}

fn Job.step(edit self, code: Code) -> Call? {
  proved require @setup is some(setup) and identical(setup.code, code)

  call = @family.step(code)
  @steps = proof_only(Steps { count: @steps.count + 1 })
  if @family.is_frozen() { @frozen = @family.census() }
  @owed = next_demand(@family)
  call
}

fn Job.reap(edit self) -> Pid {
  @delays.cleanup += reap_microseconds
  pid = @family.reap()
  @owed = next_demand(@family)
  pid
}

fn next_demand(family: Family) -> Demand {
  if family.is_gone() { return Demand { cores: 0, span: 0 } }
  if family.is_frozen() { Demand { cores: 0, span: reap_microseconds } } else { family.demand() }
}

pub fn Job.outcome(self, wall: LongTime) -> Outcome {
  require @is_gone()
  proved require wall == @age()
  claim result.is_fair(@setup) and result.wall == wall and result.delays == @delays

  Job { family, delays, frozen, .. } = self
  proof if not family.is_frozen() { family.is_charged_for_exited() }
  left = family.census()
  Outcome { meter: family.meter, history: family.history, wall, delays, frozen, left }
}
