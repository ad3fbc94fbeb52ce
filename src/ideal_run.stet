// What a submission does when it never has to wait: its family takes one step after another, until
// it's frozen or gone. There's no host here, so no wall clock and no other submission. Only claims
// use this module, to say that a run on a busy host ends just as this one does. `--alone` doesn't
// use it: that drops the other submissions, by Script.keep_only, and runs the real host.
import ./allowance { Allowance }
import ./code { Code, ProgramId }
import ./family { Census, Family, History, Terms }
import ./meter { SuiteTotal, SuiteTotals, Meter }
import ./script { Script }
import ./suite { Suite, single_run }
import ./units { Amount, Positive }

// All that a verdict may depend on. It leaves out the arrival, and the machine's cores and memory.
pub data Setup { code: Code, program: ProgramId, terms: Terms, slice: Positive }

pub spec fn setup_of(script: Script, id: Int, terms: Terms) -> Setup? {
  submission = try script.submissions.get(id)
  Setup { code: script.code, program: submission.program, terms, slice: script.machine.slice }
}

pub spec fn Setup.is_enforced_by(self, meter: Meter) -> Bool {
  meter.limits == @terms.allowance.limits and meter.suite_totals == @terms.suite_totals
}

// All that the verdicts of a submission's tests may depend on.
pub data Plan {
  code: Code,
  program: ProgramId,
  allowance: Allowance,
  suite: Suite,
  slice: Positive,
}

pub spec fn suite_of(script: Script, id: Int) -> Suite? {
  submission = try script.submissions.get(id)
  if submission.suite is some(chosen) { script.suites.get(chosen) } else { single_run }
}

pub spec fn plan_of(script: Script, id: Int) -> Plan? {
  submission = try script.submissions.get(id)
  Plan {
    code: script.code,
    program: submission.program,
    allowance: submission.allowance,
    suite: try suite_of(script, id),
    slice: script.machine.slice,
  }
}

// The setup of the test at a position, or none if it doesn't run. All that it knows of the earlier
// tests is the two sums of their time.
pub spec fn Plan.setup(self, position: Int, cpu: Int, elapsed: Int) -> Setup? {
  test = try @suite.tests.get(position)
  if is_over(@suite.total_cpu, cpu) or is_over(@suite.total_elapsed, elapsed) { return none }

  suite_totals = SuiteTotals {
    cpu: suite_total_of(@suite.total_cpu, cpu),
    elapsed: suite_total_of(@suite.total_elapsed, elapsed),
  }

  terms = Terms { allowance: test.allowance(@allowance), n: test.n, suite_totals }
  Setup { code: @code, program: @program, terms, slice: @slice }
}

pub spec fn is_over(total: Amount?, sum: Int) -> Bool { total is some(limit) and sum > limit }

spec fn suite_total_of(total: Amount?, spent: Int) -> SuiteTotal? {
  limit = try total
  if 0 <= spent <= limit { SuiteTotal { limit, spent } } else { none }
}

// How many steps a family has taken. An Int in a spec type has no upper bound. A bare one in Job's
// `steps` would have 64 bits, and each step would need a proof that it doesn't overflow.
pub spec data Steps { count: Int }

// The family after this many steps, or none if it stopped before that.
pub spec fn Setup.after(self, steps: Int) -> Family? {
  if steps <= 0 { return started(@code, @program, @terms, @slice) }
  stepped(try @after(steps - 1), @code)
}

// These two are ordinary functions, so to a proof they're also none if the family panics.
fn started(code: Code, program: ProgramId, terms: Terms, slice: Positive) -> Family? {
  Family(code, program, terms, slice)
}

fn stepped(family: Family, code: Code) -> Family? {
  if family.is_frozen() or family.is_gone() { return none }
  var next = copy family
  _ = next.step(code)
  next
}

// The family has stopped after this many steps, with this verdict and these charges.
pub spec fn Setup.stops_at(
  self,
  steps: Int,
  meter: Meter,
  history: History,
  frozen: Census?,
) -> Bool {
  family = @after(steps) else return false
  (family.is_frozen() or family.is_gone())
    and meter == family.meter
    and history == family.history
    and frozen == if family.is_frozen() { family.census() } else { none }
}

// A family takes no step once it has stopped, so it only stops once.
pub proof fn Setup.stays_stopped(self, steps: Int, later: Int) {
  require 0 <= steps < later
  require @after(steps) is some(family) and (family.is_frozen() or family.is_gone())

  about @after(steps), @after(later)
  claim @after(later) is none
}
