// The tests that a submission has taken so far, what they add up to, and which comes next.
import ./ideal_run { Plan, Setup, is_over, plan_of, setup_of }
import ./family { Terms }
import ./job { Delays, Outcome }
import ./meter { SuiteTotal, SuiteTotals }
import ./script { Script, SubmissionId }
import ./units { LongTime }

pub type Scorecard {
  pub readonly outcomes: List<Outcome> = [],  // In the suite's order. A skipped test has none.
  pub readonly cpu: LongTime = 0,
  pub readonly elapsed: LongTime = 0,
  pub readonly wall: LongTime = 0,
  pub readonly delays: Delays = Delays {},
}
  claim @cpu == cpu_of(@outcomes) and @elapsed == elapsed_of(@outcomes)
  claim @wall == @outcomes.sum(outcome => outcome.wall)
  claim @delays.memory_wait == @outcomes.sum(outcome => outcome.delays.memory_wait)
  claim @delays.core_wait == @outcomes.sum(outcome => outcome.delays.core_wait)
  claim @delays.cleanup == @outcomes.sum(outcome => outcome.delays.cleanup)
  claim @wall == @elapsed + @delays.memory_wait + @delays.core_wait + @delays.cleanup

pub fn Scorecard.new() -> Scorecard { Scorecard {} }

pub fn Scorecard.record(edit self, outcome: Outcome) {
  claim identical(@outcomes, old @outcomes + [outcome]) and @wall == old @wall + outcome.wall

  @cpu += outcome.meter.used.cpu
  @elapsed += outcome.meter.used.elapsed
  @wall += outcome.wall
  @delays.memory_wait += outcome.delays.memory_wait
  @delays.core_wait += outcome.delays.core_wait
  @delays.cleanup += outcome.delays.cleanup
  @outcomes.push(outcome)
}

// Returns none after the suite's last test, or once a sum is over its total.
pub fn Scorecard.next_terms(self, script: Script, id: SubmissionId) -> Terms? {
  claim identical(
    @next_setup(plan_of(script, id)),
    if result is some(terms) { setup_of(script, id, terms) } else { none },
  )

  suite = script.suite_of(id)
  test = try suite.tests.get(@outcomes.size)
  var suite_totals = SuiteTotals {}
  if suite.total_cpu is some(limit) { suite_totals.cpu = try suite_total(limit, @cpu) }
  if suite.total_elapsed is some(limit) { suite_totals.elapsed = try suite_total(limit, @elapsed) }
  Terms { allowance: test.allowance(script.submissions[id].allowance), n: test.n, suite_totals }
}

fn suite_total(limit: Size, spent: LongTime) -> SuiteTotal? {
  if spent > limit { none } else { SuiteTotal { limit, spent: Size(spent) } }
}

spec fn cpu_of(outcomes: [Outcome]) -> Int { outcomes.sum(outcome => outcome.meter.used.cpu) }

spec fn elapsed_of(outcomes: [Outcome]) -> Int {
  outcomes.sum(outcome => outcome.meter.used.elapsed)
}

spec fn setup_after(plan: Plan?, earlier: [Outcome]) -> Setup? {
  (try plan).setup(earlier.size, cpu_of(earlier), elapsed_of(earlier))
}

pub spec fn Scorecard.next_setup(self, plan: Plan?) -> Setup? { setup_after(plan, @outcomes) }

// Each test was due to run, ended as it would have alone, and left nothing behind.
pub spec fn Scorecard.is_fair(self, plan: Plan?) -> Bool {
  every at, outcome in @outcomes { outcome.is_fair(setup_after(plan, @outcomes[..at])) }
}

pub spec fn Scorecard.is_final(self, plan: Plan?) -> Bool {
  @is_fair(plan) and @next_setup(plan) is none
}

// A plan has only one final scorecard, apart from its waits.
pub proof fn final_cards_agree(plan: Plan?, a: Scorecard, b: Scorecard) {
  require a.is_final(plan), b.is_final(plan)
  claim a.outcomes.size == b.outcomes.size
  claim every at, outcome in a.outcomes { outcome.agrees_with(b.outcomes[at]) }

  first_tests_agree(plan, a, b, min(a.outcomes.size, b.outcomes.size))
}

// Tests that agree leave the same sums, so the next two have the same setup, and agree too.
proof fn first_tests_agree(plan: Plan?, a: Scorecard, b: Scorecard, count: Int) {
  require a.is_fair(plan), b.is_fair(plan), 0 <= count <= min(a.outcomes.size, b.outcomes.size)
  claim every at in 0..count { a.outcomes[at].agrees_with(b.outcomes[at]) }
  claim cpu_of(a.outcomes[..count]) == cpu_of(b.outcomes[..count])
  claim elapsed_of(a.outcomes[..count]) == elapsed_of(b.outcomes[..count])

  if count > 0 {
    last = count - 1
    first_tests_agree(plan, a, b, last)
    setup = setup_after(plan, a.outcomes[..last])
    job.fair_outcomes_agree(setup, a.outcomes[last], b.outcomes[last])
  }
}

spec fn is_overspent(plan: Plan, outcomes: [Outcome]) -> Bool {
  is_over(plan.suite.total_cpu, cpu_of(outcomes))
    or is_over(plan.suite.total_elapsed, elapsed_of(outcomes))
}

// Nobody loses a test that they still had the time for.
pub proof fn skips_only_when_overspent(plan: Plan, card: Scorecard) {
  require card.is_final(plan), card.outcomes.size < plan.suite.tests.size
  claim is_overspent(plan, card.outcomes)
}

// Nobody starts or passes a test on time that they didn't have, and a verdict that names a total
// gives the suite's own figure and the true sum.
pub proof fn totals_are_enforced(plan: Plan, card: Scorecard, test: Size) {
  require card.is_fair(plan), test < card.outcomes.size

  spec meter = card.outcomes[test].meter
  spec so_far = card.outcomes[..test + 1]
  claim not is_overspent(plan, card.outcomes[..test])
  claim if meter.breach is none { not is_overspent(plan, so_far) }
  claim if meter.breach is some(breach) and breach.is_suite_total {
    meter.limit_of(breach) is some(limit) and match breach.resource {
      :cpu => plan.suite.total_cpu == limit and breach.reached == cpu_of(so_far)
      :elapsed => plan.suite.total_elapsed == limit and breach.reached == elapsed_of(so_far)
      :memory | :processes | :output => false
    }
  }
}
