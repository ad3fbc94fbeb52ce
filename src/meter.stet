// A family's running totals, and every limit check. A check only compares a total with its limit,
// so it costs the same for one process as for a million.
import ./units { Unit }

pub table Resource | unit: Unit {
  cpu              | :microseconds
  elapsed          | :microseconds
  memory           | :bytes
  processes        | :count
  output           | :bytes
}

pub data Amounts {
  cpu: Size = 0,
  elapsed: Size = 0,
  memory: Size = 0,
  processes: Size = 0,
  output: Size = 0,
}

pub fn Amounts.at(self, resource: Resource) -> edit Size {
  match resource {
    :cpu => @cpu
    :elapsed => @elapsed
    :memory => @memory
    :processes => @processes
    :output => @output
  }
}

// A suite's `total-cpu` or `total-elapsed`, and how much of it the earlier tests used.
pub data SuiteTotal { limit: Size, spent: Size = 0 } where spent <= limit

pub data SuiteTotals { cpu: SuiteTotal? = none, elapsed: SuiteTotal? = none }

pub fn SuiteTotals.at(self, resource: Resource) -> SuiteTotal? {
  match resource {
    :cpu => @cpu
    :elapsed => @elapsed
    :memory | :processes | :output => none
  }
}

// A limit that was crossed. `reached` is the time that was used, or the total that was asked for.
// If the limit is a suite's, it includes the earlier tests' time.
pub data Breach { resource: Resource, reached: Int, is_suite_total: Bool = false }

pub fn Breach.limit_name(self) -> Text {
  if @is_suite_total { "total-{@resource.name}" } else { @resource.name }
}

pub type Meter {
  pub readonly limits: Amounts,
  pub readonly suite_totals: SuiteTotals,
  pub readonly used: Amounts = Amounts {},  // For memory and processes, this is the peak.
  pub readonly breach: Breach? = none,

  // The most time of each kind that crosses neither the family's limit nor the suite's.
  max_cpu: Size,
  max_elapsed: Size,
}
  claim @max_cpu == tighter(@limits.cpu, @suite_totals.cpu)
  claim @max_elapsed == tighter(@limits.elapsed, @suite_totals.elapsed)

  // Nobody passes a limit unnoticed, and nobody is blamed for one that they didn't pass.
  claim if @breach is none { @allows(@used.cpu, @used.elapsed) }
  claim @used.memory <= @limits.memory
  claim @used.processes <= @limits.processes
  claim @used.output <= @limits.output
  claim if @breach is some(breach) { @limit_of(breach) is some(limit) and breach.reached > limit }
  claim if @breach is some(breach) and breach.is_suite_total { @has_reached(breach) }

fn tighter(limit: Size, suite_total: SuiteTotal?) -> Size {
  if suite_total is some(suite) { min(limit, suite.limit - suite.spent) } else { limit }
}

pub fn Meter.new(limits: Amounts, suite_totals: SuiteTotals = SuiteTotals {}) -> Meter {
  Meter {
    limits,
    suite_totals,
    max_cpu: tighter(limits.cpu, suite_totals.cpu),
    max_elapsed: tighter(limits.elapsed, suite_totals.elapsed),
  }
}

pub fn Meter.limit_of(self, breach: Breach) -> Size? {
  if breach.is_suite_total {
    @suite_totals.at(breach.resource)?.limit
  } else {
    @limits.at(breach.resource)
  }
}

// A family that has used this much time is within all four of the limits on it.
pub spec fn Meter.allows(self, cpu: Int, elapsed: Int) -> Bool {
  cpu <= @limits.cpu
    and elapsed <= @limits.elapsed
    and fits(@suite_totals.cpu, cpu)
    and fits(@suite_totals.elapsed, elapsed)
}

spec fn fits(suite_total: SuiteTotal?, used: Int) -> Bool {
  if suite_total is some(suite) { suite.spent + used <= suite.limit } else { true }
}

// Returns the number of microseconds after which a family on this many cores is over a time limit.
pub fn Meter.time_to_breach(self, cores: Size) -> Int {
  require @breach is none
  claim result >= 1
  claim @is_over_after(result, cores) and not @is_over_after(result - 1, cores)

  elapsed_left = @max_elapsed - @used.elapsed
  if cores == 0 { return elapsed_left + 1 }

  // One core is the usual case, and a division is the slowest part of an event.
  cpu_left = @max_cpu - @used.cpu
  min(elapsed_left, if cores == 1 { cpu_left } else { cpu_left / cores }) + 1
}

spec fn Meter.is_over_after(self, span: Int, cores: Int) -> Bool {
  not @allows(@used.cpu + span * cores, @used.elapsed + span)
}

// Charges for `span` microseconds on this many cores, which is 0 for a family that's asleep.
pub fn Meter.charge_time(edit self, span: Size, cores: Size) {
  require @breach is none, span <= @time_to_breach(cores)
  claim @limits == old @limits and @suite_totals == old @suite_totals
  claim @used.cpu == old @used.cpu + span * cores and @used.elapsed == old @used.elapsed + span
  claim @used == Amounts { ..old @used, cpu: @used.cpu, elapsed: @used.elapsed }
  claim (@breach is not none) == (old self).is_over_after(span, cores)
  claim if @breach is some(breach) {
    (breach.resource, breach.is_suite_total) == (old self).runs_out_first(cores)
      and @has_reached(breach)
  }

  @used.cpu += span * cores
  @used.elapsed += span

  // Both limits can be crossed in the last microsecond. Elapsed time ran out at its very start, so
  // that came first, unless all of that microsecond's processor time was over the limit too.
  cpu_excess = @used.cpu - @max_cpu
  is_late = @used.elapsed > @max_elapsed
  if cpu_excess > 0 and (not is_late or cpu_excess == cores) {
    @breach = time_breach(:cpu, @used.cpu, @limits.cpu, @suite_totals.cpu)
  } else if is_late {
    @breach = time_breach(:elapsed, @used.elapsed, @limits.elapsed, @suite_totals.elapsed)
  }
}

// The suite's limit ran out first only if it left less than the family's own.
fn time_breach(resource: Resource, used: Size, limit: Size, suite_total: SuiteTotal?) -> Breach {
  if suite_total is some(suite) and suite.limit - suite.spent < limit {
    return Breach { resource, reached: suite.spent + used, is_suite_total: true }
  }

  Breach { resource, reached: used }
}

// The breach gives the family's time, or for a suite's limit, the sum of the tests'.
pub spec fn Meter.has_reached(self, breach: Breach) -> Bool {
  earlier = breach.reached - @used.at(breach.resource)
  if breach.is_suite_total {
    @suite_totals.at(breach.resource)?.spent == earlier
  } else {
    earlier == 0
  }
}

// Compares the exact moments at which the four time limits run out, each as the processor time
// that's used until then. A tie goes to cpu, total-cpu, elapsed and total-elapsed, in that order.
spec fn Meter.runs_out_first(self, cores: Int) -> (Resource, Bool) {
  cpu = @limits.cpu - @used.cpu
  elapsed = @limits.elapsed - @used.elapsed
  total_cpu = @suite_totals.cpu.map(suite => suite.limit - suite.spent - @used.cpu) else cpu
  total_elapsed =
    @suite_totals.elapsed.map(suite => suite.limit - suite.spent - @used.elapsed) else elapsed

  if cores > 0 {
    first = min(min(cpu, total_cpu), min(elapsed, total_elapsed) * cores)
    if cpu == first { return (:cpu, false) }
    if total_cpu == first { return (:cpu, true) }
  }

  (:elapsed, total_elapsed < elapsed)
}

// Asks for the family to have `total` of a resource in all. A refusal is a breach.
pub fn Meter.request(edit self, resource: Resource, total: Size) -> Bool {
  require @breach is none, resource is :memory | :processes | :output
  claim @limits == old @limits and @suite_totals == old @suite_totals
  claim result == (total <= @limits.at(resource))
  claim if result {
    @breach is none and @used.at(resource) == max((old @used).at(resource), total)
  } else {
    @breach == Breach { resource, reached: total } and @used == old @used
  }

  claim every other: Resource {
    other == resource or @used.at(other) == (old @used).at(other)
  }

  if total > @limits.at(resource) {
    @breach = Breach { resource, reached: total }
    return false
  }

  edit used = @used.at(resource)
  used = max(used, total)
  true
}
