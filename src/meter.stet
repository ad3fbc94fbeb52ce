// A family's running totals, and every limit check. A check only compares a total with its limit,
// so it costs the same for one process as for a million.
import ./units { Unit }

pub table Resource | unit: Unit {
  cpu              | :microseconds
  elapsed          | :microseconds
  memory           | :bytes
  processes        | :count
  output           | :bytes
}

pub data Amounts {
  cpu: Size = 0,
  elapsed: Size = 0,
  memory: Size = 0,
  processes: Size = 0,
  output: Size = 0,
}

pub fn Amounts.at(self, resource: Resource) -> edit Size {
  match resource {
    :cpu => @cpu
    :elapsed => @elapsed
    :memory => @memory
    :processes => @processes
    :output => @output
  }
}

// A limit that was crossed. `reached` is the time that was used, or the total that was asked for.
pub data Breach { resource: Resource, reached: Int }

pub type Meter {
  pub readonly limits: Amounts,
  pub readonly used: Amounts = Amounts {},  // For memory and processes, this is the peak.
  pub readonly breach: Breach? = none,
}
  // Nobody passes a limit unnoticed, and nobody is blamed for one that they didn't pass.
  claim if @breach is none {
    @used.cpu <= @limits.cpu and @used.elapsed <= @limits.elapsed
  }
  claim @used.memory <= @limits.memory
  claim @used.processes <= @limits.processes
  claim @used.output <= @limits.output
  claim if @breach is some(breach) { breach.reached > @limits.at(breach.resource) }

pub fn Meter.new(limits: Amounts) -> Meter { Meter { limits } }

// Returns the number of microseconds after which a family on this many cores is over a time limit.
pub fn Meter.time_to_breach(self, cores: Size) -> Int {
  require @breach is none
  claim result >= 1
  claim @is_over_after(result, cores) and not @is_over_after(result - 1, cores)

  elapsed_left = @limits.elapsed - @used.elapsed
  if cores == 0 { return elapsed_left + 1 }

  // One core is the usual case, and a division is the slowest part of an event.
  cpu_left = @limits.cpu - @used.cpu
  min(elapsed_left, if cores == 1 { cpu_left } else { cpu_left / cores }) + 1
}

spec fn Meter.is_over_after(self, span: Int, cores: Int) -> Bool {
  @used.cpu + span * cores > @limits.cpu or @used.elapsed + span > @limits.elapsed
}

// Charges for `span` microseconds on this many cores, which is 0 for a family that's asleep.
pub fn Meter.charge_time(edit self, span: Size, cores: Size) {
  require @breach is none, span <= @time_to_breach(cores)
  claim @limits == old @limits
  claim @used.cpu == old @used.cpu + span * cores and @used.elapsed == old @used.elapsed + span
  claim @used == Amounts { ..old @used, cpu: @used.cpu, elapsed: @used.elapsed }
  claim (@breach is not none) == (old self).is_over_after(span, cores)
  claim if @breach is some(breach) {
    breach.resource == (old self).runs_out_first(cores)
      and breach.reached == @used.at(breach.resource)
  }

  @used.cpu += span * cores
  @used.elapsed += span

  // Both limits can be crossed in the last microsecond. Elapsed time ran out at its very start, so
  // that came first, unless all of that microsecond's processor time was over the limit too.
  cpu_excess = @used.cpu - @limits.cpu
  is_late = @used.elapsed > @limits.elapsed
  if cpu_excess > 0 and (not is_late or cpu_excess == cores) {
    @breach = Breach { resource: :cpu, reached: @used.cpu }
  } else if is_late {
    @breach = Breach { resource: :elapsed, reached: @used.elapsed }
  }
}

// Compares the exact moments at which the two kinds of time run out. A tie goes to processor time.
spec fn Meter.runs_out_first(self, cores: Int) -> Resource {
  cpu_left = @limits.cpu - @used.cpu
  elapsed_left = @limits.elapsed - @used.elapsed
  if cores > 0 and cpu_left <= elapsed_left * cores { :cpu } else { :elapsed }
}

// Asks for the family to have `total` of a resource in all. A refusal is a breach.
pub fn Meter.request(edit self, resource: Resource, total: Size) -> Bool {
  require @breach is none, resource is :memory | :processes | :output
  claim @limits == old @limits
  claim result == (total <= @limits.at(resource))
  claim if result {
    @breach is none and @used.at(resource) == max((old @used).at(resource), total)
  } else {
    @breach == Breach { resource, reached: total } and @used == old @used
  }

  claim every other: Resource {
    other == resource or @used.at(other) == (old @used).at(other)
  }

  if total > @limits.at(resource) {
    @breach = Breach { resource, reached: total }
    return false
  }

  edit used = @used.at(resource)
  used = max(used, total)
  true
}
