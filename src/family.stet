// A submission's first process and all of its descendants, with a clock of their own.
//
// This module is what makes verdicts fair. A family says how many cores it needs and for how long,
// and the host calls `step` once it has provided that. Nothing about the host's clock or its load
// is ever passed in, so neither can change what a family does or what it's charged.
part family_rules

import ./allowance { Allowance }
import ./code { Action, Code, ProgramId }
import ./meter { Amounts, SuiteTotals, Meter, Resource }
import ./process { Handle, Pid, Process }
import ./process_table { ProcessTable }
import ./units { Positive, page_bytes }

// Ends a process's run or its sleep, at a time on the family's clock.
type Timer { due: Size, process: Handle }

fn fires_before(a: Timer, b: Timer) -> Bool { (a.due, a.process.pid) < (b.due, b.process.pid) }

// An action, the process that took it, and its line in the script.
pub data Call { pid: Pid, action: Action, line: Size }

pub data History {
  started: Size = 0,
  exited: Size = 0,
  exited_cpu: Size = 0,  // The part of the family's processor time that those processes used.
  refused_call: Call? = none,
}

// What a family is given to run with.
pub data Terms {
  allowance: Allowance,
  n: Positive = 1,  // How many times `repeat n` loops.
  suite_totals: SuiteTotals = SuiteTotals {},
}

pub type Family {
  pub readonly meter: Meter,
  pub readonly history: History = History {},
  max_cores: Positive,
  n: Positive,
  slice: Positive,
  processes: ProcessTable,
  ready: Deque<Handle> = Deque(),
  timers: Heap<Timer> = Heap(),
  running: Size = 0,
  next_slot_to_reap: Size = 0,
}
  claim every pub method {
    if (old self).is_accounted_for() { @is_accounted_for() }
  }
  claim every pub method { @max_cores == old @max_cores and @n == old @n }

pub fn Family.new(code: Code, program: ProgramId, terms: Terms, slice: Positive) -> Family {
  claim result.is_accounted_for() and result.meter.limits == terms.allowance.limits
  claim result.meter.suite_totals == terms.suite_totals
  claim result.max_cores == terms.allowance.cores and result.n == terms.n
  claim result.meter.used == Amounts { processes: result.census().processes }

  var family = Family {
    meter: Meter(terms.allowance.limits, terms.suite_totals),
    max_cores: terms.allowance.cores,
    n: terms.n,
    slice,
    processes: ProcessTable(),
  }

  if family.meter.request(:processes, 1) {
    family.start_process(program, none)
    family.dispatch(code)
  }

  family
}

// Crossing a limit is itself the freeze, so there's no gap in which a process could still spawn.
pub fn Family.is_frozen(self) -> Bool { @meter.breach is not none }

pub fn Family.is_gone(self) -> Bool { @processes.count == 0 }

// What a family needs before its next step: this many cores, for this many microseconds.
pub data Demand { cores: Size, span: Size }

pub fn Family.demand(self) -> Demand {
  require not @is_frozen(), not @is_gone()

  // It needs one core for each running process, and runs as many as it's allowed to.
  claim if @is_accounted_for() and result.span > 0 {
    result.cores == @processes.count_in(:running)
      and result.cores
        == min(@max_cores, @processes.count_in(:running) + @processes.count_in(:ready))
  }

  // It never asks for a microsecond that would begin past a time limit, and only asks for no time
  // if a timer is due.
  claim @meter.allows(
    @meter.used.cpu + (result.span - 1) * result.cores,
    @meter.used.elapsed + (result.span - 1),
  )
  claim (result.span == 0) == (@timers.peek()?.due == @meter.used.elapsed)

  timer = @timers.peek() else panic("a live family has a process that's running or asleep")

  // What's due already takes no time. So an empty program doesn't queue for a core.
  if timer.due == @now() { return Demand { cores: 0, span: 0 } }

  Demand { cores: @running, span: min(timer.due - @now(), @meter.time_to_breach(@running)) }
}

fn Family.now(self) -> Size { @meter.used.elapsed }

// Charges for the family's demand, and then fires the first timer if it has come due. Returns the
// call that a process made, if one did.
pub fn Family.step(edit self, code: Code) -> Call? {
  require not @is_frozen(), not @is_gone()
  spec owed = (old self).demand()
  claim @meter.used.cpu == old @meter.used.cpu + owed.span * owed.cores
  claim @meter.used.elapsed == old @meter.used.elapsed + owed.span
  claim @meter.limits == old @meter.limits and @meter.suite_totals == old @meter.suite_totals

  // A runaway gets at most one microsecond more than its limits, on each core that it's allowed.
  claim @meter.allows(0, @meter.used.elapsed - 1)
  claim if (old self).is_accounted_for() { @meter.allows(@meter.used.cpu - @max_cores, 0) }

  // A call is made exactly when it has been paid for within the time limits.
  claim result == if @is_out_of_time() { none } else { (old self).call_due_at(@now()) }

  // The totals that are checked against the limits, and the peaks, are the family's true ones.
  claim if (old self).is_accounted_for() {
    @has_peaks_since(old self) and match result {
      some(call) => @has_answered(call, (old self).first_slot(), old self)
      none => @has_only_aged(old self)
    }
  }

  // Only a process's own calls change what it holds, so nobody can free another's pages.
  claim if result is some(call) and not @is_frozen() {
    @has_moved_only_own_pages(call.action, (old self).first_slot(), old self)
  } else {
    @has_same_pages(old self)
  }

  demand = @demand()
  if demand.span > 0 { @meter.charge_time(demand.span, demand.cores) }
  if @is_frozen() or @timers.peek()?.due != @now() { return none }

  timer = try @timers.pop(fires_before)
  prove if (old self).is_accounted_for() { @is_firing(timer.process) }
  call = @fire(code, timer.process)
  if not @ready.is_empty() { @dispatch(code) }
  call
}

fn Family.fire(edit self, code: Code, handle: Handle) -> Call? {
  claim @meter.used.cpu == old @meter.used.cpu and @now() == old @now()
  claim @meter.limits == old @meter.limits and @meter.suite_totals == old @meter.suite_totals
  claim if (old self).is_metered() { @is_metered() }
  claim @spare_timers() <= (old self).spare_timers() + 1
  claim if (old self).is_firing(handle) { @is_consistent() }
  claim if (old self).is_metered() and not (old self).is_frozen() and result is some(call) {
    @has_answered(call, handle.slot, old self)
  }

  claim if result is some(call) and not @is_frozen() {
    @has_moved_only_own_pages(call.action, handle.slot, old self)
  } else {
    (old self).is_frozen() or @has_same_pages(old self)
  }

  process = @processes.at(handle)
  match process.state {
    :sleeping => @make_ready(handle)
    :running if process.work_left > 0 => {
      @running -= 1
      @make_ready(handle)
    }
    :running => {
      call = Call { pid: handle.pid, action: process.action, line: process.line }
      if @request(call.action) {
        @perform(code, handle, call.action)
      } else {
        @history.refused_call = call
      }

      return call
    }
    :ready | :waiting => panic("only a running or sleeping process has a timer")
  }

  none
}

// Asks the meter for what the family would have after this action.
fn Family.request(edit self, action: Action) -> Bool {
  match action {
    :allocate(pages) => @meter.request(:memory, (@processes.pages + pages) * page_bytes)
    :print(bytes) => @meter.request(:output, @meter.used.output + bytes)
    :spawn(_) => @meter.request(:processes, @processes.count + 1)
    :compute(_) | :sleep(_) | :free | :wait | :exit => true
  }
}

fn Family.perform(edit self, code: Code, handle: Handle, action: Action) {
  claim if (old self).is_calling(handle) { @is_consistent() }
  claim @spare_timers() <= (old self).spare_timers() + 1

  // A `print` changes nothing here. Only the meter keeps the output, and `request` has added it.
  claim @footprint()
    == if action is :print(_) {
      (old self).footprint()
    } else {
      (old self).footprint_after(action, handle.slot)
    }

  claim @has_moved_only_own_pages(action, handle.slot, old self)

  match action {
    :compute(_) | :print(_) => {}
    :allocate(pages) => @processes.add_pages(handle, pages)
    :free => @processes.free_pages(handle)
    :spawn(program) => @start_process(program, handle)
    :sleep(span) => return @sleep(handle, span)
    :wait => if @processes.at(handle).live_children > 0 { return @wait(handle) }
    :exit => return @exit(handle)
  }

  prove if (old self).is_calling(handle) { @is_calling(handle) }
  @run(code, handle)
}

fn Family.start_process(edit self, program: ProgramId, parent: Handle?) {
  claim if (old self).is_consistent() { @is_consistent() }
  claim if parent is some(handle) and (old self).is_calling(handle) { @is_calling(handle) }

  @history.started += 1
  @ready.push_back(@processes.insert(Process { pid: @history.started, parent, program }))
  if parent is some(handle) { @processes.at(handle).live_children += 1 }
}

fn Family.sleep(edit self, handle: Handle, span: Size) {
  claim if (old self).is_calling(handle) { @is_consistent() }

  @running -= 1
  @processes.at(handle).state = :sleeping
  prove if (old self).is_calling(handle) { @has_true_timers() and @lacks_timer(handle) }
  @set_timer(handle, span)
}

fn Family.wait(edit self, handle: Handle) {
  claim if (old self).is_calling(handle) { @is_consistent() }

  @running -= 1
  @processes.at(handle).state = :waiting
}

// Orphans need no new parent. They stay in the family, and so does their usage.
fn Family.exit(edit self, handle: Handle) {
  claim if (old self).is_calling(handle) { @is_consistent() }

  Process { parent, cpu, .. } = @processes.at(handle)
  @running -= 1
  @history.exited += 1
  @history.exited_cpu += cpu
  @processes.remove(handle)

  if parent is some(waiter) and @processes.is_alive(waiter) {
    edit process = @processes.at(waiter)
    process.live_children -= 1
    if process.state is :waiting and process.live_children == 0 { @make_ready(waiter) }
  }
}

fn Family.make_ready(edit self, handle: Handle) {
  @processes.at(handle).state = :ready
  @ready.push_back(handle)
}

// Gives the family's unused cores to its processes, in the order that they became ready.
fn Family.dispatch(edit self, code: Code) {
  claim @processes.count == old @processes.count and @processes.pages == old @processes.pages
  claim @spare_timers() == (old self).spare_timers()
  claim @has_same_pages(old self)
  claim if (old self).is_consistent() { @is_consistent() and @is_dispatched() }

  while @running < @max_cores {
    invariant if (old self).is_consistent() { @is_consistent() }

    handle = @ready.pop_front() else return
    @processes.at(handle).due = proof_only(@now())
    edit process = @processes.at(handle)
    if process.state is not :ready { panic("only a ready process is in the queue") }
    process.state = :running
    process.turn_left = @slice
    @running += 1
    prove if (old self).is_consistent() { @is_calling(handle) }
    @run(code, handle)
  }
}

// A process only moves on in its program here, so it reaches each line while it's running.
inline fn Family.run(edit self, code: Code, handle: Handle) {
  claim if (old self).is_calling(handle) { @is_consistent() }

  if @processes.at(handle).work_left == 0 { @processes.at(handle).fetch(code, @n, @now()) }
  span = @processes.at(handle).book_run()
  prove if (old self).is_calling(handle) { @has_true_timers() and @lacks_timer(handle) }
  @set_timer(handle, span)
}

fn Family.set_timer(edit self, handle: Handle, span: Size) {
  claim if (old self).has_true_timers() and (old self).lacks_timer(handle) { @has_true_timers() }

  @processes.at(handle).due = proof_only(@now() + span)
  @timers.push(Timer { due: @now() + span, process: handle }, fires_before)
}

// Removes one process of a frozen family, with its pages. The timers all go with the first process,
// since a frozen family's clock will never reach them.
pub fn Family.reap(edit self) -> Pid {
  require @is_frozen(), not @is_gone()
  claim @processes.count == old @processes.count - 1 and @timers.size == 0
  claim identical(@meter, old @meter) and @history == old @history

  @timers.clear()
  @ready.clear()
  @running = 0

  handle = @processes.find_from(@next_slot_to_reap) else panic("a frozen family can't spawn")
  @processes.remove(handle)
  @next_slot_to_reap = handle.slot + 1
  handle.pid
}

pub data Census { processes: Size, pages: Size, timers: Size }

pub fn Family.census(self) -> Census {
  // It misses nothing, so a census of zeros means that nothing is left.
  claim result.processes == @processes.count_by_walking()
  claim result.pages == @processes.pages_by_walking() and result.timers == @timers.items().size
  claim if @is_accounted_for() and @is_gone() {
    result == Census { processes: 0, pages: 0, timers: 0 }
  }

  Census { processes: @processes.count, pages: @processes.pages, timers: @timers.size }
}
