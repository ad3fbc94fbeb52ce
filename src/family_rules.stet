// The terms that a family's claims use. None of this is built into the program.
part of family

// README.md's 4KiB. The claims don't use the code's `page_bytes`, so that a slip there fails a
// proof.
const promised_page_bytes = 4096

pub spec fn Family.is_accounted_for(self) -> Bool {
  @is_metered()
    and @spare_timers() <= 0
    and (@is_frozen() or (@is_consistent() and @is_dispatched()))
}

spec fn Family.is_consistent(self) -> Bool {
  opaque
  @counts_states() and @has_true_timers() and @is_cpu_balanced()
}

// The meter's peaks cover every live process and page.
spec fn Family.is_metered(self) -> Bool {
  @processes.count <= @meter.used.processes
    and @processes.pages * promised_page_bytes <= @meter.used.memory
}

// How many timers there are beyond one for each running or sleeping process. It's never above 0,
// even in a frozen family, which is how `census` proves that no timer outlives the last process.
// It's below 0 while a timer fires, after a refused call, and once cleanup has dropped the timers.
spec fn Family.spare_timers(self) -> Int { @timers.size - @processes.running_or_sleeping() }

// The count of running processes, and the queue of ready ones, agree with the table.
spec fn Family.counts_states(self) -> Bool {
  @running == @processes.count_in(:running)
    and @running <= @max_cores
    and @ready.size == @processes.count_in(:ready)
}

// No process is kept waiting, on the family's own clock, for a core that it's allowed.
spec fn Family.is_dispatched(self) -> Bool { @running == @max_cores or @ready.size == 0 }

// Each timer belongs to a different process, and ends that one's run or sleep.
spec fn Family.has_true_timers(self) -> Bool {
  every timer in @timers.items() {
    @processes.process_in(timer.process.slot) is some(process)
      and process.state is :running | :sleeping
      and process.due == timer.due
  } and every slot: Size { @timers_for(slot) <= 1 }
}

spec fn Family.timers_for(self, slot: Int) -> Int {
  @timers.items().count(timer => timer.process.slot == slot)
}

// This process is running or asleep, and has no timer yet.
spec fn Family.lacks_timer(self, handle: Handle) -> Bool {
  @timers_for(handle.slot) == 0
    and @processes.process_in(handle.slot)?.state is some(:running | :sleeping)
}

// This process's timer has just fired, or it has just been given a core.
spec fn Family.is_firing(self, handle: Handle) -> Bool {
  @is_consistent()
    and @timers_for(handle.slot) == 0
    and @processes.process_in(handle.slot) is some(process)
    and process.due == @now()
}

spec fn Family.is_calling(self, handle: Handle) -> Bool {
  @is_firing(handle) and @processes.process_in(handle.slot)?.state == :running
}

// The processor time that's been charged is what the processes have used, exited or not. A running
// process has used what it has booked, less the time until its run ends.
spec fn Family.is_cpu_balanced(self) -> Bool {
  @meter.used.cpu == @history.exited_cpu + @processes.cpu_less_ends() + @running * @now()
}

// What a whole family holds now, and all that it has printed.
spec data Footprint { memory: Int, processes: Int, output: Int }

spec fn Family.footprint(self) -> Footprint {
  Footprint {
    memory: @processes.pages * promised_page_bytes,
    processes: @processes.count,
    output: @meter.used.output,
  }
}

// The slot of the process whose timer is first.
spec fn Family.first_slot(self) -> Int { @timers.peek()?.process.slot else -1 }

// The footprint once the process in this slot has taken this action.
spec fn Family.footprint_after(self, action: Action, slot: Int) -> Footprint {
  Footprint { memory, processes, output } = @footprint()
  held = @processes.pages_in(slot) * promised_page_bytes
  match action {
    :allocate(pages) => Footprint {
      memory: memory + pages * promised_page_bytes,
      processes,
      output,
    }
    :free => Footprint { memory: memory - held, processes, output }
    :print(bytes) => Footprint { memory, processes, output: output + bytes }
    :spawn(_) => Footprint { memory, processes: processes + 1, output }
    :exit => Footprint { memory: memory - held, processes: processes - 1, output }
    :compute(_) | :sleep(_) | :wait => Footprint { memory, processes, output }
  }
}

// The process in the caller's slot holds what its action leaves it, and the others what they did.
spec fn Family.has_moved_only_own_pages(self, action: Action, caller: Int, before: Family) -> Bool {
  held = before.processes.pages_in(caller)
  left = match action {
    :allocate(pages) => held + pages
    :free | :exit => 0
    :compute(_) | :sleep(_) | :print(_) | :spawn(_) | :wait => held
  }

  @processes.pages_in(caller) == left and every slot: Size {
    slot == caller or @processes.pages_in(slot) == before.processes.pages_in(slot)
  }
}

spec fn Family.has_same_pages(self, before: Family) -> Bool {
  every slot: Size { @processes.pages_in(slot) == before.processes.pages_in(slot) }
}

spec fn Footprint.first_over(self, limits: Amounts) -> (Resource, Int)? {
  if @memory > limits.memory { return (:memory, @memory) }
  if @processes > limits.processes { return (:processes, @processes) }
  if @output > limits.output { return (:output, @output) }
  none
}

// The call that the process with the first timer will have paid for at this time, if any.
spec fn Family.call_due_at(self, time: Int) -> Call? {
  timer = try @timers.peek()
  process = try @processes.process_in(timer.process.slot)
  if timer.due != time or process.state is not :running or process.work_left > 0 { return none }
  Call { pid: timer.process.pid, action: process.action, line: process.line }
}

spec fn Family.is_out_of_time(self) -> Bool {
  not @meter.allows(@meter.used.cpu, @meter.used.elapsed)
}

// A call that fits takes effect in full. One that doesn't has no effect, and the verdict names it,
// with the total that it would have made.
spec fn Family.has_answered(self, call: Call, slot: Int, before: Family) -> Bool {
  wanted = before.footprint_after(call.action, slot)
  if wanted.first_over(@meter.limits) is some((resource, total)) {
    @footprint() == before.footprint()
      and @history.refused_call == call
      and @meter.breach is some(breach)
      and breach.resource == resource
      and breach.reached == total
  } else {
    @footprint() == wanted
      and @history.refused_call == before.history.refused_call
      and not @is_frozen()
  }
}

// Without a call, the footprint stays as it was, and only a time limit can stop the family.
spec fn Family.has_only_aged(self, before: Family) -> Bool {
  @footprint() == before.footprint() and @history == before.history and match @meter.breach {
    some(breach) => breach.resource is :cpu | :elapsed and @meter.has_reached(breach)
    none => true
  }
}

// Once the last process has exited, the family has been charged just what its processes used.
pub proof fn Family.is_charged_for_exited(self) {
  require @is_accounted_for(), @is_gone(), not @is_frozen()
  claim @meter.used.cpu == @history.exited_cpu
}

// The peaks rise to what the family holds, and no further.
spec fn Family.has_peaks_since(self, before: Family) -> Bool {
  @meter.used.memory == max(before.meter.used.memory, @footprint().memory)
    and @meter.used.processes == max(before.meter.used.processes, @footprint().processes)
}
