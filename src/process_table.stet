// A family's live processes and the pages that they hold. The limits are checked against the two
// running totals here, which are proved to equal what a walk of the table would find.
import ./process { Handle, Process, State }

type Slot { process: Process?, pages: Size = 0 }

pub type ProcessTable {
  slots: List<Slot> = [],
  vacant: List<Size> = [],
  pub readonly count: Size = 0,
  pub readonly pages: Size = 0,
}
  claim @count == @slots.count(slot => slot.process is not none)
  claim @pages == @slots.sum(slot => slot.pages)
  claim every slot in @slots { slot.process is not none or slot.pages == 0 }

  // No page outlives the last process.
  claim if @count == 0 { @pages == 0 }

pub fn ProcessTable.new() -> ProcessTable { ProcessTable {} }

pub fn ProcessTable.insert(edit self, take process: Process) -> Handle {
  claim @count == old @count + 1 and @pages == old @pages

  slot = @vacant.pop() else @slots.size
  if slot == @slots.size { @slots.push(Slot { process: none }) }
  if @slots[slot].process is not none { panic("a slot on the vacant list is empty") }

  handle = Handle { pid: process.pid, slot }
  @slots[slot].process = process
  @count += 1
  handle
}

pub fn ProcessTable.is_alive(self, handle: Handle) -> Bool {
  @slots[handle.slot].process?.pid == handle.pid
}

pub fn ProcessTable.at(self, handle: Handle) -> edit Process {
  @slots[handle.slot].process else panic("the process is alive")
}

pub fn ProcessTable.add_pages(edit self, handle: Handle, pages: Size) {
  require @is_alive(handle)
  claim @pages == old @pages + pages

  @slots[handle.slot].pages += pages
  @pages += pages
}

pub fn ProcessTable.free_pages(edit self, handle: Handle) {
  require @is_alive(handle)

  @pages -= @slots[handle.slot].pages
  @slots[handle.slot].pages = 0
}

pub fn ProcessTable.remove(edit self, handle: Handle) {
  require @is_alive(handle)
  claim @count == old @count - 1

  @pages -= @slots[handle.slot].pages
  @count -= 1
  @slots[handle.slot] = Slot { process: none }
  @vacant.push(handle.slot)
}

// Finds the first process at or after a slot.
pub fn ProcessTable.find_from(self, first_slot: Size) -> Handle? {
  for slot in first_slot..@slots.size {
    if @slots[slot].process is some(process) { return Handle { pid: process.pid, slot } }
  }

  none
}

pub spec fn ProcessTable.process_in(self, slot: Int) -> Process? {
  if 0 <= slot < @slots.size { @slots[slot].process } else { none }
}

pub spec fn ProcessTable.pages_in(self, slot: Int) -> Int {
  if 0 <= slot < @slots.size { @slots[slot].pages } else { 0 }
}

pub spec fn ProcessTable.count_by_walking(self) -> Int {
  @slots.count(slot => slot.process is not none)
}

pub spec fn ProcessTable.pages_by_walking(self) -> Int { @slots.sum(slot => slot.pages) }

pub spec fn ProcessTable.count_in(self, state: State) -> Int {
  claim result >= 0

  @slots.count(slot => slot.process is some(process) and process.state == state)
}

pub spec fn ProcessTable.running_or_sleeping(self) -> Int {
  claim 0 <= result <= @count

  @slots.count(slot => slot.process is some(process) and process.state is :running | :sleeping)
}

// The processor time that the live processes have booked, less the times at which the runs end.
pub spec fn ProcessTable.cpu_less_ends(self) -> Int {
  claim if @count == 0 { result == 0 }

  @slots.sum(slot => match slot.process {
    some(process) => process.cpu - if process.state is :running { process.due } else { 0 }
    none => 0
  })
}
