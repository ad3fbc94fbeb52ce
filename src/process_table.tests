import ./code { Code, Program, ProgramId }

fn process_numbered(pid: Size) -> Process {
  code = Code { programs: [Program { name: "p" }] }
  Process { pid, parent: none, program: ProgramId.at(code.programs, 0) }
}

test "a process that has exited isn't mistaken for the next one in its slot" {
  var processes = ProcessTable()
  first = processes.insert(process_numbered(1))
  processes.remove(first)
  second = processes.insert(process_numbered(2))
  expect second.slot == first.slot
  expect processes.is_alive(second) and not processes.is_alive(first)
}

test "a process takes only its own pages with it" {
  var processes = ProcessTable()
  first = processes.insert(process_numbered(1))
  second = processes.insert(process_numbered(2))
  processes.add_pages(first, 3)
  processes.add_pages(second, 4)
  processes.remove(first)
  expect processes.pages == 4 and processes.find_from(0) == second
  processes.free_pages(second)
  expect processes.pages == 0 and processes.count == 1
}
