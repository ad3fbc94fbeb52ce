import ./script

test "an inner loop starts afresh on each pass of the outer one" {
  parsed = script.parse("program p\nrepeat 2\nrepeat 2\nfree\nend\nwait\nend\nend\nsubmit a p")
  var process = Process { pid: 1, parent: none, program: parsed.submissions[0].program }
  for action in [Action.free, :free, :wait, :free, :free, :wait, :exit] {
    process.fetch(parsed.code)
    expect process.action == action
  }
}

test "a process that starts inside a thousand loops doesn't hold a thousand counts" {
  nest = "repeat 2\n".repeat(1000) + "spawn p\n" + "end\n".repeat(1000)
  parsed = script.parse("program p\n{nest}end\nsubmit a p")
  var process = Process { pid: 1, parent: none, program: parsed.submissions[0].program }
  process.fetch(parsed.code)
  expect process.repeats_left.size <= 1
}
