import ./script

test "an inner loop starts afresh on each pass of the outer one" {
  parsed = script.parse("program p\nrepeat 2\nrepeat 2\nfree\nend\nwait\nend\nend\nsubmit a p")
  var process = Process { pid: 1, parent: none, program: parsed.submissions[0].program }
  for action in [Action.free, :free, :wait, :free, :free, :wait, :exit] {
    process.fetch(parsed.code)
    expect process.action == action
  }
}
