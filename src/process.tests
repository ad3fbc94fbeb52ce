import ./script

test "an inner loop starts afresh on each pass of the outer one" {
  parsed = script.parse("program p\nrepeat 2\nrepeat 2\nfree\nend\nwait\nend\nend\nsubmit a p")
  var process = Process { pid: 1, parent: none, program: parsed.submissions[0].program }
  for action in [Action.free, :free, :wait, :free, :free, :wait, :exit] {
    process.fetch(parsed.code, 1, 0)
    expect process.action == action
  }
}

test "a process that starts inside a thousand loops doesn't hold a thousand counts" {
  nest = "repeat 2\n".repeat(1000) + "spawn p\n" + "end\n".repeat(1000)
  parsed = script.parse("program p\n{nest}end\nsubmit a p")
  var process = Process { pid: 1, parent: none, program: parsed.submissions[0].program }
  process.fetch(parsed.code, 1, 0)
  expect process.repeats_left.size <= 1
}

test "a process inside a thousand timed loops holds one note of the time, and none after them" {
  nest = "repeat for 1us\nrepeat n\n".repeat(1000) + "spawn p\n" + "end\n".repeat(2000)
  parsed = script.parse("program p\n{nest}end\nsubmit a p")
  var process = Process { pid: 1, parent: none, program: parsed.submissions[0].program }
  var one_note = Stopwatch()
  one_note.start(1, 7)

  process.fetch(parsed.code, 1, 7)
  expect process.stopwatch == one_note
  process.fetch(parsed.code, 1, 8)
  expect process.stopwatch == Stopwatch() and process.action == :exit
}

type Times = Int where 1 <= it <= 3
type Loop = repeat(Times) | repeat_n | endless

// One loop of a nest. It may have a print before the loop that it holds, and one after.
type Level { kind: Loop, prints_before: Bool, prints_after: Bool }

test "in any nest, a process acts in order, and has paid for the counts it holds" (
  levels: List<Level>,
  n: Times,
) {
  action_count = 200
  var body = "free\n", expected: List<Action> = [:free]
  for depth, level in levels {
    size = depth + 1
    if level.prints_before {
      body = "print {size}B\n{body}"
      expected.insert(0, :print(size))
    }

    if level.prints_after {
      body.add("print {size}B\n")
      expected.push(:print(size))
    }

    (opener, passes) = match level.kind {
      :repeat(times) => ("repeat {times}", Int(times))
      :repeat_n => ("repeat n", Int(n))
      :endless => ("forever", action_count)
    }

    body = "{opener}\n{body}end\n"
    pass = copy expected
    for _ in 1..passes { expected.extend(pass) }
    expected.truncate(action_count)
  }

  expected.push(:exit)
  parsed = script.parse("program p\n{body}end\nsubmit a p")
  var process = Process { pid: 1, parent: none, program: parsed.submissions[0].program }
  for taken, action in expected.first_items(action_count) {
    process.fetch(parsed.code, n, 0)
    expect process.action == action

    // Each further count takes twice as many actions, which the cpu limit does cover.
    expect process.repeats_left.size <= u64(taken).bit_width()
  }
}
