// Assembles the lines that follow "program main", which are separated by semicolons here.
fn assemble(body: Str) -> List<Instruction> {
  var assembler = Assembler()
  assembler.begin_program(Line(1, "program main"), "main")
  for index, text in body.split(';').list() { assembler.add_line(Line(index + 2, text)) }
  assembler.finish().programs[0].instructions
}

test "nested loops become jumps" {
  expect assemble("forever; repeat 3; compute 2ms # think; end; wait; end; end")
    == [:act(:compute(2000), 4), :end_repeat(0, 3), :act(:wait, 6), :end_forever(0), :act(:exit, 1)]
}

test "each `repeat n` can jump past those that end straight after it" {
  expect assemble("repeat n; forever; repeat n; repeat 1; repeat n; wait" + "; end".repeat(6))[1..]
    == [
      :end_repeat_n(0, 3),
      :end_repeat_n(0, 3),
      :end_forever(0),
      :end_repeat_n(0, 5),
      :act(:exit, 1),
    ]
}

test "memory is allocated in whole pages" {
  (size, pages) = each(("1B", 1), ("4KiB", 1), ("4097B", 2))
  expect assemble("allocate {size}; end")[0] == :act(:allocate(pages), 2)
}

test "a loop that would take no time is refused" {
  expect assemble("forever; end; end") fails Mistake { line: 3, message: "a loop can't be empty" }
  expect assemble("forever; repeat 1; end; end; end") fails Mistake { line: 4, .. }
  expect assemble("forever; compute 0s; end; end") fails Mistake { line: 3, .. }
  expect assemble("forever; repeat 0; wait; end; end; end") fails Mistake { line: 3, .. }
}

test "a mistake names its line" {
  expect assemble("wait; spawn ghost; end") fails Mistake {
    line: 3,
    message: "there's no program named 'ghost'",
  }

  expect assemble("repeat 2; wait") fails Mistake { line: 2, message: "this block has no 'end'" }
  expect assemble(each("dance", "compute", "compute 1KiB", "wait 1s", "spawn a/b")) fails Mistake {
    line: 2,
    ..,
  }
}

test "timed loops start in one jump, and end in one row unless a counted loop parts them" {
  openers = "repeat for 4us; repeat 2; repeat for 3us; repeat n; repeat for 2us"
  expect assemble("{openers}; wait" + "; end".repeat(6)) == [
    :start_timed(3),
    :start_timed(3),
    :start_timed(3),
    :act(:wait, 7),
    :end_timed(0, 0),
    :end_repeat_n(2, 6),
    :end_timed(0, 1),
    :end_repeat(1, 2),
    :end_timed(1, 0),
    :act(:exit, 1),
  ]
}
