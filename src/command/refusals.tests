// What the command says of a script that it won't run.
import server/scenarios { CommandResult, run_command }
import ../harness { with_line_ends }
import ../main { with_tool }

fn expect_refusal(script: Str, message: Str, arguments: Str = "") {
  with_tool(() => {
    expect run_command(arguments, input: with_line_ends(script))
      == CommandResult { exit_code: 1, stderr: "verdicts: {message}\n" }
  })
}

test "a script that can't be run gives no verdicts" with scenarios {
  with_tool(() => {
    expect run_command("", input: "\nsubmit a p")
      == CommandResult { exit_code: 1, stderr: "verdicts: line 2: there's no program named 'p'\n" }
    expect run_command("x")
      == CommandResult { exit_code: 2, stderr: "verdicts: \"x\": no such file or folder\n" }
  })
}

test "a refused amount is told what's wrong with it" with scenarios {
  (step, limit, message) = each(
    ("allocate 1.2GiB", "", "line 2: '1.2GiB' isn't a whole number of bytes"),
    ("compute 0.5us", "", "line 2: '0.5us' isn't a whole number of microseconds"),
    (
      "compute 1ms",
      "cpu=1.0000000000000000000s",
      "line 4: '1.0000000000000000000s' has over 18 decimal places",
    ),
  )

  expect_refusal("program p\n{step}\nend\nsubmit ana p {limit}\n", message)
}

test "a timed loop of no length gives no verdicts" with scenarios {
  script = "program p\n  repeat for 0ms\n    compute 1ms\n  end\nend\nsubmit ana p\n"
  expect_refusal(script, "line 2: expected more than zero, but found '0ms'")
}

test "a mistake about a suite gives no verdicts" with scenarios {
  (script, message) = each(
    (
      "program p; compute 1ms; end; suite sorting; test a; end; submit ana p suite=sortng",
      "line 7: there's no suite named 'sortng'",
    ),
    (
      "suite wide; test a; test b cores=3; end; machine cores=2; program p; compute 1ms; end;"
        + "submit ana p suite=wide",
      "line 3: this test is allowed more cores than the machine has",
    ),
  )

  expect_refusal(script, message)
}

test "a script with no submission is a mistake, whatever the options" with scenarios {
  script = each("", "program p\ncompute 1ms\nend\n# submit ana p\n")
  arguments = each("", "--trace", "--alone ana")
  expect_refusal(script, "the script has no submission", arguments)
}

test "a script with no submission is told of its other mistakes first" with scenarios {
  (script, message) = each(
    ("program p; spawn ghost; end", "line 2: there's no program named 'ghost'"),
    ("program p; wait", "line 1: this block has no 'end'"),
    ("suite s; test t", "line 1: this block has no 'end'"),
  )

  expect_refusal(script, message)
}

test "of several mistakes, the first in NOTES.md's order is reported" with scenarios {
  wide = "program p; end; suite wide; test t cores=5; end"
  (script, message) = each(
    ("submit a ghost; program p; sleep 0s", "line 3: expected more than zero, but found '0s'"),
    ("submit a ghost; program p; forever", "line 3: this block has no 'end'"),
    ("submit a ghost; submit b absent", "line 1: there's no program named 'ghost'"),
    ("submit a ghost; suite s; test t", "line 1: there's no program named 'ghost'"),
    (
      "submit a p suite=lost; program p; spawn ghost; end",
      "line 3: there's no program named 'ghost'",
    ),
    ("submit a p suite=lost; program p; end; suite s", "line 4: this block has no 'end'"),
    (
      "{wide}; submit a p suite=wide; submit b p suite=lost",
      "line 4: this test is allowed more cores than the machine has",
    ),
    (
      "{wide}; submit b p suite=lost; submit a p suite=wide",
      "line 6: there's no suite named 'lost'",
    ),
  )

  expect_refusal(script, message)
}

test "--alone is refused a name that no submission has" with scenarios {
  with_tool(() => {
    expect run_command("--alone zed", input: "program p\ncompute 1ms\nend\nsubmit ana p\n")
      == CommandResult { exit_code: 2, stderr: "verdicts: there's no submission named 'zed'\n" }
  })
}
