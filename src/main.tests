// These tests run the real main on a simulated machine.
import random
import server/scenarios { CommandResult, run_command, start_command }
import ./harness { run_lines, with_line_ends }
import ./units { format_time, max_amount }

const interview: [u8] = embed "../examples/interview.txt"
const interview_report: [u8] = embed "../test/interview.out"

pub fn with_tool(scene: fn()) {
  scenarios.run(main, autostart: false, files: [("interview", interview.utf8_lossy())], scene)
}

pub fn expect_output(arguments: Str, script: Str, expected: Str) {
  with_tool(() => {
    expect run_command(arguments, input: with_line_ends(script))
      == CommandResult { stdout: expected }
  })
}

test "the example gets every kind of verdict, from a file or from standard input" with scenarios {
  with_tool(() => {
    expected = CommandResult { stdout: interview_report.utf8_lossy() }
    expect run_command("interview") == expected
    expect run_command("", input: interview.utf8_lossy()) == expected
  })
}

test "a damaged script is refused or runs to its end" (position: u16, new_byte: u8?) {
  var input = copy each(interview, crowded_suite.bytes)
  index = Int(position) % input.size
  if new_byte is some(byte) { input[index] = byte } else { input.truncate(index) }
  script = parse(input.utf8_lossy()) catch _ { return }
  expect host.run(script, (_, _, _) => {}).size == script.submissions.size
}

test "a reader that goes away ends the tool with 141" with scenarios {
  with_tool(() => {
    process = start_command("interview")
    process.close_output()
    expect process.wait_for_exit(1m) == 141
  })
}

test "--alone gives the same charges, without the waiting" with scenarios {
  expected = """
    ana: finished within its limits
      cpu        900.002ms of 1s
      elapsed    900.002ms of 1.2s
      memory     12MiB of 64MiB at the peak
      processes  1 of 16 at the peak
      output     80B of 4KiB
      family     1 started, 1 exited after using 900.002ms of cpu
      wall       900.002ms = 900.002ms elapsed
      left       0 processes, 0 pages, 0 timers

    """

  with_tool(() => {
    expect run_command("interview --alone ana") == CommandResult { stdout: expected }
    expect run_command("interview --alone zed")
      == CommandResult { exit_code: 2, stderr: "verdicts: there's no submission named 'zed'\n" }
  })
}

test "each test has its own n and limits, and one runs after another is stopped" with scenarios {
  script = """
    limits cpu=10ms elapsed=50ms
    suite sorting
      test small n=2
      test large n=20
      test roomy n=20 cpu=45ms
    end
    program quadratic
      repeat n
        repeat n
          compute 100us
        end
      end
    end
    submit ana quadratic suite=sorting
    submit ben quadratic
    """

  expected = """
    ana: 2 finished, 1 stopped, 0 skipped; first stopped in large by the cpu limit
      cpu        50.401ms
      elapsed    50.401ms
      wall       50.411ms = 50.401ms elapsed + 10us cleanup

    ana/small: finished within its limits
      cpu        400us of 10ms
      elapsed    400us of 50ms
      memory     0B of 256MiB at the peak
      processes  1 of 32 at the peak
      output     0B of 1MiB
      family     1 started, 1 exited after using 400us of cpu
      wall       400us = 400us elapsed
      left       0 processes, 0 pages, 0 timers

    ana/large: stopped by the cpu limit of 10ms: the total reached 10.001ms
      cpu        10.001ms of 10ms
      elapsed    10.001ms of 50ms
      memory     0B of 256MiB at the peak
      processes  1 of 32 at the peak
      output     0B of 1MiB
      family     1 started, 0 exited after using 0s of cpu
      wall       10.011ms = 10.001ms elapsed + 10us cleanup
      frozen     1 process, 0 pages, 1 timer
      left       0 processes, 0 pages, 0 timers

    ana/roomy: finished within its limits
      cpu        40ms of 45ms
      elapsed    40ms of 50ms
      memory     0B of 256MiB at the peak
      processes  1 of 32 at the peak
      output     0B of 1MiB
      family     1 started, 1 exited after using 40ms of cpu
      wall       40ms = 40ms elapsed
      left       0 processes, 0 pages, 0 timers

    ben: finished within its limits
      cpu        100us of 10ms
      elapsed    100us of 50ms
      memory     0B of 256MiB at the peak
      processes  1 of 32 at the peak
      output     0B of 1MiB
      family     1 started, 1 exited after using 100us of cpu
      wall       100us = 100us elapsed
      left       0 processes, 0 pages, 0 timers

    """

  expect_output("", script, expected)
}

test "crossing a total stops the running test, and skips the rest" with scenarios {
  script = """
    limits cpu=20ms cores=2
    program main
      spawn worker
      spawn worker
      wait
    end
    program worker
      repeat n
        compute 1ms
      end
    end
    submit cai main suite=graphs
    suite graphs total-cpu=10ms total-elapsed=1s
      test small n=3
      test large n=5
      test huge n=50
      test last
    end
    """

  expected = """
    cai: 1 finished, 1 stopped, 2 skipped; first stopped in large by the total-cpu limit
      cpu        10.002ms of 10ms
      elapsed    5.003ms of 1s
      wall       5.033ms = 5.003ms elapsed + 30us cleanup

    cai/small: finished within its limits
      cpu        6.003ms of 20ms
      elapsed    3.003ms of 5s
      memory     0B of 256MiB at the peak
      processes  3 of 32 at the peak
      output     0B of 1MiB
      family     3 started, 3 exited after using 6.003ms of cpu
      wall       3.003ms = 3.003ms elapsed
      left       0 processes, 0 pages, 0 timers

    cai/large: stopped by the total-cpu limit of 10ms: the total reached 10.002ms
      cpu        3.999ms of 20ms
      elapsed    2ms of 5s
      memory     0B of 256MiB at the peak
      processes  3 of 32 at the peak
      output     0B of 1MiB
      family     3 started, 0 exited after using 0s of cpu
      wall       2.03ms = 2ms elapsed + 30us cleanup
      frozen     3 processes, 0 pages, 2 timers
      left       0 processes, 0 pages, 0 timers

    cai/huge: skipped

    cai/last: skipped

    """

  expect_output("", script, expected)
}

test "a tie names the test's own limit, and using exactly a total skips nothing" with scenarios {
  script = """
    program work
      compute 1ms
    end
    program nap
      sleep 999us
    end
    suite tie total-cpu=1500us total-elapsed=1500us
      test a
      test b cpu=500us
      test c
    end
    suite exact total-elapsed=1ms
      test a
      test b
      test c
    end
    submit dee work suite=tie
    submit eli nap suite=exact
    """

  expected = """
    dee: 1 finished, 1 stopped, 1 skipped; first stopped in b by the cpu limit
      cpu        1.501ms of 1.5ms
      elapsed    1.501ms of 1.5ms
      wall       1.511ms = 1.501ms elapsed + 10us cleanup

    dee/a: finished within its limits
      cpu        1ms of 1s
      elapsed    1ms of 5s
      memory     0B of 256MiB at the peak
      processes  1 of 32 at the peak
      output     0B of 1MiB
      family     1 started, 1 exited after using 1ms of cpu
      wall       1ms = 1ms elapsed
      left       0 processes, 0 pages, 0 timers

    dee/b: stopped by the cpu limit of 500us: the total reached 501us
      cpu        501us of 500us
      elapsed    501us of 5s
      memory     0B of 256MiB at the peak
      processes  1 of 32 at the peak
      output     0B of 1MiB
      family     1 started, 0 exited after using 0s of cpu
      wall       511us = 501us elapsed + 10us cleanup
      frozen     1 process, 0 pages, 1 timer
      left       0 processes, 0 pages, 0 timers

    dee/c: skipped

    eli: 1 finished, 1 stopped, 1 skipped; first stopped in b by the total-elapsed limit
      cpu        2us
      elapsed    1.001ms of 1ms
      wall       1.011ms = 1.001ms elapsed + 10us cleanup

    eli/a: finished within its limits
      cpu        1us of 1s
      elapsed    1ms of 5s
      memory     0B of 256MiB at the peak
      processes  1 of 32 at the peak
      output     0B of 1MiB
      family     1 started, 1 exited after using 1us of cpu
      wall       1ms = 1ms elapsed
      left       0 processes, 0 pages, 0 timers

    eli/b: stopped by the total-elapsed limit of 1ms: the total reached 1.001ms
      cpu        1us of 1s
      elapsed    1us of 5s
      memory     0B of 256MiB at the peak
      processes  1 of 32 at the peak
      output     0B of 1MiB
      family     1 started, 0 exited after using 0s of cpu
      wall       11us = 1us elapsed + 10us cleanup
      frozen     1 process, 0 pages, 1 timer
      left       0 processes, 0 pages, 0 timers

    eli/c: skipped

    """

  expect_output("", script, expected)
}

const crowded_suite = """
  machine cores=1 memory=8MiB slice=1ms
  limits memory=4MiB elapsed=3ms
  program solve
    compute 2ms
  end
  suite pair total-elapsed=4ms
    test a
    test b memory=8MiB
  end
  submit ana solve suite=pair
  submit ben solve
  submit cai solve at=1ms
  """

test "each test waits for memory and cores as any arrival does" with scenarios {
  expected = """
    ana: 2 finished, 0 stopped, 0 skipped
      cpu        4ms
      elapsed    4ms of 4ms
      wall       8ms = 4ms elapsed + 3ms waiting for memory + 1ms waiting for a core

    ana/a: finished within its limits
      cpu        2ms of 1s
      elapsed    2ms of 3ms
      memory     0B of 4MiB at the peak
      processes  1 of 32 at the peak
      output     0B of 1MiB
      family     1 started, 1 exited after using 2ms of cpu
      wall       3ms = 2ms elapsed + 1ms waiting for a core
      left       0 processes, 0 pages, 0 timers

    ana/b: finished within its limits, and only looked slow because the host was busy
      cpu        2ms of 1s
      elapsed    2ms of 3ms
      memory     0B of 8MiB at the peak
      processes  1 of 32 at the peak
      output     0B of 1MiB
      family     1 started, 1 exited after using 2ms of cpu
      wall       5ms = 2ms elapsed + 3ms waiting for memory
      left       0 processes, 0 pages, 0 timers

    ben: finished within its limits, and only looked slow because the host was busy
      cpu        2ms of 1s
      elapsed    2ms of 3ms
      memory     0B of 4MiB at the peak
      processes  1 of 32 at the peak
      output     0B of 1MiB
      family     1 started, 1 exited after using 2ms of cpu
      wall       4ms = 2ms elapsed + 2ms waiting for a core
      left       0 processes, 0 pages, 0 timers

    cai: finished within its limits, and only looked slow because the host was busy
      cpu        2ms of 1s
      elapsed    2ms of 3ms
      memory     0B of 4MiB at the peak
      processes  1 of 32 at the peak
      output     0B of 1MiB
      family     1 started, 1 exited after using 2ms of cpu
      wall       5ms = 2ms elapsed + 2ms waiting for memory + 1ms waiting for a core
      left       0 processes, 0 pages, 0 timers

    """

  expect_output("", crowded_suite, expected)
}

test "--alone runs the whole suite" with scenarios {
  expected = """
    ana: 2 finished, 0 stopped, 0 skipped
      cpu        4ms
      elapsed    4ms of 4ms
      wall       4ms = 4ms elapsed

    ana/a: finished within its limits
      cpu        2ms of 1s
      elapsed    2ms of 3ms
      memory     0B of 4MiB at the peak
      processes  1 of 32 at the peak
      output     0B of 1MiB
      family     1 started, 1 exited after using 2ms of cpu
      wall       2ms = 2ms elapsed
      left       0 processes, 0 pages, 0 timers

    ana/b: finished within its limits
      cpu        2ms of 1s
      elapsed    2ms of 3ms
      memory     0B of 8MiB at the peak
      processes  1 of 32 at the peak
      output     0B of 1MiB
      family     1 started, 1 exited after using 2ms of cpu
      wall       2ms = 2ms elapsed
      left       0 processes, 0 pages, 0 timers

    """

  expect_output("--alone ana", crowded_suite, expected)
}

test "the example gets the same verdicts with a lone CR after each line" with scenarios {
  expect_output("", interview.utf8_lossy().replace("\n", "\r"), interview_report.utf8_lossy())
}

test "LF, CRLF and a lone CR each end one line, and its comment" with scenarios {
  script = "# Mixed line ends\rprogram p\r\n  compute 1ms # warm up\r\r  allocate 8KiB\n\rend\r"
    + "submit x p # note\rsubmit y p memory=4KiB\r"
  expected = """
    x: finished within its limits
      cpu        1.001ms of 1s
      elapsed    1.001ms of 5s
      memory     8KiB of 256MiB at the peak
      processes  1 of 32 at the peak
      output     0B of 1MiB
      family     1 started, 1 exited after using 1.001ms of cpu
      wall       1.001ms = 1.001ms elapsed
      left       0 processes, 0 pages, 0 timers

    y: stopped by the memory limit of 4KiB: process 1 on line 5 would have made the total 8KiB
      cpu        1.001ms of 1s
      elapsed    1.001ms of 5s
      memory     0B of 4KiB at the peak
      processes  1 of 32 at the peak
      output     0B of 1MiB
      family     1 started, 0 exited after using 0s of cpu
      wall       1.011ms = 1.001ms elapsed + 10us cleanup
      frozen     1 process, 0 pages, 0 timers
      left       0 processes, 0 pages, 0 timers

    """

  expect_output("", script, expected)
}

test "a suite that lasts for millennia takes away nobody's verdict" with scenarios {
  tests = List.filled_by(73, index => "test t{index + 1};").join("")
  script = "program nap; sleep 1000000000s; end; program quick; compute 1ms; end;"
    + "suite ages; {tests} end; submit ana nap suite=ages elapsed=1100000000s; submit ben quick"
  var expected = """
    ana: 73 finished, 0 stopped, 0 skipped
      cpu        73us
      elapsed    73000000000.000073s
      wall       73000000000.000073s = 73000000000.000073s elapsed

    """

  for test in 1..=73 {
    expected.add("""

      ana/t{test}: finished within its limits
        cpu        1us of 1s
        elapsed    1000000000.000001s of 1100000000s
        memory     0B of 256MiB at the peak
        processes  1 of 32 at the peak
        output     0B of 1MiB
        family     1 started, 1 exited after using 1us of cpu
        wall       1000000000.000001s = 1000000000.000001s elapsed
        left       0 processes, 0 pages, 0 timers

      """)
  }

  expected.add("""

    ben: finished within its limits
      cpu        1ms of 1s
      elapsed    1ms of 5s
      memory     0B of 256MiB at the peak
      processes  1 of 32 at the peak
      output     0B of 1MiB
      family     1 started, 1 exited after using 1ms of cpu
      wall       1ms = 1ms elapsed
      left       0 processes, 0 pages, 0 timers

    """)

  input = with_line_ends(script)
  with_tool(() => {
    expect run_command("", input: input) == CommandResult { stdout: expected }
    expect run_command("--trace", input: input).stdout
      .ends_with("\n73000000000.000073 ana/t73: gone\n\n{expected}")
  })
}

// 30,000 lengths of 18 to 35 years, which add up to more than 64 bits of microseconds.
fn ages(seed: Int) -> List<Int> {
  var rng = random.new(seed)
  lengths = List.filled_by(30_000, _ => max_amount - 1 - rng.below(max_amount / 2))
  expect lengths.sum(length => i128(length)) > 1 << 64
  lengths
}

// Returns each `wall` line of the reports, and each `gone` line of the trace.
fn walls_and_ends(lines: Str) -> (List<Text>, List<Text>) {
  ran = run_lines(lines, keeps_events: true)
  printed = List.filled_by(ran.cards.size, id => ran.report_of(id)).join("")
  (
    printed.lines().filter_map(line => line.strip_prefix("  wall       ").map(wall => copy wall)),
    ran.events.filter(seen => seen.event is :gone).map(seen => ran.trace_line(seen)),
  )
}

fn gone_line(time: i128, name: Str) -> Text {
  digits = "{time}".pad_start(7, '0')
  "{digits[..digits.size - 6]}.{digits[digits.size - 6..]} {name}: gone"
}

test "every figure is exact, however long a queue for memory or for a core lasts" {
  set_time_limit(120s)
  (machine, reason, cleanup_in_queue) =
    each(("memory=4KiB", "waiting for memory", 10), ("cores=1", "waiting for a core", 0))

  var script = "machine {machine} slice={max_amount}us; limits memory=4KiB cpu={max_amount}us;"
    + "program p; compute {max_amount}us; end"
  var walls = List<Text>(), ends = List<Text>(), wait: i128 = 0
  for id, length in ages(1) {
    script.add("; submit s{id} p elapsed={length - 1}us")
    wall = wait + length + 10
    waited = if wait > 0 { " + {format_time(wait)} {reason}" } else { "" }
    walls.push("{format_time(wall)} = {format_time(length)} elapsed{waited} + 10us cleanup")
    ends.push(gone_line(wall, "s{id}"))
    wait += length + cleanup_in_queue
  }

  expect walls_and_ends(script) == (walls, ends)
}

test "a summary's sums and waits are exact, however long its suite lasts" {
  set_time_limit(120s)
  (machine, reason, cleanup_in_queue) =
    each(("memory=4KiB", "waiting for memory", 10), ("cores=1", "waiting for a core", 0))

  // Two submissions take the same suite, so they take turns, a test at a time.
  var script = "machine {machine} slice={max_amount}us; limits memory=4KiB cpu={max_amount}us;"
    + "program p; compute {max_amount}us; end; submit a p suite=s; submit b p suite=s; suite s"
  var ends = List<Text>(), now: i128 = 0, elapsed: i128 = 0
  lengths = ages(2)
  for test, length in lengths {
    script.add("; test t{test} elapsed={length - 1}us")
    elapsed += length
    for name in ["a", "b"] {
      ends.push(gone_line(now + length + 10, "{name}/t{test}"))
      now += length + cleanup_in_queue
    }
  }

  (wall, cleanup) = (now - cleanup_in_queue + 10, 10 * lengths.size)
  (walls, traced_ends) = walls_and_ends("{script}; end")
  expect traced_ends == ends
  expect walls[1 + lengths.size]
    == "{format_time(wall)} = {format_time(elapsed)} elapsed"
      + " + {format_time(wall - elapsed - cleanup)} {reason} + {format_time(cleanup)} cleanup"
}
