// These tests run the real main on a simulated machine.
import random
import server/scenarios { CommandResult, run_command, start_command }
import ./harness { run_lines, with_line_ends }
import ./units { format_time, max_amount }

const interview: [u8] = embed "../examples/interview.txt"
const interview_report: [u8] = embed "../test/interview.out"

fn with_tool(scene: fn()) {
  scenarios.run(main, autostart: false, files: [("interview", interview.utf8_lossy())], scene)
}

test "the example gets every kind of verdict, from a file or from standard input" with scenarios {
  with_tool(() => {
    expected = CommandResult { stdout: interview_report.utf8_lossy() }
    expect run_command("interview") == expected
    expect run_command("", input: interview.utf8_lossy()) == expected
  })
}

test "a script that can't be run gives no verdicts" with scenarios {
  with_tool(() => {
    expect run_command("", input: "\nsubmit a p")
      == CommandResult { exit_code: 1, stderr: "verdicts: line 2: there's no program named 'p'\n" }
    expect run_command("x")
      == CommandResult { exit_code: 2, stderr: "verdicts: \"x\": no such file or folder\n" }
  })
}

test "a damaged script is refused or runs to its end" (position: u16, new_byte: u8?) {
  var input = copy each(interview, crowded_suite.bytes)
  index = Int(position) % input.size
  if new_byte is some(byte) { input[index] = byte } else { input.truncate(index) }
  script = parse(input.utf8_lossy()) catch _ { return }
  expect host.run(script, (_, _, _) => {}).size == script.submissions.size
}

test "a reader that goes away ends the tool with 141" with scenarios {
  with_tool(() => {
    process = start_command("interview")
    process.close_output()
    expect process.wait_for_exit(1m) == 141
  })
}

test "--trace shows the freeze, and then the removals" with scenarios {
  script = "program bomb\nspawn bomb\nwait\nend\nsubmit dee bomb processes=2"
  expected = """
    0.000000 dee: started
    0.000000 dee: needs 1 core
    0.000000 dee: gets 1 core
    0.000001 dee: process 1 asks to spawn bomb
    0.000002 dee: process 1 waits for its children
    0.000003 dee: process 2 asks to spawn bomb
    0.000003 dee: frozen by the processes limit
    0.000013 dee: process 1 is removed
    0.000023 dee: process 2 is removed
    0.000023 dee: gone

    dee: stopped by the processes limit of 2: process 2 on line 2 would have made the total 3
    """

  with_tool(() => {
    expect run_command("--trace", input: script).stdout.starts_with(expected)
  })
}

test "--trace shows every kind of call, and a wait for a core" with scenarios {
  script = "machine cores=1; program hog; compute 1.5ms; end; submit ben hog;"
    + "program p; allocate 5KiB; print 3B; free; sleep 2s; end; submit ana p"
  expected = """
    0.000000 ben: started
    0.000000 ben: needs 1 core
    0.000000 ana: started
    0.000000 ana: needs 1 core
    0.000000 ben: gets 1 core
    0.001500 ben: process 1 has computed for 1.5ms
    0.001500 ben: process 1 exits
    0.001500 ben: gone
    0.001500 ana: gets 1 core
    0.001501 ana: process 1 asks to allocate 8KiB
    0.001502 ana: process 1 asks to print 3B
    0.001503 ana: process 1 frees its memory
    0.001504 ana: process 1 sleeps for 2s
    0.001504 ana: now has 0 cores
    2.001504 ana: process 1 exits
    2.001504 ana: gone

    ben: finished within its limits
    """

  with_tool(() => {
    expect run_command("--trace", input: with_line_ends(script)).stdout.starts_with(expected)
  })
}

test "--alone gives the same charges, without the waiting" with scenarios {
  expected = """
    ana: finished within its limits
      cpu        900.002ms of 1s
      elapsed    900.002ms of 1.2s
      memory     12MiB of 64MiB at the peak
      processes  1 of 16 at the peak
      output     80B of 4KiB
      family     1 started, 1 exited after using 900.002ms of cpu
      wall       900.002ms = 900.002ms elapsed
      left       0 processes, 0 pages, 0 timers

    """

  with_tool(() => {
    expect run_command("interview --alone ana") == CommandResult { stdout: expected }
    expect run_command("interview --alone zed")
      == CommandResult { exit_code: 2, stderr: "verdicts: there's no submission named 'zed'\n" }
  })
}

fn expect_output(arguments: Str, script: Str, expected: Str) {
  with_tool(() => {
    expect run_command(arguments, input: script) == CommandResult { stdout: expected }
  })
}

test "each test has its own n and limits, and one runs after another is stopped" with scenarios {
  script = """
    limits cpu=10ms elapsed=50ms
    suite sorting
      test small n=2
      test large n=20
      test roomy n=20 cpu=45ms
    end
    program quadratic
      repeat n
        repeat n
          compute 100us
        end
      end
    end
    submit ana quadratic suite=sorting
    submit ben quadratic
    """

  expected = """
    ana: 2 finished, 1 stopped, 0 skipped; first stopped in large by the cpu limit
      cpu        50.401ms
      elapsed    50.401ms
      wall       50.411ms = 50.401ms elapsed + 10us cleanup

    ana/small: finished within its limits
      cpu        400us of 10ms
      elapsed    400us of 50ms
      memory     0B of 256MiB at the peak
      processes  1 of 32 at the peak
      output     0B of 1MiB
      family     1 started, 1 exited after using 400us of cpu
      wall       400us = 400us elapsed
      left       0 processes, 0 pages, 0 timers

    ana/large: stopped by the cpu limit of 10ms: the total reached 10.001ms
      cpu        10.001ms of 10ms
      elapsed    10.001ms of 50ms
      memory     0B of 256MiB at the peak
      processes  1 of 32 at the peak
      output     0B of 1MiB
      family     1 started, 0 exited after using 0s of cpu
      wall       10.011ms = 10.001ms elapsed + 10us cleanup
      frozen     1 process, 0 pages, 1 timer
      left       0 processes, 0 pages, 0 timers

    ana/roomy: finished within its limits
      cpu        40ms of 45ms
      elapsed    40ms of 50ms
      memory     0B of 256MiB at the peak
      processes  1 of 32 at the peak
      output     0B of 1MiB
      family     1 started, 1 exited after using 40ms of cpu
      wall       40ms = 40ms elapsed
      left       0 processes, 0 pages, 0 timers

    ben: finished within its limits
      cpu        100us of 10ms
      elapsed    100us of 50ms
      memory     0B of 256MiB at the peak
      processes  1 of 32 at the peak
      output     0B of 1MiB
      family     1 started, 1 exited after using 100us of cpu
      wall       100us = 100us elapsed
      left       0 processes, 0 pages, 0 timers

    """

  expect_output("", script, expected)
}

test "crossing a total stops the running test, and skips the rest" with scenarios {
  script = """
    limits cpu=20ms cores=2
    program main
      spawn worker
      spawn worker
      wait
    end
    program worker
      repeat n
        compute 1ms
      end
    end
    submit cai main suite=graphs
    suite graphs total-cpu=10ms total-elapsed=1s
      test small n=3
      test large n=5
      test huge n=50
      test last
    end
    """

  expected = """
    cai: 1 finished, 1 stopped, 2 skipped; first stopped in large by the total-cpu limit
      cpu        10.002ms of 10ms
      elapsed    5.003ms of 1s
      wall       5.033ms = 5.003ms elapsed + 30us cleanup

    cai/small: finished within its limits
      cpu        6.003ms of 20ms
      elapsed    3.003ms of 5s
      memory     0B of 256MiB at the peak
      processes  3 of 32 at the peak
      output     0B of 1MiB
      family     3 started, 3 exited after using 6.003ms of cpu
      wall       3.003ms = 3.003ms elapsed
      left       0 processes, 0 pages, 0 timers

    cai/large: stopped by the total-cpu limit of 10ms: the total reached 10.002ms
      cpu        3.999ms of 20ms
      elapsed    2ms of 5s
      memory     0B of 256MiB at the peak
      processes  3 of 32 at the peak
      output     0B of 1MiB
      family     3 started, 0 exited after using 0s of cpu
      wall       2.03ms = 2ms elapsed + 30us cleanup
      frozen     3 processes, 0 pages, 2 timers
      left       0 processes, 0 pages, 0 timers

    cai/huge: skipped

    cai/last: skipped

    """

  expect_output("", script, expected)
}

test "a tie names the test's own limit, and using exactly a total skips nothing" with scenarios {
  script = """
    program work
      compute 1ms
    end
    program nap
      sleep 999us
    end
    suite tie total-cpu=1500us total-elapsed=1500us
      test a
      test b cpu=500us
      test c
    end
    suite exact total-elapsed=1ms
      test a
      test b
      test c
    end
    submit dee work suite=tie
    submit eli nap suite=exact
    """

  expected = """
    dee: 1 finished, 1 stopped, 1 skipped; first stopped in b by the cpu limit
      cpu        1.501ms of 1.5ms
      elapsed    1.501ms of 1.5ms
      wall       1.511ms = 1.501ms elapsed + 10us cleanup

    dee/a: finished within its limits
      cpu        1ms of 1s
      elapsed    1ms of 5s
      memory     0B of 256MiB at the peak
      processes  1 of 32 at the peak
      output     0B of 1MiB
      family     1 started, 1 exited after using 1ms of cpu
      wall       1ms = 1ms elapsed
      left       0 processes, 0 pages, 0 timers

    dee/b: stopped by the cpu limit of 500us: the total reached 501us
      cpu        501us of 500us
      elapsed    501us of 5s
      memory     0B of 256MiB at the peak
      processes  1 of 32 at the peak
      output     0B of 1MiB
      family     1 started, 0 exited after using 0s of cpu
      wall       511us = 501us elapsed + 10us cleanup
      frozen     1 process, 0 pages, 1 timer
      left       0 processes, 0 pages, 0 timers

    dee/c: skipped

    eli: 1 finished, 1 stopped, 1 skipped; first stopped in b by the total-elapsed limit
      cpu        2us
      elapsed    1.001ms of 1ms
      wall       1.011ms = 1.001ms elapsed + 10us cleanup

    eli/a: finished within its limits
      cpu        1us of 1s
      elapsed    1ms of 5s
      memory     0B of 256MiB at the peak
      processes  1 of 32 at the peak
      output     0B of 1MiB
      family     1 started, 1 exited after using 1us of cpu
      wall       1ms = 1ms elapsed
      left       0 processes, 0 pages, 0 timers

    eli/b: stopped by the total-elapsed limit of 1ms: the total reached 1.001ms
      cpu        1us of 1s
      elapsed    1us of 5s
      memory     0B of 256MiB at the peak
      processes  1 of 32 at the peak
      output     0B of 1MiB
      family     1 started, 0 exited after using 0s of cpu
      wall       11us = 1us elapsed + 10us cleanup
      frozen     1 process, 0 pages, 1 timer
      left       0 processes, 0 pages, 0 timers

    eli/c: skipped

    """

  expect_output("", script, expected)
}

const crowded_suite = """
  machine cores=1 memory=8MiB slice=1ms
  limits memory=4MiB elapsed=3ms
  program solve
    compute 2ms
  end
  suite pair total-elapsed=4ms
    test a
    test b memory=8MiB
  end
  submit ana solve suite=pair
  submit ben solve
  submit cai solve at=1ms
  """

test "each test waits for memory and cores as any arrival does" with scenarios {
  expected = """
    ana: 2 finished, 0 stopped, 0 skipped
      cpu        4ms
      elapsed    4ms of 4ms
      wall       8ms = 4ms elapsed + 3ms waiting for memory + 1ms waiting for a core

    ana/a: finished within its limits
      cpu        2ms of 1s
      elapsed    2ms of 3ms
      memory     0B of 4MiB at the peak
      processes  1 of 32 at the peak
      output     0B of 1MiB
      family     1 started, 1 exited after using 2ms of cpu
      wall       3ms = 2ms elapsed + 1ms waiting for a core
      left       0 processes, 0 pages, 0 timers

    ana/b: finished within its limits, and only looked slow because the host was busy
      cpu        2ms of 1s
      elapsed    2ms of 3ms
      memory     0B of 8MiB at the peak
      processes  1 of 32 at the peak
      output     0B of 1MiB
      family     1 started, 1 exited after using 2ms of cpu
      wall       5ms = 2ms elapsed + 3ms waiting for memory
      left       0 processes, 0 pages, 0 timers

    ben: finished within its limits, and only looked slow because the host was busy
      cpu        2ms of 1s
      elapsed    2ms of 3ms
      memory     0B of 4MiB at the peak
      processes  1 of 32 at the peak
      output     0B of 1MiB
      family     1 started, 1 exited after using 2ms of cpu
      wall       4ms = 2ms elapsed + 2ms waiting for a core
      left       0 processes, 0 pages, 0 timers

    cai: finished within its limits, and only looked slow because the host was busy
      cpu        2ms of 1s
      elapsed    2ms of 3ms
      memory     0B of 4MiB at the peak
      processes  1 of 32 at the peak
      output     0B of 1MiB
      family     1 started, 1 exited after using 2ms of cpu
      wall       5ms = 2ms elapsed + 2ms waiting for memory + 1ms waiting for a core
      left       0 processes, 0 pages, 0 timers

    """

  expect_output("", crowded_suite, expected)
}

test "--alone runs the whole suite" with scenarios {
  expected = """
    ana: 2 finished, 0 stopped, 0 skipped
      cpu        4ms
      elapsed    4ms of 4ms
      wall       4ms = 4ms elapsed

    ana/a: finished within its limits
      cpu        2ms of 1s
      elapsed    2ms of 3ms
      memory     0B of 4MiB at the peak
      processes  1 of 32 at the peak
      output     0B of 1MiB
      family     1 started, 1 exited after using 2ms of cpu
      wall       2ms = 2ms elapsed
      left       0 processes, 0 pages, 0 timers

    ana/b: finished within its limits
      cpu        2ms of 1s
      elapsed    2ms of 3ms
      memory     0B of 8MiB at the peak
      processes  1 of 32 at the peak
      output     0B of 1MiB
      family     1 started, 1 exited after using 2ms of cpu
      wall       2ms = 2ms elapsed
      left       0 processes, 0 pages, 0 timers

    """

  expect_output("--alone ana", crowded_suite, expected)
}

test "--trace names each test" with scenarios {
  script = """
    program hog
      repeat n
        allocate 4KiB
      end
    end
    suite two
      test big n=2
      test small
    end
    submit ana hog suite=two memory=4KiB at=1ms
    """

  expected = """
    0.001000 ana/big: started
    0.001000 ana/big: needs 1 core
    0.001000 ana/big: gets 1 core
    0.001001 ana/big: process 1 asks to allocate 4KiB
    0.001002 ana/big: process 1 asks to allocate 4KiB
    0.001002 ana/big: frozen by the memory limit
    0.001012 ana/big: process 1 is removed
    0.001012 ana/big: gone
    0.001012 ana/small: started
    0.001012 ana/small: needs 1 core
    0.001012 ana/small: gets 1 core
    0.001013 ana/small: process 1 asks to allocate 4KiB
    0.001013 ana/small: process 1 exits
    0.001013 ana/small: gone

    ana: 1 finished, 1 stopped, 0 skipped; first stopped in big by the memory limit
      cpu        3us
      elapsed    3us
      wall       13us = 3us elapsed + 10us cleanup

    ana/big: stopped by the memory limit of 4KiB: process 1 on line 3 would have made the total 8KiB
      cpu        2us of 1s
      elapsed    2us of 5s
      memory     4KiB of 4KiB at the peak
      processes  1 of 32 at the peak
      output     0B of 1MiB
      family     1 started, 0 exited after using 0s of cpu
      wall       12us = 2us elapsed + 10us cleanup
      frozen     1 process, 1 page, 0 timers
      left       0 processes, 0 pages, 0 timers

    ana/small: finished within its limits
      cpu        1us of 1s
      elapsed    1us of 5s
      memory     4KiB of 4KiB at the peak
      processes  1 of 32 at the peak
      output     0B of 1MiB
      family     1 started, 1 exited after using 1us of cpu
      wall       1us = 1us elapsed
      left       0 processes, 0 pages, 0 timers

    """

  expect_output("--trace", script, expected)
}

test "a skipped test isn't traced, and --alone doesn't take a test's name" with scenarios {
  script = "program p\nwait\nend\nsuite s total-cpu=0s\ntest a\ntest b\nend\nsubmit cai p suite=s"
  expected = """
    0.000000 cai/a: started
    0.000000 cai/a: needs 1 core
    0.000000 cai/a: gets 1 core
    0.000001 cai/a: frozen by the total-cpu limit
    0.000011 cai/a: process 1 is removed
    0.000011 cai/a: gone

    cai: 0 finished, 1 stopped, 1 skipped; first stopped in a by the total-cpu limit
      cpu        1us of 0s
    """

  with_tool(() => {
    expect run_command("--trace", input: script).stdout.starts_with(expected)
    expect run_command("--alone cai/a", input: script)
      == CommandResult { exit_code: 2, stderr: "verdicts: there's no submission named 'cai/a'\n" }
  })
}

test "a mistake about a suite gives no verdicts" with scenarios {
  (script, message) = each(
    (
      "program p; compute 1ms; end; suite sorting; test a; end; submit ana p suite=sortng",
      "line 7: there's no suite named 'sortng'",
    ),
    (
      "suite wide; test a; test b cores=3; end; machine cores=2; program p; compute 1ms; end;"
        + "submit ana p suite=wide",
      "line 3: this test is allowed more cores than the machine has",
    ),
  )

  with_tool(() => {
    expect run_command("", input: with_line_ends(script))
      == CommandResult { exit_code: 1, stderr: "verdicts: {message}\n" }
  })
}

test "no pass of a timed loop is cut short, except by a limit" with scenarios {
  script = """
    limits cpu=10ms
    program search
      repeat for 9ms
        compute 700us
      end
      print 20B
    end
    program exact
      repeat for 9ms
        compute 3ms
      end
    end
    program once
      repeat for 1us
        compute 2ms
      end
    end
    program careless
      repeat for 9ms
        compute 4ms
      end
      print 20B
    end
    submit ana search
    submit ben exact
    submit cai once
    submit dee careless
    """

  expected = """
    ana: finished within its limits
      cpu        9.101ms of 10ms
      elapsed    9.101ms of 5s
      memory     0B of 256MiB at the peak
      processes  1 of 32 at the peak
      output     20B of 1MiB
      family     1 started, 1 exited after using 9.101ms of cpu
      wall       9.101ms = 9.101ms elapsed
      left       0 processes, 0 pages, 0 timers

    ben: finished within its limits
      cpu        9ms of 10ms
      elapsed    9ms of 5s
      memory     0B of 256MiB at the peak
      processes  1 of 32 at the peak
      output     0B of 1MiB
      family     1 started, 1 exited after using 9ms of cpu
      wall       9ms = 9ms elapsed
      left       0 processes, 0 pages, 0 timers

    cai: finished within its limits
      cpu        2ms of 10ms
      elapsed    2ms of 5s
      memory     0B of 256MiB at the peak
      processes  1 of 32 at the peak
      output     0B of 1MiB
      family     1 started, 1 exited after using 2ms of cpu
      wall       2ms = 2ms elapsed
      left       0 processes, 0 pages, 0 timers

    dee: stopped by the cpu limit of 10ms: the total reached 10.001ms
      cpu        10.001ms of 10ms
      elapsed    10.001ms of 5s
      memory     0B of 256MiB at the peak
      processes  1 of 32 at the peak
      output     0B of 1MiB
      family     1 started, 0 exited after using 0s of cpu
      wall       10.011ms = 10.001ms elapsed + 10us cleanup
      frozen     1 process, 0 pages, 1 timer
      left       0 processes, 0 pages, 0 timers

    """

  expect_output("", script, expected)
}

test "a timed loop counts time asleep and in `wait`" with scenarios {
  script = """
    program poll
      sleep 5ms
      repeat for 3ms
        print 1B
        sleep 1ms
      end
    end
    program batches
      repeat for 5ms
        spawn worker
        wait
      end
    end
    program worker
      compute 2ms
    end
    submit ana poll
    submit ben batches
    """

  expected = """
    ana: finished within its limits
      cpu        7us of 1s
      elapsed    8.007ms of 5s
      memory     0B of 256MiB at the peak
      processes  1 of 32 at the peak
      output     3B of 1MiB
      family     1 started, 1 exited after using 7us of cpu
      wall       8.007ms = 8.007ms elapsed
      left       0 processes, 0 pages, 0 timers

    ben: finished within its limits
      cpu        6.006ms of 1s
      elapsed    6.006ms of 5s
      memory     0B of 256MiB at the peak
      processes  2 of 32 at the peak
      output     0B of 1MiB
      family     4 started, 4 exited after using 6.006ms of cpu
      wall       6.006ms = 6.006ms elapsed
      left       0 processes, 0 pages, 0 timers

    """

  expect_output("", script, expected)
}

test "a timed loop starts afresh each time that it's reached from above" with scenarios {
  script = """
    program restarts
      repeat for 5ms
        repeat for 2ms
          compute 700us
        end
        print 1B
      end
    end
    program twice
      repeat 2
        repeat for 1ms
          compute 300us
        end
      end
    end
    submit ana restarts
    submit ben twice at=7ms
    """

  expected = """
    ana: finished within its limits
      cpu        6.303ms of 1s
      elapsed    6.303ms of 5s
      memory     0B of 256MiB at the peak
      processes  1 of 32 at the peak
      output     3B of 1MiB
      family     1 started, 1 exited after using 6.303ms of cpu
      wall       6.303ms = 6.303ms elapsed
      left       0 processes, 0 pages, 0 timers

    ben: finished within its limits
      cpu        2.4ms of 1s
      elapsed    2.4ms of 5s
      memory     0B of 256MiB at the peak
      processes  1 of 32 at the peak
      output     0B of 1MiB
      family     1 started, 1 exited after using 2.4ms of cpu
      wall       2.4ms = 2.4ms elapsed
      left       0 processes, 0 pages, 0 timers

    """

  expect_output("", script, expected)
}

test "a timed loop counts time behind the family's own processes" with scenarios {
  script = """
    machine slice=2ms
    program main
      spawn helper
      compute 5ms
      wait
    end
    program helper
      repeat for 3ms
        print 1B
        compute 499us
      end
    end
    submit ana main
    submit ben main cores=2
    """

  expected = """
    ana: finished within its limits
      cpu        7.502ms of 1s
      elapsed    7.502ms of 5s
      memory     0B of 256MiB at the peak
      processes  2 of 32 at the peak
      output     5B of 1MiB
      family     2 started, 2 exited after using 7.502ms of cpu
      wall       7.502ms = 7.502ms elapsed
      left       0 processes, 0 pages, 0 timers

    ben: finished within its limits
      cpu        8.002ms of 1s
      elapsed    5.002ms of 5s
      memory     0B of 256MiB at the peak
      processes  2 of 32 at the peak
      output     6B of 1MiB
      family     2 started, 2 exited after using 8.002ms of cpu
      wall       5.002ms = 5.002ms elapsed
      left       0 processes, 0 pages, 0 timers

    """

  expect_output("", script, expected)
}

test "a suite's total applies inside a timed loop" with scenarios {
  script = """
    program search
      repeat for 4ms
        repeat n
          compute 100us
        end
      end
      print 20B
    end
    suite sizes total-cpu=12ms
      test small
      test medium n=15
      test large n=30
      test huge n=100
    end
    submit ana search suite=sizes
    """

  expected = """
    ana: 2 finished, 1 stopped, 1 skipped; first stopped in large by the total-cpu limit
      cpu        12.001ms of 12ms
      elapsed    12.001ms
      wall       12.011ms = 12.001ms elapsed + 10us cleanup

    ana/small: finished within its limits
      cpu        4.001ms of 1s
      elapsed    4.001ms of 5s
      memory     0B of 256MiB at the peak
      processes  1 of 32 at the peak
      output     20B of 1MiB
      family     1 started, 1 exited after using 4.001ms of cpu
      wall       4.001ms = 4.001ms elapsed
      left       0 processes, 0 pages, 0 timers

    ana/medium: finished within its limits
      cpu        4.501ms of 1s
      elapsed    4.501ms of 5s
      memory     0B of 256MiB at the peak
      processes  1 of 32 at the peak
      output     20B of 1MiB
      family     1 started, 1 exited after using 4.501ms of cpu
      wall       4.501ms = 4.501ms elapsed
      left       0 processes, 0 pages, 0 timers

    ana/large: stopped by the total-cpu limit of 12ms: the total reached 12.001ms
      cpu        3.499ms of 1s
      elapsed    3.499ms of 5s
      memory     0B of 256MiB at the peak
      processes  1 of 32 at the peak
      output     0B of 1MiB
      family     1 started, 0 exited after using 0s of cpu
      wall       3.509ms = 3.499ms elapsed + 10us cleanup
      frozen     1 process, 0 pages, 1 timer
      left       0 processes, 0 pages, 0 timers

    ana/huge: skipped

    """

  expect_output("", script, expected)
}

test "--trace shows nothing of a timed loop but its steps" with scenarios {
  script = """
    program chatter
      repeat for 2us
        print 1B
      end
    end
    submit ana chatter
    """

  expected = """
    0.000000 ana: started
    0.000000 ana: needs 1 core
    0.000000 ana: gets 1 core
    0.000001 ana: process 1 asks to print 1B
    0.000002 ana: process 1 asks to print 1B
    0.000002 ana: process 1 exits
    0.000002 ana: gone

    ana: finished within its limits
      cpu        2us of 1s
      elapsed    2us of 5s
      memory     0B of 256MiB at the peak
      processes  1 of 32 at the peak
      output     2B of 1MiB
      family     1 started, 1 exited after using 2us of cpu
      wall       2us = 2us elapsed
      left       0 processes, 0 pages, 0 timers

    """

  expect_output("--trace", script, expected)
}

test "a timed loop of no length gives no verdicts" with scenarios {
  script = "program p\n  repeat for 0ms\n    compute 1ms\n  end\nend\nsubmit ana p\n"
  stderr = "verdicts: line 2: expected more than zero, but found '0ms'\n"
  with_tool(() => {
    expect run_command("", input: script) == CommandResult { exit_code: 1, stderr }
  })
}

test "the example gets the same verdicts with a lone CR after each line" with scenarios {
  expect_output("", interview.utf8_lossy().replace("\n", "\r"), interview_report.utf8_lossy())
}

test "LF, CRLF and a lone CR each end one line, and its comment" with scenarios {
  script = "# Mixed line ends\rprogram p\r\n  compute 1ms # warm up\r\r  allocate 8KiB\n\rend\r"
    + "submit x p # note\rsubmit y p memory=4KiB\r"
  expected = """
    x: finished within its limits
      cpu        1.001ms of 1s
      elapsed    1.001ms of 5s
      memory     8KiB of 256MiB at the peak
      processes  1 of 32 at the peak
      output     0B of 1MiB
      family     1 started, 1 exited after using 1.001ms of cpu
      wall       1.001ms = 1.001ms elapsed
      left       0 processes, 0 pages, 0 timers

    y: stopped by the memory limit of 4KiB: process 1 on line 5 would have made the total 8KiB
      cpu        1.001ms of 1s
      elapsed    1.001ms of 5s
      memory     0B of 4KiB at the peak
      processes  1 of 32 at the peak
      output     0B of 1MiB
      family     1 started, 0 exited after using 0s of cpu
      wall       1.011ms = 1.001ms elapsed + 10us cleanup
      frozen     1 process, 0 pages, 0 timers
      left       0 processes, 0 pages, 0 timers

    """

  expect_output("", script, expected)
}

test "a script with no submission is a mistake, whatever the options" with scenarios {
  script = each("", "program p\ncompute 1ms\nend\n# submit ana p\n")
  arguments = each("", "--trace", "--alone ana")
  stderr = "verdicts: the script has no submission\n"
  with_tool(() => {
    expect run_command(arguments, input: script) == CommandResult { exit_code: 1, stderr }
  })
}

test "a script with no submission is told of its other mistakes first" with scenarios {
  (script, message) = each(
    ("program p; spawn ghost; end", "line 2: there's no program named 'ghost'"),
    ("program p; wait", "line 1: this block has no 'end'"),
    ("suite s; test t", "line 1: this block has no 'end'"),
  )

  with_tool(() => {
    expect run_command("", input: with_line_ends(script))
      == CommandResult { exit_code: 1, stderr: "verdicts: {message}\n" }
  })
}

test "a suite that lasts for millennia takes away nobody's verdict" with scenarios {
  tests = List.filled_by(73, index => "test t{index + 1};").join("")
  script = "program nap; sleep 1000000000s; end; program quick; compute 1ms; end;"
    + "suite ages; {tests} end; submit ana nap suite=ages elapsed=1100000000s; submit ben quick"
  var expected = """
    ana: 73 finished, 0 stopped, 0 skipped
      cpu        73us
      elapsed    73000000000.000073s
      wall       73000000000.000073s = 73000000000.000073s elapsed

    """

  for test in 1..=73 {
    expected.add("""

      ana/t{test}: finished within its limits
        cpu        1us of 1s
        elapsed    1000000000.000001s of 1100000000s
        memory     0B of 256MiB at the peak
        processes  1 of 32 at the peak
        output     0B of 1MiB
        family     1 started, 1 exited after using 1us of cpu
        wall       1000000000.000001s = 1000000000.000001s elapsed
        left       0 processes, 0 pages, 0 timers

      """)
  }

  expected.add("""

    ben: finished within its limits
      cpu        1ms of 1s
      elapsed    1ms of 5s
      memory     0B of 256MiB at the peak
      processes  1 of 32 at the peak
      output     0B of 1MiB
      family     1 started, 1 exited after using 1ms of cpu
      wall       1ms = 1ms elapsed
      left       0 processes, 0 pages, 0 timers

    """)

  input = with_line_ends(script)
  with_tool(() => {
    expect run_command("", input: input) == CommandResult { stdout: expected }
    expect run_command("--trace", input: input).stdout
      .ends_with("\n73000000000.000073 ana/t73: gone\n\n{expected}")
  })
}

// 30,000 lengths of 18 to 35 years, which add up to more than 64 bits of microseconds.
fn ages(seed: Int) -> List<Int> {
  var rng = random.new(seed)
  lengths = List.filled_by(30_000, _ => max_amount - 1 - rng.below(max_amount / 2))
  expect lengths.sum(length => i128(length)) > 1 << 64
  lengths
}

// Returns each `wall` line of the reports, and each `gone` line of the trace.
fn walls_and_ends(lines: Str) -> (List<Text>, List<Text>) {
  ran = run_lines(lines, keeps_events: true)
  printed = List.filled_by(ran.cards.size, id => ran.report_of(id)).join("")
  (
    printed.lines().filter_map(line => line.strip_prefix("  wall       ").map(wall => copy wall)),
    ran.events.filter(seen => seen.event is :gone).map(seen => ran.trace_line(seen)),
  )
}

fn gone_line(time: i128, name: Str) -> Text {
  digits = "{time}".pad_start(7, '0')
  "{digits[..digits.size - 6]}.{digits[digits.size - 6..]} {name}: gone"
}

test "every figure is exact, however long a queue for memory or for a core lasts" {
  set_time_limit(120s)
  (machine, reason, cleanup_in_queue) =
    each(("memory=4KiB", "waiting for memory", 10), ("cores=1", "waiting for a core", 0))

  var script = "machine {machine} slice={max_amount}us; limits memory=4KiB cpu={max_amount}us;"
    + "program p; compute {max_amount}us; end"
  var walls = List<Text>(), ends = List<Text>(), wait: i128 = 0
  for id, length in ages(1) {
    script.add("; submit s{id} p elapsed={length - 1}us")
    wall = wait + length + 10
    waited = if wait > 0 { " + {format_time(wait)} {reason}" } else { "" }
    walls.push("{format_time(wall)} = {format_time(length)} elapsed{waited} + 10us cleanup")
    ends.push(gone_line(wall, "s{id}"))
    wait += length + cleanup_in_queue
  }

  expect walls_and_ends(script) == (walls, ends)
}

test "a summary's sums and waits are exact, however long its suite lasts" {
  set_time_limit(120s)
  (machine, reason, cleanup_in_queue) =
    each(("memory=4KiB", "waiting for memory", 10), ("cores=1", "waiting for a core", 0))

  // Two submissions take the same suite, so they take turns, a test at a time.
  var script = "machine {machine} slice={max_amount}us; limits memory=4KiB cpu={max_amount}us;"
    + "program p; compute {max_amount}us; end; submit a p suite=s; submit b p suite=s; suite s"
  var ends = List<Text>(), now: i128 = 0, elapsed: i128 = 0
  lengths = ages(2)
  for test, length in lengths {
    script.add("; test t{test} elapsed={length - 1}us")
    elapsed += length
    for name in ["a", "b"] {
      ends.push(gone_line(now + length + 10, "{name}/t{test}"))
      now += length + cleanup_in_queue
    }
  }

  (wall, cleanup) = (now - cleanup_in_queue + 10, 10 * lengths.size)
  (walls, traced_ends) = walls_and_ends("{script}; end")
  expect traced_ends == ends
  expect walls[1 + lengths.size]
    == "{format_time(wall)} = {format_time(elapsed)} elapsed"
      + " + {format_time(wall - elapsed - cleanup)} {reason} + {format_time(cleanup)} cleanup"
}

test "--trace shows the cores that a family takes and gives up in its turn" with scenarios {
  script = "program p; repeat 3; spawn w; end; compute 5ms; end;"
    + "program w; compute 5ms; end; submit a p cores=4"
  expected = """
    0.000000 a: started
    0.000000 a: needs 1 core
    0.000000 a: gets 1 core
    0.000001 a: process 1 asks to spawn w
    0.000001 a: now has 2 cores
    0.000002 a: process 1 asks to spawn w
    0.000002 a: now has 3 cores
    0.000003 a: process 1 asks to spawn w
    0.000003 a: now has 4 cores
    0.005001 a: process 2 has computed for 5ms
    0.005001 a: process 2 exits
    0.005001 a: now has 3 cores
    0.005002 a: process 3 has computed for 5ms
    0.005002 a: process 3 exits
    0.005002 a: now has 2 cores
    0.005003 a: process 1 has computed for 5ms
    0.005003 a: process 1 exits
    0.005003 a: process 4 has computed for 5ms
    0.005003 a: process 4 exits
    0.005003 a: gone

    a: finished within its limits
      cpu        20.003ms of 1s
      elapsed    5.003ms of 5s
      memory     0B of 256MiB at the peak
      processes  4 of 32 at the peak
      output     0B of 1MiB
      family     4 started, 4 exited after using 20.003ms of cpu
      wall       5.003ms = 5.003ms elapsed
      left       0 processes, 0 pages, 0 timers

    """

  expect_output("--trace", with_line_ends(script), expected)
}

test "--trace has no `now has` where `needs`, `gets`, `frozen` or `gone` already says so"
    with scenarios {
  script = "machine cores=2; program p; spawn w; sleep 1ms; compute 2ms; wait; sleep 1ms; spawn w;"
    + "compute 2ms; end; program w; compute 4ms; end; program q; compute 2ms; end;"
    + "submit a p cores=2 cpu=8ms; submit b q at=4500us"
  expected = """
    0.000000 a: started
    0.000000 a: needs 1 core
    0.000000 a: gets 1 core
    0.000001 a: process 1 asks to spawn w
    0.000001 a: now has 2 cores
    0.000002 a: process 1 sleeps for 1ms
    0.000002 a: now has 1 core
    0.001002 a: now has 2 cores
    0.003002 a: process 1 has computed for 2ms
    0.003003 a: process 1 waits for its children
    0.003003 a: now has 1 core
    0.004001 a: process 2 has computed for 4ms
    0.004001 a: process 2 exits
    0.004002 a: process 1 sleeps for 1ms
    0.004002 a: now has 0 cores
    0.004500 b: started
    0.004500 b: needs 1 core
    0.004500 b: gets 1 core
    0.005002 a: needs 1 core
    0.005002 a: gets 1 core
    0.005003 a: process 1 asks to spawn w
    0.005003 a: needs 2 cores
    0.006500 b: process 1 has computed for 2ms
    0.006500 b: process 1 exits
    0.006500 b: gone
    0.006500 a: gets 2 cores
    0.007498 a: frozen by the cpu limit
    0.007508 a: process 1 is removed
    0.007518 a: process 3 is removed
    0.007518 a: gone

    a: stopped by the cpu limit of 8ms: the total reached 8.001ms
      cpu        8.001ms of 8ms
      elapsed    6.001ms of 5s
      memory     0B of 256MiB at the peak
      processes  2 of 32 at the peak
      output     0B of 1MiB
      family     3 started, 1 exited after using 4ms of cpu
      wall       7.518ms = 6.001ms elapsed + 1.497ms waiting for a core + 20us cleanup
      frozen     2 processes, 0 pages, 2 timers
      left       0 processes, 0 pages, 0 timers

    b: finished within its limits
      cpu        2ms of 1s
      elapsed    2ms of 5s
      memory     0B of 256MiB at the peak
      processes  1 of 32 at the peak
      output     0B of 1MiB
      family     1 started, 1 exited after using 2ms of cpu
      wall       2ms = 2ms elapsed
      left       0 processes, 0 pages, 0 timers

    """

  expect_output("--trace", with_line_ends(script), expected)
}

test "a refused amount is told what's wrong with it" with scenarios {
  (step, limit, message) = each(
    ("allocate 1.2GiB", "", "line 2: '1.2GiB' isn't a whole number of bytes"),
    ("compute 0.5us", "", "line 2: '0.5us' isn't a whole number of microseconds"),
    (
      "compute 1ms",
      "cpu=1.0000000000000000000s",
      "line 4: '1.0000000000000000000s' has over 18 decimal places",
    ),
  )

  with_tool(() => {
    expect run_command("", input: "program p\n{step}\nend\nsubmit ana p {limit}\n")
      == CommandResult { exit_code: 1, stderr: "verdicts: {message}\n" }
  })
}

test "--trace shows a new arrival asking for a core after a family that's under way"
    with scenarios {
  script = "machine cores=1; program p; compute 20ms; end; program q; compute 5ms; end;"
    + "submit a q at=10ms elapsed=10ms; submit b p"
  expected = """
    0.000000 b: started
    0.000000 b: needs 1 core
    0.000000 b: gets 1 core
    0.010000 b: needs 1 core
    0.010000 a: started
    0.010000 a: needs 1 core
    0.010000 b: gets 1 core
    0.020000 b: process 1 has computed for 20ms
    0.020000 b: process 1 exits
    0.020000 b: gone
    0.020000 a: gets 1 core
    0.025000 a: process 1 has computed for 5ms
    0.025000 a: process 1 exits
    0.025000 a: gone

    a: finished within its limits, and only looked slow because the host was busy
    """

  with_tool(() => {
    expect run_command("--trace", input: with_line_ends(script)).stdout.starts_with(expected)
  })
}
