// What the command reports for submissions that take a suite.
import server/scenarios { run_command }
import ../harness { with_line_ends }
import ../main { expect_output, with_tool }

test "each test has its own n and limits, and one runs after another is stopped" with scenarios {
  script = """
    limits cpu=10ms elapsed=50ms
    suite sorting
      test small n=2
      test large n=20
      test roomy n=20 cpu=45ms
    end
    program quadratic
      repeat n
        repeat n
          compute 100us
        end
      end
    end
    submit ana quadratic suite=sorting
    submit ben quadratic
    """

  expected = """
    ana: 2 finished, 1 stopped, 0 skipped; first stopped in large by the cpu limit
      cpu        50.401ms
      elapsed    50.401ms
      wall       50.411ms = 50.401ms elapsed + 10us cleanup

    ana/small: finished within its limits
      cpu        400us of 10ms
      elapsed    400us of 50ms
      memory     0B of 256MiB at the peak
      processes  1 of 32 at the peak
      output     0B of 1MiB
      family     1 started, 1 exited after using 400us of cpu
      wall       400us = 400us elapsed
      left       0 processes, 0 pages, 0 timers

    ana/large: stopped by the cpu limit of 10ms: the total reached 10.001ms
      cpu        10.001ms of 10ms
      elapsed    10.001ms of 50ms
      memory     0B of 256MiB at the peak
      processes  1 of 32 at the peak
      output     0B of 1MiB
      family     1 started, 0 exited after using 0s of cpu
      wall       10.011ms = 10.001ms elapsed + 10us cleanup
      frozen     1 process, 0 pages, 1 timer
      left       0 processes, 0 pages, 0 timers

    ana/roomy: finished within its limits
      cpu        40ms of 45ms
      elapsed    40ms of 50ms
      memory     0B of 256MiB at the peak
      processes  1 of 32 at the peak
      output     0B of 1MiB
      family     1 started, 1 exited after using 40ms of cpu
      wall       40ms = 40ms elapsed
      left       0 processes, 0 pages, 0 timers

    ben: finished within its limits
      cpu        100us of 10ms
      elapsed    100us of 50ms
      memory     0B of 256MiB at the peak
      processes  1 of 32 at the peak
      output     0B of 1MiB
      family     1 started, 1 exited after using 100us of cpu
      wall       100us = 100us elapsed
      left       0 processes, 0 pages, 0 timers

    """

  expect_output("", script, expected)
}

test "crossing a total stops the running test, and skips the rest" with scenarios {
  script = """
    limits cpu=20ms cores=2
    program main
      spawn worker
      spawn worker
      wait
    end
    program worker
      repeat n
        compute 1ms
      end
    end
    submit cai main suite=graphs
    suite graphs total-cpu=10ms total-elapsed=1s
      test small n=3
      test large n=5
      test huge n=50
      test last
    end
    """

  expected = """
    cai: 1 finished, 1 stopped, 2 skipped; first stopped in large by the total-cpu limit
      cpu        10.002ms of 10ms
      elapsed    5.003ms of 1s
      wall       5.033ms = 5.003ms elapsed + 30us cleanup

    cai/small: finished within its limits
      cpu        6.003ms of 20ms
      elapsed    3.003ms of 5s
      memory     0B of 256MiB at the peak
      processes  3 of 32 at the peak
      output     0B of 1MiB
      family     3 started, 3 exited after using 6.003ms of cpu
      wall       3.003ms = 3.003ms elapsed
      left       0 processes, 0 pages, 0 timers

    cai/large: stopped by the total-cpu limit of 10ms: the total reached 10.002ms
      cpu        3.999ms of 20ms
      elapsed    2ms of 5s
      memory     0B of 256MiB at the peak
      processes  3 of 32 at the peak
      output     0B of 1MiB
      family     3 started, 0 exited after using 0s of cpu
      wall       2.03ms = 2ms elapsed + 30us cleanup
      frozen     3 processes, 0 pages, 2 timers
      left       0 processes, 0 pages, 0 timers

    cai/huge: skipped

    cai/last: skipped

    """

  expect_output("", script, expected)
}

test "a tie names the test's own limit, and using exactly a total skips nothing" with scenarios {
  script = """
    program work
      compute 1ms
    end
    program nap
      sleep 999us
    end
    suite tie total-cpu=1500us total-elapsed=1500us
      test a
      test b cpu=500us
      test c
    end
    suite exact total-elapsed=1ms
      test a
      test b
      test c
    end
    submit dee work suite=tie
    submit eli nap suite=exact
    """

  expected = """
    dee: 1 finished, 1 stopped, 1 skipped; first stopped in b by the cpu limit
      cpu        1.501ms of 1.5ms
      elapsed    1.501ms of 1.5ms
      wall       1.511ms = 1.501ms elapsed + 10us cleanup

    dee/a: finished within its limits
      cpu        1ms of 1s
      elapsed    1ms of 5s
      memory     0B of 256MiB at the peak
      processes  1 of 32 at the peak
      output     0B of 1MiB
      family     1 started, 1 exited after using 1ms of cpu
      wall       1ms = 1ms elapsed
      left       0 processes, 0 pages, 0 timers

    dee/b: stopped by the cpu limit of 500us: the total reached 501us
      cpu        501us of 500us
      elapsed    501us of 5s
      memory     0B of 256MiB at the peak
      processes  1 of 32 at the peak
      output     0B of 1MiB
      family     1 started, 0 exited after using 0s of cpu
      wall       511us = 501us elapsed + 10us cleanup
      frozen     1 process, 0 pages, 1 timer
      left       0 processes, 0 pages, 0 timers

    dee/c: skipped

    eli: 1 finished, 1 stopped, 1 skipped; first stopped in b by the total-elapsed limit
      cpu        2us
      elapsed    1.001ms of 1ms
      wall       1.011ms = 1.001ms elapsed + 10us cleanup

    eli/a: finished within its limits
      cpu        1us of 1s
      elapsed    1ms of 5s
      memory     0B of 256MiB at the peak
      processes  1 of 32 at the peak
      output     0B of 1MiB
      family     1 started, 1 exited after using 1us of cpu
      wall       1ms = 1ms elapsed
      left       0 processes, 0 pages, 0 timers

    eli/b: stopped by the total-elapsed limit of 1ms: the total reached 1.001ms
      cpu        1us of 1s
      elapsed    1us of 5s
      memory     0B of 256MiB at the peak
      processes  1 of 32 at the peak
      output     0B of 1MiB
      family     1 started, 0 exited after using 0s of cpu
      wall       11us = 1us elapsed + 10us cleanup
      frozen     1 process, 0 pages, 1 timer
      left       0 processes, 0 pages, 0 timers

    eli/c: skipped

    """

  expect_output("", script, expected)
}

pub const crowded_suite = """
  machine cores=1 memory=8MiB slice=1ms
  limits memory=4MiB elapsed=3ms
  program solve
    compute 2ms
  end
  suite pair total-elapsed=4ms
    test a
    test b memory=8MiB
  end
  submit ana solve suite=pair
  submit ben solve
  submit cai solve at=1ms
  """

test "each test waits for memory and cores as any arrival does" with scenarios {
  expected = """
    ana: 2 finished, 0 stopped, 0 skipped
      cpu        4ms
      elapsed    4ms of 4ms
      wall       8ms = 4ms elapsed + 3ms waiting for memory + 1ms waiting for a core

    ana/a: finished within its limits
      cpu        2ms of 1s
      elapsed    2ms of 3ms
      memory     0B of 4MiB at the peak
      processes  1 of 32 at the peak
      output     0B of 1MiB
      family     1 started, 1 exited after using 2ms of cpu
      wall       3ms = 2ms elapsed + 1ms waiting for a core
      left       0 processes, 0 pages, 0 timers

    ana/b: finished within its limits, and only looked slow because the host was busy
      cpu        2ms of 1s
      elapsed    2ms of 3ms
      memory     0B of 8MiB at the peak
      processes  1 of 32 at the peak
      output     0B of 1MiB
      family     1 started, 1 exited after using 2ms of cpu
      wall       5ms = 2ms elapsed + 3ms waiting for memory
      left       0 processes, 0 pages, 0 timers

    ben: finished within its limits, and only looked slow because the host was busy
      cpu        2ms of 1s
      elapsed    2ms of 3ms
      memory     0B of 4MiB at the peak
      processes  1 of 32 at the peak
      output     0B of 1MiB
      family     1 started, 1 exited after using 2ms of cpu
      wall       4ms = 2ms elapsed + 2ms waiting for a core
      left       0 processes, 0 pages, 0 timers

    cai: finished within its limits, and only looked slow because the host was busy
      cpu        2ms of 1s
      elapsed    2ms of 3ms
      memory     0B of 4MiB at the peak
      processes  1 of 32 at the peak
      output     0B of 1MiB
      family     1 started, 1 exited after using 2ms of cpu
      wall       5ms = 2ms elapsed + 2ms waiting for memory + 1ms waiting for a core
      left       0 processes, 0 pages, 0 timers

    """

  expect_output("", crowded_suite, expected)
}

test "--alone runs the whole suite" with scenarios {
  expected = """
    ana: 2 finished, 0 stopped, 0 skipped
      cpu        4ms
      elapsed    4ms of 4ms
      wall       4ms = 4ms elapsed

    ana/a: finished within its limits
      cpu        2ms of 1s
      elapsed    2ms of 3ms
      memory     0B of 4MiB at the peak
      processes  1 of 32 at the peak
      output     0B of 1MiB
      family     1 started, 1 exited after using 2ms of cpu
      wall       2ms = 2ms elapsed
      left       0 processes, 0 pages, 0 timers

    ana/b: finished within its limits
      cpu        2ms of 1s
      elapsed    2ms of 3ms
      memory     0B of 8MiB at the peak
      processes  1 of 32 at the peak
      output     0B of 1MiB
      family     1 started, 1 exited after using 2ms of cpu
      wall       2ms = 2ms elapsed
      left       0 processes, 0 pages, 0 timers

    """

  expect_output("--alone ana", crowded_suite, expected)
}

test "a suite that lasts for millennia takes away nobody's verdict" with scenarios {
  tests = List.filled_by(73, index => "test t{index + 1};").join("")
  script = "program nap; sleep 1000000000s; end; program quick; compute 1ms; end;"
    + "suite ages; {tests} end; submit ana nap suite=ages elapsed=1100000000s; submit ben quick"
  var expected = """
    ana: 73 finished, 0 stopped, 0 skipped
      cpu        73us
      elapsed    73000000000.000073s
      wall       73000000000.000073s = 73000000000.000073s elapsed

    """

  for test in 1..=73 {
    expected.add("""

      ana/t{test}: finished within its limits
        cpu        1us of 1s
        elapsed    1000000000.000001s of 1100000000s
        memory     0B of 256MiB at the peak
        processes  1 of 32 at the peak
        output     0B of 1MiB
        family     1 started, 1 exited after using 1us of cpu
        wall       1000000000.000001s = 1000000000.000001s elapsed
        left       0 processes, 0 pages, 0 timers

      """)
  }

  expected.add("""

    ben: finished within its limits
      cpu        1ms of 1s
      elapsed    1ms of 5s
      memory     0B of 256MiB at the peak
      processes  1 of 32 at the peak
      output     0B of 1MiB
      family     1 started, 1 exited after using 1ms of cpu
      wall       1ms = 1ms elapsed
      left       0 processes, 0 pages, 0 timers

    """)

  expect_output("", script, expected)
  with_tool(() => {
    expect run_command("--trace", input: with_line_ends(script)).stdout
      .ends_with("\n73000000000.000073 ana/t73: gone\n\n{expected}")
  })
}
