// What the command reports for programs with `repeat for`.
import server/scenarios
import ../main { expect_output }

test "no pass of a timed loop is cut short, except by a limit" with scenarios {
  script = """
    limits cpu=10ms
    program search
      repeat for 9ms
        compute 700us
      end
      print 20B
    end
    program exact
      repeat for 9ms
        compute 3ms
      end
    end
    program once
      repeat for 1us
        compute 2ms
      end
    end
    program careless
      repeat for 9ms
        compute 4ms
      end
      print 20B
    end
    submit ana search
    submit ben exact
    submit cai once
    submit dee careless
    """

  expected = """
    ana: finished within its limits
      cpu        9.101ms of 10ms
      elapsed    9.101ms of 5s
      memory     0B of 256MiB at the peak
      processes  1 of 32 at the peak
      output     20B of 1MiB
      family     1 started, 1 exited after using 9.101ms of cpu
      wall       9.101ms = 9.101ms elapsed
      left       0 processes, 0 pages, 0 timers

    ben: finished within its limits
      cpu        9ms of 10ms
      elapsed    9ms of 5s
      memory     0B of 256MiB at the peak
      processes  1 of 32 at the peak
      output     0B of 1MiB
      family     1 started, 1 exited after using 9ms of cpu
      wall       9ms = 9ms elapsed
      left       0 processes, 0 pages, 0 timers

    cai: finished within its limits
      cpu        2ms of 10ms
      elapsed    2ms of 5s
      memory     0B of 256MiB at the peak
      processes  1 of 32 at the peak
      output     0B of 1MiB
      family     1 started, 1 exited after using 2ms of cpu
      wall       2ms = 2ms elapsed
      left       0 processes, 0 pages, 0 timers

    dee: stopped by the cpu limit of 10ms: the total reached 10.001ms
      cpu        10.001ms of 10ms
      elapsed    10.001ms of 5s
      memory     0B of 256MiB at the peak
      processes  1 of 32 at the peak
      output     0B of 1MiB
      family     1 started, 0 exited after using 0s of cpu
      wall       10.011ms = 10.001ms elapsed + 10us cleanup
      frozen     1 process, 0 pages, 1 timer
      left       0 processes, 0 pages, 0 timers

    """

  expect_output("", script, expected)
}

test "a timed loop counts time asleep and in `wait`" with scenarios {
  script = """
    program poll
      sleep 5ms
      repeat for 3ms
        print 1B
        sleep 1ms
      end
    end
    program batches
      repeat for 5ms
        spawn worker
        wait
      end
    end
    program worker
      compute 2ms
    end
    submit ana poll
    submit ben batches
    """

  expected = """
    ana: finished within its limits
      cpu        7us of 1s
      elapsed    8.007ms of 5s
      memory     0B of 256MiB at the peak
      processes  1 of 32 at the peak
      output     3B of 1MiB
      family     1 started, 1 exited after using 7us of cpu
      wall       8.007ms = 8.007ms elapsed
      left       0 processes, 0 pages, 0 timers

    ben: finished within its limits
      cpu        6.006ms of 1s
      elapsed    6.006ms of 5s
      memory     0B of 256MiB at the peak
      processes  2 of 32 at the peak
      output     0B of 1MiB
      family     4 started, 4 exited after using 6.006ms of cpu
      wall       6.006ms = 6.006ms elapsed
      left       0 processes, 0 pages, 0 timers

    """

  expect_output("", script, expected)
}

test "a timed loop counts time behind the family's own processes" with scenarios {
  script = """
    machine slice=2ms
    program main
      spawn helper
      compute 5ms
      wait
    end
    program helper
      repeat for 3ms
        print 1B
        compute 499us
      end
    end
    submit ana main
    submit ben main cores=2
    """

  expected = """
    ana: finished within its limits
      cpu        7.502ms of 1s
      elapsed    7.502ms of 5s
      memory     0B of 256MiB at the peak
      processes  2 of 32 at the peak
      output     5B of 1MiB
      family     2 started, 2 exited after using 7.502ms of cpu
      wall       7.502ms = 7.502ms elapsed
      left       0 processes, 0 pages, 0 timers

    ben: finished within its limits
      cpu        8.002ms of 1s
      elapsed    5.002ms of 5s
      memory     0B of 256MiB at the peak
      processes  2 of 32 at the peak
      output     6B of 1MiB
      family     2 started, 2 exited after using 8.002ms of cpu
      wall       5.002ms = 5.002ms elapsed
      left       0 processes, 0 pages, 0 timers

    """

  expect_output("", script, expected)
}

test "a timed loop starts afresh each time that it's reached from above" with scenarios {
  script = """
    program restarts
      repeat for 5ms
        repeat for 2ms
          compute 700us
        end
        print 1B
      end
    end
    program twice
      repeat 2
        repeat for 1ms
          compute 300us
        end
      end
    end
    submit ana restarts
    submit ben twice at=7ms
    """

  expected = """
    ana: finished within its limits
      cpu        6.303ms of 1s
      elapsed    6.303ms of 5s
      memory     0B of 256MiB at the peak
      processes  1 of 32 at the peak
      output     3B of 1MiB
      family     1 started, 1 exited after using 6.303ms of cpu
      wall       6.303ms = 6.303ms elapsed
      left       0 processes, 0 pages, 0 timers

    ben: finished within its limits
      cpu        2.4ms of 1s
      elapsed    2.4ms of 5s
      memory     0B of 256MiB at the peak
      processes  1 of 32 at the peak
      output     0B of 1MiB
      family     1 started, 1 exited after using 2.4ms of cpu
      wall       2.4ms = 2.4ms elapsed
      left       0 processes, 0 pages, 0 timers

    """

  expect_output("", script, expected)
}

test "a suite's total applies inside a timed loop" with scenarios {
  script = """
    program search
      repeat for 4ms
        repeat n
          compute 100us
        end
      end
      print 20B
    end
    suite sizes total-cpu=12ms
      test small
      test medium n=15
      test large n=30
      test huge n=100
    end
    submit ana search suite=sizes
    """

  expected = """
    ana: 2 finished, 1 stopped, 1 skipped; first stopped in large by the total-cpu limit
      cpu        12.001ms of 12ms
      elapsed    12.001ms
      wall       12.011ms = 12.001ms elapsed + 10us cleanup

    ana/small: finished within its limits
      cpu        4.001ms of 1s
      elapsed    4.001ms of 5s
      memory     0B of 256MiB at the peak
      processes  1 of 32 at the peak
      output     20B of 1MiB
      family     1 started, 1 exited after using 4.001ms of cpu
      wall       4.001ms = 4.001ms elapsed
      left       0 processes, 0 pages, 0 timers

    ana/medium: finished within its limits
      cpu        4.501ms of 1s
      elapsed    4.501ms of 5s
      memory     0B of 256MiB at the peak
      processes  1 of 32 at the peak
      output     20B of 1MiB
      family     1 started, 1 exited after using 4.501ms of cpu
      wall       4.501ms = 4.501ms elapsed
      left       0 processes, 0 pages, 0 timers

    ana/large: stopped by the total-cpu limit of 12ms: the total reached 12.001ms
      cpu        3.499ms of 1s
      elapsed    3.499ms of 5s
      memory     0B of 256MiB at the peak
      processes  1 of 32 at the peak
      output     0B of 1MiB
      family     1 started, 0 exited after using 0s of cpu
      wall       3.509ms = 3.499ms elapsed + 10us cleanup
      frozen     1 process, 0 pages, 1 timer
      left       0 processes, 0 pages, 0 timers

    ana/huge: skipped

    """

  expect_output("", script, expected)
}

test "each `repeat n` between two timed loops makes all its passes" with scenarios {
  script = """
    program nest
      repeat for 1ms
        repeat 1
          repeat n
            repeat n
              repeat for 250us
                print 1B
                compute 99us
              end
            end
          end
        end
      end
    end
    suite s
      test one
      test three n=3
    end
    submit ana nest suite=s
    """

  expected = """
    ana: 2 finished, 0 stopped, 0 skipped
      cpu        3.9ms
      elapsed    3.9ms
      wall       3.9ms = 3.9ms elapsed

    ana/one: finished within its limits
      cpu        1.2ms of 1s
      elapsed    1.2ms of 5s
      memory     0B of 256MiB at the peak
      processes  1 of 32 at the peak
      output     12B of 1MiB
      family     1 started, 1 exited after using 1.2ms of cpu
      wall       1.2ms = 1.2ms elapsed
      left       0 processes, 0 pages, 0 timers

    ana/three: finished within its limits
      cpu        2.7ms of 1s
      elapsed    2.7ms of 5s
      memory     0B of 256MiB at the peak
      processes  1 of 32 at the peak
      output     27B of 1MiB
      family     1 started, 1 exited after using 2.7ms of cpu
      wall       2.7ms = 2.7ms elapsed
      left       0 processes, 0 pages, 0 timers

    """

  expect_output("", script, expected)
}
