// What the command prints with --trace.
import server/scenarios { CommandResult, run_command }
import ../harness { with_line_ends }
import ../main { expect_output, with_tool }

fn expect_trace_begins(script: Str, expected: Str) {
  with_tool(() => {
    expect run_command("--trace", input: with_line_ends(script)).stdout.starts_with(expected)
  })
}

test "--trace shows every kind of call, and a wait for a core" with scenarios {
  script = "machine cores=1; program hog; compute 1.5ms; end; submit ben hog;"
    + "program p; allocate 5KiB; print 3B; free; sleep 2s; end; submit ana p"
  expected = """
    0.000000 ben: started
    0.000000 ben: needs 1 core
    0.000000 ana: started
    0.000000 ana: needs 1 core
    0.000000 ben: gets 1 core
    0.001500 ben: process 1 has computed for 1.5ms
    0.001500 ben: process 1 exits
    0.001500 ben: gone
    0.001500 ana: gets 1 core
    0.001501 ana: process 1 asks to allocate 8KiB
    0.001502 ana: process 1 asks to print 3B
    0.001503 ana: process 1 frees its memory
    0.001504 ana: process 1 sleeps for 2s
    0.001504 ana: now has 0 cores
    2.001504 ana: process 1 exits
    2.001504 ana: gone

    ben: finished within its limits
    """

  expect_trace_begins(script, expected)
}

test "--trace shows the freeze, and then the removals" with scenarios {
  script = "program bomb\nspawn bomb\nwait\nend\nsubmit dee bomb processes=2"
  expected = """
    0.000000 dee: started
    0.000000 dee: needs 1 core
    0.000000 dee: gets 1 core
    0.000001 dee: process 1 asks to spawn bomb
    0.000002 dee: process 1 waits for its children
    0.000003 dee: process 2 asks to spawn bomb
    0.000003 dee: frozen by the processes limit
    0.000013 dee: process 1 is removed
    0.000023 dee: process 2 is removed
    0.000023 dee: gone

    dee: stopped by the processes limit of 2: process 2 on line 2 would have made the total 3
    """

  expect_trace_begins(script, expected)
}

test "--trace shows nothing of a timed loop but its steps" with scenarios {
  script = """
    program chatter
      repeat for 2us
        print 1B
      end
    end
    submit ana chatter
    """

  expected = """
    0.000000 ana: started
    0.000000 ana: needs 1 core
    0.000000 ana: gets 1 core
    0.000001 ana: process 1 asks to print 1B
    0.000002 ana: process 1 asks to print 1B
    0.000002 ana: process 1 exits
    0.000002 ana: gone

    ana: finished within its limits
      cpu        2us of 1s
      elapsed    2us of 5s
      memory     0B of 256MiB at the peak
      processes  1 of 32 at the peak
      output     2B of 1MiB
      family     1 started, 1 exited after using 2us of cpu
      wall       2us = 2us elapsed
      left       0 processes, 0 pages, 0 timers

    """

  expect_output("--trace", script, expected)
}

test "--trace shows the cores that a family takes and gives up in its turn" with scenarios {
  script = "program p; repeat 3; spawn w; end; compute 5ms; end;"
    + "program w; compute 5ms; end; submit a p cores=4"
  expected = """
    0.000000 a: started
    0.000000 a: needs 1 core
    0.000000 a: gets 1 core
    0.000001 a: process 1 asks to spawn w
    0.000001 a: now has 2 cores
    0.000002 a: process 1 asks to spawn w
    0.000002 a: now has 3 cores
    0.000003 a: process 1 asks to spawn w
    0.000003 a: now has 4 cores
    0.005001 a: process 2 has computed for 5ms
    0.005001 a: process 2 exits
    0.005001 a: now has 3 cores
    0.005002 a: process 3 has computed for 5ms
    0.005002 a: process 3 exits
    0.005002 a: now has 2 cores
    0.005003 a: process 1 has computed for 5ms
    0.005003 a: process 1 exits
    0.005003 a: process 4 has computed for 5ms
    0.005003 a: process 4 exits
    0.005003 a: gone

    a: finished within its limits
      cpu        20.003ms of 1s
      elapsed    5.003ms of 5s
      memory     0B of 256MiB at the peak
      processes  4 of 32 at the peak
      output     0B of 1MiB
      family     4 started, 4 exited after using 20.003ms of cpu
      wall       5.003ms = 5.003ms elapsed
      left       0 processes, 0 pages, 0 timers

    """

  expect_output("--trace", script, expected)
}

test "--trace has no `now has` where `needs`, `gets`, `frozen` or `gone` already says so"
    with scenarios {
  script = "machine cores=2; program p; spawn w; sleep 1ms; compute 2ms; wait; sleep 1ms; spawn w;"
    + "compute 2ms; end; program w; compute 4ms; end; program q; compute 2ms; end;"
    + "submit a p cores=2 cpu=8ms; submit b q at=4500us"
  expected = """
    0.000000 a: started
    0.000000 a: needs 1 core
    0.000000 a: gets 1 core
    0.000001 a: process 1 asks to spawn w
    0.000001 a: now has 2 cores
    0.000002 a: process 1 sleeps for 1ms
    0.000002 a: now has 1 core
    0.001002 a: now has 2 cores
    0.003002 a: process 1 has computed for 2ms
    0.003003 a: process 1 waits for its children
    0.003003 a: now has 1 core
    0.004001 a: process 2 has computed for 4ms
    0.004001 a: process 2 exits
    0.004002 a: process 1 sleeps for 1ms
    0.004002 a: now has 0 cores
    0.004500 b: started
    0.004500 b: needs 1 core
    0.004500 b: gets 1 core
    0.005002 a: needs 1 core
    0.005002 a: gets 1 core
    0.005003 a: process 1 asks to spawn w
    0.005003 a: needs 2 cores
    0.006500 b: process 1 has computed for 2ms
    0.006500 b: process 1 exits
    0.006500 b: gone
    0.006500 a: gets 2 cores
    0.007498 a: frozen by the cpu limit
    0.007508 a: process 1 is removed
    0.007518 a: process 3 is removed
    0.007518 a: gone

    a: stopped by the cpu limit of 8ms: the total reached 8.001ms
      cpu        8.001ms of 8ms
      elapsed    6.001ms of 5s
      memory     0B of 256MiB at the peak
      processes  2 of 32 at the peak
      output     0B of 1MiB
      family     3 started, 1 exited after using 4ms of cpu
      wall       7.518ms = 6.001ms elapsed + 1.497ms waiting for a core + 20us cleanup
      frozen     2 processes, 0 pages, 2 timers
      left       0 processes, 0 pages, 0 timers

    b: finished within its limits
      cpu        2ms of 1s
      elapsed    2ms of 5s
      memory     0B of 256MiB at the peak
      processes  1 of 32 at the peak
      output     0B of 1MiB
      family     1 started, 1 exited after using 2ms of cpu
      wall       2ms = 2ms elapsed
      left       0 processes, 0 pages, 0 timers

    """

  expect_output("--trace", script, expected)
}

test "--trace shows a new arrival asking for a core after a family that's under way"
    with scenarios {
  script = "machine cores=1; program p; compute 20ms; end; program q; compute 5ms; end;"
    + "submit a q at=10ms elapsed=10ms; submit b p"
  expected = """
    0.000000 b: started
    0.000000 b: needs 1 core
    0.000000 b: gets 1 core
    0.010000 b: needs 1 core
    0.010000 a: started
    0.010000 a: needs 1 core
    0.010000 b: gets 1 core
    0.020000 b: process 1 has computed for 20ms
    0.020000 b: process 1 exits
    0.020000 b: gone
    0.020000 a: gets 1 core
    0.025000 a: process 1 has computed for 5ms
    0.025000 a: process 1 exits
    0.025000 a: gone

    a: finished within its limits, and only looked slow because the host was busy
    """

  expect_trace_begins(script, expected)
}

test "--trace names each test" with scenarios {
  script = """
    program hog
      repeat n
        allocate 4KiB
      end
    end
    suite two
      test big n=2
      test small
    end
    submit ana hog suite=two memory=4KiB at=1ms
    """

  expected = """
    0.001000 ana/big: started
    0.001000 ana/big: needs 1 core
    0.001000 ana/big: gets 1 core
    0.001001 ana/big: process 1 asks to allocate 4KiB
    0.001002 ana/big: process 1 asks to allocate 4KiB
    0.001002 ana/big: frozen by the memory limit
    0.001012 ana/big: process 1 is removed
    0.001012 ana/big: gone
    0.001012 ana/small: started
    0.001012 ana/small: needs 1 core
    0.001012 ana/small: gets 1 core
    0.001013 ana/small: process 1 asks to allocate 4KiB
    0.001013 ana/small: process 1 exits
    0.001013 ana/small: gone

    ana: 1 finished, 1 stopped, 0 skipped; first stopped in big by the memory limit
      cpu        3us
      elapsed    3us
      wall       13us = 3us elapsed + 10us cleanup

    ana/big: stopped by the memory limit of 4KiB: process 1 on line 3 would have made the total 8KiB
      cpu        2us of 1s
      elapsed    2us of 5s
      memory     4KiB of 4KiB at the peak
      processes  1 of 32 at the peak
      output     0B of 1MiB
      family     1 started, 0 exited after using 0s of cpu
      wall       12us = 2us elapsed + 10us cleanup
      frozen     1 process, 1 page, 0 timers
      left       0 processes, 0 pages, 0 timers

    ana/small: finished within its limits
      cpu        1us of 1s
      elapsed    1us of 5s
      memory     4KiB of 4KiB at the peak
      processes  1 of 32 at the peak
      output     0B of 1MiB
      family     1 started, 1 exited after using 1us of cpu
      wall       1us = 1us elapsed
      left       0 processes, 0 pages, 0 timers

    """

  expect_output("--trace", script, expected)
}

test "a skipped test isn't traced, and --alone doesn't take a test's name" with scenarios {
  script = "program p\nwait\nend\nsuite s total-cpu=0s\ntest a\ntest b\nend\nsubmit cai p suite=s"
  expected = """
    0.000000 cai/a: started
    0.000000 cai/a: needs 1 core
    0.000000 cai/a: gets 1 core
    0.000001 cai/a: frozen by the total-cpu limit
    0.000011 cai/a: process 1 is removed
    0.000011 cai/a: gone

    cai: 0 finished, 1 stopped, 1 skipped; first stopped in a by the total-cpu limit
      cpu        1us of 0s
    """

  with_tool(() => {
    expect run_command("--trace", input: script).stdout.starts_with(expected)
    expect run_command("--alone cai/a", input: script)
      == CommandResult { exit_code: 2, stderr: "verdicts: there's no submission named 'cai/a'\n" }
  })
}

test "--trace shows tests that take no time going ahead of a later submission" with scenarios {
  script = """
    program empty
    end
    program p
      compute 10us
    end
    suite s
      test a
      test b memory=4GiB
    end
    submit ana empty suite=s
    submit ben p
    """

  expected = """
    0.000000 ana/a: started
    0.000000 ana/a: process 1 exits
    0.000000 ana/a: gone
    0.000000 ana/b: started
    0.000000 ana/b: process 1 exits
    0.000000 ana/b: gone
    0.000000 ben: started
    0.000000 ben: needs 1 core
    0.000000 ben: gets 1 core
    0.000010 ben: process 1 has computed for 10us
    0.000010 ben: process 1 exits
    0.000010 ben: gone

    ana: 2 finished, 0 stopped, 0 skipped
      cpu        0s
      elapsed    0s
      wall       0s = 0s elapsed

    ana/a: finished within its limits
      cpu        0s of 1s
      elapsed    0s of 5s
      memory     0B of 256MiB at the peak
      processes  1 of 32 at the peak
      output     0B of 1MiB
      family     1 started, 1 exited after using 0s of cpu
      wall       0s = 0s elapsed
      left       0 processes, 0 pages, 0 timers

    ana/b: finished within its limits
      cpu        0s of 1s
      elapsed    0s of 5s
      memory     0B of 4GiB at the peak
      processes  1 of 32 at the peak
      output     0B of 1MiB
      family     1 started, 1 exited after using 0s of cpu
      wall       0s = 0s elapsed
      left       0 processes, 0 pages, 0 timers

    ben: finished within its limits
      cpu        10us of 1s
      elapsed    10us of 5s
      memory     0B of 256MiB at the peak
      processes  1 of 32 at the peak
      output     0B of 1MiB
      family     1 started, 1 exited after using 10us of cpu
      wall       10us = 10us elapsed
      left       0 processes, 0 pages, 0 timers

    """

  expect_output("--trace", script, expected)
}

test "--trace shows a later submission starting before a last test that takes no time is gone"
    with scenarios {
  script = "program empty; end; program p; compute 10us; end; suite s; test a; test b; end;"
    + "submit ana empty suite=s; submit ben p"
  expected = """
    0.000000 ana/a: started
    0.000000 ana/a: process 1 exits
    0.000000 ana/a: gone
    0.000000 ana/b: started
    0.000000 ben: started
    0.000000 ben: needs 1 core
    0.000000 ben: gets 1 core
    0.000000 ana/b: process 1 exits
    0.000000 ana/b: gone
    """

  expect_trace_begins(script, expected)
}

test "--trace keeps exact time as the host's clock passes 2^50 microseconds" with scenarios {
  script = """
    machine cores=1
    program nap
      sleep 5us
      print 1B
    end
    program work
      compute 10us
    end
    submit ana nap at=1125899906842622us
    submit ben work at=1125899906842622us
    """

  expected = """
    1125899906.842622 ana: started
    1125899906.842622 ana: needs 1 core
    1125899906.842622 ben: started
    1125899906.842622 ben: needs 1 core
    1125899906.842622 ana: gets 1 core
    1125899906.842623 ana: process 1 sleeps for 5us
    1125899906.842623 ana: now has 0 cores
    1125899906.842623 ben: gets 1 core
    1125899906.842628 ana: needs 1 core
    1125899906.842633 ben: process 1 has computed for 10us
    1125899906.842633 ben: process 1 exits
    1125899906.842633 ben: gone
    1125899906.842633 ana: gets 1 core
    1125899906.842634 ana: process 1 asks to print 1B
    1125899906.842634 ana: process 1 exits
    1125899906.842634 ana: gone

    ana: finished within its limits
      cpu        2us of 1s
      elapsed    7us of 5s
      memory     0B of 256MiB at the peak
      processes  1 of 32 at the peak
      output     1B of 1MiB
      family     1 started, 1 exited after using 2us of cpu
      wall       12us = 7us elapsed + 5us waiting for a core
      left       0 processes, 0 pages, 0 timers

    ben: finished within its limits
      cpu        10us of 1s
      elapsed    10us of 5s
      memory     0B of 256MiB at the peak
      processes  1 of 32 at the peak
      output     0B of 1MiB
      family     1 started, 1 exited after using 10us of cpu
      wall       11us = 10us elapsed + 1us waiting for a core
      left       0 processes, 0 pages, 0 timers

    """

  expect_output("--trace", script, expected)
}
