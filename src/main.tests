// These tests run the real main on a simulated machine. So do those in command/, which has a file
// for each larger subject.
import server/scenarios { CommandResult, run_command, start_command }
import ./harness { with_line_ends }

pub const interview: [u8] = embed "../examples/interview.txt"
const interview_report: [u8] = embed "../test/interview.out"

pub fn with_tool(scene: fn()) {
  scenarios.run(main, autostart: false, files: [("interview", interview.utf8_lossy())], scene)
}

pub fn expect_output(arguments: Str, script: Str, expected: Str) {
  with_tool(() => {
    expect run_command(arguments, input: with_line_ends(script))
      == CommandResult { stdout: expected }
  })
}

test "the example gets every kind of verdict, from a file or from standard input" with scenarios {
  with_tool(() => {
    expected = CommandResult { stdout: interview_report.utf8_lossy() }
    expect run_command("interview") == expected
    expect run_command("", input: interview.utf8_lossy()) == expected
  })
}

test "three runaways are stopped, and a submission that frees its memory finishes" with scenarios {
  script = """
    machine cores=2 slice=1ms
    limits cpu=5ms elapsed=6ms memory=16KiB processes=4 output=250B
    program bomb
      allocate 1B
      forever
        spawn bomb
        sleep 100us
      end
    end
    program chatter
      forever
        print 100B
      end
    end
    program daemon
      spawn lurker
    end
    program lurker
      sleep 1s
    end
    program tidy
      repeat 3
        allocate 13KiB
        compute 1ms
        free
      end
    end
    submit ana bomb
    submit ben chatter
    submit cai daemon
    submit dee tidy
    """

  expected = """
    ana: stopped by the processes limit of 4: process 4 on line 6 would have made the total 5
      cpu        11us of 5ms
      elapsed    11us of 6ms
      memory     16KiB of 16KiB at the peak
      processes  4 of 4 at the peak
      output     0B of 250B
      family     4 started, 0 exited after using 0s of cpu
      wall       51us = 11us elapsed + 40us cleanup
      frozen     4 processes, 4 pages, 3 timers
      left       0 processes, 0 pages, 0 timers

    ben: stopped by the output limit of 250B: process 1 on line 12 would have made the total 300B
      cpu        3us of 5ms
      elapsed    3us of 6ms
      memory     0B of 16KiB at the peak
      processes  1 of 4 at the peak
      output     200B of 250B
      family     1 started, 0 exited after using 0s of cpu
      wall       13us = 3us elapsed + 10us cleanup
      frozen     1 process, 0 pages, 0 timers
      left       0 processes, 0 pages, 0 timers

    cai: stopped by the elapsed limit of 6ms: the total reached 6.001ms
      cpu        2us of 5ms
      elapsed    6.001ms of 6ms
      memory     0B of 16KiB at the peak
      processes  2 of 4 at the peak
      output     0B of 250B
      family     2 started, 1 exited after using 1us of cpu
      wall       6.014ms = 6.001ms elapsed + 3us waiting for a core + 10us cleanup
      frozen     1 process, 0 pages, 1 timer
      left       0 processes, 0 pages, 0 timers

    dee: finished within its limits
      cpu        3.006ms of 5ms
      elapsed    3.006ms of 6ms
      memory     16KiB of 16KiB at the peak
      processes  1 of 4 at the peak
      output     0B of 250B
      family     1 started, 1 exited after using 3.006ms of cpu
      wall       3.011ms = 3.006ms elapsed + 5us waiting for a core
      left       0 processes, 0 pages, 0 timers

    """

  expect_output("", script, expected)
}

test "a reader that goes away ends the tool with 141" with scenarios {
  with_tool(() => {
    process = start_command("interview")
    process.close_output()
    expect process.wait_for_exit(1m) == 141
  })
}

test "--alone gives the same charges, without the waiting" with scenarios {
  expected = """
    ana: finished within its limits
      cpu        900.002ms of 1s
      elapsed    900.002ms of 1.2s
      memory     12MiB of 64MiB at the peak
      processes  1 of 16 at the peak
      output     80B of 4KiB
      family     1 started, 1 exited after using 900.002ms of cpu
      wall       900.002ms = 900.002ms elapsed
      left       0 processes, 0 pages, 0 timers

    """

  with_tool(() => {
    expect run_command("interview --alone ana") == CommandResult { stdout: expected }
    expect run_command("interview --alone zed")
      == CommandResult { exit_code: 2, stderr: "verdicts: there's no submission named 'zed'\n" }
  })
}

test "the example gets the same verdicts with a lone CR after each line" with scenarios {
  expect_output("", interview.utf8_lossy().replace("\n", "\r"), interview_report.utf8_lossy())
}

test "LF, CRLF and a lone CR each end one line, and its comment" with scenarios {
  script = "# Mixed line ends\rprogram p\r\n  compute 1ms # warm up\r\r  allocate 8KiB\n\rend\r"
    + "submit x p # note\rsubmit y p memory=4KiB\r"
  expected = """
    x: finished within its limits
      cpu        1.001ms of 1s
      elapsed    1.001ms of 5s
      memory     8KiB of 256MiB at the peak
      processes  1 of 32 at the peak
      output     0B of 1MiB
      family     1 started, 1 exited after using 1.001ms of cpu
      wall       1.001ms = 1.001ms elapsed
      left       0 processes, 0 pages, 0 timers

    y: stopped by the memory limit of 4KiB: process 1 on line 5 would have made the total 8KiB
      cpu        1.001ms of 1s
      elapsed    1.001ms of 5s
      memory     0B of 4KiB at the peak
      processes  1 of 32 at the peak
      output     0B of 1MiB
      family     1 started, 0 exited after using 0s of cpu
      wall       1.011ms = 1.001ms elapsed + 10us cleanup
      frozen     1 process, 0 pages, 0 timers
      left       0 processes, 0 pages, 0 timers

    """

  expect_output("", script, expected)
}
