import ./meter { Amounts }

test "a submission takes the limits above it, and then its own" {
  script = parse("""
    machine cores=2 slice=1ms
    submit early idle
    limits cpu=2s output=10B
    submit late idle at=5ms output=0B cores=2

    program idle
    end
    """)

  expect script.machine == Machine { cores: 2, memory: 4 << 30, slice: 1000 }
  [early, late] = script.submissions else panic("expected two submissions")
  expect early.arrival == 0 and early.allowance == Allowance {}
  expect late.arrival == 5000 and late.allowance.cores == 2
  expect late.allowance.limits == Amounts { ..early.allowance.limits, cpu: 2_000_000, output: 0 }
}

test "a script may be empty, or saved on Windows" {
  expect parse("").submissions.is_empty()
  expect parse("\u{feff}program p\r\nend\r\nsubmit a p\r\n").submissions.size == 1
}

test "a mistake is explained, with its line" {
  (text, line, message) = each(
    ("end", 1, "expected machine, limits, program NAME or submit NAME PROGRAM"),
    ("submit a p", 1, "there's no program named 'p'"),
    ("submit a p\nsubmit a p", 2, "there's already a submission named 'a'"),
    ("program p\nend\nprogram p", 3, "there's already a program named 'p'"),
    ("machine\nmachine", 2, "the machine can only be described once, before any submission"),
    ("submit a p\nmachine", 2, "the machine can only be described once, before any submission"),
    ("machine cores=0", 1, "expected more than zero, but found '0'"),
    ("machine disks=1", 1, "expected cores, memory or slice, but found 'disks'"),
    ("limits cpu", 1, "expected KEY=VALUE, but found 'cpu'"),
    ("limits cpu=1s cpu=2s", 1, "'cpu' is given twice"),
    (
      "limits at=1s",
      1,
      "expected cpu, elapsed, memory, processes, output or cores, but found 'at'",
    ),
    ("limits processes=0", 1, "a submission needs one process"),
    ("limits memory=5KiB", 1, "a memory limit has to be a whole number of 4KiB pages"),
    ("submit a p cores=5", 1, "this submission is allowed more cores than the machine has"),
    ("submit a p memory=5GiB", 1, "this submission is allowed more memory than the machine has"),
  )

  _ = parse(text) catch mistake {
    expect mistake == Mistake { line, message }
    return
  }

  panic("the script was accepted")
}
