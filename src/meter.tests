fn run_out(cpu: Size, elapsed: Size, cores: Size) -> Breach? {
  var meter = Meter(Amounts { cpu, elapsed })
  meter.charge_time(meter.time_to_breach(cores), cores)
  meter.breach
}

test "using exactly the limit is allowed, and a microsecond more isn't" {
  var meter = Meter(Amounts { cpu: 100, elapsed: 500 })
  meter.charge_time(100, 1)
  expect meter.breach is none
  meter.charge_time(1, 1)
  expect meter.breach == Breach { resource: :cpu, reached: 101 }
}

test "a sleeper can only run out of elapsed time" {
  expect run_out(0, 50, 0) == Breach { resource: :elapsed, reached: 51 }
}

test "of two limits crossed in one microsecond, the earlier is named" {
  expect run_out(39, 10, 4) == Breach { resource: :cpu, reached: 40 }
  expect run_out(40, 10, 4) == Breach { resource: :cpu, reached: 44 }
  expect run_out(41, 10, 4) == Breach { resource: :elapsed, reached: 11 }
}

test "the peak is kept, and a refused request isn't part of it" {
  var meter = Meter(Amounts { processes: 3 })
  expect meter.request(:processes, 3)
  expect meter.request(:processes, 1)
  expect not meter.request(:processes, 4)
  expect meter.used.processes == 3
  expect meter.breach == Breach { resource: :processes, reached: 4 }
}

// Runs on four cores, after tests that used 1000us of each total and left this much of it.
fn run_out_in_suite(cpu: Size, cpu_left: Size, elapsed: Size, elapsed_left: Size) -> (Text, Int)? {
  suite_totals = SuiteTotals {
    cpu: SuiteTotal { limit: 1000 + cpu_left, spent: 1000 },
    elapsed: SuiteTotal { limit: 1000 + elapsed_left, spent: 1000 },
  }

  var meter = Meter(Amounts { cpu, elapsed }, suite_totals)
  meter.charge_time(meter.time_to_breach(4), 4)
  meter.breach.map(breach => (breach.limit_name(), breach.reached))
}

test "a tie goes to cpu, total-cpu, elapsed and total-elapsed, in that order" {
  expect run_out_in_suite(40, 40, 10, 10) == ("cpu", 44)
  expect run_out_in_suite(41, 40, 10, 10) == ("total-cpu", 1044)
  expect run_out_in_suite(41, 41, 10, 10) == ("elapsed", 11)
  expect run_out_in_suite(41, 41, 11, 10) == ("total-elapsed", 1011)
}

test "a total that's been used exactly is crossed by the next microsecond" {
  expect run_out_in_suite(40, 0, 10, 10) == ("total-cpu", 1004)
  expect run_out_in_suite(40, 40, 10, 0) == ("total-elapsed", 1001)
}
