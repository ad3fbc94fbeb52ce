import ./family { Census, History }
import ./harness { outcomes_of, run_lines }
import ./job { Delays, Outcome }
import ./meter { Breach }
import ./model { World }
import ./units { max_amount }
import ./worlds {
  random_crowd, random_nest, random_suite_world, random_timed_world, random_world, script_text,
  with_suites, with_timed_loops,
}

test "a crowd delays a submission far past its elapsed limit, and it still passes" {
  alone = "machine cores=1; program work; compute 30ms; end; submit a work cpu=30ms elapsed=30ms"
  crowd = List.filled_by(9, index => "submit hog{index} work").join(";")
  quiet = outcomes_of(alone)[0]
  busy = outcomes_of("{alone}; {crowd}")[0]
  expect busy.meter == quiet.meter and busy.meter.breach is none
  expect quiet.wall == 30_000 and quiet.delays == Delays {}
  expect busy.wall == 210_000 and busy.delays == Delays { core_wait: 180_000 }
}

test "a sleeper holds no core" {
  outcomes = outcomes_of(
    "machine cores=1; program nap; sleep 1s; end; submit a nap; submit b nap; submit c nap at=1ms"
  )

  expect outcomes.map(outcome => outcome.delays.core_wait) == [0, 1, 0]
}

test "an empty program doesn't wait for a core" {
  programs = "program hog; compute 1s; end; program empty; end"
  expect outcomes_of("machine cores=1; {programs}; submit a hog; submit b empty")[1].wall == 0
}

test "submissions wait for memory in order of arrival, and aren't charged for it" {
  outcomes = outcomes_of(
    "machine memory=1MiB; limits memory=1MiB; program p; allocate 1MiB; compute 999us; end;"
      + "submit late p at=2us; submit first p; submit second p at=1us"
  )

  expect outcomes.map(outcome => outcome.delays.memory_wait) == [1998, 0, 999]
  expect outcomes.all(
    outcome => outcome.meter.breach is none and outcome.meter.used.elapsed == 1000
  )
}

test "narrow families don't starve a wide one" {
  outcomes = outcomes_of(
    "machine cores=2; program hog; compute 1s; end; program half; compute 5ms; end;"
      + "program wide; spawn half; compute 5ms; end;"
      + "submit a hog; submit b hog at=5ms; submit c wide at=6ms cores=2"
  )

  expect outcomes[2].wall == 19_001
}

test "in its own turn, a family takes an idle core ahead of one that's waiting for more" {
  outcomes = outcomes_of(
    "machine cores=3; limits cores=2; program work; compute 5ms; end;"
      + "program late; compute 1ms; spawn work; compute 5ms; end; submit a late;"
      + "program brief; compute 2ms; end; submit b brief;"
      + "program wide; spawn work; compute 5ms; end; submit c wide"
  )

  expect outcomes.map(outcome => outcome.delays.core_wait) == [0, 0, 6000]
}

test "at one moment, a family that's under way asks for a core before a new arrival does" {
  outcomes = outcomes_of(
    "machine cores=1; program p; compute 20ms; end; program q; compute 5ms; end;"
      + "submit a q at=10ms elapsed=10ms; submit b p"
  )

  expect outcomes.map(outcome => outcome.delays.core_wait) == [10_000, 0]
}

test "an exit needs none of the host's cores" {
  outcomes = outcomes_of(
    "machine cores=1; program p; sleep 1ms; end; program q; compute 20ms; end;"
      + "submit a p; submit b q"
  )

  expect outcomes[0].wall == 1001
}

test "the slice can change a verdict" {
  (slice, expected) = each(("10ms", "memory"), ("20ms", "finished"))
  outcomes = outcomes_of(
    "machine slice={slice}; program p; spawn w; compute 10ms; allocate 200MiB; end;"
      + "program w; allocate 200MiB; compute 15ms; end; submit a p"
  )

  expect verdict(outcomes[0]) == expected
}

test "a runaway is frozen first, and gives up its core while it's removed" {
  text = "machine cores=1; program bomb; forever; spawn bomb; end; end; limits processes=2;"
    + "submit a bomb; submit b bomb"
  ran = run_lines(text, keeps_events: true)
  outcomes = ran.outcomes()
  events = ran.events.filter(seen => seen.test.submission == 0).map(seen => (seen.time, seen.event))

  breach = Breach { resource: :processes, reached: 3 }
  expect events.last_items(4)
    == [(2, :frozen(breach)), (12, :reaped(1)), (22, :reaped(2)), (22, :gone)]
  expect outcomes[0].left == Census { processes: 0, pages: 0, timers: 0 }
  expect outcomes[1].delays == Delays { core_wait: 2, cleanup: 20 }
}

test "a queue for memory can last for millennia" {
  setup = "machine memory=256MiB; limits elapsed=1100000000s; program p; sleep 1100000000s; end"
  queue = List.filled_by(70, index => "submit s{index} p").join(";")
  expect outcomes_of("{setup}; {queue}")[69].delays.memory_wait == 69 * 1_100_000_000_000_011
}

fn verdict(outcome: Outcome) -> Text { outcome.meter.breach?.limit_name() else "finished" }

test "tests go on after a stopped one, until a sum is over its total" {
  (total, expected) = each(
    ("total-cpu=21us", "finished cpu finished"),
    ("total-cpu=20us", "finished cpu total-cpu"),
    ("total-cpu=16us", "finished cpu total-cpu"),
    ("total-cpu=15us", "finished cpu"),
    ("total-cpu=14us", "finished total-cpu"),
    ("total-elapsed=15us", "finished cpu"),
    ("total-elapsed=0s", "total-elapsed"),
  )

  outcomes = outcomes_of(
    "program p; repeat n; compute 5us; end; end; submit a p suite=s cpu=10us;"
      + "suite s {total}; test a; test b n=3; test c; end"
  )

  expect outcomes.map(verdict).join(" ") == expected
}

test "a later test waits for memory behind earlier arrivals, and by its submit line in a tie" {
  outcomes = outcomes_of(
    "machine memory=256MiB; program p; compute 10us; end; suite s; test a; test b; end;"
      + "submit above p at=10us; submit me p suite=s; submit below p at=10us; submit early p at=9us"
  )

  expect outcomes.map(outcome => outcome.delays.memory_wait) == [10, 0, 20, 30, 1]
}

test "tests that take no time all go before a later submission that arrives with them" {
  outcomes = outcomes_of(
    "program empty; end; suite s; test a; test b; test c memory=4GiB; end; submit a empty suite=s;"
      + "program p; compute 10us; end; submit b p"
  )

  expect outcomes.map(outcome => outcome.wall) == [0, 0, 0, 10]
}

fn run_world(world: World) -> List<Outcome> { outcomes_of(script_text(world)) }

fn expect_same(outcome: Outcome, plain: model.Run) {
  Outcome { meter, history, delays, .. } = outcome
  expect meter.breach.map(breach => (breach.limit_name(), breach.reached)) == plain.crossed
  expect meter.used.cpu == plain.cpu() and meter.used.elapsed == plain.elapsed
  expect meter.used.memory == plain.peak_memory and meter.used.processes == plain.peak_processes
  expect meter.used.output == plain.output()
  expect history.started == plain.started() and history.exited == plain.started() - plain.alive()
  expect history.exited_cpu == plain.exited_cpu()
  expect delays.memory_wait == plain.memory_wait and delays.core_wait == plain.core_wait
  expect delays.cleanup == plain.cleanup
  expect outcome.frozen.map(census => (Int(census.processes), census.pages * 4096))
    == plain.crossed.map(_ => (plain.alive(), plain.memory()))
  expect outcome.left == Census { processes: 0, pages: 0, timers: 0 }
}

fn compare_with_model(world: World) -> List<Outcome> {
  outcomes = run_world(world)
  runs = model.simulate(world).filter(plain => not plain.is_skipped())
  expect outcomes.size == runs.size
  for id, plain in runs { expect_same(outcomes[id], plain) }
  outcomes
}

test "every measurement matches a model that ticks each microsecond" (seed: u32) {
  _ = compare_with_model(random_world(seed))
  _ = compare_with_model(random_suite_world(seed))
  _ = compare_with_model(random_timed_world(seed))
}

// Compares this many worlds with the model, and expects at least 200 verdicts of each kind.
fn expect_model_matched(worlds: Int, verdict_kinds: Int, world_of: fn(Int) -> World) {
  var counts = Map<Text, Int>()
  for seed in 0..worlds {
    for outcome in compare_with_model(world_of(seed)) { counts.increment(verdict(outcome)) }
  }

  expect counts.size == verdict_kinds and counts.all((_, count) => count >= 200)
}

test "the model is matched on hundreds of cases of each verdict" {
  expect_model_matched(worlds: 3000, verdict_kinds: 6, random_world)
}

test "the model is matched on hundreds of cases of each verdict in suites" {
  expect_model_matched(worlds: 2000, verdict_kinds: 8, random_suite_world)
}

test "the model is matched on hundreds of cases of each verdict with timed loops" {
  expect_model_matched(worlds: 3000, verdict_kinds: 8, random_timed_world)
}

test "the model is matched on deep nests of timed loops, most of which run to their end" {
  set_time_limit(120s)
  outcomes = List.filled_by(1000, seed => compare_with_model(random_nest(seed)))
  for test in 0..2 {
    expect outcomes.count(tests => tests[test].meter.breach is none) > 500
  }
}

test "the model is matched when a new epoch starts among runs, sleeps and waits" {
  for seed in 0..500 {
    world = random_timed_world(seed)
    var late = copy world
    last_arrival = world.entries.map(entry => entry.arrival).max() else 0
    for edit entry in late.entries { entry.arrival += max_amount - last_arrival }
    expect run_world(late) == compare_with_model(world)
  }
}

// Reruns each submission on an idle machine that's just large enough, and returns the crowd's
// outcomes.
fn compare_with_lone_runs(world: World) -> List<Outcome> {
  cards = run_lines(script_text(world)).cards
  for id, card in cards {
    entry = world.entries[id]
    var idle = World { ..world, cores: entry.cores, memory: max(entry.memory, 1), entries: [entry] }
    if entry.suite is some(suite) {
      for test in world.suites[suite].tests {
        idle.cores = max(idle.cores, test.cores else 0)
        idle.memory = max(idle.memory, test.memory else 0)
      }
    }

    lone_outcomes = run_world(idle)
    expect lone_outcomes.size == card.outcomes.size
    for test, crowded in card.outcomes {
      alone = lone_outcomes[test]
      expect crowded.meter == alone.meter and crowded.history == alone.history
      expect crowded.frozen == alone.frozen and crowded.delays.cleanup == alone.delays.cleanup
      expect alone.delays.core_wait == 0 and alone.delays.memory_wait == 0
    }
  }

  cards.flat_map(card => card.outcomes)
}

test "other submissions never change a verdict or a charge" {
  for seed in 0..1000 { _ = compare_with_lone_runs(random_world(seed)) }
}

test "waiting for seconds in a crowd of hundreds never changes a verdict or a charge" {
  var long_waits = Map<Text, Int>()
  for seed in 0..200 {
    for outcome in compare_with_lone_runs(random_crowd(seed)) {
      if outcome.delays.core_wait > 1_000_000 { long_waits.increment(verdict(outcome)) }
    }
  }

  expect long_waits.size == 6 and long_waits.all((_, count) => count >= 20)
}

test "other submissions never change a test's verdict or charges, or which tests are skipped" {
  for seed in 0..1000 { _ = compare_with_lone_runs(random_suite_world(seed)) }
  for seed in 0..30 {
    _ = compare_with_lone_runs(with_suites(random_crowd(seed), seed, 50_000))
  }
}

test "other submissions never change the passes that a timed loop makes" {
  for seed in 0..1000 { _ = compare_with_lone_runs(random_timed_world(seed)) }
  for seed in 0..10 {
    _ = compare_with_lone_runs(with_timed_loops(random_crowd(seed), seed, 20))
  }

  hogs = "machine cores=1; program hog; compute 1s; end; submit b hog; submit c hog"
  busy = outcomes_of("{hogs}; program p; repeat for 900ms; compute 7ms; end; end; submit a p")[2]
  expect busy.meter.used.cpu == 903_000 and busy.delays.core_wait == 1_820_000
}

test "a test goes the same way without the earlier ones, given what they left of the totals" {
  for seed in 0..1000 {
    world = random_suite_world(seed)
    for id, card in run_lines(script_text(world)).cards {
      entry = world.entries[id]
      var suite = copy world.suites[entry.suite else continue]
      for position, outcome in card.outcomes {
        only = model.Suite { ..suite, tests: [suite.tests[position]] }
        [first] = run_world(World { ..world, entries: [entry], suites: [only, only] })
          else panic("expected one test")
        expect verdict(first) == verdict(outcome) and first.meter.used == outcome.meter.used
        expect first.history == outcome.history and first.frozen == outcome.frozen
        suite.total_cpu = suite.total_cpu.map(total => total - outcome.meter.used.cpu)
        suite.total_elapsed = suite.total_elapsed.map(total => total - outcome.meter.used.elapsed)
      }
    }
  }
}

test "a newcomer whose program renumbers the script only moves the line that a verdict names" {
  newcomer = "program other; spawn p2; spawn p1; end"
  for seed in 0..1000 {
    text = script_text(random_world(seed))
    renumbered = outcomes_of("{newcomer}; {text}; submit other other memory=4KiB cpu=50us")
    for id, before in outcomes_of(text) {
      after = renumbered[id]
      expect after.meter == before.meter and after.frozen == before.frozen
      expect after.history == History { ..before.history, refused_call: after.history.refused_call }
      expect after.history.refused_call.map(call => (call.pid, call.line - 4))
        == before.history.refused_call.map(call => (call.pid, Int(call.line)))
    }
  }
}
