import ./harness { run_lines }
import ./model { Entry, Run }
import ./units { Unit }
import ./worlds { random_suite_world, random_world, script_text, step_text }

// Returns the lines of the last submission's report.
fn last_report(lines: Str) -> List<Text> {
  ran = run_lines(lines)
  ran.report_of(ran.cards.size - 1).lines().map(line => copy line)
}

test "the host is blamed only when the wall time is over the elapsed limit" {
  busy = "ana: finished within its limits, and only looked slow because the host was busy"
  plain = "ana: finished within its limits"
  (limits, expected) = each(
    ("cpu=1s elapsed=9999us", busy),
    ("cpu=1s elapsed=10ms", plain),
    ("cpu=5ms elapsed=1s", plain),
  )

  report =
    last_report("machine cores=1; program p; compute 5ms; end; submit a p; submit ana p {limits}")
  expect report[0] == expected
  expect report.has("  wall       10ms = 5ms elapsed + 5ms waiting for a core")
}

test "the host is blamed for a wait for memory" {
  report = last_report(
    "machine memory=256MiB; program p; compute 5ms; end; submit a p; submit ana p elapsed=5ms"
  )

  expect report[0].ends_with("only looked slow because the host was busy")
  expect report.has("  wall       10ms = 5ms elapsed + 5ms waiting for memory")
}

test "slow code on a busy host is stopped, and every part of its wall time is shown" {
  report = last_report(
    "machine cores=1 memory=512MiB; program p; compute 5ms; end;"
      + "submit a p; submit b p; submit ana p at=2ms elapsed=1ms"
  )

  expect report[0] == "ana: stopped by the elapsed limit of 1ms: the total reached 1.001ms"
  expect report.has(
    "  wall       9.011ms = 1.001ms elapsed + 3ms waiting for memory + 5ms waiting for a core"
      + " + 10us cleanup"
  )
}

fn time(microseconds: Int) -> Text { Unit.microseconds.format(microseconds) }
fn size(bytes: Int) -> Text { Unit.bytes.format(bytes) }

fn model_verdict(entry: Entry, run: Run, refused_line: Int) -> Text {
  (resource, total) = run.crossed else {
    is_late = run.elapsed + run.memory_wait + run.core_wait > entry.elapsed
    excuse = if is_late { ", and only looked slow because the host was busy" } else { "" }
    return "finished within its limits{excuse}"
  }

  (limit, reached) = match resource {
    "cpu" => (time(entry.cpu), time(total))
    "elapsed" => (time(entry.elapsed), time(total))
    "total-cpu" => (time(run.suite.total_cpu else panic("it was crossed")), time(total))
    "total-elapsed" => (time(run.suite.total_elapsed else panic("it was crossed")), time(total))
    "memory" => (size(entry.memory), size(total))
    "output" => (size(entry.output), size(total))
    else => ("{entry.processes}", "{total}")
  }

  "stopped by the {resource} limit of {limit}: " + match run.refused {
    some((pid, _)) => "process {pid} on line {refused_line} would have made the total {reached}"
    none => "the total reached {reached}"
  }
}

// Words a report from the model's measurements alone.
fn model_report(name: Str, run: Run, refused_line: Int) -> Text {
  entry = run.entry
  exited = run.started() - run.alive()
  wall = run.elapsed + run.memory_wait + run.core_wait + run.cleanup
  var text = """
    {name}: {model_verdict(entry, run, refused_line)}
      cpu        {time(run.cpu())} of {time(entry.cpu)}
      elapsed    {time(run.elapsed)} of {time(entry.elapsed)}
      memory     {size(run.peak_memory)} of {size(entry.memory)} at the peak
      processes  {run.peak_processes} of {entry.processes} at the peak
      output     {size(run.output())} of {size(entry.output)}
      family     {run.started()} started, {exited} exited after using {time(run.exited_cpu())} of cpu
      wall       {time(wall)} = {time(run.elapsed)} elapsed
    """

  if run.memory_wait > 0 { text.add(" + {time(run.memory_wait)} waiting for memory") }
  if run.core_wait > 0 { text.add(" + {time(run.core_wait)} waiting for a core") }
  if run.crossed is not none {
    processes = run.alive().with_noun("process", "processes")
    pages = (run.memory() / 4096).with_noun("page", "pages")
    text.add(" + {time(run.cleanup)} cleanup\n")
    text.add("  frozen     {processes}, {pages}, {run.timers().with_noun("timer", "timers")}")
  }

  text + "\n  left       0 processes, 0 pages, 0 timers\n"
}

test "every word of a report matches the model's" {
  for seed in 0..1000 {
    world = random_world(seed)
    text = script_text(world)
    ran = run_lines(text)
    for id, run in model.simulate(world) {
      // The model has no line numbers, so look in the script for the step that it refused.
      line = ran.cards[id].outcomes[0].history.refused_call?.line else 0
      if run.refused is some((_, step)) { expect text.lines()[line - 1] == step_text(step) }
      expect ran.report_of(id) == model_report("s{id}", run, line)
    }
  }
}

fn model_summary(name: Str, suite: model.Suite, runs: [Run]) -> Text {
  finished = runs.count(run => run.crossed is none and not run.is_skipped())
  stopped = runs.count(run => run.crossed is not none)
  skipped = runs.count(run => run.is_skipped())
  var text = "{name}: {finished} finished, {stopped} stopped, {skipped} skipped"
  if runs.find_where(run => run.crossed is not none) is some(first) {
    (limit, _) = runs[first].crossed else panic("it was stopped")
    text.add("; first stopped in t{first} by the {limit} limit")
  }

  elapsed = runs.sum(run => run.elapsed)
  text.add("\n  cpu        {time(runs.sum(run => run.cpu()))}")
  if suite.total_cpu is some(total) { text.add(" of {time(total)}") }
  text.add("\n  elapsed    {time(elapsed)}")
  if suite.total_elapsed is some(total) { text.add(" of {time(total)}") }

  memory_wait = runs.sum(run => run.memory_wait)
  core_wait = runs.sum(run => run.core_wait)
  cleanup = runs.sum(run => run.cleanup)
  wall = elapsed + memory_wait + core_wait + cleanup
  text.add("\n  wall       {time(wall)} = {time(elapsed)} elapsed")
  if memory_wait > 0 { text.add(" + {time(memory_wait)} waiting for memory") }
  if core_wait > 0 { text.add(" + {time(core_wait)} waiting for a core") }
  if cleanup > 0 { text.add(" + {time(cleanup)} cleanup") }
  text + "\n"
}

test "every word of a suite's report matches the model's" {
  for seed in 0..1000 {
    world = random_suite_world(seed)
    text = script_text(world)
    ran = run_lines(text)
    all_runs = model.simulate(world)
    for id, card in ran.cards {
      suite = world.entries[id].suite else continue
      runs = all_runs.filter(run => run.submission == id)
      var expected = model_summary("s{id}", world.suites[suite], runs)
      for test, run in runs {
        name = "s{id}/t{test}"
        line = card.outcomes.get(test)?.history.refused_call?.line else 0
        if run.refused is some((_, step)) { expect text.lines()[line - 1] == step_text(step) }
        block = if run.is_skipped() { "{name}: skipped\n" } else { model_report(name, run, line) }
        expected.add("\n{block}")
      }

      expect ran.report_of(id) == expected
    }
  }
}
