// Explains a verdict to the candidate, with the measurements behind it.
import ./family { Census }
import ./job { Delays, Outcome }
import ./meter { Breach, Resource }
import ./scorecard { Scorecard }
import ./script { Script, SubmissionId, TestId }
import ./suite { Suite }
import ./units { Amount, LongTime, format_time }

// Prints a submission's report: a summary if it has a suite, and then a block for each test.
pub fn write<E>(script: Script, id: SubmissionId, card: Scorecard, print: fn([u8]) fails E) {
  submission = script.submissions[id]
  suite = script.suite_of(id)
  if submission.suite is none { return print(explain(submission.name, card.outcomes[0])) }

  print(summarize(submission.name, suite, card))
  for test in 0..suite.tests.size {
    name = script.name_of(TestId { submission: id, test })
    print("\n")
    match card.outcomes.get(test) {
      some(outcome) => print(explain(name, outcome))
      none => print("{name}: skipped\n")
    }
  }
}

data Tally { finished: Size, stopped: Size, skipped: Size }

fn tally(suite: Suite, card: Scorecard) -> Tally {
  claim result.finished == card.outcomes.count(outcome => outcome.meter.breach is none)
  claim result.stopped == card.outcomes.count(outcome => outcome.meter.breach is not none)
  claim result.finished + result.stopped + result.skipped == suite.tests.size

  taken = card.outcomes.size
  finished = card.outcomes.count(outcome => outcome.meter.breach is none)
  Tally { finished, stopped: taken - finished, skipped: suite.tests.size - taken }
}

fn summarize(name: Str, suite: Suite, card: Scorecard) -> Text {
  Tally { finished, stopped, skipped } = tally(suite, card)
  "{name}: {finished} finished, {stopped} stopped, {skipped} skipped{first_stop(suite, card)}\n"
    + row("cpu", summed_time(card.cpu, suite.total_cpu))
    + row("elapsed", summed_time(card.elapsed, suite.total_elapsed))
    + row("wall", wall_time(card.wall, card.elapsed, card.delays))
}

fn first_stop(suite: Suite, card: Scorecard) -> Text {
  for test, outcome in card.outcomes {
    breach = outcome.meter.breach else continue
    return "; first stopped in {suite.tests[test].name} by the {breach.limit_name()} limit"
  }

  ""
}

fn summed_time(sum: LongTime, total: Amount?) -> Text {
  if total is some(limit) { "{format_time(sum)} of {format_time(limit)}" } else { format_time(sum) }
}

fn explain(name: Str, outcome: Outcome) -> Text {
  var text = "{name}: {verdict(outcome)}\n"
  for resource in Resource.all { text.add(row(resource.name, usage(outcome, resource))) }

  history = outcome.history
  exits = "{history.exited} exited after using {format_time(history.exited_cpu)} of cpu"
  text.add(row("family", "{history.started} started, {exits}"))
  text.add(row("wall", wall_time(outcome.wall, outcome.meter.used.elapsed, outcome.delays)))
  if outcome.frozen is some(census) { text.add(row("frozen", describe_census(census))) }
  text.add(row("left", describe_census(outcome.left)))
  text
}

fn row(label: Str, value: Str) -> Text { "  {label.pad_end(11)}{value}\n" }

type Verdict = stopped(Breach) | finished | finished_on_busy_host

fn judge(outcome: Outcome) -> Verdict {
  spec meter = outcome.meter
  spec waited = outcome.delays.memory_wait + outcome.delays.core_wait
  claim match result {
    // Nobody is told that they were stopped by a limit that they kept.
    :stopped(breach) =>
      meter.breach == breach and meter.limit_of(breach) is some(limit) and breach.reached > limit
    :finished => meter.breach is none and meter.used.elapsed + waited <= meter.limits.elapsed

    // The host is blamed only if the waiting is what took a submission over its elapsed limit.
    :finished_on_busy_host => meter.breach is none
      and meter.used.elapsed <= meter.limits.elapsed < meter.used.elapsed + waited
  }

  if outcome.meter.breach is some(breach) { return :stopped(breach) }
  if outcome.wall > outcome.meter.limits.elapsed { :finished_on_busy_host } else { :finished }
}

fn verdict(outcome: Outcome) -> Text {
  match judge(outcome) {
    :stopped(breach) => describe_breach(outcome, breach)
    :finished => "finished within its limits"
    :finished_on_busy_host =>
      "finished within its limits, and only looked slow because the host was busy"
  }
}

fn describe_breach(outcome: Outcome, breach: Breach) -> Text {
  resource = breach.resource
  limit = outcome.meter.limit_of(breach) else panic("only a limit that's set can be crossed")
  reached = resource.unit.format(breach.reached)
  cause = match outcome.history.refused_call {
    some(call) => "process {call.pid} on line {call.line} would have made the total {reached}"
    none => "the total reached {reached}"
  }

  "stopped by the {breach.limit_name()} limit of {resource.unit.format(limit)}: {cause}"
}

fn usage(outcome: Outcome, resource: Resource) -> Text {
  used = resource.unit.format(outcome.meter.used.at(resource))
  limit = resource.unit.format(outcome.meter.limits.at(resource))
  "{used} of {limit}{if resource is :memory | :processes { " at the peak" } else { "" }}"
}

fn wall_time(wall: LongTime, elapsed: LongTime, delays: Delays) -> Text {
  proved require wall == elapsed + delays.memory_wait + delays.core_wait + delays.cleanup

  terms = wall_parts(elapsed, delays).map(part => "{format_time(part.time)} {part.reason}")
  "{format_time(wall)} = {terms.join(" + ")}"
}

data WallPart { time: LongTime, reason: Text }

fn wall_parts(elapsed: LongTime, delays: Delays) -> List<WallPart> {
  claim result.sum(each => each.time)
    == elapsed + delays.memory_wait + delays.core_wait + delays.cleanup

  parts: List<WallPart> = [WallPart { time: elapsed, reason: "elapsed" }]
  waits = [
    WallPart { time: delays.memory_wait, reason: "waiting for memory" },
    WallPart { time: delays.core_wait, reason: "waiting for a core" },
    WallPart { time: delays.cleanup, reason: "cleanup" },
  ]

  parts + waits.filter(wait => wait.time > 0)
}

fn describe_census(census: Census) -> Text {
  processes = census.processes.with_noun("process", "processes")
  pages = census.pages.with_noun("page", "pages")
  "{processes}, {pages}, {census.timers.with_noun("timer", "timers")}"
}
