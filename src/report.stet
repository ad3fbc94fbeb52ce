// Explains a verdict to the candidate, with the measurements behind it.
import ./family { Census }
import ./job { JobId, Outcome }
import ./meter { Breach, Resource }
import ./scorecard { Scorecard }
import ./script { Script, TestId }
import ./units { format_time }

pub fn explain_submission(script: Script, id: JobId, card: Scorecard) -> Text {
  blocks = List.filled_by(script.suite_of(id).tests.size, test => {
    name = script.name_of(TestId { submission: id, test })
    if card.outcomes.get(test) is some(outcome) {
      explain(name, outcome)
    } else {
      "{name}: skipped\n"
    }
  })

  blocks.join("\n")
}

fn explain(name: Str, outcome: Outcome) -> Text {
  var text = "{name}: {verdict(outcome)}\n"
  for resource in Resource.all { text.add(row(resource.name, usage(outcome, resource))) }

  history = outcome.history
  exits = "{history.exited} exited after using {format_time(history.exited_cpu)} of cpu"
  text.add(row("family", "{history.started} started, {exits}"))
  text.add(row("wall", wall_time(outcome)))
  if outcome.frozen is some(census) { text.add(row("frozen", describe_census(census))) }
  text.add(row("left", describe_census(outcome.left)))
  text
}

fn row(label: Str, value: Str) -> Text { "  {label.pad_end(11)}{value}\n" }

type Verdict = stopped(Breach) | finished | finished_on_busy_host

fn judge(outcome: Outcome) -> Verdict {
  spec meter = outcome.meter
  spec waited = outcome.delays.memory_wait + outcome.delays.core_wait
  claim match result {
    // Nobody is told that they were stopped by a limit that they kept.
    :stopped(breach) =>
      meter.breach == breach and meter.limit_of(breach) is some(limit) and breach.reached > limit
    :finished => meter.breach is none and meter.used.elapsed + waited <= meter.limits.elapsed

    // The host is blamed only if the waiting is what took a submission over its elapsed limit.
    :finished_on_busy_host => meter.breach is none
      and meter.used.elapsed <= meter.limits.elapsed < meter.used.elapsed + waited
  }

  if outcome.meter.breach is some(breach) { return :stopped(breach) }
  if outcome.wall > outcome.meter.limits.elapsed { :finished_on_busy_host } else { :finished }
}

fn verdict(outcome: Outcome) -> Text {
  match judge(outcome) {
    :stopped(breach) => describe_breach(outcome, breach)
    :finished => "finished within its limits"
    :finished_on_busy_host =>
      "finished within its limits, and only looked slow because the host was busy"
  }
}

fn describe_breach(outcome: Outcome, breach: Breach) -> Text {
  resource = breach.resource
  limit = outcome.meter.limit_of(breach) else panic("only a limit that's set can be crossed")
  reached = resource.unit.format(breach.reached)
  cause = match outcome.history.refused_call {
    some(call) => "process {call.pid} on line {call.line} would have made the total {reached}"
    none => "the total reached {reached}"
  }

  "stopped by the {breach.limit_name()} limit of {resource.unit.format(limit)}: {cause}"
}

fn usage(outcome: Outcome, resource: Resource) -> Text {
  used = resource.unit.format(outcome.meter.used.at(resource))
  limit = resource.unit.format(outcome.meter.limits.at(resource))
  "{used} of {limit}{if resource is :memory | :processes { " at the peak" } else { "" }}"
}

fn wall_time(outcome: Outcome) -> Text {
  terms = wall_parts(outcome).map(part => "{format_time(part.time)} {part.reason}")
  "{format_time(outcome.wall)} = {terms.join(" + ")}"
}

data WallPart { time: Size, reason: Text }

fn wall_parts(outcome: Outcome) -> List<WallPart> {
  claim result.sum(each => each.time) == outcome.wall

  parts: List<WallPart> = [WallPart { time: outcome.meter.used.elapsed, reason: "elapsed" }]
  delays = [
    WallPart { time: outcome.delays.memory_wait, reason: "waiting for memory" },
    WallPart { time: outcome.delays.core_wait, reason: "waiting for a core" },
    WallPart { time: outcome.delays.cleanup, reason: "cleanup" },
  ]

  parts + delays.filter(delay => delay.time > 0)
}

fn describe_census(census: Census) -> Text {
  processes = census.processes.with_noun("process", "processes")
  pages = census.pages.with_noun("page", "pages")
  "{processes}, {pages}, {census.timers.with_noun("timer", "timers")}"
}
