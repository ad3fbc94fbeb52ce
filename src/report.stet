// Explains a verdict to the candidate, with the measurements behind it.
import ./family { Census }
import ./job { Outcome }
import ./meter { Breach, Resource }
import ./units { format_time }

pub fn explain(name: Str, outcome: Outcome) -> Text {
  var text = "{name}: {verdict(outcome)}\n"
  for resource in Resource.all { text.add(row(resource.name, usage(outcome, resource))) }

  history = outcome.history
  exits = "{history.exited} exited after using {format_time(history.exited_cpu)} of cpu"
  text.add(row("family", "{history.started} started, {exits}"))
  text.add(row("wall", wall_time(outcome)))
  if outcome.frozen is some(census) { text.add(row("frozen", describe_census(census))) }
  text.add(row("left", describe_census(outcome.left)))
  text
}

fn row(label: Str, value: Str) -> Text { "  {label.pad_end(11)}{value}\n" }

fn verdict(outcome: Outcome) -> Text {
  if outcome.meter.breach is some(breach) { return describe_breach(outcome, breach) }

  if outcome.wall > outcome.meter.limits.elapsed {
    "finished within its limits, and only looked slow because the host was busy"
  } else {
    "finished within its limits"
  }
}

fn describe_breach(outcome: Outcome, breach: Breach) -> Text {
  resource = breach.resource
  limit = resource.unit.format(outcome.meter.limits.at(resource))
  reached = resource.unit.format(breach.reached)
  cause = match outcome.history.refused_call {
    some(call) => "process {call.pid} on line {call.line} would have made the total {reached}"
    none => "the total reached {reached}"
  }

  "stopped by the {resource.name} limit of {limit}: {cause}"
}

fn usage(outcome: Outcome, resource: Resource) -> Text {
  used = resource.unit.format(outcome.meter.used.at(resource))
  limit = resource.unit.format(outcome.meter.limits.at(resource))
  "{used} of {limit}{if resource is :memory | :processes { " at the peak" } else { "" }}"
}

fn wall_time(outcome: Outcome) -> Text {
  var text = "{format_time(outcome.wall)} = {format_time(outcome.meter.used.elapsed)} elapsed"
  delays = [
    (outcome.delays.memory_wait, "waiting for memory"),
    (outcome.delays.core_wait, "waiting for a core"),
    (outcome.delays.cleanup, "cleanup"),
  ]

  for (time, reason) in delays {
    if time > 0 { text.add(" + {format_time(time)} {reason}") }
  }

  text
}

fn describe_census(census: Census) -> Text {
  processes = census.processes.with_noun("process", "processes")
  pages = census.pages.with_noun("page", "pages")
  "{processes}, {pages}, {census.timers.with_noun("timer", "timers")}"
}
