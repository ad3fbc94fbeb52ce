// These tests read the trace's words, as a candidate would.
import ./harness { run_lines }
import ./job { Outcome }
import ./model { World }
import ./worlds { random_crowd, random_suite_world, random_timed_world, script_text }

// A line of the trace, and its position there.
data Said { position: Int, time: Int, words: Text }

// Returns each family's lines and outcome, in the script's order.
fn trace_families(world: World) -> List<(List<Said>, Outcome)> {
  ran = run_lines(script_text(world), keeps_events: true)
  var by_name = Map<Text, List<Said>>()
  for position, observed in ran.events {
    text = ran.trace_line(observed)
    (head, some(words)) = text.cut_text(": ") else panic("a line names its family")
    (seconds, some(name)) = head.cut(' ') else panic("a line begins with its time")
    time = seconds.replace(".", "").to_int() else panic("the time is a number")
    by_name.get_or_insert(name, []).push(Said { position, time, words })
  }

  var families = List<(List<Said>, Outcome)>()
  for submission, card in ran.cards {
    for test, outcome in card.outcomes {
      name = ran.script.name_of(TestId { submission, test })
      families.push((by_name.get(name) else panic("every family is traced"), outcome))
    }
  }

  families
}

// How many cores the family holds after this line, if it says.
fn Said.cores(self) -> Int? {
  match @words.words().list() {
    ["gets", count, _] | ["now", "has", count, _] => count.to_int()
    ["needs" | "frozen" | "gone", ..] => 0
    else => none
  }
}

data Holding { start: Int, end: Int, cores: Int }

fn holdings(lines: [Said]) -> List<Holding> {
  var found = List<Holding>(), start = 0, cores = 0
  for said in lines {
    next = said.cores() else continue
    if cores > 0 { found.push(Holding { start, end: said.time, cores }) }
    (start, cores) = (said.time, next)
  }

  expect cores == 0
  found
}

test "a family's cores, times how long it held them, add up to exactly its charge" {
  set_time_limit(120s)
  worlds = List.filled_by(1000, random_timed_world) + List.filled_by(20, random_crowd)
  for world in worlds {
    for (lines, outcome) in trace_families(world) {
      expect holdings(lines).sum(held => held.cores * (held.end - held.start))
        == outcome.meter.used.cpu
    }
  }
}

test "in every microsecond, the trace gives a family the cores that the model does" {
  for seed in 0..1000 {
    world = random_suite_world(seed)
    runs = model.simulate(world).filter(run => not run.is_skipped())
    for id, (lines, _) in trace_families(world) {
      ticks = holdings(lines).flat_map(
        held => List.filled_by(held.end - held.start, tick => (held.start + tick, held.cores))
      )

      expect ticks == runs[id].holdings
    }
  }
}

test "`now has` only tells of a change that no other line does, straight after the processes' lines" {
  var seen = Set<Text>()
  for seed in 0..1000 {
    for (lines, _) in trace_families(random_timed_world(seed)) {
      var held = 0
      for said in lines {
        if said.words.starts_with("now has") {
          seen.add(said.words)
          expect said.cores() != held
          moment = lines.filter(other => other.time == said.time)
          expect moment.last() == said
          expect moment[..moment.size - 1].all(other => other.words.starts_with("process"))
          expect said.position - moment[0].position == moment.size - 1
        }

        held = said.cores() else held
      }
    }
  }

  expect seen.keys().sorted()
    == ["0 cores", "1 core", "2 cores", "3 cores", "4 cores"].map(cores => "now has {cores}")
}
