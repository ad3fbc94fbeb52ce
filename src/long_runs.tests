// Runs that last over 2^64 microseconds, which call the host and the reports without the command.
import random
import ./harness { run_lines }
import ./units { format_time, max_amount }

// 30,000 lengths of 18 to 35 years, which add up to more than 64 bits of microseconds.
fn ages(seed: Int) -> List<Int> {
  var rng = random.new(seed)
  lengths = List.filled_by(30_000, _ => max_amount - 1 - rng.below(max_amount / 2))
  expect lengths.sum(length => i128(length)) > 1 << 64
  lengths
}

// Returns each `wall` line of the reports, and each `gone` line of the trace.
fn walls_and_ends(lines: Str) -> (List<Text>, List<Text>) {
  ran = run_lines(lines, keeps_events: true)
  printed = List.filled_by(ran.cards.size, id => ran.report_of(id)).join("")
  (
    printed.lines().filter_map(line => line.strip_prefix("  wall       ").map(wall => copy wall)),
    ran.events.filter(seen => seen.event is :gone).map(seen => ran.trace_line(seen)),
  )
}

fn gone_line(time: i128, name: Str) -> Text {
  digits = "{time}".pad_start(7, '0')
  "{digits[..digits.size - 6]}.{digits[digits.size - 6..]} {name}: gone"
}

test "every figure is exact, however long a queue for memory or for a core lasts" {
  set_time_limit(120s)
  (machine, reason, cleanup_in_queue) =
    each(("memory=4KiB", "waiting for memory", 10), ("cores=1", "waiting for a core", 0))

  var script = "machine {machine} slice={max_amount}us; limits memory=4KiB cpu={max_amount}us;"
    + "program p; compute {max_amount}us; end"
  var walls = List<Text>(), ends = List<Text>(), wait: i128 = 0
  for id, length in ages(1) {
    script.add("; submit s{id} p elapsed={length - 1}us")
    wall = wait + length + 10
    waited = if wait > 0 { " + {format_time(wait)} {reason}" } else { "" }
    walls.push("{format_time(wall)} = {format_time(length)} elapsed{waited} + 10us cleanup")
    ends.push(gone_line(wall, "s{id}"))
    wait += length + cleanup_in_queue
  }

  expect walls_and_ends(script) == (walls, ends)
}

test "a summary's sums and waits are exact, however long its suite lasts" {
  set_time_limit(120s)
  (machine, reason, cleanup_in_queue) =
    each(("memory=4KiB", "waiting for memory", 10), ("cores=1", "waiting for a core", 0))

  // Two submissions take the same suite, so they take turns, a test at a time.
  var script = "machine {machine} slice={max_amount}us; limits memory=4KiB cpu={max_amount}us;"
    + "program p; compute {max_amount}us; end; submit a p suite=s; submit b p suite=s; suite s"
  var ends = List<Text>(), now: i128 = 0, elapsed: i128 = 0
  lengths = ages(2)
  for test, length in lengths {
    script.add("; test t{test} elapsed={length - 1}us")
    elapsed += length
    for name in ["a", "b"] {
      ends.push(gone_line(now + length + 10, "{name}/t{test}"))
      now += length + cleanup_in_queue
    }
  }

  (wall, cleanup) = (now - cleanup_in_queue + 10, 10 * lengths.size)
  (walls, traced_ends) = walls_and_ends("{script}; end")
  expect traced_ends == ends
  expect walls[1 + lengths.size]
    == "{format_time(wall)} = {format_time(elapsed)} elapsed"
      + " + {format_time(wall - elapsed - cleanup)} {reason} + {format_time(cleanup)} cleanup"
}
