// Random scripts.
import random { Rng }
import ./model { Entry, Step, Suite, Test, World }

const program_count = 3

// Its numbers are small, so that ties and exact fits are common, and the model can keep up.
pub fn random_world(seed: Int) -> World {
  var rng = random.new(seed)
  cores = 1 + rng.below(4)
  programs = List.filled_by(program_count, _ => random_steps(edit rng, rng.below(7), 0))
  entries = List.filled_by(1 + rng.below(5), _ => Entry {
    program: rng.below(program_count),
    arrival: rng.below(12),
    cores: 1 + rng.below(cores),
    cpu: rng.below(70),
    elapsed: rng.below(90),
    memory: 4096 * rng.below(13),
    processes: 1 + rng.below(9),
    output: rng.below(25),
  })

  World { cores, memory: 4096 * (12 + rng.below(25)), slice: 1 + rng.below(6), programs, entries }
}

// Up to 200 submissions on up to 16 cores, with limits of up to 5s.
pub fn random_crowd(seed: Int) -> World {
  var rng = random.new(seed)
  cores = 1 + rng.below(16)
  programs = List.filled_by(program_count, _ => {
    stretched(edit rng, random_steps(edit rng, rng.below(7), 0))
  })

  entries = List.filled_by(20 + rng.below(181), _ => Entry {
    program: rng.below(program_count),
    arrival: rng.below(2_000_000),
    cores: 1 + rng.below(cores),
    cpu: rng.below(3_000_000),
    elapsed: rng.below(5_000_000),
    memory: 4096 * rng.below(100),
    processes: 1 + rng.below(40),
    output: rng.below(200),
  })

  slice = 5000 + rng.below(50_000)
  World { cores, memory: 4096 * (100 + rng.below(2000)), slice, programs, entries }
}

// A small world in which most submissions take a suite.
pub fn random_suite_world(seed: Int) -> World { with_suites(random_world(seed), seed, 1) }

// Adds suites whose times are `scale` times a small world's, and turns each `repeat 2` into
// `repeat n`.
pub fn with_suites(take world: World, seed: Int, scale: Int) -> World {
  var rng = random.new(-1 - seed)
  world.programs = world.programs.map(steps => with_repeat_n(steps))
  world.suites = List.filled_by(2, _ => Suite {
    total_cpu: sometimes(edit rng, 0, 90 * scale),
    total_elapsed: sometimes(edit rng, 0, 120 * scale),
    tests: List.filled_by(1 + rng.below(4), _ => Test {
      n: sometimes(edit rng, 1, 4),
      cores: sometimes(edit rng, 1, world.cores),
      cpu: sometimes(edit rng, 0, 40 * scale),
      elapsed: sometimes(edit rng, 0, 50 * scale),
      memory: sometimes(edit rng, 0, 12).map(pages => 4096 * pages),
      processes: sometimes(edit rng, 1, 9),
      output: sometimes(edit rng, 0, 24),
    }),
  })

  for edit entry in world.entries {
    if rng.below(4) > 0 { entry.suite = rng.below(2) }
  }

  world
}

// A small world with timed loops. Those of odd seeds have suites too.
pub fn random_timed_world(seed: Int) -> World {
  with_timed_loops(
    if seed % 2 == 0 { random_world(seed) } else { random_suite_world(seed) },
    seed,
    1,
  )
}

// Adds timed loops, inside and around the others, whose lengths are `scale` times a small world's.
pub fn with_timed_loops(take world: World, seed: Int, scale: Int) -> World {
  var rng = random.new(seed + (1 << 32))
  world.programs = world.programs.map(steps => timed(edit rng, steps, scale))
  world
}

fn timed(edit rng: Rng, untimed: [Step], scale: Int) -> List<Step> {
  var steps: List<Step> = untimed.map(step => match step {
    :repeat(times, body) => :repeat(times, timed(edit rng, body, scale))
    :repeat_n(body) => :repeat_n(timed(edit rng, body, scale))
    :forever(body) => :forever(timed(edit rng, body, scale))
    else => step
  })

  while not steps.is_empty() and rng.below(3) > 0 {
    from = rng.below(steps.size)
    to = from + 1 + rng.below(steps.size - from)
    length = 1 + rng.below(16 * scale)
    steps = steps[..from] + [Step.repeat_for(length, steps[from..to])] + steps[to..]
  }

  steps
}

// One nest of up to 40 loops, most of them timed, which is run with an n of 1 and of 2. The outer
// ones tend to be longer, so that a pass can end any number of them.
pub fn random_nest(seed: Int) -> World {
  var rng = random.new(seed)
  var body: List<Step> = [:print(1), :sleep(1 + rng.below(20))]
  for depth in 1..=1 + rng.below(40) {
    body = match rng.below(30) {
      0 => [Step.print(depth)] + body
      1 => body + [Step.print(depth)]
      2 => [:repeat(1 + rng.below(2), body)]
      3..=5 => [:repeat_n(body)]
      else => [:repeat_for(1 + rng.below(2 * depth), body)]
    }
  }

  entry = Entry {
    program: 0,
    arrival: 0,
    cores: 1,
    cpu: 500,
    elapsed: 500,
    memory: 0,
    processes: 1,
    output: 20_000,
    suite: 0,
  }

  suite = Suite { tests: [Test { n: 1 }, Test { n: 2 }] }
  World { cores: 1, memory: 1, slice: 5, programs: [body], entries: [entry], suites: [suite] }
}

fn sometimes(edit rng: Rng, low: Int, high: Int) -> Int? {
  if rng.below(2) == 0 { none } else { low + rng.below(high - low + 1) }
}

fn with_repeat_n(steps: [Step]) -> List<Step> {
  steps.map(step => match step {
    :repeat(2, body) => :repeat_n(with_repeat_n(body))
    :repeat(times, body) => :repeat(times, with_repeat_n(body))
    :forever(body) => :forever(with_repeat_n(body))
    else => step
  })
}

// Makes times up to 100,000 times as long. An endless loop, or chain of spawns, computes as it
// goes, or it would make millions of calls before it reached a limit.
fn stretched(edit rng: Rng, steps: [Step]) -> List<Step> {
  steps.map(step => match step {
    :compute(time) => :compute(time * (1 + rng.below(100_000)))
    :sleep(time) => :sleep(time * (1 + rng.below(100_000)))
    :repeat(times, body) => :repeat(times, stretched(edit rng, body))
    :forever(body) => :forever(stretched(edit rng, body) + [Step.compute(20_000)])
    :spawn(_) => :repeat(1, [:compute(5000), step])
    else => step
  })
}

fn random_steps(edit rng: Rng, count: Int, depth: Int) -> List<Step> {
  List.filled_by(count, _ => random_step(edit rng, depth))
}

fn random_step(edit rng: Rng, depth: Int) -> Step {
  match rng.below(if depth < 2 { 17 } else { 14 }) {
    0..=2 => :compute(1 + rng.below(9))
    3 | 4 => :sleep(1 + rng.below(9))
    5 | 6 => :allocate(1 + rng.below(10_000))
    7 => :free
    8 => :print(1 + rng.below(6))
    9..=11 => :spawn(rng.below(program_count))
    12 | 13 => :wait
    14 | 15 => :repeat(1 + rng.below(3), random_steps(edit rng, 1 + rng.below(3), depth + 1))
    else => :forever(random_steps(edit rng, 1 + rng.below(3), depth + 1))
  }
}

pub fn script_text(world: World) -> Text {
  var text = "machine cores={world.cores} memory={world.memory}B slice={world.slice}us\n"
  for id, steps in world.programs { text.add("program p{id}\n{block_text(steps)}\n") }
  for id, entry in world.entries {
    text.add("submit s{id} p{entry.program} at={entry.arrival}us cores={entry.cores} ")
    text.add("cpu={entry.cpu}us elapsed={entry.elapsed}us memory={entry.memory}B ")
    if entry.suite is some(suite) { text.add("suite=u{suite} ") }
    text.add("processes={entry.processes} output={entry.output}B\n")
  }

  for id, suite in world.suites { text.add("suite u{id}{suite_text(suite)}") }

  text
}

fn suite_text(suite: Suite) -> Text {
  var text = setting("total-cpu", suite.total_cpu, "us")
  text.add(setting("total-elapsed", suite.total_elapsed, "us"))
  for id, test in suite.tests {
    text.add("\ntest t{id}" + setting("n", test.n) + setting("cores", test.cores))
    text.add(setting("cpu", test.cpu, "us") + setting("elapsed", test.elapsed, "us"))
    text.add(setting("memory", test.memory, "B") + setting("output", test.output, "B"))
    text.add(setting("processes", test.processes))
  }

  text + "\nend\n"
}

fn setting(key: Str, value: Int?, unit: Str = "") -> Text {
  value.map(amount => " {key}={amount}{unit}") else ""
}

fn block_text(steps: [Step]) -> Text { steps.map(step => "{step_text(step)}\n").join("") + "end" }

pub fn step_text(step: Step) -> Text {
  match step {
    :compute(time) => "compute {time}us"
    :sleep(time) => "sleep {time}us"
    :allocate(bytes) => "allocate {bytes}B"
    :free => "free"
    :print(bytes) => "print {bytes}B"
    :spawn(program) => "spawn p{program}"
    :wait => "wait"
    :repeat(times, body) => "repeat {times}\n{block_text(body)}"
    :repeat_n(body) => "repeat n\n{block_text(body)}"
    :repeat_for(length, body) => "repeat for {length}us\n{block_text(body)}"
    :repeat_until(_, _) => panic("only a running model makes this step")
    :forever(body) => "forever\n{block_text(body)}"
  }
}
