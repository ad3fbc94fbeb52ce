// Random scripts.
import random { Rng }
import ./model { Entry, Step, World }

const program_count = 3

// Its numbers are small, so that ties and exact fits are common, and the model can keep up.
pub fn random_world(seed: Int) -> World {
  var rng = random.new(seed)
  cores = 1 + rng.below(4)
  programs = List.filled_by(program_count, _ => random_steps(edit rng, rng.below(7), 0))
  entries = List.filled_by(1 + rng.below(5), _ => Entry {
    program: rng.below(program_count),
    arrival: rng.below(12),
    cores: 1 + rng.below(cores),
    cpu: rng.below(70),
    elapsed: rng.below(90),
    memory: 4096 * rng.below(13),
    processes: 1 + rng.below(9),
    output: rng.below(25),
  })

  World { cores, memory: 4096 * (12 + rng.below(25)), slice: 1 + rng.below(6), programs, entries }
}

// Up to 200 submissions on up to 16 cores, with limits of up to 5s.
pub fn random_crowd(seed: Int) -> World {
  var rng = random.new(seed)
  cores = 1 + rng.below(16)
  programs = List.filled_by(program_count, _ => {
    stretched(edit rng, random_steps(edit rng, rng.below(7), 0))
  })

  entries = List.filled_by(20 + rng.below(181), _ => Entry {
    program: rng.below(program_count),
    arrival: rng.below(2_000_000),
    cores: 1 + rng.below(cores),
    cpu: rng.below(3_000_000),
    elapsed: rng.below(5_000_000),
    memory: 4096 * rng.below(100),
    processes: 1 + rng.below(40),
    output: rng.below(200),
  })

  slice = 5000 + rng.below(50_000)
  World { cores, memory: 4096 * (100 + rng.below(2000)), slice, programs, entries }
}

// Makes times up to 100,000 times as long. An endless loop, or chain of spawns, computes as it
// goes, or it would make millions of calls before it reached a limit.
fn stretched(edit rng: Rng, steps: [Step]) -> List<Step> {
  steps.map(step => match step {
    :compute(time) => :compute(time * (1 + rng.below(100_000)))
    :sleep(time) => :sleep(time * (1 + rng.below(100_000)))
    :repeat(times, body) => :repeat(times, stretched(edit rng, body))
    :forever(body) => :forever(stretched(edit rng, body) + [Step.compute(20_000)])
    :spawn(_) => :repeat(1, [:compute(5000), step])
    else => step
  })
}

fn random_steps(edit rng: Rng, count: Int, depth: Int) -> List<Step> {
  List.filled_by(count, _ => random_step(edit rng, depth))
}

fn random_step(edit rng: Rng, depth: Int) -> Step {
  match rng.below(if depth < 2 { 17 } else { 14 }) {
    0..=2 => :compute(1 + rng.below(9))
    3 | 4 => :sleep(1 + rng.below(9))
    5 | 6 => :allocate(1 + rng.below(10_000))
    7 => :free
    8 => :print(1 + rng.below(6))
    9..=11 => :spawn(rng.below(program_count))
    12 | 13 => :wait
    14 | 15 => :repeat(1 + rng.below(3), random_steps(edit rng, 1 + rng.below(3), depth + 1))
    else => :forever(random_steps(edit rng, 1 + rng.below(3), depth + 1))
  }
}

pub fn script_text(world: World) -> Text {
  var text = "machine cores={world.cores} memory={world.memory}B slice={world.slice}us\n"
  for id, steps in world.programs { text.add("program p{id}\n{block_text(steps)}\n") }
  for id, entry in world.entries {
    text.add("submit s{id} p{entry.program} at={entry.arrival}us cores={entry.cores} ")
    text.add("cpu={entry.cpu}us elapsed={entry.elapsed}us memory={entry.memory}B ")
    text.add("processes={entry.processes} output={entry.output}B\n")
  }

  text
}

fn block_text(steps: [Step]) -> Text { steps.map(step => "{step_text(step)}\n").join("") + "end" }

pub fn step_text(step: Step) -> Text {
  match step {
    :compute(time) => "compute {time}us"
    :sleep(time) => "sleep {time}us"
    :allocate(bytes) => "allocate {bytes}B"
    :free => "free"
    :print(bytes) => "print {bytes}B"
    :spawn(program) => "spawn p{program}"
    :wait => "wait"
    :repeat(times, body) => "repeat {times}\n{block_text(body)}"
    :forever(body) => "forever\n{block_text(body)}"
  }
}
