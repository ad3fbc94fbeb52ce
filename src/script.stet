// Reads a script, which describes a machine, some programs, and the submissions that run them.
import ./allowance { Allowance, Override }
import ./assembler { Assembler }
import ./code { Code, ProgramId }
import ./line { Line, Mistake }
import ./units { Amount, Positive }

pub data Machine {
  cores: Positive = 4,
  memory: Positive = 4 << 30,
  slice: Positive = 10_000,  // The length of a turn on a core, in microseconds.
}

pub data Submission { name: Text, program: ProgramId, arrival: Amount = 0, allowance: Allowance }

// Only `parse` makes one, so each of its submissions fits on its machine.
pub type Script {
  pub readonly machine: Machine,
  pub readonly code: Code,
  pub readonly submissions: List<Submission>,
}

pub data NoSuchSubmission { name: Text }

pub fn Script.keep_only(edit self, name: Str) {
  claim identical(@code, old @code) and @machine == old @machine
  claim if succeeds {
    @submissions is [kept] and kept.name == name and (old @submissions).has(kept)
  }

  claim fails == not (old @submissions).any(each => each.name == name)

  submission = @submissions.first_where(each => each.name == name)
    else fail NoSuchSubmission { name }
  @submissions = [submission]
}

type Parser {
  assembler: Assembler,
  machine: Machine? = none,
  defaults: Allowance = Allowance {},
  submissions: List<Submission> = [],
  names: Set<Text> = Set(),
}

pub fn parse(text: Str) -> Script {
  var parser = Parser { assembler: Assembler() }
  for index, line in text.trim_prefix("\u{feff}").lines() { parser.add_line(Line(index + 1, line)) }

  Parser { assembler, machine, submissions, .. } = take parser
  Script { machine: machine else Machine {}, code: assembler.finish(), submissions }
}

fn Parser.add_line(edit self, line: Line) {
  if line.words.is_empty() { return }
  if @assembler.is_in_program() { return @assembler.add_line(line) }

  match line.words {
    ["machine", ..] => @set_machine(line)
    ["limits", ..] => for (key, value) in line.settings(1) {
      @defaults.apply(Override.parse(line, key, value))
    }
    ["program", name] => @assembler.begin_program(line, name)
    ["submit", name, program, ..] => @submit(line, name, program)
    else => fail line.mistake("expected machine, limits, program NAME or submit NAME PROGRAM")
  }
}

fn Parser.set_machine(edit self, line: Line) {
  if @machine is not none or not @submissions.is_empty() {
    fail line.mistake("the machine can only be described once, before any submission")
  }

  var machine = Machine {}
  for (key, value) in line.settings(1) {
    match key {
      "cores" => machine.cores = line.positive(value, :count)
      "memory" => machine.memory = line.positive(value, :bytes)
      "slice" => machine.slice = line.positive(value, :microseconds)
      else => fail line.mistake("expected cores, memory or slice, but found '{key}'")
    }
  }

  @machine = machine
}

fn Parser.submit(edit self, line: Line, name: Str, program: Str) {
  if @names.has(name) {
    fail line.mistake("there's already a submission named '{name}'")
  }

  @names.add(name)

  var submission = Submission {
    name: line.name(name),
    program: @assembler.mention(line, program),
    allowance: @defaults,
  }

  for (key, value) in line.settings(3) {
    if key == "at" {
      submission.arrival = line.amount(value, :microseconds)
    } else {
      submission.allowance.apply(Override.parse(line, key, value))
    }
  }

  check_fit(line, submission.allowance, @machine else Machine {})
  @submissions.push(submission)
}

// A submission that didn't fit on an idle machine would wait forever.
fn check_fit(line: Line, allowance: Allowance, machine: Machine) {
  if allowance.cores > machine.cores {
    fail line.mistake("this submission is allowed more cores than the machine has")
  }

  if allowance.limits.memory > machine.memory {
    fail line.mistake("this submission is allowed more memory than the machine has")
  }
}
