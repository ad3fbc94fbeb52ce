// Reads a script, which describes a machine, some programs and suites, and the submissions to run.
import ./allowance { Allowance, Override }
import ./assembler { Assembler }
import ./code { Code, ProgramId }
import ./line { Line, Mistake }
import ./namespace { Namespace }
import ./suite { Suite, SuiteId, SuiteReader, single_run }
import ./units { Amount, Positive }

pub data Machine {
  cores: Positive = 4,
  memory: Positive = 4 << 30,
  slice: Positive = 10_000,  // The length of a turn on a core, in microseconds.
}

// A position in the script's list of submissions.
pub type SubmissionId = Size

pub data Submission {
  name: Text,
  line: Size,
  program: ProgramId,
  suite: SuiteId? = none,
  arrival: Amount = 0,
  allowance: Allowance,
}

// Only `parse` makes one, so each of its submissions, and each test that they take, fits on its
// machine.
pub type Script {
  pub readonly machine: Machine,
  pub readonly code: Code,
  pub readonly suites: List<Suite>,
  pub readonly submissions: List<Submission>,
}
  claim not @submissions.is_empty()

pub fn Script.suite_of(self, submission: SubmissionId) -> read Suite {
  if @submissions[submission].suite is some(id) { @suites[id] } else { single_run }
}

// `test` is a position in the submission's suite.
pub data TestId { submission: SubmissionId, test: Size }

// The name that reports and the trace use.
pub fn Script.name_of(self, id: TestId) -> Text {
  submission = @submissions[id.submission]
  suite = submission.suite else return submission.name
  "{submission.name}/{@suites[suite].tests[id.test].name}"
}

pub data NoSuchSubmission { name: Text }

pub fn Script.keep_only(edit self, name: Str) {
  claim identical(@code, old @code) and @suites == old @suites and @machine == old @machine
  claim if succeeds {
    @submissions is [kept] and kept.name == name and (old @submissions).has(kept)
  }

  claim fails == not (old @submissions).any(each => each.name == name)

  submission = @submissions.first_where(each => each.name == name)
    else fail NoSuchSubmission { name }
  @submissions = [submission]
}

type Parser {
  assembler: Assembler,
  suite_reader: SuiteReader,
  machine: Machine? = none,
  defaults: Allowance = Allowance {},
  submissions: List<Submission> = [],
  names: Set<Text> = Set(),
}

// The script has no other mistake, but there's nothing to run.
pub data NothingSubmitted {}

pub fn parse(text: Str) -> Script {
  var parser = Parser { assembler: Assembler(), suite_reader: SuiteReader() }
  var number = 0

  // `lines` splits at LF and CRLF, so any CR that it leaves is a lone one.
  for piece in text.trim_prefix("\u{feff}").lines() {
    for line in piece.split('\r') {
      number += 1
      parser.add_line(Line(number, line))
    }
  }

  parser.finish()
}

// Only one mistake is reported. A line that's wrong as it's read has already failed. Those that
// take the whole script to find come in the order below, which NOTES.md promises.
fn Parser.finish(take self) -> Script {
  machine = @machine else Machine {}
  Parser { assembler, suite_reader, submissions, .. } = take self

  // First, a program or a loop with no `end`, and then an unknown program.
  code = assembler.finish()

  // Next, a suite with no `end`, and then one that's unknown or doesn't fit.
  suites = suite_reader.finish()
  check_submitted_suites(submissions, suites, machine)

  if submissions.is_empty() { fail NothingSubmitted {} }
  Script { machine, code, suites: suites.resolve_all(), submissions }
}

fn Parser.add_line(edit self, line: Line) {
  if line.words.is_empty() { return }
  if @assembler.is_in_program() { return @assembler.add_line(line) }
  if @suite_reader.is_in_suite() { return @suite_reader.add_line(line) }

  match line.words {
    ["machine", ..] => @set_machine(line)
    ["limits", ..] => for (key, value) in line.settings(1) {
      @defaults.apply(Override.parse(line, key, value))
    }
    ["program", name] => @assembler.begin_program(line, name)
    ["suite", name, ..] => @suite_reader.begin_suite(line, name)
    ["submit", name, program, ..] => @submit(line, name, program)
    else =>
      fail line.mistake("expected machine, limits, program NAME, suite NAME or submit NAME PROGRAM")
  }
}

fn Parser.set_machine(edit self, line: Line) {
  if @machine is not none or not @submissions.is_empty() {
    fail line.mistake("the machine can only be described once, before any submission")
  }

  var machine = Machine {}
  for (key, value) in line.settings(1) {
    match key {
      "cores" => machine.cores = line.positive(value, :count)
      "memory" => machine.memory = line.positive(value, :bytes)
      "slice" => machine.slice = line.positive(value, :microseconds)
      else => fail line.mistake("expected cores, memory or slice, but found '{key}'")
    }
  }

  @machine = machine
}

fn Parser.submit(edit self, line: Line, name: Str, program: Str) {
  if @names.has(name) {
    fail line.mistake("there's already a submission named '{name}'")
  }

  @names.add(name)

  var submission = Submission {
    name: line.name(name),
    line: line.number,
    program: @assembler.mention(line, program),
    allowance: @defaults,
  }

  for (key, value) in line.settings(3) {
    match key {
      "at" => submission.arrival = line.amount(value, :microseconds)
      "suite" => submission.suite = @suite_reader.mention(line, value)
      else => submission.allowance.apply(Override.parse(line, key, value))
    }
  }

  check_fit(submission.line, "this submission", submission.allowance, @machine else Machine {})
  @submissions.push(submission)
}

// Fails at the first submission whose suite is unknown, or has a test that doesn't fit the machine.
fn check_submitted_suites(submissions: [Submission], suites: Namespace<Suite>, machine: Machine) {
  // Each submission's own limits fit, so a test that fits for one of them fits for all.
  var checked = Set<SuiteId>()
  for submission in submissions {
    id = submission.suite else continue
    if checked.has(id) { continue }
    checked.add(id)

    for test in suites.resolve(id).tests {
      check_fit(test.line, "this test", test.allowance(submission.allowance), machine)
    }
  }
}

// A family that didn't fit on an idle machine would wait forever.
fn check_fit(line: Size, subject: Str, allowance: Allowance, machine: Machine) {
  if allowance.cores > machine.cores {
    fail Mistake { line, message: "{subject} is allowed more cores than the machine has" }
  }

  if allowance.limits.memory > machine.memory {
    fail Mistake { line, message: "{subject} is allowed more memory than the machine has" }
  }
}
