// Suites of tests, and how a script's `suite` blocks are read, a line at a time.
import ./allowance { Allowance, Override }
import ./line { Line, Mistake }
import ./namespace { Namespace }
import ./units { Amount, Positive }

// A position in the script's list of suites.
pub type SuiteId = Size

pub data Test { name: Text, line: Size, n: Positive = 1, overrides: List<Override> = [] }

pub data Suite { total_cpu: Amount? = none, total_elapsed: Amount? = none, tests: List<Test> = [] }

// A submission with no suite runs as if it had this one.
pub const single_run = Suite { tests: [Test { name: "", line: 0 }] }

pub fn Test.allowance(self, submitted: Allowance) -> Allowance {
  var allowance = submitted
  for override in @overrides { allowance.apply(override) }
  allowance
}

// A suite whose `end` is still to come.
type OpenSuite { id: SuiteId, line: Size, suite: Suite, test_names: Set<Text> = Set() }

pub type SuiteReader { suites: Namespace<Suite> = Namespace("suite"), open: OpenSuite? = none }

pub fn SuiteReader.new() -> SuiteReader { SuiteReader {} }

pub fn SuiteReader.is_in_suite(self) -> Bool { @open is not none }

pub fn SuiteReader.mention(edit self, line: Line, name: Str) -> SuiteId {
  @suites.mention(line, name)
}

pub fn SuiteReader.begin_suite(edit self, line: Line, name: Str) {
  id = @suites.begin_definition(line, name)
  var suite = Suite {}
  for (key, value) in line.settings(2) {
    match key {
      "total-cpu" => suite.total_cpu = line.amount(value, :microseconds)
      "total-elapsed" => suite.total_elapsed = line.amount(value, :microseconds)
      else => fail line.mistake("expected total-cpu or total-elapsed, but found '{key}'")
    }
  }

  @open = OpenSuite { id, line: line.number, suite }
}

fn SuiteReader.current(self) -> edit OpenSuite { @open else panic("a suite has begun") }

pub fn SuiteReader.add_line(edit self, line: Line) {
  match line.words {
    ["test", name, ..] => @current().add_test(line, name)
    ["end"] => @end_suite(line)
    else => fail line.mistake("expected test NAME or end")
  }
}

fn OpenSuite.add_test(edit self, line: Line, name: Str) {
  if @test_names.has(name) {
    fail line.mistake("there's already a test named '{name}' in this suite")
  }

  @test_names.add(name)
  @suite.tests.push(parse_test(line, name))
}

fn SuiteReader.end_suite(edit self, line: Line) {
  open = @open.take() else panic("a suite has begun")
  if open.suite.tests.is_empty() { fail line.mistake("a suite can't be empty") }
  @suites.define(open.id, open.suite)
}

fn parse_test(line: Line, name: Str) -> Test {
  var test = Test { name: line.name(name), line: line.number }
  for (key, value) in line.settings(2) {
    if key == "n" {
      test.n = line.positive(value, :count)
    } else {
      test.overrides.push(Override.parse(line, key, value))
    }
  }

  test
}

// The caller resolves each suite, since an unknown one takes its turn among those that don't fit.
pub fn SuiteReader.finish(take self) -> Namespace<Suite> {
  if @open is some(open) {
    fail Mistake { line: open.line, message: "this block has no 'end'" }
  }

  @suites
}
