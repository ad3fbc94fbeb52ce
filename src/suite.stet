// Suites of tests, and how a script's `suite` blocks are read, a line at a time.
import ./allowance { Allowance, Override }
import ./line { Line, Mistake }
import ./units { Amount, Positive }

// A position in the script's list of suites.
pub type SuiteId = Size

pub data Test { name: Text, line: Size, n: Positive = 1, overrides: List<Override> = [] }

pub data Suite {
  name: Text,
  total_cpu: Amount? = none,
  total_elapsed: Amount? = none,
  tests: List<Test> = [],
}

// A submission with no suite runs as if it had this one.
pub const single_run = Suite { name: "", tests: [Test { name: "", line: 0 }] }

pub fn Test.allowance(self, submitted: Allowance) -> Allowance {
  var allowance = submitted
  for override in @overrides { allowance.apply(override) }
  allowance
}

// A suite whose `end` is still to come.
type Block { suite: SuiteId, line: Size, test_names: Set<Text> = Set() }

pub type SuiteReader {
  suites: List<Suite> = [],
  ids: Map<Text, SuiteId> = Map(),
  open_block: Block? = none,
}

pub fn SuiteReader.new() -> SuiteReader { SuiteReader {} }

pub fn SuiteReader.is_in_suite(self) -> Bool { @open_block is not none }

// Returns a suite's id. It may be defined later, as a program may.
pub fn SuiteReader.mention(edit self, line: Line, name: Str) -> SuiteId {
  if @ids.get(name) is some(id) { return id }

  @ids[name] = @suites.size
  @suites.push(Suite { name: line.name(name) })
  @suites.size - 1
}

pub fn SuiteReader.begin_suite(edit self, line: Line, name: Str) {
  id = @mention(line, name)
  edit suite = @suites[id]
  if not suite.tests.is_empty() { fail line.mistake("there's already a suite named '{name}'") }

  for (key, value) in line.settings(2) {
    match key {
      "total-cpu" => suite.total_cpu = line.amount(value, :microseconds)
      "total-elapsed" => suite.total_elapsed = line.amount(value, :microseconds)
      else => fail line.mistake("expected total-cpu or total-elapsed, but found '{key}'")
    }
  }

  @open_block = Block { suite: id, line: line.number }
}

pub fn SuiteReader.add_line(edit self, line: Line) {
  edit block = @open_block else panic("a suite has begun")
  edit tests = @suites[block.suite].tests
  match line.words {
    ["test", name, ..] => {
      if block.test_names.has(name) {
        fail line.mistake("there's already a test named '{name}' in this suite")
      }

      block.test_names.add(name)
      tests.push(parse_test(line, name))
    }
    ["end"] => {
      if tests.is_empty() { fail line.mistake("a suite can't be empty") }
      @open_block = none
    }
    else => fail line.mistake("expected test NAME or end")
  }
}

fn parse_test(line: Line, name: Str) -> Test {
  var test = Test { name: line.name(name), line: line.number }
  for (key, value) in line.settings(2) {
    if key == "n" {
      test.n = line.positive(value, :count)
    } else {
      test.overrides.push(Override.parse(line, key, value))
    }
  }

  test
}

// A suite that was mentioned and never defined has no tests.
pub fn SuiteReader.finish(take self) -> List<Suite> {
  if @open_block is some(block) {
    fail Mistake { line: block.line, message: "this block has no 'end'" }
  }

  @suites
}
