// Turns a script's `program` blocks into instructions, a line at a time.
import ./code { Action, Code, Instruction, Program, ProgramId, Several }
import ./line { Line, Mistake }
import ./namespace { Namespace }
import ./timing { Row }
import ./units { Positive, page_bytes }

// A loop, as the line that opens it describes it. `once` is `repeat 1`.
type LoopKind = forever | once | repeat(times: Several) | repeat_n | timed(length: Positive)

// A loop whose `end` is still to come. `top` is the position of its body's first instruction.
type OpenLoop { kind: LoopKind, line: Size, top: Size }

// A program whose `end` is still to come, with its open loops from the outermost in.
type OpenProgram { id: Size, line: Size, program: Program, loops: List<OpenLoop> = [] }

pub type Assembler {
  programs: Namespace<Program> = Namespace("program"),
  open: OpenProgram? = none,
}

pub fn Assembler.new() -> Assembler { Assembler {} }

pub fn Assembler.is_in_program(self) -> Bool { @open is not none }

pub fn Assembler.mention(edit self, line: Line, name: Str) -> ProgramId {
  ProgramId(@programs.mention(line, name))
}

pub fn Assembler.begin_program(edit self, line: Line, name: Str) {
  id = @programs.begin_definition(line, name)
  @open = OpenProgram { id, line: line.number, program: Program { name } }
}

fn Assembler.current(self) -> edit OpenProgram { @open else panic("a program has begun") }

pub fn Assembler.add_line(edit self, line: Line) {
  require @is_in_program()

  if line.words is ["end"] {
    if @current().loops.is_empty() { @end_program() } else { @current().end_loop(line) }
  } else if parse_loop(line) is some(kind) {
    @current().begin_loop(line, kind)
  } else {
    action = @parse_action(line)
    @current().program.instructions.push(:act(action, line.number))
  }
}

// Returns none if the line doesn't open a loop.
fn parse_loop(line: Line) -> LoopKind? {
  match line.words {
    ["forever"] => :forever
    ["repeat", "n"] => :repeat_n
    ["repeat", "for"] => fail line.mistake("expected repeat for TIME, but the length is missing")
    ["repeat", "for", time] => :timed(line.positive(time, :microseconds))
    ["repeat", count] => if Several.of(line.positive(count, :count)) is some(times) {
      :repeat(times)
    } else {
      :once
    }
    else => none
  }
}

fn OpenProgram.begin_loop(edit self, line: Line, kind: LoopKind) {
  edit instructions = @program.instructions
  if kind is :timed(_) { instructions.push(:start_timed(past: instructions.size + 1)) }
  @loops.push(OpenLoop { kind, line: line.number, top: instructions.size })
}

fn OpenProgram.end_loop(edit self, line: Line) {
  OpenLoop { kind, top, .. } = @loops.pop() else panic("a loop is open")
  edit instructions = @program.instructions
  if instructions.size == top { fail line.mistake("a loop can't be empty") }

  match kind {
    :forever => instructions.push(:end_forever(top))
    :once => {}  // It's just its body.
    :repeat(times) => instructions.push(:end_repeat(top, times))
    :repeat_n => instructions.push(:end_repeat_n(top, past: instructions.size + 1))
    :timed(length) => end_timed_loop(edit @program, top, length)
  }
}

// The loop joins the row of a timed loop that has just ended, or else begins a new row.
fn end_timed_loop(edit program: Program, top: Size, length: Positive) {
  edit instructions = program.instructions
  edit rows = program.rows
  previous = instructions.last_where(instruction => instruction is not :end_repeat_n(_, _))
  row = if previous is some(:end_timed(inner_row, _)) { inner_row } else { rows.size }
  if row == rows.size { rows.push(Row()) }
  place = rows[row].enclose(top, instructions.size + 1, length)
  instructions.push(:end_timed(row, place))
}

fn Assembler.end_program(edit self) {
  var open = @open.take() else panic("a program has begun")
  open.program.instructions.push(:act(:exit, open.line))
  lengthen_jumps(edit open.program.instructions)
  @programs.define(open.id, open.program)
}

// Each `past` begins as the very next position. This moves it over any more instructions of the
// same kind, which isn't possible until they've all been read.
fn lengthen_jumps(edit instructions: List<Instruction>) {
  for next in reverse 1..instructions.size {
    instructions[next - 1] = match (instructions[next - 1], instructions[next]) {
      (:end_repeat_n(top, _), :end_repeat_n(_, past)) => :end_repeat_n(top, past)
      (:start_timed(_), :start_timed(past)) => :start_timed(past)
      else => continue
    }
  }
}

fn Assembler.parse_action(edit self, line: Line) -> Action {
  match line.words {
    ["compute", time] => :compute(line.positive(time, :microseconds))
    ["sleep", time] => :sleep(line.positive(time, :microseconds))
    ["allocate", size] => :allocate(line.positive(size, :bytes).ceil_div(page_bytes))
    ["free"] => :free
    ["print", size] => :print(line.positive(size, :bytes))
    ["spawn", name] => :spawn(@mention(line, name))
    ["wait"] => :wait
    else => fail line.mistake(
      "expected compute TIME, sleep TIME, allocate SIZE, free, print SIZE, spawn PROGRAM, wait, "
        + "repeat COUNT, repeat n, repeat for TIME, forever or end"
    )
  }
}

pub fn Assembler.finish(take self) -> Code {
  if @open is some(open) {
    line = open.loops.last()?.line else open.line
    fail Mistake { line, message: "this block has no 'end'" }
  }

  Code { programs: @programs.resolve_all() }
}
