// Turns a script's `program` blocks into instructions, a line at a time.
import ./code { Action, Code, Instruction, Program, ProgramId, Several }
import ./line { Line, Mistake }
import ./timing { Row }
import ./units { Positive, page_bytes }

// A program or a loop whose `end` is still to come.
type Block { program: ProgramId, line: Size, top: Size, closer: Closer }

type Closer = plain(Instruction?) | timed(length: Positive)

type Mention { program: ProgramId, line: Size }

pub type Assembler {
  code: Code = Code {},
  first_mentions: Map<Text, Mention> = Map(),
  open_blocks: List<Block> = [],
}

pub fn Assembler.new() -> Assembler { Assembler {} }

pub fn Assembler.is_in_program(self) -> Bool { not @open_blocks.is_empty() }

// Returns a program's id. It may be defined later, so that programs can spawn each other.
pub fn Assembler.mention(edit self, line: Line, name: Str) -> ProgramId {
  if @first_mentions.get(name) is some(mention) { return mention.program }

  @code.programs.push(Program { name: line.name(name) })
  program = ProgramId.at(@code.programs, @code.programs.size - 1)
  @first_mentions[name] = Mention { program, line: line.number }
  program
}

pub fn Assembler.begin_program(edit self, line: Line, name: Str) {
  program = @mention(line, name)
  if @is_defined(program) {
    fail line.mistake("there's already a program named '{name}'")
  }

  closer = Closer.plain(:act(:exit, line.number))
  @open_blocks.push(Block { program, line: line.number, top: 0, closer })
}

fn Assembler.is_defined(self, program: ProgramId) -> Bool {
  not @code.programs[program].instructions.is_empty()
}

pub fn Assembler.add_line(edit self, line: Line) {
  require @is_in_program()

  block = @open_blocks[@open_blocks.size - 1]
  edit program = @code.programs[block.program]
  edit instructions = program.instructions
  match line.words {
    ["forever"] => {
      top = instructions.size
      @open_blocks.push(Block { ..block, line: line.number, top, closer: :plain(:jump(top)) })
    }
    ["repeat", "n"] => {
      top = instructions.size
      @open_blocks.push(Block {
        ..block,
        line: line.number,
        top,
        closer: :plain(:repeat_n(top, 0)),
      })
    }
    ["repeat", "for"] => fail line.mistake("expected repeat for TIME, but the length is missing")
    ["repeat", "for", time] => {
      closer = Closer.timed(line.positive(time, :microseconds))
      instructions.push(:note_time(0))
      @open_blocks.push(Block { ..block, line: line.number, top: instructions.size, closer })
    }
    ["repeat", times] => {
      // A loop that runs once is just its body.
      top = instructions.size
      closer = Several.of(line.positive(times, :count)).map(count => Instruction.repeat(top, count))
      @open_blocks.push(Block { ..block, line: line.number, top, closer: :plain(closer) })
    }
    ["end"] => {
      is_loop = @open_blocks.size > 1
      if is_loop and instructions.size == block.top { fail line.mistake("a loop can't be empty") }
      match block.closer {
        :plain(some(closer)) => instructions.push(closer)
        :plain(none) => {}
        :timed(length) => end_timed_loop(edit instructions, edit program.rows, block.top, length)
      }

      if not is_loop { link_rows(edit instructions) }
      @open_blocks.pop()
    }
    else => {
      action = @parse_action(line)
      @code.programs[block.program].instructions.push(:act(action, line.number))
    }
  }
}

fn end_timed_loop(
  edit instructions: List<Instruction>,
  edit rows: List<Row>,
  top: Size,
  length: Positive,
) {
  previous = instructions.last_where(instruction => instruction is not :repeat_n(_, _))
  row = if previous is some(:repeat_for(inner_row, _)) { inner_row } else { rows.size }
  if row == rows.size { rows.push(Row()) }
  place = rows[row].enclose(top, instructions.size + 1, length)
  instructions.push(:repeat_for(row, place))
}

// Points each `repeat_n` and `note_time` of a whole program at the next instruction of another
// kind.
fn link_rows(edit instructions: List<Instruction>) {
  for next in reverse 1..instructions.size {
    instructions[next - 1] = match (instructions[next - 1], instructions[next]) {
      (:repeat_n(top, _), :repeat_n(_, past)) => :repeat_n(top, past)
      (:repeat_n(top, _), _) => :repeat_n(top, next)
      (:note_time(_), :note_time(past)) => :note_time(past)
      (:note_time(_), _) => :note_time(next)
      else => continue
    }
  }
}

fn Assembler.parse_action(edit self, line: Line) -> Action {
  match line.words {
    ["compute", time] => :compute(line.positive(time, :microseconds))
    ["sleep", time] => :sleep(line.positive(time, :microseconds))
    ["allocate", size] => :allocate(line.positive(size, :bytes).ceil_div(page_bytes))
    ["free"] => :free
    ["print", size] => :print(line.positive(size, :bytes))
    ["spawn", name] => :spawn(@mention(line, name))
    ["wait"] => :wait
    else => fail line.mistake(
      "expected compute TIME, sleep TIME, allocate SIZE, free, print SIZE, spawn PROGRAM, wait, "
        + "repeat COUNT, repeat n, repeat for TIME, forever or end"
    )
  }
}

pub fn Assembler.finish(take self) -> Code {
  if @open_blocks.last() is some(block) {
    fail Mistake { line: block.line, message: "this block has no 'end'" }
  }

  for name, mention in @first_mentions {
    if not @is_defined(mention.program) {
      fail Mistake { line: mention.line, message: "there's no program named '{name}'" }
    }
  }

  @code
}
