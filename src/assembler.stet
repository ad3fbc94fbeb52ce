// Turns a script's `program` blocks into instructions, a line at a time.
import ./code { Action, Code, Instruction, Program, ProgramId, Several }
import ./line { Line, Mistake }
import ./units { page_bytes }

// A program or a loop whose `end` is still to come.
type Block { program: ProgramId, line: Size, top: Size, closer: Instruction? }

type Mention { program: ProgramId, line: Size }

pub type Assembler {
  code: Code = Code {},
  first_mentions: Map<Text, Mention> = Map(),
  open_blocks: List<Block> = [],
}

pub fn Assembler.new() -> Assembler { Assembler {} }

pub fn Assembler.is_in_program(self) -> Bool { not @open_blocks.is_empty() }

// Returns a program's id. It may be defined later, so that programs can spawn each other.
pub fn Assembler.mention(edit self, line: Line, name: Str) -> ProgramId {
  if @first_mentions.get(name) is some(mention) { return mention.program }

  @code.programs.push(Program { name: line.name(name) })
  program = ProgramId.at(@code.programs, @code.programs.size - 1)
  @first_mentions[name] = Mention { program, line: line.number }
  program
}

pub fn Assembler.begin_program(edit self, line: Line, name: Str) {
  program = @mention(line, name)
  if @is_defined(program) {
    fail line.mistake("there's already a program named '{name}'")
  }

  @open_blocks.push(Block { program, line: line.number, top: 0, closer: :act(:exit, line.number) })
}

fn Assembler.is_defined(self, program: ProgramId) -> Bool {
  not @code.programs[program].instructions.is_empty()
}

pub fn Assembler.add_line(edit self, line: Line) {
  require @is_in_program()

  block = @open_blocks[@open_blocks.size - 1]
  edit instructions = @code.programs[block.program].instructions
  match line.words {
    ["forever"] => {
      top = instructions.size
      @open_blocks.push(Block { ..block, line: line.number, top, closer: :jump(top) })
    }
    ["repeat", "n"] => {
      top = instructions.size
      @open_blocks.push(Block { ..block, line: line.number, top, closer: :repeat_n(top, 0) })
    }
    ["repeat", times] => {
      // A loop that runs once is just its body.
      top = instructions.size
      closer = Several.of(line.positive(times, :count)).map(count => Instruction.repeat(top, count))
      @open_blocks.push(Block { ..block, line: line.number, top, closer })
    }
    ["end"] => {
      is_loop = @open_blocks.size > 1
      if is_loop and instructions.size == block.top { fail line.mistake("a loop can't be empty") }
      if block.closer is some(closer) { instructions.push(closer) }
      if not is_loop { link_repeats(edit instructions) }
      @open_blocks.pop()
    }
    else => {
      action = @parse_action(line)
      @code.programs[block.program].instructions.push(:act(action, line.number))
    }
  }
}

// Points each `repeat n` of a whole program at the next instruction that isn't one.
fn link_repeats(edit instructions: List<Instruction>) {
  var past = instructions.size
  for at in reverse 0..instructions.size {
    if instructions[at] is :repeat_n(top, _) {
      instructions[at] = :repeat_n(top, past)
    } else {
      past = at
    }
  }
}

fn Assembler.parse_action(edit self, line: Line) -> Action {
  match line.words {
    ["compute", time] => :compute(line.positive(time, :microseconds))
    ["sleep", time] => :sleep(line.positive(time, :microseconds))
    ["allocate", size] => :allocate(line.positive(size, :bytes).ceil_div(page_bytes))
    ["free"] => :free
    ["print", size] => :print(line.positive(size, :bytes))
    ["spawn", name] => :spawn(@mention(line, name))
    ["wait"] => :wait
    else => fail line.mistake(
      "expected compute TIME, sleep TIME, allocate SIZE, free, print SIZE, spawn PROGRAM, wait, "
        + "repeat COUNT, repeat n, forever or end"
    )
  }
}

pub fn Assembler.finish(take self) -> Code {
  if @open_blocks.last() is some(block) {
    fail Mistake { line: block.line, message: "this block has no 'end'" }
  }

  for name, mention in @first_mentions {
    if not @is_defined(mention.program) {
      fail Mistake { line: mention.line, message: "there's no program named '{name}'" }
    }
  }

  @code
}
