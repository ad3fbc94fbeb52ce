// The instructions that simulated processes run.
import ./timing { Row }
import ./units { Positive, max_amount }

pub type ProgramId = index of Code.programs

pub type Action =
  | compute(microseconds: Positive)
  | sleep(microseconds: Positive)
  | allocate(pages: Positive)
  | free
  | print(bytes: Positive)
  | spawn(ProgramId)
  | wait
  | exit

pub type Several = Int where 2 <= it <= max_amount

// A loop is just a jump at its end. Loops aren't charged for, so they mustn't make work of their
// own: each holds an action, takes nothing to enter, and jumps back at least as often as it ends.
// The exception is `repeat n` when n is 1, so a row of those is passed in one jump, to `past`.
// A timed loop also has an instruction to enter it, and a row of those is passed in the same way.
pub type Instruction =
  | act(Action, line: Size)
  | repeat(top: Size, times: Several)
  | repeat_n(top: Size, past: Size)
  | jump(top: Size)
  | note_time(past: Size)
  | repeat_for(row: Size, place: Size)

pub data Program { name: Text, instructions: List<Instruction> = [], rows: List<Row> = [] }
pub data Code { programs: List<Program> = [] }

const kernel_call_microseconds = 1

// The processor time that a process spends before the action takes effect.
pub fn Action.cost(self) -> Size {
  match self {
    :compute(microseconds) => microseconds
    :sleep(_) | :allocate(_) | :free | :print(_) | :spawn(_) | :wait => kernel_call_microseconds
    :exit => 0
  }
}
