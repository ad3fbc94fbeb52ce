// The instructions that simulated processes run.
import ./timing { Row }
import ./units { Positive, max_amount }

pub type ProgramId = index of Code.programs

pub type Action =
  | compute(microseconds: Positive)
  | sleep(microseconds: Positive)
  | allocate(pages: Positive)
  | free
  | print(bytes: Positive)
  | spawn(ProgramId)
  | wait
  | exit

pub type Several = Int where 2 <= it <= max_amount

// Only actions are charged for, so the other instructions mustn't make work of their own, however
// deep the loops are. Every loop holds an action, and has an `end_` instruction that may jump back
// to `top`, the start of its body. Only a timed loop has an instruction to start it.
//
// `end_forever` and `end_repeat` jump back at least as often as they fall through, so the actions
// pay for them. `start_timed` never jumps back, and nor does `end_repeat_n` when n is 1. So each of
// those jumps to `past`, over any more of its own kind that come straight after it. Timed loops
// that end together are one of their program's rows, which timing.stet searches.
pub type Instruction =
  | act(Action, line: Size)
  | end_forever(top: Size)
  | end_repeat(top: Size, times: Several)
  | end_repeat_n(top: Size, past: Size)
  | start_timed(past: Size)
  | end_timed(row: Size, place: Size)

pub data Program { name: Text, instructions: List<Instruction> = [], rows: List<Row> = [] }
pub data Code { programs: List<Program> = [] }

const kernel_call_microseconds = 1

// The processor time that a process spends before the action takes effect.
pub fn Action.cost(self) -> Size {
  match self {
    :compute(microseconds) => microseconds
    :sleep(_) | :allocate(_) | :free | :print(_) | :spawn(_) | :wait => kernel_call_microseconds
    :exit => 0
  }
}
