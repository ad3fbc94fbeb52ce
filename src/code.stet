// The instructions that simulated processes run.
import ./units { Positive }

pub type ProgramId = index of Code.programs

pub type Action =
  | compute(microseconds: Positive)
  | sleep(microseconds: Positive)
  | allocate(pages: Positive)
  | free
  | print(bytes: Positive)
  | spawn(ProgramId)
  | wait
  | exit

// Loops are flattened into jumps. Every loop holds an action, so no process spins free of charge.
pub type Instruction =
  | act(Action, line: Size)
  | begin_repeat(times: Positive)
  | end_repeat(top: Size)
  | jump(top: Size)

pub data Program { name: Text, instructions: List<Instruction> = [] }
pub data Code { programs: List<Program> = [] }

const kernel_call_microseconds = 1

// The processor time that a process spends before the action takes effect.
pub fn Action.cost(self) -> Size {
  match self {
    :compute(microseconds) => microseconds
    :sleep(_) | :allocate(_) | :free | :print(_) | :spawn(_) | :wait => kernel_call_microseconds
    :exit => 0
  }
}
