// One simulated process, and its place in its program.
import ./code { Action, Code, ProgramId, Several }
import ./timing { Stopwatch }
import ./units { Positive }

// Each family numbers its processes from 1, and never reuses a number.
pub type Pid = Size

// Slots are reused, so the pid tells a process from a later one in the same slot.
pub data Handle { pid: Pid, slot: Size }

pub type State = ready | running | sleeping | waiting

// The passes that a `repeat` has left. `end` is the position just after its instruction.
pub data Countdown { end: Size, passes: Size }

pub data Process {
  pid: Pid,
  parent: Handle?,
  program: ProgramId,
  state: State = :ready,
  live_children: Size = 0,
  next_instruction: Size = 0,
  repeats_left: List<Countdown> = [],  // For each open `repeat` that's past its first pass.
  stopwatch: Stopwatch = Stopwatch(),
  action: Action = :exit,
  line: Size = 0,

  // These three times are as they will be when the process's timer fires.
  work_left: Size = 0,
  turn_left: Size = 0,
  cpu: Size = 0,

  due: ProofOnly<Int> = proof_only(0),  // When that timer fires, on the family's clock.
}

// Moves on to the program's next action, at this time on the family's clock.
pub inline fn Process.fetch(edit self, code: Code, n: Positive, now: Size) {
  claim @work_left == @action.cost()
  claim @state == old @state and @cpu == old @cpu and @due == old @due

  instructions = code.programs[@program].instructions
  loop {
    instruction = instructions[@next_instruction]
    @next_instruction += 1
    match instruction {
      :act(action, line) => {
        @action = action
        @line = line
        @work_left = action.cost()
        return
      }
      :end_repeat(top, times) => @end_pass(top, times)
      :end_repeat_n(top, past) => if n == 1 { @next_instruction = past } else { @end_pass(top, n) }
      :end_forever(top) => @next_instruction = top
      :start_timed(past) => {
        @stopwatch.start(@next_instruction, now)
        @next_instruction = past
      }
      :end_timed(row, place) => {
        @next_instruction = @stopwatch.end_pass(code.programs[@program].rows[row], place, n, now)
      }
    }
  }
}

// Goes back to the top of the loop that has just ended a pass, unless that was its last.
inline fn Process.end_pass(edit self, top: Size, times: Several) {
  if @repeats_left.last()?.end != @next_instruction {
    @repeats_left.push(Countdown { end: @next_instruction, passes: times })
  }

  edit left = @repeats_left[@repeats_left.size - 1].passes
  left -= 1
  if left > 0 { @next_instruction = top } else { @repeats_left.pop() }
}

// Books the processor until the action or the turn is over, and returns how long that is.
pub fn Process.book_run(edit self) -> Size {
  span = min(@work_left, @turn_left)
  @work_left -= span
  @turn_left -= span
  @cpu += span
  span
}
