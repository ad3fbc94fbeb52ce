// Loops that go on for a length of time. Every time here is on the family's clock.
//
// A nest of them can be entered and left around a single action, and nobody is charged for that. So
// the loops that start together share one note of the time, and those that end together are
// searched.
import ./units { Positive }

// `top` is the position just after a loop's first instruction, and `end` is just after its last.
type TimedLoop {
  top: Size,
  end: Size,
  length: Positive,
  longest: Positive,  // Of this loop and those before it in its row.
  gaps: Size,         // How many `repeat n` end before it in its row.
}

// Timed loops with nothing between their ends but those of `repeat n`, from the innermost out.
pub type Row { loops: List<TimedLoop> = [] }
  claim every timed in @loops { timed.top < timed.end and timed.length <= timed.longest }
  claim every outer in 0..@loops.size {
    every inner in 0..outer { @loops[outer].encloses(@loops[inner]) }
  }

spec fn TimedLoop.encloses(self, inner: TimedLoop) -> Bool {
  @top < inner.top and inner.end < @end and inner.longest <= @longest
}

pub fn Row.new() -> Row { Row {} }

// Adds a loop around the others, and returns its place in the row.
pub fn Row.enclose(edit self, top: Size, end: Size, length: Positive) -> Size {
  require top < end
  require if @loops.last() is some(inner) { top < inner.top and inner.end < end }
  claim @loops.size == result + 1 and @loops[..result] == old @loops
  claim @loops[result].top == top and @loops[result].end == end and @loops[result].length == length

  var outer = TimedLoop { top, end, length, longest: length, gaps: 0 }
  if @loops.last() is some(inner) {
    outer.longest = max(length, inner.longest)
    outer.gaps = inner.gaps + (end - inner.end - 1)
  }

  @loops.push(outer)
  @loops.size - 1
}

// The loop with this top started at this time, and so did those inside it that have no later note.
type Note { top: Size, time: Size }

// When each of the timed loops that one process is in started.
pub type Stopwatch { notes: List<Note> = [] }
  claim every inner in 0..@notes.size {
    every outer in 0..inner { @notes[outer].time <= @notes[inner].time }
  }

// When the loop with this top started.
spec fn start_of(notes: [Note], top: Int) -> Int? {
  claim if result is some(time) {
    any note in notes { note.time == time }
  }

  last = try notes.last()
  if last.top <= top { last.time } else { start_of(notes[..notes.size - 1], top) }
}

spec fn Stopwatch.has_time_left(self, timed: TimedLoop, now: Int) -> Bool {
  start_of(@notes, timed.top) is some(start) and now < start + timed.length
}

spec fn Stopwatch.has_run_out(self, timed: TimedLoop, now: Int) -> Bool {
  start_of(@notes, timed.top) is some(start) and now >= start + timed.length
}

pub fn Stopwatch.new() -> Stopwatch { Stopwatch {} }

// Starts a loop, along with any that begin on the lines just below it.
pub fn Stopwatch.start(edit self, top: Size, now: Size) {
  require if @notes.last() is some(note) { note.top < top and note.time <= now }
  claim every other: Size {
    start_of(@notes, other) == if other >= top { now } else { start_of(old @notes, other) }
  }

  @notes.push(Note { top, time: now })
}

// Ends a pass of the loop at this place in the row, and returns the position to go on from. That's
// the loop's top, or else the end of it or of a loop around it that's over too.
pub fn Stopwatch.end_pass(edit self, row: Row, place: Size, n: Positive, now: Size) -> Size {
  require place < row.loops.size

  // The loops around this one have started, and those inside it have ended.
  require @notes.first() is some(first) and first.top <= row.loops[row.loops.size - 1].top
  require @notes.last() is some(latest) and latest.top <= row.loops[place].top

  // A loop goes round again exactly when it has time left, and otherwise it ends.
  claim if (old self).has_time_left(row.loops[place], now) {
    result == row.loops[place].top
  } else {
    any timed in row.loops[place..] { result == timed.end }
  }

  // No loop is left with time to spare, and one that isn't left keeps the time that it started.
  claim every timed in row.loops[place..] {
    if timed.end <= result {
      (old self).has_run_out(timed, now)
    } else {
      start_of(@notes, timed.top) == start_of(old @notes, timed.top)
    }
  }

  // So do the loops around the whole row.
  claim every top in 0..row.loops[row.loops.size - 1].top {
    start_of(@notes, top) == start_of(old @notes, top)
  }

  inner = row.loops[place]
  passed = now - @notes[@notes.size - 1].time
  if passed < inner.length { return inner.top }

  // The outer loops started no later. A `repeat n` can only be passed over when n is 1.
  also_over = row.loops[place + 1..].partition_point(
    outer => outer.longest <= passed and (n == 1 or outer.gaps == inner.gaps)
  )

  outermost = row.loops[place + also_over]
  while @notes.last() is some(last) and last.top >= outermost.top { @notes.pop() }
  outermost.end
}
