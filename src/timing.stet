// Loops that go on for a length of time. Every time here is on the family's clock.
//
// A nest of them can be entered and left around a single action, and nobody is charged for that. So
// the loops that start together share one note of the time, and those that end together are
// searched.
import ./units { Positive }

// `top` is the position just after a loop's first instruction, and `end` is just after its last.
type TimedLoop {
  top: Size,
  end: Size,
  length: Positive,
  longest: Positive,  // Of this loop and those before it in its row.
  gaps: Size,         // How many `repeat n` end before it in its row.
}

// Timed loops with nothing between their ends but those of `repeat n`, from the innermost out.
pub type Row { loops: List<TimedLoop> = [] }

pub fn Row.new() -> Row { Row {} }

// Adds a loop around the others, and returns its place in the row.
pub fn Row.enclose(edit self, top: Size, end: Size, length: Positive) -> Size {
  require if @loops.last() is some(inner) { top < inner.top and inner.end < end }

  var outer = TimedLoop { top, end, length, longest: length, gaps: 0 }
  if @loops.last() is some(inner) {
    outer.longest = max(length, inner.longest)
    outer.gaps = inner.gaps + (end - inner.end - 1)
  }

  @loops.push(outer)
  @loops.size - 1
}

// The loop with this top started at this time, and so did those inside it that have no later note.
type Note { top: Size, time: Size }

// When each of the timed loops that one process is in started.
pub type Stopwatch { notes: List<Note> = [] }

pub fn Stopwatch.new() -> Stopwatch { Stopwatch {} }

// Starts a loop, along with any that begin on the lines just below it.
pub fn Stopwatch.start(edit self, top: Size, now: Size) {
  require if @notes.last() is some(note) { note.top < top and note.time <= now }

  @notes.push(Note { top, time: now })
}

// Ends a pass of the loop at this place in the row, and returns the position to go on from. That's
// the loop's top, or else the end of it or of a loop around it that's over too.
pub fn Stopwatch.end_pass(edit self, row: Row, place: Size, n: Positive, now: Size) -> Size {
  inner = row.loops[place]
  note = @notes.last() else panic("the loop has started")
  if note.top > inner.top { panic("the loops inside this one have ended") }

  passed = now - note.time
  if passed < inner.length { return inner.top }

  // The outer loops started no later. A `repeat n` can only be passed over when n is 1.
  also_over = row.loops[place + 1..].partition_point(
    outer => outer.longest <= passed and (n == 1 or outer.gaps == inner.gaps)
  )

  outermost = row.loops[place + also_over]
  while @notes.last() is some(last) and last.top >= outermost.top { @notes.pop() }
  outermost.end
}
