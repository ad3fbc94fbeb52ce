// The host's clock, and the timers that are set on it. It jumps from one moment that matters to the
// next, so a long sleep costs no more to simulate than a short one.
//
// A wall time can outgrow 64 bits, but a heap of LongTimes would make a busy run a fifth slower. So
// timers count from a recent moment, the epoch. Every time that a caller gives or gets counts from
// the start of the run.
import ./script { SubmissionId }
import ./units { LongTime, max_amount }

pub type Timer { since_epoch: Size, pub readonly submission: SubmissionId }

fn fires_before(a: Timer, b: Timer) -> Bool {
  (a.since_epoch, a.submission) < (b.since_epoch, b.submission)
}

pub type WallClock { epoch: LongTime = 0, since_epoch: Size = 0, timers: Heap<Timer> = Heap() }

pub spec fn WallClock.pending(self) -> [Timer] { @timers.items() }

pub spec fn WallClock.due_time(self, timer: Timer) -> Int { @epoch + timer.since_epoch }

spec fn WallClock.has_timer(self, submission: Int, time: Int) -> Bool {
  any timer in @pending() { timer.submission == submission and @due_time(timer) == time }
}

// What `now` returns, for claims, whose arithmetic can't overflow.
pub spec fn WallClock.time(self) -> Int { @epoch + @since_epoch }

pub fn WallClock.new() -> WallClock { WallClock {} }

pub fn WallClock.now(self) -> LongTime { @epoch + @since_epoch }

pub fn WallClock.set_timer(edit self, submission: SubmissionId, span: Size) {
  claim @has_timer(submission, @time() + span)

  @timers.push(Timer { since_epoch: @since_epoch + span, submission }, fires_before)
}

// Timers that are due together come in the script's order.
pub fn WallClock.pop_due_timer(edit self) -> SubmissionId? {
  claim if result is some(submission) { (old self).has_timer(submission, @time()) }

  if @timers.peek()?.since_epoch != @since_epoch { return none }
  @timers.pop(fires_before)?.submission
}

// Moves on to the next timer, or to `arrival` if that's sooner and still to come. Returns false if
// there's neither.
pub fn WallClock.advance(edit self, arrival: LongTime?) -> Bool {
  // A new epoch neither adds nor loses a timer, and never changes when one is due.
  claim every id: SubmissionId {
    @pending().count(timer => timer.submission == id)
      == (old self).pending().count(timer => timer.submission == id)
  }

  claim every timer in @pending() { (old self).has_timer(timer.submission, @due_time(timer)) }

  @since_epoch = @next_moment(arrival) else return false
  if @since_epoch > max_amount { @start_epoch() }
  true
}

// The result counts from the epoch.
fn WallClock.next_moment(self, arrival: LongTime?) -> Size? {
  next_timer = @timers.peek()?.since_epoch
  time = arrival else return next_timer
  if time <= @now() { return next_timer }

  next_arrival = Size(time - @epoch)
  min(next_arrival, next_timer else next_arrival)
}

// Makes this moment the epoch. No timer is set for much over max_amount, so each is only moved
// once.
fn WallClock.start_epoch(edit self) {
  passed = @since_epoch
  moved =
    @timers.unordered().map(timer => Timer { ..timer, since_epoch: timer.since_epoch - passed })
  @timers = Heap.of(moved, fires_before)
  @epoch += passed
  @since_epoch = 0
}
