// How tests read a script and run it on the host, without going through the command.
import ./host
import ./job { Event, Outcome }
import ./report
import ./scorecard { Scorecard }
import ./script { Script, SubmissionId, TestId, parse }
import ./timeline
import ./units { LongTime }

// To keep a script short, a test may end its lines with semicolons.
pub fn with_line_ends(lines: Str) -> Text { lines.replace(";", "\n") }

pub fn parse_lines(lines: Str) -> Script { parse(with_line_ends(lines)) }

pub data Observed { time: LongTime, test: TestId, event: Event }

pub data ScriptRun { script: Script, cards: List<Scorecard>, events: List<Observed> }

// A crowd makes a great many events, so they're only kept on request.
pub fn run_lines(lines: Str, keeps_events: Bool = false) -> ScriptRun {
  script = parse_lines(lines)
  var events = List<Observed>()
  cards = host.run(script, (time, test, event) => {
    if keeps_events { events.push(Observed { time, test, event }) }
  })

  ScriptRun { script, cards, events }
}

// The outcome of every test that ran, in the script's order.
pub fn ScriptRun.outcomes(self) -> List<Outcome> { @cards.flat_map(card => card.outcomes) }

pub fn outcomes_of(lines: Str) -> List<Outcome> { run_lines(lines).outcomes() }

pub fn ScriptRun.trace_line(self, observed: Observed) -> Text {
  timeline.line(@script, observed.time, observed.test, observed.event)
}

pub fn ScriptRun.report_of(self, submission: SubmissionId) -> Text {
  var printed = ""
  report.write(@script, submission, @cards[submission], piece => printed.add(piece.utf8_lossy()))
  printed
}
