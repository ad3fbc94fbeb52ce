import cli
import io
import system
import ./host
import ./line { Mistake }
import ./report
import ./script { NoSuchSubmission, NothingSubmitted, parse }
import ./timeline

// Runs a script's submissions on one simulated machine, and explains each verdict. With no SCRIPT,
// it reads standard input.
data Options {
  script: cli.FileOrDash?,
  alone: Text?,  // run just this submission, with the machine to itself
  trace: Bool,   // print each kernel event before the verdicts
}

Options is cli.Cli { script as "SCRIPT", alone as "--alone NAME" }

type OutputLost { cause: io.Error }

fn run(options: Options) {
  input = io.reader_or_stdin(options.script?.path())
  var script = parse(input.read_all().utf8_lossy())
  if options.alone is some(name) { script.keep_only(name) }

  cards = host.run(script, (now, id, event) => {
    if options.trace { Console.print(timeline.line(script, now, id, event)) }
  })

  io.with_stdout(print => {
    for id, card in cards {
      if id > 0 or options.trace { print("\n") }
      report.write(script, id, card, print)
    }
  }) catch cause {
    fail OutputLost { cause }
  }
}

fn complain(exit_code: u8, message: Str) -> u8 {
  io.report(exit_code, "verdicts: {system.unquoted_line(message)}")
}

fn main() -> u8 {
  options = cli.read<Options>("verdicts") catch e { return cli.report(e) }
  run(options) catch failure {
    return match failure {
      Mistake(mistake) => complain(1, "line {mistake.line}: {mistake.message}")
      NothingSubmitted(_) => complain(1, "the script has no submission")
      NoSuchSubmission(missing) => complain(2, "there's no submission named '{missing.name}'")
      io.Error(error) => complain(2, "{error}")
      OutputLost(lost) => complain(3, "the output is incomplete: {lost.cause}")
    }
  }

  0
}
