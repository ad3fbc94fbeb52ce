import random { Rng }
import ./harness { parse_lines }
import ./meter { Amounts }
import ./units { Unit }
import ./worlds { random_timed_world, script_text }

test "a submission takes the limits above it, and then its own" {
  script = parse("""
    machine cores=2 slice=1ms
    submit early idle
    limits cpu=2s output=10B
    submit late idle at=5ms output=0B cores=2

    program idle
    end
    """)

  expect script.machine == Machine { cores: 2, memory: 4 << 30, slice: 1000 }
  [early, late] = script.submissions else panic("expected two submissions")
  expect early.arrival == 0 and early.allowance == Allowance {}
  expect late.arrival == 5000 and late.allowance.cores == 2
  expect late.allowance.limits == Amounts { ..early.allowance.limits, cpu: 2_000_000, output: 0 }
}

test "a script may be saved on Windows, but can't be empty" {
  expect parse("") fails NothingSubmitted {}
  expect parse("\u{feff}program p\r\nend\r\nsubmit a p\r\n").submissions.size == 1
}

// Ends each line in any of the three ways, and the last perhaps not at all.
fn with_mixed_ends(edit rng: Rng, lines: [Text]) -> Text {
  var text = ""
  for index, line in lines {
    text.add(line)
    end = ["\r", "\r\n", "\n"][rng.below(3)]

    // An LF straight after a CR would make one CRLF of two line ends.
    text.add(if end == "\n" and text.ends_with("\r") { "\r\n" } else { end })
    if index == lines.size - 1 and rng.below(2) == 0 { return text.trim_end() }
  }

  text
}

test "every line is read and numbered in the same way, however it ends" {
  for seed in 0..300 {
    var rng = random.new(seed), lines = List<Text>()
    for line in script_text(random_timed_world(seed)).lines() {
      while rng.below(3) == 0 { lines.push(["", " ", "#", "# submit lost p0"][rng.below(4)]) }
      lines.push(if rng.below(3) == 0 { "{line} # note" } else { line })
    }

    script = parse(with_mixed_ends(edit rng, lines))
    expect script == parse(lines.join("\n"))
    expect script.submissions.map(submission => submission.line - 1)
      == List.filled_by(lines.size, at => at).filter(at => lines[at].starts_with("submit"))

    at = rng.below(lines.size)
    lines.insert(at, "nonsense")
    expect parse(with_mixed_ends(edit rng, lines)) fails Mistake { line: at + 1, .. }
  }
}

test "a mistake is explained, with its line" {
  (text, line, message) = each(
    ("end", 1, "expected machine, limits, program NAME, suite NAME or submit NAME PROGRAM"),
    ("submit a p", 1, "there's no program named 'p'"),
    ("submit a p\nsubmit a p", 2, "there's already a submission named 'a'"),
    ("program p\nend\nprogram p", 3, "there's already a program named 'p'"),
    ("machine\nmachine", 2, "the machine can only be described once, before any submission"),
    ("submit a p\nmachine", 2, "the machine can only be described once, before any submission"),
    ("machine cores=0", 1, "expected more than zero, but found '0'"),
    ("machine disks=1", 1, "expected cores, memory or slice, but found 'disks'"),
    ("limits cpu", 1, "expected KEY=VALUE, but found 'cpu'"),
    ("limits cpu=1s cpu=2s", 1, "'cpu' is given twice"),
    (
      "limits at=1s",
      1,
      "expected cpu, elapsed, memory, processes, output or cores, but found 'at'",
    ),
    ("limits processes=0", 1, "a submission needs one process"),
    ("limits memory=5KiB", 1, "a memory limit has to be a whole number of 4KiB pages"),
    ("submit a p cores=5", 1, "this submission is allowed more cores than the machine has"),
    ("submit a p memory=5GiB", 1, "this submission is allowed more memory than the machine has"),
  )

  expect_mistake(text, line, message)
}

test "a test takes its submission's limits and then its own, wherever its suite stands" {
  script = parse("""
    suite p total-elapsed=0s
      test only
    end
    submit a p suite=later cpu=2s output=1B
    submit b p suite=p
    limits processes=3
    suite later total-cpu=3s
      # Another suite's test may have the same name.
      test only n=5 cpu=4s cores=2
    end
    program p
    end
    """)

  [a, b] = script.submissions else panic("expected two submissions")
  expect a.suite == 1 and b.suite == 0
  [first, later] = script.suites else panic("expected two suites")
  expect first.total_cpu is none and first.total_elapsed == 0 and first.tests[0].n == 1
  expect later.total_cpu == 3_000_000 and later.total_elapsed is none and later.tests[0].n == 5
  expect later.tests[0].allowance(a.allowance)
    == Allowance { cores: 2, limits: Amounts { ..a.allowance.limits, cpu: 4_000_000 } }
}

test "a suite that nobody submits to needn't fit the machine" {
  text = "suite s; test t cores=5 memory=5GiB; end; program p; end; submit a p"
  expect parse_lines(text).suites.size == 1
}

test "a mistake in a suite is explained, with its line" {
  (text, line, message) = each(
    ("submit a p; submit b p suite=s", 2, "there's no suite named 's'"),
    ("suite s; end", 2, "a suite can't be empty"),
    ("suite s; test t; end; suite s", 4, "there's already a suite named 's'"),
    ("suite s; test t; test t", 3, "there's already a test named 't' in this suite"),
    ("suite s; test t n=0", 2, "expected more than zero, but found '0'"),
    ("suite s; test t processes=0", 2, "a submission needs one process"),
    ("suite s; test t memory=1B", 2, "a memory limit has to be a whole number of 4KiB pages"),
    ("suite s cpu=1s", 1, "expected total-cpu or total-elapsed, but found 'cpu'"),
    ("suite s; test", 2, "expected test NAME or end"),
    ("suite a/b", 1, "a name can only have ASCII letters, digits, '_', '-' and '.', unlike 'a/b'"),
    (
      "suite s; test n=2",
      2,
      "a name can only have ASCII letters, digits, '_', '-' and '.', unlike 'n=2'",
    ),
    (
      "suite s; test t; test u cores=3; end; machine cores=2; submit a p suite=s",
      3,
      "this test is allowed more cores than the machine has",
    ),
    (
      "submit a p suite=s; suite s; test t memory=5GiB; end",
      3,
      "this test is allowed more memory than the machine has",
    ),
    (
      "suite s; test t cores=1; end; submit a p suite=s cores=5",
      4,
      "this submission is allowed more cores than the machine has",
    ),
  )

  expect_mistake("{text}; program p; end", line, message)
}

test "a mistake in a timed loop is explained, with its line" {
  not_a_time = "expected a time such as 250us, 10ms or 1.5s, up to 1125899906.842624s, but found"
  (text, line, message) = each(
    ("repeat for; wait; end", 2, "expected repeat for TIME, but the length is missing"),
    ("repeat for 0ms; wait; end", 2, "expected more than zero, but found '0ms'"),
    ("repeat for 5; wait; end", 2, "{not_a_time} '5'"),
    ("repeat for n; wait; end", 2, "{not_a_time} 'n'"),
    ("repeat for 0.5us; wait; end", 2, "'0.5us' isn't a whole number of microseconds"),
    ("repeat for 1ms; end", 3, "a loop can't be empty"),
    ("forever; repeat for 1ms; repeat for 1ms; end; end; end", 5, "a loop can't be empty"),
    ("repeat for 1ms; repeat for 1ms; wait", 2, "this block has no 'end'"),
  )

  expect_mistake("program p; {text}; end", line, message)
}

// Every place for a time or a size, as a script whose last line ends just before it.
const time_places: List<Text> = [
  "machine slice=",
  "limits cpu=",
  "limits elapsed=",
  "submit a p at=",
  "submit a p cpu=",
  "submit a p elapsed=",
  "suite s total-cpu=",
  "suite s total-elapsed=",
  "suite s\ntest t cpu=",
  "suite s\ntest t elapsed=",
  "program p\ncompute ",
  "program p\nsleep ",
  "program p\nrepeat for ",
]

const size_places: List<Text> = [
  "machine memory=",
  "limits memory=",
  "limits output=",
  "submit a p memory=",
  "submit a p output=",
  "suite s\ntest t memory=",
  "suite s\ntest t output=",
  "program p\nallocate ",
  "program p\nprint ",
]

// Multiplies the decimal places as on paper, and sees whether they all come to 0.
fn comes_out_whole(decimals: Str, factor: Int) -> Bool {
  var carry = 0
  for digit in reverse decimals.bytes {
    product = Int(digit - '0') * factor + carry
    if product % 10 != 0 { return false }
    carry = product / 10
  }

  true
}

test "any time or size that's too fine is told why, wherever it stands" {
  (suffix, factor) = each(
    ("us", 1),
    ("ms", 1000),
    ("s", 1_000_000),
    ("B", 1),
    ("KiB", 1 << 10),
    ("MiB", 1 << 20),
    ("GiB", 1 << 30),
  )

  (places, unit) = if suffix.ends_with("B") {
    (size_places, "bytes")
  } else {
    (time_places, "microseconds")
  }

  var rng = random.new(factor)
  for size in 1..=25 {
    for figures in 0..=size {
      decimals = List.filled_by(figures, _ => "{rng.below(10)}").join("").pad_end(size, '0')
      word = "{"9".repeat(1 + rng.below(25))}.{decimals}{suffix}"
      if size <= 18 and comes_out_whole(decimals, factor) {
        expect Line(1, "")
            .amount("0.{decimals}{suffix}", Unit.from_name(unit) else panic("no unit"))
          <= factor
        continue
      }

      reason = if size > 18 {
        "has over 18 decimal places"
      } else {
        "isn't a whole number of {unit}"
      }

      for place in places {
        expect_mistake(place + word, place.lines().size, "'{word}' {reason}")
      }
    }
  }
}

test "a bad count, or a size that's malformed or too large, is told what's expected" {
  a_size = "a size such as 80B, 4KiB, 1.5MiB or 2GiB, up to 1048576GiB"
  a_count = "a whole number, up to 1125899906842624"
  zeros = "0".repeat(19)
  (step, word, expected) = each(
    ("print", "1048576.5GiB", a_size),
    ("print", "{"9".repeat(20)}B", a_size),
    ("print", "0.5us", a_size),
    ("print", ".5B", a_size),
    ("print", "1.B", a_size),
    ("print", "1.{zeros}.5B", a_size),
    ("print", "1.{zeros}GB", a_size),
    ("repeat", "1.5", a_count),
    ("repeat", "1.{zeros}", a_count),
  )

  expect_mistake("program p\n{step} {word}", 2, "expected {expected}, but found '{word}'")
}

test "a suite needs its end" {
  expect_mistake("\nsuite s\ntest t", 2, "this block has no 'end'")
}

fn expect_mistake(text: Str, line: Size, message: Str) {
  _ = parse_lines(text) catch Mistake(mistake) {
    expect mistake == Mistake { line, message }
    return
  }

  panic("the script was accepted")
}
