// README.md's examples, which have to run as they're shown.
import server/scenarios { run_command }
import ../main { with_tool }

const readme: [u8] = embed "../../README.md"
const examples = embed "../../examples/"

// Whether these lines are in README.md as a block of code, with a blank line on each side.
fn is_shown(lines: [Str]) -> Bool {
  block = lines.map(line => "    {line}".trim_end() + "\n").join("")
  readme.contains("\n\n{block}\n")
}

fn example(file: Str) -> Text {
  (_, bytes) = examples.first_where(((name, _)) => name == file) else panic("it's in examples/")
  bytes.utf8_lossy()
}

test "README.md shows each short example's script as it is" {
  expect is_shown(example(each("first.txt", "timed_loop.txt", "suite.txt", "trace.txt")).lines())
}

test "each example prints the lines that README.md shows" with scenarios {
  (file, arguments, from, to) = each(
    ("interview.txt", "", 0, 9),
    ("interview.txt", "", 21, 31),
    ("first.txt", "", 10, 11),
    ("timed_loop.txt", "", 0, 2),
    ("suite.txt", "", 0, 4),
    ("trace.txt", "--trace", 0, 10),
  )

  with_tool(() => {
    expect is_shown(run_command(arguments, input: example(file)).stdout.lines()[from..to])
  })
}
