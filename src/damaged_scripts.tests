// A damaged byte may be a semicolon, so this test doesn't go through the harness.
import ./command/suites { crowded_suite }
import ./host
import ./main { interview }
import ./script { parse }

test "a damaged script is refused or runs to its end" (position: u16, new_byte: u8?) {
  var input = copy each(interview, crowded_suite.bytes)
  index = Int(position) % input.size
  if new_byte is some(byte) { input[index] = byte } else { input.truncate(index) }
  script = parse(input.utf8_lossy()) catch _ { return }
  expect host.run(script, (_, _, _) => {}).size == script.submissions.size
}
