test "amounts are read exactly" {
  expect Unit.microseconds.parse("1.5s") == 1_500_000
  expect Unit.microseconds.parse("0.001ms") == 1
  expect Unit.bytes.parse("1.5MiB") == 1_572_864
  expect Unit.bytes.parse("1048576GiB") == max_amount
  expect Unit.count.parse("12") == 12
}

test "a time that's malformed, too fine or too long is refused" {
  word = each("", "5", "s", "-1s", "1.s", ".5s", "1.2.3s", "1KiB", "1é")
  expect Unit.microseconds.parse(word) fails :malformed
  expect Unit.microseconds.parse("0.5us") fails :not_whole
  expect Unit.microseconds.parse("1125899907s") fails :too_large
}

test "a huge number is refused without overflow" {
  digits = "9".repeat(each(18, 19, 20, 50))
  expect Unit.bytes.parse("{digits}GiB") fails :too_large
  if digits.size == 18 {
    expect Unit.bytes.parse("0.{digits}GiB") fails :not_whole
  } else {
    expect Unit.bytes.parse("0.{digits}GiB") fails :too_many_places
  }
}

test "amounts are shown in the largest unit that keeps them exact" {
  expect [0, 999, 1000, 1500, 10_000_000, 1_000_001].map(time => format_time(time))
    == ["0s", "999us", "1ms", "1.5ms", "10s", "1.000001s"]
  expect [0, 1025, 4096, 3 << 20, 1 << 30].map(size => format_size(size))
    == ["0B", "1025B", "4KiB", "3MiB", "1GiB"]
}

test "what's shown reads back the same" (unit: Unit, amount: Amount) {
  expect unit.parse(unit.format(amount)) == amount
}

test "a sum of times can be too large for an Int" {
  expect format_time(i128(Int.max_value()) * 1000 + 1) == "9223372036854775.807001s"
}
