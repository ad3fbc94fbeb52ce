// Times, sizes and counts, as scripts and reports spell them. Nothing is rounded for display, since
// a verdict can turn on one microsecond or one byte.

// About 35 years in microseconds, or a pebibyte. It leaves room to add amounts without overflow.
pub const max_amount = 1 << 50
pub const page_bytes = 4096

pub type Amount = Int where 0 <= it <= max_amount
pub type Positive = Int where 1 <= it <= max_amount

// Microseconds on the host's clock, or summed over tests. No limit bounds these, and 8,192 of the
// longest sleeps would overflow an Int. Each timer adds about max_amount at most, so it would take
// some 2^77 of them to overflow this.
pub type LongTime = i128 where it >= 0

pub table Unit | example: Str {
  microseconds | "a time such as 250us, 10ms or 1.5s"
  bytes        | "a size such as 80B, 4KiB, 1.5MiB or 2GiB"
  count        | "a whole number"
}

table scale(unit: Unit, suffix: Str) -> Int? {
  :microseconds | "us"  => 1
  :microseconds | "ms"  => 1000
  :microseconds | "s"   => 1_000_000
  :bytes        | "B"   => 1
  :bytes        | "KiB" => 1 << 10
  :bytes        | "MiB" => 1 << 20
  :bytes        | "GiB" => 1 << 30
  :count        | ""    => 1
  _             | _     => none
}

const number_chars = ascii_set("0123456789.")

// Returns none unless the word comes to a whole number of this unit, in Amount's range.
pub fn Unit.parse(self, word: Str) -> Amount? {
  number_end = word.skip(0, number_chars)
  factor = i128(try scale(self, word[number_end..]))
  (whole, decimals) = word[..number_end].cut('.')
  var amount = factor * (try whole.parse_digits(10))
  if decimals is some(digits) {
    numerator = factor * (try digits.parse_digits(10))
    denominator = try 10.checked_pow(digits.size)
    if numerator % denominator != 0 { return none }
    amount += numerator / denominator
  }

  Amount.of(amount)
}

pub fn Unit.format(self, amount: Int) -> Text {
  match self {
    :microseconds => format_time(amount)
    :bytes => format_size(amount)
    :count => "{amount}"
  }
}

pub fn format_time(microseconds: i128) -> Text {
  match microseconds {
    1..=999 => "{microseconds}us"
    1000..=999_999 => "{decimal(microseconds, 3)}ms"
    else => "{decimal(microseconds, 6)}s"
  }
}

fn decimal(number: i128, places: u8) -> Text {
  one = 10.pow(places)
  "{number / one}.{Int(number % one).zero_pad(places)}".without_trailing_zeros()
}

// Uses the largest unit that divides the size.
fn format_size(bytes: Int) -> Text {
  for (suffix, size) in [("GiB", 1 << 30), ("MiB", 1 << 20), ("KiB", 1 << 10)] {
    if bytes > 0 and bytes % size == 0 { return "{bytes / size}{suffix}" }
  }

  "{bytes}B"
}
