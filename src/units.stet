// Times, sizes and counts, as scripts and reports spell them. Nothing is rounded for display, since
// a verdict can turn on one microsecond or one byte.

// About 35 years in microseconds, or a pebibyte. It leaves room to add amounts without overflow.
pub const max_amount = 1 << 50
pub const page_bytes = 4096

pub type Amount = Int where 0 <= it <= max_amount
pub type Positive = Int where 1 <= it <= max_amount

// Microseconds on the host's clock, or summed over tests. No limit bounds these, and 8,192 of the
// longest sleeps would overflow an Int. Each timer adds about max_amount at most, so it would take
// some 2^77 of them to overflow this.
pub type LongTime = i128 where it >= 0

pub table Unit | example: Str {
  microseconds | "a time such as 250us, 10ms or 1.5s"
  bytes        | "a size such as 80B, 4KiB, 1.5MiB or 2GiB"
  count        | "a whole number"
}

table scale(unit: Unit, suffix: Str) -> Int? {
  :microseconds | "us"  => 1
  :microseconds | "ms"  => 1000
  :microseconds | "s"   => 1_000_000
  :bytes        | "B"   => 1
  :bytes        | "KiB" => 1 << 10
  :bytes        | "MiB" => 1 << 20
  :bytes        | "GiB" => 1 << 30
  :count        | ""    => 1
  _             | _     => none
}

const number_chars = ascii_set("0123456789.")

pub const max_decimal_places = 18

// Why a word isn't an amount. If several apply, it's the first.
pub type Refusal = malformed | too_many_places | not_whole | too_large

pub fn Unit.parse(self, word: Str) -> Amount {
  number_end = word.skip(0, number_chars)
  factor = i128(scale(self, word[number_end..]) else fail Refusal.malformed)
  (whole, decimals) = word[..number_end].cut('.')
  if whole.is_empty() { fail Refusal.malformed }

  fraction = if decimals is some(digits) { parse_fraction(digits, factor) } else { 0 }
  count = whole.parse_digits(10) else fail Refusal.too_large
  Amount.of(factor * count + fraction) else fail Refusal.too_large
}

// Returns the part of `factor` that these digits after a point stand for.
fn parse_fraction(digits: Str, factor: i128) -> i128 {
  if digits.is_empty() or digits.has('.') { fail Refusal.malformed }
  if digits.size > max_decimal_places { fail Refusal.too_many_places }

  numerator = factor * (digits.parse_digits(10) else panic("that many digits fit in an Int"))
  denominator = 10.pow(digits.size)
  if numerator % denominator != 0 { fail Refusal.not_whole }
  numerator / denominator
}

pub fn Unit.format(self, amount: Int) -> Text {
  match self {
    :microseconds => format_time(amount)
    :bytes => format_size(amount)
    :count => "{amount}"
  }
}

pub fn format_time(microseconds: i128) -> Text {
  match microseconds {
    1..=999 => "{microseconds}us"
    1000..=999_999 => "{decimal(microseconds, 3)}ms"
    else => "{decimal(microseconds, 6)}s"
  }
}

fn decimal(number: i128, places: u8) -> Text {
  one = 10.pow(places)
  "{number / one}.{Int(number % one).zero_pad(places)}".without_trailing_zeros()
}

// Uses the largest unit that divides the size.
fn format_size(bytes: Int) -> Text {
  for (suffix, size) in [("GiB", 1 << 30), ("MiB", 1 << 20), ("KiB", 1 << 10)] {
    if bytes > 0 and bytes % size == 0 { return "{bytes / size}{suffix}" }
  }

  "{bytes}B"
}
