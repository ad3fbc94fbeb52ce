// One line of a script, split into words, and the mistakes that can be found in it.
import ./units { Amount, Positive, Unit, max_amount, max_decimal_places }

pub data Mistake { line: Size, message: Text }

pub data Line { number: Size, words: List<Str> }

pub fn Line.new(number: Size, text: Str) -> Line {
  (before_comment, _) = text.cut('#')
  Line { number, words: before_comment.words().list() }
}

pub fn Line.mistake(self, take message: Text) -> Mistake { Mistake { line: @number, message } }

pub fn Line.amount(self, word: Str, unit: Unit) -> Amount {
  unit.parse(word) catch refusal {
    fail @mistake(match (unit, refusal) {
      (:count, _) | (_, :malformed | :too_large) =>
        "expected {unit.example}, up to {unit.format(max_amount)}, but found '{word}'"
      (_, :too_many_places) => "'{word}' has over {max_decimal_places} decimal places"
      (_, :not_whole) => "'{word}' isn't a whole number of {unit.name}"
    })
  }
}

pub fn Line.positive(self, word: Str, unit: Unit) -> Positive {
  Positive.of(@amount(word, unit)) else fail @mistake("expected more than zero, but found '{word}'")
}

const name_chars = ascii_set_where(c => c is 'a'..='z' | 'A'..='Z' | '0'..='9' | '_' | '-' | '.')

pub fn Line.name(self, word: Str) -> Text {
  if word.skip(0, name_chars) < word.size {
    fail @mistake("a name can only have ASCII letters, digits, '_', '-' and '.', unlike '{word}'")
  }

  word
}

// Reads the words from `start` on as KEY=VALUE.
pub fn Line.settings(self, start: Size) -> List<(Str, Str)> {
  var settings = List<(Str, Str)>(), keys = Set<Text>()
  for word in @words[start..] {
    (key, some(value)) = word.cut('=') else fail @mistake("expected KEY=VALUE, but found '{word}'")
    if keys.has(key) { fail @mistake("'{key}' is given twice") }
    keys.add(key)
    settings.push((key, value))
  }

  settings
}
