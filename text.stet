// Matchers for text, which point to a position in it. They compare Chars exactly.

part of matchers

// A text of more than this many bytes is shown only around the position that matters.
const excerpt_size = 60

// A failure points to the first character that differs, or to where one of the texts ends.
pub fn equals_text(actual: Str, expected: Str) -> Outcome {
  claim result.passed == (actual == expected)

  if actual == expected {
    return check(true, "equal {excerpt(expected, 0)}", excerpt(actual, 0))
  }

  offset = actual.common_prefix(expected).size
  check_at(actual, offset, false, "equal {excerpt(expected, offset)}")
}

// A failure points to the first character that differs, or to the end of a text that's too short.
pub fn starts_with(actual: Str, prefix: Str) -> Outcome {
  claim result.passed == actual.starts_with(prefix)

  is_true = actual.starts_with(prefix)
  offset = if is_true { 0 } else { actual.common_prefix(prefix).size }
  check_at(actual, offset, is_true, "start with {excerpt(prefix, offset)}")
}

// A failure points to the last character that differs, or to the start of a text that's too short.
// If it's negated, it points to where the suffix begins.
pub fn ends_with(actual: Str, suffix: Str) -> Outcome {
  claim result.passed == actual.ends_with(suffix)

  is_true = actual.ends_with(suffix)
  shared = actual.common_suffix(suffix).size
  var before = actual[..actual.size - shared]
  if not is_true { _ = before.next_back() }
  check_at(actual, before.size, is_true, "end with {excerpt(suffix, suffix.size - shared)}")
}

// If it's negated, a failure points to the first place where `part` occurs.
pub fn contains(actual: Str, part: Str) -> Outcome {
  claim result.passed == actual.contains(part)

  phrase = "contain {excerpt(part, 0)}"
  offset = actual.find_bytes(part) else return check(false, phrase, excerpt(actual, 0))
  check_at(actual, offset, true, phrase)
}

// Passes if every character is allowed, and otherwise points to the first that isn't. `kind` names
// the allowed ones, as "digits" does.
pub fn has_only(actual: Str, kind: Str, is_allowed: fn(Char) -> Bool) -> Outcome {
  check_chars(actual, "have only {kind}", is_allowed)
}

// Passes if the text is empty or all whitespace, in the sense of `Str.is_blank`.
pub fn is_blank(actual: Str) -> Outcome {
  check_chars(actual, "be blank", char => "{char}".is_blank())
}

fn check_chars(text: Str, take phrase: Text, is_allowed: fn(Char) -> Bool) -> Outcome {
  var offset = 0
  for char in text.chars {
    if not is_allowed(char) { return check_at(text, offset, false, phrase) }
    offset += char.utf8_size()
  }

  check(true, phrase, excerpt(text, 0))
}

fn check_at(text: Str, offset: Size, is_true: Bool, take phrase: Text) -> Outcome {
  claim result.passed == is_true

  at(:position(position_in(text, offset)), check(is_true, phrase, excerpt(text, offset)))
}

fn position_in(text: Str, offset: Size) -> Position {
  before = text[..offset]
  last_line = before.cut_last('\n').1 else before
  Position { offset, line: before.count("\n") + 1, column: last_line.char_count() + 1 }
}

// Quotes the text, or the part of a long one that's around `offset`. An ellipsis outside the quotes
// marks each cut.
fn excerpt(text: Str, offset: Size) -> Text {
  if text.size <= excerpt_size { return shown(text) }
  start = offset - text[..offset].last_bytes(excerpt_size / 3).size
  kept = text[start..].first_bytes(excerpt_size)
  opening = if start > 0 { "…" } else { "" }
  closing = if start + kept.size < text.size { "…" } else { "" }
  "{opening}{shown(kept)}{closing}"
}
