// Matchers for text, which point to a position in it. They compare Chars exactly.

part of matchers

// A text of more than this many bytes is shown only around the position that matters.
const excerpt_size = 60

// A failure points to the first character that differs, or to where one of the texts ends.
pub fn equals_text(actual: Str, expected: Str) -> Outcome {
  claim result.passed == (actual == expected)
  claim result.passed
    or pointed_offset(result, actual) is some(offset) and part_ways_at(actual, expected, offset)
  claim never panics

  if actual == expected {
    return check(true, "equal {excerpt(expected, 0)}", excerpt(actual, 0))
  }

  offset = actual.common_prefix(expected).size
  check_at(actual, offset, false, "equal {excerpt(expected, offset)}")
}

// A failure points to the first character that differs, or to the end of a text that's too short.
pub fn starts_with(actual: Str, prefix: Str) -> Outcome {
  claim result.passed == actual.starts_with(prefix)
  claim pointed_offset(result, actual) is some(offset)
    and if result.passed { offset == 0 } else { part_ways_at(actual, prefix, offset) }
  claim never panics

  is_true = actual.starts_with(prefix)
  offset = if is_true { 0 } else { actual.common_prefix(prefix).size }
  check_at(actual, offset, is_true, "start with {excerpt(prefix, offset)}")
}

// A failure points to the last character that differs, or to the start of a text that's too short.
// If it's negated, it points to where the suffix begins.
pub fn ends_with(actual: Str, suffix: Str) -> Outcome {
  claim result.passed == actual.ends_with(suffix)
  claim pointed_offset(result, actual) is some(offset)
    and if result.passed { offset == actual.size - suffix.size }
  claim never panics

  is_true = actual.ends_with(suffix)
  shared = actual.common_suffix(suffix).size
  var before = actual[..actual.size - shared]
  if not is_true { _ = before.next_back() }
  check_at(actual, before.size, is_true, "end with {excerpt(suffix, suffix.size - shared)}")
}

// If it's negated, a failure points to the first place where `part` occurs. If a long `part` isn't
// there, but as much as an excerpt would show of it is, a failure points to where the two texts
// part, after the longest beginning that occurs.
pub fn contains(actual: Str, part: Str) -> Outcome {
  claim result.passed == actual.contains(part)

  // Users are promised 60. If this said `excerpt_size`, a change to that would go unnoticed.
  claim (pointed_offset(result, actual) is not none) == actual.contains(part.first_bytes(60))
  claim if pointed_offset(result, actual) is some(offset) {
    if result.passed {
      is_first_at(actual, part, offset)
    } else {
      any start in 0..=offset { is_longest_beginning(actual, part, start, offset - start) }
    }
  } else {
    not result.passed
  }

  claim never panics

  (start, size) = longest_beginning(actual, part)
    else return check(false, "contain {excerpt(part, 0)}", excerpt(actual, 0))
  if size == part.size {
    return check_at(actual, start, true, "contain {excerpt(part, 0)}")
  }

  check_at(actual, start + size, false, "contain {excerpt(part, size)}")
}

// The earliest place and the size of the longest beginning of `part` that's in `text`, or none if
// that's less than an excerpt shows.
//
// Each search is for one more character than was found, and goes on from there. Beginnings that
// keep growing can't overlap much, so together they take about as long as one search.
fn longest_beginning(text: Str, part: Str) -> (Size, Size)? {
  claim (result is not none) == text.contains(part.first_bytes(excerpt_size))
  claim if result is some((start, size)) {
    is_longest_beginning(text, part, start, size)
      and text.is_boundary(start)
      and text.is_boundary(start + size)
  }

  var size = part.first_bytes(excerpt_size).size
  var start = try text.find_bytes(part[..size])
  loop {
    decreases part.size - size
    invariant part.is_boundary(size) and is_first_at(text, part[..size], start)

    size += text[start + size..].common_prefix(part[size..]).size
    var rest = part[size..]
    if rest.next_char() is none { return (start, size) }
    longer = part.size - rest.size
    proof lies_no_earlier(text, part, start, size, longer)
    start += text[start..].find_bytes(part[..longer]) else return (start, size)
    size = longer
  }
}

// Passes if every character is allowed, and otherwise points to the first that isn't. `kind` names
// the allowed ones, as "digits" does.
pub fn has_only(actual: Str, kind: Str, is_allowed: fn(Char) -> Bool) -> Outcome {
  check_chars(actual, "have only {kind}", is_allowed)
}

// Passes if the text is empty or all whitespace, in the sense of `Str.is_blank`.
pub fn is_blank(actual: Str) -> Outcome {
  claim never panics

  check_chars(actual, "be blank", char => "{char}".is_blank())
}

fn check_chars(text: Str, take phrase: Text, is_allowed: fn(Char) -> Bool) -> Outcome {
  var offset = 0
  for char in text.chars {
    invariant text.is_boundary(offset) and _rest == text[offset..]
    invariant every i in 0..offset {
      if text.decode_char(i) is some((earlier, _)) { is_allowed(earlier) }
    }

    invariant (every each_char in text.chars { is_allowed(each_char) })
      == every later in _rest.chars { is_allowed(later) }

    prove text.decode_char(offset) is some((here, _)) and here == char
    if not is_allowed(char) { return check_at(text, offset, false, phrase) }
    offset += char.utf8_size()
  }

  check(true, phrase, excerpt(text, 0))
}

fn check_at(text: Str, offset: Size, is_true: Bool, take phrase: Text) -> Outcome {
  claim result.passed == is_true

  at(:position(position_in(text, offset)), check(is_true, phrase, excerpt(text, offset)))
}

fn position_in(text: Str, offset: Size) -> Position {
  claim result.offset == offset and is_place_in(text, result)

  before = text[..offset]
  last_line = before.cut_last('\n').1 else before
  Position { offset, line: before.count("\n") + 1, column: last_line.char_count() + 1 }
}

// Quotes the text, or the part of a long one that's around `offset`. An ellipsis outside the quotes
// marks each cut.
fn excerpt(text: Str, offset: Size) -> Text {
  if text.size <= excerpt_size { return shown(text) }
  start = offset - text[..offset].last_bytes(excerpt_size / 3).size
  kept = text[start..].first_bytes(excerpt_size)
  opening = if start > 0 { "…" } else { "" }
  closing = if start + kept.size < text.size { "…" } else { "" }
  "{opening}{shown(kept)}{closing}"
}

// The offset that an outcome points to, if its line and its column are that offset's in `text`.
pub spec fn pointed_offset(outcome: Outcome, text: [u8]) -> Int? {
  :at(:position(position), _) = outcome.node else return none
  if is_place_in(text, position) { Int(position.offset) } else { none }
}

pub spec fn is_place_in(text: [u8], position: Position) -> Bool {
  if not text.is_boundary(position.offset) { return false }
  before = text[..position.offset]
  line_start = (before.find_last('\n') else -1) + 1
  position.line == 1 + before.count(byte => byte == '\n')
    and position.column == 1 + before[line_start..].char_count()
}

// The texts are the same up to `offset`. There one of them ends, or they differ within 4 bytes, the
// size of the longest character. std doesn't claim enough of `common_prefix` to say more.
pub spec fn part_ways_at(a: [u8], b: [u8], offset: Int) -> Bool {
  size = min(a.size, b.size)
  0 <= offset <= size
    and a[..offset] == b[..offset]
    and (offset == size or any i in offset..min(offset + 4, size) { a[i] != b[i] })
}

pub spec fn is_first_at(text: [u8], part: [u8], offset: Int) -> Bool {
  appears_at(text, part, offset)
    and every earlier in 0..offset { not appears_at(text, part, earlier) }
}

// The first `size` bytes of `part` are whole characters that first occur at `start`, and no longer
// such beginning occurs anywhere.
pub spec fn is_longest_beginning(text: [u8], part: [u8], start: Int, size: Int) -> Bool {
  part.is_boundary(size)
    and is_first_at(text, part[..size], start)
    and every longer in size + 1..=part.size {
      if part.is_boundary(longer) {
        every place in 0..=text.size { not appears_at(text, part[..longer], place) }
      }
    }
}

// Wherever a beginning of `least` bytes or more occurs, so does that of `least`, which a search
// from `start` would find.
proof fn lies_no_earlier(text: [u8], part: [u8], start: Int, size: Int, least: Int) {
  require 0 <= size <= least <= part.size, is_first_at(text, part[..size], start)

  claim every longer in least..=part.size {
    every place in 0..=text.size {
      if appears_at(text, part[..longer], place) {
        place >= start and appears_at(text[start..], part[..least], place - start)
      }
    }
  }
}
