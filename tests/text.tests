import matchers {
  Outcome, Position, at, contains, ends_with, equals_text, has_only, is_blank, negate, starts_with,
}
import random { Rng }
import ./helpers { failing }

test "a failure points to a line and a column" {
  expect equals_text("let é\nin x", "let é\nin y").report()
    == `line 2, column 4: expected to equal "let é\nin y", found "let é\nin x"`
  expect starts_with("héllo", "hé!").report()
    == `line 1, column 3: expected to start with "hé!", found "héllo"`
  expect ends_with("a.tsv", ".csv").report()
    == `line 1, column 3: expected to end with ".csv", found "a.tsv"`
  expect has_only("12x4", "digits", char => char.is_digit()).report()
    == `line 1, column 3: expected to have only digits, found "12x4"`
  expect is_blank(" \n x").report() == `line 2, column 2: expected to be blank, found " \n x"`
}

test "a denial points to what matched" {
  expect at(:field("note"), negate(contains("a TODO b TODO", "TODO"))).report()
    == `note at line 1, column 3: expected not to contain "TODO", found "a TODO b TODO"`
  expect negate(ends_with("a.exe", ".exe")).report()
    == `line 1, column 2: expected not to end with ".exe", found "a.exe"`
  expect negate(starts_with("#a", "#")).report()
    == `line 1, column 1: expected not to start with "#", found "#a"`
}

test "the whole text is blamed when no one place is at fault" {
  expect contains("abc", "x").report() == `expected to contain "x", found "abc"`
  expect negate(equals_text("a", "a")).report() == `expected not to equal "a", found "a"`
  expect negate(is_blank("")).report() == `expected not to be blank, found ""`
  expect negate(has_only("12", "digits", char => char.is_digit())).report()
    == `expected not to have only digits, found "12"`
}

test "a description leaves out the position" {
  expect at(:field("name"), contains(each("ab", "ba", ""), "a")).description()
    == `name should contain "a"`
}

test "a long text is shown around the difference" {
  (before, after) = ("a".repeat(1000), "z".repeat(1000))
  (near_before, near_after) = ("a".repeat(20), "z".repeat(39))
  expect equals_text("{before}X{after}", "{before}Y{after}").report()
    == "line 1, column 1001: expected to equal …\"{near_before}Y{near_after}\"…, found …\"{near_before}X{near_after}\"…"
}

test "a long prefix or suffix is shown around the difference too" {
  (before, after) = ("a".repeat(1000), "z".repeat(1000))
  (actual, other) = ("{before}X{after}", "{before}Y{after}")
  (near_before, near_after) = ("a".repeat(20), "z".repeat(39))
  found = "found …\"{near_before}X{near_after}\"…"
  expect starts_with(actual, other).report()
    == "line 1, column 1001: expected to start with …\"{near_before}Y{near_after}\"…, {found}"

  // The suffix is cut around the end of the character that differs.
  expect ends_with(actual, other[100..]).report()
    == "line 1, column 1001: expected to end with …\"{near_before[1..]}Y{near_after}z\"…, {found}"
}

test "a suffix that differs only in the length of a run shows the same excerpt twice" {
  sixty = "a".repeat(60)
  expect ends_with("a".repeat(100), "a".repeat(101)).report()
    == "line 1, column 1: expected to end with \"{sixty}\"…, found \"{sixty}\"…"
}

test "60 bytes are shown whole, and 61 are cut" {
  sixty = "0123456789".repeat(6)
  expect negate(contains("{sixty[..59]}!", "!")).failures()[0].found == "\"{sixty[..59]}!\""
  expect negate(contains("{sixty}!", "!")).failures()[0].found == "…\"{sixty[40..]}!\""
  expect contains("{sixty}!", "?").failures()[0].found == "\"{sixty}\"…"
}

test "an ellipsis marks just the ends that were cut" {
  (twenty, rest) = ("a".repeat(20), "z".repeat(39))
  expect negate(contains("{twenty}!{rest}z", "!")).failures()[0].found == "\"{twenty}!{rest}\"…"
  expect negate(contains("a{twenty}!{rest}", "!")).failures()[0].found == "…\"{twenty}!{rest}\""
}

test "a long text is shown from its start when no one place is at fault" {
  (long, start) = ("1{"0".repeat(99)}", "\"1{"0".repeat(59)}\"…")
  expect negate(equals_text(long, long)).report() == "expected not to equal {start}, found {start}"
  expect contains("", long).report() == "expected to contain {start}, found \"\""
  expect negate(has_only(long, "digits", char => char.is_digit())).report()
    == "expected not to have only digits, found {start}"
}

// é and è share their first byte, and é and ũ their last.
const alphabet: List<Char> = ['a', 'é', 'è', 'ũ', '\n', '🦆']
type Letter = Int where 0 <= it < 6

fn text_of(letters: [Letter]) -> Text { letters.map(letter => "{alphabet[letter]}").join("") }

// Where the outcome points, or where its denial does if it passed.
fn pointed(outcome: Outcome) -> Position? {
  failures = failing(outcome).failures()
  if failures[0].path is [:position(position)] { position } else { none }
}

fn position_of(letters: [Letter], index: Int) -> Position {
  var line = 1, column = 1
  for letter in letters[..index] {
    column += 1
    if alphabet[letter] == '\n' {
      line += 1
      column = 1
    }
  }

  Position { offset: text_of(letters[..index]).size, line, column }
}

fn shared_count(a: [Letter], b: [Letter]) -> Int {
  var count = 0
  while count < a.size and count < b.size and a[count] == b[count] { count += 1 }
  count
}

// The place of the longest beginning of `sought` that occurs, and how many letters that has.
fn best_place(letters: [Letter], sought: [Letter]) -> (Int, Int) {
  counts = List.filled_by(letters.size + 1, i => shared_count(letters[i..], sought))
  most = counts.max() else 0
  (counts.find(most) else 0, most)
}

fn searched_position(letters: [Letter], sought: [Letter]) -> Position? {
  (place, count) = best_place(letters, sought)
  if count == sought.size { return position_of(letters, place) }
  if text_of(sought[..count + 1]).size > 60 { position_of(letters, place + count) } else { none }
}

// The padding makes the texts long enough to be cut into excerpts.
test "positions agree with a walk over the characters" (
  x: List<Letter>,
  y: List<Letter>,
  padding: List<Letter>,
  is_long: Bool,
) {
  pad = if is_long { padding + List<Letter>.filled(20, 5) } else { padding }
  (a, b) = (pad + x + pad, pad + y + pad)
  (actual, expected) = (text_of(a), text_of(b))

  front = shared_count(a, b)
  expect pointed(equals_text(actual, expected))
    == if a == b { none } else { some(position_of(a, front)) }
  expect pointed(starts_with(actual, expected))
    == position_of(a, if front == b.size { 0 } else { front })

  back = shared_count(a.reversed(), b.reversed())
  blamed = if back == b.size or back == a.size { a.size - back } else { a.size - back - 1 }
  expect pointed(ends_with(actual, expected)) == position_of(a, blamed)

  expect pointed(contains(actual, text_of(y))) == searched_position(a, y)

  newline = has_only(actual, "one line", char => char != '\n')
  expect newline.passed == not a.has(4)
  expect pointed(newline) == a.find(4).map(i => position_of(a, i))
}

test "any texts can be matched" (actual: Text, other: Text) {
  expect equals_text(actual, other).passed == (actual == other)
  expect starts_with(actual + other, actual).passed and ends_with(actual + other, other).passed
  expect contains(actual, other).passed == actual.contains(other)
  expect is_blank(actual).passed == actual.is_blank()
}

expect is_blank("\u{a0}\u{feff}\t").passed

test "is_blank blames the first character that isn't blank" (count: u8, rest: Text) {
  blanks = " \u{a0}\n\u{2003}\t\u{feff}".repeat(count % 4)
  position = pointed(is_blank("{blanks}{each("x", "é", "\u{ad}", "🦆")}{rest}"))
  expect position?.offset == blanks.size
}

const rejected = "error: the row was rejected because its delivery address has no"

test "a long text that's nearly there is shown where it parts from the text" {
  expect contains("{rejected} city", "{rejected} postcode").report()
    == `line 1, column 65: expected to contain …"very address has no postcode", found …"very address has no city"`
  expect contains(rejected, "{rejected} postcode").report()
    == `line 1, column 64: expected to contain …"ivery address has no postcode", found …"ivery address has no"`
}

test "the description and the denial of a near miss show the text sought where they part" {
  outcome = contains("{rejected} city", "{rejected} postcode")
  expect outcome.description() == `it should contain …"very address has no postcode"`
  expect negate(outcome).report() == `passed: it should not contain …"very address has no postcode"`
}

test "a search has no position if the text sought is short, or its beginning isn't there" {
  expect contains("info: done", "{rejected} postcode").report()
    == `expected to contain "error: the row was rejected because its delivery address has"…, found "info: done"`
  expect contains("{rejected} city", "has no postcode").report()
    == `expected to contain "has no postcode", found "error: the row was rejected because its delivery address has"…`
}

test "a failed search points to the earliest of the longest beginnings" {
  expect contains("{rejected} city\n{rejected} post\n{rejected} posts", "{rejected} postcode")
      .report()
    == `line 2, column 69: expected to contain …" address has no postcode", found …" address has no post\nerror: the row was rejected because its"…`
}

// The text sought has from 45 to 90 bytes. The other is made of its beginnings, each with a letter
// after it, and the last may be cut short.
fn near_miss(edit rng: Rng) -> (List<Letter>, List<Letter>) {
  (size, letter_count) = (45 + rng.below(43), 1 + rng.below(6))
  var sought = List<Letter>(), letters = List<Letter>()
  while text_of(sought).size < size { sought.push(rng.below(letter_count)) }
  for _ in 0..=rng.below(4) {
    letters.extend(sought[..sought.size - rng.below(12)])
    letters.push(rng.below(6))
  }

  letters.truncate(letters.size - rng.below(2))
  (letters, sought)
}

test "a failed search never shows the same excerpt as expected and as found" (seed: u64) {
  var rng = random.new(seed)
  for _ in 0..20 {
    (letters, sought) = near_miss(edit rng)
    for failure in contains(text_of(letters), text_of(sought)).failures() {
      expect failure.expected.phrase != "contain {failure.found}"
    }
  }
}

test "a search for a long text agrees with trying it at every place" (seed: u64) {
  var rng = random.new(seed)
  for _ in 0..20 {
    (letters, sought) = near_miss(edit rng)
    (text, part) = (text_of(letters), text_of(sought))
    (place, count) = best_place(letters, sought)
    outcome = contains(text, part)
    expect outcome.passed == (count == sought.size)
    expect pointed(outcome) == searched_position(letters, sought)
    if not outcome.passed and pointed(outcome) is not none {
      unequal = equals_text(text, text_of(letters[..place]) + part)
      expect outcome.report() == unequal.report().replace("to equal", "to contain")
    }
  }
}
