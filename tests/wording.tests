import matchers {
  Mismatch, Outcome, all_of, any_of, at, check, contains, equals, equals_text, every_element,
  negate,
}
import ./formulas { Formula, run }
import ./helpers { lines, reported_lines }

fn may_enter(is_adult: Bool) -> Outcome {
  age = at(:field("age"), check(is_adult, "be at least 18", if is_adult { "30" } else { "12" }))
  guardian =
    all_of([check(false, "be present", "none"), check(false, "have signed", "no signature")])
  is_banned = check(not is_adult, "be banned", if is_adult { "no ban" } else { "a ban" })
  age.or(at(:field("guardian"), guardian)).and(negate(is_banned))
}

test "a report keeps alternatives apart from what's needed anyway" {
  expect may_enter(false).report() == """
    expected at least one of these:
      - age: expected to be at least 18, found 12
      - guardian: expected to be present, found none
        guardian: expected to have signed, found no signature
    expected not to be banned, found a ban
    """
}

test "a description says what's expected, whatever was found" {
  expect may_enter(each(true, false)).description()
    == "(age should be at least 18 or (guardian should be present and guardian should have signed)) and it should not be banned"
}

test "a pass is explained by its description" {
  expect "{at(:field("n"), check(true, "be even", "2"))}" == "passed: n should be even"
}

test "a phrase of your own is the description, and heads the failures" {
  email = at(:field("email"), check(true, "contain @", "a@b").described_as("be an address"))
  expect email.description() == "email should be an address"
  expect negate(email).description() == "email should not be an address"
  expect negate(email).report() == """
    email: expected not to be an address:
      email: expected not to contain @, found a@b
    """
}

test "a choice inside a choice is indented under its bullet" {
  inner = any_of([check(false, "be 1", "0"), check(false, "be 2", "0")])
  expect any_of([inner, check(false, "be 3", "0")]).report() == """
    expected at least one of these:
      - expected at least one of these:
          - expected to be 1, found 0
          - expected to be 2, found 0
      - expected to be 3, found 0
    """
}

test "empty groups have words too" {
  expect all_of([]).report() == "passed: it should be anything"
  expect negate(all_of([])).report() == "expected not to be anything, found a value"
  expect any_of([]).report() == "expected to match an alternative, found no alternatives"
  expect negate(any_of([])).report() == "passed: it should not match an alternative"
}

test "verify fails with the report" {
  expect may_enter(true).verify() succeeds
  expect check(false, "be even", "3").verify() fails Mismatch {
    report: "expected to be even, found 3",
  }
}

test "a test is given the report of a failure, and nothing for a pass" (formula: Formula) {
  outcome = run(formula)
  expect outcome.passed or outcome.test_report().trim_end() == outcome.report()
  expect (outcome.test_report() == "") == outcome.passed
}

test "apart from its headings, a report is the list of failures" (formula: Formula) {
  outcome = run(formula)
  if outcome.passed { return }
  expect reported_lines(outcome) == lines(outcome)
}

test "no text can add a line to a report" (name: Text, phrase: Text, found: Text, is_true: Bool) {
  report = at(:field(name), check(is_true, phrase, found).described_as(phrase)).report()
  expect report.count("\n") == if is_true { 0 } else { 1 }
  expect report.char_list().all(char => char == '\n' or not char.is_unsafe_to_print())
}

test "a group of one needs no parentheses" {
  even = any_of([check(true, "be even", "2")])
  expect all_of([even, even]).description() == "it should be even and it should be even"
}

expect "{Mismatch { report: "expected to be even, found 3" }}" == "expected to be even, found 3"

test "alternatives that are joined by `or` make one list, however they're bracketed" {
  (one, two, three) =
    (check(false, "be 1", "0"), check(false, "be 2", "0"), check(false, "be 3", "0"))
  expect one.or(two.or(three)) == any_of([one, two, three])
  expect one.or(two).or(three) == any_of([one, two, three])
  expect one.or(two.and(three)).description()
    == "it should be 1 or (it should be 2 and it should be 3)"
}

test "a byte order mark can be seen in a report" {
  expect equals_text("\u{feff}id", "id").report()
    == `line 1, column 1: expected to equal "id", found "\u{feff}id"`
}

test "a no-break space is escaped when it's printed, but not in a failure's fields" {
  outcome = equals("1\u{a0}000", "1 000")
  expect outcome.report() == `expected to equal "1 000", found "1\u{a0}000"`
  expect lines(outcome) == [outcome.report()]
  expect outcome.failures()[0].found == "\"1\u{a0}000\""
}

test "a zero-width space can be seen in a denial and in its description" {
  outcome = negate(contains("a\u{200b}b", "\u{200b}"))
  expect outcome.report()
    == `line 1, column 2: expected not to contain "\u{200b}", found "a\u{200b}b"`
  expect outcome.description() == `it should not contain "\u{200b}"`
}

test "emoji and accents keep their look" {
  text = "\u{1f469}\u{200d}\u{1f4bb} e\u{301}"
  expect equals(text, "x").report() == "expected to equal \"x\", found \"{text}\""
}

// Each place where a caller's text can end up has `text`, and is printed in each way that it can
// be.
fn printed_everywhere(text: Str) -> List<Text> {
  leaf = check(false, "be {text}", "a {text}")
  inner = at(:field("f{text}"), at(:case("c{text}"), at(:key("k{text}"), leaf)))
  outcome = at(:key(text), any_of([inner, inner.described_as("be called {text}")]))
  elements = at(:field("f{text}"), every_element([1], _ => outcome))
  var printed: List<Text> = [outcome.report(), negate(outcome).report(), elements.description()]
  printed.append(["{outcome}", "{outcome.failures()[0]}", "{outcome.failures()}"])
  outcome.verify() catch mismatch { printed.push("{mismatch}") }
  printed
}

const unseen = "\u{a0}\u{ad}\u{2000}\u{2001}\u{2002}\u{2003}\u{2004}\u{2005}\u{2006}\u{2007}"
  + "\u{2008}\u{2009}\u{200a}\u{200b}\u{202f}\u{2060}\u{feff}"

fn as_printed(char: Char) -> Text {
  match char {
    '\n' => `\n`
    '\r' => `\r`
    '\t' => `\t`
    _ if char.is_unsafe_to_print() or unseen.contains("{char}") => `\u{` + Int(char).hex(1) + "}"
    else => "{char}"
  }
}

test "in all of Unicode, just the unsafe and the unseen characters are escaped, wherever they are" {
  plane = each(0..17)
  chars = List.filled_by(0x1_0000, i => u32(plane * 0x1_0000 + i)).filter_map(Char.of)
  escaped = chars.map(as_printed).join("")
  printed = printed_everywhere(Text.from_chars(chars))
  for i, pattern in printed_everywhere("@") {
    is_right = printed[i] == pattern.replace("@", escaped)
    expect is_right
  }
}
