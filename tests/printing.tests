// What's escaped in a report, a description or a printed failure.
import matchers { any_of, at, check, contains, equals, equals_text, every_element, negate }
import ./helpers { lines }

test "no text can add a line to a report" (name: Text, phrase: Text, found: Text, is_true: Bool) {
  report = at(:field(name), check(is_true, phrase, found).described_as(phrase)).report()
  expect report.count("\n") == if is_true { 0 } else { 1 }
  expect report.char_list().all(char => char == '\n' or not char.is_unsafe_to_print())
}

test "data can't start a new line or control the terminal" {
  [failure] = at(:field("a\nb"), check(false, "be\tok", "\r\u{1b}[2J\u{202e}")).failures()
    else panic("one check failed")
  expect "{failure}" == `a\nb: expected to be\tok, found \r\u{1b}[2J\u{202e}`
}

test "a byte order mark can be seen in a report" {
  expect equals_text("\u{feff}id", "id").report()
    == `line 1, column 1: expected to equal "id", found "\u{feff}id"`
}

test "a no-break space is escaped when it's printed, but not in a failure's fields" {
  outcome = equals("1\u{a0}000", "1 000")
  expect outcome.report() == `expected to equal "1 000", found "1\u{a0}000"`
  expect lines(outcome) == [outcome.report()]
  expect outcome.failures()[0].found == "\"1\u{a0}000\""
}

test "a zero-width space can be seen in a denial and in its description" {
  outcome = negate(contains("a\u{200b}b", "\u{200b}"))
  expect outcome.report()
    == `line 1, column 2: expected not to contain "\u{200b}", found "a\u{200b}b"`
  expect outcome.description() == `it should not contain "\u{200b}"`
}

test "emoji and accents keep their look" {
  text = "\u{1f469}\u{200d}\u{1f4bb} e\u{301}"
  expect equals(text, "x").report() == "expected to equal \"x\", found \"{text}\""
}

// Each place where a caller's text can end up has `text`, and is printed in each way that it can
// be.
fn printed_everywhere(text: Str) -> List<Text> {
  leaf = check(false, "be {text}", "a {text}")
  inner = at(:field("f{text}"), at(:case("c{text}"), at(:key("k{text}"), leaf)))
  outcome = at(:key(text), any_of([inner, inner.described_as("be called {text}")]))
  elements = at(:field("f{text}"), every_element([1], _ => outcome))
  var printed: List<Text> = [outcome.report(), negate(outcome).report(), elements.description()]
  printed.append(["{outcome}", "{outcome.failures()[0]}", "{outcome.failures()}"])
  outcome.verify() catch mismatch { printed.push("{mismatch}") }
  printed
}

const unseen = "\u{a0}\u{ad}\u{2000}\u{2001}\u{2002}\u{2003}\u{2004}\u{2005}\u{2006}\u{2007}"
  + "\u{2008}\u{2009}\u{200a}\u{200b}\u{202f}\u{2060}\u{feff}"

fn as_printed(char: Char) -> Text {
  match char {
    '\n' => `\n`
    '\r' => `\r`
    '\t' => `\t`
    _ if char.is_unsafe_to_print() or unseen.contains("{char}") => `\u{` + Int(char).hex(1) + "}"
    else => "{char}"
  }
}

test "in all of Unicode, just the unsafe and the unseen characters are escaped, wherever they are" {
  plane = each(0..17)
  chars = List.filled_by(0x1_0000, i => u32(plane * 0x1_0000 + i)).filter_map(Char.of)
  escaped = chars.map(as_printed).join("")
  printed = printed_everywhere(Text.from_chars(chars))
  for i, pattern in printed_everywhere("@") {
    is_right = printed[i] == pattern.replace("@", escaped)
    expect is_right
  }
}
