// How a path and a line are written, and what's escaped in them. Reports, descriptions and printed
// failures all go through here.

part of matchers

// Writes a path as in `lines[2].payment(card).number`, where `card` is a variant's case.
pub fn path_text(path: [Step]) -> Text {
  var text = ""
  for step in path {
    match step {
      :field(name) => text.add(if text.is_empty() { "{name}" } else { ".{name}" })
      :case(name) => text.add("({name})")
      :index(index) => text.add("[{index}]")
      :key(key) => text.add("[{key}]")
      :position(Position { line, column, .. }) => {
        if not text.is_empty() { text.add(" at ") }
        text.add("line {line}, column {column}")
      }
    }
  }

  text
}

fn failure_line(path: [Step], expected: Expectation, found: Str) -> Text {
  about(path, "expected {expected}, found {found}")
}

// Makes one line about the part at `path`.
fn about(path: [Step], message: Str) -> Text {
  if path.is_empty() { printable(message) } else { printable("{path_text(path)}: {message}") }
}

// Escapes whatever could start a new line or control a terminal, since the data isn't trusted,
// and whatever a reader would overlook.
fn printable(text: Str) -> Text {
  claim is_plain_line(result) and hides_nothing(result)

  var escaped = ""
  for char in text.chars {
    match char {
      '\n' => escaped.add("\\n")
      '\r' => escaped.add("\\r")
      '\t' => escaped.add("\\t")
      _ if char.is_unsafe_to_print() or is_unseen(char) => escaped.add("\\u\{{Int(char).hex(1)}\}")
      else => escaped.push_char(char)
    }
  }

  escaped
}

// These look like a plain space, or like nothing. Joiners, variation selectors and combining
// accents are left out, so that emoji and scripts keep their look.
fn is_unseen(char: Char) -> Bool {
  char is '\u{a0}' | '\u{ad}' | '\u{2000}'..='\u{200b}' | '\u{202f}' | '\u{2060}' | '\u{feff}'
}

// There's no ASCII control character, such as a line break or an escape.
pub spec fn is_plain_line(text: [u8]) -> Bool {
  every byte in text { byte >= ' ' and byte != 0x7f }
}

// There's no ASCII control character but the line break.
pub spec fn is_plain_text(text: [u8]) -> Bool {
  every byte in text { byte == '\n' or (byte >= ' ' and byte != 0x7f) }
}

// None of the characters that rule 7 of NOTES.md lists is there to be overlooked.
pub spec fn hides_nothing(text: Str) -> Bool {
  every char in text.chars {
    not ([0xa0, 0xad, 0x202f, 0x2060, 0xfeff].has(Int(char)) or 0x2000 <= Int(char) <= 0x200b)
  }
}
