// Outcomes in words: what was expected, and why it wasn't met.

part of matchers

// `stet test` lays a text out only if it has a line break and more than this many bytes. Otherwise
// it quotes it, on one line.
const laid_out_size = 120

// The failure of `verify`.
pub data Mismatch { report: Text }

Mismatch is Shown {
  fn text(self) -> Text { @report }
}

Outcome is Shown {
  fn text(self) -> Text { @report() }
}

// For a test, as in `expect outcome.test_report() == ""`. It's empty for a pass, and otherwise has
// the report and then a line of spaces, so that `stet test` shows even a short one line by line.
pub fn Outcome.test_report(self) -> Text {
  claim result.is_empty() == @passed
  claim @passed or result.starts_with(@report())

  if @passed { "" } else { "{@report()}\n{" ".repeat(laid_out_size)}" }
}

// Fails with the report unless the outcome passed, for a caller to catch.
pub fn Outcome.verify(self) fails Mismatch {
  claim fails == not @passed

  if not @passed { fail Mismatch { report: @report() } }
}

// Explains the result. A failure has a line for each of `failures`, with alternatives listed under
// a heading. A pass has one line, which gives the description.
pub fn Outcome.report(self) -> Text {
  // No text can add a line, since the number of them follows from the tree's shape alone.
  claim break_count(result) + 1 == if @passed { 1 } else { line_count(self) }
  claim is_plain_text(result) and hides_nothing(result)

  if @passed { return "passed: {@description()}" }

  report = Report.of(self)
  proof breaks_between(report.lines)
  report.lines.join("\n")
}

// Says what was expected, in one line, as in
// `age should be at least 18 or guardian should be present`.
pub fn Outcome.description(self) -> Text {
  claim is_plain_line(result) and hides_nothing(result)

  var path = List<Step>(), pieces = List<Text>()
  describe(self, edit path, edit pieces, is_nested: false)
  printable(pieces.join(""))
}

// A failed check has a line, and so does the heading of a failed choice or of a phrase of your own.
pub spec fn line_count(outcome: Outcome) -> Int {
  claim if outcome.passed { result == 0 } else { result > 0 }

  if outcome.passed { return 0 }
  match outcome.node {
    :check(_) => 1
    :group(joint, parts) => parts.sum(part => line_count(part))
      + if joint.needs_all or parts.size == 1 { 0 } else { 1 }
    :at(_, inner) => line_count(inner)
    :described(_, inner) => 1 + line_count(inner)
  }
}

proof fn breaks_between(lines: [Text]) {
  require lines.size > 0, every line in lines { is_plain_line(line) }

  claim break_count(lines.join("\n")) == lines.size - 1
  claim is_plain_text(lines.join("\n"))

  if lines.size > 1 { breaks_between(lines[..lines.size - 1]) }
}

// There's no ASCII control character but the line break.
pub spec fn is_plain_text(text: [u8]) -> Bool {
  every byte in text { byte == '\n' or (byte >= ' ' and byte != 0x7f) }
}

pub spec fn break_count(text: [u8]) -> Int { text.count(byte => byte == '\n') }

// `has_bullet` says that the next line begins an alternative.
type Report { lines: List<Text> = [], has_bullet: Bool = false }
  claim every line in @lines { is_plain_line(line) and hides_nothing(line) }

// A node that a report has yet to come to. The first `path_size` steps of the path lead to it.
data Unreported {
  outcome: read Outcome,
  path_size: Size,
  indent: Int,
  is_alternative: Bool = false,
}

fn Report.of(whole: Outcome) -> Report {
  claim result.lines.size == line_count(whole)

  var report = Report {}, path = List<Step>()
  var waiting: List<Unreported> = [Unreported { outcome: whole, path_size: 0, indent: 0 }]
  while waiting.pop() is some(Unreported { outcome, path_size, indent, is_alternative }) {
    invariant report.lines.size + lines_left(waiting) == line_count(whole)
    invariant every next in waiting { 0 <= next.indent <= 4 * report.lines.size }

    if outcome.passed { continue }
    path.truncate(path_size)
    if is_alternative { report.has_bullet = true }
    match outcome.node {
      :check(leaf) => report.add_line(indent, failure_line(path, leaf.expectation, leaf.found))
      :group(joint, parts) => {
        is_choice = not joint.needs_all and parts.size > 1
        if is_choice {
          report.add_line(indent, about(path, "expected at least one of these:"))
        }

        inner_indent = if is_choice { indent + 4 } else { indent }
        spec before = lines_left(waiting)
        for done, part in reverse parts {
          invariant lines_left(waiting) == before + parts[done..].sum(later => line_count(later))
          invariant every next in waiting { 0 <= next.indent <= 4 * report.lines.size }

          if part.passed { continue }
          waiting.push(Unreported {
            outcome: part,
            path_size,
            indent: inner_indent,
            is_alternative: is_choice,
          })
        }
      }
      :at(step, inner) => {
        path.push(step)
        waiting.push(Unreported { outcome: inner, path_size: path.size, indent })
      }
      :described(label, inner) => {
        report.add_line(indent, about(path, "expected {label}:"))
        waiting.push(Unreported { outcome: inner, path_size, indent: indent + 2 })
      }
    }
  }

  report
}

spec fn lines_left(waiting: [Unreported]) -> Int { waiting.sum(next => line_count(next.outcome)) }

fn Report.add_line(edit self, indent: Size, line: Str) {
  proved require is_plain_line(line), hides_nothing(line)

  spaces = " ".repeat(indent)
  @lines.push(if @has_bullet { "{spaces.trim_suffix("  ")}- {line}" } else { "{spaces}{line}" })
  @has_bullet = false
}

// Adds to `pieces`, which are joined only at the end, since otherwise each level of a tree would
// copy all the words below it. A nested group is put in parentheses, so that "and" and "or" can't
// be misread.
fn describe(outcome: Outcome, edit path: List<Step>, edit pieces: List<Text>, is_nested: Bool) {
  claim pieces.size >= (old pieces).size

  match outcome.node {
    :check(Check { expectation, .. }) | :described(expectation, _) =>
      pieces.push(should(path, expectation))
    :group(:all_of | :any_of, [only]) => describe(only, edit path, edit pieces, is_nested)
    :group(joint, parts) => {
      if is_nested { pieces.push("(") }
      match joint {
        :all_of | :any_of => for i, part in parts {
          if i > 0 { pieces.push(conjunction(joint)) }
          describe(part, edit path, edit pieces, is_nested: true)
        }
        :every_element | :some_element => describe_elements(joint, parts, path, edit pieces)
      }

      if is_nested { pieces.push(")") }
    }
    // A position is where something was found, and no part of what was expected.
    :at(:position(_), inner) => describe(inner, edit path, edit pieces, is_nested)
    :at(step, inner) => {
      path.push(step)
      describe(inner, edit path, edit pieces, is_nested)
      _ = path.pop()
    }
  }
}

// What was asked of the element at `step` is in the pieces after `heading` and before `end`.
data Asked { step: Step, heading: Size, end: Size } where heading < end

// Each element is described only once, since doing that twice would double the work at every level
// of a tree. So its heading is left empty until all of them can be compared.
fn describe_elements(joint: Joint, elements: [Outcome], path: [Step], edit pieces: List<Text>) {
  proved require elements.size > 0, every element in elements { element.node is :at(_, _) }

  claim pieces.size >= (old pieces).size

  var asked = List<Asked>()
  for element in elements {
    invariant every done in asked {
      (old pieces).size <= done.heading and done.end <= pieces.size
    }

    :at(step, inner) = element.node else panic("an element's outcome begins with its index or key")
    heading = pieces.size
    pieces.push("")
    var inner_path = List<Step>()
    describe(inner, edit inner_path, edit pieces, is_nested: true)
    asked.push(Asked { step, heading, end: pieces.size })
  }

  add_headings(joint, asked, path, edit pieces)
}

// Says once what was asked of the elements, unless that differs from one to the next, as it may
// when a matcher branches on what it finds.
fn add_headings(joint: Joint, asked: [Asked], path: [Step], edit pieces: List<Text>) {
  first = asked[0]
  words = pieces[first.heading..first.end]
  if asked[1..].all(other => pieces[other.heading..other.end] == words) {
    scope = if joint.needs_all { "every element" } else { "some element" }
    owner = if path.is_empty() { "" } else { " of {path_text(path)}" }
    pieces[first.heading] = "for {scope}{owner}, "
    pieces.truncate(first.end)
    return
  }

  for i, Asked { step, heading, .. } in asked {
    closing = if i > 0 { "){conjunction(joint)}" } else { "" }
    pieces[heading] = "{closing}(for {path_text(path + [step])}, "
  }

  pieces.push(")")
}

fn conjunction(joint: Joint) -> Str {
  if joint.needs_all { " and " } else { " or " }
}

fn should(path: [Step], expectation: Expectation) -> Text {
  subject = if path.is_empty() { "it" } else { path_text(path) }
  "{subject} should {if expectation.is_negated { "not " } else { "" }}{expectation.phrase}"
}
