// Why an outcome failed, in words, with headings and indents.

part of matchers

Outcome is Shown {
  fn text(self) -> Text { @report() }
}

// Explains the result. A failure has a line for each of `failures`, with alternatives listed under
// a heading. A pass has one line, which gives the description.
pub fn Outcome.report(self) -> Text {
  // No text can add a line, since the number of them follows from the tree's shape alone.
  claim break_count(result) + 1 == if @passed { 1 } else { line_count(self) }
  claim is_plain_text(result) and hides_nothing(result)

  if @passed { return "passed: {@description()}" }

  report = Report.of(self)
  proof breaks_between(report.lines)
  report.lines.join("\n")
}

// A failed check has a line, and so does the heading of a failed choice or of a phrase of your own.
pub spec fn line_count(outcome: Outcome) -> Int {
  claim if outcome.passed { result == 0 } else { result > 0 }

  if outcome.passed { return 0 }
  match outcome.node {
    :check(_) => 1
    :group(joint, parts) => parts.sum(part => line_count(part))
      + if joint.needs_all or parts.size == 1 { 0 } else { 1 }
    :at(_, inner) => line_count(inner)
    :described(_, inner) => 1 + line_count(inner)
  }
}

proof fn breaks_between(lines: [Text]) {
  require lines.size > 0, every line in lines { is_plain_line(line) }

  claim break_count(lines.join("\n")) == lines.size - 1
  claim is_plain_text(lines.join("\n"))

  if lines.size > 1 { breaks_between(lines[..lines.size - 1]) }
}

pub spec fn break_count(text: [u8]) -> Int { text.count(byte => byte == '\n') }

// `has_bullet` says that the next line begins an alternative.
type Report { lines: List<Text> = [], has_bullet: Bool = false }
  claim every line in @lines { is_plain_line(line) and hides_nothing(line) }

// A node that a report has yet to come to. The first `path_size` steps of the path lead to it.
data Unreported {
  outcome: read Outcome,
  path_size: Size,
  indent: Int,
  is_alternative: Bool = false,
}

fn Report.of(whole: Outcome) -> Report {
  claim result.lines.size == line_count(whole)

  var report = Report {}, path = List<Step>()
  var waiting: List<Unreported> = [Unreported { outcome: whole, path_size: 0, indent: 0 }]
  while waiting.pop() is some(Unreported { outcome, path_size, indent, is_alternative }) {
    decreases nodes_left(waiting)
    invariant report.lines.size + lines_left(waiting) == line_count(whole)
    invariant every next in waiting { 0 <= next.indent <= 4 * report.lines.size }

    if outcome.passed { continue }
    path.truncate(path_size)
    if is_alternative { report.has_bullet = true }
    match outcome.node {
      :check(leaf) => report.add_line(indent, failure_line(path, leaf.expectation, leaf.found))
      :group(joint, parts) => {
        is_choice = not joint.needs_all and parts.size > 1
        if is_choice {
          report.add_line(indent, about(path, "expected at least one of these:"))
        }

        inner_indent = if is_choice { indent + 4 } else { indent }
        spec before = waiting
        for done, part in reverse parts {
          invariant lines_left(waiting)
            == lines_left(before) + parts[done..].sum(later => line_count(later))
          invariant nodes_left(waiting)
            <= nodes_left(before) + parts[done..].sum(later => node_count(later))
          invariant every next in waiting { 0 <= next.indent <= 4 * report.lines.size }

          if part.passed { continue }
          waiting.push(Unreported {
            outcome: part,
            path_size,
            indent: inner_indent,
            is_alternative: is_choice,
          })
        }
      }
      :at(step, inner) => {
        path.push(step)
        waiting.push(Unreported { outcome: inner, path_size: path.size, indent })
      }
      :described(label, inner) => {
        report.add_line(indent, about(path, "expected {label}:"))
        waiting.push(Unreported { outcome: inner, path_size, indent: indent + 2 })
      }
    }
  }

  report
}

spec fn lines_left(waiting: [Unreported]) -> Int { waiting.sum(next => line_count(next.outcome)) }
spec fn nodes_left(waiting: [Unreported]) -> Int { waiting.sum(next => node_count(next.outcome)) }

fn Report.add_line(edit self, indent: Size, line: Str) {
  proved require is_plain_line(line), hides_nothing(line)

  spaces = " ".repeat(indent)
  @lines.push(if @has_bullet { "{spaces.trim_suffix("  ")}- {line}" } else { "{spaces}{line}" })
  @has_bullet = false
}
