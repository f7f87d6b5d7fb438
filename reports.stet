// Why an outcome failed, in words, with headings and indents.

part of matchers

// The lines under a heading are indented by this much.
const indent_size = 2

// This begins each alternative. It's set in the margin, so that the alternative's first line starts
// in the same column as the rest.
const bullet = "- "

Outcome is Shown {
  fn text(self) -> Text { @report() }
}

// Explains the result. A failure has a line for each of `failures`, with alternatives listed under
// a heading. A pass has one line, which gives the description.
pub fn Outcome.report(self) -> Text {
  // No text can add a line, since the number of them follows from the tree's shape alone.
  claim break_count(result) + 1 == if @passed { 1 } else { line_count(self) }
  claim is_plain_text(result) and hides_nothing(result)

  if @passed { return "passed: {@description()}" }

  report = Report.of(self)
  proof breaks_between(report.lines)
  report.lines.join("\n")
}

// A failed check has a line, and so does the heading of a failed choice or of a phrase of your own.
pub spec fn line_count(outcome: Outcome) -> Int {
  claim if outcome.passed { result == 0 } else { result > 0 }

  if outcome.passed { return 0 }
  match outcome.node {
    :check(_) => 1
    :group(joint, parts) => parts.sum(part => line_count(part))
      + if joint.needs_all or parts.size == 1 { 0 } else { 1 }
    :at(_, inner) => line_count(inner)
    :described(_, inner) => 1 + line_count(inner)
  }
}

proof fn breaks_between(lines: [Text]) {
  require lines.size > 0, every line in lines { is_plain_line(line) }

  claim break_count(lines.join("\n")) == lines.size - 1
  claim is_plain_text(lines.join("\n"))

  if lines.size > 1 { breaks_between(lines[..lines.size - 1]) }
}

pub spec fn break_count(text: [u8]) -> Int { text.count(byte => byte == '\n') }

// `has_bullet` says that the next line begins an alternative.
type Report { lines: List<Text> = [], has_bullet: Bool = false }
  claim every line in @lines { is_plain_line(line) and hides_nothing(line) }

// Where a node's lines go. The first line of an alternative has a bullet.
data Layout { indent: Int, is_alternative: Bool = false }

fn Report.of(failed: Outcome) -> Report {
  require not failed.passed

  claim result.lines.size == line_count(failed)

  var report = Report {}, path = List<Step>()
  var waiting: List<Visit<Layout>> = [
    Visit { outcome: failed, path_size: 0, detail: Layout { indent: 0 } },
  ]
  while next_visit(edit waiting, edit path) is some(next) {
    decreases nodes_left(waiting)
    invariant report.lines.size + lines_left(waiting) == line_count(failed)
    invariant every visit in waiting {
      not visit.outcome.passed
        and 0 <= visit.detail.indent <= (indent_size + bullet.size) * report.lines.size
    }

    below = report.add_node(next.outcome.node, path, next.detail)
    go_below(edit waiting, next, below)
  }

  report
}

// Adds the node's own line, if it has one, and returns the layout of the nodes just below it.
fn Report.add_node(edit self, node: Node, path: [Step], layout: Layout) -> Layout {
  indent = layout.indent
  if layout.is_alternative { @has_bullet = true }
  match node {
    :check(leaf) => @add_line(indent, failure_line(path, leaf.expectation, leaf.found))
    :group(joint, parts) if not joint.needs_all and parts.size > 1 => {
      @add_line(indent, about(path, "expected at least one of these:"))
      return Layout { indent: indent + indent_size + bullet.size, is_alternative: true }
    }
    :described(label, _) => {
      @add_line(indent, about(path, "expected {label}:"))
      return Layout { indent: indent + indent_size }
    }
    :group(_, _) | :at(_, _) => {}
  }

  Layout { indent }
}

fn Report.add_line(edit self, indent: Size, line: Str) {
  proved require is_plain_line(line), hides_nothing(line)

  spaces = " ".repeat(if @has_bullet { indent - bullet.size } else { indent })
  @lines.push(if @has_bullet { "{spaces}{bullet}{line}" } else { "{spaces}{line}" })
  @has_bullet = false
}
