// Outcomes in words: what was expected, and why it wasn't met.

part of matchers

// `stet test` lays a text out only if it has a line break and more than this many bytes. Otherwise
// it quotes it, on one line.
const laid_out_size = 120

// The failure of `verify`.
pub data Mismatch { report: Text }

Mismatch is Shown {
  fn text(self) -> Text { @report }
}

Outcome is Shown {
  fn text(self) -> Text { @report() }
}

// For a test, as in `expect outcome.test_report() == ""`. It's empty for a pass, and otherwise has
// the report and then a line of spaces, so that `stet test` shows even a short one line by line.
pub fn Outcome.test_report(self) -> Text {
  claim result.is_empty() == @passed
  claim @passed or result.starts_with(@report())

  if @passed { "" } else { "{@report()}\n{" ".repeat(laid_out_size)}" }
}

// Fails with the report unless the outcome passed, for a caller to catch.
pub fn Outcome.verify(self) fails Mismatch {
  claim fails == not @passed

  if not @passed { fail Mismatch { report: @report() } }
}

// Explains the result. A failure has a line for each of `failures`, with alternatives listed under
// a heading. A pass has one line, which gives the description.
pub fn Outcome.report(self) -> Text {
  // No text can add a line, since the number of them follows from the tree's shape alone.
  claim break_count(result) + 1 == if @passed { 1 } else { line_count(self) }
  claim is_plain_text(result) and hides_nothing(result)

  if @passed { return "passed: {@description()}" }

  report = Report.of(self)
  proof breaks_between(report.lines)
  report.lines.join("\n")
}

// Says what was expected, in one line, as in
// `age should be at least 18 or guardian should be present`.
pub fn Outcome.description(self) -> Text {
  claim is_plain_line(result) and hides_nothing(result)

  printable(describe(self))
}

// A failed check has a line, and so does the heading of a failed choice or of a phrase of your own.
pub spec fn line_count(outcome: Outcome) -> Int {
  claim if outcome.passed { result == 0 } else { result > 0 }

  if outcome.passed { return 0 }
  match outcome.node {
    :check(_) => 1
    :group(joint, parts) => parts.sum(part => line_count(part))
      + if joint.needs_all or parts.size == 1 { 0 } else { 1 }
    :at(_, inner) => line_count(inner)
    :described(_, inner) => 1 + line_count(inner)
  }
}

proof fn breaks_between(lines: [Text]) {
  require lines.size > 0, every line in lines { is_plain_line(line) }

  claim break_count(lines.join("\n")) == lines.size - 1
  claim is_plain_text(lines.join("\n"))

  if lines.size > 1 { breaks_between(lines[..lines.size - 1]) }
}

// There's no ASCII control character but the line break.
pub spec fn is_plain_text(text: [u8]) -> Bool {
  every byte in text { byte == '\n' or (byte >= ' ' and byte != 0x7f) }
}

pub spec fn break_count(text: [u8]) -> Int { text.count(byte => byte == '\n') }

// `has_bullet` says that the next line begins an alternative.
type Report { lines: List<Text> = [], has_bullet: Bool = false }
  claim every line in @lines { is_plain_line(line) and hides_nothing(line) }

// A node that a report has yet to come to. The first `path_size` steps of the path lead to it.
data Unreported {
  outcome: read Outcome,
  path_size: Size,
  indent: Int,
  is_alternative: Bool = false,
}

fn Report.of(whole: Outcome) -> Report {
  claim result.lines.size == line_count(whole)

  var report = Report {}, path = List<Step>()
  var waiting: List<Unreported> = [Unreported { outcome: whole, path_size: 0, indent: 0 }]
  while waiting.pop() is some(Unreported { outcome, path_size, indent, is_alternative }) {
    decreases nodes_left(waiting)
    invariant report.lines.size + lines_left(waiting) == line_count(whole)
    invariant every next in waiting { 0 <= next.indent <= 4 * report.lines.size }

    if outcome.passed { continue }
    path.truncate(path_size)
    if is_alternative { report.has_bullet = true }
    match outcome.node {
      :check(leaf) => report.add_line(indent, failure_line(path, leaf.expectation, leaf.found))
      :group(joint, parts) => {
        is_choice = not joint.needs_all and parts.size > 1
        if is_choice {
          report.add_line(indent, about(path, "expected at least one of these:"))
        }

        inner_indent = if is_choice { indent + 4 } else { indent }
        spec before = waiting
        for done, part in reverse parts {
          invariant lines_left(waiting)
            == lines_left(before) + parts[done..].sum(later => line_count(later))
          invariant nodes_left(waiting)
            <= nodes_left(before) + parts[done..].sum(later => node_count(later))
          invariant every next in waiting { 0 <= next.indent <= 4 * report.lines.size }

          if part.passed { continue }
          waiting.push(Unreported {
            outcome: part,
            path_size,
            indent: inner_indent,
            is_alternative: is_choice,
          })
        }
      }
      :at(step, inner) => {
        path.push(step)
        waiting.push(Unreported { outcome: inner, path_size: path.size, indent })
      }
      :described(label, inner) => {
        report.add_line(indent, about(path, "expected {label}:"))
        waiting.push(Unreported { outcome: inner, path_size, indent: indent + 2 })
      }
    }
  }

  report
}

spec fn lines_left(waiting: [Unreported]) -> Int { waiting.sum(next => line_count(next.outcome)) }
spec fn nodes_left(waiting: [Unreported]) -> Int { waiting.sum(next => node_count(next.outcome)) }

fn Report.add_line(edit self, indent: Size, line: Str) {
  proved require is_plain_line(line), hides_nothing(line)

  spaces = " ".repeat(indent)
  @lines.push(if @has_bullet { "{spaces.trim_suffix("  ")}- {line}" } else { "{spaces}{line}" })
  @has_bullet = false
}

// A description that's being written. `pieces` are joined only at the end, since otherwise each
// level of a tree would copy all the words below it. `groups` are those around the next node.
// Inside an element, only the path from `path_start` on is named.
type Description {
  pieces: List<Text> = [],
  path: List<Step> = [],
  path_start: Size = 0,
  groups: List<DescribedGroup> = [],
  asked: List<Asked> = [],
}
  claim @path_start <= @path.size and are_in_order(@asked, @pieces.size)
  claim are_nested(@groups, @path.size, @asked.size)

// `begun` counts the parts that have been begun. The path to the group is from `path_start` to
// `path_end`, and its elements are in `asked` from `first_asked` on.
data DescribedGroup {
  joint: Joint,
  parts: [Outcome],
  begun: Size = 0,
  path_start: Size,
  path_end: Size,
  first_asked: Size,
}

// What was asked of the element at `step` is in the pieces from `heading` to that of the next. Each
// element is described only once, since doing that twice would double the work at every level of a
// tree. So its heading is left empty until all of them can be compared.
data Asked { step: Step, heading: Size }

// A nested group is put in parentheses, so that "and" and "or" can't be misread.
fn describe(outcome: Outcome) -> Text {
  var description = Description {}, next: read Outcome = outcome
  loop {
    decreases node_count(next) + description.nodes_left()

    description.begin(next)
    while description.end_group() { decreases description.groups.size }

    next = description.next_part() else return description.pieces.join("")
  }
}

// Adds the words of a single check, or else opens a group.
fn Description.begin(edit self, outcome: Outcome) {
  from outcome

  claim @nodes_left() < (old self).nodes_left() + node_count(outcome)

  var next: read Outcome = outcome
  loop {
    decreases node_count(next)
    invariant node_count(next) <= node_count(outcome)

    match next.node {
      :check(Check { expectation, .. }) | :described(expectation, _) =>
        return @pieces.push(should(@path[@path_start..], expectation))
      :group(:all_of | :any_of, [only]) => next = only
      :group(joint, parts) => {
        if not @groups.is_empty() { @pieces.push("(") }
        return @groups.push(DescribedGroup {
          joint,
          parts,
          path_start: @path_start,
          path_end: @path.size,
          first_asked: @asked.size,
        })
      }
      // A position is where something was found, and no part of what was expected.
      :at(:position(_), inner) => next = inner
      :at(step, inner) => {
        @path.push(step)
        next = inner
      }
    }
  }
}

// Closes the innermost group if it has no more parts, and says whether it did.
fn Description.end_group(edit self) -> Bool {
  claim @nodes_left() == (old self).nodes_left()
  claim if result { @groups.size < (old @groups).size }
  claim result
    or @groups.last() is none
    or @groups.last() is some(group) and group.begun < group.parts.size

  if not (@groups.last() is some(last) and last.begun == last.parts.size) { return false }
  group = @groups.remove(@groups.size - 1)
  if group.joint is :every_element | :some_element {
    asked = @asked.split_off(group.first_asked)
    add_headings(group.joint, asked, @path[group.path_start..group.path_end], edit @pieces)
  }

  if not @groups.is_empty() { @pieces.push(")") }
  true
}

// Moves on to the innermost group's next part, and returns what's to be described of it.
fn Description.next_part(edit self) -> read Outcome? {
  claim if result is some(next) { node_count(next) + @nodes_left() <= (old self).nodes_left() }

  edit group = try @groups.last()
  part = group.parts[group.begun]
  group.begun += 1
  @path.truncate(group.path_end)
  if group.joint is :all_of | :any_of {
    @path_start = group.path_start
    if group.begun > 1 { @pieces.push(conjunction(group.joint)) }
    return part
  }

  :at(step, inner) = part.node else panic("an element's outcome begins with its index or key")
  @path_start = group.path_end
  @asked.push(Asked { step, heading: @pieces.size })
  @pieces.push("")
  inner
}

// Says once what was asked of the elements, unless that differs from one to the next, as it may
// when a matcher branches on what it finds.
fn add_headings(joint: Joint, asked: [Asked], path: [Step], edit pieces: List<Text>) {
  first = asked[0].heading
  words = words_for(0, asked, pieces)
  if every i in 1..asked.size { words_for(i, asked, pieces) == words } {
    scope = if joint.needs_all { "every element" } else { "some element" }
    owner = if path.is_empty() { "" } else { " of {path_text(path)}" }
    pieces.truncate(first + words.size)
    pieces[first] = "for {scope}{owner}, "
    return
  }

  for i, Asked { step, heading } in asked {
    closing = if i > 0 { "){conjunction(joint)}" } else { "" }
    pieces[heading] = "{closing}(for {path_text(path + [step])}, "
  }

  pieces.push(")")
}

fn words_for(i: Size, asked: [Asked], pieces: [Text]) -> [Text] {
  pieces[asked[i].heading..(asked.get(i + 1)?.heading else pieces.size)]
}

spec fn Description.nodes_left(self) -> Int {
  claim result >= 0

  @groups.sum(
    group => group.parts[min(group.begun, group.parts.size)..].sum(part => node_count(part))
  )
}

spec fn are_in_order(asked: [Asked], piece_count: Int) -> Bool {
  every i, element in asked {
    element.heading < piece_count
      and every earlier in 0..i { asked[earlier].heading < element.heading }
  }
}

// Each group's share of the path and of `asked` comes before those of the groups inside it.
spec fn are_nested(groups: [DescribedGroup], path_size: Int, asked_count: Int) -> Bool {
  every i, group in groups {
    group.begun <= group.parts.size
      and group.parts.size > 0
      and (group.joint is :all_of | :any_of or every part in group.parts { part.node is :at(_, _) })
      and group.path_start <= group.path_end
      and group.comes_before(path_size, asked_count)
      and every inner in groups[i + 1..] { group.comes_before(inner.path_end, inner.first_asked) }
  }
}

spec fn DescribedGroup.comes_before(self, path_size: Int, asked_count: Int) -> Bool {
  @path_end <= path_size
    and @first_asked + (if @joint is :all_of | :any_of { 0 } else { @begun }) <= asked_count
}

fn conjunction(joint: Joint) -> Str {
  if joint.needs_all { " and " } else { " or " }
}

fn should(path: [Step], expectation: Expectation) -> Text {
  subject = if path.is_empty() { "it" } else { path_text(path) }
  "{subject} should {if expectation.is_negated { "not " } else { "" }}{expectation.phrase}"
}
