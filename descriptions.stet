// What an outcome expected, in one line.

part of matchers

// Says what was expected, in one line, as in
// `age should be at least 18 or guardian should be present`.
pub fn Outcome.description(self) -> Text {
  claim is_plain_line(result) and hides_nothing(result)

  printable(describe(self))
}

// A description that's being written. `pieces` are joined only at the end, since otherwise each
// level of a tree would copy all the words below it. `groups` are those around the next node.
// Inside an element, only the path from `path_start` on is named.
type Description {
  pieces: List<Text> = [],
  path: List<Step> = [],
  path_start: Size = 0,
  groups: List<DescribedGroup> = [],
  asked: List<Asked> = [],
}
  claim @path_start <= @path.size and are_in_order(@asked, @pieces.size)
  claim are_nested(@groups, @path.size, @asked.size)

// `begun` counts the parts that have been begun. The path to the group is from `path_start` to
// `path_end`, and its elements are in `asked` from `first_asked` on.
data DescribedGroup {
  joint: Joint,
  parts: [Outcome],
  begun: Size = 0,
  path_start: Size,
  path_end: Size,
  first_asked: Size,
}

// What was asked of the element at `step` is in the pieces from `heading` to that of the next. Each
// element is described only once, since doing that twice would double the work at every level of a
// tree. So its heading is left empty until all of them can be compared.
data Asked { step: Step, heading: Size }

// A nested group is put in parentheses, so that "and" and "or" can't be misread.
fn describe(outcome: Outcome) -> Text {
  var description = Description {}, next: read Outcome = outcome
  loop {
    decreases node_count(next) + description.undescribed_count()

    description.begin(next)
    while description.end_group() { decreases description.groups.size }

    next = description.next_part() else return description.pieces.join("")
  }
}

// Adds the words of a single check, or else opens a group.
fn Description.begin(edit self, outcome: Outcome) {
  from outcome

  claim @undescribed_count() < (old self).undescribed_count() + node_count(outcome)

  var next: read Outcome = outcome
  loop {
    decreases node_count(next)
    invariant node_count(next) <= node_count(outcome)

    match next.node {
      :check(Check { expectation, .. }) | :described(expectation, _) =>
        return @pieces.push(should(@path[@path_start..], expectation))
      :group(:all_of | :any_of, [only]) => next = only
      :group(joint, parts) => {
        if not @groups.is_empty() { @pieces.push("(") }
        return @groups.push(DescribedGroup {
          joint,
          parts,
          path_start: @path_start,
          path_end: @path.size,
          first_asked: @asked.size,
        })
      }
      // A position is where something was found, and no part of what was expected.
      :at(:position(_), inner) => next = inner
      :at(step, inner) => {
        @path.push(step)
        next = inner
      }
    }
  }
}

// Closes the innermost group if it has no more parts, and says whether it did.
fn Description.end_group(edit self) -> Bool {
  claim @undescribed_count() == (old self).undescribed_count()
  claim if result { @groups.size < (old @groups).size }
  claim result
    or @groups.last() is none
    or @groups.last() is some(group) and group.begun < group.parts.size

  if not (@groups.last() is some(last) and last.begun == last.parts.size) { return false }
  group = @groups.remove(@groups.size - 1)
  if group.joint is :every_element | :some_element {
    asked = @asked.split_off(group.first_asked)
    add_headings(group.joint, asked, @path[group.path_start..group.path_end], edit @pieces)
  }

  if not @groups.is_empty() { @pieces.push(")") }
  true
}

// Moves on to the innermost group's next part, and returns what's to be described of it.
fn Description.next_part(edit self) -> read Outcome? {
  claim if result is some(next) {
    node_count(next) + @undescribed_count() <= (old self).undescribed_count()
  }

  edit group = try @groups.last()
  part = group.parts[group.begun]
  group.begun += 1
  @path.truncate(group.path_end)
  if group.joint is :all_of | :any_of {
    @path_start = group.path_start
    if group.begun > 1 { @pieces.push(conjunction(group.joint)) }
    return part
  }

  :at(step, inner) = part.node else panic("an element's outcome begins with its index or key")
  @path_start = group.path_end
  @asked.push(Asked { step, heading: @pieces.size })
  @pieces.push("")
  inner
}

// Says once what was asked of the elements, unless that differs from one to the next, as it may
// when a matcher branches on what it finds.
fn add_headings(joint: Joint, asked: [Asked], path: [Step], edit pieces: List<Text>) {
  first = asked[0].heading
  words = words_for(0, asked, pieces)
  if every i in 1..asked.size { words_for(i, asked, pieces) == words } {
    scope = if joint.needs_all { "every element" } else { "some element" }
    owner = if path.is_empty() { "" } else { " of {path_text(path)}" }
    pieces.truncate(first + words.size)
    pieces[first] = "for {scope}{owner}, "
    return
  }

  for i, Asked { step, heading } in asked {
    closing = if i > 0 { "){conjunction(joint)}" } else { "" }
    pieces[heading] = "{closing}(for {path_text(path + [step])}, "
  }

  pieces.push(")")
}

fn words_for(i: Size, asked: [Asked], pieces: [Text]) -> [Text] {
  pieces[asked[i].heading..(asked.get(i + 1)?.heading else pieces.size)]
}

spec fn Description.undescribed_count(self) -> Int {
  claim result >= 0

  @groups.sum(
    group => group.parts[min(group.begun, group.parts.size)..].sum(part => node_count(part))
  )
}

spec fn are_in_order(asked: [Asked], piece_count: Int) -> Bool {
  every i, element in asked {
    element.heading < piece_count
      and every earlier in 0..i { asked[earlier].heading < element.heading }
  }
}

// Each group's share of the path and of `asked` comes before those of the groups inside it.
spec fn are_nested(groups: [DescribedGroup], path_size: Int, asked_count: Int) -> Bool {
  every i, group in groups {
    group.begun <= group.parts.size
      and group.parts.size > 0
      and (group.joint is :all_of | :any_of or every part in group.parts { part.node is :at(_, _) })
      and group.path_start <= group.path_end
      and group.comes_before(path_size, asked_count)
      and every inner in groups[i + 1..] { group.comes_before(inner.path_end, inner.first_asked) }
  }
}

spec fn DescribedGroup.comes_before(self, path_size: Int, asked_count: Int) -> Bool {
  @path_end <= path_size
    and @first_asked + (if @joint is :all_of | :any_of { 0 } else { @begun }) <= asked_count
}

fn conjunction(joint: Joint) -> Str {
  if joint.needs_all { " and " } else { " or " }
}

fn should(path: [Step], expectation: Expectation) -> Text {
  subject = if path.is_empty() { "it" } else { path_text(path) }
  "{subject} should {if expectation.is_negated { "not " } else { "" }}{expectation.phrase}"
}
