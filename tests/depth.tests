// Data that's as deep as rule 6 of NOTES.md allows.
import matchers {
  Outcome, all_of, at, check, equals, every_element, field, has_matching, in_any_order, in_order,
  includes, includes_in_order, includes_run, lined_up, negate, some_element,
}

data Comment { author: Text, replies: List<Comment> }

fn author_of(comment: Comment) -> Str { comment.author }
fn replies_of(comment: Comment) -> [Comment] { comment.replies }
fn show(comment: Comment) -> Text { comment.author }

// Each comment is the only reply to the one before, and all but the last are by Ann.
fn thread(size: Size, last_author: Str = "Ann") -> Comment {
  var comment = Comment { author: last_author, replies: [] }
  for _ in 1..size { comment = Comment { author: "Ann", replies: [comment] } }
  comment
}

fn same(a: Comment, b: Comment) -> Outcome {
  all_of([
    field(a, "author", author_of, author => equals(author, b.author)),
    field(a, "replies", replies_of, replies => in_order(replies, b.replies, same, show, show)),
  ])
}

test "a deep thread matches itself, and the denial of that fails" {
  comments = thread(each(48_000, 50_000))
  outcome = same(comments, comments)
  expect outcome.passed
  expect not negate(outcome).passed
}

test "a deep thread can be compared and shown whole" {
  expect not equals(thread(50_000, "Bo"), thread(50_000)).passed
}

type Nesting =
  | in_order
  | lined_up
  | in_any_order
  | includes
  | includes_in_order
  | includes_run
  | every_element
  | some_element
  | has_matching

// Keeps only the verdict of each level, since some matchers copy the outcome of the one below.
fn alike(a: Comment, b: Comment, nesting: Nesting) -> Outcome {
  if a.replies.is_empty() { return equals(a.author, b.author) }
  others = b.replies[..]
  outcome = field(a, "replies", replies_of, replies => match nesting {
    :in_order => in_order(replies, others, (x, y) => alike(x, y, nesting), show, show)
    :lined_up => lined_up(replies, others, (x, y) => alike(x, y, nesting), show, show)
    :in_any_order => in_any_order(replies, others, (x, y) => alike(x, y, nesting), show, show)
    :includes => includes(replies, others, (x, y) => alike(x, y, nesting), show)
    :includes_in_order => includes_in_order(replies, others, (x, y) => alike(x, y, nesting), show)
    :includes_run => includes_run(replies, others, (x, y) => alike(x, y, nesting), show)
    :every_element => every_element(replies, x => alike(x, others[0], nesting))
    :some_element => some_element(replies, x => alike(x, others[0], nesting))
    :has_matching => has_matching(replies, 1, 1, x => alike(x, others[0], nesting))
  })

  check(outcome.passed, "be alike", a.author)
}

test "every list matcher nests 50,000 deep" {
  (nesting, last_author) = (each(Nesting.all), each("Ann", "Bo"))
  expect alike(thread(50_000, last_author), thread(50_000), nesting).passed
    == (last_author == "Ann")
}

// It compares shifted pairs from deeper in the stack than those in place.
test "lined_up nests 50,000 deep with an extra element at every level" {
  var shifted = thread(1)
  for _ in 1..50_000 {
    shifted = Comment { author: "Ann", replies: [thread(1, "Bo"), shifted] }
  }

  expect not alike(shifted, thread(50_000), :lined_up).passed
}

type Wrapper = group | element | field | heading

// One failed check, under more nodes than the stack could hold calls.
fn deep_failure(wrapper: Wrapper) -> Outcome {
  var outcome = check(false, "be last", "a leaf")
  for _ in 0..1_000_000 {
    outcome = match wrapper {
      :group => all_of([outcome])
      :element => every_element([0], _ => replace(edit outcome, all_of([])))
      :field => at(:field("next"), outcome)
      :heading => outcome.described_as("be fine")
    }
  }

  outcome
}

test "an outcome of any depth can be denied" {
  expect negate(deep_failure(each(Wrapper.all))).passed
}

test "an outcome of any depth can be counted as a leftover" {
  outcome = deep_failure(each(Wrapper.all))
  expect not in_any_order([1], [2], (_, _) => outcome).passed
}

test "an outcome of any depth can list its failures" {
  expect deep_failure(each(Wrapper.all)).failures().map(failure => failure.found) == ["a leaf"]
}

// Each heading would add a line with a longer indent, which comes to a terabyte.
test "an outcome of any depth can be reported" {
  report = deep_failure(each(Wrapper.group, :element, :field)).report()
  expect report.ends_with("expected to be last, found a leaf")
}

test "an outcome of any depth can be described" {
  wrapper = each(Wrapper.all)
  expect deep_failure(wrapper).description().count("should be last")
    == if wrapper == :heading { 0 } else { 1 }
}

// test/builds.sh runs this as JavaScript and as Wasm.
test "a browser's limit of 250 levels holds" {
  (comments, other) = (thread(250), thread(250, "Bo"))
  expect not alike(other, comments, each(Nesting.all)).passed
  expect same(other, comments).failures().size == 1
  expect negate(same(comments, comments)).report().count("author") == 250
  expect not equals(other, comments).passed
}
