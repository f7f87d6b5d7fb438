// Data that's as deep as rule 6 of NOTES.md allows.
//
// test/builds.sh also runs the tests with "browser" or "any depth" in their titles as JavaScript
// and as Wasm.
import matchers { Outcome, all_of, at, check, equals, every_element, in_any_order, negate }
import ./list_matchers { ListMatcher }
import ./threads { Comment, alike, same, thread }

test "a deep thread matches itself, and the denial of that fails" {
  comments = thread(each(48_000, 50_000))
  outcome = same(comments, comments)
  expect outcome.passed
  expect not negate(outcome).passed
}

test "a deep thread can be compared and shown whole" {
  expect not equals(thread(50_000, "Bo"), thread(50_000)).passed
}

test "every list matcher nests 50,000 deep" {
  (how, last_author) = (each(ListMatcher.all), each("Ann", "Bo"))
  expect alike(thread(50_000, last_author), thread(50_000), how).passed == (last_author == "Ann")
}

// It compares shifted pairs from deeper in the stack than those in place.
test "lined_up nests 50,000 deep with an extra element at every level" {
  var shifted = thread(1)
  for _ in 1..50_000 {
    shifted = Comment { author: "Ann", replies: [thread(1, "Bo"), shifted] }
  }

  expect not alike(shifted, thread(50_000), :lined_up).passed
}

type Wrapper = group | element | field | heading

// One failed check, under more nodes than the stack could hold calls.
fn deep_failure(wrapper: Wrapper) -> Outcome {
  var outcome = check(false, "be last", "a leaf")
  for _ in 0..1_000_000 {
    outcome = match wrapper {
      :group => all_of([outcome])
      :element => every_element([0], _ => replace(edit outcome, all_of([])))
      :field => at(:field("next"), outcome)
      :heading => outcome.described_as("be fine")
    }
  }

  outcome
}

test "an outcome of any depth can be denied" {
  expect negate(deep_failure(each(Wrapper.all))).passed
}

test "an outcome of any depth can be counted as a leftover" {
  outcome = deep_failure(each(Wrapper.all))
  expect not in_any_order([1], [2], (_, _) => outcome).passed
}

test "an outcome of any depth can list its failures" {
  expect deep_failure(each(Wrapper.all)).failures().map(failure => failure.found) == ["a leaf"]
}

// Each heading would add a line with a longer indent, which comes to a terabyte.
test "an outcome of any depth can be reported" {
  report = deep_failure(each(Wrapper.group, :element, :field)).report()
  expect report.ends_with("expected to be last, found a leaf")
}

test "an outcome of any depth can be described" {
  wrapper = each(Wrapper.all)
  expect deep_failure(wrapper).description().count("should be last")
    == if wrapper == :heading { 0 } else { 1 }
}

test "a browser's limit of 250 levels holds" {
  (comments, other) = (thread(250), thread(250, "Bo"))
  expect not alike(other, comments, each(ListMatcher.all)).passed
  expect same(other, comments).failures().size == 1
  expect negate(same(comments, comments)).report().count("author") == 250
  expect not equals(other, comments).passed
}
