// Matchers for records, variants, collections and text. A matcher is a function that looks at a
// value straight away and returns an Outcome, which can be negated, combined and printed.
//
// This file has the Outcome and its logic. The parts have the rest.

pub module

import ./alignment { Difference, Grid, Search }
import ./pairing { Pairing }

// Denying and reading an outcome.
part negation
part walks
part failures
part printing
part reports
part descriptions
part verification

// Matchers for one value, and for its parts.
part values
part records
part text
part collections

// Matchers that set a list against a list of expectations.
part lists
part in_order
part repairs
part subsequences
part any_order
part pair_table
part leftovers

// A group with this many parts isn't merged into what comes before it, since moving them all at
// each link of a chain would take quadratic time. So a chain that grows at its front nests one
// group deeper for every this many parts.
const merge_limit = 1_000

// What a check asks for. The phrase follows "should" or "expected to", as "be at least 18" does.
pub data Expectation { phrase: Text, is_negated: Bool = false }

Expectation is Shown {
  fn text(self) -> Text {
    if @is_negated { "not to {@phrase}" } else { "to {@phrase}" }
  }
}

// One step from a value to a part of it. A map's key is kept as it's shown.
pub type Step = field(Text) | case(Text) | index(Size) | key(Text) | position(Position)

// A place in a text. The offset counts bytes from 0. The line and the column count from 1, and the
// column counts Chars.
pub data Position { offset: Size, line: Int, column: Int }

// How a group's verdict follows from those of its parts, and the words of the check that stands
// for it if it has none.
pub table Joint | needs_all: Bool | phrase_if_empty: Str          | found_if_empty: Str {
  all_of        | true            | "be anything"                 | "a value"
  any_of        | false           | "match an alternative"        | "no alternatives"
  every_element | true            | "have only matching elements" | "no elements"
  some_element  | false           | "have a matching element"     | "no elements"
}

// There's no case for negation, which `negate` pushes down to the checks. So whatever reads a tree
// can take each node's verdict at face value. A group is never empty, so every branch ends in a
// check. A tree may be deeper than the stack, so nothing here walks one by recursion.
pub type Node =
  | check(Check)
  | group(Joint, List<Outcome>)
  | at(Step, Outcome)
  | described(Expectation, Outcome)

// `is_true` says whether the phrase is true of what was found, even if it was meant not to be.
pub data Check { expectation: Expectation, is_true: Bool, found: Text }

// The result of matching. It keeps the checks that passed too, since negation turns them into the
// reasons for a failure.
pub type Outcome { pub readonly passed: Bool, pub readonly node: Node }
  claim @passed == verdict(@node)
  claim if @node is :group(_, parts) { parts.size > 0 }
  claim if @node is :group(:every_element | :some_element, parts) {
    every part in parts { part.node is :at(_, _) }
  }

Outcome is Equal

pub spec fn verdict(node: Node) -> Bool {
  match node {
    :check(Check { expectation, is_true, .. }) => is_true != expectation.is_negated
    :group(:all_of | :every_element, parts) => every part in parts { part.passed }
    :group(:any_of | :some_element, parts) => any part in parts { part.passed }
    :at(_, inner) | :described(_, inner) => inner.passed
  }
}

// The two trees have the same shape, paths and words, but each check asks for the opposite, and
// "all" has changed places with "any".
pub spec fn are_opposites(a: Outcome, b: Outcome) -> Bool {
  match a.node {
    :check(x) => b.node is :check(y)
      and y.expectation.denies(x.expectation)
      and y.is_true == x.is_true
      and y.found == x.found
    :group(joint, xs) => b.node is :group(other, ys)
      and other == opposite_joint(joint)
      and ys.size == xs.size
      and every i in 0..xs.size { are_opposites(xs[i], ys[i]) }
    :at(step, x) => b.node is :at(other, y) and other == step and are_opposites(x, y)
    :described(label, x) =>
      b.node is :described(other, y) and other.denies(label) and are_opposites(x, y)
  }
}

pub spec fn Expectation.denies(self, other: Expectation) -> Bool {
  @phrase == other.phrase and @is_negated != other.is_negated
}

// Makes a matcher of your own, as in `check(n % 2 == 0, "be even", "{n}")`. Word `found` so that
// it's right whether or not the check passes.
pub fn check(is_true: Bool, take phrase: Text, take found: Text) -> Outcome {
  claim result.passed == is_true

  expectation = Expectation { phrase }
  Outcome { passed: is_true, node: :check(Check { expectation, is_true, found }) }
}

// Passes if every part does, and so if there are none.
pub fn all_of(take parts: List<Outcome>) -> Outcome {
  claim result.passed == every part in old parts { part.passed }

  group(:all_of, parts)
}

// Passes if some part does, and so fails if there are none.
pub fn any_of(take parts: List<Outcome>) -> Outcome {
  claim result.passed == any part in old parts { part.passed }

  group(:any_of, parts)
}

// Passes if no part does.
pub fn none_of(take parts: List<Outcome>) -> Outcome {
  claim result.passed == every part in old parts { not part.passed }

  all_of(negate_each(parts))
}

pub fn Outcome.and(take self, take other: Outcome) -> Outcome {
  claim result.passed == ((old self).passed and (old other).passed)

  @joined(:all_of, other)
}

pub fn Outcome.or(take self, take other: Outcome) -> Outcome {
  claim result.passed == ((old self).passed or (old other).passed)

  @joined(:any_of, other)
}

// Says that `outcome` is about a part of the value, which puts `step` at the start of its paths.
pub fn at(take step: Step, take outcome: Outcome) -> Outcome {
  claim result.passed == (old outcome).passed
  claim result.node is :at(first, inner) and first == old step and inner == old outcome

  Outcome { passed: outcome.passed, node: :at(step, outcome) }
}

// Gives an outcome a phrase of its own, such as "be an email address". That becomes its
// description, and a heading over its failures in a report.
pub fn Outcome.described_as(take self, take phrase: Text) -> Outcome {
  claim result.passed == (old self).passed
  claim result.node is :described(label, inner)
    and label.phrase == old phrase
    and not label.is_negated
    and inner == old self

  Outcome { passed: @passed, node: :described(Expectation { phrase }, self) }
}

// With no parts there would be no check to blame, or for a denial to name, so it becomes one
// itself.
fn group(joint: Joint, take parts: List<Outcome>) -> Outcome {
  proved require joint is :all_of | :any_of or every part in parts { part.node is :at(_, _) }

  if parts.is_empty() {
    return check(joint.needs_all, joint.phrase_if_empty, joint.found_if_empty)
  }

  passed = if joint.needs_all {
    parts.all(part => part.passed)
  } else {
    parts.any(part => part.passed)
  }

  Outcome { passed, node: :group(joint, parts) }
}

// Whether this is the check that stands for a group of that kind with no parts.
fn Outcome.has_no_parts(self, joint: Joint) -> Bool {
  @node is :check(Check { expectation, is_true, found })
    and is_true == joint.needs_all
    and not expectation.is_negated
    and expectation.phrase == joint.phrase_if_empty
    and found == joint.found_if_empty
}

// Merges groups of the same kind, so that a long chain of `and` or `or` doesn't make a deep tree,
// whichever end it grows at.
fn Outcome.joined(take self, joint: Joint, take other: Outcome) -> Outcome {
  proved require joint is :all_of | :any_of

  passed = if joint.needs_all { @passed and other.passed } else { @passed or other.passed }
  var parts = if @has_no_parts(joint) { List<Outcome>() } else { @into_parts(joint) }
  if other.node is :group(_, later) and later.size < merge_limit {
    parts.append(other.into_parts(joint))
  } else {
    parts.push(other)
  }

  Outcome { passed, node: :group(joint, parts) }
}

// The parts of a group of that kind. Any other outcome is the only part.
fn Outcome.into_parts(take self, joint: Joint) -> List<Outcome> {
  if edit @node is :group(own, parts) and own == joint { return replace(edit parts, []) }
  [self]
}
