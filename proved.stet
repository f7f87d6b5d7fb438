// The laws that relate several calls. This file is only here for its proofs, and the package's
// users can't import it.
//
// A function that takes a matcher is only proved for the matchers that the package gives it. So a
// function here may have no claim of its own, and just make the call that gets another's proved.
import ./matchers {
  Expectation, Failure, Outcome, Step, absent, all_of, any_of, are_opposites, at_least, at_most,
  between, check, element, entry, equals, every_element, every_entry, field, greater_than,
  has_matching, has_only, in_any_order, in_case, in_order, includes, includes_in_order,
  includes_run, is_blamed, is_case, is_or_denies, is_under, keeps_only, less_than, lined_up, negate,
  none_of, pointed_offset, present, satisfies, some_element, some_entry,
}

// --- Logic

pub proof fn negating_twice_changes_nothing(outcome: Outcome) {
  claim negate(negate(outcome)) == outcome

  opposite_of_opposite(outcome, negate(outcome), negate(negate(outcome)))
}

proof fn opposite_of_opposite(a: Outcome, b: Outcome, c: Outcome) {
  require are_opposites(a, b), are_opposites(b, c)

  claim a == c

  if a.node is :at(_, x) and b.node is :at(_, y) and c.node is :at(_, z) {
    opposite_of_opposite(x, y, z)
  }

  if a.node is :described(_, x) and b.node is :described(_, y) and c.node is :described(_, z) {
    opposite_of_opposite(x, y, z)
  }

  if a.node is :group(_, xs) and b.node is :group(_, ys) and c.node is :group(_, zs) {
    prove every i in 0..xs.size { xs[i] == zs[i] } by { opposite_of_opposite(xs[i], ys[i], zs[i]) }
  }
}

// What `negate` claims holds only of calls that return, and the prover can't rule out that one runs
// out of memory. So the first `require` says that the calls which made the denials did return.
pub proof fn de_morgan(parts: List<Outcome>, denials: List<Outcome>) {
  require every part in parts { negate(part) returns _ }
  require denials.size == parts.size, every i, part in parts { denials[i] == negate(part) }

  claim negate(all_of(parts)).passed == any_of(denials).passed
  claim negate(any_of(parts)).passed == all_of(denials).passed
}

pub proof fn order_is_ignored(parts: List<Outcome>, reordered: List<Outcome>) {
  require is_permutation(parts, reordered)

  claim any_of(parts).passed == any_of(reordered).passed
  claim all_of(parts).passed == all_of(reordered).passed
}

// --- Reading an outcome, and the reasons that it gives

// Makes each call that walks a whole tree, to prove that none panics or goes on forever, however
// deep the tree is.
pub fn any_outcome_can_be_read(outcome: Outcome) -> (List<Failure>, Text, Text) {
  claim never panics
  claim terminates

  (negate(outcome).failures(), outcome.report(), outcome.description())
}

// Whether `path` leads through nothing but nodes that passed to a check that did, which found
// `found`, and which asked for the opposite of `denial`.
pub spec fn has_matched(outcome: Outcome, path: [Step], denial: Expectation, found: Str) -> Bool {
  outcome.passed and match outcome.node {
    :check(leaf) => path.size == 0 and denial.denies(leaf.expectation) and found == leaf.found
    :group(_, parts) => any part in parts { has_matched(part, path, denial, found) }
    :at(step, inner) =>
      path.size > 0 and path[0] == step and has_matched(inner, path[1..], denial, found)
    :described(_, inner) => has_matched(inner, path, denial, found)
  }
}

pub proof fn a_denial_names_what_matched(outcome: Outcome, failure: Failure) {
  claim negate(outcome).failures().has(failure)
    == has_matched(outcome, failure.path, failure.expected, failure.found)

  blame_of_opposite(outcome, negate(outcome), failure.path, failure.expected, failure.found)
}

proof fn blame_of_opposite(a: Outcome, b: Outcome, path: [Step], denial: Expectation, found: Str) {
  require are_opposites(a, b)

  claim b.passed == not a.passed
  claim is_blamed(b, path, denial, found) == has_matched(a, path, denial, found)

  if a.node is :at(_, x) and b.node is :at(_, y) {
    blame_of_opposite(x, y, path[min(1, path.size)..], denial, found)
  }

  if a.node is :described(_, x) and b.node is :described(_, y) {
    blame_of_opposite(x, y, path, denial, found)
  }

  if a.node is :group(_, xs) and b.node is :group(_, ys) {
    prove every i in 0..xs.size {
      ys[i].passed == not xs[i].passed
        and is_blamed(ys[i], path, denial, found) == has_matched(xs[i], path, denial, found)
    } by {
      blame_of_opposite(xs[i], ys[i], path, denial, found)
    }
  }
}

// Whether the outcome gives this reason: as a failure of its own, or of its denial if it passed.
pub spec fn gives(outcome: Outcome, path: [Step], expected: Expectation, found: Str) -> Bool {
  is_blamed(outcome, path, expected, found) or has_matched(outcome, path, expected, found)
}

spec fn is_reason(outcome: Outcome, failure: Failure) -> Bool {
  gives(outcome, failure.path, failure.expected, failure.found)
}

// The failure is one of `inner`'s reasons, with `step` at the start of its path.
spec fn is_reason_at(step: Step, inner: Outcome, failure: Failure) -> Bool {
  failure.path.size > 0
    and failure.path[0] == step
    and gives(inner, failure.path[1..], failure.expected, failure.found)
}

pub proof fn reasons_are_what_is_listed(outcome: Outcome, failure: Failure) {
  claim is_reason(outcome, failure)
    == (outcome.failures().has(failure) or negate(outcome).failures().has(failure))

  a_denial_names_what_matched(outcome, failure)
}

// The reasons come from just the parts that agree with the verdict.
spec fn names_parts(outcome: Outcome, parts: [Outcome], failure: Failure) -> Bool {
  is_reason(outcome, failure)
    == any part in parts { part.passed == outcome.passed and is_reason(part, failure) }
}

pub proof fn groups_lose_no_reason(parts: List<Outcome>, failure: Failure) {
  require parts.size > 0

  claim names_parts(all_of(parts), parts, failure) and names_parts(any_of(parts), parts, failure)
  claim none_of(parts).failures().has(failure)
    == has_matched(any_of(parts), failure.path, failure.expected, failure.found)

  blame_of_opposite(any_of(parts), none_of(parts), failure.path, failure.expected, failure.found)
}

// A chain that starts from an empty group leaves that out.
pub proof fn chains_lose_no_reason(a: Outcome, b: Outcome, failure: Failure) {
  claim names_parts(a.and(b), if a == all_of([]) { [b][..] } else { [a, b][..] }, failure)
  claim names_parts(a.or(b), if a == any_of([]) { [b][..] } else { [a, b][..] }, failure)
}

// --- Values and text

pub proof fn comparisons_mean_what_they_say(n: Int, a: Int, b: Int) {
  claim equals(n, a).passed == (n == a)
  claim less_than(n, a).passed == (n < a) and at_most(n, a).passed == (n <= a)
  claim greater_than(n, a).passed == (n > a) and at_least(n, a).passed == (n >= a)
  claim between(n, a, b).passed == (a <= n <= b)
}

pub proof fn satisfies_asks_its_test(n: Int, accepted: Set<Int>) {
  claim satisfies(n, "be accepted", x => accepted.has(x)).passed == accepted.has(n)
}

pub fn has_only_asks_of_each(text: Str, allowed: Set<Char>) -> Outcome {
  claim result.passed == every char in text.chars { allowed.has(char) }
  claim result.passed
    or pointed_offset(result, text) is some(offset) and is_first_refused(text, offset, allowed)
  claim never panics

  has_only(text, "allowed ones", char => allowed.has(char))
}

spec fn is_first_refused(text: Str, offset: Int, allowed: Set<Char>) -> Bool {
  (every i in 0..offset {
    if text.decode_char(i) is some((earlier, _)) { allowed.has(earlier) }
  })
    and text.decode_char(offset) is some((char, _))
    and not allowed.has(char)
}

// --- Records, variants and optionals

// The laws on records, elements and counts use values that are already outcomes, and a matcher that
// returns them as they are. So they hold whatever is nested inside.
fn itself(outcome: Outcome) -> Outcome { outcome }

fn if_held(held: Outcome?) -> Outcome? { held }

pub proof fn field_adds_its_name(inner: Outcome, name: Str, failure: Failure) {
  spec outcome = field(inner, name, itself, itself)

  claim outcome.passed == inner.passed
  claim is_reason(outcome, failure) == is_reason_at(:field(name), inner, failure)
}

pub proof fn in_case_adds_its_name(held: Outcome?, name: Str, failure: Failure) {
  spec outcome = in_case(held, name, if_held, itself, _ => "shown")

  claim outcome.passed == (held is some(inner) and inner.passed)
  claim is_case(held, name, if_held, _ => "shown").passed == (held is not none)
  claim if held is some(inner) and inner != all_of([]) {
    is_reason(outcome, failure) == is_reason_at(:case(name), inner, failure)
  } else {
    outcome == is_case(held, name, if_held, _ => "shown")
  }
}

pub proof fn present_adds_nothing(held: Outcome?) {
  spec outcome = present(held, itself)

  claim outcome.passed == (held is some(inner) and inner.passed)
  claim absent(held, _ => "shown").passed == (held is none)
  claim if held is some(inner) and inner != all_of([]) {
    outcome == inner
  } else {
    outcome.node is :check(leaf) and leaf.expectation == Expectation { phrase: "be present" }
  }
}

// --- Elements and entries

pub proof fn element_adds_its_index(parts: [Outcome], index: Size, failure: Failure) {
  spec outcome = element(parts, index, itself)

  claim outcome.passed == (index < parts.size and parts[index].passed)
  claim is_reason(outcome, failure)
    == is_reason_at(:index(index), present(parts.get(index), itself), failure)
}

// The reasons come from just the elements that agree with the verdict.
spec fn names_elements(outcome: Outcome, parts: [Outcome], failure: Failure) -> Bool {
  if parts.size == 0 {
    return if is_reason(outcome, failure) { failure.path.size == 0 }
  }

  is_reason(outcome, failure) == any index, part in parts {
    part.passed == outcome.passed and is_reason_at(:index(index), part, failure)
  }
}

pub proof fn every_and_some_add_the_index(parts: [Outcome], failure: Failure) {
  spec of_every = every_element(parts, itself)
  spec of_some = some_element(parts, itself)

  claim of_every.passed == every part in parts { part.passed }
  claim of_some.passed == any part in parts { part.passed }
  claim names_elements(of_every, parts, failure) and names_elements(of_some, parts, failure)
}

fn key_text(key: Text) -> Text { key }

pub proof fn entry_adds_its_key(parts: Map<Text, Outcome>, key: Text, failure: Failure) {
  spec outcome = entry(parts, key, itself, key_text)

  claim outcome.passed == (parts.get(key) is some(part) and part.passed)
  claim is_reason(outcome, failure)
    == is_reason_at(:key(key), present(parts.get(key), itself), failure)
}

spec fn names_entries(outcome: Outcome, parts: Map<Text, Outcome>, failure: Failure) -> Bool {
  if parts.size == 0 {
    return if is_reason(outcome, failure) { failure.path.size == 0 }
  }

  is_reason(outcome, failure) == any key, part in parts {
    part.passed == outcome.passed and is_reason_at(:key(key), part, failure)
  }
}

pub proof fn every_and_some_add_the_key(parts: Map<Text, Outcome>, failure: Failure) {
  spec of_every = every_entry(parts, (_, part) => part, key_text)
  spec of_some = some_entry(parts, (_, part) => part, key_text)

  claim of_every.passed == every _, part in parts { part.passed }
  claim of_some.passed == any _, part in parts { part.passed }
  claim names_entries(of_every, parts, failure) and names_entries(of_some, parts, failure)
}

// --- Counts

spec fn passed_count(parts: [Outcome]) -> Int { parts.count(part => part.passed) }

pub fn a_count_names_its_elements(parts: [Outcome], least: Int, most: Int) -> Outcome {
  require least >= 0, most >= 0

  claim result.passed == (least <= passed_count(parts) <= most)
  claim every failure: Failure {
    names_one_kind(result, parts, passed_count(parts) >= least, failure)
  }

  // Nobody is sent to an element whose change would take the count further off.
  claim every failure: Failure {
    if is_blamed(result, failure.path, failure.expected, failure.found) {
      every index, part in parts {
        if failure.path.size > 0 and failure.path[0] == :index(index) {
          if passed_count(parts) < least { not part.passed } else { part.passed }
        }
      }
    }
  }

  claim never panics

  outcome = has_matching(parts, least, most, itself)
  spec has_enough = passed_count(parts) >= least
  prove any elements: List<Outcome> { holds_one_kind(outcome, elements, parts, has_enough) }
  prove every elements: List<Outcome> {
    every failure: Failure {
      if holds_one_kind(outcome, elements, parts, has_enough) {
        names_one_kind(outcome, parts, has_enough, failure)
      }
    }
  } by {
    names_what_it_holds(outcome, elements, parts, has_enough, failure)
  }

  outcome
}

// The reasons are those of the elements whose verdict is `passed`. If there's no such element, they
// lie at the list itself.
spec fn names_one_kind(outcome: Outcome, parts: [Outcome], passed: Bool, failure: Failure) -> Bool {
  if every part in parts { part.passed != passed } {
    return if is_reason(outcome, failure) { failure.path.size == 0 }
  }

  is_reason(outcome, failure) == any index, part in parts {
    part.passed == passed and is_reason_at(:index(index), part, failure)
  }
}

// `elements` are the parts under their indexes. Below its heading, the outcome keeps only those
// whose verdict is `passed`.
spec fn holds_one_kind(
  outcome: Outcome,
  elements: [Outcome],
  parts: [Outcome],
  passed: Bool,
) -> Bool {
  outcome.node is :described(_, inner)
    and keeps_only(inner, elements, passed)
    and elements.size == parts.size
    and every index, part in parts { is_under(elements[index], index, part) }
}

proof fn names_what_it_holds(
  outcome: Outcome,
  elements: [Outcome],
  parts: [Outcome],
  passed: Bool,
  failure: Failure,
) {
  require holds_one_kind(outcome, elements, parts, passed)

  claim names_one_kind(outcome, parts, passed, failure)

  prove every index, part in parts {
    elements[index].passed == part.passed
      and is_reason(elements[index], failure) == is_reason_at(:index(index), part, failure)
  }

  if outcome.node is :described(_, inner) and inner.node is :group(_, members) {
    prove is_reason(outcome, failure) == any member in members { is_reason(member, failure) }
    prove every member in members {
      every indexed in elements {
        if is_or_denies(member, indexed) {
          is_reason(member, failure) == is_reason(indexed, failure)
        }
      }
    } by {
      same_reasons(member, indexed, failure)
    }
  }
}

proof fn same_reasons(a: Outcome, b: Outcome, failure: Failure) {
  require is_or_denies(a, b)

  claim is_reason(a, failure) == is_reason(b, failure)

  if a != b {
    blame_of_opposite(b, a, failure.path, failure.expected, failure.found)
  }
}

pub proof fn a_count_ignores_order(parts: [Outcome], reordered: [Outcome], least: Int, most: Int) {
  require is_permutation(parts, reordered), least >= 0, most >= 0

  claim has_matching(parts, least, most, itself).passed
    == has_matching(reordered, least, most, itself).passed
}

// --- A list against expectations

// Here an element is a table of its outcome for each expectation.
fn outcome_for(outcomes: Map<Int, Outcome>, expectation: Int) -> Outcome {
  outcomes.get(expectation) else all_of([])
}

// This isn't a lemma, since one would also have to prove that the heading's text can't get too
// long.
pub fn in_order_adds_the_index(actual: [Map<Int, Outcome>], expected: [Int]) -> Outcome {
  claim result.passed
    == (actual.size == expected.size
      and every i in 0..actual.size { outcome_for(actual[i], expected[i]).passed })

  claim every i in 0..min(actual.size, expected.size) {
    names_element(result, i, outcome_for(actual[i], expected[i]))
  }

  claim never panics

  in_order(actual, expected, outcome_for, _ => "shown")
}

// The reasons at `index` are those of `part` if it agrees with the verdict, and otherwise none.
spec fn names_element(outcome: Outcome, index: Size, part: Outcome) -> Bool {
  every failure: Failure {
    if failure.path.size > 0 and failure.path[0] == :index(index) {
      is_reason(outcome, failure)
        == (part.passed == outcome.passed and is_reason_at(:index(index), part, failure))
    }
  }
}

// `lined_up` has its claims on itself.
pub fn lined_up_by_table(actual: [Map<Int, Outcome>], expected: [Int]) -> Outcome {
  lined_up(actual, expected, outcome_for, _ => "shown")
}

// These three matchers have the claims about their verdicts on themselves.
pub fn includes_names_what_matched(actual: [Map<Int, Outcome>], expected: [Int]) -> Outcome {
  claim if result.passed and expected.size > 0 { names_only_matches(result, actual, expected) }

  includes(actual, expected, outcome_for)
}

pub fn gaps_name_what_matched(actual: [Map<Int, Outcome>], expected: [Int]) -> Outcome {
  claim if result.passed and expected.size > 0 { names_only_matches(result, actual, expected) }
  claim never panics

  includes_in_order(actual, expected, outcome_for)
}

pub fn a_run_names_what_matched(actual: [Map<Int, Outcome>], expected: [Int]) -> Outcome {
  claim if result.passed and expected.size > 0 { names_only_matches(result, actual, expected) }

  includes_run(actual, expected, outcome_for)
}

spec fn names_only_matches(outcome: Outcome, actual: [Map<Int, Outcome>], expected: [Int]) -> Bool {
  every failure: Failure {
    if is_reason(outcome, failure) { is_in_a_match(actual, expected, failure) }
  }
}

// The failure is a reason why some element met some expectation, under that element's index.
spec fn is_in_a_match(actual: [Map<Int, Outcome>], expected: [Int], failure: Failure) -> Bool {
  any index, outcomes in actual {
    any expectation in expected {
      outcome_for(outcomes, expectation).passed
        and is_reason_at(:index(index), outcome_for(outcomes, expectation), failure)
    }
  }
}

// This looks its verdict up in a table, so it may accept any set of pairs. But it makes just one
// check, so it doesn't stand for a matcher with a larger outcome, as `outcome_for` does.
fn looked_up(accepted: Set<(Int, Int)>, a: Int, b: Int) -> Outcome {
  check(accepted.has((a, b)), "be accepted", "")
}

// `in_any_order` and `includes` have the claims about their verdicts on themselves.
pub fn in_any_order_by_table(actual: [Int], expected: [Int], accepted: Set<(Int, Int)>) -> Outcome {
  claim never panics

  in_any_order(actual, expected, (a, b) => looked_up(accepted, a, b))
}

pub fn includes_by_table(actual: [Int], expected: [Int], accepted: Set<(Int, Int)>) -> Outcome {
  claim never panics

  includes(actual, expected, (a, b) => looked_up(accepted, a, b))
}
