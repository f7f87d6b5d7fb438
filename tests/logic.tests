import matchers { Outcome, all_of, any_of, check, equals, negate, none_of }
import ./formulas { Formula, is_true, run }

expect all_of([]).passed and none_of([]).passed and not any_of([]).passed

test "the verdict is that of Boolean logic" (formula: Formula) {
  expect run(formula).passed == is_true(formula)
}

test "negating twice gives back the same tree" (formula: Formula) {
  expect negate(negate(run(formula))) == run(formula)
}

test "De Morgan's laws give the same tree on both sides" (formulas: List<Formula>) {
  parts = formulas.map(run)
  denials = parts.map(part => negate(part))
  expect negate(all_of(parts)).passed == any_of(denials).passed
  expect negate(any_of(parts)).passed == all_of(denials).passed

  // An empty group is a check, whose denial names it. wording.tests has the words.
  if parts.is_empty() { return }
  expect negate(all_of(parts)) == any_of(denials)
  expect negate(any_of(parts)) == all_of(denials)
}

test "the order of the parts doesn't change the verdict" (formulas: List<Formula>) {
  parts = formulas.map(run)
  expect any_of(parts.reversed()).passed == any_of(parts).passed
  expect all_of(parts.reversed()).passed == all_of(parts).passed
}

test "none_of denies each part, as denying any_of does" (first: Formula, second: Formula) {
  parts = [run(first), run(second)]
  expect none_of(parts) == negate(any_of(parts))
}

test "a chain that starts from an empty group leaves that out" {
  even = check(false, "be even", "3")
  expect all_of([]).and(even) == all_of([even]) and none_of([]).and(even) == all_of([even])
  expect any_of([]).or(even) == any_of([even])
  expect all_of([]).or(even).passed and not any_of([]).and(negate(even)).passed
}

fn zero_or_up_to(last: Size) -> List<Text> {
  others = any_of(List.filled_by(last, i => equals(-1, i + 1)))
  equals(-1, 0).or(others).report().lines().map(line => "{line}")
}

test "a group of 999 on the right of `or` is merged, and one of 1,000 stays a part of its own" {
  expect zero_or_up_to(999)
    == ["expected at least one of these:"]
      + List.filled_by(1_000, n => "  - expected to equal {n}, found -1")

  lines = zero_or_up_to(1_000)
  expect lines.size == 1_003
  expect lines[..4].join("\n") == """
    expected at least one of these:
      - expected to equal 0, found -1
      - expected at least one of these:
          - expected to equal 1, found -1
    """
}

test "a long chain stays flat" {
  var outcome = all_of([])
  for n in 0..100_000 { outcome = outcome.and(check(n != 7, "be lucky", "{n}")) }
  expect outcome.node is :group(:all_of, parts) and parts.size == 100_000
  expect negate(outcome).passed
}

test "a long chain that grows at its front can be reported and denied" {
  var outcome = all_of([])
  for n in 0..500_000 { outcome = check(n != 7, "be lucky", "{n}").and(outcome) }
  expect outcome.report() == "expected to be lucky, found 7"
  expect negate(outcome).passed
}

fn depth(outcome: Outcome) -> Int {
  match outcome.node {
    :check(_) => 1
    :group(_, parts) => 1 + (parts.map(depth).max() else 0)
    :at(_, inner) | :described(_, inner) => 1 + depth(inner)
  }
}

// A link of a chain is one check, or a group of them of the chain's own kind.
data Link { is_at_front: Bool, extra_count: Extra }
type Extra = Int where 0 <= it <= 3

// The checks are numbered outward from the first, so that their order can be seen.
test "a chain stays shallow and in order, whichever end it grows at" (
  first: Link,
  others: List<Link>,
  is_and: Bool,
) {
  links = [first] + others
  var chain = check(false, "be right", "0"), low = 0, high = 1
  for round in 0..2_000 {
    link = links[round % links.size]
    size = 1 + link.extra_count
    start = if link.is_at_front { low - size } else { high }
    low = min(low, start)
    high = max(high, start + size)

    checks = List.filled_by(size, i => check(false, "be right", "{start + i}"))
    var part = if size == 1 { checks[0] } else if is_and { all_of(checks) } else { any_of(checks) }
    if link.is_at_front { swap(edit chain, edit part) }
    chain = if is_and { chain.and(part) } else { chain.or(part) }
  }

  expect depth(chain) <= 20
  expect chain.failures().map(failure => failure.found)
    == List.filled_by(high - low, i => "{low + i}")
}
