// The words and the layout of reports and descriptions.
import matchers { Outcome, all_of, any_of, at, check, negate }
import ./formulas { Formula, run }
import ./helpers { lines, reported_lines }

fn may_enter(is_adult: Bool) -> Outcome {
  age = at(:field("age"), check(is_adult, "be at least 18", if is_adult { "30" } else { "12" }))
  guardian =
    all_of([check(false, "be present", "none"), check(false, "have signed", "no signature")])
  is_banned = check(not is_adult, "be banned", if is_adult { "no ban" } else { "a ban" })
  age.or(at(:field("guardian"), guardian)).and(negate(is_banned))
}

test "a report keeps alternatives apart from what's needed anyway" {
  expect may_enter(false).report() == """
    expected at least one of these:
      - age: expected to be at least 18, found 12
      - guardian: expected to be present, found none
        guardian: expected to have signed, found no signature
    expected not to be banned, found a ban
    """
}

test "a description says what's expected, whatever was found" {
  expect may_enter(each(true, false)).description()
    == "(age should be at least 18 or (guardian should be present and guardian should have signed)) and it should not be banned"
}

test "a pass is explained by its description" {
  expect "{at(:field("n"), check(true, "be even", "2"))}" == "passed: n should be even"
}

test "a phrase of your own is the description, and heads the failures" {
  email = at(:field("email"), check(true, "contain @", "a@b").described_as("be an address"))
  expect email.description() == "email should be an address"
  expect negate(email).description() == "email should not be an address"
  expect negate(email).report() == """
    email: expected not to be an address:
      email: expected not to contain @, found a@b
    """
}

test "a choice inside a choice is indented under its bullet" {
  inner = any_of([check(false, "be 1", "0"), check(false, "be 2", "0")])
  expect any_of([inner, check(false, "be 3", "0")]).report() == """
    expected at least one of these:
      - expected at least one of these:
          - expected to be 1, found 0
          - expected to be 2, found 0
      - expected to be 3, found 0
    """
}

test "empty groups have words too" {
  expect all_of([]).report() == "passed: it should be anything"
  expect negate(all_of([])).report() == "expected not to be anything, found a value"
  expect any_of([]).report() == "expected to match an alternative, found no alternatives"
  expect negate(any_of([])).report() == "passed: it should not match an alternative"
}

test "apart from its headings, a report is the list of failures" (formula: Formula) {
  outcome = run(formula)
  if outcome.passed { return }
  expect reported_lines(outcome) == lines(outcome)
}

test "a group of one needs no parentheses" {
  even = any_of([check(true, "be even", "2")])
  expect all_of([even, even]).description() == "it should be even and it should be even"
}

test "alternatives that are joined by `or` make one list, however they're bracketed" {
  (one, two, three) =
    (check(false, "be 1", "0"), check(false, "be 2", "0"), check(false, "be 3", "0"))
  expect one.or(two.or(three)) == any_of([one, two, three])
  expect one.or(two).or(three) == any_of([one, two, three])
  expect one.or(two.and(three)).description()
    == "it should be 1 or (it should be 2 and it should be 3)"
}
