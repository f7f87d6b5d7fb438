import matchers { all_of, any_of, check, negate, none_of }
import ./formulas { Formula, is_true, run }

expect all_of([]).passed and none_of([]).passed and not any_of([]).passed

test "the verdict is that of Boolean logic" (formula: Formula) {
  expect run(formula).passed == is_true(formula)
}

test "negating twice gives back the same tree" (formula: Formula) {
  expect negate(negate(run(formula))) == run(formula)
}

test "De Morgan's laws give the same tree on both sides" (formulas: List<Formula>) {
  parts = formulas.map(run)
  denials = parts.map(part => negate(part))
  expect negate(all_of(parts)) == any_of(denials)
  expect negate(any_of(parts)) == all_of(denials)
}

test "the order of the parts doesn't change the verdict" (formulas: List<Formula>) {
  parts = formulas.map(run)
  expect any_of(parts.reversed()).passed == any_of(parts).passed
  expect all_of(parts.reversed()).passed == all_of(parts).passed
}

test "a long chain stays flat" {
  var outcome = all_of([])
  for n in 0..100_000 { outcome = outcome.and(check(n != 7, "be lucky", "{n}")) }
  expect outcome.node is :group(:all_of, parts) and parts.size == 100_000
  expect negate(outcome).passed
}
