// Generated formulas, with a plain model of what each should give.
import matchers { Outcome, all_of, any_of, at, check, negate, none_of }

pub type Formula =
  | fact(u8, Bool)
  | denied(Formula)
  | all(List<Formula>)
  | any(List<Formula>)
  | neither(List<Formula>)
  | both(Formula, Formula)
  | either(Formula, Formula)
  | inside(u8, Formula)

pub fn run(formula: Formula) -> Outcome {
  match formula {
    :fact(n, is_true) => check(is_true, "be {n}", "value {n}")
    :denied(inner) => negate(run(inner))
    :all(parts) => all_of(parts.map(run))
    :any(parts) => any_of(parts.map(run))
    :neither(parts) => none_of(parts.map(run))
    :both(a, b) => run(a).and(run(b))
    :either(a, b) => run(a).or(run(b))
    :inside(n, inner) => at(:index(n), run(inner))
  }
}

pub fn is_true(formula: Formula) -> Bool {
  match formula {
    :fact(_, truth) => truth
    :denied(inner) => not is_true(inner)
    :all(parts) => parts.all(is_true)
    :any(parts) => parts.any(is_true)
    :neither(parts) => not parts.any(is_true)
    :both(a, b) => is_true(a) and is_true(b)
    :either(a, b) => is_true(a) or is_true(b)
    :inside(_, inner) => is_true(inner)
  }
}
