// Generated formulas, with a plain model of what each should give.
import matchers { Outcome, all_of, any_of, at, check, negate, none_of }

pub type Formula =
  | fact(u8, Bool)
  | denied(Formula)
  | all(List<Formula>)
  | any(List<Formula>)
  | neither(List<Formula>)
  | both(Formula, Formula)
  | either(Formula, Formula)
  | inside(u8, Formula)
  | named(Formula)

pub fn run(formula: Formula) -> Outcome {
  match formula {
    :fact(n, is_true) => check(is_true, "be {n}", "value {n}")
    :denied(inner) => negate(run(inner))
    :all(parts) => all_of(parts.map(run))
    :any(parts) => any_of(parts.map(run))
    :neither(parts) => none_of(parts.map(run))
    :both(a, b) => run(a).and(run(b))
    :either(a, b) => run(a).or(run(b))
    :inside(n, inner) => at(:index(n), run(inner))
    :named(inner) => run(inner).described_as("be fine")
  }
}

pub fn is_true(formula: Formula) -> Bool {
  match formula {
    :fact(_, truth) => truth
    :denied(inner) => not is_true(inner)
    :all(parts) => parts.all(is_true)
    :any(parts) => parts.any(is_true)
    :neither(parts) => not parts.any(is_true)
    :both(a, b) => is_true(a) and is_true(b)
    :either(a, b) => is_true(a) or is_true(b)
    :inside(_, inner) | :named(inner) => is_true(inner)
  }
}

// The lines that explain why `formula` isn't `wanted`, worked out without building a tree.
pub fn reasons(formula: Formula, wanted: Bool = true, path: Str = "") -> List<Text> {
  if is_true(formula) == wanted { return [] }
  prefix = if path.is_empty() { "" } else { "{path}: " }
  match formula {
    :fact(n, _) => [
      "{prefix}expected {if wanted { "to" } else { "not to" }} be {n}, found value {n}",
    ]
    :denied(inner) => reasons(inner, not wanted, path)
    :all([]) | :neither([]) => ["{prefix}expected not to be anything, found a value"]
    :any([]) => ["{prefix}expected to match an alternative, found no alternatives"]
    :all(parts) | :any(parts) => parts.flat_map(part => reasons(part, wanted, path))
    :neither(parts) => parts.flat_map(part => reasons(part, not wanted, path))
    // A chain that starts from an empty group of its own kind fills that group.
    :both(a, b) if is_empty_group(a, needs_all: true) => reasons(b, wanted, path)
    :either(a, b) if is_empty_group(a, needs_all: false) => reasons(b, wanted, path)
    :both(a, b) | :either(a, b) => reasons(a, wanted, path) + reasons(b, wanted, path)
    :inside(n, inner) => reasons(inner, wanted, "{path}[{n}]")
    :named(inner) => reasons(inner, wanted, path)
  }
}

fn is_empty_group(formula: Formula, needs_all: Bool, is_denied: Bool = false) -> Bool {
  match formula {
    :all([]) | :neither([]) => needs_all and not is_denied
    :any([]) => not needs_all and not is_denied
    :denied(inner) => is_empty_group(inner, needs_all, not is_denied)
    else => false
  }
}
