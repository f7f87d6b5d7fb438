// Matchers for one value: equality and ordering.
//
// Each takes functions to compare and to show its type. They can be left out for a type that has
// `==` or `<`, and that can be interpolated.

part of matchers

// How one value compares with another. A NaN is unordered, and so fails every bound.
pub type Order = less | equal | greater | unordered

// The default for `show`. It puts text in quotes, so that "1" isn't taken for 1, nor "a " for "a".
pub fn shown<T: Shown>(value: T) -> Text {
  // Interpolation only quotes the text that's inside a collection.
  alone: [read T; 1] = [value]
  listed = "{alone}"
  listed[1..listed.size - 1]
}

// The default for `is_equal`.
pub fn are_equal<T: Equal>(a: T, b: T) -> Bool { a == b }

// The default for `compare`. To order your own type by a key, write `order_of(a.key, b.key)`.
pub fn order_of<T: Ordered>(a: T, b: T) -> Order {
  if a < b { :less } else if b < a { :greater } else if a == b { :equal } else { :unordered }
}

pub fn equals<T>(
  actual: T,
  expected: T,
  is_equal: fn(T, T) -> Bool = are_equal,
  show: fn(T) -> Text = shown,
) -> Outcome {
  check(is_equal(actual, expected), "equal {show(expected)}", show(actual))
}

// Passes if `test` does. The phrase says what that asks for, as "be even" does.
pub fn satisfies<T>(
  actual: T,
  phrase: Str,
  test: fn(T) -> Bool,
  show: fn(T) -> Text = shown,
) -> Outcome {
  check(test(actual), phrase, show(actual))
}

pub fn less_than<T>(
  actual: T,
  bound: T,
  compare: fn(T, T) -> Order = order_of,
  show: fn(T) -> Text = shown,
) -> Outcome {
  check(compare(actual, bound) is :less, "be less than {show(bound)}", show(actual))
}

pub fn at_most<T>(
  actual: T,
  bound: T,
  compare: fn(T, T) -> Order = order_of,
  show: fn(T) -> Text = shown,
) -> Outcome {
  check(compare(actual, bound) is :less | :equal, "be at most {show(bound)}", show(actual))
}

pub fn at_least<T>(
  actual: T,
  bound: T,
  compare: fn(T, T) -> Order = order_of,
  show: fn(T) -> Text = shown,
) -> Outcome {
  check(compare(actual, bound) is :greater | :equal, "be at least {show(bound)}", show(actual))
}

pub fn greater_than<T>(
  actual: T,
  bound: T,
  compare: fn(T, T) -> Order = order_of,
  show: fn(T) -> Text = shown,
) -> Outcome {
  check(compare(actual, bound) is :greater, "be greater than {show(bound)}", show(actual))
}

// Both ends are included.
pub fn between<T>(
  actual: T,
  low: T,
  high: T,
  compare: fn(T, T) -> Order = order_of,
  show: fn(T) -> Text = shown,
) -> Outcome {
  is_inside = compare(actual, low) is :greater | :equal and compare(actual, high) is :less | :equal
  check(is_inside, "be between {show(low)} and {show(high)}", show(actual))
}

// An infinity is close to itself, though the difference is NaN. A NaN is close to nothing.
pub fn close_to(actual: F64, expected: F64, tolerance: F64) -> Outcome {
  distance = if actual == expected { 0.0 } else { (actual - expected).abs() }
  check(distance <= tolerance, "be within {tolerance} of {expected}", "{actual}")
}
