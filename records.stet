// Matchers that reach into records, variants and optionals, through the caller's accessors.
//
// An accessor may return a borrow, such as a Str, a slice or a `read T`, to avoid a copy.

part of matchers

// Matches the part of `record` that `get` returns, and calls it `name` in paths.
pub fn field<Record, Part>(
  record: Record,
  name: Str,
  get: fn(Record) -> Part,
  matcher: fn(Part) -> Outcome,
) -> Outcome {
  at(:field(name), matcher(get(record)))
}

// Passes if `variant` is in one case and what that holds matches. `get` returns what the case
// holds, or none for any other case.
pub fn in_case<Variant, Part>(
  variant: Variant,
  name: Str,
  get: fn(Variant) -> Part?,
  matcher: fn(Part) -> Outcome,
  show: fn(Variant) -> Text = shown,
) -> Outcome {
  part = get(variant) else return check(false, "be the case {name}", show(variant))
  at(:case(name), matcher(part))
}

// Passes if `variant` is in one case, whatever that holds. It takes the same `get` as `in_case`.
pub fn is_case<Variant, Part>(
  variant: Variant,
  name: Str,
  get: fn(Variant) -> Part?,
  show: fn(Variant) -> Text = shown,
) -> Outcome {
  check(get(variant) is not none, "be the case {name}", show(variant))
}

// Passes if there's a value, and it matches.
pub fn present<T>(optional: read T?, matcher: fn(T) -> Outcome) -> Outcome {
  if optional is some(value) { matcher(value) } else { check(false, "be present", "none") }
}

pub fn absent<T>(optional: read T?, show: fn(T) -> Text = shown) -> Outcome {
  check(optional is none, "be absent", if optional is some(value) { show(value) } else { "none" })
}
