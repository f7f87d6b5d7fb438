// Matchers that reach into records, variants and optionals, through the caller's accessors.
//
// An accessor may return a borrow, such as a Str, a slice or a `read T`, to avoid a copy.

part of matchers

// Matches the part of `record` that `get` returns, and calls it `name` in paths.
pub fn field<Record, Part>(
  record: Record,
  name: Str,
  get: fn(Record) -> Part,
  matcher: fn(Part) -> Outcome,
) -> Outcome {
  at(:field(name), matcher(get(record)))
}

// Passes if `variant` is in one case and what that holds matches. `get` returns what the case
// holds, or none for any other case. If `matcher` asks nothing, as `all_of([])` does, this is
// `is_case`.
pub fn in_case<Variant, Part>(
  variant: Variant,
  name: Str,
  get: fn(Variant) -> Part?,
  matcher: fn(Part) -> Outcome,
  show: fn(Variant) -> Text = shown,
) -> Outcome {
  part = get(variant) else return check(false, "be the case {name}", show(variant))
  outcome = matcher(part)
  if outcome.has_no_parts(:all_of) { return check(true, "be the case {name}", show(variant)) }
  at(:case(name), outcome)
}

// Passes if `variant` is in one case, whatever that holds. It takes the same `get` as `in_case`.
pub fn is_case<Variant, Part>(
  variant: Variant,
  name: Str,
  get: fn(Variant) -> Part?,
  show: fn(Variant) -> Text = shown,
) -> Outcome {
  check(get(variant) is not none, "be the case {name}", show(variant))
}

// Passes if there's a value, and it matches. If `matcher` asks nothing, as `all_of([])` does, then
// all that matched is that it's there, so that's what a denial names.
pub fn present<T>(optional: read T?, matcher: fn(T) -> Outcome) -> Outcome {
  value = optional else return check(false, "be present", "none")
  outcome = matcher(value)
  if outcome.has_no_parts(:all_of) { check(true, "be present", "a value") } else { outcome }
}

pub fn absent<T>(optional: read T?, show: fn(T) -> Text = shown) -> Outcome {
  check(optional is none, "be absent", if optional is some(value) { show(value) } else { "none" })
}
