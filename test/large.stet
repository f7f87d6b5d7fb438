// Runs large and deep inputs through optimized code, and prints how long each takes.
import matchers {
  Outcome, all_of, at, at_least, at_most, check, contains, ends_with, equals, equals_text,
  every_element, has_matching, in_any_order, in_order, includes_in_order, includes_run, is_blank,
  lined_up, negate, some_element,
}

fn timed(name: Str, is_right: fn() -> Bool) {
  start = Clock.monotonic()
  if not is_right() { panic("a large input gave the wrong result") }
  Console.print("{name}: {(Clock.monotonic() - start).ms()} ms")
}

fn long_lists(size: Size) {
  numbers = List.filled_by(size, n => n)
  timed("one bad element", () => {
    every_element(numbers, n => at_least(n, 1)).report()
      == "[0]: expected to be at least 1, found 0"
  })

  timed("every element reported", () => {
    outcome = negate(some_element(numbers, n => at_least(n, 0)))
    outcome.failures().size == size and outcome.report().lines().size == size
  })

  timed("every element described", () => {
    every_element(numbers, n => at_least(n, 0)).description()
      == "for every element, it should be at least 0"
  })

  timed("in order", () => in_order(numbers, numbers, equals).passed)
}

fn long_texts(size: Size) {
  spaces = " ".repeat(size)
  text = "{spaces}x"
  timed("long text", () => {
    outcomes = [
      equals_text(text, spaces),
      ends_with(text, " "),
      negate(contains(text, "x")),
      is_blank(text),
    ]
    outcomes.all(outcome => outcome.report().starts_with("line 1, column {size + 1}: "))
  })
}

fn near_misses(size: Size) {
  text = "a".repeat(size)
  start = Clock.monotonic()
  timed("a near miss everywhere", () => {
    contains(text, "{text[..1_000]}b").report().starts_with("line 1, column 1001: ")
      and Clock.monotonic() - start < 2s
  })

  // Each line has one more character of the text sought than the line before.
  count = (2 * size).isqrt()
  lines = List.filled_by(count, i => text[..i]).join("\n")
  timed("ever nearer misses", () => {
    contains(lines, text).report().starts_with("line {count}, column {count}: ")
  })
}

fn any_order(size: Size) {
  numbers = List.filled_by(size, n => n)
  timed("any order, reversed", () => in_any_order(numbers, numbers.reversed(), equals).passed)

  // The first expectations take the elements that the last ones need.
  timed("any order, nested bounds", () => in_any_order(numbers, numbers.reversed(), at_most).passed)
  timed("any order, half too few", () => {
    in_any_order(numbers.map(n => n % 2), numbers.map(_ => 0), equals).failures().size == size
  })

  timed("any order, nothing in common", () => {
    in_any_order(numbers, numbers.map(n => -1 - n), equals).failures().size == 2 * size
  })

  // All the elements are nearest to the same expectation, whichever are left.
  timed("any order, all at different distances", () => {
    few = numbers[..size / 10]
    outcome = in_any_order(few, few, (_, n) => all_of(List.filled(n + 1, equals(0, 1))))
    outcome.failures().size == few.size + few.sum(n => n + 1)
  })
}

fn lining_up(size: Size) {
  numbers = List.filled_by(size, n => n)
  timed("lined up, the same", () => lined_up(numbers, numbers, equals).passed)
  timed("lined up, 100 missing", () => {
    lined_up(numbers.filter(n => n % (size / 100) != 0), numbers, equals).failures().size == 101
  })

  timed("lined up, nothing in common", () => {
    lined_up(numbers, numbers.map(n => -1 - n), equals).failures().size == size
  })

  // Every shift matches nearly as well as the right one.
  timed("lined up, all alike but 4", () => {
    marked = numbers.map(n => if n % (size / 4) == 0 { 1 } else { 0 })
    lined_up(marked, numbers.map(_ => 0), equals).failures().size == 4
  })
}

fn gaps_and_runs(size: Size) {
  numbers = List.filled_by(size, n => n)
  timed(
    "with gaps",
    () => includes_in_order(numbers, numbers.filter(n => n % 2 == 1), equals).passed,
  )

  second_half = numbers[size / 2..]
  timed("a long run", () => includes_run(numbers, second_half, equals).passed)
  timed("a long run with 5 wrong", () => {
    wanted = second_half.map(n => if n % (size / 10) == 0 { -1 } else { n })
    includes_run(numbers, wanted, equals).failures().size == 5
  })

  timed("a short run that's nowhere", () => {
    includes_run(numbers, [-1, -2, -3], equals).failures().size == 1
  })
}

fn counting(size: Size) {
  numbers = List.filled_by(size, n => n)
  timed("counted, one too many", () => {
    has_matching(numbers, 1, 1, n => at_least(n, size - 2)).failures().size == 2
  })

  timed("counted, just right", () => {
    has_matching(numbers, 1_000, 1_000, n => at_least(n, size - 1_000)).passed
  })

  timed("counted, all reported as too many", () => {
    has_matching(numbers, 0, 1, n => at_least(n, 0)).report().lines().size == size + 1
  })

  timed("counted, all reported as failing", () => {
    has_matching(numbers, 1, 1, n => at_least(n, size)).report().lines().size == size + 1
  })
}

// Each count is one level, and rule 6 of NOTES.md allows 50,000.
fn deep_counts(depth: Size) {
  timed("deep counts", () => {
    var held: List<Outcome> = [check(true, "be last", "a leaf")]
    for _ in 0..depth {
      outer = has_matching([0], 1, 1, index => held.remove(index))
      held.push(outer)
    }

    negate(held.remove(0)).failures()[0].path.size == depth
  })
}

fn deep_tree(depth: Size) {
  timed("deep tree", () => {
    var outcome = check(false, "be last", "a leaf")
    for _ in 0..depth {
      outcome = at(:field("next"), all_of([check(true, "be a node", "a node"), outcome]))
    }

    outcome = negate(negate(outcome))
    outcome.failures()[0].path.size == depth
      and outcome.report().ends_with("expected to be last, found a leaf")
  })
}

fn main() {
  long_lists(1_000_000)
  long_texts(50_000_000)
  near_misses(10_000_000)
  any_order(2_000)
  lining_up(1_000_000)
  gaps_and_runs(1_000_000)
  counting(1_000_000)
  deep_counts(50_000)
  deep_tree(10_000)
}
