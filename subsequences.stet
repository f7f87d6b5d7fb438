// Matchers that look for expectations, in order, among the other elements of a list. Their
// arguments are explained in lists.stet.

part of matchers

// A search for a run keeps its outcomes if it can't need more pairs than this, which is so for any
// two short lists. Otherwise it keeps only counts, and compares the nearest run again.
const kept_pair_limit = short_size * short_size

// Passes if each expectation can have an element of its own, at rising indexes. Other elements may
// lie anywhere. No element is compared twice.
//
// Each expectation takes the earliest element that it can. A failure names the first to go without,
// and a denial names what matched in the elements that were taken.
pub fn includes_in_order<T, E>(
  actual: [T],
  expected: [E],
  matcher: fn(T, E) -> Outcome,
  show_expected: fn(E) -> Text = shown,
) -> Outcome {
  claim result.passed
    == any chosen: List<Int> { is_rising_match(actual, expected, matcher, chosen) }

  prove if expected.size == 0 { is_rising_match(actual, expected, matcher, []) }
  outcome = if expected.is_empty() {
    has_at_least(actual, 0)
  } else {
    match_with_gaps(actual, expected, matcher, show_expected)
  }

  outcome.described_as("include {listed(expected, show_expected)} in order")
}

// `chosen` has the index of an element that meets each expectation, and those indexes rise.
pub spec fn is_rising_match<T, E>(
  actual: [T],
  expected: [E],
  matcher: fn(T, E) -> Outcome,
  chosen: [Int],
) -> Bool {
  chosen.size == expected.size
    and (every row in 1..chosen.size { chosen[row - 1] < chosen[row] })
    and every row, index in chosen {
      0 <= index < actual.size and matcher(actual[index], expected[row]).passed
    }
}

fn match_with_gaps<T, E>(
  actual: [T],
  expected: [E],
  matcher: fn(T, E) -> Outcome,
  show_expected: fn(E) -> Text,
) -> Outcome {
  require expected.size > 0

  claim result.passed
    == any chosen: List<Int> { is_rising_match(actual, expected, matcher, chosen) }
  claim if result.passed { has_one_for_each(result, actual, expected, matcher) }

  var matches = List<Outcome>(), last_taken: Size? = none
  spec var taken = List<Int>()
  for index, element in actual {
    invariant matches.size < expected.size and every part in matches { part.passed }
    invariant is_rising_match(actual[..index], expected[..matches.size], matcher, taken)
    invariant every row, part in matches {
      is_under(part, taken[row], matcher(actual[taken[row]], expected[row]))
    }

    // No other choice of elements is ahead of this one.
    invariant every other: List<Int> {
      if is_rising_match(actual, expected, matcher, other) { other[matches.size] >= index }
    }

    outcome = matcher(element, expected[matches.size])
    if not outcome.passed { continue }
    matches.push(at(:index(index), outcome))
    spec taken = taken + [index]
    prove if matches.size == expected.size { is_rising_match(actual, expected, matcher, taken) }
    if matches.size == expected.size { return all_of(matches) }
    last_taken = index
  }

  place = if last_taken is some(index) { " after index {index}" } else { "" }
  lacking("{show_expected(expected[matches.size])}{place}")
}

// Passes if some consecutive elements meet the expectations, one each, in order. No pair is
// compared twice, except that a failure may compare the nearest run again if the list has over 100
// elements.
//
// A failure gives the failures of the nearest run, and a denial names what matched in the earliest.
pub fn includes_run<T, E>(
  actual: [T],
  expected: [E],
  matcher: fn(T, E) -> Outcome,
  show_expected: fn(E) -> Text = shown,
) -> Outcome {
  claim result.passed == has_run(actual, expected, matcher)

  prove if expected.size == 0 { is_run_at(actual, expected, matcher, 0) }
  wanted = listed(expected, show_expected)
  outcome = if expected.is_empty() {
    has_at_least(actual, 0)
  } else {
    best_run(actual, expected, matcher)
      else check(false, "have a run that matches {wanted}", "none")
  }

  outcome.described_as("include {wanted} as a run")
}

pub spec fn has_run<T, E>(actual: [T], expected: [E], matcher: fn(T, E) -> Outcome) -> Bool {
  any start in 0..=actual.size { is_run_at(actual, expected, matcher, start) }
}

pub spec fn is_run_at<T, E>(
  actual: [T],
  expected: [E],
  matcher: fn(T, E) -> Outcome,
  start: Int,
) -> Bool {
  0 <= start <= actual.size - expected.size
    and every row in 0..expected.size { matcher(actual[start + row], expected[row]).passed }
}

// How the first `compared` expectations have fared against the elements from `start` on.
data Run {
  start: Size,
  compared: Size = 0,
  failed_pairs: Size = 0,
  failure_count: Int = 0,
  outcomes: List<Outcome> = [],
}

// The outcome of the earliest run that matches, or else of the nearest. It's none if no run has a
// pair that passes.
fn best_run<T, E>(actual: [T], expected: [E], matcher: fn(T, E) -> Outcome) -> Outcome? {
  require expected.size > 0

  claim (result is some(outcome) and outcome.passed) == has_run(actual, expected, matcher)
  claim if result is some(outcome) { has_one_for_each(outcome, actual, expected, matcher) }

  place_count = actual.size - expected.size + 1
  keeps_outcomes = place_count <= kept_pair_limit / expected.size
  var runs = List<Run>()
  for start in 0..place_count {
    invariant every earlier in 0..start { not is_run_at(actual, expected, matcher, earlier) }
    invariant every earlier in runs { earlier.is_of(actual, expected, matcher, keeps_outcomes) }

    var run = Run { start }
    run.advance(actual, expected, matcher)
    prove (run.failed_pairs == 0) == is_run_at(actual, expected, matcher, start)
    if run.failed_pairs == 0 { return all_of(run.outcomes) }
    if not keeps_outcomes { run.outcomes = [] }
    runs.push(run)
  }

  // Each round takes every run past one more failed pair, so a near miss is found in a few rounds,
  // wherever it lies. Counts only grow, so a run that's finished and still leads is the nearest.
  loop {
    invariant every run in runs { run.is_of(actual, expected, matcher, keeps_outcomes) }

    leader = try runs.find_min_by(run => (run.failed_pairs, run.failure_count))
    if runs[leader].compared == expected.size {
      if runs[leader].failed_pairs == expected.size { return none }
      return runs.remove(leader).into_outcome(actual, expected, matcher)
    }

    for edit run in runs {
      invariant every other in runs { other.is_of(actual, expected, matcher, keeps_outcomes) }

      run.advance(actual, expected, matcher)
      if not keeps_outcomes { run.outcomes = [] }
    }
  }
}

// Compares pairs until one fails, or the run ends.
fn Run.advance<T, E>(edit self, actual: [T], expected: [E], matcher: fn(T, E) -> Outcome) {
  claim @start == old @start and old @compared <= @compared <= max(old @compared, expected.size)
  claim if (old self).is_of(actual, expected, matcher, true) {
    @is_of(actual, expected, matcher, true)
  }

  claim @failed_pairs >= old @failed_pairs
  claim if @failed_pairs == old @failed_pairs {
    @compared >= expected.size and every row in old @compared..@compared {
      matcher(actual[@start + row], expected[row]).passed
    }
  } else {
    not is_run_at(actual, expected, matcher, @start)
  }

  while @compared < expected.size {
    invariant @start == old @start and @failed_pairs == old @failed_pairs
    invariant every row in old @compared..@compared {
      matcher(actual[@start + row], expected[row]).passed
    }

    index = @start + @compared
    outcome = matcher(actual[index], expected[@compared])
    (passed, failures) = (outcome.passed, failure_count(outcome))
    @outcomes.push(at(:index(index), outcome))
    @compared += 1
    if not passed {
      @failed_pairs += 1
      @failure_count += failures
      return
    }
  }
}

// Pairs whose outcomes weren't kept are compared again.
fn Run.into_outcome<T, E>(
  take self,
  actual: [T],
  expected: [E],
  matcher: fn(T, E) -> Outcome,
) -> Outcome {
  claim if expected.size > 0
      and (old self).is_of(actual, expected, matcher, (old self).outcomes.size > 0) {
    result.passed == is_run_at(actual, expected, matcher, (old self).start)
      and has_one_for_each(result, actual, expected, matcher)
  }

  for row in @outcomes.size..expected.size {
    index = @start + row
    @outcomes.push(at(:index(index), matcher(actual[index], expected[row])))
  }

  all_of(take @outcomes)
}

// The run fits in the list, and has either the outcomes of all that it compared, or none.
spec fn Run.is_of<T, E>(
  self,
  actual: [T],
  expected: [E],
  matcher: fn(T, E) -> Outcome,
  keeps_outcomes: Bool,
) -> Bool {
  @start + expected.size <= actual.size
    and @compared <= expected.size
    and @outcomes.size == (if keeps_outcomes { @compared } else { 0 })
    and every row, part in @outcomes {
      is_under(part, @start + row, matcher(actual[@start + row], expected[row]))
    }
}
