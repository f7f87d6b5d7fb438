// Matchers that look for expectations, in order, among the other elements of a list. Their
// arguments are like those in sequences.stet.

part of matchers

// A search for a run keeps its outcomes if it can't need more pairs than this, which is so for any
// two short lists. Otherwise it keeps only counts, and compares the nearest run again.
const kept_pair_limit = short_size * short_size

// Passes if each expectation can have an element of its own, at rising indexes. Other elements may
// lie anywhere. No element is compared twice.
//
// Each expectation takes the earliest element that it can. A failure names the first to go without,
// and a denial names what matched in the elements that were taken.
pub fn includes_in_order<T, E>(
  actual: [T],
  expected: [E],
  matcher: fn(T, E) -> Outcome,
  show_expected: fn(E) -> Text = shown,
) -> Outcome {
  outcome = if expected.is_empty() {
    has_at_least(actual, 0)
  } else {
    match_with_gaps(actual, expected, matcher, show_expected)
  }

  outcome.described_as("include {listed(expected, show_expected)} in order")
}

fn match_with_gaps<T, E>(
  actual: [T],
  expected: [E],
  matcher: fn(T, E) -> Outcome,
  show_expected: fn(E) -> Text,
) -> Outcome {
  proved require expected.size > 0

  var matches = List<Outcome>(), last_taken: Size? = none
  for index, element in actual {
    outcome = matcher(element, expected[matches.size])
    if not outcome.passed { continue }
    matches.push(at(:index(index), outcome))
    if matches.size == expected.size { return all_of(matches) }
    last_taken = index
  }

  place = if last_taken is some(index) { " after index {index}" } else { "" }
  lacking("{show_expected(expected[matches.size])}{place}")
}

// Passes if some consecutive elements meet the expectations, one each, in order. No pair is
// compared twice, except that a failure may compare the nearest run again if the list has over 100
// elements.
//
// A failure gives the failures of the nearest run, and a denial names what matched in the earliest.
pub fn includes_run<T, E>(
  actual: [T],
  expected: [E],
  matcher: fn(T, E) -> Outcome,
  show_expected: fn(E) -> Text = shown,
) -> Outcome {
  wanted = listed(expected, show_expected)
  outcome = if expected.is_empty() {
    has_at_least(actual, 0)
  } else {
    best_run(actual, expected, matcher)
      else check(false, "have a run that matches {wanted}", "none")
  }

  outcome.described_as("include {wanted} as a run")
}

// How the first `compared` expectations have fared against the elements from `start` on.
data Run {
  start: Size,
  compared: Size = 0,
  failed_pairs: Size = 0,
  failure_count: Int = 0,
  outcomes: List<Outcome> = [],
}

// The outcome of the earliest run that matches, or else of the nearest. It's none if no run has a
// pair that passes.
fn best_run<T, E>(actual: [T], expected: [E], matcher: fn(T, E) -> Outcome) -> Outcome? {
  proved require expected.size > 0

  place_count = actual.size - expected.size + 1
  keeps_outcomes = place_count <= kept_pair_limit / expected.size
  var runs = List<Run>()
  for start in 0..place_count {
    var run = Run { start }
    run.advance(actual, expected, matcher)
    if run.failed_pairs == 0 { return all_of(run.outcomes) }
    if not keeps_outcomes { run.outcomes = [] }
    runs.push(run)
  }

  // Each round takes every run past one more failed pair, so a near miss is found in a few rounds,
  // wherever it lies. Counts only grow, so a run that's finished and still leads is the nearest.
  loop {
    leader = try runs.find_min_by(run => (run.failed_pairs, run.failure_count))
    if runs[leader].compared == expected.size {
      if runs[leader].failed_pairs == expected.size { return none }
      return runs.remove(leader).into_outcome(actual, expected, matcher)
    }

    for edit run in runs {
      run.advance(actual, expected, matcher)
      if not keeps_outcomes { run.outcomes = [] }
    }
  }
}

// Compares pairs until one fails, or the run ends.
fn Run.advance<T, E>(edit self, actual: [T], expected: [E], matcher: fn(T, E) -> Outcome) {
  while @compared < expected.size {
    index = @start + @compared
    outcome = matcher(actual[index], expected[@compared])
    failures = failure_count(outcome)
    @outcomes.push(at(:index(index), outcome))
    @compared += 1
    if failures > 0 {
      @failed_pairs += 1
      @failure_count += failures
      return
    }
  }
}

// Pairs whose outcomes weren't kept are compared again.
fn Run.into_outcome<T, E>(
  take self,
  actual: [T],
  expected: [E],
  matcher: fn(T, E) -> Outcome,
) -> Outcome {
  for row in @outcomes.size..expected.size {
    index = @start + row
    @outcomes.push(at(:index(index), matcher(actual[index], expected[row])))
  }

  all_of(take @outcomes)
}

fn lacking(wanted: Str) -> Outcome {
  check(false, "have an element that matches {wanted}", "none")
}
