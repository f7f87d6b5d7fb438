// Matchers that set the elements of a list against a list of expectations.

part of matchers

// Passes if the lists are the same size, and each element meets the expectation at its index.
pub fn in_order<T, E>(
  actual: [T],
  expected: [E],
  matcher: fn(T, E) -> Outcome,
  show: fn(T) -> Text = shown,
  show_expected: fn(E) -> Text = shown,
) -> Outcome {
  parts = match_in_place(actual, expected, matcher, show, show_expected)
  all_in_order(parts, expected, show_expected)
}

fn all_in_order<E>(
  take parts: List<Outcome>,
  expected: [E],
  show_expected: fn(E) -> Text,
) -> Outcome {
  all_of(parts).described_as("match {listed(expected, show_expected)} in order")
}

// Returns the check of the sizes, and then an outcome for each index of either list.
fn match_in_place<T, E>(
  actual: [T],
  expected: [E],
  matcher: fn(T, E) -> Outcome,
  show: fn(T) -> Text,
  show_expected: fn(E) -> Text,
) -> List<Outcome> {
  var parts: List<Outcome> = [has_size(actual, expected.size)]
  for index in 0..max(actual.size, expected.size) {
    // The check of the sizes comes first, so each element's part is one place later.
    invariant parts.size == index + 1 and parts[0].node is :check(_)
    invariant every i in 0..index {
      parts[i + 1].node is :at(step, inner)
        and step == :index(i)
        and if i < min(actual.size, expected.size) { inner == matcher(actual[i], expected[i]) }
    }

    outcome = if index >= expected.size {
      surplus(show(actual[index]))
    } else if index >= actual.size {
      check(false, "match {show_expected(expected[index])}", "no element")
    } else {
      matcher(actual[index], expected[index])
    }

    parts.push(at(:index(index), outcome))
  }

  parts
}

// Passes if the elements can be paired off with the expectations, one to one, so that each meets
// its own. It compares every pair. If a list has over 100 elements it may compare some again, which
// is why `matcher` has to be pure.
//
// A failure names each expectation that's left over. The elements that are left over are set
// against those, the closest pair first, which points to the part of each that's wrong.
pub fn in_any_order<T, E>(
  actual: [T],
  expected: [E],
  matcher: pure fn(T, E) -> Outcome,
  show: fn(T) -> Text = shown,
  show_expected: fn(E) -> Text = shown,
) -> Outcome {
  claim result.passed == (actual.size == expected.size and can_pair(actual, expected, matcher))

  comparisons = compare_all(actual, expected, matcher, names_failures: true)
  (pairs, matches) = pair_up(actual, expected, matcher, comparisons, show_expected)
  var outcome = all_of([has_size(actual, expected.size)] + matches)
  if not outcome.passed {
    outcome = outcome.and(all_of(leftovers(actual, expected, matcher, comparisons, pairs, show)))
  }

  outcome.described_as("match {listed(expected, show_expected)} in any order")
}

// Like `in_any_order`, but the list may have other elements too. If it's negated, it names what
// matched in the paired elements.
pub fn includes<T, E>(
  actual: [T],
  expected: [E],
  matcher: pure fn(T, E) -> Outcome,
  show_expected: fn(E) -> Text = shown,
) -> Outcome {
  claim result.passed == (actual.size >= expected.size and can_pair(actual, expected, matcher))
  claim if result.passed and expected.size > 0 {
    result.node is :described(_, inner) and has_one_for_each(inner, actual, expected, matcher)
  }

  comparisons = compare_all(actual, expected, matcher, names_failures: false)
  (_, matches) = pair_up(actual, expected, matcher, comparisons, show_expected)
  size = has_at_least(actual, expected.size)

  // A denial would name a size that's enough, so that's left out unless there's nothing else.
  parts = if size.passed and not matches.is_empty() { matches } else { [size] + matches }
  all_of(parts).described_as("include {listed(expected, show_expected)}")
}

// Whether each expectation can be given an element of its own that meets it.
pub spec fn can_pair<T, E>(actual: [T], expected: [E], matcher: pure fn(T, E) -> Outcome) -> Bool {
  any chosen: List<Int> { is_pairing(actual, expected, matcher, chosen) }
}

// `chosen` has the index of the element for each expectation.
pub spec fn is_pairing<T, E>(
  actual: [T],
  expected: [E],
  matcher: pure fn(T, E) -> Outcome,
  chosen: [Int],
) -> Bool {
  chosen.size == expected.size
    and chosen.all_distinct(index => index)
    and every i, index in chosen {
      0 <= index < actual.size and matcher(actual[index], expected[i]).passed
    }
}

// Returns a largest pairing, whose rows are the expectations, and an outcome for each of those.
fn pair_up<T, E>(
  actual: [T],
  expected: [E],
  matcher: pure fn(T, E) -> Outcome,
  comparisons: Comparisons,
  show_expected: fn(E) -> Text,
) -> (Pairing, List<Outcome>) {
  // This isn't a `proved require`, which importers would have to prove for their own matchers.
  spec is_consistent = comparisons.are_of(actual, expected, matcher)

  claim if is_consistent {
    (every outcome in result.1 { outcome.passed }) == can_pair(actual, expected, matcher)
      and result.0.row_of.size == actual.size
      and result.0.column_of.size == expected.size
  }

  fits = comparisons.fits
  pairs = pairing.largest(fits, actual.size)
  outcomes = List.filled_by(expected.size, row => {
    if pairs.column_of[row] is some(index) {
      at(:index(index), comparisons.outcome(row, index, actual, expected, matcher))
    } else {
      found = if fits[row].has(true) { "only ones that other expectations need" } else { "none" }
      lacking(show_expected(expected[row]), found)
    }
  })

  prove not is_consistent or every row in 0..expected.size {
    every index in 0..actual.size {
      fits[row][index] == matcher(actual[index], expected[row]).passed
    }
  }

  prove not is_consistent
    or every row in 0..expected.size { outcomes[row].passed == (pairs.column_of[row] is not none) }
  spec chosen = pairs.column_of.map(partner => Int(partner else 0))
  prove if is_consistent and every outcome in outcomes { outcome.passed } {
    is_pairing(actual, expected, matcher, chosen)
  }

  prove not is_consistent or every other: List<Int> {
    if is_pairing(actual, expected, matcher, other) { pairing.is_complete(fits, other) }
  }

  (pairs, outcomes)
}

// Explains each element that has no partner, in the order of the list.
fn leftovers<T, E>(
  actual: [T],
  expected: [E],
  matcher: pure fn(T, E) -> Outcome,
  comparisons: Comparisons,
  pairs: Pairing,
  show: fn(T) -> Text,
) -> List<Outcome> {
  require pairs.row_of.size == actual.size, pairs.column_of.size == expected.size

  indexes = unpaired(pairs.row_of)
  rows = unpaired(pairs.column_of)
  distances = indexes.map(index => {
    rows.map(row => failure_count(comparisons.outcome(row, index, actual, expected, matcher)))
  })

  nearest = nearest_pairs(distances, rows.size)
  List.filled_by(indexes.size, i => {
    index = indexes[i]
    outcome = if nearest[i] is some(j) {
      comparisons.outcome(rows[j], index, actual, expected, matcher)
    } else {
      surplus(show(actual[index]))
    }

    at(:index(index), outcome)
  })
}

// Sets together the nearest element and expectation, and so on with the rest. A tie goes to the
// earlier element, and then to the earlier expectation.
//
// Each round settles all the pairs at one distance. So a pair is looked at in no more rounds than
// it has failures, and counting those took as long.
fn nearest_pairs(distances: [List<Int>], expectation_count: Size) -> List<Size?> {
  require distances.all(row => row.size == expectation_count)

  claim result.size == distances.size
  claim every choice in result {
    if choice is some(j) { j < expectation_count }
  }

  claim shares_none(result)
  claim every i in 0..distances.size {
    every j in 0..expectation_count { has_as_near(distances, result, i, j) }
  }

  claim never panics

  var free = List<Size>.filled_by(expectation_count, j => j)
  var nearest = List<Size?>.filled(distances.size, none)
  loop {
    invariant nearest.size == distances.size
      and is_settled(distances, nearest, free, expectation_count)

    waiting = unpaired(nearest)
    prove every i in waiting {
      i < distances.size and every j in free { j < distances[i].size }
    }

    least = least_distance(distances, waiting, free) else return nearest
    for done, i in waiting {
      invariant nearest.size == distances.size
        and is_settled(distances, nearest, free, expectation_count)
      invariant every later in waiting[done..] { nearest[later] is none }
      invariant every other in 0..nearest.size {
        if nearest[other] is none {
          every j in free { distances[other][j] >= least }
        }
      }

      prove i < distances.size and every j in free { j < distances[i].size }
      place = free.find_where(j => distances[i][j] == least) else continue
      nearest[i] = free.remove(place)
    }
  }
}

fn least_distance(distances: [List<Int>], elements: [Size], expectations: [Size]) -> Int? {
  claim every i in elements {
    every j in expectations { result is some(least) and least <= distances[i][j] }
  }

  elements.filter_map(i => expectations.map(j => distances[i][j]).min()).min()
}

// Only an element with no partner and a `free` expectation could still be nearer to each other.
spec fn is_settled(distances: [List<Int>], nearest: [Size?], free: [Size], count: Int) -> Bool {
  (every j in free { j < count and not nearest.has(some(j)) })
    and free.all_distinct(j => j)
    and shares_none(nearest)
    and (every choice in nearest {
      if choice is some(j) { j < count }
    })
    and every i in 0..nearest.size {
      every j in 0..count {
        (nearest[i] is none and free.has(j)) or has_as_near(distances, nearest, i, j)
      }
    }
}

spec fn shares_none(nearest: [Size?]) -> Bool {
  every a in 0..nearest.size {
    every b in 0..a { nearest[a] is none or nearest[a] != nearest[b] }
  }
}

// Element `i` or expectation `j` has a partner that's as near as they are to each other.
spec fn has_as_near(distances: [List<Int>], nearest: [Size?], i: Int, j: Int) -> Bool {
  (nearest[i] is some(own) and distances[i][own] <= distances[i][j])
    or any other in 0..nearest.size {
      nearest[other] is some(own) and own == j and distances[other][j] <= distances[i][j]
    }
}

// This is `failures().size`, without building them.
fn failure_count(outcome: Outcome) -> Int {
  claim result == blamed_count(outcome)

  if outcome.passed { return 0 }
  var count = 0, next: read Outcome = outcome, waiting = List<read Outcome>()
  loop {
    invariant not next.passed and every part in waiting { not part.passed }
    invariant count + blamed_count(next) + waiting.sum(part => blamed_count(part))
      == blamed_count(outcome)

    match next.node {
      :check(_) => count += 1
      :group(_, parts) => {
        spec before = waiting.sum(part => blamed_count(part))
        for done, part in parts {
          invariant waiting.sum(other => blamed_count(other))
            == before + parts[..done].sum(other => blamed_count(other))

          if not part.passed { waiting.push(part) }
        }
      }
      :at(_, inner) | :described(_, inner) => {
        next = inner
        continue
      }
    }

    next = waiting.pop() else return count
  }
}

fn unpaired(partners: [Size?]) -> List<Size> {
  claim every place in result { place < partners.size and partners[place] is none }
  claim every place in 0..partners.size {
    if partners[place] is none { result.has(place) }
  }

  claim every i in 0..result.size {
    every j in 0..i { result[j] < result[i] }
  }

  var places = List<Size>()
  for place, partner in partners {
    if partner is none { places.push(place) }
  }

  places
}
