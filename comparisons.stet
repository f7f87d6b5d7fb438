// Sets every element of a list against every expectation, for the matchers that pair them up.
//
// Which pairs a result will name isn't known until all have been compared, and an outcome for every
// pair would take a hundred times the room of its verdict. But if each pair that's named were
// compared again, the work would double at every level of nested lists. So the largest outcomes are
// kept, and a pair is only compared again if several others had at least as many checks.

part of matchers

// This many outcomes are kept for each expectation.
const kept_count = 4

// Both lists have a row for each expectation, and `fits` has a verdict for each element.
data Comparisons { fits: List<List<Bool>>, kept: List<List<Kept>> }

// The outcome of the element at `index`.
data Kept { index: Size, check_count: Int, outcome: Outcome }

fn compare_all<T, E>(actual: [T], expected: [E], matcher: pure fn(T, E) -> Outcome) -> Comparisons {
  claim result.are_of(actual, expected, matcher)

  var fits = List<List<Bool>>(), kept = List<List<Kept>>()
  for expectation in expected {
    var verdicts = List.filled(actual.size, false), largest = List<Kept>()
    for index, element in actual {
      outcome = matcher(element, expectation)
      verdicts[index] = outcome.passed
      keep_if_large(edit largest, Kept { index, check_count: check_count(outcome), outcome })
    }

    fits.push(verdicts)
    kept.push(largest)
  }

  Comparisons { fits, kept }
}

// `largest` is in order of size, with the smallest last.
fn keep_if_large(edit largest: List<Kept>, take candidate: Kept) {
  claim every kept in largest { kept == old candidate or (old largest).has(kept) }

  place = largest.count(kept => kept.check_count >= candidate.check_count)
  if place >= kept_count { return }
  largest.insert(place, candidate)
  largest.truncate(kept_count)
}

// This doesn't recurse, so that `includes` can't run out of stack.
fn check_count(outcome: Outcome) -> Int {
  var count = 0, next: read Outcome = outcome, waiting = List<read Outcome>()
  loop {
    match next.node {
      :check(_) => count = count.saturating_add(1)
      :group(_, parts) => for part in parts { waiting.push(part) }
      :at(_, inner) | :described(_, inner) => {
        next = inner
        continue
      }
    }

    next = waiting.pop() else return count
  }
}

// The outcome of one pair, which is compared again unless it was kept.
fn Comparisons.outcome<T, E>(
  self,
  row: Size,
  index: Size,
  actual: [T],
  expected: [E],
  matcher: pure fn(T, E) -> Outcome,
) -> Outcome {
  proved require @are_of(actual, expected, matcher), row < expected.size, index < actual.size

  claim result == matcher(actual[index], expected[row])

  if @kept[row].first_where(kept => kept.index == index) is some(kept) { return kept.outcome }
  matcher(actual[index], expected[row])
}

spec fn Comparisons.are_of<T, E>(
  self,
  actual: [T],
  expected: [E],
  matcher: pure fn(T, E) -> Outcome,
) -> Bool {
  @fits.size == expected.size and @kept.size == expected.size and every row in 0..expected.size {
    @fits[row].size == actual.size
      and (every index in 0..actual.size {
        @fits[row][index] == matcher(actual[index], expected[row]).passed
      })
      and every kept in @kept[row] {
        kept.index < actual.size and kept.outcome == matcher(actual[kept.index], expected[row])
      }
  }
}
