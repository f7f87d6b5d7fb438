// Sets every element of a list against every expectation, for the matchers that pair them up.
//
// Which pairs a result will name isn't known until all have been compared, and if each pair that's
// named were compared again, the work would double at every level of nested lists. So short lists
// keep every outcome that could be named, since even a small one may have been costly. Long lists
// can't, as an outcome takes a hundred times the room of its verdict. They keep the largest, as the
// likeliest to be costly.

part of matchers

// Unless both lists are short, this many outcomes are kept for each expectation.
const kept_count = 4

// Both lists have a row for each expectation, and `fits` has a verdict for each element.
data PairTable { fits: List<List<Bool>>, kept: List<KeptRow> }

type KeptRow = by_index(List<Outcome?>) | largest(List<Kept>)

// The outcome of the element at `index`.
data Kept { index: Size, check_count: Int, outcome: Outcome }

// `names_failures` says whether the result may name a pair that failed.
fn compare_all<T, E>(
  actual: [T],
  expected: [E],
  matcher: pure fn(T, E) -> Outcome,
  names_failures: Bool,
) -> PairTable {
  claim result.are_of(actual, expected, matcher)

  var fits = List<List<Bool>>(), kept = List<KeptRow>()
  for expectation in expected {
    if max(actual.size, expected.size) <= short_size {
      outcomes = actual.map(element => {
        outcome = matcher(element, expectation)
        if outcome.passed or names_failures { some(outcome) } else { none }
      })

      fits.push(outcomes.map(outcome => outcome?.passed else false))
      kept.push(:by_index(outcomes))
      continue
    }

    var verdicts = List.filled(actual.size, false), largest = List<Kept>()
    for index, element in actual {
      outcome = matcher(element, expectation)
      verdicts[index] = outcome.passed
      keep_if_large(edit largest, Kept { index, check_count: check_count(outcome), outcome })
    }

    fits.push(verdicts)
    kept.push(:largest(largest))
  }

  PairTable { fits, kept }
}

// `largest` is in order of size, with the smallest last.
fn keep_if_large(edit largest: List<Kept>, take candidate: Kept) {
  claim every kept in largest { kept == old candidate or (old largest).has(kept) }

  place = largest.count(kept => kept.check_count >= candidate.check_count)
  if place >= kept_count { return }
  largest.insert(place, candidate)
  largest.truncate(kept_count)
}

// The outcome of one pair, which is compared again unless it was kept.
fn PairTable.outcome<T, E>(
  self,
  row: Size,
  index: Size,
  actual: [T],
  expected: [E],
  matcher: pure fn(T, E) -> Outcome,
) -> Outcome {
  require row < expected.size, index < actual.size

  claim if @are_of(actual, expected, matcher) { result == matcher(actual[index], expected[row]) }

  match @kept[row] {
    :by_index(outcomes) => if outcomes[index] is some(outcome) { return outcome }
    :largest(largest) => if largest.first_where(kept => kept.index == index) is some(kept) {
      return kept.outcome
    }
  }

  matcher(actual[index], expected[row])
}

spec fn PairTable.are_of<T, E>(
  self,
  actual: [T],
  expected: [E],
  matcher: pure fn(T, E) -> Outcome,
) -> Bool {
  @fits.size == expected.size and @kept.size == expected.size and every row in 0..expected.size {
    @fits[row].size == actual.size
      and (every index in 0..actual.size {
        @fits[row][index] == matcher(actual[index], expected[row]).passed
      })
      and match @kept[row] {
        :by_index(outcomes) => outcomes.size == actual.size and every index, slot in outcomes {
          if slot is some(outcome) { outcome == matcher(actual[index], expected[row]) }
        }
        :largest(largest) => every kept in largest {
          kept.index < actual.size and kept.outcome == matcher(actual[kept.index], expected[row])
        }
      }
  }
}
