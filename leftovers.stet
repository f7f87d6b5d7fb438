// Explains the elements that a failed `in_any_order` leaves over, by setting each against the
// leftover expectation that it's nearest to.

part of matchers

// Explains each element that has no partner, in the order of the list.
fn leftovers<T, E>(
  actual: [T],
  expected: [E],
  matcher: pure fn(T, E) -> Outcome,
  table: PairTable,
  pairs: Pairing,
  show: fn(T) -> Text,
) -> List<Outcome> {
  require pairs.row_of.size == actual.size, pairs.column_of.size == expected.size

  indexes = unpaired(pairs.row_of)
  rows = unpaired(pairs.column_of)
  distances = indexes.map(index => {
    rows.map(row => failure_count(table.outcome(row, index, actual, expected, matcher)))
  })

  nearest = nearest_pairs(distances, rows.size)
  List.filled_by(indexes.size, i => {
    index = indexes[i]
    outcome = if nearest[i] is some(j) {
      table.outcome(rows[j], index, actual, expected, matcher)
    } else {
      surplus(show(actual[index]))
    }

    at(:index(index), outcome)
  })
}

fn unpaired(partners: [Size?]) -> List<Size> {
  claim every place in result { place < partners.size and partners[place] is none }
  claim every place in 0..partners.size {
    if partners[place] is none { result.has(place) }
  }

  claim every i in 0..result.size {
    every j in 0..i { result[j] < result[i] }
  }

  var places = List<Size>()
  for place, partner in partners {
    if partner is none { places.push(place) }
  }

  places
}

// Sets together the nearest element and expectation, and so on with the rest. A tie goes to the
// earlier element, and then to the earlier expectation.
//
// Each round settles all the pairs at one distance. So a pair is looked at in no more rounds than
// it has failures, and counting those took as long.
fn nearest_pairs(distances: [List<Int>], expectation_count: Size) -> List<Size?> {
  require distances.all(row => row.size == expectation_count)

  claim result.size == distances.size
  claim every choice in result {
    if choice is some(j) { j < expectation_count }
  }

  claim shares_none(result)
  claim every i in 0..distances.size {
    every j in 0..expectation_count { has_as_near(distances, result, i, j) }
  }

  claim never panics

  var free = List<Size>.filled_by(expectation_count, j => j)
  var nearest = List<Size?>.filled(distances.size, none)
  loop {
    invariant nearest.size == distances.size
      and is_settled(distances, nearest, free, expectation_count)

    waiting = unpaired(nearest)
    prove every i in waiting {
      i < distances.size and every j in free { j < distances[i].size }
    }

    least = least_distance(distances, waiting, free) else return nearest
    for done, i in waiting {
      invariant nearest.size == distances.size
        and is_settled(distances, nearest, free, expectation_count)
      invariant every later in waiting[done..] { nearest[later] is none }
      invariant every other in 0..nearest.size {
        if nearest[other] is none {
          every j in free { distances[other][j] >= least }
        }
      }

      prove i < distances.size and every j in free { j < distances[i].size }
      place = free.find_where(j => distances[i][j] == least) else continue
      nearest[i] = free.remove(place)
    }
  }
}

fn least_distance(distances: [List<Int>], elements: [Size], expectations: [Size]) -> Int? {
  claim every i in elements {
    every j in expectations { result is some(least) and least <= distances[i][j] }
  }

  elements.filter_map(i => expectations.map(j => distances[i][j]).min()).min()
}

// The rest is only for the proofs.

// Only an element with no partner and a `free` expectation could still be nearer to each other.
spec fn is_settled(distances: [List<Int>], nearest: [Size?], free: [Size], count: Int) -> Bool {
  (every j in free { j < count and not nearest.has(some(j)) })
    and free.all_distinct(j => j)
    and shares_none(nearest)
    and (every choice in nearest {
      if choice is some(j) { j < count }
    })
    and every i in 0..nearest.size {
      every j in 0..count {
        (nearest[i] is none and free.has(j)) or has_as_near(distances, nearest, i, j)
      }
    }
}

spec fn shares_none(nearest: [Size?]) -> Bool {
  every a in 0..nearest.size {
    every b in 0..a { nearest[a] is none or nearest[a] != nearest[b] }
  }
}

// Element `i` or expectation `j` has a partner that's as near as they are to each other.
spec fn has_as_near(distances: [List<Int>], nearest: [Size?], i: Int, j: Int) -> Bool {
  (nearest[i] is some(own) and distances[i][own] <= distances[i][j])
    or any other in 0..nearest.size {
      nearest[other] is some(own) and own == j and distances[other][j] <= distances[i][j]
    }
}
