// Which leftover expectation `in_any_order` sets each leftover element against.
import matchers { equals, in_any_order, in_order }
import ./helpers { lines }
import ./samples { Sample, samples }

test "in a list of over 100, each leftover is set against its nearest expectation too" {
  var rows = List.filled_by(150, n => [n, n, n])
  expected = rows.reversed()
  rows[7] = [140, 140, 0]
  rows[140] = [7, 0, 0]
  expect lines(in_any_order(rows, expected, (row, other) => in_order(row, other, equals))) == [
    "expected to have an element that matches [140, 140, 140], found none",
    "expected to have an element that matches [7, 7, 7], found none",
    "[7][2]: expected to equal 140, found 0",
    "[140][1]: expected to equal 7, found 0",
    "[140][2]: expected to equal 7, found 0",
  ]
}

// `pairs` has the index and the row of each two that were set against each other.
data Leftovers { indexes: List<Size>, rows: List<Size>, pairs: List<(Size, Size)> }

// Reads them from the failures, whose words end in the number of the row.
fn leftovers_of(sample: Sample) -> Leftovers {
  outcome = in_any_order(sample.actual, sample.expected, (index, row) => sample.pair(index, row))
  var found = Leftovers { indexes: [], rows: [], pairs: [] }
  for failure in outcome.failures() {
    last_word = failure.expected.phrase.cut_last(' ').1 else ""
    number = last_word.to_int()
    if failure.path is [:index(index)] {
      found.indexes.push_unique(index)
      if number is some(row) { found.pairs.push_unique((index, Size(row))) }
    } else if number is some(row) {
      found.rows.push(row)
    }
  }

  found
}

test "no two leftovers are closer to each other than each is to its partner" (seed: u64) {
  for sample in samples(seed, 9, 9) {
    (found, counts) = (leftovers_of(sample), sample.failure_counts)
    for index in found.indexes {
      for row in found.rows {
        expect found.pairs.any(((i, j)) => {
          (i == index or j == row) and counts[i][j] <= counts[index][row]
        })
      }
    }
  }
}

test "the nearest pair goes first, and a tie to the earlier element and expectation" (seed: u64) {
  for sample in samples(seed, 9, 9) {
    found = leftovers_of(sample)
    var left = found.indexes.flat_map(index => found.rows.map(row => (index, row)))
    var pairs = List<(Size, Size)>()
    while left.sorted_by(((i, j)) => (sample.failure_counts[i][j], i, j)) is [(index, row), ..] {
      pairs.push((index, row))
      left.retain(((i, j)) => i != index and j != row)
    }

    expect found.pairs == pairs.sorted()
  }
}
