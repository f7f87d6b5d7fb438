// Which leftover expectation `in_any_order` sets each leftover element against.
import matchers { Outcome, all_of, at, equals, in_any_order, in_order }
import ./helpers { lines }
import ./samples { Sample, samples }

data Pet { name: Text, legs: Int }

fn is_like(pet: Pet, other: Pet) -> Outcome {
  all_of([
    at(:field("name"), equals(pet.name, other.name)),
    at(:field("legs"), equals(pet.legs, other.legs)),
  ])
}

test "a near miss points to its field, and a stray is named" {
  (rex, kiwi) = (Pet { name: "Rex", legs: 4 }, Pet { name: "Kiwi", legs: 2 })
  actual = [Pet { name: "Sid", legs: 0 }, kiwi, Pet { name: "Rex", legs: 3 }]
  expect in_any_order(actual, [rex, kiwi], is_like, pet => pet.name, pet => pet.name).report()
    == """
      expected to match [Rex, Kiwi] in any order:
        expected to have 2 elements, found 3 elements
        expected to have an element that matches Rex, found none
        [0]: expected to be absent, found Sid
        [2].legs: expected to equal 4, found 3
      """
}

// The failures that point into an element, without those about the whole list.
fn misses(outcome: Outcome) -> List<Text> {
  outcome.failures().filter(failure => not failure.path.is_empty()).map(failure => "{failure}")
}

test "a leftover element is set against the nearest expectation, and not the first" {
  expected = [Pet { name: "Kiwi", legs: 2 }, Pet { name: "Rex", legs: 4 }]
  expect misses(in_any_order([Pet { name: "Rex", legs: 3 }], expected, is_like))
    == ["[0].legs: expected to equal 4, found 3"]
}

test "two leftover elements aren't set against the same expectation" {
  actual = [Pet { name: "Rex", legs: 3 }, Pet { name: "Rex", legs: 5 }]
  expected = [Pet { name: "Kiwi", legs: 2 }, Pet { name: "Rex", legs: 4 }]
  expect misses(in_any_order(actual, expected, is_like)) == [
    "[0].legs: expected to equal 4, found 3",
    `[1].name: expected to equal "Kiwi", found "Rex"`,
    "[1].legs: expected to equal 2, found 5",
  ]
}

// The first expectation is wrong in one part but three failures, and the second in two of each.
test "nearness counts the failures inside a group's parts" {
  expected: List<(List<Int>, Int)> = [([7, 8, 9], 4), ([1, 2, 9], 5)]
  actual: List<(List<Int>, Int)> = [([1, 2, 3], 4)]
  outcome = in_any_order(actual, expected, (a, b) => {
    all_of([at(:field("marks"), in_order(a.0, b.0, equals)), at(:field("year"), equals(a.1, b.1))])
  })

  expect misses(outcome)
    == ["[0].marks[2]: expected to equal 9, found 3", "[0].year: expected to equal 5, found 4"]
}

fn match_rows(rows: [[Int; 4]]) -> Outcome {
  in_any_order(rows, [[1, 1, 1, 1], [2, 2, 2, 2]], (row, other) => in_order(row, other, equals))
}

test "a leftover whose nearest expectation is taken doesn't take that of a nearer one" {
  expect match_rows([[1, 1, 1, 0], [1, 1, 1, 5], [2, 2, 8, 9]]).report() == """
    expected to match [[1, 1, 1, 1], [2, 2, 2, 2]] in any order:
      expected to have 2 elements, found 3 elements
      expected to have an element that matches [1, 1, 1, 1], found none
      expected to have an element that matches [2, 2, 2, 2], found none
      [0]: expected to match [1, 1, 1, 1] in order:
        [0][3]: expected to equal 1, found 0
      [1]: expected to be absent, found [1, 1, 1, 5]
      [2]: expected to match [2, 2, 2, 2] in order:
        [2][2]: expected to equal 2, found 8
        [2][3]: expected to equal 2, found 9
    """
}

test "of two leftovers that are as near, the earlier is set against the expectation" {
  expect match_rows([[2, 2, 8, 9], [1, 1, 1, 5], [1, 1, 1, 0]]).report() == """
    expected to match [[1, 1, 1, 1], [2, 2, 2, 2]] in any order:
      expected to have 2 elements, found 3 elements
      expected to have an element that matches [1, 1, 1, 1], found none
      expected to have an element that matches [2, 2, 2, 2], found none
      [0]: expected to match [2, 2, 2, 2] in order:
        [0][2]: expected to equal 2, found 8
        [0][3]: expected to equal 2, found 9
      [1]: expected to match [1, 1, 1, 1] in order:
        [1][3]: expected to equal 1, found 5
      [2]: expected to be absent, found [1, 1, 1, 0]
    """
}

test "in a list of over 100, each leftover is set against its nearest expectation too" {
  var rows = List.filled_by(150, n => [n, n, n])
  expected = rows.reversed()
  rows[7] = [140, 140, 0]
  rows[140] = [7, 0, 0]
  expect lines(in_any_order(rows, expected, (row, other) => in_order(row, other, equals))) == [
    "expected to have an element that matches [140, 140, 140], found none",
    "expected to have an element that matches [7, 7, 7], found none",
    "[7][2]: expected to equal 140, found 0",
    "[140][1]: expected to equal 7, found 0",
    "[140][2]: expected to equal 7, found 0",
  ]
}

// `pairs` has the index and the row of each two that were set against each other.
data Leftovers { indexes: List<Size>, rows: List<Size>, pairs: List<(Size, Size)> }

// Reads them from the failures, whose words end in the number of the row.
fn leftovers_of(sample: Sample) -> Leftovers {
  outcome = in_any_order(sample.actual, sample.expected, (index, row) => sample.pair(index, row))
  var found = Leftovers { indexes: [], rows: [], pairs: [] }
  for failure in outcome.failures() {
    last_word = failure.expected.phrase.cut_last(' ').1 else ""
    number = last_word.to_int()
    if failure.path is [:index(index)] {
      found.indexes.push_unique(index)
      if number is some(row) { found.pairs.push_unique((index, Size(row))) }
    } else if number is some(row) {
      found.rows.push(row)
    }
  }

  found
}

test "no two leftovers are closer to each other than each is to its partner" (seed: u64) {
  for sample in samples(seed, 9, 9) {
    (found, counts) = (leftovers_of(sample), sample.failure_counts)
    for index in found.indexes {
      for row in found.rows {
        expect found.pairs.any(((i, j)) => {
          (i == index or j == row) and counts[i][j] <= counts[index][row]
        })
      }
    }
  }
}

test "the nearest pair goes first, and a tie to the earlier element and expectation" (seed: u64) {
  for sample in samples(seed, 9, 9) {
    found = leftovers_of(sample)
    var left = found.indexes.flat_map(index => found.rows.map(row => (index, row)))
    var pairs = List<(Size, Size)>()
    while left.sorted_by(((i, j)) => (sample.failure_counts[i][j], i, j)) is [(index, row), ..] {
      pairs.push((index, row))
      left.retain(((i, j)) => i != index and j != row)
    }

    expect found.pairs == pairs.sorted()
  }
}
