import random

// The most rows from `row` on that can be paired, by trying every way.
fn most_pairs(fits: [List<Bool>], row: Int, taken: [Int]) -> Int {
  if row == fits.size { return 0 }
  var most = most_pairs(fits, row + 1, taken)
  for column, is_fit in fits[row] {
    if is_fit and not taken.has(column) {
      most = max(most, 1 + most_pairs(fits, row + 1, taken + [column]))
    }
  }

  most
}

// The first guess is seldom wrong, so the search is also tried without it.
fn by_search(fits: [List<Bool>], column_count: Size) -> Pairing {
  var pairing = no_pairs(fits.size, column_count)
  pairing.enlarge(fits)
  pairing
}

fn is_largest(fits: [List<Bool>], column_count: Size) -> Bool {
  has_most(largest(fits, column_count), fits) and has_most(by_search(fits, column_count), fits)
}

fn has_most(pairing: Pairing, fits: [List<Bool>]) -> Bool {
  var taken = List<Int>()
  for row, partner in pairing.column_of {
    column = partner else continue
    if not fits[row][column] or taken.has(column) { return false }
    taken.push(column)
  }

  taken.size == most_pairs(fits, 0, [])
}

fn table_of(bits: u64, rows: Size, columns: Size) -> List<List<Bool>> {
  List.filled_by(
    rows,
    row => List.filled_by(columns, column => ((bits >> (row * columns + column)) & 1) == 1),
  )
}

test "every table of up to 12 cells gets a largest pairing" {
  for rows in 0..=4 {
    for columns in 0..=4 {
      if rows * columns > 12 { continue }
      for bits in 0..(1 << (rows * columns)) {
        expect is_largest(table_of(u64(bits), rows, columns), columns)
      }
    }
  }
}

// The table is sparse, since that is when the chains get long.
test "so does a table of 6 by 6" (seed: u64) {
  var rng = random.new(seed)
  expect is_largest(List.filled_by(6, _ => List.filled_by(6, _ => rng.below(3) == 0)), 6)
}

test "the last row can move all the others but the first" {
  size = 500
  fits = List.filled_by(size, row => {
    first = row % (size - 1)
    List.filled_by(size, column => column == first or column == first + 1)
  })

  columns = by_search(fits, size).column_of
  expect columns[0] == 0 and columns[size - 1] == 1
  expect every row in 1..size - 1 { columns[row] == row + 1 }
}

test "5,000 readings in reverse order are paired in good time, within a wide tolerance" {
  size = 5_000
  fits = List.filled_by(size, row => {
    List.filled_by(size, column => (size - 1 - column - row).abs() <= size / 4)
  })

  expect not largest(fits, size).column_of.has(none)
}

type Overlap = ranges | noisy_tolerance | two_fields

// Row n always fits the column at `places[n]`, so all can be paired.
test "however the expectations overlap, a large table is paired in good time" {
  (overlap, size) = (each(Overlap.all), 7_000)
  var rng = random.new(1), places = List.filled_by(size, n => n)
  rng.shuffle(edit places)
  (near, far) =
    (List.filled_by(size, _ => rng.below(size / 2)), List.filled_by(size, _ => rng.below(size / 2)))
  fits = places.map(place => List.filled_by(size, column => match overlap {
    :ranges => place - near[place] <= column <= place + far[place]
    :noisy_tolerance => (near[column] - near[place] + far[place] / 10).abs() <= size / 20
    :two_fields =>
      (column - place).abs() <= size / 5 and (near[column] - near[place]).abs() <= size / 10
  }))

  expect not largest(fits, size).column_of.has(none)
}

test "a table that's long and thin takes time in proportion to its cells" {
  (rows, columns) = each((300_000, 0), (300_000, 3), (3, 300_000))
  pairing = largest(List.filled(rows, List.filled(columns, true)), columns)
  expect pairing.column_of.count(column => column is not none) == min(rows, columns)
}
