// Pairs the rows of a table with its columns, where `fits[row][column]` says that the two may go
// together. This is maximum bipartite matching, by augmenting paths.
//
// The graph library has one too, but it wants a list of edges, which takes many times the memory of
// a dense table, and it doesn't claim to find a pairing whenever there is one.

// Every row has a column that fits it, and no two have the same one.
pub spec fn is_complete(fits: [List<Bool>], columns: [Int]) -> Bool {
  columns.size == fits.size
    and (every row, column in columns { 0 <= column < fits[row].size and fits[row][column] })
    and every a in 0..columns.size {
      every b in 0..a { columns[a] != columns[b] }
    }
}

pub spec fn is_impossible(fits: [List<Bool>]) -> Bool {
  every columns: List<Int> { not is_complete(fits, columns) }
}

// Each list is the other's inverse.
pub data Pairing { column_of: List<Size?>, row_of: List<Size?> }

pub spec fn Pairing.is_valid(self, fits: [List<Bool>]) -> Bool {
  @column_of.size == fits.size
    and (every row in fits { row.size == @row_of.size })
    and (every row in 0..@column_of.size {
      if @column_of[row] is some(column) {
        column < @row_of.size and @row_of[column] == some(row) and fits[row][column]
      }
    })
    and every column in 0..@row_of.size {
      if @row_of[column] is some(row) { row < @column_of.size and @column_of[row] == some(column) }
    }
}

// Pairs as many rows as can be. A row is left out only if there's no way to pair them all.
pub fn largest(fits: [List<Bool>], column_count: Size) -> Pairing {
  require fits.all(row => row.size == column_count)

  claim result.is_valid(fits) and result.row_of.size == column_count
  claim (every column in result.column_of { column is not none }) or is_impossible(fits)
  claim terminates

  var pairing = first_guess(fits, column_count)
  pairing.enlarge(fits)
  pairing
}

// Pairs what it can without moving any row. A search may read the whole table, so this tries to
// leave few of those to do: the row with the fewest free columns goes next, and takes the one that
// the fewest waiting rows could use.
fn first_guess(fits: [List<Bool>], column_count: Size) -> Pairing {
  proved require every row in fits { row.size == column_count }

  claim result.is_valid(fits) and result.row_of.size == column_count

  var pairing = no_pairs(fits.size, column_count)
  var choices = fits.map(row => row.count(is_fit => is_fit))
  var demand = List.filled(column_count, 0)
  for row in fits {
    for column, is_fit in row {
      if is_fit { demand[column] += 1 }
    }
  }

  var waiting = List<Size>.filled_by(fits.size, row => row)
  while waiting.find_min_by(row => choices[row]) is some(turn) {
    decreases waiting.size
    invariant pairing.is_valid(fits) and pairing.row_of.size == column_count
    invariant waiting.all_distinct(row => row)
    invariant every row in waiting { row < fits.size and pairing.column_of[row] is none }
    invariant choices.size == fits.size and demand.size == column_count

    // Each turn takes at most 1 from a count, so none can overflow.
    invariant waiting.size <= fits.size
    invariant every count in choices { count >= waiting.size - fits.size }
    invariant every count in demand { count >= waiting.size - fits.size }

    row = waiting.remove(turn)
    var options = List<Size>()
    for column, is_fit in fits[row] {
      invariant every option in options {
        option < column_count and fits[row][option] and pairing.row_of[option] is none
      }

      invariant every i, count in demand {
        count >= waiting.size - fits.size + if i < column { 0 } else { 1 }
      }

      if not is_fit or pairing.row_of[column] is not none { continue }
      demand[column] -= 1
      options.push(column)
    }

    column = options.min_by(option => demand[option]) else {
      // All such rows go at once, since there may be far more rows than columns.
      waiting.retain(other => choices[other] > 0)
      continue
    }

    pairing.column_of[row] = column
    pairing.row_of[column] = row
    for done, other in waiting {
      invariant every count in choices { count >= waiting.size - fits.size }
      invariant every later in waiting[done..] { choices[later] > waiting.size - fits.size }

      if fits[other][column] { choices[other] -= 1 }
    }
  }

  pairing
}

fn no_pairs(row_count: Size, column_count: Size) -> Pairing {
  Pairing { column_of: List.filled(row_count, none), row_of: List.filled(column_count, none) }
}

// Finds a column for each row that has none, moving others if it must.
fn Pairing.enlarge(edit self, fits: [List<Bool>]) {
  proved require @is_valid(fits)

  claim @is_valid(fits) and @row_of.size == old @row_of.size
  claim (every column in @column_of { column is not none }) or is_impossible(fits)

  // The columns that a failed search reached can't lead a later one to a free column either.
  // Skipping them keeps a table with many hopeless rows from taking cubic time.
  var is_dead_end = List.filled(@row_of.size, false)
  for row in 0..fits.size {
    // Unless there's no way to pair them all, every search so far has succeeded.
    invariant is_impossible(fits) or every done in 0..row { @column_of[done] is not none }
    invariant is_impossible(fits) or every is_dead in is_dead_end { not is_dead }

    if @column_of[row] is not none { continue }
    found = @search(fits, row, is_dead_end)
    if found.free_column is some(column) {
      @shift(fits, found, column)
    } else {
      for column, from in found.reached_from {
        if from is not none { is_dead_end[column] = true }
      }
    }
  }
}

// `rows` has the row that needs a column, and then the holder of each column that was reached. For
// each such column, `reached_from` has the place in `rows` of one that could take it.
data Search { rows: List<Size>, reached_from: List<Size?>, free_column: Size? = none }

// Looks, breadth first, for a chain of rows that starts at `root`, in which each could take the
// column of the next, and the last could take a free one.
fn Pairing.search(self, fits: [List<Bool>], root: Size, is_dead_end: [Bool]) -> Search {
  proved require @is_valid(fits), root < fits.size, @column_of[root] is none
  proved require is_dead_end.size == @row_of.size

  claim @is_trail(fits, result.rows, result.reached_from) and result.rows[0] == root
  claim if result.free_column is some(free) {
    @is_chain_end(free, result.reached_from)
  } else if every is_dead in is_dead_end { not is_dead } {
    is_impossible(fits)
  }

  var rows: List<Size> = [root], reached_from = List<Size?>.filled(@row_of.size, none), next = 0
  while next < rows.size {
    decreases @row_of.size + 1 - next

    // So if the rows run out, there's no column that fits one of them and wasn't reached.
    invariant every i in 0..next { is_covered(fits[rows[i]], reached_from, is_dead_end) }

    row = rows[next]
    for column, is_fit in fits[row] {
      invariant rows.size == 1 + reached_from.count(from => from is not none)
      invariant @is_trail(fits, rows, reached_from)
        and rows[0] == root
        and @has_holders(rows, reached_from)
      invariant is_covered(fits[row][..column], reached_from, is_dead_end)

      if not is_fit or is_dead_end[column] or reached_from[column] is not none { continue }
      reached_from[column] = next
      holder = @row_of[column] else return Search { rows, reached_from, free_column: column }
      rows.push(holder)
    }

    next += 1
  }

  prove if every is_dead in is_dead_end { not is_dead } {
    every columns: List<Int> { not is_complete(fits, columns) }
  } by {
    prove every columns: List<Int> { not is_complete(fits, columns) } by {
      too_few_columns(self, fits, rows, reached_from, columns)
    }
  }

  Search { rows, reached_from }
}

// Moves each row of the chain to the column that it could take, from the free end back to the root.
fn Pairing.shift(edit self, fits: [List<Bool>], search: Search, free_column: Size) {
  proved require @is_valid(fits), @is_trail(fits, search.rows, search.reached_from)
  proved require @is_chain_end(free_column, search.reached_from)

  claim @is_valid(fits) and @row_of.size == old @row_of.size
  claim every row in 0..fits.size {
    (@column_of[row] is not none) == (row == search.rows[0] or (old @column_of)[row] is not none)
  }

  var free = free_column
  loop {
    decreases search.reached_from[free] else 0
    invariant @is_valid(fits)
      and @row_of.size == old @row_of.size
      and @is_chain_end(free, search.reached_from)
    invariant every i in 0..=(search.reached_from[free] else 0) {
      @column_of[search.rows[i]] == (old @column_of)[search.rows[i]]
    }

    place = search.reached_from[free] else panic("the search reached every column of the chain")
    row = search.rows[place]
    previous = replace(edit @column_of[row], free)
    @row_of[free] = row
    free = previous else return
    @row_of[free] = none
  }
}

// The rest is only for the proofs.

// The first row has no column, and each other holds one that an earlier row could take.
spec fn Pairing.is_trail(self, fits: [List<Bool>], rows: [Size], reached_from: [Size?]) -> Bool {
  rows.size > 0
    and reached_from.size == @row_of.size
    and rows.all_distinct(row => row)
    and (every row in rows { row < fits.size })
    and @column_of[rows[0]] is none
    and (every i in 1..rows.size {
      @column_of[rows[i]] is some(held) and reached_from[held] is some(earlier) and earlier < i
    })
    and every column in 0..reached_from.size {
      if reached_from[column] is some(i) { i < rows.size and fits[rows[i]][column] }
    }
}

spec fn Pairing.is_chain_end(self, column: Int, reached_from: [Size?]) -> Bool {
  0 <= column < @row_of.size and @row_of[column] is none and reached_from[column] is not none
}

spec fn Pairing.has_holders(self, rows: [Size], reached_from: [Size?]) -> Bool {
  every column in 0..reached_from.size {
    if reached_from[column] is not none { @row_of[column] is some(holder) and rows.has(holder) }
  }
}

// The search has seen to every column that fits one row.
spec fn is_covered(row: [Bool], reached_from: [Size?], is_dead_end: [Bool]) -> Bool {
  every column in 0..row.size {
    if row[column] { is_dead_end[column] or reached_from[column] is not none }
  }
}

// Hall's argument. All the columns that fit the search's rows are held by those other than the
// first, so there's at least one too few.
proof fn too_few_columns(
  pairing: Pairing,
  fits: [List<Bool>],
  rows: [Size],
  reached_from: [Size?],
  columns: [Int],
) {
  require pairing.is_valid(fits),
    pairing.is_trail(fits, rows, reached_from),
    pairing.has_holders(rows, reached_from)
  require every i in 0..rows.size {
    every column in 0..reached_from.size {
      if fits[rows[i]][column] { reached_from[column] is not none }
    }
  }

  claim not is_complete(fits, columns)

  if is_complete(fits, columns) {
    pigeonhole(rows, row => pairing.row_of[columns[row]] else rows[0], rows[1..])
  }
}
