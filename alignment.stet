// Lines a list of elements up with a list of expectations, leaving the fewest differences. An index
// is an element's place, and a row is an expectation's.
//
// This is a best-first search (A*). It asks its caller about one pair at a time, and never about
// the same one twice. A pair that passes is always taken, since no way that parts from it does
// better. So a long list with few differences needs about one question for each element.
//
// The diff library wants items that are equal or not. It has no failed pairs, nor these tie-breaks.

part proofs/alignment

// In the order that breaks a tie.
pub type Kind = failed_pair | extra | missing

// `index` elements and `row` expectations come before it.
pub data Difference { kind: Kind, index: Size, row: Size }

// Which pairs pass. Only the proofs have this, since the search asks about few of them.
pub spec data Grid { size: Int, expected_size: Int, fits: [[Bool]] }

pub spec fn Grid.passes(self, index: Int, row: Int) -> Bool {
  0 <= index < min(@size, @fits.size)
    and 0 <= row < min(@expected_size, @fits[index].size)
    and @fits[index][row]
}

// Removing the extra elements, supplying the missing ones and correcting the failed pairs makes the
// list match.
pub spec fn Grid.is_repair(self, differences: [Difference]) -> Bool {
  @repairs_up_to(differences, @size, @expected_size)
}

// The difference lies within the lists, and doesn't blame a pair that passes.
pub spec fn Grid.has(self, difference: Difference) -> Bool {
  difference.index + elements_in(difference.kind) <= @size
    and difference.row + rows_in(difference.kind) <= @expected_size
    and if difference.kind is :failed_pair { not @passes(difference.index, difference.row) }
}

pub spec fn Grid.is_shortest_repair(self, differences: [Difference]) -> Bool {
  @is_repair(differences)
    and @needs_at_least(differences.size)
    and every difference in differences { @has(difference) }
}

pub spec fn Grid.is_best_within(self, limit: Int, found: [Difference]?) -> Bool {
  differences = found else return @needs_at_least(limit + 1)
  @is_shortest_repair(differences) and differences.size <= limit
}

pub spec fn Grid.needs_at_least(self, count: Int) -> Bool {
  every other: List<Difference> {
    if @is_repair(other) { other.size >= count }
  }
}

// The same, for the first `index` elements and the first `row` expectations.
spec fn Grid.repairs_up_to(self, differences: [Difference], index: Int, row: Int) -> Bool {
  last = differences.last() else return @all_pass(0, 0, index, row)
  @repairs_up_to(differences[..differences.size - 1], last.index, last.row)
    and @all_pass(last.index + elements_in(last.kind), last.row + rows_in(last.kind), index, row)
}

spec fn elements_in(kind: Kind) -> Int {
  if kind is :failed_pair | :extra { 1 } else { 0 }
}

spec fn rows_in(kind: Kind) -> Int {
  if kind is :failed_pair | :missing { 1 } else { 0 }
}

// Between the two places there are as many elements as expectations, and each meets its own.
spec fn Grid.all_pass(self, index: Int, row: Int, end_index: Int, end_row: Int) -> Bool {
  index <= end_index
    and end_index - index == end_row - row
    and every i in index..end_index { @passes(i, i - index + row) }
}

// One way to line up the first `index` elements with the first `row` expectations. However it goes
// on, it will have at least `estimate` differences in the end.
data Way {
  index: Size,
  row: Size,
  estimate: Int,
  failure_count: Int,
  differences: List<Difference>,
}

// A way comes after any that could lead to it, so the first to reach a place is the best there.
fn goes_first(a: Way, b: Way) -> Bool {
  if a.estimate != b.estimate { return a.estimate < b.estimate }
  if a.index != b.index { return a.index < b.index }
  if a.row != b.row { return a.row < b.row }
  if a.failure_count != b.failure_count { return a.failure_count < b.failure_count }
  ranks(a.differences) < ranks(b.differences)
}

fn ranks(differences: [Difference]) -> List<Int> {
  differences.map(difference => Int(difference.kind))
}

// A way's shift is `index - row`. For each shift, `furthest` has the last index that a way went on
// from. A way that comes later and is no further along can't do better.
pub type Search {
  size: Size,
  expected_size: Size,
  pub readonly limit: Size,
  ways: Heap<Way> = Heap(),
  furthest: Map<Int, Size> = Map(),
}
  claim is_heap(@ways.items(), goes_first)

// It looks for a way with at most `limit` differences.
pub fn Search.new(size: Size, expected_size: Size, limit: Size) -> Search {
  claim result.limit == limit
  claim every grid: Grid {
    if grid.size == size and grid.expected_size == expected_size { result.is_sound(grid) }
  }

  var search = Search { size, expected_size, limit }
  search.add(0, 0, 0, [])
  search
}

// Returns the index and the row of the pair that `answer` has to be told about, or none if the
// search is over.
pub fn Search.next_pair(edit self) -> (Size, Size)? {
  claim every grid: Grid {
    if (old self).is_sound(grid) { @is_sound(grid) }
  }

  claim if result is some((index, row)) { @is_asking(index, row) } else { @is_over() }

  while @ways.peek() is some(way) {
    (index, row) = (way.index, way.row)
    if index == @size and row == @expected_size { break }
    if @is_overtaken(way) {
      @drop_first()
    } else if index < @size and row < @expected_size {
      return (index, row)
    } else {
      @go_on(none)
    }
  }

  none
}

// Says how many failures that pair gives, which is 0 if it passes.
pub fn Search.answer(edit self, failure_count: Int) {
  claim every grid: Grid {
    if (old self).is_sound(grid) and (old self).is_answer(grid, failure_count) { @is_sound(grid) }
  }

  @go_on(failure_count)
}

// Once the search is over, returns the best way's differences, or none if every way has too many.
pub fn Search.differences(self) -> [Difference]? {
  claim every grid: Grid {
    if @is_sound(grid) and @is_over() { grid.is_best_within(@limit, result) }
  }

  prove every grid: Grid {
    if @is_sound(grid) and @is_over() { @has_ended_well(grid) }
  } by {
    ends_well(self, grid)
  }

  way = try @ways.peek()
  way.differences
}

fn Search.is_overtaken(self, way: Way) -> Bool {
  @furthest.get(way.index - way.row) is some(furthest) and way.index <= furthest
}

fn Search.drop_first(edit self) {
  proved require @ways.size > 0, @is_overtaken(@first())

  claim every grid: Grid {
    if (old self).is_sound(grid) { @is_sound(grid) }
  }

  way = @pop_first()
  prove every grid: Grid {
    not grid.leads(@furthest, way.index, way.row, way.differences.size)
  } by {
    no_harder_further_on(grid, way.index, way.row, @furthest[way.index - way.row] - way.index)
  }
}

fn Search.pop_first(edit self) -> Way {
  claim (old @ways).size > 0 and result == (old self).first()
  claim every way in (old @ways).items() { result.estimate <= way.estimate }
  claim every way in (old @ways).items() { way == result or @ways.items().has(way) }
  claim every way in @ways.items() { (old @ways).items().has(way) }

  proof ways_are_ordered(@ways.items())
  @ways.pop(goes_first) else panic("the search isn't over")
}

// Takes the first way out, to go on from it.
fn Search.take_first(edit self) -> Way {
  claim result == (old self).first()
  claim every grid: Grid {
    if (old self).is_sound(grid) and not (old self).is_over() {
      @has_valid_ways(grid)
        and grid.has_way(result)
        and (@has_lead(grid)
          or grid.next_leads(@furthest, result.index, result.row, result.differences.size))
    }
  }

  way = @pop_first()
  @furthest[way.index - way.row] = way.index
  prove every grid: Grid {
    if (old self).is_sound(grid) and not (old self).is_over() {
      @has_lead(grid) or grid.next_leads(@furthest, way.index, way.row, way.differences.size)
    }
  } by {
    some_lead_is_kept(grid, old self, self, way)
  }

  way
}

// Replaces the first way with those that go one step further. `pair_failures` is none if it has
// come to the end of a list.
fn Search.go_on(edit self, pair_failures: Int?) {
  claim every grid: Grid {
    if (old self).is_sound(grid) and (old self).is_answer(grid, pair_failures) { @is_sound(grid) }
  }

  way = @take_first()
  if pair_failures == 0 {
    @add_match(way)
    return
  }

  if pair_failures is some(failure_count) { @add_difference(way, :failed_pair, failure_count) }
  if way.index < @size { @add_difference(way, :extra, 1) }
  if way.row < @expected_size { @add_difference(way, :missing, 1) }
}

fn Search.add_match(edit self, take way: Way) {
  claim every grid: Grid {
    if (old self).has_valid_ways(grid)
        and grid.has_way(old way)
        and grid.passes(old way.index, old way.row) {
      @has_added(grid, old self, old way.index + 1, old way.row + 1, old way.differences.size)
    }
  }

  @add(way.index + 1, way.row + 1, way.failure_count, take way.differences)
}

fn Search.add_difference(edit self, way: Way, kind: Kind, failure_count: Int) {
  claim every grid: Grid {
    if (old self).has_valid_ways(grid)
        and grid.has_way(way)
        and grid.has(Difference { kind, index: way.index, row: way.row }) {
      @has_added(
        grid,
        old self,
        way.index + elements_in(kind),
        way.row + rows_in(kind),
        way.differences.size + 1,
      )
    }
  }

  index = if kind is :missing { way.index } else { way.index + 1 }
  row = if kind is :extra { way.row } else { way.row + 1 }
  difference = Difference { kind, index: way.index, row: way.row }
  @add(index, row, way.failure_count + failure_count, way.differences + [difference])
}

fn Search.add(
  edit self,
  index: Size,
  row: Size,
  failure_count: Int,
  take differences: List<Difference>,
) {
  claim every grid: Grid {
    if (old self).has_valid_ways(grid) and grid.reaches(old differences, index, row) {
      @has_added(grid, old self, index, row, (old differences).size)
    }
  }

  // If one list has more left than the other, each of those will be a difference.
  estimate = differences.size + ((@size - index) - (@expected_size - row)).abs()
  if estimate > @limit { return }
  way = Way { index, row, estimate, failure_count, differences }
  proof ways_are_ordered(@ways.items() + [way])
  @ways.push(way, goes_first)
}
