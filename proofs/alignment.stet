// Why the search finds a shortest repair. Every way in it repairs the start of the list, and one of
// them always *leads*: it can still end with the fewest differences, and won't be dropped.

part of alignment

// The fewest differences that the rest of the two lists can have.
spec fn Grid.distance(self, index: Int, row: Int) -> Int {
  decreases max(@size - index, 0) + max(@expected_size - row, 0)

  claim if index <= @size and row <= @expected_size { result >= @gap(index, row) }

  if index >= @size or row >= @expected_size {
    return max(@size - index, 0) + max(@expected_size - row, 0)
  }

  paired = @distance(index + 1, row + 1) + if @passes(index, row) { 0 } else { 1 }
  min(paired, 1 + min(@distance(index + 1, row), @distance(index, row + 1)))
}

// How many more one list has left than the other.
spec fn Grid.gap(self, index: Int, row: Int) -> Int {
  max((@size - index) - (@expected_size - row), (@expected_size - row) - (@size - index))
}

// How far a way's estimate falls short at this place.
spec fn Grid.shortfall(self, index: Int, row: Int) -> Int {
  @distance(index, row) - @gap(index, row)
}

spec fn Grid.reaches(self, differences: [Difference], index: Int, row: Int) -> Bool {
  index <= @size
    and row <= @expected_size
    and @repairs_up_to(differences, index, row)
    and every difference in differences { @has(difference) }
}

spec fn Grid.has_way(self, way: Way) -> Bool {
  @reaches(way.differences, way.index, way.row)
    and way.estimate == way.differences.size + @gap(way.index, way.row)
}

// A way that gets here with `count` differences can end with the fewest. It's also past every place
// in `furthest` that's as promising, and only such a place could get it or its successors dropped.
spec fn Grid.leads(self, furthest: Map<Int, Size>, index: Int, row: Int, count: Int) -> Bool {
  count + @distance(index, row) <= @distance(0, 0) and every shift, last in furthest {
    if @shortfall(last, last - shift) <= @shortfall(index, row) {
      last + (last - shift) < index + row
    }
  }
}

// One of the steps that the search takes from this place leads.
spec fn Grid.next_leads(self, furthest: Map<Int, Size>, index: Int, row: Int, count: Int) -> Bool {
  has_pair = index < @size and row < @expected_size
  if has_pair and @passes(index, row) { return @leads(furthest, index + 1, row + 1, count) }
  (has_pair and @leads(furthest, index + 1, row + 1, count + 1))
    or (index < @size and @leads(furthest, index + 1, row, count + 1))
    or (row < @expected_size and @leads(furthest, index, row + 1, count + 1))
}

spec fn Search.has_valid_ways(self, grid: Grid) -> Bool {
  grid.size == @size
    and grid.expected_size == @expected_size
    and every way in @ways.items() { grid.has_way(way) and way.estimate <= @limit }
}

spec fn Search.has_lead(self, grid: Grid) -> Bool {
  grid.distance(0, 0) > @limit or any way in @ways.items() {
    grid.leads(@furthest, way.index, way.row, way.differences.size)
  }
}

// This holds for as long as the search's answers have come from `grid`.
pub spec fn Search.is_sound(self, grid: Grid) -> Bool { @has_valid_ways(grid) and @has_lead(grid) }

spec fn Search.has_added(
  self,
  grid: Grid,
  before: Search,
  index: Int,
  row: Int,
  count: Int,
) -> Bool {
  @has_valid_ways(grid)
    and if before.has_lead(grid) or grid.leads(@furthest, index, row, count) { @has_lead(grid) }
}

spec fn Search.first(self) -> Way {
  require @ways.size > 0

  @ways.items()[0]
}

pub spec fn Search.is_over(self) -> Bool {
  @ways.size == 0 or (@first().index == @size and @first().row == @expected_size)
}

pub spec fn Search.is_asking(self, index: Int, row: Int) -> Bool {
  @ways.size > 0
    and @first().index == index
    and @first().row == row
    and index < @size
    and row < @expected_size
}

// The count agrees with `grid` about the first way's next pair, or is none if one list has ended.
pub spec fn Search.is_answer(self, grid: Grid, failure_count: Int?) -> Bool {
  if @is_over() { return false }
  (index, row) = (@first().index, @first().row)
  count = failure_count else return not @is_asking(index, row)
  @is_asking(index, row) and (count == 0) == grid.passes(index, row)
}

spec fn Search.has_ended_well(self, grid: Grid) -> Bool {
  if @ways.size == 0 { return grid.needs_at_least(@limit + 1) }
  grid.is_shortest_repair(@first().differences) and @first().differences.size <= @limit
}

proof fn ends_well(search: Search, grid: Grid) {
  require search.is_sound(grid), search.is_over()

  claim search.has_ended_well(grid)

  no_repair_is_shorter(grid)
  ways = search.ways.items()
  prove every i in 0..ways.size { ways[0].estimate <= ways[i].estimate } by {
    root_is_least(ways, i)
  }
}

proof fn ways_are_ordered(ways: [Way]) { claim is_strict_weak_order(ways, goes_first) }

proof fn root_is_least(ways: [Way], i: Int) {
  require is_heap(ways, goes_first), 0 <= i < ways.size

  claim ways[0].estimate <= ways[i].estimate

  if i > 0 { root_is_least(ways, (i - 1) / 2) }
}

// Leaving out one element, or one expectation, adds at most one difference.
proof fn one_fewer(grid: Grid, index: Int, row: Int) {
  decreases max(grid.size - index, 0) + max(grid.expected_size - row, 0)

  claim grid.distance(index + 1, row) <= grid.distance(index, row) + 1
  claim grid.distance(index, row + 1) <= grid.distance(index, row) + 1

  if index < grid.size and row < grid.expected_size {
    one_fewer(grid, index + 1, row)
    one_fewer(grid, index, row + 1)
  }
}

proof fn no_harder_further_on(grid: Grid, index: Int, row: Int, steps: Int) {
  require steps >= 0
  decreases steps

  claim grid.distance(index + steps, row + steps) <= grid.distance(index, row)

  if steps > 0 {
    one_fewer(grid, index + 1, row)
    one_fewer(grid, index, row + 1)
    no_harder_further_on(grid, index + 1, row + 1, steps - 1)
  }
}

proof fn some_lead_is_kept(grid: Grid, before: Search, after: Search, way: Way) {
  require before.is_sound(grid),
    not before.is_over(),
    way == before.first(),
    after.limit == before.limit
  require every other in before.ways.items() {
    way.estimate <= other.estimate and (other == way or after.ways.items().has(other))
  }

  require every shift, last in after.furthest {
    if shift == way.index - way.row {
      last == way.index
    } else {
      before.furthest.get(shift) == some(last)
    }
  }

  claim after.has_lead(grid)
    or grid.next_leads(after.furthest, way.index, way.row, way.differences.size)

  if before.ways.items().first_where(
    other => grid.leads(before.furthest, other.index, other.row, other.differences.size)
  ) is some(leader) {
    lead_is_kept(grid, before.furthest, after.furthest, way, leader)
  }
}

// When the search goes on from `way`, either `leader` still leads, or a successor of `way` does.
proof fn lead_is_kept(
  grid: Grid,
  before: Map<Int, Size>,
  after: Map<Int, Size>,
  way: Way,
  leader: Way,
) {
  require grid.has_way(way), grid.has_way(leader), way.estimate <= leader.estimate
  require way.index < grid.size or way.row < grid.expected_size
  require grid.leads(before, leader.index, leader.row, leader.differences.size)
  require every shift, last in after {
    if shift == way.index - way.row { last == way.index } else { before.get(shift) == some(last) }
  }

  claim (leader != way and grid.leads(after, leader.index, leader.row, leader.differences.size))
    or grid.next_leads(after, way.index, way.row, way.differences.size)

  (index, row) = (way.index, way.row)
  if grid.shortfall(index, row) <= grid.shortfall(leader.index, leader.row)
      and index + row >= leader.index + leader.row {
    best_step_leads(grid, after, index, row, way.differences.size)
  }
}

proof fn best_step_leads(grid: Grid, furthest: Map<Int, Size>, index: Int, row: Int, count: Int) {
  require index <= grid.size,
    row <= grid.expected_size,
    index < grid.size or row < grid.expected_size
  require count + grid.distance(index, row) <= grid.distance(0, 0)
  require every shift, last in furthest {
    if grid.shortfall(last, last - shift) <= grid.shortfall(index, row) {
      last + (last - shift) <= index + row
    }
  }

  claim grid.next_leads(furthest, index, row, count)

  no_harder_further_on(grid, index, row, 1)
}

proof fn no_repair_is_shorter(grid: Grid) {
  claim grid.needs_at_least(grid.distance(0, 0))

  prove every other: List<Difference> {
    if grid.is_repair(other) { other.size >= grid.distance(0, 0) }
  } by {
    repair_bounds_distance(grid, other, grid.size, grid.expected_size)
  }
}

proof fn repair_bounds_distance(grid: Grid, differences: [Difference], index: Int, row: Int) {
  require grid.repairs_up_to(differences, index, row), index <= grid.size, row <= grid.expected_size

  claim grid.distance(0, 0) <= differences.size + grid.distance(index, row)

  if differences.last() is some(last) {
    repair_bounds_distance(grid, differences[..differences.size - 1], last.index, last.row)
    passes_are_free(
      grid,
      last.index + elements_in(last.kind),
      last.row + rows_in(last.kind),
      index,
      row,
    )
  } else {
    // With no differences, every pair so far passes.
    passes_are_free(grid, 0, 0, index, row)
  }
}

proof fn passes_are_free(grid: Grid, index: Int, row: Int, end_index: Int, end_row: Int) {
  require grid.all_pass(index, row, end_index, end_row),
    end_index <= grid.size,
    end_row <= grid.expected_size
  decreases end_index - index

  claim grid.distance(index, row) <= grid.distance(end_index, end_row)

  if index < end_index {
    passes_are_free(grid, index + 1, row + 1, end_index, end_row)
  }
}
