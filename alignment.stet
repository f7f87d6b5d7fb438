// Lines a list of elements up with a list of expectations, leaving the fewest differences. An index
// is an element's place, and a row is an expectation's.
//
// This is a best-first search (A*). It asks its caller about one pair at a time, and never about
// the same one twice. A pair that passes is always taken, since no way that parts from it does
// better. So a long list with few differences needs about one question for each element.
//
// The diff library wants items that are equal or not. It has no failed pairs, nor these tie-breaks.

// In the order that breaks a tie.
pub type Kind = failed_pair | extra | missing

// `index` elements and `row` expectations come before it.
pub data Difference { kind: Kind, index: Size, row: Size }

// One way to line up the first `index` elements with the first `row` expectations. However it goes
// on, it will have at least `estimate` differences in the end.
data Way {
  index: Size,
  row: Size,
  estimate: Int,
  failure_count: Int,
  differences: List<Difference>,
}

// A way comes after any that could lead to it, so the first to reach a place is the best there.
fn goes_first(a: Way, b: Way) -> Bool {
  if a.estimate != b.estimate { return a.estimate < b.estimate }
  if a.index != b.index { return a.index < b.index }
  if a.row != b.row { return a.row < b.row }
  if a.failure_count != b.failure_count { return a.failure_count < b.failure_count }
  ranks(a.differences) < ranks(b.differences)
}

fn ranks(differences: [Difference]) -> List<Int> {
  differences.map(difference => Int(difference.kind))
}

// A way's shift is `index - row`. For each shift, `furthest` has the last index that a way went on
// from. A way that comes later and is no further along can't do better.
pub type Search {
  size: Size,
  expected_size: Size,
  limit: Size,
  ways: Heap<Way> = Heap(),
  furthest: Map<Int, Size> = Map(),
}

// It looks for a way with at most `limit` differences.
pub fn Search.new(size: Size, expected_size: Size, limit: Size) -> Search {
  var search = Search { size, expected_size, limit }
  search.add(0, 0, 0, [])
  search
}

// Returns the index and the row of the pair that `answer` has to be told about, or none if the
// search is over.
pub fn Search.next_pair(edit self) -> (Size, Size)? {
  while @ways.peek() is some(way) {
    (index, row) = (way.index, way.row)
    if index == @size and row == @expected_size { break }
    if @furthest.get(index - row) is some(furthest) and index <= furthest {
      @ways.pop(goes_first)
    } else if index < @size and row < @expected_size {
      return (index, row)
    } else {
      first = @take_first()
      @add_gaps(first)
    }
  }

  none
}

// Says how many failures that pair gives, which is 0 if it passes.
pub fn Search.answer(edit self, failure_count: Int) {
  way = @take_first()
  if failure_count == 0 {
    @add(way.index + 1, way.row + 1, way.failure_count, take way.differences)
  } else {
    @add_difference(way, :failed_pair, failure_count)
    @add_gaps(way)
  }
}

// Once the search is over, returns the best way's differences, or none if every way has too many.
pub fn Search.differences(self) -> [Difference]? {
  way = try @ways.peek()
  way.differences
}

fn Search.take_first(edit self) -> Way {
  way = @ways.pop(goes_first) else panic("the search isn't over")
  @furthest[way.index - way.row] = way.index
  way
}

fn Search.add_gaps(edit self, way: Way) {
  if way.index < @size { @add_difference(way, :extra, 1) }
  if way.row < @expected_size { @add_difference(way, :missing, 1) }
}

fn Search.add_difference(edit self, way: Way, kind: Kind, failure_count: Int) {
  index = if kind is :missing { way.index } else { way.index + 1 }
  row = if kind is :extra { way.row } else { way.row + 1 }
  difference = Difference { kind, index: way.index, row: way.row }
  @add(index, row, way.failure_count + failure_count, way.differences + [difference])
}

fn Search.add(
  edit self,
  index: Size,
  row: Size,
  failure_count: Int,
  take differences: List<Difference>,
) {
  // If one list has more left than the other, each of those will be a difference.
  estimate = differences.size + ((@size - index) - (@expected_size - row)).abs()
  if estimate > @limit { return }
  @ways.push(Way { index, row, estimate, failure_count, differences }, goes_first)
}
