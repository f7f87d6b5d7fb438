import random

// `failure_counts[index][row]` is the answer for each pair.
data Table { size: Size, expected_size: Size, failure_counts: List<List<Int>> }

fn search_table(table: Table, limit: Size) -> List<Difference>? {
  var search = Search.new(table.size, table.expected_size, limit), asked = Set<(Size, Size)>()
  while search.next_pair() is some((index, row)) {
    expect not asked.has((index, row))
    asked.add((index, row))
    search.answer(table.failure_counts[index][row])
  }

  search.differences()
}

// A way to the end of both lists. `moves` has 0 for each pair, whether or not it passes, 1 for each
// extra element and 2 for each missing one.
data Route { differences: List<Difference> = [], failure_count: Int = 0, moves: List<Int> = [] }

fn Route.preceded(self, move: Int, difference: Difference, failure_count: Int) -> Route {
  Route {
    differences: if failure_count > 0 { [difference] + @differences } else { @differences },
    failure_count: failure_count + @failure_count,
    moves: [move] + @moves,
  }
}

// A plain model, which tries all three moves from every place, working back from the end.
fn best_route(table: Table) -> Route {
  var best = Map<(Int, Int), Route>()
  for index in reverse 0..table.size + 1 {
    for row in reverse 0..table.expected_size + 1 {
      var routes = List<Route>()
      if best.get((index + 1, row + 1)) is some(rest) {
        count = table.failure_counts[index][row]
        routes.push(rest.preceded(0, Difference { kind: :failed_pair, index, row }, count))
      }

      if best.get((index + 1, row)) is some(rest) {
        routes.push(rest.preceded(1, Difference { kind: :extra, index, row }, 1))
      }

      if best.get((index, row + 1)) is some(rest) {
        routes.push(rest.preceded(2, Difference { kind: :missing, index, row }, 1))
      }

      routes.sort_by(route => (route.differences.size, route.failure_count, route.moves[..]))
      best[(index, row)] = routes.first() else Route {}
    }
  }

  best[(0, 0)]
}

fn expect_best_route(table: Table) {
  best = best_route(table).differences
  expect search_table(table, 100) == best
  expect search_table(table, best.size) == best
  if best.size > 0 { expect search_table(table, best.size - 1) is none }
}

test "every small table is lined up as the model does, and no pair is asked about twice" {
  (size, expected_size) = (each(0..4), each(0..4))
  for code in 0..3.pow(size * expected_size) {
    failure_counts = List.filled_by(size, index => {
      List.filled_by(expected_size, row => code / 3.pow(index * expected_size + row) % 3)
    })

    expect_best_route(Table { size, expected_size, failure_counts })
  }
}

test "so are larger tables, whether few pairs pass or most do" (seed: u64) {
  var rng = random.new(seed)
  (size, expected_size) = (rng.below(16), rng.below(16))
  (pass_rate, most_failures) = (rng.float(), 1 + rng.below(4))
  failure_counts = List.filled_by(size, _ => {
    List.filled_by(expected_size, _ => {
      if rng.chance(pass_rate) { 0 } else { 1 + rng.below(most_failures) }
    })
  })

  expect_best_route(Table { size, expected_size, failure_counts })
}

test "so are lists that repeat themselves, where many shifts go a long way" (seed: u64) {
  var rng = random.new(seed)
  period = 1 + rng.below(3)
  lists = List.filled_by(2, _ => {
    List.filled_by(20 + rng.below(5), i => if rng.chance(0.15) { rng.below(5) } else { i % period })
  })

  failure_counts = lists[0].map(a => lists[1].map(b => (a - b).abs()))
  expect_best_route(Table { size: lists[0].size, expected_size: lists[1].size, failure_counts })
}
