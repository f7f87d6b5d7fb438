import matchers { equals, includes_in_order, negate, starts_with }
import ./lists { Sample, lines, samples }

test "with gaps, other elements may lie anywhere" {
  outcome = includes_in_order([1, 5, 3, 2, 3], [1, 2, 3], equals)
  expect outcome.report() == "passed: it should include [1, 2, 3] in order"
}

test "with gaps, the first expectation to go without is the only failure" {
  expect lines(includes_in_order([1, 3, 2], [1, 2, 3, 4], equals))
    == ["expected to have an element that matches 3 after index 2, found none"]
  expect lines(includes_in_order([1], [1, 1], equals))
    == ["expected to have an element that matches 1 after index 0, found none"]
  expect lines(includes_in_order(List<Int>(), [1], equals))
    == ["expected to have an element that matches 1, found none"]
}

test "with gaps, an expectation has its own type and display" {
  log: List<Text> = ["close", "open", "read"]
  outcome = includes_in_order(log, ['o', 'c'], (line, c) => starts_with(line, "{c}"), c => "{c}*")
  expect outcome.report() == """
    expected to include [o*, c*] in order:
      expected to have an element that matches c* after index 1, found none
    """
}

test "with gaps, a denial names the elements that were taken" {
  expect lines(negate(includes_in_order([1, 5, 3, 2, 3], [1, 2, 3], equals))) == [
    "[0]: expected not to equal 1, found 1",
    "[3]: expected not to equal 2, found 2",
    "[4]: expected not to equal 3, found 3",
  ]
}

test "with gaps, a denial names the size if there are no expectations" {
  expect lines(negate(includes_in_order([1, 2, 3], List<Int>(), equals)))
    == ["expected not to have at least 0 elements, found 3 elements"]
}

test "with gaps, no element is compared twice" {
  var seen = List<Int>()
  outcome = includes_in_order([1, 2, 3, 4], [2, 3, 9], (a, b) => {
    seen.push(a)
    equals(a, b)
  })

  expect not outcome.passed and seen == [1, 2, 3, 4]
}

// Every way to give the first `count` expectations elements at rising indexes, the earliest first.
fn ways_with_gaps(sample: Sample, count: Size) -> List<List<Size>> {
  var ways: List<List<Size>> = [[]]
  for row in 0..count {
    ways = ways.flat_map(way => {
      sample.actual
        .filter(index => way.all(taken => taken < index) and sample.pair(index, row).passed)
        .map(index => way + [index])
    })
  }

  ways
}

test "with gaps, the result is that of trying every way" (seed: u64) {
  for sample in samples(seed, 7, 4) {
    outcome = includes_in_order(sample.actual, sample.expected, (a, b) => sample.pair(a, b))
    var count = sample.expected.size
    while ways_with_gaps(sample, count).is_empty() { count -= 1 }
    way = ways_with_gaps(sample, count)[0]

    expect outcome.passed == (count == sample.expected.size)
    if not outcome.passed {
      place = way.last().map(index => " after index {index}") else ""
      expect lines(outcome)
        == ["expected to have an element that matches {count}{place}, found none"]
    } else if count > 0 {
      expect lines(negate(outcome))
        == sample.expected.flat_map(row => sample.reasons(way[row], row))
    }
  }
}
