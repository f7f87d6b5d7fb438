import matchers { equals, includes_in_order, includes_run, negate, starts_with }
import ./helpers { failing, lines }
import ./samples { Sample, samples }

test "with gaps, other elements may lie anywhere" {
  outcome = includes_in_order([1, 5, 3, 2, 3], [1, 2, 3], equals)
  expect outcome.report() == "passed: it should include [1, 2, 3] in order"
}

test "with gaps, the first expectation to go without is the only failure" {
  expect lines(includes_in_order([1, 3, 2], [1, 2, 3, 4], equals))
    == ["expected to have an element that matches 3 after index 2, found none"]
  expect lines(includes_in_order([1], [1, 1], equals))
    == ["expected to have an element that matches 1 after index 0, found none"]
  expect lines(includes_in_order(List<Int>(), [1], equals))
    == ["expected to have an element that matches 1, found none"]
}

test "with gaps, an expectation has its own type and display" {
  log: List<Text> = ["close", "open", "read"]
  outcome = includes_in_order(log, ['o', 'c'], (line, c) => starts_with(line, "{c}"), c => "{c}*")
  expect outcome.report() == """
    expected to include [o*, c*] in order:
      expected to have an element that matches c* after index 1, found none
    """
}

test "with gaps, a denial names the elements that were taken" {
  expect lines(negate(includes_in_order([1, 5, 3, 2, 3], [1, 2, 3], equals))) == [
    "[0]: expected not to equal 1, found 1",
    "[3]: expected not to equal 2, found 2",
    "[4]: expected not to equal 3, found 3",
  ]
}

test "with gaps, a denial names the size if there are no expectations" {
  expect lines(negate(includes_in_order([1, 2, 3], List<Int>(), equals)))
    == ["expected not to have at least 0 elements, found 3 elements"]
}

test "with gaps, no element is compared twice" {
  var seen = List<Int>()
  outcome = includes_in_order([1, 2, 3, 4], [2, 3, 9], (a, b) => {
    seen.push(a)
    equals(a, b)
  })

  expect not outcome.passed and seen == [1, 2, 3, 4]
}

// Every way to give the first `count` expectations elements at rising indexes, the earliest first.
fn ways_with_gaps(sample: Sample, count: Size) -> List<List<Size>> {
  var ways: List<List<Size>> = [[]]
  for row in 0..count {
    ways = ways.flat_map(way => {
      sample.actual
        .filter(index => way.all(taken => taken < index) and sample.pair(index, row).passed)
        .map(index => way + [index])
    })
  }

  ways
}

test "with gaps, the result is that of trying every way" (seed: u64) {
  for sample in samples(seed, 7, 4) {
    outcome = includes_in_order(sample.actual, sample.expected, (a, b) => sample.pair(a, b))
    var count = sample.expected.size
    while ways_with_gaps(sample, count).is_empty() { count -= 1 }
    way = ways_with_gaps(sample, count)[0]

    expect outcome.passed == (count == sample.expected.size)
    if not outcome.passed {
      place = way.last().map(index => " after index {index}") else ""
      expect lines(outcome)
        == ["expected to have an element that matches {count}{place}, found none"]
    } else if count > 0 {
      expect lines(negate(outcome))
        == sample.expected.flat_map(row => sample.reasons(way[row], row))
    }
  }
}

test "a run may begin inside a false start" {
  expect includes_run([1, 1, 1, 2], [1, 1, 2], equals).report()
    == "passed: it should include [1, 1, 2] as a run"
}

test "if no run fits or has a pair that passes, the failure is the list's" {
  none_found: List<Text> = ["expected to have a run that matches [8, 9], found none"]
  expect lines(includes_run([1, 2, 3], [8, 9], equals)) == none_found
  expect lines(includes_run([8], [8, 9], equals)) == none_found

  // These would only pass in runs that hang over an end.
  expect lines(includes_run([9, 0, 8], [8, 9], equals)) == none_found
  expect includes_run([1], [8], equals, n => "<{n}>").report() == """
    expected to include [<8>] as a run:
      expected to have a run that matches [<8>], found none
    """
}

test "only the nearest run's failures are given" {
  expect includes_run([1, 0, 0, 1, 9, 3, 1, 2], [1, 2, 3], equals).report() == """
    expected to include [1, 2, 3] as a run:
      [4]: expected to equal 2, found 9
    """
}

test "denying a run names the earliest, or the size if there are no expectations" {
  denial = negate(includes_run([0, 1, 2, 1, 2], [1, 2], equals))
  expect lines(denial)
    == ["[1]: expected not to equal 1, found 1", "[2]: expected not to equal 2, found 2"]
  expect denial.description() == "it should not include [1, 2] as a run"
  expect lines(negate(includes_run([1, 2, 3], List<Int>(), equals)))
    == ["expected not to have at least 0 elements, found 3 elements"]
}

// Compares every run in full, and gives the verdict and the reasons for it.
fn judge_runs(sample: Sample) -> (Bool, List<Text>) {
  rows = sample.expected
  starts = sample.actual.filter(start => start + rows.size <= sample.actual.size)
  scores = starts.map(start => {
    counts = rows.map(row => sample.failure_counts[start + row][row])
    (counts.count(count => count > 0), counts.sum(), start)
  })

  if scores.all(score => score.0 == rows.size) { return (false, []) }
  (failed_pairs, _, start) = scores.sorted()[0]
  named = rows.filter(row => failed_pairs == 0 or not sample.pair(start + row, row).passed)
  (failed_pairs == 0, named.flat_map(row => sample.reasons(start + row, row)))
}

// Returns how often the pair that was compared the most was.
fn expect_best_run(sample: Sample) -> Int {
  var calls = Map<(Size, Size), Int>()
  outcome = includes_run(sample.actual, sample.expected, (a, b) => {
    calls.increment((a, b))
    sample.pair(a, b)
  })

  (is_true, reasons) = judge_runs(sample)
  expect outcome.passed == (is_true or sample.expected.is_empty())
  failed = failing(outcome)
  if reasons.is_empty() {
    expect failed.failures() is [only] and only.path.is_empty()
  } else {
    expect lines(failed) == reasons
  }

  calls.values().max() else 0
}

test "a run is chosen as if all were compared in full, and no pair is compared twice" (seed: u64) {
  for sample in samples(seed, 10, 5) { expect expect_best_run(sample) <= 1 }
}

test "so it is in longer lists, where a pair may be compared twice past 100 elements" {
  for sample in samples(u64(each(0..10)), 400, 100) {
    expect expect_best_run(sample) <= if sample.actual.size <= 100 { 1 } else { 2 }
  }
}

test "a long run that nearly matches at the far end takes few comparisons" {
  numbers = List.filled_by(10_000, n => n)
  var expected = copy numbers[5_000..], calls = 0
  expected[0] = -1
  expected[2_000] = -1
  outcome = includes_run(numbers, expected, (a, b) => {
    calls += 1
    equals(a, b)
  })

  expect lines(outcome)
    == ["[5000]: expected to equal -1, found 5000", "[7000]: expected to equal -1, found 7000"]
  expect calls <= 3 * numbers.size
}
