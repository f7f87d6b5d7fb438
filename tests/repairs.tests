import matchers { Outcome, all_of, at, equals, in_order, lined_up, negate }
import ./helpers { lines }
import ./samples { Sample, samples }

test "a missing element and an extra one are each one failure" {
  expect at(:field("ids"), lined_up([1, 3, 4, 9, 5], [1, 2, 3, 4, 5], equals)).report() == """
    ids: expected to match [1, 2, 3, 4, 5] in order:
      ids: expected to have an element that matches 2 before index 1, found none
      ids[3]: expected to be absent, found 9
    """
}

test "where ways that tie first part, a pair beats an extra element, which beats a missing one" {
  expect lines(lined_up([2, 1], [1, 2], equals))
    == ["[0]: expected to equal 1, found 2", "[1]: expected to equal 2, found 1"]
  expect lines(lined_up([1, 1], [1], equals))
    == ["expected to have 1 element, found 2 elements", "[1]: expected to be absent, found 1"]
  expect lines(lined_up([7], [1, 2], equals)) == [
    "expected to have 2 elements, found 1 element",
    "[0]: expected to equal 1, found 7",
    "expected to have an element that matches 2 at the end, found none",
  ]
  expect lines(lined_up([1, 2, 1], [2, 1, 2], equals)) == [
    "[0]: expected to be absent, found 1",
    "expected to have an element that matches 2 at the end, found none",
  ]
}

data Token { kind: Text, text: Text }

fn sign(text: Str) -> Token { Token { kind: "sign", text } }
fn name(text: Str) -> Token { Token { kind: "name", text } }
fn text_of(token: Token) -> Text { token.text }

fn equals_token(token: Token, other: Token) -> Outcome {
  all_of([
    at(:field("kind"), equals(token.kind, other.kind)),
    at(:field("text"), equals(token.text, other.text)),
  ])
}

test "of ways with as many differences, the one with the fewest failures is taken" {
  (actual, expected) = ([sign(";"), name("lot"), sign("=")], [name("let"), sign("=")])
  expect lined_up(actual, expected, equals_token, text_of, text_of).report() == """
    expected to match [let, =] in order:
      expected to have 2 elements, found 3 elements
      [0]: expected to be absent, found ;
      [1].text: expected to equal "let", found "lot"
    """
}

fn numbers(from: Int, until: Int) -> List<Int> { List.filled_by(until - from, i => from + i) }

test "a long list that lacks two elements takes two comparisons for each" {
  expected = numbers(0, 100_000)
  var calls = 0
  outcome = lined_up(expected.filter(n => n != 10 and n != 50_000), expected, (a, b) => {
    calls += 1
    equals(a, b)
  })

  expect calls <= 2 * expected.size
  expect lines(outcome) == [
    "expected to have 100,000 elements, found 99,998 elements",
    "expected to have an element that matches 10 before index 10, found none",
    "expected to have an element that matches 50000 before index 49999, found none",
  ]
}

test "100 differences are lined up" {
  failures = lines(lined_up(numbers(100, 1_000), numbers(0, 1_000), equals))
  expect failures[0] == "expected to have 1,000 elements, found 900 elements"
  expect failures[1..] == numbers(0, 100)
    .map(n => "expected to have an element that matches {n} before index 0, found none")
}

test "the limit counts differences, and not failures" {
  actual = numbers(1, 1_000).map(n => if n > 900 { -n } else { n })
  outcome = lined_up(actual, numbers(0, 1_000), (a, b) => equals(a, b).and(equals(a, b)))
  expect outcome.failures().size == 1 + 1 + 2 * 99
}

test "over 100 differences give the failures of matching in order" {
  (actual, expected, count) = each(
    (numbers(101, 1_000), numbers(0, 1_000), 1_001),
    (numbers(0, 10_000), numbers(10_000, 20_000), 10_000),
    (numbers(50, 1_049) + [-1], [-2] + numbers(0, 999), 1_000),
  )

  outcome = lined_up(actual, expected, equals)
  expect outcome == in_order(actual, expected, equals)
  expect outcome.failures().size == count
}

test "a denial is that of matching in order" {
  expect negate(lined_up([1, 2], [1, 2], equals)).report()
    == negate(in_order([1, 2], [1, 2], equals)).report()
}

test "only the failures differ from matching in order, and no pair is compared twice" (seed: u64) {
  for sample in samples(seed, 4, 4) {
    var calls = List<(Size, Size)>()
    outcome = lined_up(sample.actual, sample.expected, (a, b) => {
      calls.push((a, b))
      sample.pair(a, b)
    })

    plain = in_order(sample.actual, sample.expected, (a, b) => sample.pair(a, b))
    expect outcome.passed == plain.passed and outcome.description() == plain.description()
    expect outcome.report().lines()[0] == plain.report().lines()[0]
    expect negate(outcome).report() == negate(plain).report()
    expect Set.of(calls).size == calls.size
    if outcome.passed { expect calls.size == sample.actual.size }
  }
}

// An element is kept from its old index, or was made to meet an expectation.
type Mended = kept(Int) | made_for(Int)

// Does what the failures say, as a reader would. Returns the new list and the number of changes.
fn mend(sample: Sample, outcome: Outcome) -> (List<Mended>, Int) {
  var slots = sample.actual.map(index => some(Mended.kept(index)))
  var supplied = List.filled(slots.size + 1, List<Mended>())
  for failure in outcome.failures() {
    words = failure.expected.phrase.words().list()
    figures = words.filter_map(word => word.to_int())
    if failure.path is [:index(index)] {
      slots[index] = figures.last().map(row => Mended.made_for(row))
    } else if words[1] == "an" {
      supplied[figures.get(1) else slots.size].push(:made_for(figures[0]))
    }
  }

  var mended = List<Mended>()
  for index, before in supplied {
    mended.extend(before)
    if index < slots.size and slots[index] is some(element) { mended.push(element) }
  }

  (mended, slots.count(slot => slot is not some(:kept(_))) + supplied.sum(before => before.size))
}

fn fewest_changes(sample: Sample, index: Int, row: Int) -> Int {
  (elements, expectations) = (sample.actual.size - index, sample.expected.size - row)
  if elements == 0 or expectations == 0 { return elements + expectations }
  paired = fewest_changes(sample, index + 1, row + 1) + min(sample.failure_counts[index][row], 1)
  min(
    paired,
    1 + min(fewest_changes(sample, index + 1, row), fewest_changes(sample, index, row + 1)),
  )
}

test "doing what the report says makes the list match, and no fewer changes would" (seed: u64) {
  for sample in samples(seed, 6, 6) {
    outcome = lined_up(sample.actual, sample.expected, (a, b) => sample.pair(a, b))
    (mended, change_count) = mend(sample, outcome)
    expect mended.size == sample.expected.size and change_count == fewest_changes(sample, 0, 0)
    for row, element in mended {
      match element {
        :kept(index) => expect sample.pair(index, row).passed
        :made_for(made) => expect made == row
      }
    }
  }
}
