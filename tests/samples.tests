// Generated lists and expectations, for the tests of the matchers that set one against the other.
import matchers { Outcome, all_of, at, check }
import random
import ./helpers { failing, lines }

// Each element and each expectation is its own index, and a table says how many failures a pair
// gives. So any set of pairs may pass, which isn't so with equality.
pub data Sample { actual: List<Size>, expected: List<Size>, failure_counts: List<List<Size>> }

pub fn Sample.pair(self, index: Size, row: Size) -> Outcome {
  count = @failure_counts[index][row]
  if count == 0 { return check(true, "meet {row}", "{index}") }
  all_of(List.filled_by(count, part => check(false, "meet part {part} of {row}", "{index}")))
}

// The failures of a pair, or of its denial if it passes, under the element's index.
pub fn Sample.reasons(self, index: Size, row: Size) -> List<Text> {
  lines(failing(at(:index(index), @pair(index, row))))
}

// Few pairs pass in some, and most in others. In a third, all failed pairs tie.
pub fn samples(seed: u64, most_elements: Size, most_expectations: Size) -> List<Sample> {
  var rng = random.new(seed)
  List.filled_by(10, _ => {
    actual = List<Size>.filled_by(rng.below(most_elements + 1), index => index)
    expected = List<Size>.filled_by(rng.below(most_expectations + 1), row => row)
    (pass_rate, most_failures) = (rng.float(), 1 + rng.below(3))
    failure_counts = actual.map(_ => {
      expected.map(_ => Size(if rng.chance(pass_rate) { 0 } else { 1 + rng.below(most_failures) }))
    })

    Sample { actual, expected, failure_counts }
  })
}

// With so few values, lists often share some.
pub type Digit = Int where 0 <= it <= 2
