// The reasons that an outcome failed, as data.

part of matchers

// One reason for a failure. An empty path means the whole value.
pub data Failure { path: List<Step>, expected: Expectation, found: Text }

Failure is Shown {
  fn text(self) -> Text {
    claim is_plain_line(result) and hides_nothing(result)

    failure_line(@path, @expected, @found)
  }
}

// Lists the checks that are responsible for a failure, in the order they were given. If every
// alternative failed then all are listed, though mending one would do.
pub fn Outcome.failures(self) -> List<Failure> {
  claim result.is_empty() == @passed
  claim every failure in result {
    is_blamed(self, failure.path, failure.expected, failure.found)
  }

  // None is left off, and none is listed more often than it failed.
  claim every failure: Failure {
    if is_blamed(self, failure.path, failure.expected, failure.found) { result.has(failure) }
  }

  claim result.size == blamed_count(self)
  claim never panics
  claim terminates

  if @passed { return [] }

  var path = List<Step>(), failures = List<Failure>()
  var waiting: List<Visit<()>> = [Visit { outcome: self, path_size: 0, detail: () }]
  while next_visit(edit waiting, edit path) is some(visit) {
    decreases nodes_left(waiting)
    invariant are_along(waiting, path.size)
    invariant failures.size + failures_left(waiting) == blamed_count(self)
    invariant every failure: Failure {
      is_blamed(self, failure.path, failure.expected, failure.found)
        == (failures.has(failure) or is_waiting(waiting, path, failure))
    }

    if visit.outcome.node is :check(leaf) {
      failures.push(Failure { path: copy path, expected: leaf.expectation, found: leaf.found })
    } else {
      go_below(edit waiting, visit, ())
    }
  }

  failures
}

spec fn is_waiting(waiting: [Visit<()>], path: [Step], failure: Failure) -> Bool {
  any visit in waiting {
    visit.path_size <= path.size
      and is_blamed_below(visit.outcome, path[..visit.path_size], failure)
  }
}

spec fn is_blamed_below(outcome: Outcome, path: [Step], failure: Failure) -> Bool {
  path.is_prefix_of(failure.path)
    and is_blamed(outcome, failure.path[path.size..], failure.expected, failure.found)
}

// Whether `path` leads through nothing but failed nodes to a failed check with these words.
pub spec fn is_blamed(outcome: Outcome, path: [Step], expected: Expectation, found: Str) -> Bool {
  not outcome.passed and match outcome.node {
    :check(leaf) => path.size == 0 and expected == leaf.expectation and found == leaf.found
    :group(_, parts) => any part in parts { is_blamed(part, path, expected, found) }
    :at(step, inner) =>
      path.size > 0 and path[0] == step and is_blamed(inner, path[1..], expected, found)
    :described(_, inner) => is_blamed(inner, path, expected, found)
  }
}

// How many failed checks there are with nothing but failed nodes above them.
pub spec fn blamed_count(outcome: Outcome) -> Int {
  claim if outcome.passed { result == 0 } else { result > 0 }

  if outcome.passed { return 0 }
  match outcome.node {
    :check(_) => 1
    :group(_, parts) => parts.sum(part => blamed_count(part))
    :at(_, inner) | :described(_, inner) => blamed_count(inner)
  }
}
