// Ways to go over an outcome. A tree may be deeper than the stack, so each is a loop, with a list
// of the nodes that are waiting.

part of matchers

// This is `failures().size`, without building them.
fn failure_count(outcome: Outcome) -> Int {
  claim result == min(blamed_count(outcome), Int.max_value())

  count_checks(outcome, skips_passed: true)
}

fn check_count(outcome: Outcome) -> Int { count_checks(outcome, skips_passed: false) }

// No memory could hold as many checks as the greatest Int. The count stops there only because the
// prover doesn't know that, and the matchers that count are proved not to panic.
inline fn count_checks(outcome: Outcome, skips_passed: Bool) -> Int {
  claim if skips_passed { result == min(blamed_count(outcome), Int.max_value()) }

  if skips_passed and outcome.passed { return 0 }
  var count = 0, next: read Outcome = outcome, waiting = List<read Outcome>()
  spec var exact = 0
  loop {
    invariant exact >= 0 and count == min(exact, Int.max_value())
    invariant if skips_passed {
      not next.passed
        and (every part in waiting { not part.passed })
        and exact + blamed_count(next) + waiting.sum(part => blamed_count(part))
          == blamed_count(outcome)
    }

    match next.node {
      :check(_) => {
        count = count.saturating_add(1)
        spec exact += 1
      }
      :group(_, parts) => {
        spec before = waiting.sum(part => blamed_count(part))
        for done, part in parts {
          invariant waiting.sum(other => blamed_count(other))
            == before + parts[..done].sum(other => blamed_count(other))

          if not (skips_passed and part.passed) { waiting.push(part) }
        }
      }
      :at(_, inner) | :described(_, inner) => {
        next = inner
        continue
      }
    }

    next = waiting.pop() else return count
  }
}

// A walk over a tree ends, since this many nodes are left to visit.
spec fn node_count(outcome: Outcome) -> Int {
  claim result > 0

  match outcome.node {
    :check(_) => 1
    :group(_, parts) => 1 + parts.sum(part => node_count(part))
    :at(_, inner) | :described(_, inner) => 1 + node_count(inner)
  }
}
