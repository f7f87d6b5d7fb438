// Ways to go over an outcome. A tree may be deeper than the stack, so each is a loop, with a list
// of the nodes that are waiting.

part of matchers

// A walk over the failures keeps a list of these, and one path. Steps are pushed onto that and cut
// off it, since a copy at each node would take gigabytes for a deep tree.
//
// The first `path_size` steps lead to `outcome`, which failed. `detail` is whatever the walk handed
// down from the node above.
data Visit<Detail: Plain> { outcome: read Outcome, path_size: Size, detail: Detail }

// Moves on to the next node that isn't an `at`, and makes `path` lead to it.
fn next_visit<Detail: Plain>(
  edit waiting: List<Visit<Detail>>,
  edit path: List<Step>,
) -> Visit<Detail>? {
  from waiting

  Visit { outcome, path_size, detail } = try waiting.pop()
  path.truncate(path_size)
  spec start = path
  var next: read Outcome = outcome
  while next.node is :at(step, inner) {
    decreases node_count(next)
    invariant next.passed == outcome.passed and node_count(next) <= node_count(outcome)
    invariant blamed_count(next) == blamed_count(outcome)
      and line_count(next) == line_count(outcome)
    invariant start.is_prefix_of(path)
    invariant every failure: Failure {
      is_blamed_below(next, path, failure) == is_blamed_below(outcome, start, failure)
    }

    path.push(step)
    next = inner
  }

  Visit { outcome: next, path_size: path.size, detail }
}

// Queues what failed just below the node that `next_visit` returned, to be visited next.
fn go_below<Detail: Plain>(
  edit waiting: List<Visit<Detail>>,
  visit: Visit<Detail>,
  detail: Detail,
) {
  from visit

  match visit.outcome.node {
    :group(_, parts) => add_failed(edit waiting, parts, visit.path_size, detail)
    :described(_, inner) =>
      waiting.push(Visit { outcome: inner, path_size: visit.path_size, detail })
    :check(_) | :at(_, _) => {}
  }
}

// The first part goes on last, so that it's taken first.
fn add_failed<Detail: Plain>(
  edit waiting: List<Visit<Detail>>,
  parts: [Outcome],
  path_size: Size,
  detail: Detail,
) {
  from parts

  claim (old waiting).is_prefix_of(waiting)
  claim every i in (old waiting).size..waiting.size {
    waiting[i].path_size == path_size
      and identical(waiting[i].detail, detail)
      and not waiting[i].outcome.passed
      and parts.has(waiting[i].outcome)
  }

  claim every part in parts {
    part.passed or any i in (old waiting).size..waiting.size { waiting[i].outcome == part }
  }

  claim failures_left(waiting) == failures_left(old waiting) + parts.sum(part => blamed_count(part))
  claim lines_left(waiting) == lines_left(old waiting) + parts.sum(part => line_count(part))
  claim nodes_left(waiting) <= nodes_left(old waiting) + parts.sum(part => node_count(part))

  for part in reverse parts {
    if not part.passed { waiting.push(Visit { outcome: part, path_size, detail }) }
  }
}

// This is `failures().size`, without building them.
fn failure_count(outcome: Outcome) -> Int {
  claim result == min(blamed_count(outcome), Int.max_value())

  count_checks(outcome, skips_passed: true)
}

fn check_count(outcome: Outcome) -> Int { count_checks(outcome, skips_passed: false) }

// No memory could hold as many checks as the greatest Int. The count stops there only because the
// prover doesn't know that, and the matchers that count are proved not to panic.
inline fn count_checks(outcome: Outcome, skips_passed: Bool) -> Int {
  claim if skips_passed { result == min(blamed_count(outcome), Int.max_value()) }

  if skips_passed and outcome.passed { return 0 }
  var count = 0, next: read Outcome = outcome, waiting = List<read Outcome>()
  spec var exact = 0
  loop {
    invariant exact >= 0 and count == min(exact, Int.max_value())
    invariant if skips_passed {
      not next.passed
        and (every part in waiting { not part.passed })
        and exact + blamed_count(next) + waiting.sum(part => blamed_count(part))
          == blamed_count(outcome)
    }

    match next.node {
      :check(_) => {
        count = count.saturating_add(1)
        spec exact += 1
      }
      :group(_, parts) => {
        spec before = waiting.sum(part => blamed_count(part))
        for done, part in parts {
          invariant waiting.sum(other => blamed_count(other))
            == before + parts[..done].sum(other => blamed_count(other))

          if not (skips_passed and part.passed) { waiting.push(part) }
        }
      }
      :at(_, inner) | :described(_, inner) => {
        next = inner
        continue
      }
    }

    next = waiting.pop() else return count
  }
}

// The rest is only for the proofs.

// A walk over a tree ends, since this many nodes are left to visit.
spec fn node_count(outcome: Outcome) -> Int {
  claim result > 0

  match outcome.node {
    :check(_) => 1
    :group(_, parts) => 1 + parts.sum(part => node_count(part))
    :at(_, inner) | :described(_, inner) => 1 + node_count(inner)
  }
}

spec fn nodes_left<Detail: Plain>(waiting: [Visit<Detail>]) -> Int {
  waiting.sum(visit => node_count(visit.outcome))
}

spec fn failures_left<Detail: Plain>(waiting: [Visit<Detail>]) -> Int {
  waiting.sum(visit => blamed_count(visit.outcome))
}

spec fn lines_left<Detail: Plain>(waiting: [Visit<Detail>]) -> Int {
  waiting.sum(visit => line_count(visit.outcome))
}

// Cutting the path back for one visit leaves those of the visits before it.
spec fn are_along<Detail: Plain>(waiting: [Visit<Detail>], path_size: Int) -> Bool {
  every i, visit in waiting {
    not visit.outcome.passed
      and visit.path_size <= path_size
      and every earlier in 0..i { waiting[earlier].path_size <= visit.path_size }
  }
}
