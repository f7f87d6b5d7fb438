// Denies an outcome, by turning each of its nodes into the opposite.

part of matchers

// A node that's been negated, but is waiting for what's below it.
type Opened = at(Step) | described(Expectation) | group(OpenGroup)

// A group is negated in its own list, since moving a million parts to another would be slow. The
// part that's being negated is out of the list, which holds the denials of the earlier parts and
// then the later parts. So while b of [a, b, c, d] is out, `parts` is [not a, c, d], and
// `denial_count` is 1. The denial of b is then swapped for c.
data OpenGroup { passed: Bool, joint: Joint, parts: List<Outcome>, denial_count: Size = 0 }

// Passes if `outcome` fails, and fails if it passes.
pub fn negate(take outcome: Outcome) -> Outcome {
  claim result.passed == not (old outcome).passed
  claim are_opposites(old outcome, result)
  claim never panics
  claim terminates

  var above = List<Opened>(), next = outcome
  var originals: Originals = proof_only([next])
  loop {
    decreases node_count(next) + unopened_count(above)
    invariant are_opened(above, originals) and originals[0] == old outcome

    // Nothing in `next` has been negated yet.
    invariant next == originals[above.size]

    denial = open_nodes(edit above, next, edit originals)
    next = close_nodes(edit above, denial, edit originals)
    if above.is_empty() { return next }
  }
}

// Opens each node on the way to the first check in `outcome`, and returns that check's denial.
fn open_nodes(
  edit above: List<Opened>,
  take outcome: Outcome,
  edit originals: Originals,
) -> Outcome {
  proved require are_opened(above, originals), outcome == originals[above.size]

  claim are_opened(above, originals) and originals[0] == old originals[0]
  claim is_denial(originals[above.size], result)
  claim unopened_count(above) < unopened_count(old above) + node_count(old outcome)

  var next = outcome
  loop {
    decreases node_count(next)
    invariant are_opened(above, originals) and originals[0] == old originals[0]
    invariant next == originals[above.size]
    invariant unopened_count(above) + node_count(next)
      <= unopened_count(old above) + node_count(old outcome)

    passed = not next.passed
    match take next.node {
      :check(leaf) => {
        expectation = leaf.expectation.opposite()
        return Outcome { passed, node: :check(Check { ..leaf, expectation }) }
      }
      :at(step, inner) => {
        above.push(:at(step))
        next = inner
      }
      :described(label, inner) => {
        above.push(:described(label.opposite()))
        next = inner
      }
      :group(joint, parts) => {
        var open = OpenGroup { passed, joint: opposite_joint(joint), parts }
        next = open.parts.remove(0)
        above.push(:group(open))
      }
    }

    originals = proof_only(originals + [next])
  }
}

// Closes nodes around `denial` until it comes to a group that has another part, and returns that
// part. If no node is left open, it returns the denial of the whole tree.
fn close_nodes(
  edit above: List<Opened>,
  take denial: Outcome,
  edit originals: Originals,
) -> Outcome {
  proved require are_opened(above, originals), is_denial(originals[above.size], denial)

  claim are_opened(above, originals) and originals[0] == old originals[0]
  claim if above.is_empty() {
    is_denial(originals[0], result)
  } else {
    result == originals[above.size]
  }

  claim above.is_empty() or unopened_count(above) + node_count(result) == unopened_count(old above)

  var done = denial
  loop {
    decreases above.size
    invariant are_opened(above, originals) and originals[0] == old originals[0]
    invariant is_denial(originals[above.size], done)
    invariant unopened_count(above) == unopened_count(old above)

    last = above.pop() else return done
    originals = proof_only(originals[..above.size + 1])
    match take last {
      :at(step) => done = at(step, done)
      :described(label) => done = Outcome { passed: done.passed, node: :described(label, done) }
      :group(taken) => {
        var open = taken
        if open.denial_count < open.parts.size {
          spec later = later_count(:group(open))
          part = replace(edit open.parts[open.denial_count], done)
          open.denial_count += 1

          // Importers prove this again, and without this step the search may not find it.
          prove later_count(:group(open)) + node_count(part) == later
          above.push(:group(open))
          originals = proof_only(originals + [part])
          return part
        }

        open.parts.push(done)

        // Each part is under a step if its original was, as a group of elements needs.
        prove originals[above.size].node is :group(_, parts) and every i, part in open.parts {
          is_denial(parts[i], part) and (part.node is :at(_, _)) == (parts[i].node is :at(_, _))
        }

        done = Outcome { passed: open.passed, node: :group(open.joint, take open.parts) }
      }
    }
  }
}

fn negate_each(take parts: List<Outcome>) -> List<Outcome> {
  claim result.size == (old parts).size
  claim every i, part in old parts { result[i].passed == not part.passed }
  claim every i, part in old parts { are_opposites(part, result[i]) }

  var negated = List<Outcome>()
  for part in take parts { negated.push(negate(part)) }
  negated
}

fn Expectation.opposite(take self) -> Expectation {
  Expectation { is_negated: not @is_negated, phrase: take @phrase }
}

table opposite_joint(joint: Joint) -> Joint {
  :all_of        => :any_of
  :any_of        => :all_of
  :every_element => :some_element
  :some_element  => :every_element
}

// The rest is only for the proofs.

// What each open node was at first, and then what was below the last.
type Originals = ProofOnly<List<Outcome>>

spec fn is_denial(original: Outcome, denial: Outcome) -> Bool {
  denial.passed != original.passed and are_opposites(original, denial)
}

spec fn are_opened(above: [Opened], originals: [Outcome]) -> Bool {
  originals.size == above.size + 1
    and every i, opened in above { is_opened(opened, originals[i], originals[i + 1]) }
}

// `opened` lacks only the denial of `below`, and of any parts before that, to deny `original`.
spec fn is_opened(opened: Opened, original: Outcome, below: Outcome) -> Bool {
  match opened {
    :at(step) => original.node is :at(own, inner) and own == step and inner == below
    :described(label) =>
      original.node is :described(own, inner) and label.denies(own) and inner == below
    :group(open) => original.node is :group(joint, parts)
      and open.passed != original.passed
      and open.joint == opposite_joint(joint)
      and open.denial_count <= open.parts.size
      and parts.size == open.parts.size + 1
      and (every i in 0..open.denial_count { is_denial(parts[i], open.parts[i]) })
      and below == parts[open.denial_count]
      and every i in open.denial_count..open.parts.size { open.parts[i] == parts[i + 1] }
  }
}

spec fn unopened_count(above: [Opened]) -> Int {
  claim result >= 0

  above.sum(opened => later_count(opened))
}

// How many nodes there are in the later parts of an open group.
spec fn later_count(opened: Opened) -> Int {
  claim result >= 0

  if opened is :group(open) and open.denial_count <= open.parts.size {
    open.parts[open.denial_count..].sum(part => node_count(part))
  } else {
    0
  }
}
