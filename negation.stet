// Denies an outcome, by turning each of its nodes into the opposite.

part of matchers

// A node that's been negated, but is waiting for what's below it.
type Opened = at(Step) | described(Expectation) | group(OpenGroup)

// `rest` has the parts that are still to be negated, with the next one last.
data OpenGroup { passed: Bool, joint: Joint, rest: List<Outcome>, negated: List<Outcome> = [] }

// Passes if `outcome` fails, and fails if it passes.
pub fn negate(take outcome: Outcome) -> Outcome {
  claim result.passed == not (old outcome).passed
  claim are_opposites(old outcome, result)
  claim terminates

  var above = List<Opened>(), next = outcome

  // What each node of `above` was at first, and then what's below the last.
  spec var originals: List<Outcome> = [next]
  loop {
    decreases node_count(next) + above.sum(opened => unopened_count(opened))
    invariant are_opened(above, originals) and originals[0] == old outcome
    invariant next == originals[above.size]

    spec left = node_count(next) + above.sum(opened => unopened_count(opened))
    prove left > 0
    passed = not next.passed
    match take next.node {
      :at(step, inner) => {
        above.push(:at(step))
        next = inner
      }
      :described(label, inner) => {
        above.push(:described(label.opposite()))
        next = inner
      }
      :group(joint, parts) => {
        var open = OpenGroup { passed, joint: opposite_joint(joint), rest: parts }
        spec count = open.rest.sum(part => node_count(part))
        open.rest.reverse()
        prove open.rest.sum(part => node_count(part)) == count
        next = open.rest.pop() else panic("a group is never empty")
        above.push(:group(open))
      }
      :check(leaf) => {
        var done = Outcome {
          passed,
          node: :check(Check { ..leaf, expectation: leaf.expectation.opposite() }),
        }

        spec unopened = above.sum(opened => unopened_count(opened))

        // Closes nodes until it comes to a group that has another part.
        loop {
          decreases above.size
          invariant are_opened(above, originals) and originals[0] == old outcome
          invariant is_denial(originals[above.size], done)
          invariant above.sum(opened => unopened_count(opened)) == unopened

          last = above.pop() else return done
          spec originals = originals[..above.size + 1]
          match take last {
            :at(step) => done = at(step, done)
            :described(label) => done = Outcome {
              passed: done.passed,
              node: :described(label, done),
            }
            :group(taken) => {
              var open = taken
              open.negated.push(done)
              if open.rest.pop() is some(part) {
                next = part
                above.push(:group(open))
                break
              }

              done = Outcome { passed: open.passed, node: :group(open.joint, take open.negated) }
            }
          }
        }
      }
    }

    spec originals = originals + [next]
    prove node_count(next) + above.sum(opened => unopened_count(opened)) < left
  }
}

fn negate_each(take parts: List<Outcome>) -> List<Outcome> {
  claim result.size == (old parts).size
  claim every i, part in old parts { result[i].passed == not part.passed }
  claim every i, part in old parts { are_opposites(part, result[i]) }

  var negated = List<Outcome>()
  for part in take parts { negated.push(negate(part)) }
  negated
}

fn Expectation.opposite(take self) -> Expectation {
  Expectation { is_negated: not @is_negated, phrase: take @phrase }
}

table opposite_joint(joint: Joint) -> Joint {
  :all_of        => :any_of
  :any_of        => :all_of
  :every_element => :some_element
  :some_element  => :every_element
}

// The rest is only for the proofs.

spec fn is_denial(original: Outcome, denial: Outcome) -> Bool {
  denial.passed != original.passed and are_opposites(original, denial)
}

spec fn are_opened(above: [Opened], originals: [Outcome]) -> Bool {
  originals.size == above.size + 1
    and every i, opened in above { is_opened(opened, originals[i], originals[i + 1]) }
}

// `opened` lacks only the denial of `below`, and of any parts before that, to deny `original`.
spec fn is_opened(opened: Opened, original: Outcome, below: Outcome) -> Bool {
  match opened {
    :at(step) => original.node is :at(own, inner) and own == step and inner == below
    :described(label) =>
      original.node is :described(own, inner) and label.denies(own) and inner == below
    :group(open) => original.node is :group(joint, parts)
      and open.passed != original.passed
      and open.joint == opposite_joint(joint)
      and parts.size == open.rest.size + 1 + open.negated.size
      and (every i, denial in open.negated { is_denial(parts[i], denial) })
      and below == parts[open.negated.size]
      and every i, part in open.rest { part == parts[parts.size - 1 - i] }
  }
}

spec fn unopened_count(opened: Opened) -> Int {
  claim result >= 0

  if opened is :group(open) { open.rest.sum(part => node_count(part)) } else { 0 }
}
