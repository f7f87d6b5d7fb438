// Denies an outcome, by turning each of its nodes into the opposite.

part of matchers

// A node that's been negated, but is waiting for what's below it.
type Opened = at(Step) | described(Expectation) | group(OpenGroup)

// The first `negated` of the parts have been, and the one after those has been taken out.
data OpenGroup { passed: Bool, joint: Joint, parts: List<Outcome>, negated: Size = 0 }

// Passes if `outcome` fails, and fails if it passes.
pub fn negate(take outcome: Outcome) -> Outcome {
  claim result.passed == not (old outcome).passed
  claim are_opposites(old outcome, result)
  claim never panics
  claim terminates

  var above = List<Opened>(), next = outcome

  // What each node of `above` was at first, and then what's below the last.
  spec var originals: List<Outcome> = [next]
  loop {
    decreases node_count(next) + above.sum(opened => unopened_count(opened))
    invariant are_opened(above, originals) and originals[0] == old outcome
    invariant next == originals[above.size]

    spec left = node_count(next) + above.sum(opened => unopened_count(opened))
    prove left > 0
    passed = not next.passed
    match take next.node {
      :at(step, inner) => {
        above.push(:at(step))
        next = inner
      }
      :described(label, inner) => {
        above.push(:described(label.opposite()))
        next = inner
      }
      :group(joint, parts) => {
        var open = OpenGroup { passed, joint: opposite_joint(joint), parts }
        next = open.parts.remove(0)
        above.push(:group(open))
      }
      :check(leaf) => {
        var done = Outcome {
          passed,
          node: :check(Check { ..leaf, expectation: leaf.expectation.opposite() }),
        }

        spec unopened = above.sum(opened => unopened_count(opened))

        // Closes nodes until it comes to a group that has another part.
        loop {
          decreases above.size
          invariant are_opened(above, originals) and originals[0] == old outcome
          invariant is_denial(originals[above.size], done)
          invariant above.sum(opened => unopened_count(opened)) == unopened

          last = above.pop() else return done
          spec originals = originals[..above.size + 1]
          match take last {
            :at(step) => done = at(step, done)
            :described(label) => done = Outcome {
              passed: done.passed,
              node: :described(label, done),
            }
            :group(taken) => {
              var open = taken
              if open.negated < open.parts.size {
                next = replace(edit open.parts[open.negated], done)
                open.negated += 1
                above.push(:group(open))
                break
              }

              open.parts.push(done)

              // Each part is under a step if its original was, as a group of elements needs.
              prove originals[above.size].node is :group(_, parts) and every i, part in open.parts {
                is_denial(parts[i], part)
                  and (part.node is :at(_, _)) == (parts[i].node is :at(_, _))
              }

              done = Outcome { passed: open.passed, node: :group(open.joint, take open.parts) }
            }
          }
        }
      }
    }

    spec originals = originals + [next]
    prove node_count(next) + above.sum(opened => unopened_count(opened)) < left
  }
}

fn negate_each(take parts: List<Outcome>) -> List<Outcome> {
  claim result.size == (old parts).size
  claim every i, part in old parts { result[i].passed == not part.passed }
  claim every i, part in old parts { are_opposites(part, result[i]) }

  var negated = List<Outcome>()
  for part in take parts { negated.push(negate(part)) }
  negated
}

fn Expectation.opposite(take self) -> Expectation {
  Expectation { is_negated: not @is_negated, phrase: take @phrase }
}

table opposite_joint(joint: Joint) -> Joint {
  :all_of        => :any_of
  :any_of        => :all_of
  :every_element => :some_element
  :some_element  => :every_element
}

// The rest is only for the proofs.

spec fn is_denial(original: Outcome, denial: Outcome) -> Bool {
  denial.passed != original.passed and are_opposites(original, denial)
}

spec fn are_opened(above: [Opened], originals: [Outcome]) -> Bool {
  originals.size == above.size + 1
    and every i, opened in above { is_opened(opened, originals[i], originals[i + 1]) }
}

// `opened` lacks only the denial of `below`, and of any parts before that, to deny `original`.
spec fn is_opened(opened: Opened, original: Outcome, below: Outcome) -> Bool {
  match opened {
    :at(step) => original.node is :at(own, inner) and own == step and inner == below
    :described(label) =>
      original.node is :described(own, inner) and label.denies(own) and inner == below
    :group(open) => original.node is :group(joint, parts)
      and open.passed != original.passed
      and open.joint == opposite_joint(joint)
      and open.negated <= open.parts.size
      and parts.size == open.parts.size + 1
      and (every i in 0..open.negated { is_denial(parts[i], open.parts[i]) })
      and below == parts[open.negated]
      and every i in open.negated..open.parts.size { open.parts[i] == parts[i + 1] }
  }
}

spec fn unopened_count(opened: Opened) -> Int {
  claim result >= 0

  if opened is :group(open) and open.negated <= open.parts.size {
    open.parts[open.negated..].sum(part => node_count(part))
  } else {
    0
  }
}
