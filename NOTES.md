# Notes

## Open questions about the spec
There are none.

## Rules that must always hold
README.md and some comments cite these by number, so add a new one at the end.

1. A check passes exactly when Boolean logic says so. Negating twice changes nothing, denying that all checks pass is the same as saying that some check fails, and the order of alternatives never changes the verdict.
2. Nothing fails without a reason, and nothing that passed is given one.
3. Each reason names the field, element or text position at fault, with what was expected and what was found. A check that passed is never blamed.
4. When a negated check fails, the report names what matched and shouldn't have.
5. If the elements can be paired with the expectations in any order, they match. If they can't, they don't, and no element is ever used twice.
6. Within the limits on depth in README.md, the data that's being checked can't crash a matcher, or forge a line of its report. An outcome of any depth can be denied and read, if memory allows.
7. No report, description or printed failure has a raw U+00A0, U+00AD, U+2000 to U+200B, U+202F, U+2060 or U+FEFF.
8. Every reason for a denied `includes`, `includes_in_order` or `includes_run` that has expectations lies in an element that matched.
9. A report of `lined_up`, within its limit of 100 differences, is a shortest repair. Removing the extra elements, supplying the missing ones and correcting the failed pairs makes the list match, and no fewer such changes would.
10. A match with gaps (`includes_in_order`), or a run (`includes_run`), is found whenever one exists, and never otherwise.
11. `has_matching` passes exactly when the number of matching elements is within its two counts, whatever their order.
12. When too few elements match, `has_matching` blames none that matches. When too many do, it blames no other element.
13. Using a matcher, even from one that calls itself, leaves a program nothing that it can't prove. So no `proved require` may be about what the caller's matcher returns.
14. `expect outcome.test_report() == ""` passes exactly when the outcome does. If it fails, the test's output has each line of the report on a line of its own, with its indent, as far as there's room.
15. A failed `contains` never shows the same excerpt as expected and as found.
16. In a failed `in_any_order`, no leftover element and leftover expectation are closer to each other than each is to what it was set against. Having no partner counts as furthest. The closest two are those that give the fewest failures, and a tie goes to the earlier element, and then to the earlier expectation.

## Other rules that a user would notice

### Logic and values
- Every check runs, even once the verdict is settled, so that all the failures are reported. But `includes_in_order` and `includes_run` stop at the first match.
- `all_of([])` and `every_element` of an empty list pass. `any_of([])` and `some_element` of an empty list fail. Each is a single check of the value or the list itself, which its denial names, as in "expected not to have only matching elements, found no elements". So with no parts, the two sides of De Morgan's laws have the same verdict in different words.
- `and` and `or` merge groups of their own kind, so `a.or(b.or(c))` lists three alternatives. A group of 1,000 parts or more on the right stays a part of its own.
- If `present`, `entry` or `element` asks nothing of the value, by `all_of([])` or `none_of([])`, its denial says "expected not to be present, found a value", without showing it. `in_case` names the case.
- `failures()` lists every failed alternative, though mending one would do. Only the report and the tree show which are alternatives.
- The fields of a `Failure` hold what the matcher gave. They're only escaped when it's printed.
- A NaN fails every comparison, so it passes every negated one. Nothing is within a NaN or a negative tolerance.

### Text
- Indexes and byte offsets count from 0. Lines and columns count from 1, a line ends at LF, and a column is a Char. Text is compared exactly, with no folding or normalizing.
- A text matcher points to one position: the first at fault, or for `ends_with` the last. If no one position is at fault, as when `contains` finds nothing, the path ends at the text.
- A text matcher shows a text of 60 bytes whole. Of a longer one it shows at most 60, starting up to 20 before that position. If a failed `contains` has a position, both texts are shown around where they part, and so is the text sought in the description.

### Lists against expectations
- A heading lists 8 expectations and counts the rest.
- A denial of `in_order`, `lined_up` or `in_any_order` names the list's size. `includes`, `includes_in_order` and `includes_run` pass with no expectations, and only then does their denial name it, as in "expected not to have at least 0 elements".
- When a list can't be paired up in any order, the report names what one largest pairing leaves over. Of `[1, 2]` against `[1, 1]`, either expectation could be the one that goes without. `in_any_order` says that a leftover element with no partner under rule 16 should be absent. `includes` doesn't point to a nearest miss, since no element is wrong to be there.
- `lined_up` reports a missing element at the list's path, "before index 1" or "at the end". Its line about the sizes appears only if they differ, and isn't a difference.
- Of the ways to line up that have the fewest differences, `lined_up` takes the one with the fewest failures. If some still tie, then where they first part, a pair beats an extra element, which beats a missing one.
- In `includes_in_order`, each expectation takes the earliest element that meets it after the last one taken. A denial names the elements taken.
- The nearest run of a failed `includes_run` is the one with the fewest failed pairs, then the fewest failures, then the lowest index, among the places where the whole run fits. If there's no such place, or none has a pair that passes, the one failure is at the list's path. A denial names the earliest run.

### Counts
- If the least count of `has_matching` is above its greatest, it always fails, and "too few" comes before "too many".
- The `node` tree of `has_matching` has only the elements that it or its denial would name.
