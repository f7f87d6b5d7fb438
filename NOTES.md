# Notes

## Open questions about the spec
- Should rule 15 cover `ends_with` too? It can show the same excerpt twice if the texts differ only in the length of a run of over 40 bytes, as when 100 "a" should end with 101. The owner asked that every other search keep its answer, so it does.

## Rules that must always hold
1. A check passes exactly when Boolean logic says so. Negating twice changes nothing, denying that all checks pass is the same as saying that some check fails, and the order of alternatives never changes the verdict.
2. Nothing fails without a reason, and nothing that passed is given one.
3. Each reason names the field, element or text position at fault, with what was expected and what was found. A check that passed is never blamed.
4. When a negated check fails, the report names what matched and shouldn't have.
5. If the elements can be paired with the expectations in any order, they match. If they can't, they don't, and no element is ever used twice.
6. The data that's being checked can't crash a matcher, or forge a line of its report. This needn't hold beyond a depth of 50,000 levels, or 250 as JavaScript or Wasm. A level is one step into nested data, such as from a comment to a reply: one call of the caller's matcher, through a field or a case and at most one list or map. It isn't a node of the result tree. An outcome of any depth can be denied and read, if memory allows.
7. No report, description or printed failure has a raw U+00A0, U+00AD, U+2000 to U+200B, U+202F, U+2060 or U+FEFF.
8. Every reason for a denied `includes` that has expectations lies in an element that matched. The same goes for `includes_in_order` and `includes_run`.
9. A report of `lined_up`, within its limit of 100 differences, is a shortest repair. Removing the extra elements, supplying the missing ones and correcting the failed pairs makes the list match, and no fewer such changes would.
10. A match with gaps (`includes_in_order`), or a run (`includes_run`), is found whenever one exists, and never otherwise.
11. `has_matching` passes exactly when the number of matching elements is within its two counts, whatever their order.
12. When too few elements match, `has_matching` blames none that matches. When too many do, it blames no other element.
13. Using a matcher, even from one that calls itself, leaves a program nothing that it can't prove. So no `proved require` may be about what the caller's matcher returns.
14. `expect outcome.test_report() == ""` passes exactly when the outcome does. If it fails, the test's output has each line of the report on a line of its own, with its indent, as far as there's room.
15. A failed `contains` never shows the same excerpt as expected and as found.
16. In a failed `in_any_order`, no leftover element and leftover expectation are closer to each other than each is to what it was set against. Having no partner counts as furthest.

## Other rules that a user would notice
- Every check runs, even once the verdict is settled, so that all the failures are reported. But `includes_in_order` and `includes_run` stop at the first match.
- `all_of([])` and `every_element` of an empty list pass. `any_of([])` and `some_element` of an empty list fail. Each is a single check of the value or the list itself, which its denial names, as in "expected not to have only matching elements, found no elements". So with no parts, the two sides of De Morgan's laws have the same verdict in different words.
- `and` and `or` merge groups of their own kind, so `a.or(b.or(c))` lists three alternatives. A group of 1,000 parts or more on the right stays a part of its own.
- If `present`, `entry` or `element` asks nothing of the value, by `all_of([])` or `none_of([])`, its denial says "expected not to be present, found a value", without showing it. `in_case` names the case.
- `failures()` lists every failed alternative, though mending one would do. Only the report and the tree show which are alternatives.
- A NaN fails every comparison, so it passes every negated one. Nothing is within a NaN or a negative tolerance.
- Indexes and byte offsets count from 0. Lines and columns count from 1, a line ends at LF, and a column is a Char. Text is compared exactly, with no folding or normalizing.
- A text matcher points to one position: the first at fault, or for `ends_with` the last. If no one position is at fault, as when `contains` finds nothing, the path ends at the text.
- If the text that `contains` seeks is over 60 bytes and isn't there, but its first 60 are (or fewer, to end on a whole character), it points just after the longest beginning that occurs, in whole characters, at the earliest place. Both texts are shown around where they part, and so is the text sought in the description.
- A text matcher shows a text of 60 bytes whole. Of a longer one it shows at most 60, starting up to 20 before that position. A heading lists 8 expectations and counts the rest. Neither affects a verdict.
- Reports, descriptions and printed failures escape control characters and those of rule 7, as in `\u{feff}`. Joiners, variation selectors and combining accents print as they are. The fields of a `Failure` hold what the matcher gave, with nothing more escaped.
- `includes`, `includes_in_order` and `includes_run` pass with no expectations, and their denial then names the list's size, as in "expected not to have at least 0 elements". Denials of `in_order`, `lined_up` and `in_any_order` always name it, since they ask for a size.
- When a list can't be paired up in any order, the report names what one largest pairing leaves over. Of `[1, 2]` against `[1, 1]`, either expectation could be the one that goes without.
- A failed `includes` names the list and each expectation that went without. It doesn't point to a nearest miss, since no element is wrong to be there.
- When `in_any_order` fails, the leftover element and expectation that give the fewest failures are set together, and so on with the rest. A tie goes to the earlier element, and then to the earlier expectation. Any elements that remain are reported as ones that should be absent.
- `lined_up` reports a failed pair under the element's index, an extra element as one that should be absent, and a missing one at the list's path, "before index 1" or "at the end". A line about the sizes comes first if they differ, and isn't a difference. The rest follow in the lists' order.
- Of the ways to line up that have the fewest differences, `lined_up` takes the one with the fewest failures. If some still tie, then where they first part, a pair beats an extra element, which beats a missing one.
- Within its limit, the `node` tree of a failed `lined_up` has the check of the sizes and the differences, and leaves out the pairs that passed.
- In `includes_in_order`, each expectation takes the earliest element that meets it after the last one taken. The first to go without is the only failure. A denial names the elements taken.
- A failed `includes_run` gives only the failures of the nearest run. Of the places where the whole run fits, that has the fewest failed pairs, then the fewest failures, then the lowest index. If there's no such place, or none has a pair that passes, the one failure is at the list's path. A denial names the earliest run.
- `has_matching` checks each element once. If too few match, it gives the failures of the others. If too many do, or it passes and is denied, it names what matched in every one that does. Each is under its index, in the list's order, and they aren't listed as alternatives.
- If that leaves no element to name, the one failure is at the list's path, as in "expected to have exactly 2 matching elements, found 1 matching element".
- If the least count of `has_matching` is above its greatest, it always fails, and "too few" comes before "too many". A negative count is the caller's mistake, and panics.
- The `node` tree of `has_matching` has only the elements that it or its denial would name.
