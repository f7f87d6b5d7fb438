# Notes

## Open questions about the spec
- When a list can't be paired up in any order, no one element need be at fault: of `[1, 2]` against `[1, 1]`, either expectation could be the one that goes without. The report names what one largest pairing leaves over.

## Rules that must always hold
1. A check passes exactly when Boolean logic says so. Negating twice changes nothing, denying that all checks pass is the same as saying that some check fails, and the order of alternatives never changes the verdict.
2. Nothing fails without a reason, and nothing that passed is given one.
3. Each reason names the field, element or text position at fault, with what was expected and what was found. A check that passed is never blamed.
4. When a negated check fails, the report names what matched and shouldn't have.
5. If the elements can be paired with the expectations in any order, they match. If they can't, they don't, and no element is ever used twice.
6. The data that's being checked can't crash a matcher, or forge a line of its report.
