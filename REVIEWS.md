# Reviews

## 2027-01-06, at aec749b
**No bug found.** There was no wrong verdict or path, and no panic.

### What was tried
- 60,300 random tables of outcomes, with many ties and up to 134 elements a side, against models written in Python from the tickets. The verdicts and whole lists of failures agreed for `has_matching`, `lined_up` (67 tables were over its limit), `includes_in_order` and `includes_run`. `in_any_order` and `includes` had the right verdicts, and left as little over as can be.
- `has_matching` nested in itself, denied, on empty lists, with crossed and huge counts, with a matcher that remembers earlier elements, and on a million numbers (0.3 s).
- Empty text, CR LF, characters that share some of their bytes, excerpts cut among emoji, control characters, Unicode's line separators, a key with quotes and a line break, NaN and huge floats.
- A million elements against three expectations and the reverse, lists that are all alike, trees 49,000 deep, and a chain of 49,999 changes between `and` and `or`.
- A new project that adds the package. README.md's example prints what it shows, its test passes, and so does `stet prove`.

### For the owner to decide
Each of these was seen, and could hurt a user. None counts as a bug, since README.md or NOTES.md allows it, an owner could want it, or the input is unlikely. Times are rough, from optimized builds run three at once.

1. **A failed `contains` can show the same text as expected and found.** Only the first 60 bytes of each are shown. Take the line `error: the row was rejected because its delivery address has no city`, and look in it for the same line with `postcode` for `city`. Neither word is in the report:
   ```text
   expected to contain "error: the row was rejected because its delivery address has"…, found "error: the row was rejected because its delivery address has"…
   ```
2. **One more element can turn milliseconds into minutes.** Compare two folder trees that differ at the bottom by `in_any_order`, keeping only each inner verdict. Ten levels take 9 ms with 100 subfolders at each, and 12 s with 101. Eleven take 38 s, and each further level triples that. README.md warns of it.
3. **A shorter list can take twenty times the memory.** `in_any_order` of 100 rows of 3,000 numbers, each row compared by `in_order`, takes 6 GB. With 101 rows it takes 0.3 GB. README.md warns of it.
4. **Very deep data is slow in four matchers.** Two chains of 12,000 folders, one inside another, are within the limit on depth. If their last names differ, `in_order` takes 11 ms, `lined_up` 71 s and `in_any_order` 148 s. If they're equal, `in_any_order` takes 53 s and `includes` 42 s. A `has_matching` with too many at each of 5,000 levels, denied at each, takes 5 s. README.md warns of this for `lined_up` and `has_matching`, but not for the other two. At a depth of 1,000, `in_any_order` takes only 0.5 s.
5. **A deep report can take gigabytes without any alternatives,** though README.md names only those. The one failure of that `in_order` has a report of 360 MB. At 49,000 folders it has 6 GB, and takes 12 GB to make.
6. **`includes_run` is slow if no place comes near, or all do.** A run of 1,000 takes 13 s to miss among 100,000 numbers, and 1,000 zeros and a one take 10 s to find in 100,000 zeros and a one. README.md warns of it.
7. **`close_to` can fail right at its tolerance,** by the rounding of floats. `close_to(1.1, 1.0, 0.1)` reports `expected to be within 0.1 of 1, found 1.1`.
