# Reviews

## 2027-01-06, at aec749b
**No bug found.** There was no wrong verdict or path, and no panic.

### What was tried
- 60,300 random tables of outcomes, with many ties and up to 134 elements a side, against models written in Python from the tickets. The verdicts and whole lists of failures agreed for `has_matching`, `lined_up` (67 tables were over its limit), `includes_in_order` and `includes_run`. `in_any_order` and `includes` had the right verdicts, and left as little over as can be.
- `has_matching` nested in itself, denied, on empty lists, with crossed and huge counts, with a matcher that remembers earlier elements, and on a million numbers (0.3 s).
- Empty text, CR LF, characters that share some of their bytes, excerpts cut among emoji, control characters, Unicode's line separators, a key with quotes and a line break, NaN and huge floats.
- A million elements against three expectations and the reverse, lists that are all alike, trees 49,000 deep, and a chain of 49,999 changes between `and` and `or`.
- A new project that adds the package. README.md's example prints what it shows, its test passes, and so does `stet prove`.

### For the owner to decide
Each of these was seen, and could hurt a user. None counts as a bug, since README.md or NOTES.md allows it, an owner could want it, or the input is unlikely. Times are rough, from optimized builds run three at once.

1. **A failed `contains` can show the same text as expected and found.** Only the first 60 bytes of each are shown. Take the line `error: the row was rejected because its delivery address has no city`, and look in it for the same line with `postcode` for `city`. Neither word is in the report:
   ```text
   expected to contain "error: the row was rejected because its delivery address has"…, found "error: the row was rejected because its delivery address has"…
   ```
2. **One more element can turn milliseconds into minutes.** Compare two folder trees that differ at the bottom by `in_any_order`, keeping only each inner verdict. Ten levels take 9 ms with 100 subfolders at each, and 12 s with 101. Eleven take 38 s, and each further level triples that. README.md warns of it.
3. **A shorter list can take twenty times the memory.** `in_any_order` of 100 rows of 3,000 numbers, each row compared by `in_order`, takes 6 GB. With 101 rows it takes 0.3 GB. README.md warns of it.
4. **Very deep data is slow in four matchers.** Two chains of 12,000 folders, one inside another, are within the limit on depth. If their last names differ, `in_order` takes 11 ms, `lined_up` 71 s and `in_any_order` 148 s. If they're equal, `in_any_order` takes 53 s and `includes` 42 s. A `has_matching` with too many at each of 5,000 levels, denied at each, takes 5 s. README.md warns of this for `lined_up` and `has_matching`, but not for the other two. At a depth of 1,000, `in_any_order` takes only 0.5 s.
5. **A deep report can take gigabytes without any alternatives,** though README.md names only those. The one failure of that `in_order` has a report of 360 MB. At 49,000 folders it has 6 GB, and takes 12 GB to make.
6. **`includes_run` is slow if no place comes near, or all do.** A run of 1,000 takes 13 s to miss among 100,000 numbers, and 1,000 zeros and a one take 10 s to find in 100,000 zeros and a one. README.md warns of it.
7. **`close_to` can fail right at its tolerance,** by the rounding of floats. `close_to(1.1, 1.0, 0.1)` reports `expected to be within 0.1 of 1, found 1.1`.

## 2027-01-07, at 2f248ab
**One bug found, a minor one:** a crash on very deep data. There was no wrong verdict or path.

### Bug: `negate` runs out of stack within rule 6's limit of 50,000 levels
**Input.** Run this by `stet run`, in a project that adds the package:
```stet
import local/matchers { Outcome, all_of, equals, field, in_order, negate }

data Comment { author: Text, replies: List<Comment> }

fn author_of(comment: Comment) -> Str { comment.author }
fn replies_of(comment: Comment) -> [Comment] { comment.replies }

fn same(a: Comment, b: Comment) -> Outcome {
  all_of([
    field(a, "author", author_of, author => equals(author, b.author)),
    field(a, "replies", replies_of, replies => {
      in_order(replies, b.replies, same, c => c.author, c => c.author)
    }),
  ])
}

fn main() {
  var thread = Comment { author: "Ann", replies: [] }
  for _ in 1..48_000 { thread = Comment { author: "Ann", replies: [thread] } }
  Console.print("{negate(same(thread, thread)).passed}")
}
```
**The right answer** is `false`. Rule 6 of NOTES.md says that data can't crash a matcher up to a depth of 50,000 levels, and this thread is 48,000 deep. That counts a reply as one level, as the test of "a thread of replies that's 50,000 deep" does. If the owner meant nodes of the result tree, as test/large.stet counts them, the native builds keep the rule, and its wording is at fault.

**What it did.** It panicked in `negate`, with `stopped: Depth` and "The recursion is too deep". Without `negate`, it prints `true`.

| Built by | What was seen |
|-|-|
| `stet run` | `negate` works at 46,000 replies, and panics at 48,000 |
| `stet test` | It works at 40,000, and panics at 50,000 |
| `stet build` | It works up to about 119,000, so the rule holds |
| `stet test --js` or `--wasm` | A thread that's checked by `every_element` can be matched at 1,000 replies, but `negate` and `description()` then panic, and in Wasm so does `report()`. In both, `negate` also panics on a chain of 5,000 changes between `and` and `or`. Neither README.md nor NOTES.md limits rule 6 to native builds |

### What was tried
- 50,000 random cases of `equals_text`, `starts_with`, `ends_with`, `contains` and `is_blank`, against a model in Python. The verdicts, offsets, lines, columns and excerpts of what was found all agreed.
- 20,000 random formulas. Each description, read back as Boolean logic, meant the same as its formula, and each report had just the lines of `failures()`, in order.
- The default ways to show and compare, on Decimals, dates, times, wide integers, Maps, Sets, tuples and records with a NaN, and types with a text of their own. A type that hides its value stays hidden.
- A project that nests the matchers on records, floats, borrowed text, recursive types and stored functions. It passes `stet prove` and `stet release`, and the package passes `stet release` too.
- The package's tests as JavaScript. 160 pass, and two with deep trees run out of stack.
- Hard pairings of 5,000 elements, `contains` of a near miss in 10 MB, `lined_up` of a million repeating numbers, and a map of a million keys. None took over 5 s.
- Deep data in each kind of build, and inside tasks.

### For the owner to decide
These are new since the last review. Each was seen, and could hurt a user, but breaks no rule.

1. **A failed `verify()` doesn't show the report as it's laid out.** `stet test` prints it on one line, quoted again, as in `Mismatch { report: "expected at least one of these:\n  - expected to equal \"b\", found …`. Of 300 failures it shows 93, and names a file that has the rest. If `main` fails with it, the line breaks print as `\x0a`. README.md's example of a test uses `verify()`.
2. **`in_any_order` can blame the wrong leftover.** Take the rows `[1, 1, 1, 0]`, `[1, 1, 1, 5]` and `[2, 2, 8, 9]` against `[1, 1, 1, 1]` and `[2, 2, 2, 2]`, compared by `in_order`. The second row is set against `[2, 2, 2, 2]`, with all four cells wrong, and the third, which is half right, is "expected to be absent". NOTES.md's "the closest elements choose first" allows it, since the second row is close to the expectation that the first took.
3. **One unusual element can make the report of a pass megabytes long.** Ask that each of 100,000 optional notes is absent or not blank. If all are there, the report is one short line. If one is missing, it lists every element, in one line of 6.7 MB. README.md says only that a description may change with the data.
4. **Checking a syntax tree by `in_case` takes memory by the square of its depth, even if it passes.** With `any_of` three cases and the default `show`, a sum of 10,000 terms takes 2.5 s and 1.6 GB, and 20,000 take 12 s and 6.3 GB. README.md advises a short `show` only for `in_any_order` and `includes`.
5. **A long chain of `or` has a far larger report if it grows at its front.** 300,000 failed alternatives have 12 MB by `so_far.or(next)`, and 192 MB by `next.or(so_far)`. A million have 2 GB that way.
