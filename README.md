# matchers
This Stet package checks values and explains what's wrong with them. A test suite can use it to check a parser's output, and an import tool to say why it rejected a row.

A *matcher* is a function that looks at a value and returns an `Outcome`. You can deny outcomes and combine them by Boolean logic. Each failure gives the path to the field, element or text position that's responsible, with what was expected and what was found.

## Checking a value in a program
Add the package with `stet add PATH/TO/THIS/FOLDER local/matchers`. Then combine its matchers into one for your own type. To reach a field, you pass `field` a function that returns it. Put this in src/main.stet:

```stet
import local/matchers { Outcome, all_of, between, contains, every_element, field, negate }

data Pupil { name: Text, marks: List<Int> }

fn name_of(pupil: Pupil) -> Str { pupil.name }
fn marks_of(pupil: Pupil) -> [Int] { pupil.marks }

fn valid_pupil(pupil: Pupil) -> Outcome {
  all_of([
    field(pupil, "name", name_of, name => negate(contains(name, "?"))),
    field(pupil, "marks", marks_of, marks => every_element(marks, mark => between(mark, 0, 10))),
  ])
}

fn main() {
  outcome = valid_pupil(Pupil { name: "Ann?", marks: [7, 11] })
  if not outcome.passed { Console.print(outcome.report()) }
}
```
`stet run` prints:
```text
name at line 1, column 4: expected not to contain "?", found "Ann?"
marks[1]: expected to be between 0 and 10, found 11
```
demo/main.stet is a larger example, with variants and alternatives.

## Checking a value in a test
Expect `test_report()` to be empty. Add this to the same file, and run `stet test`:

```stet
test "a good pupil is valid" {
  expect valid_pupil(Pupil { name: "Bo", marks: [9] }).test_report() == ""
}
```
If such a test fails, `stet test` shows the report line by line, under "what it found". It has room for some 25 lines in all, or for 40 lines of the report if you pass `--only`. It cuts each line at about 200 characters, and escapes the joiners in emoji.

## The matchers
| For | Call |
|-|-|
| Logic | `all_of(outcomes)`, `any_of`, `none_of`, `negate(outcome)`, `a.and(b)`, `a.or(b)` |
| Values | `equals(x, y)`, `less_than`, `at_most`, `at_least`, `greater_than`, `between(x, low, high)`, `close_to(x, y, tolerance)` |
| Text, with positions | `equals_text(text, other)`, `starts_with`, `ends_with`, `contains`, `is_blank(text)`, `has_only(text, "digits", is_allowed)` |
| Records | `field(record, "name", get, matcher)` |
| Variants | `in_case(variant, "name", get, matcher)`, `is_case(variant, "name", get)`, where `get` returns none for any other case |
| Optionals | `present(optional, matcher)`, `absent(optional)` |
| Lists | `has_size(list, n)`, `is_empty(list)`, `every_element(list, matcher)`, `some_element`, `has_matching(list, least, most, matcher)`, `element(list, index, matcher)` |
| A list against expectations | `in_order(list, expected, equals)`, `lined_up`, `in_any_order`, `includes`, `includes_in_order`, `includes_run`. Any matcher of two arguments can replace `equals` |
| Maps | `entry(map, key, matcher)`, `every_entry(map, matcher)`, `some_entry` |
| Your own | `satisfies(x, "be even", test)`, `check(is_true, phrase, found)`, `at(step, outcome)`, `outcome.described_as("be an address")` |

A matcher that compares or displays values also takes functions to do so, as in `equals(a, b, is_same_version, show_version)` or `at_least(a, b, compare_versions, show_version)`. Leave them out for a type that has `==` or `<` and can be interpolated.

### Which list matcher to use
| When | Use | A failure names |
|-|-|-|
| Each index has its own meaning, as with a row's columns | `in_order` | Each index that's wrong |
| The whole list should match in order, but elements may get dropped or added, as with a parser's tokens | `lined_up` | The fewest wrong, extra and missing elements |
| The whole list should match, in any order | `in_any_order` | What can't be paired |
| Some elements should be there, in any order | `includes` | Each expectation that goes without |
| Some should be there in order, with gaps allowed, as with "open", "write" and "close" in a log | `includes_in_order` | The first expectation that goes without |
| Some should come together, in order, anywhere in the list | `includes_run` | What's wrong in the nearest run |

After the matcher, the first three take `show` for an element, and all take `show_expected`.

`lined_up` has the verdict, heading, description and denial of `in_order`. For `[1, 3, 4, 9, 5]` it reports:
```text
expected to match [1, 2, 3, 4, 5] in order:
  expected to have an element that matches 2 before index 1, found none
  [3]: expected to be absent, found 9
```
A pair that fails, an extra element and a missing one are each one difference. **The limit is 100 differences.** If every way to line the lists up has more, `lined_up` gives the failures of `in_order`.

### Counting the elements that match
`has_matching` passes if the number of elements that match is from `least` to `most`, both included. It checks each element once. A negative count is a mistake, and panics. Under the field `addresses`, `has_matching(addresses, 1, 1, is_home)` might report:
```text
addresses: expected to have exactly 1 matching element:
  addresses[0].kind: expected not to equal "home", found "home"
  addresses[2].kind: expected not to equal "home", found "home"
```
If too few match, it gives the failures of the others. If too many do, or it passes and is denied, it names what matched in each one that does. They come in the list's order, and aren't listed as alternatives. If that leaves no element to name, as with an empty list, it names the list and says how many matched.

## Reading an outcome
| Call | Gives |
|-|-|
| `passed` | The verdict |
| `report()`, or `"{outcome}"` | The result in words, with failed alternatives listed under a heading |
| `test_report()` | `""` if it passed, for a test to expect. Otherwise the report and a last line of spaces, which makes `stet test` lay it out |
| `description()` | What was expected, as in `for every element of marks, it should be between 0 and 10` |
| `failures()` | Each reason as data, with its `path`, `expected` and `found` |
| `verify()` | Nothing if it passed, and otherwise fails with a `Mismatch` that holds the report, for a caller to catch |
| `node` | The result tree, for printing it another way |

A description covers only the checks that ran, so it may change with the data. It can't say what would have been asked of an empty list's elements, a missing value or another case. For example, denying that a map's "pin" equals "0000" is described as `["pin"] should not be present` when there's no such entry. For words that stay the same, use `described_as`.

Reports, descriptions and printed failures escape control characters, marks that change the direction of text, and the hard-to-see characters that rule 7 of NOTES.md lists. So a byte order mark shows as `found "\u{feff}id"`. Joiners, variation selectors, combining accents and look-alike letters print as they are, so different texts can still look alike.

## What's proved
The proofs assume the claims of Stet's own library, and apart from "No panics" they're about calls that return. A generic matcher is proved for the types that proved.stet gives it. The matcher that you pass to it may return any outcome, but has to give the same one for the same value, so one that remembers earlier elements isn't covered. Reasons and paths are proved as `failures()` returns them.

- **Logic.** The verdicts of `all_of`, `any_of`, `none_of`, `and`, `or` and `negate` are those of Boolean logic. Negating twice gives back the same tree, De Morgan's laws hold of the verdicts, and reordering the parts never changes a verdict. Combining one or more outcomes loses none of the reasons for the verdict and adds none, though this leaves out a denied `none_of`.
- **Failures.** `failures()` is empty exactly when the outcome passed. It lists every failed check that isn't inside a part that passed, with its path and its words, and nothing else.
- **Denials.** The failures of `negate(outcome)` are exactly the checks that made `outcome` pass, each with its path, what it found and the opposite expectation.
- **Tests.** `test_report()` is empty exactly when the outcome passed, and otherwise begins with the report.
- **Values.** `is_case`, `absent`, `has_size` and `is_empty` give the right verdict. On Ints, with the default way to compare them, so do `equals`, `satisfies`, `between`, `less_than`, `at_most`, `at_least` and `greater_than`.
- **Text.** `equals_text`, `starts_with`, `ends_with`, `contains` and `has_only` give the right verdict, and a position has the line and the column of its offset.
  - A failed `has_only` points to the first character that isn't allowed.
  - A failed `equals_text` or `starts_with` points to the end of the shorter text, or at most 3 bytes before the first byte that differs.
  - A failed `contains` has a position exactly when the whole characters in the first 60 bytes of the text sought occur. It then points just after the longest beginning that occurs, at its earliest place.
  - A denied `contains` points to the first occurrence, and a denied `starts_with` or `ends_with` to where the match begins.
- **Paths.** `field`, `in_case`, `present`, `element`, `entry`, `every_element`, `some_element`, `every_entry`, `some_entry` and `in_order` give the right verdict. Denied or not, they pass on the reasons of just the parts that are responsible, under the right field, case, index or key. For `in_order`, that covers the indexes that both lists have.
- **Counts.** `has_matching` passes exactly when the number of matching elements is within the two counts, whatever their order. If too few match, its failures are exactly those of the other elements. If too many do, or it passes and is denied, they're exactly those of denying each element that matches. Each is under its element's index. If there's no such element, the failure is at the list's path.
- **Any order.** `in_any_order` passes exactly when the elements can be paired one to one with the expectations, and `includes` exactly when each expectation can have an element of its own. This is proved for lists of Int, with a matcher that makes one check and may accept any set of pairs.
- **Leftovers.** When `in_any_order` fails, it sets the leftover elements against the leftover expectations. Given their counts of failures, no two are closer to each other than each is to its partner, and no expectation is used twice.
- **Lined up.** `lined_up` gives the verdict of `in_order`, and the very same outcome if it passes or every repair takes over 100 changes. Otherwise, after the check of the sizes, its outcome has one part for each change of a shortest repair, in the lists' order. Removing the extra elements, supplying the missing ones and correcting the failed pairs makes the list match, and no fewer such changes would. A failed pair's part is its own outcome, and both that and an extra element are under the element's index.
- **Gaps and runs.** `includes_in_order` passes exactly when each expectation can have an element that meets it, at rising indexes. `includes_run` passes exactly when some consecutive elements meet the expectations, one each, in order.
- **Denying that a list includes something.** A denied `includes`, `includes_in_order` or `includes_run` that has expectations names only what matched, under the index of an element that met one of them.
- **No forged lines.** The number of lines in a report follows from the tree's shape, whatever text is in it. Apart from its line breaks, a report has no ASCII control character, and nor does a description or a printed failure. None of them ever has a raw character from rule 7's list.
- **No panics.** The text matchers, `in_order`, `includes_in_order`, `negate`, `failures()`, `report()` and `description()` don't panic, however deep an outcome is. Nor does `has_matching`, unless it's given a negative count. Nor do `in_any_order` and `includes`, for the lists and matchers under "Any order". This leaves out your own functions, and running out of memory.

## What's only tested
Whatever isn't listed above is at most tested. These are the things that you're likeliest to rely on:

- **Words.** The words of every check, report and description are tested. So are the order of the failures, that `report()` prints the same reasons and paths as `failures()`, and how `stet test` shows a report.
- **Other verdicts.** The verdicts of `close_to` and `is_blank` are tested, and so are comparisons of other types than Int, or by a function of your own.
- **Text.** Tests check exactly which character `equals_text`, `starts_with`, `ends_with` and `is_blank` blame, and that a failed `contains` shows two different excerpts.
- **What some failures name.** Tests check the reasons of a denied `none_of`, and what `in_order` says of sizes and of an extra or a missing element. They check what `in_any_order`, `includes`, `includes_in_order` and `includes_run` name when they fail, including that a pairing leaves as little over as it can. They also check what a denied `in_any_order` names.
- **Choices.** Tests check that a report follows the choice of leftovers, and how ties go. They check which shortest repair `lined_up` takes, where it says that an element is missing, and which of the matching elements a denial names.
- **Escapes.** Tests check that Unicode's other control characters and line separators are escaped, such as U+2028. They also check how an escape is spelled, and that other characters print as they are.
- **Panics and depth.** That `lined_up`, `includes_run` and the remaining matchers don't panic is tested, and so are the limits on depth below.
- **Work.** Tests check how often an element or a pair is compared, and that large and nested data is matched in good time.
- **Your own release.** To be released, your program needn't prove anything about its matchers, even one that calls itself. test/importers.sh checks that.

tests/nested.tests also nests the real matchers in one another on generated data, denied and not. It follows each failure's path through the data, and compares the whole list of failures with a plain model's, unless a list could be paired in several ways.

## Limits

### Answers that may surprise you
- `close_to` goes by the floats' own difference, which is rounded. So 0.9 is within 0.1 of 1.0, but 1.1 isn't.
- `ends_with` can show the same excerpt as expected and as found, as when a text of 100 "a" should end with 101.
- A description lists every element if they differ in what was asked. So one unusual element in a long list can make it megabytes long, and the report of a pass too.
- A long chain of `or` has a far larger report if it grows at its front. Write `so_far.or(next)`, and not `next.or(so_far)`.

### Depth
**Data may be nested 50,000 levels deep,** whether your program is run, tested or built for a machine, with the 64 MiB of stack that Stet gives it. **As JavaScript or Wasm, the limit is 250,** which is tested in Node.

A level is one step into the data, as from a comment to a reply. It's one call of your matcher, through a field or a case and at most one list or map, and each further list or map on the way is another level.

The limit comes from your matcher calling itself, so it doesn't apply to the nodes of an outcome. Denying and reading an outcome take no more stack however deep it is, though comparing two by `==` does.

Very deep data can be costly well within the limit:
- `in_any_order` and `includes` take 5 to 7 s at a depth of 4,000, and `lined_up` takes seconds to fail at 5,000.
- If `has_matching` finds too many at every level, a depth of 5,000 takes 3 s, and 16,000 over half a minute.
- With the default `show`, `in_case` takes memory by the square of a tree's depth. Give it a `show` that's short.
- A report indents each level of headings and alternatives, and each failure has its whole path. Near the limit, they can take many gigabytes.

### Long lists
An outcome keeps the words of every check, even one that passed. The times here are rough, and are for lists of numbers in a built program.

| Matcher | What it compares | How long that takes |
|-|-|-|
| `every_element`, `has_matching` | It checks each element once. | A million take 0.1 to 0.3 s. |
| `in_any_order`, `includes` | It compares every pair. | 2,000 take 0.2 s, and 10,000 from 5 to 10 s. |
| `lined_up` | It compares each element once if the list passes, and about twice if there are few differences. If the elements are nearly all alike, each difference can add a comparison for each of them. | A million take 0.4 s, but 100 ones among 100,000 zeros can take nearly 2 s. |
| `includes_in_order` | It compares each element at most once. | A million take 0.2 s. |
| `includes_run` | It tries each place only as far as it has to. If no place comes near, or all do, it compares the whole run at every place. | A run of 500,000 with 5 wrong is found among a million in 0.7 s. At worst, a run of 100 among 100,000 takes 1 s. |

`lined_up` also holds the outcomes of the failed pairs that it tried, which are some 5,000 if everything differs.

### Lists inside lists
`lined_up` and `includes_in_order` never compare a pair twice. Nor does any other list matcher if neither list has more than 100 elements. So you can nest them, whatever your matcher does with the inner outcome.

On such short lists, `in_any_order` holds the outcomes of all the pairs until it returns, and `includes` holds those that passed. That's 2 GB if 100 elements are paired in any order by a matcher that makes 1,000 checks. It helps to keep outcomes small, as by showing a folder's name and not its whole tree.

On a longer list, those two keep only the four largest outcomes for each expectation, and may compare other pairs again. Each level of such lists can then triple the time, above all if the matcher reduces the inner outcome to one check, as `check(inner.passed, …)` does. So return the inner outcome, with `described_as` if you want other words. A failed `includes_run` may also compare its nearest run again, so its matcher should give the same answer each time.
