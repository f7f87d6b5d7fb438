# matchers
A Stet package for checking values and explaining what's wrong with them, in a test suite or an import tool. A matcher is a function that looks at a value straight away and returns an `Outcome`. Outcomes combine by Boolean logic, and each failure gives the path to the field, element or text position responsible, with what was expected and found.

Add it with `stet add PATH/TO/THIS/FOLDER local/matchers`, and then:

```stet
import local/matchers { Outcome, all_of, between, contains, every_element, field, negate }

data Pupil { name: Text, marks: List<Int> }

fn name_of(pupil: Pupil) -> Str { pupil.name }
fn marks_of(pupil: Pupil) -> [Int] { pupil.marks }

fn valid_pupil(pupil: Pupil) -> Outcome {
  all_of([
    field(pupil, "name", name_of, name => negate(contains(name, "?"))),
    field(pupil, "marks", marks_of, marks => every_element(marks, mark => between(mark, 0, 10))),
  ])
}

fn main() {
  outcome = valid_pupil(Pupil { name: "Ann?", marks: [7, 11] })
  if not outcome.passed { Console.print(outcome.report()) }
}

test "a good pupil is valid" {
  expect valid_pupil(Pupil { name: "Bo", marks: [9] }).test_report() == ""
}
```
```text
name at line 1, column 4: expected not to contain "?", found "Ann?"
marks[1]: expected to be between 0 and 10, found 11
```
If such a test fails, `stet test` shows the report as it's laid out, under "what it found". It has room for some 25 lines in all, or with `--only` for 40 of the report, and cuts each at about 200 characters. It does escape the joiners in emoji.

demo/main.stet is a larger example, with variants and alternatives.

## Matchers
| For | Call |
|-|-|
| Logic | `all_of(outcomes)`, `any_of`, `none_of`, `negate(outcome)`, `a.and(b)`, `a.or(b)` |
| Values | `equals(x, y)`, `less_than`, `at_most`, `at_least`, `greater_than`, `between(x, low, high)`, `close_to(x, y, tolerance)` |
| Text, with positions | `equals_text(text, other)`, `starts_with`, `ends_with`, `contains`, `is_blank(text)`, `has_only(text, "digits", is_allowed)` |
| Records | `field(record, "name", get, matcher)` |
| Variants | `in_case(variant, "name", get, matcher)`, `is_case(variant, "name", get)`, where `get` returns none for any other case |
| Optionals | `present(optional, matcher)`, `absent(optional)` |
| Lists | `has_size(list, n)`, `is_empty(list)`, `every_element(list, matcher)`, `some_element`, `has_matching(list, least, most, matcher)`, `element(list, index, matcher)` |
| A list against expectations | `in_order(list, expected, equals)`, `lined_up`, `in_any_order`, `includes`, `includes_in_order`, `includes_run`. Any matcher of two arguments can replace `equals` |
| Maps | `entry(map, key, matcher)`, `every_entry(map, matcher)`, `some_entry` |
| Your own | `satisfies(x, "be even", test)`, `check(is_true, phrase, found)`, `at(step, outcome)`, `outcome.described_as("be an address")` |

A matcher that compares or displays values also takes functions to do so, as in `equals(a, b, is_same_version, show_version)` or `at_least(a, b, compare_versions, show_version)`. Leave them out for a type that has `==` or `<` and can be interpolated.

## Which list matcher to use
| When | Use | A failure names |
|-|-|-|
| Each index has its own meaning, as with a row's columns | `in_order` | Each index that's wrong |
| The whole list should match in order, but elements may get dropped or added, as with a parser's tokens | `lined_up` | The fewest wrong, extra and missing elements |
| The whole list should match, in any order | `in_any_order` | What can't be paired |
| Some elements should be there, in any order | `includes` | Each expectation that goes without |
| Some should be there in order, with gaps allowed, as with "open", "write" and "close" in a log | `includes_in_order` | The first expectation that goes without |
| Some should come together, in order, anywhere in the list | `includes_run` | What's wrong in the nearest run |

After the matcher, the first three take `show` for an element, and all take `show_expected`.

`lined_up` has the verdict, heading, description and denial of `in_order`. For `[1, 3, 4, 9, 5]` it reports:
```text
expected to match [1, 2, 3, 4, 5] in order:
  expected to have an element that matches 2 before index 1, found none
  [3]: expected to be absent, found 9
```
A pair that fails, an extra element and a missing one are each one difference. **The limit is 100 differences.** If every way to line the lists up has more, `lined_up` gives the failures of `in_order`.

## Counting the elements that match
`has_matching` passes if the number of elements that match is from `least` to `most`, both included. A negative count is a mistake, and panics. Under the field `addresses`, `has_matching(addresses, 1, 1, is_home)` might report:
```text
addresses: expected to have exactly 1 matching element:
  addresses[0].kind: expected not to equal "home", found "home"
  addresses[2].kind: expected not to equal "home", found "home"
```
If too few match, it gives the failures of the others. If too many do, or it passes and is denied, it names what matched in each one that does. They come in the list's order, and aren't listed as alternatives. If that leaves no element to name, as with an empty list, it names the list and says how many matched.

It checks each element once, and a million numbers take about 0.3 s. When too many match, it denies their outcomes, which walks them as `negate` does. If that happens at every level of nested data, a depth of 5,000 takes 3 s, and 16,000 over half a minute.

## Reading an outcome
| Call | Gives |
|-|-|
| `passed` | The verdict |
| `report()`, or `"{outcome}"` | The result in words, with failed alternatives listed under a heading |
| `test_report()` | `""` if it passed, for a test to expect. Otherwise the report and a last line of spaces, which makes `stet test` lay it out |
| `description()` | What was expected, as in `for every element of marks, it should be between 0 and 10` |
| `failures()` | Each reason as data, with its `path`, `expected` and `found` |
| `verify()` | Nothing if it passed, and otherwise fails with a `Mismatch` that holds the report, for a caller to catch |
| `node` | The result tree, for printing it another way |

A description may change with the data, since it covers only the checks that ran. It can't say what would have been asked of an empty list's elements, a missing value or another case. Denying that a map's "pin" equals "0000" is described as `["pin"] should not be present` when there's no such entry. For words that stay the same, use `described_as`.

Reports, descriptions and printed failures escape control characters, marks that change the direction of text, and some that are hard to see: U+00A0, U+00AD, U+2000 to U+200B, U+202F, U+2060 and U+FEFF. So a byte order mark shows as `found "\u{feff}id"`. Different texts can still look alike, since joiners, variation selectors, combining accents and look-alike letters print as they are.

An outcome keeps the words of every check, even one that passed, so a million elements take about 0.1 s. `in_any_order` and `includes` compare every pair, which for 2,000 numbers takes about 0.2 s, and for 10,000 from 5 to 10 s.

**Data may be nested 50,000 levels deep,** whether your program is run, tested or built for a machine, with the 64 MiB of stack that Stet gives it. **As JavaScript or Wasm, the limit is 250,** which is tested in Node. A level is one step into the data, as from a comment to a reply: one call of your matcher, through a field or a case and at most one list or map. Each further list or map on the way is another level. The limit comes from your matcher calling itself, so it doesn't apply to the outcome. Denying and reading one take no more stack however deep it is, though comparing two by `==` does. A report indents each level of headings and alternatives, and each failure has its whole path, so at that depth they can take many gigabytes.

If neither list has more than 100 elements, `in_any_order` and `includes` compare each pair just once, so you can nest them whatever your matcher does with the inner outcome. For that, `in_any_order` holds the outcomes of all the pairs until it returns, and `includes` those that passed. That's 2 GB if 100 elements are paired in any order by a matcher that makes 1,000 checks. It helps to keep outcomes small, as by showing a folder's name and not its whole tree.

With a longer list, only the four largest outcomes are kept for each expectation, and other pairs may be compared again. Each level of such lists can then triple the time, above all if the matcher reduces the inner outcome to one check, as `check(inner.passed, …)` does. So there, return the inner outcome, with `described_as` if you want other words.

`lined_up` and `includes_in_order` never compare a pair twice, and nor does `includes_run` if neither list has more than 100 elements, so they nest too. On a longer list, a failed `includes_run` may compare its nearest run again, so the matcher should give the same answer each time.
- `lined_up` compares each element once if the list passes. With few differences it takes about twice that, and a million numbers take 0.4 s. If the elements are nearly all alike, each difference can add a comparison for each of them, so 100 ones among 100,000 zeros can take nearly 2 s. It holds the outcomes of the failed pairs that it tried, some 5,000 if everything differs. A failure is copied at each level of nesting, which takes seconds at a depth of 5,000.
- `includes_in_order` compares each element at most once.
- `includes_run` tries each place only as far as it has to, so a run of 500,000 with 5 wrong is found among a million numbers in 0.7 s. If no place comes near, or all do, it compares the whole run at every place. That's 1 s for a run of 100 among 100,000.

## What's proved
The proofs assume the claims of Stet's own library. Apart from "No panics", they're about calls that return. A generic matcher is proved for the types that proved.stet gives it. The matcher that you pass to it may return any outcome, but has to give the same one for the same value. So the proofs don't cover one that remembers earlier elements.

To be released, your own program needn't prove anything about its matchers, even one that calls itself. That's only tested, by test/importers.sh.

Reasons and paths are proved as `failures()` returns them. That `report()` prints those same reasons and paths is only tested.

- **Logic.** The verdicts of `all_of`, `any_of`, `none_of`, `and`, `or` and `negate` are those of Boolean logic. Negating twice gives back the same tree, De Morgan's laws hold of the verdicts, and reordering the parts never changes one. Combining one or more outcomes loses none of the reasons for the verdict, and adds none. For a denied `none_of`, that's only tested.
- **Failures.** `failures()` is empty exactly when the outcome passed. It lists every failed check that isn't inside a part that passed, with its path and its words, and nothing else. Their order is only tested.
- **Tests.** `test_report()` is empty exactly when the outcome passed, and otherwise begins with the report. How `stet test` shows it is only tested.
- **Denials.** The failures of `negate(outcome)` are exactly the checks that made `outcome` pass, each with its path, what it found and the opposite expectation.
- **Paths.** `field`, `in_case`, `present`, `element`, `entry`, `every_element`, `some_element`, `every_entry`, `some_entry` and `in_order` give the right verdict. Denied or not, they pass on the reasons of just the parts that are responsible, under the right field, case, index or key. What `in_order` says of sizes, and of an extra or a missing element, is only tested.
- **Any order.** `in_any_order` passes exactly when the elements can be paired one to one with the expectations, and `includes` exactly when each expectation can have an element of its own. This is proved for lists of Int, with a matcher that makes one check and may accept any set of pairs. What either names when it fails is only tested, including that it leaves as little over as it can. So is what a denied `in_any_order` names. Given the leftovers' counts of failures, no two are closer to each other than each is to its partner, and no expectation is used twice. That the report follows that choice, and how ties go, is only tested.
- **Lined up.** `lined_up` gives the verdict of `in_order`, and the very same outcome if it passes or every repair takes over 100 changes. Otherwise, after the check of the sizes, its outcome has one part for each change of a shortest repair, in the lists' order. Removing the extra elements, supplying the missing ones and correcting the failed pairs makes the list match, and no fewer such changes would. A failed pair's part is its own outcome, and both that and an extra element are under the element's index. Which of several shortest repairs is chosen is only tested, and so are the words that say which expectation is missing, and where.
- **Gaps and runs.** `includes_in_order` passes exactly when each expectation can have an element that meets it, at rising indexes, and `includes_run` exactly when some consecutive elements meet them, one each, in order. What they name when they fail is only tested: the expectation that goes without, or the nearest run and its paths.
- **Denying that a list includes something.** A denied `includes`, `includes_in_order` or `includes_run` that has expectations names only what matched, under the index of an element that met one of them. Which of those elements it names is only tested.
- **Counts.** `has_matching` passes exactly when the number of matching elements is within the two counts, whatever their order. If too few match, its failures are exactly those of the other elements. If too many do, or it passes and is denied, they're exactly those of denying each element that matches. Each is under its element's index, and if there's no such element, the failure is at the list's path. The order of the failures, that they aren't listed as alternatives, and that each element is checked once are only tested.
- **Values.** `is_case`, `absent`, `has_size` and `is_empty` give the right verdict, and on Ints so do `equals`, `satisfies`, `between`, `less_than`, `at_most`, `at_least` and `greater_than`. Comparing by a function of your own is only tested.
- **Text.** `equals_text`, `starts_with`, `ends_with`, `contains` and `has_only` give the right verdict, and a failure that points into the text has its offset's line and column. A failed `has_only` points to the first character that isn't allowed. A failed `contains` has a position exactly when the whole characters in the first 60 bytes of the text sought occur. It then points just after the longest beginning that does, at its earliest place. That the two excerpts then differ is only tested. A denied `contains` points to the first occurrence, and a denied `starts_with` or `ends_with` to where the match begins. A failed `equals_text` or `starts_with` points to the end of the shorter text, or at most 3 bytes before the first byte that differs. Exactly which character those two, `ends_with` and `is_blank` blame is only tested.
- **No forged lines.** The number of lines in a report follows from the tree's shape, whatever text is in it. Apart from its line breaks, it has no ASCII control character, and nor does a description or a printed failure. Escaping Unicode's other control characters and line separators, such as U+2028, is only tested.
- **Unseen characters.** None of the hard-to-see characters that are listed above is ever raw in a report, a description or a printed failure. That an escape takes its place, how that's spelled, and that other characters print as they are, is only tested.
- **No panics.** The text matchers, `in_order`, `in_any_order`, `includes`, `includes_in_order`, `negate`, `failures()`, `report()` and `description()` don't panic, however deep an outcome is. Nor does `has_matching`, unless it's given a negative count. `in_any_order` and `includes` are proved for the lists and matchers under "Any order". This leaves out `lined_up`, `includes_run` and the other matchers, your own functions, and running out of memory. So the limits on depth, which are about a matcher that calls itself, are only tested.

The rest is only tested: the verdicts of `close_to`, `is_blank` and comparisons of other types, the words of every check, report and description, how long anything takes, how often a pair is compared, and that the other matchers don't panic. tests/nested.tests nests the real matchers in one another on generated data, denied and not. It follows each failure's path through the data, and compares the whole list of failures with a plain model's, unless a list could be paired in several ways.
