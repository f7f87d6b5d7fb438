import matchers {
  all_of, at, at_least, at_most, element, entry, equals, every_element, every_entry, has_size,
  is_empty, negate, none_of, some_element, some_entry,
}
import ./formulas { Formula, is_true, run }

const no_numbers: List<Int> = []

test "sizes" {
  expect has_size([1], 2).report() == "expected to have 2 elements, found 1 element"
  expect negate(has_size([1], 1)).report() == "expected not to have 1 element, found 1 element"
  expect is_empty([1, 2]).report() == "expected to be empty, found 2 elements"
  expect negate(is_empty(no_numbers)).report() == "expected not to be empty, found 0 elements"
}

test "every element that fails is named" {
  expect every_element([1, -2, 3, -4], n => at_least(n, 0)).report() == """
    [1]: expected to be at least 0, found -2
    [3]: expected to be at least 0, found -4
    """
}

test "a denial names every element that matched" {
  expect negate(some_element([7, 1, 7], n => equals(n, 7))).report() == """
    [0]: expected not to equal 7, found 7
    [2]: expected not to equal 7, found 7
    """
}

test "if no element matches, each is an alternative" {
  expect at(:field("dice"), some_element([1, 2], n => equals(n, 6))).report() == """
    dice: expected at least one of these:
      - dice[0]: expected to equal 6, found 1
      - dice[1]: expected to equal 6, found 2
    """
}

test "an empty list has no element to blame, so it's blamed itself" {
  expect every_element(no_numbers, n => equals(n, 1)).passed
  expect at(:field("dice"), some_element(no_numbers, n => equals(n, 6))).report()
    == "dice: expected to have a matching element, found no elements"
}

test "denying that every element of an empty list matches names the list" {
  outcome = negate(at(:field("dice"), every_element(no_numbers, n => at_least(n, 0))))
  expect outcome.report() == "dice: expected not to have only matching elements, found no elements"
  expect outcome.description() == "dice should not have only matching elements"
  expect negate(every_entry(Map<Text, Int>(), (_, n) => at_least(n, 0))).report()
    == "expected not to have only matching elements, found no elements"
  expect negate(some_element(no_numbers, n => at_least(n, 0))).report()
    == "passed: it should not have a matching element"
}

test "a description says once what's asked of the elements" {
  dice = at(:field("dice"), every_element([1, 9, 3], n => at_least(n, 1).and(at_most(n, 6))))
  expect dice.description()
    == "for every element of dice, (it should be at least 1 and it should be at most 6)"
  expect negate(dice).description()
    == "for some element of dice, (it should not be at least 1 or it should not be at most 6)"
  expect every_element([1, 2], n => equals(n, n)).description()
    == "(for [0], it should equal 1) and (for [1], it should equal 2)"
}

test "elements that were asked different things are each described, with their whole paths" {
  expect at(:field("dice"), some_element([1, 2], n => equals(n, n))).description()
    == "(for dice[0], it should equal 1) or (for dice[1], it should equal 2)"
}

fn describe_table(rows: [List<Int>]) -> Text {
  cells = every_element(rows, row => every_element(row, n => at_least(n, 0)))
  all_of([at(:field("rows"), cells), at(:field("name"), equals("a", "b"))]).description()
}

test "rows are described once, unless an empty one was asked something else" {
  expect describe_table([[1], [2, 3]])
    == `(for every element of rows, (for every element, it should be at least 0)) and name should equal "b"`
  expect describe_table([[1], []])
    == `((for rows[0], (for every element, it should be at least 0)) and (for rows[1], it should have only matching elements)) and name should equal "b"`
}

test "one element is matched by its index" {
  expect element([5, 6], 1, n => equals(n, 7)).report() == "[1]: expected to equal 7, found 6"
  expect element([5, 6], 2, n => equals(n, 7)).report() == "[2]: expected to be present, found none"
}

test "a map's paths have its keys" {
  stock = Map<Text, Int>.of_pairs([("nuts", 3), ("bolts", 0)])
  expect entry(stock, "nuts", n => equals(n, 3)).passed
  expect entry(stock, "pins", n => equals(n, 3)).report()
    == `["pins"]: expected to be present, found none`
  expect every_entry(stock, (_, n) => at_least(n, 1)).report()
    == `["bolts"]: expected to be at least 1, found 0`
  expect negate(some_entry(stock, (name, _) => equals(name, "nuts"))).report()
    == `["nuts"]: expected not to equal "nuts", found "nuts"`
}

test "denying an entry or an element, whatever it is, says that it's there" {
  user = Map<Text, Text>.of_pairs([("password", "hunter2")])
  anything = each(all_of([]), none_of([]))
  expect negate(entry(user, "password", _ => anything)).report()
    == `["password"]: expected not to be present, found a value`
  expect negate(entry(user, "pin", _ => anything)).passed
  expect negate(entry(user, each("password", "pin"), _ => anything, _ => "key")).description()
    == "[key] should not be present"
  expect negate(element([5, 6], 1, _ => anything)).report()
    == "[1]: expected not to be present, found a value"
}

test "a map's keys can be shown another way" {
  stock = Map<Int, Int>.of_pairs([(7, 0)])
  outcomes = [
    entry(stock, 7, n => at_least(n, 1), key => "#{key}"),
    every_entry(stock, (_, n) => at_least(n, 1), key => "#{key}"),
    some_entry(stock, (_, n) => at_least(n, 1), key => "#{key}"),
  ]

  expect outcomes.all(outcome => outcome.report() == "[#7]: expected to be at least 1, found 0")
}

test "a map's entries are described as a list's elements are, even if it has none" {
  stock = Map<Text, Int>.of_pairs([("nuts", 3), ("bolts", 0)])
  expect every_entry(stock, (_, n) => at_least(n, 1)).description()
    == "for every element, it should be at least 1"
  expect some_entry(stock, (_, n) => at_least(n, 1)).description()
    == "for some element, it should be at least 1"

  sold_out = Map<Text, Int>()
  expect every_entry(sold_out, (_, n) => at_least(n, 1)).report()
    == "passed: it should have only matching elements"
  expect some_entry(sold_out, (_, n) => at_least(n, 1)).report()
    == "expected to have a matching element, found no elements"
}

test "every and some follow Boolean logic" (formulas: List<Formula>) {
  expect every_element(formulas, run).passed == formulas.all(is_true)
  expect some_element(formulas, run).passed == formulas.any(is_true)

  // An empty list is named itself, in words that are tested above.
  if formulas.is_empty() { return }
  expect negate(every_element(formulas, run))
    == some_element(formulas, formula => negate(run(formula)))
  expect negate(some_element(formulas, run))
    == every_element(formulas, formula => negate(run(formula)))
}
