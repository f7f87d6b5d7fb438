#!/bin/sh
# Adds the package to a separate program, to see what only its users see.
set -eu

. test/new_program.sh

# Writes a program that compares folder trees by the list matcher $1, whose last arguments are $2.
write_folders() {
  cat > src/main.stet << END
import local/matchers { Outcome, all_of, equals, field, $1 }

data Folder { name: Int, folders: List<Folder> }

fn name_of(folder: Folder) -> Int { folder.name }
fn folders_of(folder: Folder) -> [Folder] { folder.folders }
fn show(folder: Folder) -> Text { "{folder.name}" }

fn same(a: Folder, b: Folder) -> Outcome {
  all_of([
    field(a, "name", name_of, name => equals(name, b.name)),
    field(a, "folders", folders_of, folders => $1(folders, b.folders, same, $2)),
  ])
}

fn leaf(name: Int) -> Folder {
  claim result.name == name

  Folder { name, folders: [] }
}

fn main() {
  actual = Folder { name: 0, folders: [leaf(1), leaf(2)] }
  expected = Folder { name: 0, folders: [leaf(2), leaf(3)] }
  Console.print(same(actual, expected).report())
}
END
}

# Proves and releases the program, and compares what it prints with standard input.
release_and_run() {
  stet prove --thorough < /dev/null
  stet release < /dev/null
  out/main < /dev/null > printed.txt
  diff - printed.txt
}

write_folders in_any_order "show, show"
release_and_run << END
folders: expected to match [2, 3] in any order:
  folders: expected to have an element that matches 3, found none
  folders[0].name: expected to equal 3, found 1
END

write_folders includes show
release_and_run << END
folders: expected to include [2, 3]:
  folders: expected to have an element that matches 3, found none
END

# A program's proof takes in every `proved require` that it reaches, and can't see into a recursive
# matcher. So this one calls itself through each matcher that takes another, and reads the outcome
# in every way.
cat > src/main.stet << 'END'
import local/matchers {
  Outcome, all_of, any_of, close_to, contains, element, entry, equals, every_element, every_entry,
  field, has_matching, in_any_order, in_case, in_order, includes, includes_in_order, includes_run,
  lined_up, negate, none_of, present, some_element, some_entry,
}

type Tree =
  | leaf(Text, F64)
  | list(List<Tree>)
  | map(Map<Text, Tree>)
  | optional(Tree?)

fn itself(tree: Tree) -> read Tree { tree }
fn show(_tree: Tree) -> Text { "a tree" }

fn held(tree: Tree) -> read Tree? {
  :optional(inner) = tree else return none
  inner
}

fn same(a: Tree, b: Tree) -> Outcome {
  match a {
    :leaf(name, weight) => contains(name, "a").and(close_to(weight, 1.0, 0.5)).or(equals(name, "b"))
    :list(items) => {
      :list(others) = b else return any_of([])
      all_of([
        in_order(items, others, same, show, show),
        lined_up(items, others, same, show, show),
        in_any_order(items, others, same, show, show),
        includes(items, others, same, show),
        includes_in_order(items, others, same, show),
        includes_run(items, others, same, show),
        every_element(items, item => same(item, b)),
        some_element(items, item => same(item, b)),
        has_matching(items, 1, 2, item => same(item, b)),
        element(items, 0, item => same(item, b)),
      ])
    }
    :map(entries) => none_of([
      entry(entries, "a", value => same(value, b)),
      every_entry(entries, (_, value) => same(value, b)),
      some_entry(entries, (_, value) => negate(same(value, b))),
    ])
    :optional(inner) => any_of([
      present(inner, value => field(value, "value", itself, part => same(part, b))),
      in_case(a, "optional", held, value => same(value, b), show),
    ])
  }
}

fn leaf(name: Str) -> Tree {
  claim result is :leaf(own, _) and own == name

  :leaf(name, 1.0)
}

fn main() {
  tree: Tree = :list([leaf("a")])
  outcome = same(tree, tree).described_as("be the same")
  outcome.verify()
  Console.print(outcome.description())
  Console.print(outcome.report() + outcome.test_report())
  Console.print("{negate(outcome).failures().is_empty()}")
}
END

release_and_run << END
it should be the same
passed: it should be the same
false
END
