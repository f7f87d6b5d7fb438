#!/bin/sh
# Adds the package to a separate program, to see what only its users see.
set -eu

package=$PWD
program=$(mktemp -d)
trap 'rm -rf "$program"' EXIT
cd "$program"
stet new . tool empty > /dev/null
stet add "$package" local/matchers > /dev/null

# Writes a program that compares folder trees by the list matcher $1, whose last arguments are $2.
write_folders() {
  cat > src/main.stet << END
import local/matchers { Outcome, all_of, equals, field, $1 }

data Folder { name: Int, folders: List<Folder> }

fn name_of(folder: Folder) -> Int { folder.name }
fn folders_of(folder: Folder) -> [Folder] { folder.folders }
fn show(folder: Folder) -> Text { "{folder.name}" }

fn same(a: Folder, b: Folder) -> Outcome {
  all_of([
    field(a, "name", name_of, name => equals(name, b.name)),
    field(a, "folders", folders_of, folders => $1(folders, b.folders, same, $2)),
  ])
}

fn leaf(name: Int) -> Folder {
  claim result.name == name

  Folder { name, folders: [] }
}

fn main() {
  actual = Folder { name: 0, folders: [leaf(1), leaf(2)] }
  expected = Folder { name: 0, folders: [leaf(2), leaf(3)] }
  Console.print(same(actual, expected).report())
}
END
}

# Proves and releases the program, and compares what it prints with standard input.
release_and_run() {
  stet prove --thorough < /dev/null
  stet release < /dev/null
  out/main < /dev/null > printed.txt
  diff - printed.txt
}

write_folders in_any_order "show, show"
release_and_run << END
folders: expected to match [2, 3] in any order:
  folders: expected to have an element that matches 3, found none
  folders[0].name: expected to equal 3, found 1
END

write_folders includes show
release_and_run << END
folders: expected to include [2, 3]:
  folders: expected to have an element that matches 3, found none
END
