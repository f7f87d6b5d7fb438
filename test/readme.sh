#!/bin/sh
# Runs README.md's example in a separate program, to see what a failed test of its kind prints.
set -eu

. test/new_program.sh

# Prints README.md's block of code in the language $1 whose number is $2.
block() {
  awk -v fence="\`\`\`$1" -v number="$2" '
    $0 == "```" { is_inside = 0 }
    is_inside
    $0 == fence { is_inside = ++count == number }' "$package/README.md"
}

{ block stet 1; echo; block stet 2; } > src/main.stet
stet test
stet run > printed.txt
block text 1 | diff - printed.txt

# Writes a program that prints the report of the outcome $1, and tests it as README.md does.
write_test() {
  cat > src/main.stet << END
import local/matchers { Outcome, all_of, any_of, at, contains, equals, every_element, negate }

fn outcome() -> Outcome { $1 }
fn main() { Console.print(outcome().report()) }

END
  block stet 2 | sed 's/valid_pupil(Pupil {[^}]*})/outcome()/' >> src/main.stet
}

# Expects the test to fail, and each line of standard input to end a line of its output, in order.
# Any arguments are for `stet test`.
fails_showing() {
  if stet test "$@" < /dev/null > output.txt 2>&1; then exit 1; fi
  cat output.txt
  awk 'BEGIN { count = shown = 0 }
    NR == FNR { lines[count++] = $0; next }
    shown < count && substr($0, length($0) - length(lines[shown]) + 1) == lines[shown] { shown++ }
    END { exit !(count > 1 && shown == count) }' - output.txt
}

write_test 'equals(1, 1)'
stet test

write_test 'at(:field("name"), equals("a", "b")).and(equals(1, 2).or(equals(1, 3)))'
fails_showing << 'END'
name: expected to equal "b", found "a"
expected at least one of these:
  - expected to equal 2, found 1
  - expected to equal 3, found 1
END

# Whatever its layout and its escapes, a report that fits is shown just as a program prints it.
for outcome in \
  'equals(1, 2).described_as("be two")' \
  'equals("a\\b\n\"c\"", "\{é\}\u{feff}").and(contains("x".repeat(70), "y"))' \
  'any_of([equals(1, 2).or(equals(1, 3)).described_as("be few"), all_of([equals(1, 4), equals(1, 5)])])' \
  'negate(every_element(List.filled(39, 1), n => equals(n, 1)))'
do
  write_test "$outcome"
  stet run > printed.txt
  fails_showing --only pupil < printed.txt
done
