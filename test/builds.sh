#!/bin/sh
# Each kind of build uses the stack differently, so this tries deep data in those that tests don't.
set -eu

stet test tests/depth.tests --optimized
for target in --js --wasm; do
  stet test tests/depth.tests $target --only browser
  stet test tests/depth.tests $target --only "any depth"
done

. test/new_program.sh

# The tests' threads and matchers, in a program.
for module in threads list_matchers; do
  sed 's|^import matchers|import local/matchers|' "$package/tests/$module.tests" > "src/$module.stet"
done

cat > src/main.stet << 'END'
import local/matchers { negate }
import ./list_matchers { ListMatcher }
import ./threads { alike, same, thread }

fn main() {
  for size in [48_000, 50_000] {
    comments = thread(size)
    outcome = same(comments, comments)
    is_alike = ListMatcher.all.all(how => alike(comments, comments, how).passed)
    Console.print("{outcome.passed} {negate(outcome).passed} {is_alike}")
  }
}
END

printf 'true false true\ntrue false true\n' > expected.txt
stet run | diff expected.txt -
stet build
tmp/main | diff expected.txt -
