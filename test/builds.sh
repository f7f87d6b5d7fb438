#!/bin/sh
# Each kind of build uses the stack differently, so this tries deep data in those that tests don't.
set -eu

stet test tests/depth.tests --optimized
for target in --js --wasm; do
  stet test tests/depth.tests $target --only browser
  stet test tests/depth.tests $target --only "any depth"
done

. test/new_program.sh

# The tests' threads and matchers, in a program.
sed -e 's|^import matchers|import local/matchers|' -e '/^test /,/^}/d' -e '/^type Wrapper/,$d' \
  "$package/tests/depth.tests" > src/main.stet
cat >> src/main.stet << 'END'
fn main() {
  for size in [48_000, 50_000] {
    comments = thread(size)
    outcome = same(comments, comments)
    is_alike = Nesting.all.all(nesting => alike(comments, comments, nesting).passed)
    Console.print("{outcome.passed} {negate(outcome).passed} {is_alike}")
  }
}
END

printf 'true false true\ntrue false true\n' > expected.txt
stet run | diff expected.txt -
stet build
tmp/main | diff expected.txt -
