#!/bin/sh
# Runs README.md's examples in a program that has added the package. A test in this folder can't
# stand in for that, since it may print types that other programs may not.
set -e
package=$PWD
work=$(mktemp -d)
trap 'rm -rf "$work"' EXIT
cd "$work"
stet new app tool empty
cd app
stet add "$package" kiosk/rollback

# Prints the example with that number.
example() {
  awk -v wanted="$1" '/^```/ { shown = /stet/ && ++count == wanted; next } shown' "$package/README.md"
}

example 1 > src/main.stet
test "$(stet run)" = "SANTOS/LIZA"

# The batch goes in the first example's trial.
example 2 | sed 's/^/    /' > "$work/batch"
{
  echo 'import kiosk/rollback/failures { BadChange }'
  example 1 | sed "/bags.put(102/r $work/batch"
} > "$work/with_batch"
cp "$work/with_batch" src/main.stet
test "$(stet run)" = "SANTOS/LIZA"

sed 's/:number(25)/:number(45)/' "$work/with_batch" > src/main.stet
test "$(stet run)" = "Nothing was saved, since change 2 is a record whose kg the previous release's \
layout can't represent.
SANTOS/LIZA"
