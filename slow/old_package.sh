#!/bin/sh
# Runs the package beside its versions from before batches and from before the bad-bit fixes, which
# it takes from git. The gate doesn't run this, since a checkout may not have that history.
set -e
before_batches=b61daf4
before_bad_bits=d92247f
if [ $# = 0 ]; then
  sh "$0" $before_batches
  exec sh "$0" $before_bad_bits
fi

work=$(mktemp -d)
trap 'rm -r "$work"' EXIT
mkdir "$work/old" "$work/tests" "$work/tests/helpers"
cp ./*.stet "$work"
cp -R proofs fallback record_log store "$work"
cp tests/saved_chip.hex "$work/tests"

# The two versions share the flash port, and the types that callers pass and get.
shared='flash|failures|layout|migration'
for file in $(git ls-tree -r --name-only "$1" | grep -E '^(proofs/)?[a-z_]+\.stet$'); do
  if echo "$file" | grep -qE "^($shared|package|proved|simulated)\.stet"; then continue; fi
  mkdir -p "$work/old/$(dirname "$file")"
  git show "$1:$file" | sed -E "s#^import \.\.?/($shared)\b#import /\1#" > "$work/old/$file"
done

# In all of these, and in every helper, `boot` and `reject` are the old ones.
for name in 'helpers/*' power_cuts interrupted_fallback batches batch_cuts damaged_batches \
    scrub scrub_trial; do
  for file in tests/$name.tests; do
    sed -E -e 's#rollback\.(boot|reject)\(#old_rollback.\1(#g' \
      -e 's#^import rollback( |$)#import /old/rollback as old_rollback\n&#' "$file" > "$work/$file"
  done
done

# These say which of their calls are the old version's.
for name in old_release taking_turns; do
  sed -E 's#^import (rollback/)?([a-z]+) as old_\2$#import /old/\2 as old_\2#' \
    "tests/$name.tests" > "$work/tests/$name.tests"
  test "$(grep -c '^import /old/' "$work/tests/$name.tests")" = 2
done

cd "$work"
stet test --thorough
