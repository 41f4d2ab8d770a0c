#!/bin/sh
# Runs batches and scrubs beside the last version of the package that had neither, from git's
# history. The gate doesn't run this, since a checkout may not have that history.
set -e
before_batches=b61daf4
work=$(mktemp -d)
trap 'rm -r "$work"' EXIT
mkdir "$work/old" "$work/tests"
cp ./*.stet "$work"
cp -R proofs "$work"

# The two versions share the flash port, and the types that callers pass and get.
shared='flash|failures|layout|migration'
for file in $(git ls-tree -r --name-only $before_batches | grep -E '^(proofs/)?[a-z_]+\.stet$'); do
  if echo "$file" | grep -qE "^($shared|package|proved|simulated)\.stet"; then continue; fi
  mkdir -p "$work/old/$(dirname "$file")"
  git show "$before_batches:$file" | sed -E "s#^import \.\.?/($shared)\b#import /\1#" > "$work/old/$file"
done

# In all of these, `boot` and `reject` are the old ones.
for name in kiosk example products power_cuts interrupted batches batch_cuts batch_damage \
    scrub scrub_trial; do
  sed -E 's#rollback\.(boot|reject)\(#loader.\1(#g; s#^import rollback( |$)#import /old/rollback as loader\n&#' \
    "tests/$name.tests" > "$work/tests/$name.tests"
done

cat > "$work/tests/old_release.tests" <<'END'
import /old/rollback as loader
import /old/store { Store }
import rollback/flash { Flash }
import rollback/simulated { SimulatedFlash }
import ./batch_cuts { check_in, for_every_cut, records_named, trial_records }
import ./batches { Records, put_all, remove_all }
import ./example { fields_1, fields_2, open_2 }
import ./kiosk { first_bag, second_bag }

fn old_trial_with(records: Records) -> SimulatedFlash {
  var chip = SimulatedFlash.new(example.geometry)
  with Flash = edit chip {
    loader.provision(loader.Release { version: 1, image: "old code", fields: fields_1 }, 128 * 1024)
    var store = Store.open(1, fields_1)
    for id, bag in records { store.put(id, bag) }
    steps = example.release_2().steps
    store.install(loader.Release { version: 2, image: "new code", fields: fields_2, steps })
    _ = loader.boot()
  }

  chip
}

fn old_fall_back() -> Records {
  loader.reject()
  expect loader.boot().version == 1
  var store = Store.open(1, fields_1), records = Records()
  for id in store.ids() { records[id] = store.get(id) else panic("{id} is listed") }
  records
}

test "an old boot loader and an old release get all of a batch or none" {
  set_time_limit(120s)
  two = batch_cuts.without_check_in()
  var more = copy two
  for id, bag in records_named(201, 400, "LEE/MIN", 20) { more[id] = bag }
  (earlier, batch, later) = each(
    (two, check_in(), batch_cuts.with_check_in()),
    (two, put_all(201, 400, second_bag("LEE", "MIN", 20)), more),
    (
      records_named(1, 1403, "A/B", 20),
      put_all(2001, 3403, second_bag("C", "D", 21)) + remove_all(1, 1403),
      records_named(2001, 3403, "C/D", 21),
    ),
  )

  var outcomes = Set<Bool>()
  for_every_cut(old_trial_with(earlier), batch, chip => {
    var found = with Flash = copy chip { old_fall_back() }
    expect found == earlier or found == later
    outcomes.add(found == later)
    with Flash = take chip {
      expect loader.boot().version == 2 and trial_records() == found
      var store = open_2()
      if store.size() < store.capacity() {
        store.put(105, second_bag("DIAZ", "ANA", 9))
        found[105] = first_bag("DIAZ/ANA", 9)
      }

      expect old_fall_back() == found
    }
  })

  expect outcomes.size == 2
}
END

cd "$work"
stet test --thorough
