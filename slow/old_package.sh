#!/bin/sh
# Runs the package beside earlier versions of it, from git's history. The gate doesn't run this,
# since a checkout may not have that history.
set -e
before_batches=b61daf4
before_bad_bits=d92247f
if [ $# = 0 ]; then
  sh "$0" $before_batches
  exec sh "$0" $before_bad_bits
fi

work=$(mktemp -d)
trap 'rm -r "$work"' EXIT
mkdir "$work/old" "$work/tests"
cp ./*.stet "$work"
cp -R proofs "$work"

# The two versions share the flash port, and the types that callers pass and get.
shared='flash|failures|layout|migration'
for file in $(git ls-tree -r --name-only "$1" | grep -E '^(proofs/)?[a-z_]+\.stet$'); do
  if echo "$file" | grep -qE "^($shared|package|proved|simulated)\.stet"; then continue; fi
  mkdir -p "$work/old/$(dirname "$file")"
  git show "$1:$file" | sed -E "s#^import \.\.?/($shared)\b#import /\1#" > "$work/old/$file"
done

# In all of these, `boot` and `reject` are the old ones.
for name in kiosk example products power_cuts interrupted batches batch_cuts batch_damage \
    scrub scrub_trial; do
  sed -E 's#rollback\.(boot|reject)\(#loader.\1(#g; s#^import rollback( |$)#import /old/rollback as loader\n&#' \
    "tests/$name.tests" > "$work/tests/$name.tests"
done

cat > "$work/tests/old_release.tests" <<'END'
import /old/rollback as loader
import /old/store { Store }
import rollback/flash { Flash }
import rollback/simulated { SimulatedFlash }
import ./batch_cuts { check_in, for_every_cut, records_named, trial_records }
import ./batches { Records, put_all, remove_all }
import ./example { fields_1, fields_2, open_2 }
import ./kiosk { first_bag, second_bag }

fn old_trial_with(records: Records) -> SimulatedFlash {
  var chip = SimulatedFlash.new(example.geometry)
  with Flash = edit chip {
    loader.provision(loader.Release { version: 1, image: "old code", fields: fields_1 }, 128 * 1024)
    var store = Store.open(1, fields_1)
    for id, bag in records { store.put(id, bag) }
    steps = example.release_2().steps
    store.install(loader.Release { version: 2, image: "new code", fields: fields_2, steps })
    _ = loader.boot()
  }

  chip
}

fn old_fall_back() -> Records {
  loader.reject()
  expect loader.boot().version == 1
  var store = Store.open(1, fields_1), records = Records()
  for id in store.ids() { records[id] = store.get(id) else panic("{id} is listed") }
  records
}

test "an old boot loader and an old release get all of a batch or none" {
  set_time_limit(120s)
  two = batch_cuts.without_check_in()
  var more = copy two
  for id, bag in records_named(201, 400, "LEE/MIN", 20) { more[id] = bag }
  (earlier, batch, later) = each(
    (two, check_in(), batch_cuts.with_check_in()),
    (two, put_all(201, 400, second_bag("LEE", "MIN", 20)), more),
    (
      records_named(1, 1403, "A/B", 20),
      put_all(2001, 3403, second_bag("C", "D", 21)) + remove_all(1, 1403),
      records_named(2001, 3403, "C/D", 21),
    ),
  )

  var outcomes = Set<Bool>()
  for_every_cut(old_trial_with(earlier), batch, chip => {
    var found = with Flash = copy chip { old_fall_back() }
    expect found == earlier or found == later
    outcomes.add(found == later)
    with Flash = take chip {
      expect loader.boot().version == 2 and trial_records() == found
      var store = open_2()
      if store.size() < store.capacity() {
        store.put(105, second_bag("DIAZ", "ANA", 9))
        found[105] = first_bag("DIAZ/ANA", 9)
      }

      expect old_fall_back() == found
    }
  })

  expect outcomes.size == 2
}
END

cat > "$work/tests/taking_turns.tests" <<'END'
import random
import /old/rollback as loader
import /old/store as old_store
import rollback
import rollback/flash { Flash, Geometry }
import rollback/layout { Value }
import rollback/simulated { SimulatedFlash }
import rollback/store { Store }
import ./batches { Records, put_all, records_in }
import ./kiosk { first_bag, first_fields, tears }

fn old_records(version: u32) -> Records {
  var store = old_store.Store.open(version, first_fields), records = Records()
  for id in store.ids() { records[id] = store.get(id) else panic("{id} is listed") }
  records
}

fn old_write(version: u32, kind: Int, id: u64, bag: [Value]) {
  var store = old_store.Store.open(version, first_fields)
  match kind {
    0 if store.is_on_trial() => loader.reject()
    0 => store.install(loader.Release { version: 3 - version, image: "", fields: first_fields }, 99)
    1..=3 => store.remove(id)
    else => store.put(id, bag)
  }
}

fn new_write(version: u32, kind: Int, id: u64, bag: [Value]) {
  var store = Store.open(version, first_fields)
  match kind {
    0 if store.is_on_trial() => rollback.reject()
    0 => store.install(rollback.Release { version: 3 - version, image: "", fields: first_fields }, 99)
    1..=3 => store.remove(id)
    4..=6 => store.apply(put_all(0, id, bag))
    7 => store.scrub()
    else => store.put(id, bag)
  }
}

// Flips a bit in the first blank cell of one of the banks' sectors.
fn spoil(edit rng: random.Rng, edit chip: SimulatedFlash) {
  start = (rng.below(12) + [4, 18][rng.below(2)]) * 256
  cell = chip.bytes[start..start + 256].chunks(64).list().find_where(c => c.all(b => b == 0xff))
  if cell is some(at) { chip.flip_bit(start + 64 * at) }
}

test "the two versions take turns to write, through cuts and bad bits, and find the same records" (
  seed: u32,
) {
  set_time_limit(120s)
  var rng = random.new(seed), version: u32 = 1
  var chip = SimulatedFlash.new(Geometry { ..kiosk.geometry, sector_count: 30 })
  with Flash = edit chip { rollback.provision(kiosk.first_release(), kiosk.firmware_size) }
  has_bad_bits = rng.below(2) == 0
  for turn in 0..250 {
    if has_bad_bits and rng.below(10) == 0 { spoil(edit rng, edit chip) }
    if rng.below(5) == 0 { chip.cut_power(rng.below(6), tears[rng.below(tears.size)]) }
    (kind, id, bag) = (rng.below(20), u64(rng.below(10)), first_bag("NOOR", turn))
    with Flash = edit chip {
      if turn / 10 % 2 == 0 { old_write(version, kind, id, bag) } else { new_write(version, kind, id, bag) }
    } catch problem {
      expect problem is :power_lost or (has_bad_bits and problem is :records)
    }

    chip.restore_power()

    // The old version may take a bad bit for damage, and then there's nothing to compare.
    (started, expected) = with Flash = copy chip {
      found = loader.boot().version
      (found, old_records(found))
    } catch :records {
      expect has_bad_bits
      return
    }

    version = started
    with Flash = edit chip {
      expect rollback.boot().version == version
      expect records_in(Store.open(version, first_fields)) == expected
    }
  }
}
END

cd "$work"
stet test --thorough
