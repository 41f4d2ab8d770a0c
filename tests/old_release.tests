// A batch that's cut, beside a boot loader and a release from another version of the package.
// slow/old_package.sh points the two `old_` imports at that version. Without it, they're this one.
import rollback as old_rollback
import rollback/flash { Flash }
import rollback/simulated { SimulatedFlash }
import rollback/store as old_store
import ./helpers/check_in { check_in, with_check_in, without_check_in }
import ./helpers/example { fields_1, fields_2, for_every_cut_in_batch, open_2, trial_records }
import ./helpers/kiosk { first_bag, second_bag }
import ./helpers/records { Records, put_all, records_named, remove_all }

fn old_trial_with(records: Records) -> SimulatedFlash {
  var chip = SimulatedFlash.new(example.geometry)
  with Flash = edit chip {
    old_rollback.provision(
      old_rollback.Release { version: 1, image: "old code", fields: fields_1 },
      example.firmware_size,
    )
    var store = old_store.Store.open(1, fields_1)
    for id, bag in records { store.put(id, bag) }
    steps = example.release_2().steps
    store.install(old_rollback.Release { version: 2, image: "new code", fields: fields_2, steps })
    _ = old_rollback.boot()
  }

  chip
}

fn old_fall_back() -> Records {
  old_rollback.reject()
  expect old_rollback.boot().version == 1
  var store = old_store.Store.open(1, fields_1), records = Records()
  for id in store.ids() { records[id] = store.get(id) else panic("{id} is listed") }
  records
}

test "an old boot loader and an old release get all of a batch or none" {
  set_time_limit(120s)
  two = without_check_in()
  var more = copy two
  for id, bag in records_named(201, 400, "LEE/MIN", 20) { more[id] = bag }
  (earlier, batch, later) = each(
    (two, check_in(), with_check_in()),
    (two, put_all(201, 400, second_bag("LEE", "MIN", 20)), more),
    (
      records_named(1, 1403, "A/B", 20),
      put_all(2001, 3403, second_bag("C", "D", 21)) + remove_all(1, 1403),
      records_named(2001, 3403, "C/D", 21),
    ),
  )

  var outcomes = Set<Bool>()
  for_every_cut_in_batch(old_trial_with(earlier), batch, chip => {
    var found = with Flash = copy chip { old_fall_back() }
    expect found == earlier or found == later
    outcomes.add(found == later)
    with Flash = take chip {
      expect old_rollback.boot().version == 2 and trial_records() == found
      var store = open_2()
      if store.size() < store.capacity() {
        store.put(105, second_bag("DIAZ", "ANA", 9))
        found[105] = first_bag("DIAZ/ANA", 9)
      }

      expect old_fall_back() == found
    }
  })

  expect outcomes.size == 2
}
