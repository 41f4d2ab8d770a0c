// A bit of the old release's log that reads wrong during a trial.
import rollback
import rollback/flash { Flash }
import ./batches { fall_back }
import ./example { open_1, open_2 }
import ./kiosk { first_bag, second_bag }

test "a bit of the old log that reads wrong for a while doesn't undo a trial's removal"
    with Flash = example.started_chip() {
  var store = open_1()
  store.put(101, first_bag("NAIR/ARJUN", 18))
  store.put(102, first_bag("SANTOS/LIZA", 30))
  store.install(example.release_2())
  _ = rollback.boot()
  store = open_2()
  store.remove(101)

  Flash.flip_bit(34 * 4096 + 15)
  for _ in 0..3000 { store.put(104, second_bag("KIM", "SOO", 5)) }  // That compacts the log.
  Flash.flip_bit(34 * 4096 + 15)

  if each(false, true) {
    store.scrub()
    expect not Flash.bytes.contains("NAIR")
  }

  expect fall_back()
    == Map.of_pairs([(102, first_bag("SANTOS/LIZA", 30)), (104, first_bag("KIM/SOO", 5))])
}
