// A bit of the old release's log that reads wrong during a trial.
import rollback
import rollback/flash { Flash }
import ./helpers/addresses { commit_size }
import ./helpers/example { fall_back, open_1, open_2 }
import ./helpers/kiosk { first_bag, second_bag }
import ./helpers/model { Action, Model, play, puts, rejection, removals, update }
import ./helpers/products { Product }
import ./helpers/records { put_all }
import ./helpers/tampering { address_of, flip_bits }

test "a bit of the old log that reads wrong for a while doesn't undo a trial's removal"
    with Flash = example.started_chip() {
  var store = open_1()
  store.put(101, first_bag("NAIR/ARJUN", 18))
  store.put(102, first_bag("SANTOS/LIZA", 30))
  store.install(example.release_2())
  _ = rollback.boot()
  store = open_2()
  store.remove(101)

  weak_bit = address_of(Flash.bytes, "NAIR/ARJUN")
  Flash.flip_bit(weak_bit)
  for _ in 0..3000 { store.put(104, second_bag("KIM", "SOO", 5)) }  // That compacts the log.
  Flash.flip_bit(weak_bit)

  if each(false, true) {
    store.scrub()
    expect not Flash.bytes.contains("NAIR")
  }

  expect fall_back()
    == Map.of_pairs([(102, first_bag("SANTOS/LIZA", 30)), (104, first_bag("KIM/SOO", 5))])
}

// A sector holds nine records of the first release, and a bank has six sectors.
const product = Product { update: :split_name, write_size: 1, bank_sectors: 6 }

// In each of these, the old release ends with ids 0 to 5, apart from any that it removes.
fn old_story() -> List<Action> {
  each(
    puts(0, 6),
    puts(1, 5) + puts(0, 1) + puts(5, 1),
    puts(0, 6) + removals(0, 1),
    puts(0, 2) + removals(0, 1) + puts(2, 4),
    puts(1, 4) + [:apply(puts(5, 1) + puts(0, 1))],
  )
}

type Timing = heals | stays_bad | goes_bad_later

test "no bad bit in the old log makes a fallback bring back a record that the trial removed" {
  set_time_limit(120s)
  var chip = product.provisioned_chip()
  removing = puts(0, 1) + each(removals(0, 1), [:apply(removals(0, 1) + removals(5, 1))])
  trial = with Flash = edit chip { play(Model { product }, old_story() + update + removing) }
  timing = each(Timing.all)
  for address in product.log(1).sector_address(0)..product.log(1).sector_address(2) {
    if chip.bytes[address] == 0xff { continue }
    bit = u8(1) << (address % 7)
    var worn = copy chip
    if timing is not :goes_bad_later { flip_bits(edit worn, address, bit) }
    with Flash = edit worn {
      var store = product.open(2)
      for _ in 0..40 { store.put(1, product.bag(2, 9)) }  // That compacts the log.
    }

    if timing is not :stays_bad { flip_bits(edit worn, address, bit) }
    with Flash = take worn {
      restored = play(trial.after(:put(1, 9)), rejection)
      expect product.open(1, :skip).ids().all(id => restored.bags.has(id))
      expect timing is not :heals or restored.is_stored()
    }
  }
}

test "a compaction still drops other removals, even if the old log has a tear and a batch" {
  var chip = example.started_chip()
  var store = with Flash = edit chip { open_1() }
  with Flash = edit chip { store.apply(put_all(5001, 5003, first_bag("LEE/MIN", 20))) }

  chip.cut_power(0)
  with Flash = edit chip {
    expect store.put(6000, first_bag("LEE/MIN", 20)) fails :power_lost
  }

  chip.restore_power()

  with Flash = take chip {
    store = open_1()
    store.install(example.release_2())
    store = open_2()
    for id in 0..1000 { store.put(u64(id), second_bag("KIM", "SOO", 5)) }
    for id in 0..1000 { store.remove(u64(id)) }
    for _ in 0..1000 { store.put(5001, second_bag("KIM", "SOO", 5)) }  // That compacts the log.
    rollback.reject()

    // That's one cell, and the two copies of the boot record.
    before = Flash.usage.bytes_programmed
    _ = rollback.boot()
    expect Flash.usage.bytes_programmed - before == example.log_1.cell_size + commit_size
  }
}
