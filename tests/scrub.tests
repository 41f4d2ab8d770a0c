// What a scrub takes off the chip, and what it keeps.
import rollback
import rollback/flash { Flash }
import rollback/simulated { SimulatedFlash, Usage }
import rollback/store { Store }
import ./helpers/cuts { for_every_cut }
import ./helpers/example { fall_back, fields_1, open_1, open_2, scrub_release_2 }
import ./helpers/kiosk { first_bag, second_bag }
import ./helpers/products
import ./helpers/records { put_all, records_in, records_named }
import ./helpers/tampering { address_of }
import ./helpers/traces { has_none_of, is_read_only }

with Flash = example.started_chip()

// NAIR has been removed, and SANTOS has been replaced.
fn store_after_departures() -> Store {
  var store = open_1()
  store.put(101, first_bag("NAIR/ARJUN", 18))
  store.put(102, first_bag("SANTOS/LIZA", 30))
  store.put(103, first_bag("LEE/MIN", 20))
  store.remove(101)
  store.put(102, first_bag("DIAZ/ANA", 9))
  store
}

test "a scrub takes away what was removed or replaced, and the store goes on" {
  var store = store_after_departures()
  expect Flash.bytes.contains("NAIR") and Flash.bytes.contains("SANTOS")
  store.scrub()
  expect has_none_of(Flash.bytes, ["NAIR", "SANTOS"])

  store.put(104, first_bag("KIM/SOO", 5))
  _ = rollback.boot()
  expect records_in(open_1()) == Map.of_pairs([
    (102, first_bag("DIAZ/ANA", 9)),
    (103, first_bag("LEE/MIN", 20)),
    (104, first_bag("KIM/SOO", 5)),
  ])
}

test "a scrub only reads until something changes, even after a restart" {
  var store = store_after_departures()
  store.scrub()
  Flash.usage = Usage {}
  store.scrub()
  expect is_read_only(Flash.usage)

  _ = rollback.boot()
  store = open_1()
  store.scrub()
  expect is_read_only(Flash.usage)

  store.remove(103)
  store.scrub()
  expect has_none_of(Flash.bytes, ["LEE/MIN"])
}

test "a scrub takes away what compactions have left" {
  var store = open_1()
  for _ in 0..10_000 { store.put(1, first_bag("OKAFOR/EMEKA", 25)) }
  store.put(2, first_bag("LEE/MIN", 20))
  store.remove(1)
  store.scrub()
  expect has_none_of(Flash.bytes, ["OKAFOR"])
  expect records_in(store) == records_named(2, 2, "LEE/MIN", 20)
}

// This needs the example's chip on trial.
fn confirm_and_remove_nair() -> Store {
  var store = open_2()
  store.confirm()
  store.remove(101)
  store
}

fn has_only_santos(take store: Store) -> Bool {
  records_in(store) == Map.of_pairs([(102, second_bag("SANTOS", "LIZA", 30))])
}

test "a scrub takes away what an earlier release has left" with Flash = example.chip_on_trial() {
  var store = confirm_and_remove_nair()
  second_slot = address_of(Flash.bytes, "new code")
  expect Flash.bytes[..second_slot].contains("NAIR") and Flash.bytes[second_slot..].contains("NAIR")
  store.scrub()
  expect has_none_of(Flash.bytes, ["NAIR", "ARJUN"]) and has_only_santos(store)
}

test "a scrub takes away what a failed trial has left" with Flash = example.chip_on_trial() {
  _ = fall_back()
  var store = open_1()
  store.remove(102)
  store.scrub()
  expect has_none_of(Flash.bytes, ["SANTOS", "LIZA"])
  expect records_in(store) == records_named(101, 101, "NAIR/ARJUN", 18)
  expect rollback.boot().status == :fell_back_from(2)
}

fn save_okafors(edit chip: SimulatedFlash) {
  with Flash = edit chip {
    var store = open_1()
    store.apply(put_all(201, 400, first_bag("OKAFOR/EMEKA", 25)))
  }
}

test "a scrub takes away a batch that never took effect" {
  var chip = example.started_chip(), outcomes = Set<Int>()
  with Flash = edit chip {
    var store = open_1()
    store.put(103, first_bag("LEE/MIN", 20))
  }

  var all = records_named(201, 400, "OKAFOR/EMEKA", 25)
  all[103] = first_bag("LEE/MIN", 20)
  for_every_cut(chip, save_okafors, cut => {
    with Flash = take cut {
      _ = rollback.boot()
      var store = open_1()
      size = store.size()
      outcomes.add(size)
      store.scrub()
      expect records_in(open_1())
        == if size == 1 { records_named(103, 103, "LEE/MIN", 20) } else { all }
      expect Flash.bytes.contains("OKAFOR") == (size > 1)
    }
  })

  expect outcomes == Set.of([1, 201])
}

test "wherever a scrub is cut, the records are the same, and another finishes the job" {
  var chip = example.chip_on_trial()
  with Flash = edit chip { _ = confirm_and_remove_nair() }
  for_every_cut(chip, scrub_release_2, cut => {
    with Flash = take cut {
      expect rollback.boot().version == 2 and has_only_santos(open_2())
      var store = open_2()
      store.scrub()
      expect has_none_of(Flash.bytes, ["NAIR", "ARJUN"]) and has_only_santos(store)
    }
  })
}

test "a scrub takes away a cell that was skipped, unless its store is stale" {
  _ = store_after_departures()
  Flash.flip_bit(address_of(Flash.bytes, "NAIR"))
  expect open_1() fails :records
  var first = Store.open(1, fields_1, :skip), second = Store.open(1, fields_1, :skip)
  second.put(104, first_bag("KIM/SOO", 5))

  before = copy Flash.bytes
  expect first.scrub() fails :stale
  expect Flash.bytes == before
  second.scrub()
  expect has_none_of(Flash.bytes, ["ARJUN"]) and open_1().ids() == [102, 103, 104]
}

test "a scrub reports a record that was damaged while the store was open, and writes nothing" {
  var store = store_after_departures()
  Flash.flip_bit(address_of(Flash.bytes, "LEE/MIN"))
  Flash.usage = Usage {}
  expect store.scrub() fails :records
  expect is_read_only(Flash.usage)
}

test "a scrub finds a name wherever it is in a bank" with Flash = products.tiny.provisioned_chip() {
  product = products.tiny
  var store = product.open(1)
  for id in 0..each(14, 15) { store.put(u64(id), product.bag(1, 7)) }
  product.install(edit store, 2)
  store = product.open(2)
  store.confirm()
  store.scrub()

  // This is the last byte of any of a slot's four bank sectors. No cell reaches that far.
  address = product.log(each(1, 2)).sector_address(each(1..=4)) - 1
  Flash.program(address, "N")
  store.scrub()
  expect Flash.bytes[address] == 0xff and product.open(2).ids() == store.ids()
}
