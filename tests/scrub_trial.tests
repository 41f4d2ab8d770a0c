// A scrub during a trial has to reach the old release's log, and leave a way back.
import rollback
import rollback/flash { Flash }
import rollback/simulated { Usage }
import rollback/store { Store }
import ./helpers/addresses { boot_sectors, commit_size }
import ./helpers/check_in { check_in, with_check_in, without_check_in }
import ./helpers/cuts { for_every_cut }
import ./helpers/example {
  apply_in_trial, fall_back, fields_2, open_1, open_2, scrub_release_2, switch_to, trial_records,
}
import ./helpers/kiosk { first_bag, second_bag }
import ./helpers/products
import ./helpers/records { put_all, records_in, records_named, remove_all }
import ./helpers/tampering { address_of, manifest_addresses }
import ./helpers/traces { has_none_of, is_read_only }

with Flash = example.chip_on_trial()

test "a trial's scrub reaches both slots, and a fallback keeps the changes before and after it" {
  var store = open_2()
  store.put(101, second_bag("DIAZ", "ANA", 9))
  store.put(103, second_bag("LEE", "MIN", 20))
  store.remove(102)
  store.scrub()
  expect has_none_of(Flash.bytes, ["NAIR", "ARJUN", "SANTOS", "LIZA"])
  expect store.put(104, second_bag("KIM", "SOO", 33)) fails :cannot_carry_back("kg")

  store.remove(103)
  for _ in 0..each(1, 3000) { store.put(104, second_bag("KIM", "SOO", 5)) }  // 3,000 compact it.
  expect fall_back()
    == Map.of_pairs([(101, first_bag("DIAZ/ANA", 9)), (104, first_bag("KIM/SOO", 5))])
}

test "a trial's scrub uses up no start, and only reads until something changes" {
  var store = open_2()
  store.apply(check_in())
  store.scrub()
  for _ in 0..2 {
    expect rollback.boot().status == :on_trial
    Flash.usage = Usage {}
    store = open_2()
    store.scrub()
    expect is_read_only(Flash.usage)
  }

  expect rollback.boot().status == :fell_back_from(2) and records_in(open_1()) == with_check_in()
}

test "wherever a trial's scrub is cut, either release has the same records" {
  var chip = example.chip_on_trial()
  apply_in_trial(edit chip, check_in())
  is_rejected = each(false, true)
  for_every_cut(chip, scrub_release_2, cut => {
    with Flash = take cut {
      expect rollback.boot().status == :on_trial and trial_records() == with_check_in()
      if is_rejected { expect fall_back() == with_check_in() }
      var store = if is_rejected { open_1() } else { open_2() }
      store.scrub()
      expect has_none_of(Flash.bytes, ["NAIR", "ARJUN"])
      expect with_check_in() == if is_rejected { records_in(open_1()) } else { fall_back() }
    }
  })
}

test "a trial that loses its manifest leaves the records of the last scrub to rewrite the old log" {
  var store = open_2()
  store.apply(check_in())
  store.scrub()

  // The old log has nothing that this replaces.
  for kg in [8, 9] { store.put(105, second_bag("DIAZ", "ANA", kg)) }
  store.scrub()

  for address in manifest_addresses(Flash.bytes, "new code") { Flash.flip_bit(address) }
  expect rollback.boot() fails :firmware
  expect rollback.boot(:skip).status == :trial_changes_lost
  expect records_in(open_1()) == with_check_in()
}

test "a trial whose old manifest is lost refuses a scrub until it's confirmed" {
  var store = open_2()
  store.remove(101)
  for address in manifest_addresses(Flash.bytes, "old code") { Flash.flip_bit(address) }
  store = open_2()
  before = copy Flash.bytes
  expect store.scrub() fails :firmware
  expect Flash.bytes == before

  store.confirm()
  store.scrub()
  expect has_none_of(Flash.bytes, ["NAIR", "ARJUN"]) and open_2().ids() == [102]
}

test "a store refuses a scrub after a reject or an install" {
  var store = open_2()
  store.remove(101)
  if each(false, true) {
    rollback.reject()
  } else {
    store.confirm()
    store.install(rollback.Release { version: 3, image: "newer code", fields: fields_2 })
  }

  before = copy Flash.bytes
  expect store.scrub() fails :stale
  expect Flash.bytes == before
}

test "a trial's scrub takes a damaged cell out of the old log" {
  Flash.flip_bit(address_of(Flash.bytes, "NAIR/ARJUN"))
  var store = open_2()
  store.scrub()
  expect has_none_of(Flash.bytes, ["OAIR"]) and fall_back() == without_check_in()
}

test "a scrub is refused while a fallback could bring back a record that the trial skipped" {
  Flash.flip_bit(address_of(Flash.bytes, "NAIR\0"))
  var store = Store.open(2, fields_2, :skip)
  for _ in 0..each(0, 3000) { store.put(102, second_bag("SANTOS", "LIZA", 30)) }
  before = copy Flash.bytes
  expect store.scrub() fails :trial_in_progress
  expect Flash.bytes == before and fall_back() == without_check_in()
}

test "a record that a trial skipped is scrubbed once it's replaced, or the trial is confirmed" {
  Flash.flip_bit(address_of(Flash.bytes, "NAIR\0"))
  var store = Store.open(2, fields_2, :skip)
  if each(false, true) { store.confirm() } else { store.put(101, second_bag("DIAZ", "ANA", 9)) }
  store.scrub()
  expect has_none_of(Flash.bytes, ["ARJUN"]) and open_2().ids() == store.ids()
}

test "a trial's scrub takes away a skipped cell that no fallback needs" {
  var store = open_2()
  store.remove(101)
  Flash.flip_bit(address_of(Flash.bytes, "NAIR\0"))
  store = Store.open(2, fields_2, :skip)
  store.scrub()
  expect has_none_of(Flash.bytes, ["ARJUN"]) and open_2().ids() == [102]
  expect fall_back() == records_named(102, 102, "SANTOS/LIZA", 30)
}

test "a trial's scrub takes away what a fallback wrote before it was called off" {
  var store = open_2()
  store.apply(put_all(201, 500, second_bag("OKAFOR", "EMEKA", 25)))
  rollback.reject()
  Flash.cut_power(6)
  expect rollback.boot() fails :power_lost
  Flash.restore_power()

  weak_bit = address_of(Flash.bytes, "old code")
  Flash.flip_bit(weak_bit)
  expect rollback.boot().status == :on_trial and Flash.bytes.contains("OKAFOR/EMEKA")
  store = open_2()
  store.apply(remove_all(201, 500))
  store.scrub()
  expect has_none_of(Flash.bytes, ["OKAFOR"])

  Flash.flip_bit(weak_bit)
  expect fall_back() == without_check_in()
}

test "what a fallback costs after a scrub doesn't depend on the number of records" {
  costs = [u64(100), 1403].map(count => with Flash = example.trial_with(count) {
    var store = open_2()
    store.remove(1)
    store.scrub()
    store.put(2, second_bag("C", "D", 21))
    rollback.reject()
    Flash.usage = Usage {}
    _ = rollback.boot()
    Flash.usage
  })

  expect costs[0] == costs[1]
}

test "an overfilled trial is scrubbed, unless its old log would leave a fallback no sector" {
  // The old bank has four sectors of four records, and the trial's has four of eight.
  product = products.shrinking
  size = each(12, 13)
  with Flash = product.provisioned_chip() {
    var store = product.open(1)
    store.put(0, product.bag(1, 1))
    product.install(edit store, 2)
    store = product.open(2)
    for id in 0..size {
      store.put(u64(id), product.bag(2, 2))
      store.remove(u64(id))
      Flash.flip_bit(product.log(2).cell_address(2 * id + 2))  // This is the removal.
    }

    store = product.open(2, :skip)
    if size == 13 {
      before = copy Flash.bytes
      expect store.scrub() fails :full
      expect Flash.bytes == before
      store.remove(12)
    }

    store.scrub()
    rollback.reject()
    expect rollback.boot().version == 1 and product.open(1).size() == 12
    expect has_none_of(Flash.bytes, ["KHAN/1"])
  }
}

test "a trial's scrub finds what a wiped sector hides in the old log"
    with Flash = example.trial_with(200) {
  var store = open_2()
  store.apply(put_all(1, 200, second_bag("C", "D", 21)))
  Flash.erase(address_of(Flash.bytes, "A/B") / example.geometry.sector_size)
  store.scrub()
  expect has_none_of(Flash.bytes, ["A/B"]) and fall_back() == records_named(1, 200, "C/D", 21)
}

test "a fallback doesn't carry back again what a scrub has" {
  var store = open_2()
  store.apply(check_in())
  store.put(101, second_bag("DIAZ", "ANA", 9))
  store.scrub()
  slots_start = boot_sectors * example.geometry.sector_size
  slots = copy Flash.bytes[slots_start..]
  expect fall_back().size == 4 and Flash.bytes[slots_start..] == slots
}

test "a bad bit in the old log's removal stops a scrub, until the trial puts and removes that id"
    with Flash = example.started_chip() {
  var store = open_1()
  store.put(101, first_bag("NAIR/ARJUN", 18))
  store.remove(101)
  store.put(102, first_bag("SANTOS/LIZA", 30))
  store = switch_to(store, example.release_2())
  Flash.flip_bit(example.log_1.cell_address(1))  // This is the removal.
  expect store.scrub() fails :trial_in_progress

  store.put(101, second_bag("LEE", "MIN", 20))
  store.remove(101)
  store.scrub()
  expect has_none_of(Flash.bytes, ["NAIR", "LEE"])
  expect fall_back() == records_named(102, 102, "SANTOS/LIZA", 30)
}

test "a removal that a scrub has carried back is forgotten, whether or not the store is reopened" {
  var store = open_2()
  store.put(100, second_bag("LEE", "MIN", 20))
  store.remove(101)
  store.scrub()
  if each(false, true) { store = open_2() }

  // The old log's 100 is now broken and one bit from 101, so a compaction would keep that removal.
  Flash.flip_bit(address_of(Flash.bytes, "LEE/MIN"))
  for _ in 0..3000 { store.put(102, second_bag("DIAZ", "ANA", 9)) }  // That compacts the log.
  rollback.reject()

  before = Flash.usage.bytes_programmed
  _ = rollback.boot()
  expect Flash.usage.bytes_programmed - before == example.log_1.cell_size + commit_size
}
