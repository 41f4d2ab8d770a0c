import rollback { Release }
import rollback/flash { Flash, Geometry }
import rollback/simulated { SimulatedFlash, Usage }
import rollback/store { Store }
import ./helpers/addresses { boot_sectors, commit_size }
import ./helpers/example { open_1, open_2, switch_to }
import ./helpers/kiosk { first_bag, open_first, open_second, second_bag, start_trial }
import ./helpers/products
import ./helpers/records { records_in, records_named, remove_all }

with Flash = kiosk.provisioned_chip()

test "a rejected trial's additions, changes and removals are carried back" {
  var store = start_trial(3)
  store.put(1, second_bag("LEE", "MIN", 30))
  store.remove(2)
  store.put(3, second_bag("NOOR", "", 255))
  rollback.reject()
  expect store.confirm() fails :stale
  expect open_first() fails :wrong_release
  expect open_second() fails :wrong_release

  start = rollback.boot()
  expect start.version == 1 and start.status == :fell_back_from(2)
  store = open_first()
  expect store.ids() == [0, 1, 3]
  expect store.get(0) == first_bag("KHAN/SARA", 0)
  expect store.get(1) == first_bag("LEE/MIN", 30)
  expect store.get(3) == first_bag("NOOR", 255)
}

test "a trial gets three starts, and can be confirmed on the last" {
  _ = start_trial(1)
  for _ in 0..2 { expect rollback.boot().status == :on_trial }
  var store = open_second()
  is_confirmed = each(false, true)
  if is_confirmed { store.confirm() }

  expected: rollback.Status = if is_confirmed { :confirmed } else { :fell_back_from(2) }
  for _ in 0..2 { expect rollback.boot().status == expected }
  expect rollback.reject() fails :no_trial
}

test "a trial gets exactly as many starts as it was installed with" {
  starts = each(u32(1), 2, 4, 300)
  var store = open_first()
  store.install(kiosk.second_release(), starts)
  for _ in 0..starts { expect rollback.boot().status == :on_trial }
  expect rollback.boot().status == :fell_back_from(2)
}

test "a trial whose image is damaged falls back with its changes" {
  var store = start_trial(0)
  store.put(1, second_bag("LEE", "MIN", 30))
  Flash.flip_bit(rollback.boot().image_address)
  expect rollback.boot().status == :fell_back_from(2)
  expect open_first().ids() == [1]
}

test "a trial goes on if the old image is damaged" {
  old_image = rollback.boot().image_address
  _ = start_trial(1)
  Flash.flip_bit(old_image)
  expect rollback.reject() fails :firmware
  for _ in 0..5 { expect rollback.boot().status == :on_trial }
}

test "changes are carried back to a log whose last write was torn" {
  var store = open_first()
  for _ in 0..each(1..=3) { store.put(0, first_bag("NOOR", 1)) }
  Flash.cut_power(0, :first_half)
  expect store.put(1, first_bag("OMAR", 2)) fails :power_lost
  Flash.restore_power()

  store = start_trial(0)
  store.put(2, second_bag("LEE", "MIN", 30))
  rollback.reject()
  expect rollback.boot().version == 1 and open_first().ids() == [0, 2]
}

// The trial writes to the same three records in turn. The chip has room for 200.
fn cost_of_fallback(bags: Int, writes: Int) -> Usage {
  var chip = SimulatedFlash.new(Geometry { ..kiosk.geometry, sector_count: 406 })
  with Flash = edit chip {
    rollback.provision(kiosk.first_release(), kiosk.firmware_size)
    var store = start_trial(bags)
    for turn in 0..writes { store.put(u64(turn % 3), second_bag("LEE", "MIN", 1)) }
    rollback.reject()
  }

  chip.usage = Usage {}
  with Flash = edit chip { expect rollback.boot().version == 1 }
  chip.usage
}

test "a fallback reads, writes and erases as much for 200 records as for 4" {
  expect cost_of_fallback(200, 3) == cost_of_fallback(4, 3)
}

test "a trial that has been compacted still only carries its changes back" {
  long = cost_of_fallback(200, 1012)
  short = cost_of_fallback(200, 3)
  expect long.bytes_programmed == short.bytes_programmed
  expect long.sectors_erased == short.sectors_erased

  // Five compactions have left three cells of the journal, and twelve writes have followed. That
  // log ends with its sector, so one less blank cell is read to find the end.
  expect long.bytes_read == cost_of_fallback(200, 15).bytes_read - kiosk.second_log.cell_size
}

test "an old log that was nearly full at the switch still only gets the changes" {
  var store = open_first()
  for kg in 0..4 { store.put(0, first_bag("NOOR", kg)) }
  store = start_trial(8)
  changes = each(5, 8)  // Eight fill the old bank exactly.
  for id in 0..changes { store.put(u64(id), second_bag("LEE", "MIN", 1)) }
  rollback.reject()

  before = Flash.usage.bytes_programmed
  _ = rollback.boot()

  // That's a cell for each change, and the two copies of the boot record.
  expect Flash.usage.bytes_programmed - before == changes * kiosk.first_log.cell_size + commit_size
}

test "an install leaves room for more changes than a trial with larger records holds" {
  product = products.growing
  var chip = product.provisioned_chip()
  with Flash = edit chip {
    var store = product.open(1)
    for turn in 0..each(8..=32) { store.put(u64(turn % 8), product.bag(1, 1)) }
    product.install(edit store, 2)

    store = product.open(2)
    expect store.capacity() == 8
    for id in 0..4 { store.remove(u64(id)) }
    for id in reverse 7..12 { store.put(u64(id), product.bag(2, 2)) }
    rollback.reject()
  }

  chip.usage = Usage {}
  with Flash = edit chip { expect rollback.boot().version == 1 }

  // That's nine cells, and the two copies of the boot record.
  expect chip.usage.bytes_programmed == 9 * product.cell_size(1) + commit_size
}

test "an install doesn't compact an old log that has room for a full store" {
  product = products.shrinking
  var chip = product.provisioned_chip()
  var store = with Flash = edit chip { product.open(1) }
  with Flash = edit chip {
    for id in 0..8 { store.put(u64(id), product.bag(1, 1)) }
  }

  // That's from the start of its firmware to the end of its second bank.
  start = boot_sectors * product.sector_size
  end = product.log(1).sector_address(2 * product.bank_sectors)
  old_slot = copy chip.bytes[start..end]
  with Flash = edit chip { product.install(edit store, 2) }
  expect chip.bytes[start..end] == old_slot
}

test "once a trial's removals outnumber its unchanged records, a fallback writes just the records"
    with Flash = example.started_chip() {
  var store = open_1()
  for id in u64(1)..=100 { store.put(id, first_bag("NAIR/ARJUN", 18)) }
  store = switch_to(store, example.release_2())
  for _ in 0..2767 { store.put(100, second_bag("LEE", "MIN", 20)) }  // That fills the log.
  store.apply(remove_all(1, 60))
  rollback.reject()

  before = Flash.usage.bytes_programmed
  _ = rollback.boot()
  expect Flash.usage.bytes_programmed - before == 40 * example.log_1.cell_size + commit_size
  var expected = records_named(61, 99, "NAIR/ARJUN", 18)
  expected[100] = first_bag("LEE/MIN", 20)
  expect records_in(open_1()) == expected
}

test "a trial may have an earlier release's version, and falls back as any other does"
    with Flash = example.started_chip() {
  var store = open_1()
  store.put(101, first_bag("NAIR/ARJUN", 18))
  store = switch_to(store, example.release_2())
  store.confirm()
  store.install(Release { version: 1, image: "third code", fields: example.fields_2 })

  trial = rollback.boot()
  expect trial.version == 1 and trial.status == :on_trial
  expect open_1() fails :wrong_release
  store = Store.open(1, example.fields_2)
  store.put(102, second_bag("SANTOS", "LIZA", 30))
  rollback.reject()

  restored = rollback.boot()
  expect restored.version == 2 and restored.status == :fell_back_from(1)
  expect records_in(open_2()) == Map.of_pairs([
    (101, second_bag("NAIR", "ARJUN", 18)),
    (102, second_bag("SANTOS", "LIZA", 30)),
  ])
}
