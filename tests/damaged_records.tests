// Records that go bad long after they were written.
import rollback { Release }
import rollback/flash { Flash }
import rollback/migration { Step }
import rollback/simulated { SimulatedFlash }
import rollback/store { Store }
import ./helpers/addresses { LogPlace, header_size }
import ./helpers/example { open_1, switch_to }
import ./helpers/kiosk {
  first_bag, first_fields, first_log, open_first, second_bag, second_log, start_trial,
  trial_maybe_torn,
}
import ./helpers/records { records_in, records_named }
import ./helpers/small_chip { full_store_of_six }
import ./helpers/tampering { address_of, wipe }

with Flash = kiosk.provisioned_chip()

test "a damaged record isn't taken for a torn write, and is only skipped on request" {
  var store = open_first()
  store.put(1, first_bag("NOOR", 1))
  store.put(2, first_bag("OMAR", 2))
  Flash.flip_bit(address_of(Flash.bytes, "NOOR"))
  expect store.get(1) fails :records
  expect store.install(kiosk.second_release()) fails :records
  expect open_first() fails :records
  expect Store.open(1, first_fields, :skip).ids() == [2]
}

test "a fallback only leaves out a damaged change on request" {
  var store = start_trial(1)
  store.put(1, second_bag("NOOR", "", 1))
  store.put(2, second_bag("OMAR", "", 2))
  Flash.flip_bit(address_of(Flash.bytes, "NOOR"))
  rollback.reject()
  expect rollback.boot() fails :records
  expect rollback.boot(:skip).version == 1
  expect open_first().ids() == [0, 2]
}

test "a fallback recovers a record whose migrated copy is damaged" {
  var store = open_first()
  store.put(1, first_bag("A/B", 1))
  store.put(2, first_bag("OMAR", 2))
  store.install(kiosk.second_release())
  Flash.flip_bit(address_of(Flash.bytes, "\u{1}\0A\0\0"))
  expect kiosk.open_second() fails :records

  rollback.reject()
  expect rollback.boot().version == 1
  store = open_first()
  expect store.get(1) == first_bag("A/B", 1)
}

test "a store that a lost removal has overfilled isn't updated until there's room" {
  var store = open_first()
  for id in 0..7 { store.put(u64(id), first_bag("OMAR", 1)) }
  store.put(7, first_bag("NOOR", 1))
  store.remove(0)
  store.put(8, first_bag("OMAR", 1))

  // The removal is in the next cell.
  Flash.flip_bit(address_of(Flash.bytes, "NOOR") + first_log.cell_size)

  store = Store.open(1, first_fields, :skip)
  expect store.install(kiosk.second_release()) fails :full
  store.remove(0)
  expect store.install(kiosk.second_release()) succeeds
}

test "an overfilled store isn't updated even to a release that has room for it"
    with Flash = SimulatedFlash.new(small_chip.geometry) {
  var store = full_store_of_six()
  store.remove(1)
  store.put(7, first_bag("A/B", 20))
  Flash.flip_bit(small_chip.log_1.cell_address(6))  // This is the removal.

  store = Store.open(1, example.fields_1, :skip)
  expect store.size() == 7
  steps: List<Step> = [:drop("name", :text("A/B"))]
  smaller = Release { version: 2, image: "new code", fields: example.fields_1[1..], steps }
  expect store.install(smaller) fails :full
  store.remove(1)
  expect store.install(smaller) succeeds
}

test "damage to the old release's records doesn't stop a trial" {
  var store = start_trial(2)
  Flash.flip_bit(address_of(Flash.bytes, "KHAN/SARA"))
  for weight in 0..40 { store.put(2, second_bag("NOOR", "", weight)) }
  expect kiosk.open_second().ids() == [0, 1, 2]
}

test "a fallback that has to write every record only leaves out a damaged one on request" {
  var store = start_trial(5)
  for id in 2..5 { store.remove(u64(id)) }
  for id in 10..16 { store.put(u64(id), second_bag("NOOR", "", 1)) }
  Flash.flip_bit(address_of(Flash.bytes, "KHAN\0"))  // This is the migrated copy of record 0.
  rollback.reject()
  if each(false, true) { expect rollback.boot() fails :records }
  expect rollback.boot(:skip).version == 1
  expect open_first().ids() == [1, 10, 11, 12, 13, 14, 15]
}

test "damage to every record isn't taken for a row of torn writes" {
  var store = open_first()
  for id in 0..8 { store.put(u64(id), first_bag("NOOR", 1)) }
  for _ in 0..8 { Flash.flip_bit(address_of(Flash.bytes, "NOOR")) }
  expect open_first() fails :records
}

test "a fallback doesn't quietly leave out a journal's last few changes" {
  var store = start_trial(1)
  for id in 1..4 { store.put(u64(id), second_bag("NOOR", "", 1)) }
  for _ in 1..4 { Flash.flip_bit(address_of(Flash.bytes, "NOOR")) }
  rollback.reject()
  expect rollback.boot() fails :records
}

test "damage to the last migrated record isn't taken for a torn write" {
  _ = start_trial(1)
  Flash.flip_bit(address_of(Flash.bytes, "KHAN\0"))
  expect kiosk.open_second() fails :records
}

test "a trial whose log has been wiped takes no write that a fallback would miss" {
  _ = start_trial(2)
  Flash.erase(address_of(Flash.bytes, "KHAN\0") / kiosk.geometry.sector_size)
  expect Store.open(2, kiosk.second_fields, each(:stop, :skip)) fails :records

  rollback.reject()
  expect rollback.boot().version == 1 and open_first().ids() == [0, 1]
}

// Spoils one bit of a cell of the trial's log, or leaves that cell blank.
fn damage_trial_cell(edit chip: SimulatedFlash, cell: Int) {
  address = second_log.cell_address(cell)
  if each(false, true) { return chip.flip_bit(address) }
  wipe(edit chip, address, second_log.cell_size)
}

test "damage to any migrated record stops the trial from opening, but not from falling back" {
  bags = each(1..=7)
  var chip = trial_maybe_torn(bags)
  ids = with Flash = edit chip {
    var store = kiosk.open_second()
    for _ in 0..each(0, 1, 5) { store.put(10, second_bag("NOOR", "", 1)) }
    store.ids()
  }

  damage_trial_cell(edit chip, each(0..bags))
  with Flash = edit chip {
    expect kiosk.open_second() fails :records
    rollback.reject()
    expect rollback.boot().version == 1 and open_first().ids() == ids
  }
}

test "damage to any migrated record stops a fallback that has to write every record" {
  var chip = trial_maybe_torn(5)
  with Flash = edit chip {
    var store = kiosk.open_second()
    for id in 0..3 { store.remove(u64(id)) }
    for id in 10..16 { store.put(u64(id), second_bag("NOOR", "", 1)) }
    rollback.reject()
  }

  damage_trial_cell(edit chip, each(0..5))
  with Flash = edit chip {
    for _ in 0..2 { expect rollback.boot() fails :records }
  }
}

test "a fallback doesn't remove a record that the trial only skipped" {
  _ = start_trial(3)
  Flash.flip_bit(address_of(Flash.bytes, "KHAN\0"))
  var store = Store.open(2, kiosk.second_fields, :skip)
  for _ in 0..20 { store.put(9, second_bag("NOOR", "", 1)) }  // That compacts the log.
  rollback.reject()
  expect rollback.boot().version == 1 and open_first().ids() == [0, 1, 2, 9]
}

test "a fallback removes just what the trial removed, whatever it skipped and compacted" {
  var chip = trial_maybe_torn(6)
  chip.flip_bit(second_log.cell_address(each(0..6)))
  with Flash = edit chip {
    var expected: List<u64> = [0, 1, 2, 3, 4, 5, 9]
    for id in [u64(1), 4] {
      var store = Store.open(2, kiosk.second_fields, :skip)
      if store.remove(id) { expected.retain(kept => kept != id) }
      for _ in 0..each(1, 15, 40) { store.put(9, second_bag("NOOR", "", 1)) }
    }

    rollback.reject()
    expect rollback.boot().version == 1 and open_first().ids() == expected
  }
}

test "damage to a record just before a batch isn't excused by the batch's notice"
    with Flash = example.started_chip() {
  var store = open_1()
  store.put(101, first_bag("NAIR/ARJUN", 18))
  store.apply([:put(102, first_bag("SANTOS/LIZA", 30)), :put(103, first_bag("LEE/MIN", 20))])
  Flash.flip_bit(address_of(Flash.bytes, "NAIR"))
  expect open_1() fails :records
  expect Store.open(1, example.fields_1, :skip).ids() == [102, 103]
}

test "a trial that skipped removals have overfilled falls back once it has removed them again"
    with Flash = SimulatedFlash.new(small_chip.geometry) {
  rollback.provision(example.release_1(), small_chip.firmware_size)
  var store = open_1()
  store.put(1, first_bag("A/B", 20))
  only_kg = example.fields_1[1..]
  steps: List<Step> = [:drop("name", :text("A/B"))]
  store = switch_to(store, Release { version: 2, image: "new code", fields: only_kg, steps })
  for id in u64(2)..=8 {
    store.put(id, [:number(20)])
    store.remove(id)
  }

  for id in [u64(9), 10, 11, 12, 13, 1] { store.put(id, [:number(20)]) }

  // After the migrated record, every second cell of the trial's log is one of the seven removals.
  trial_log = LogPlace { ..small_chip.log_1, first_sector: 8, cell_size: header_size + 1 }
  for removal in 1..=7 { Flash.flip_bit(trial_log.cell_address(2 * removal)) }
  store = Store.open(2, only_kg, :skip)
  expect store.size() == 13 and store.capacity() == 6

  for id in u64(2)..=8 { store.remove(id) }
  rollback.reject()
  start = rollback.boot(:skip)
  expect start.version == 1 and start.status == :fell_back_from(2)
  var expected = records_named(9, 13, "A/B", 20)
  expected[1] = first_bag("A/B", 20)
  expect records_in(open_1()) == expected
}
