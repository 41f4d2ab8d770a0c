// What a batch does, and when it's refused.
import rollback
import rollback/failures { BadChange, Reason }
import rollback/flash { Flash }
import rollback/simulated { SimulatedFlash }
import rollback/store { Change, Store }
import ./helpers/example { fall_back, open_1, open_2 }
import ./helpers/kiosk { first_bag, second_bag }
import ./helpers/records { put_all, remove_all }
import ./helpers/small_chip { full_store_of_six }
import ./helpers/tampering { address_of, manifest_addresses }

with Flash = example.chip_on_trial()

test "a batch's changes take effect in order, and are carried back" {
  var store = open_2()
  store.apply([
    :remove(101),
    :put(103, second_bag("LEE", "MIN", 20)),
    :put(104, second_bag("OKAFOR", "EMEKA", 25)),
    :put(103, second_bag("LEE", "MIN", 21)),
    :remove(104),
    :remove(999),
  ])

  expect store.ids() == [102, 103] and store.get(103) == second_bag("LEE", "MIN", 21)
  expect fall_back()
    == Map.of_pairs([(102, first_bag("SANTOS/LIZA", 30)), (103, first_bag("LEE/MIN", 21))])
}

test "a batch is refused for its first bad record, even one that it would override" {
  var store = open_2()
  var batch: List<Change> = [
    :remove(101),
    :put(103, second_bag("OKAFOR", "EMEKA", 45)),
    :put(104, first_bag("LEE", 20)),
    :put(103, second_bag("OKAFOR", "EMEKA", 25)),
  ]

  var before = copy Flash.bytes
  expect store.apply(batch) fails BadChange { position: 1, reason: :cannot_carry_back("kg") }
  expect Flash.bytes == before and store.ids() == [101, 102]

  store.confirm()
  before = Flash.bytes
  expect store.apply(batch) fails BadChange { position: 2, reason: :wrong_field_count }
  expect store.apply([:put(1, second_bag("", "", 501)), :remove(1)]) fails BadChange {
    position: 0,
    reason: :wrong_value("kg"),
  }

  expect Flash.bytes == before and store.ids() == [101, 102]

  _ = batch.remove(2)
  store.apply(batch)
  expect store.ids() == [102, 103] and store.get(103) == second_bag("OKAFOR", "EMEKA", 25)
}

test "a batch that has nothing to do writes nothing" {
  var store = open_2()
  before = copy Flash.bytes
  store.apply([])
  store.apply([:remove(999)])
  expect Flash.bytes == before
}

test "a stale store, or a trial whose old manifest is lost, refuses any batch" {
  batch: List<Change> = each([], [:remove(101)], [:put(103, [])])
  var store = open_2(), other = open_2()
  other.remove(102)
  for address in manifest_addresses(Flash.bytes, "old code") { Flash.flip_bit(address) }

  before = copy Flash.bytes
  expect store.apply(batch) fails :stale
  store = open_2()
  expect store.apply(batch) fails :firmware
  expect Flash.bytes == before
}

test "only a batch's result has to fit" with Flash = SimulatedFlash.new(small_chip.geometry) {
  var store = full_store_of_six()
  bag = first_bag("A/B", 20)
  store.apply([:put(7, bag), :remove(1)])

  before = copy Flash.bytes
  expect store.apply([:put(8, bag), :put(9, bag), :remove(2)]) fails :full
  expect store.apply([:put(8, bag), :put(9, [])]) fails BadChange { position: 1, .. }
  expect Flash.bytes == before

  store.apply([:put(8, bag), :remove(8)])
  store.apply(put_all(11, 16, bag) + remove_all(2, 7))
  _ = rollback.boot()
  expect open_1().ids() == [11, 12, 13, 14, 15, 16]
}

test "an overfilled store takes a batch that leaves it no new id, or no longer overfilled"
    with Flash = SimulatedFlash.new(small_chip.geometry) {
  var store = full_store_of_six()
  bag = first_bag("C/D", 21)
  store.remove(1)
  store.put(7, bag)
  Flash.flip_bit(small_chip.log_1.cell_address(6))  // This is the removal.

  store = Store.open(1, example.fields_1, :skip)
  expect store.apply([:remove(1), :put(8, bag)]) fails :full
  store.apply(remove_all(1, 7) + put_all(1, 8, bag) + [:remove(8)])
  expect store.size() == 7 and store.get(1) == bag
  store.apply([:put(8, bag), :remove(1), :remove(2)])
  expect open_1().ids() == [3, 4, 5, 6, 7, 8]
}

test "a batch that adds and removes a record that the trial skipped removes it for good" {
  Flash.flip_bit(address_of(Flash.bytes, "NAIR\0"))
  var store = Store.open(2, example.fields_2, :skip)
  store.apply([:put(101, second_bag("LEE", "MIN", 20)), :remove(101)])
  expect fall_back().keys() == [102]
}

test "a bad change says where it is and why" {
  expect "{BadChange { position: 2, reason: :wrong_value("kg") }}"
    == "change 2 is bad: the field kg can't hold that value"
}

test "a bad change's reason can be printed by itself" {
  expect "{Reason.wrong_field_count}" == "a record that doesn't have one value for each field"
  expect "{Reason.wrong_value("kg")}" == "a record whose kg doesn't fit its field"
}
