import rollback { Release }
import rollback/flash { Flash, Geometry }
import rollback/layout { number, text }
import rollback/simulated { SimulatedFlash }
import rollback/store { Store }
import ./helpers/example { open_1 }
import ./helpers/kiosk { first_bag, first_fields, open_first }

with Flash = kiosk.provisioned_chip()

test "changes are there when the store is opened again" {
  var store = open_first()
  store.put(u64.max_value(), first_bag("KHAN/SARA", 20))
  store.put(0, first_bag("NOOR", 7))
  store.put(5, first_bag("LEE/MIN", 9))
  store.put(0, first_bag("NOOR", 8))
  expect store.remove(5) and not store.remove(5)

  store = open_first()
  expect store.ids() == [0, u64.max_value()]
  expect store.get(0) == first_bag("NOOR", 8)
  expect store.get(5) is none
}

test "firmware with another version or layout can't open the records" {
  expect Store.open(2, first_fields) fails :wrong_release
  expect Store.open(1, first_fields.reversed()) fails :wrong_release
  expect Store.open(1, [text("name", 12), number("kg", 1, 256)]) fails :wrong_release
}

test "a record that doesn't fit the layout changes nothing" {
  var store = open_first()
  store.put(1, first_bag("NOOR", 7))
  expect store.put(1, first_bag("OMAR", 256)) fails :wrong_value("kg")
  expect store.get(1) == first_bag("NOOR", 7)
}

test "a full store takes no new record, but can be changed without end" {
  var store = open_first()
  expect store.capacity() == 8
  for kg in 0..40 {
    for id in 0..8 { store.put(u64(id), first_bag("BAG {id}", kg)) }
    expect store.put(8, first_bag("", 0)) fails :full
  }

  store.remove(0)
  store.put(8, first_bag("BAG 8", 39))
  store = open_first()
  for id in 1..=8 { expect store.get(u64(id)) == first_bag("BAG {id}", 39) }
}

test "of two open stores, the one that falls behind is refused" {
  var one = open_first(), other = open_first()
  for kg in 0..each(1, 17, 40) { one.put(1, first_bag("NOOR", kg)) }
  expect other.put(2, first_bag("OMAR", 1)) fails :stale
  expect other.get(1) fails :stale
  expect other.remove(1) fails :stale
}

test "after a fault, a store goes on only if the write left no trace" {
  var store = open_first()
  Flash.cut_power(1, :nothing)
  expect store.put(1, first_bag("NOOR", 1)) fails :power_lost
  Flash.restore_power()
  store.put(2, first_bag("OMAR", 2))

  Flash.cut_power(0, each(:first_half, :last_half))
  expect store.put(3, first_bag("LEE", 3)) fails :power_lost
  Flash.restore_power()
  expect store.put(4, first_bag("ALI", 4)) fails :stale
  expect open_first().ids() == [2]
}

// The torn cell used to pass its checksum, as a change to the record whose id is 32 erased bits.
test "a torn write of a tiny record at its lowest leaves the other records alone"
    with Flash = SimulatedFlash.new(Geometry { ..kiosk.geometry, write_size: 1 }) {
  fields = [number("grams", 0, 99_999)]
  rollback.provision(Release { version: 1, image: "", fields }, kiosk.firmware_size)
  var store = Store.open(1, fields)
  store.put(0xffff_ffff, [:number(23_000)])
  Flash.cut_power(0, :last_half)
  expect store.put(1, [:number(0)]) fails :power_lost
  Flash.restore_power()

  store = Store.open(1, fields)
  expect store.ids() == [0xffff_ffff]
  expect store.get(0xffff_ffff) == [:number(23_000)]
}

test "a stale store lists what it last knew, without reading the flash"
    with Flash = example.started_chip() {
  var first = open_1()
  first.put(101, first_bag("NAIR/ARJUN", 18))
  var second = open_1()
  second.remove(101)
  second.put(102, first_bag("SANTOS/LIZA", 30))
  second.put(103, first_bag("LEE/MIN", 20))

  before = Flash.usage
  expect first.size() == 1 and first.ids() == [101] and not first.has(102)
  expect first.capacity() == 2346 and not first.is_on_trial()
  expect Flash.usage == before
  expect first.get(101) fails :stale
}
