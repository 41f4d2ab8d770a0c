import rollback { Release }
import rollback/flash { Flash }
import rollback/layout { Field, number, text }
import rollback/migration { Step }
import rollback/store { Store }
import ./helpers/kiosk {
  first_bag, first_release, open_first, open_second, second_bag, second_release, start_trial,
}

with Flash = kiosk.provisioned_chip()

test "an install switches the code and the records together" {
  var store = open_first()
  store.put(1, first_bag("KHAN/SARA", 20))
  expect open_second() fails :wrong_release
  store.install(second_release())

  expect store.put(2, first_bag("NOOR", 7)) fails :stale
  expect open_first() fails :wrong_release
  start = rollback.boot()
  expect start.version == 2
  expect Flash.bytes[start.image_address..][..start.image_size] == "second image".bytes
  store = open_second()
  expect store.get(1) == second_bag("KHAN", "SARA", 20)
}

test "what the old layout can't represent is refused until the trial is confirmed" {
  (bag, field) = each(
    (second_bag("NOOR", "", 256), "weight"),
    (second_bag("MANSUR", "MARYAM", 1), "name"),
    (second_bag("A/B", "C", 1), "name"),
  )

  var store = start_trial(1)
  before = copy Flash.bytes
  expect store.put(0, bag) fails :cannot_carry_back(name) and name == field
  expect Flash.bytes == before

  store.confirm()
  store.put(0, bag)
  store = open_second()
  expect store.get(0) == bag and not store.is_on_trial()
}

test "an install that's refused leaves the running release at work" {
  var store = open_first()
  store.put(7, first_bag("/ABDULRAHMAN", 1))
  expect store.install(second_release()) fails :cannot_migrate(7, "name")
  expect store.install(first_release()) fails :same_version
  expect store.install(Release { ..second_release(), steps: [] }) fails :result_differs("name")
  expect store.install(Release { ..second_release(), image: [0; 512] }) fails :firmware_too_large

  store.put(8, first_bag("NOOR", 1))
  expect rollback.boot().version == 1 and open_first().ids() == [7, 8]
}

test "a release with a bad layout isn't installed" {
  var store = open_first()
  before = copy Flash.bytes
  repeated = kiosk.second_fields + [text("given", 10)]
  empty = kiosk.second_fields + [number("belt", 1, 0)]
  release = second_release()
  expect store.install(Release { ..release, fields: repeated }) fails :repeated_name("given")
  expect store.install(Release { ..release, fields: empty }) fails :empty_range("belt")
  expect Flash.bytes == before
}

type Stage = installed | confirmed | rejected | fallen_back

test "a store from before the switch can't change the flash, whatever becomes of the trial" {
  var stale = open_first(), store = start_trial(0)
  store.put(1, second_bag("LEE", "MIN", 30))
  stage = each(Stage.all)
  if stage is :confirmed { store.confirm() }
  if stage is :rejected | :fallen_back { rollback.reject() }
  if stage is :fallen_back { _ = rollback.boot() }

  before = copy Flash.bytes
  expect stale.install(Release { ..second_release(), version: 3 }) fails :stale
  expect stale.put(2, first_bag("NOOR", 7)) fails :stale
  expect stale.remove(1) fails :stale
  expect stale.confirm() fails :stale
  expect Flash.bytes == before
}

test "a store that has missed a write can't install, which would leave that write behind" {
  var stale = open_first(), store = open_first()
  store.put(1, first_bag("NOOR", 7))
  expect stale.install(second_release()) fails :stale
}

test "the old slot is only reused once the trial is confirmed" {
  third = Release { version: 3, image: "third image", fields: kiosk.second_fields }
  var store = start_trial(2)
  expect store.install(third) fails :trial_in_progress
  store.confirm()
  store.install(third)
  expect rollback.boot().version == 3
  store = Store.open(3, third.fields)
  expect store.get(1) == second_bag("KHAN", "SARA", 1)
}

// Only half as many records fit with a note.
const noted: List<Field> = kiosk.first_fields + [text("note", 60)]
const add_note: List<Step> = [:add(text("note", 60), :text(""))]
const drop_note: List<Step> = [:drop("note", :text(""))]

test "records have to fit the areas of both releases" {
  var store = open_first()
  for id in 0..5 { store.put(u64(id), first_bag("NOOR", 1)) }
  with_notes = Release { version: 2, image: "", fields: noted, steps: add_note }
  expect store.install(with_notes) fails :full
  store.remove(4)
  store.install(with_notes)

  store = Store.open(rollback.boot().version, noted)
  store.confirm()
  store.install(Release { ..first_release(), version: 3, steps: drop_note })
  store = Store.open(rollback.boot().version, kiosk.first_fields)
  expect store.put(4, first_bag("NOOR", 1)) fails :full
  store.confirm()
  expect store.put(4, first_bag("NOOR", 1)) succeeds
}

test "a damaged bit of the boot record doesn't let the old release write after the switch" {
  var store = open_first()
  store.install(second_release())
  Flash.flip_bit(4)  // That takes the first copy's sequence number back by one.
  expect store.put(1, first_bag("NOOR", 7)) fails :stale
}

test "an install whose records can't fit doesn't touch the flash" {
  var store = open_first()
  for id in 0..5 { store.put(u64(id), first_bag("NOOR", 1)) }
  before = Flash.usage
  expect store.install(Release {
    version: 2,
    image: "",
    fields: noted,
    steps: add_note,
  }) fails :full

  essay = text("essay", 300)
  fields = kiosk.first_fields + [essay]
  steps: List<Step> = [:add(essay, :text(""))]
  expect store.install(Release { version: 2, image: "", fields, steps }) fails :record_too_large
  expect Flash.usage.sectors_erased == before.sectors_erased
  expect Flash.usage.bytes_programmed == before.bytes_programmed
}
