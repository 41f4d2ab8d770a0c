// Images and manifests that go bad. A kiosk that has one good release has to start it.
import rollback
import rollback/flash { Flash, FlashFault, Geometry }
import rollback/simulated { SimulatedFlash }
import rollback/store { Store }
import ./helpers/cuts { tears }
import ./helpers/example { fall_back, open_1, open_2 }
import ./helpers/kiosk {
  first_bag, first_fields, first_log, open_first, second_bag, start_trial, trial_maybe_torn,
}
import ./helpers/tampering { address_of, manifest_addresses }

with Flash = example.chip_on_trial()

test "a trial whose image is damaged isn't confirmed, and falls back with its changes" {
  var bags = open_2()
  Flash.flip_bit(address_of(Flash.bytes, "new code"))
  before = copy Flash.bytes
  expect bags.confirm() fails :firmware
  expect Flash.bytes == before

  start = rollback.boot()
  expect start.version == 1 and start.status == :fell_back_from(2)
  bags = open_1()
  expect bags.get(101) == first_bag("NAIR/ARJUN", 18)
  expect bags.get(102) == first_bag("SANTOS/LIZA", 30)
}

test "a trial is confirmed with one copy of its manifest damaged" {
  var bags = open_2()
  Flash.flip_bit(manifest_addresses(Flash.bytes, "new code")[each(0, 1)])
  bags.confirm()
  start = rollback.boot()
  expect start.version == 2 and start.status == :confirmed
}

test "a trial isn't confirmed with both copies of its manifest damaged" {
  var bags = open_2()
  for address in manifest_addresses(Flash.bytes, "new code") { Flash.flip_bit(address) }
  expect bags.confirm() fails :firmware
}

test "with no trial, confirm does nothing even if the image is damaged" {
  var bags = open_2()
  bags.confirm()
  Flash.flip_bit(address_of(Flash.bytes, "new code"))
  before = copy Flash.bytes
  expect bags.confirm() succeeds
  expect Flash.bytes == before
}

test "whichever byte of its firmware is damaged, a trial is confirmed just if it would start" {
  var chip = kiosk.provisioned_chip()
  var bags = with Flash = edit chip { kiosk.start_trial(1) }
  image = address_of(chip.bytes, "second image")
  if each(false, true) {
    chip.flip_bit(manifest_addresses(chip.bytes, "second image")[0])
  }

  chip.flip_bit(image + each(0..kiosk.firmware_size))

  var restarted = copy chip
  would_start = with Flash = edit restarted { rollback.boot().version == 2 } catch :firmware {
    false
  }

  with Flash = take chip {
    if would_start {
      bags.confirm()
      expect rollback.boot().status == :confirmed
    } else {
      before = copy Flash.bytes
      expect bags.confirm() fails :firmware
      expect Flash.bytes == before and bags.is_on_trial()
    }
  }
}

test "a rejected trial goes on if the old image is then damaged" {
  rollback.reject()
  Flash.flip_bit(address_of(Flash.bytes, "old code"))
  for _ in 0..6 {
    start = rollback.boot()
    expect start.version == 2 and start.status == :on_trial
  }

  var bags = open_2()
  expect bags.ids() == [101, 102]
  bags.put(103, second_bag("NOOR", "", 7))
  bags.confirm()
  expect rollback.boot().status == :confirmed and open_2().ids() == [101, 102, 103]
}

test "a trial goes on after an interrupted fallback, and a later one keeps every change" {
  set_time_limit(120s)
  var bags = open_2()
  bags.remove(101)
  rollback.reject()

  // The fallback erases two sectors and writes one before its commit.
  Flash.cut_power(each(0..3), tears[each(0..tears.size)])
  expect rollback.boot() fails :power_lost
  Flash.restore_power()

  weak_bit = address_of(Flash.bytes, "old code")
  Flash.flip_bit(weak_bit)
  start = rollback.boot()
  expect start.version == 2 and start.status == :on_trial
  bags = open_2()
  expect bags.ids() == [102]
  for _ in 0..10_000 { bags.put(102, second_bag("SANTOS", "LIZA", 31)) }

  Flash.flip_bit(weak_bit)
  rollback.reject()
  expect rollback.boot().version == 1
  bags = open_1()
  expect bags.ids() == [102] and bags.get(102) == first_bag("SANTOS/LIZA", 31)
}

test "a trial that goes on has as many starts left as if it hadn't been rejected" {
  weak_bit = address_of(Flash.bytes, "old code")
  if each(false, true) { rollback.reject() }
  Flash.flip_bit(weak_bit)
  expect rollback.boot().status == :on_trial
  Flash.flip_bit(weak_bit)
  expect rollback.boot().status == :on_trial
  expect rollback.boot().status == :fell_back_from(2)
}

test "with both images damaged, whichever reads well again starts with every change" {
  images = [address_of(Flash.bytes, "old code"), address_of(Flash.bytes, "new code")]
  if each(false, true) { rollback.reject() }
  for address in images { Flash.flip_bit(address) }
  expect rollback.boot(each(:stop, :skip)) fails :firmware

  version = each(1, 2)
  Flash.flip_bit(images[version - 1])
  expect rollback.boot().version == version
  bags = if version == 1 { open_1() } else { open_2() }
  expect bags.ids() == [101, 102]
}

test "a trial that has lost its manifest is given up on request, and every start says so" {
  for address in manifest_addresses(Flash.bytes, "new code") { Flash.flip_bit(address) }
  if each(true, false) { expect rollback.boot() fails :firmware }
  start = rollback.boot(:skip)
  expect start.version == 1 and start.status == :trial_changes_lost
  var bags = open_1()
  expect bags.ids() == [101] and bags.get(101) == first_bag("NAIR/ARJUN", 18)
  expect rollback.boot() == start

  for _ in 0..10_000 { bags.put(101, first_bag("NAIR/ARJUN", 19)) }  // That compacts the log.
  bags.confirm()
  expect rollback.reject() fails :no_trial
  expect rollback.boot() == start

  bags.install(example.release_2())
  expect rollback.boot().status == :on_trial and open_2().ids() == [101]
  rollback.reject()
  expect rollback.boot(:skip).status == :fell_back_from(2)
}

test "a trial runs and falls back with one copy of either manifest damaged"
    with Flash = kiosk.provisioned_chip() {
  _ = start_trial(1)
  Flash.flip_bit(address_of(Flash.bytes, each("name", "family")))
  var store = kiosk.open_second()
  store.put(1, second_bag("NOOR", "", 1))
  rollback.reject()
  expect rollback.boot().version == 1
  expect open_first().ids() == [0, 1]
}

test "a release that has lost both copies of its manifest isn't started"
    with Flash = kiosk.provisioned_chip() {
  for _ in 0..2 { Flash.flip_bit(address_of(Flash.bytes, "name")) }
  expect rollback.boot() fails :firmware
  expect open_first() fails :firmware
}

test "a trial isn't given up for a release that has lost both copies of its manifest"
    with Flash = kiosk.provisioned_chip() {
  var store = start_trial(1)
  for _ in 0..2 { Flash.flip_bit(address_of(Flash.bytes, "name")) }
  expect rollback.reject() fails :firmware
  store.confirm()
  expect rollback.boot().version == 2 and kiosk.open_second().ids() == [0]
}

test "a trial whose old release has lost its manifest can be read, and written once confirmed"
    with Flash = kiosk.provisioned_chip() {
  _ = start_trial(1)
  for _ in 0..2 { Flash.flip_bit(address_of(Flash.bytes, "name")) }
  expect rollback.boot().status == :on_trial
  var store = kiosk.open_second()
  expect store.is_on_trial() and store.get(0) == second_bag("KHAN", "SARA", 0)

  before = copy Flash.bytes
  expect store.put(1, second_bag("NOOR", "", 9999)) fails :firmware
  expect store.remove(0) fails :firmware
  expect store.install(kiosk.first_release()) fails :trial_in_progress
  expect Flash.bytes == before

  store.confirm()
  store.put(1, second_bag("NOOR", "", 9999))
  expect rollback.boot().status == :confirmed and kiosk.open_second().ids() == [0, 1]
}

type FirmwareDamage = nothing | image | one_manifest | both_manifests

fn damage_firmware(edit chip: SimulatedFlash, damage: FirmwareDamage, image: Str) {
  manifests = manifest_addresses(chip.bytes, image)
  if damage is :image { chip.flip_bit(address_of(chip.bytes, image)) }
  if damage is :one_manifest | :both_manifests { chip.flip_bit(manifests[0]) }
  if damage is :both_manifests { chip.flip_bit(manifests[1]) }
}

test "however the two releases are damaged, the one that starts can get to work" {
  (old_damage, new_damage) = (each(FirmwareDamage.all), each(FirmwareDamage.all))
  var chip = trial_maybe_torn(1)
  damage_firmware(edit chip, old_damage, "first image")
  damage_firmware(edit chip, new_damage, "second image")
  with Flash = edit chip {
    if old_damage is :nothing | :one_manifest and new_damage is not :both_manifests {
      for _ in 0..3 { _ = rollback.boot() }
      var store = open_first()
      store.put(1, first_bag("NOOR", 1))
      expect store.ids() == [0, 1]
    } else if new_damage is :nothing | :one_manifest {
      for _ in 0..3 { expect rollback.boot().status == :on_trial }
      var store = kiosk.open_second()
      store.confirm()
      store.put(1, second_bag("NOOR", "", 1))
      expect store.ids() == [0, 1]
    } else {
      // Either neither release is intact, or the steps that would carry changes back are lost.
      expect rollback.boot() fails :firmware
    }
  }
}

test "however the two releases are damaged, a start that may skip finds a good one" {
  (old_damage, new_damage) = (each(FirmwareDamage.all), each(FirmwareDamage.all))
  is_rejected = each(false, true)
  var chip = trial_maybe_torn(1)
  with Flash = edit chip {
    var store = kiosk.open_second()
    store.put(1, second_bag("NOOR", "", 1))
    if is_rejected { rollback.reject() }
  }

  damage_firmware(edit chip, old_damage, "first image")
  damage_firmware(edit chip, new_damage, "second image")
  is_old_good = old_damage is :nothing | :one_manifest
  is_new_good = new_damage is :nothing | :one_manifest
  with Flash = edit chip {
    if is_new_good and not (is_rejected and is_old_good) {
      expect rollback.boot(:skip).status == :on_trial and kiosk.open_second().ids() == [0, 1]
    } else if not is_old_good {
      expect rollback.boot(:skip) fails :firmware
    } else if new_damage is :both_manifests {
      expect rollback.boot(:skip).status == :trial_changes_lost and open_first().ids() == [0]
    } else {
      expect rollback.boot(:skip).status == :fell_back_from(2) and open_first().ids() == [0, 1]
    }
  }
}

test "giving up a trial's changes neither hides nor adds to damage in the old log" {
  var chip = trial_maybe_torn(6)
  with Flash = edit chip {
    var store = kiosk.open_second()
    for id in 0..each(0, 6) { store.remove(u64(id)) }
    for _ in 0..20 { store.put(9, second_bag("NOOR", "", 1)) }  // That compacts the log.
  }

  damage_firmware(edit chip, :both_manifests, "second image")
  chip.flip_bit(first_log.cell_address(0))  // This is the old release's record 0.
  if each(false, true) { chip.flip_bit(first_log.cell_address(7)) }  // This is past its log's end.
  with Flash = edit chip {
    expect rollback.boot(:skip).status == :trial_changes_lost
    expect open_first() fails :records
    expect Store.open(1, first_fields, :skip).ids() == [1, 2, 3, 4, 5]
  }
}

// A chip that fails every read of one byte.
type UnreadableFlash { chip: SimulatedFlash, bad_address: Int }

UnreadableFlash is Flash {
  fn geometry(self) -> Geometry { example.geometry }

  fn read(edit self, address: Int, edit into: [u8]) fails FlashFault {
    if address <= @bad_address < address + into.size { fail :device_error }
    with Flash = edit @chip { Flash.read(address, edit into) }
  }

  fn program(edit self, address: Int, bytes: [u8]) fails FlashFault {
    with Flash = edit @chip { Flash.program(address, bytes) }
  }

  fn erase(edit self, sector: Int) fails FlashFault {
    with Flash = edit @chip { Flash.erase(sector) }
  }
}

test "a trial whose image can't be read stops every start until it's rejected" {
  chip = example.chip_on_trial()
  with Flash = UnreadableFlash { bad_address: address_of(chip.bytes, "new code"), chip } {
    expect rollback.boot() fails :device_error
    expect rollback.boot(:skip) fails :device_error
    expect fall_back()
      == Map.of_pairs([(101, first_bag("NAIR/ARJUN", 18)), (102, first_bag("SANTOS/LIZA", 30))])
  }
}
