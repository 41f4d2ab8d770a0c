// Releases that describe the chip differently from the factory.
import rollback { Release }
import rollback/flash { Flash, FlashFault, Geometry }
import rollback/simulated { SimulatedFlash }
import rollback/store { Store }
import ./helpers/cuts { tears }
import ./helpers/example { fields_2 }
import ./helpers/first_version { saved_contents }
import ./helpers/kiosk
import ./helpers/products

// A driver with its own idea of the chip. A write or an erase fails the test.
type MistakenFlash { contents: List<u8>, shape: Geometry }

MistakenFlash is Flash {
  fn geometry(self) -> Geometry { @shape }

  fn read(self, address: Int, edit into: [u8]) fails FlashFault {
    into.copy_from(@contents[address..address + into.size])
  }

  fn program(self, _address: Int, _bytes: [u8]) fails FlashFault { panic("it wrote") }

  fn erase(self, _sector: Int) fails FlashFault { panic("it erased") }
}

test "a release that describes the chip differently is refused"
    with Flash = example.chip_on_trial() {
  var bags = example.open_2()
  bags.confirm()
  bags.install(Release { version: 3, image: "third code", fields: fields_2 })
  _ = rollback.boot()

  shape = each(
    Geometry { ..example.geometry, sector_count: 128 },
    Geometry { ..example.geometry, write_size: 8 },
    Geometry { sector_size: 2048, sector_count: 512 },
  )

  mistaken = MistakenFlash { contents: Flash.bytes, shape }
  with Flash = mistaken {
    expect Store.open(3, fields_2) fails :wrong_geometry
    expect rollback.reject() fails :wrong_geometry
    expect rollback.boot() fails :wrong_geometry
  }

  expect Store.open(3, fields_2).ids() == [101, 102]
}

// The boot record's copies may agree, or one of them may be damaged, torn or out of date.
fn chip_to_mend(geometry: Geometry) -> SimulatedFlash {
  var chip = SimulatedFlash.new(geometry)
  with Flash = edit chip {
    rollback.provision(kiosk.first_release(), kiosk.firmware_size)
    _ = kiosk.start_trial(1)
  }

  match each(0..3) {
    0 => {}
    // That's a copy's checksum, its record or its geometry.
    1 => chip.flip_bit(each(0, geometry.sector_size) + each(0, 20, 240))
    else => {
      chip.cut_power(each(0..4), tears[each(0..tears.size)])
      with Flash = edit chip { expect rollback.reject() fails :power_lost }
    }
  }

  // The flash between the two copies may have a bad bit as well.
  if geometry.sector_size > 256 and each(false, true) { chip.flip_bit(256) }
  chip
}

test "any other geometry is refused without a write, even if the boot record needs mending" {
  right = Geometry { sector_size: each(256, 264, 1024), sector_count: 22, write_size: 8 }
  chip = chip_to_mend(right)
  for sector_size in [256, 264, 512, 1024, 2048] {
    for sector_count in [11, 21, 22, 23, 88] {
      for write_size in [1, 8] {
        shape = Geometry { sector_size, sector_count, write_size }
        if shape != right { expect_refusals(chip, shape) }
        expect_no_provision(chip.bytes, shape)
      }
    }
  }
}

test "a geometry whose second sector is missing, or off the chip, is refused as the wrong one" {
  chip = kiosk.provisioned_chip()
  expect_refusals(chip, Geometry { ..kiosk.geometry, sector_count: 1 })
  expect_refusals(chip, Geometry { ..kiosk.geometry, sector_size: 1 << 20 })
}

fn expect_refusals(chip: SimulatedFlash, shape: Geometry) {
  with Flash = MistakenFlash { contents: chip.bytes, shape } {
    expect kiosk.open_second() fails :wrong_geometry
    expect rollback.reject() fails :wrong_geometry
    expect rollback.boot() fails :wrong_geometry
    expect rollback.boot(:skip) fails :wrong_geometry
  }
}

fn expect_no_provision(contents: [u8], shape: Geometry) {
  with Flash = MistakenFlash { contents, shape } {
    expect rollback.provision(kiosk.first_release(), kiosk.firmware_size) fails :already_provisioned
  }
}

test "a chip isn't provisioned again, or written to, with another geometry" {
  contents = kiosk.provisioned_chip().bytes
  expect_no_provision(contents, Geometry { ..kiosk.geometry, sector_size: 512 })
}

test "a whole copy stops provision wherever it is, even one with no geometry recorded" {
  page = each(kiosk.provisioned_chip().bytes, saved_contents())[..256]
  background = each(u8(0), 0xff)
  for address in 0..=1024 - 256 {
    var contents = List.filled(1024, background)
    contents[address..address + 256].copy_from(page)
    expect_no_provision(contents, Geometry { sector_size: 512, sector_count: 2 })
  }
}

test "what only has a copy's checksum doesn't stop provision" {
  // Eight erased bytes and then zeros pass for one, and so does a log's cell of that size.
  var chip = products.Product { update: :split_name, write_size: 256 }.provisioned_chip()
  with Flash = take chip {
    var store = kiosk.open_first()
    store.put(1, kiosk.first_bag("NOOR", 7))
    for sector in 0..3 { Flash.erase(sector) }
    Flash.program(2 * 256, [0; 256])  // That's the last of the sectors that were erased.
    rollback.provision(kiosk.first_release(), kiosk.firmware_size)
    expect kiosk.open_first().size() == 0
  }
}

test "a chip whose first copy is torn or damaged isn't provisioned with another sector size"
    with Flash = example.started_chip() {
  var store = example.open_1()
  store.put(101, kiosk.first_bag("NAIR/ARJUN", 18))
  if each(none, 0, 1) is some(after) {
    store.install(example.release_2())
    _ = rollback.boot()
    store = example.open_2()
    Flash.cut_power(after)
    expect store.confirm() fails :power_lost
    Flash.restore_power()
  } else {
    Flash.flip_bit(20)  // This is in the first copy's record.
  }

  shape = Geometry { sector_size: 8192, sector_count: 128 }
  mistaken = MistakenFlash { contents: Flash.bytes, shape }
  with Flash = mistaken {
    expect rollback.provision(example.release_1(), example.firmware_size) fails :already_provisioned
  }

  store = if rollback.boot().version == 1 { example.open_1() } else { example.open_2() }
  expect store.ids() == [101]
}

test "the second copy is found even if its first byte looks erased"
    with Flash = kiosk.provisioned_chip() {
  var store = kiosk.open_first()
  store.install(kiosk.second_release(), u32.max_value())
  while Flash.bytes[256] != 0xff { _ = rollback.boot() }  // Each start changes the checksum.
  Flash.erase(0)
  with Flash = MistakenFlash {
    contents: Flash.bytes,
    shape: Geometry { ..kiosk.geometry, sector_size: 512 },
  } {
    expect rollback.boot() fails :wrong_geometry
  }
}

test "damage to a copy's geometry is mended, and doesn't shut out the right one" {
  var chip = kiosk.provisioned_chip()
  before = copy chip.bytes
  chip.flip_bit(each(0, 256) + each(232..256))  // A copy ends with the geometry.
  with Flash = edit chip { expect rollback.boot().version == 1 }
  expect chip.bytes == before
}
