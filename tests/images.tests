// Images of a real size, which span many sectors and are checked a part at a time.
import random
import rollback { Release }
import rollback/flash { Flash, FlashFault, Geometry }
import rollback/simulated { SimulatedFlash }
import ./helpers/kiosk { first_bag, first_release, open_first, second_release }

const roomy = Geometry { sector_size: 2048, sector_count: 80, write_size: 16 }
const firmware_size = 35 * 2048

with Flash = SimulatedFlash.new(roomy)

// No part of it is like another.
fn image_of(size: Size) -> List<u8> {
  var rng = random.new(u32(size))
  List.filled_by(size, _ => u8(rng.below(256)))
}

fn started_image() -> List<u8> {
  start = rollback.boot()
  Flash.bytes[start.image_address..][..start.image_size]
}

test "large images are provisioned, tried and fallen back to" {
  size = each(2047, 4095, 4096, 4097, 8192, 70_001)
  (first, second) = (image_of(size), image_of(size + 1))
  rollback.provision(Release { ..first_release(), image: first }, firmware_size)
  expect started_image() == first

  var store = open_first()
  store.install(Release { ..second_release(), image: second })
  expect started_image() == second
  rollback.reject()
  expect started_image() == first
}

test "nothing that was on the chip before shows through" {
  for sector in 0..roomy.sector_count { Flash.program(sector * 2048, [0x55; 2048]) }
  image = image_of(70_001)
  rollback.provision(Release { ..first_release(), image }, image.size + 400)
  var store = open_first()
  store.put(1, first_bag("NOOR", 7))
  expect Flash.bytes.chunk(2 + 35, 2048).contains("NOOR")  // That's the first bank's first sector.

  store.install(Release { ..second_release(), image })
  expect started_image() == image and kiosk.open_second().ids() == [1]
}

test "damage is noticed in any part of a large image" {
  rollback.provision(Release { ..first_release(), image: image_of(70_001) }, firmware_size)
  Flash.flip_bit(rollback.boot().image_address + each(0, 4095, 4096, 8191, 8192, 69_632, 70_000))
  expect rollback.boot() fails :firmware
}

test "the largest image that a slot takes leaves room for both copies of its manifest" {
  var image = image_of(firmware_size)
  loop {
    rollback.provision(
      Release { ..first_release(), image },
      firmware_size,
    ) catch :firmware_too_large {
      _ = image.pop()
      continue
    }

    break
  }

  var store = open_first()
  store.put(1, first_bag("NOOR", 7))
  manifests = copy Flash.bytes[rollback.boot().image_address..][image.size..firmware_size]
  expect manifests.contains("name")
  expect manifests[..manifests.size / 2] == manifests[manifests.size / 2..]
}

// A chip that reports success for every write, though one of its bytes doesn't take it.
type BadByteFlash { chip: SimulatedFlash, bad_address: Int }

BadByteFlash is Flash {
  fn geometry(self) -> Geometry { roomy }

  fn read(edit self, address: Int, edit into: [u8]) fails FlashFault {
    with Flash = edit @chip { Flash.read(address, edit into) }
  }

  fn program(edit self, address: Int, bytes: [u8]) fails FlashFault {
    with Flash = edit @chip { Flash.program(address, bytes) }
    if address <= @bad_address < address + bytes.size { @chip.flip_bit(@bad_address) }
  }

  fn erase(edit self, sector: Int) fails FlashFault {
    with Flash = edit @chip { Flash.erase(sector) }
  }
}

// Each slot has 35 sectors of firmware and 4 of records, after the 2 of the boot record.
fn bad_byte_in_slot(slot: Int) -> BadByteFlash {
  BadByteFlash { chip: SimulatedFlash.new(roomy), bad_address: (2 + 39 * slot) * 2048 + 5000 }
}

test "a first image that doesn't read back isn't selected" with Flash = bad_byte_in_slot(0) {
  image = image_of(9000)
  expect rollback.provision(Release { ..first_release(), image }, firmware_size) fails :firmware
  expect rollback.boot() fails :no_boot_record
}

test "an update that doesn't read back isn't selected" with Flash = bad_byte_in_slot(1) {
  rollback.provision(first_release(), firmware_size)
  var store = open_first()
  expect store.install(Release { ..second_release(), image: image_of(9000) }) fails :firmware
  store.put(1, first_bag("NOOR", 7))
  expect rollback.boot().status == :confirmed
}
