// Finding things on a chip, and damaging them.
import rollback/flash { Flash }
import rollback/simulated { SimulatedFlash }

pub fn address_of(chip: [u8], wanted: Str) -> Int {
  chip.find_bytes(wanted) else panic("{wanted} isn't on the chip")
}

// Where the two copies of a manifest start. They follow their image, and begin alike.
pub fn manifest_addresses(chip: [u8], image: Str) -> [Int; 2] {
  first = address_of(chip, image) + image.size
  gap = chip[first + 1..].find_bytes(chip[first..first + 8]) else panic("a copy is damaged")
  [first, first + 1 + gap]
}

// `SimulatedFlash.flip_bit` only reaches a byte's lowest bit.
pub fn flip_bits(edit chip: SimulatedFlash, address: Int, bits: u8) {
  flipped = chip.bytes[address] ^ bits
  overwrite(edit chip, address, [flipped])
}

// Leaves that many bytes blank.
pub fn wipe(edit chip: SimulatedFlash, address: Int, size: Size) {
  overwrite(edit chip, address, List.filled(size, 0xff))
}

fn overwrite(edit chip: SimulatedFlash, address: Int, bytes: [u8]) {
  sector_size = with Flash = edit chip { Flash.geometry().sector_size }
  sector = address / sector_size
  var contents = copy chip.bytes.chunk(sector, sector_size)
  contents[address % sector_size..][..bytes.size].copy_from(bytes)
  with Flash = edit chip {
    Flash.erase(sector)
    Flash.program(sector * sector_size, contents)
  }
}
