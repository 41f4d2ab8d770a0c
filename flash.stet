// What the package needs of a flash chip.

pub module

// What every byte of a sector reads as after an erase.
pub const erased: u8 = 0xff

// The widest unit that NOR flash is programmed in is a page of 256 bytes.
pub const max_write_size = 256

// Addresses and sizes are stored in 32 bits.
const max_chip_size = 1 << 32

pub data Geometry {
  sector_size: Int,
  sector_count: Int,
  // Each write starts at a multiple of this many bytes, and is a multiple of it long.
  write_size: Int = 1,
}
  where 1 <= write_size <= max_write_size <= sector_size <= max_chip_size,
    sector_size % write_size == 0,
    1 <= sector_count <= max_chip_size / sector_size

// The sector that has all of those bytes, or -1 if none does.
internal spec fn Geometry.sector_of(self, address: Int, size: Int) -> Int {
  is_in_one = address >= 0 and address % @sector_size + size <= @sector_size
  if is_in_one { address / @sector_size } else { -1 }
}

// The chip didn't finish an operation, and may have done any part of it.
pub type FlashFault = power_lost | device_error

// An operation returns only once its effect would survive a power cut.
pub port Flash {
  // It has to be the same in the boot loader and in every release, since it says where things are.
  // `provision` records it, and `boot`, `reject` and `Store.open` refuse any other.
  geometry() readonly -> Geometry
  read(address: Int, edit into: [u8]) fails FlashFault

  // The package only programs bytes that read as erased, and never crosses a sector in one call.
  program(address: Int, bytes: [u8]) keeps fails FlashFault
  erase(sector: Int) keeps fails FlashFault
}

// The chip has given this geometry each time that it was asked.
internal spec fn chip_has(geometry: Geometry) -> Bool {
  every Flash.geometry() returned given { given == geometry }
}

internal fn is_erased(bytes: [u8]) -> Bool {
  var common = erased
  for byte in bytes { common &= byte }
  common == erased
}

// Says whether the bytes are erased, apart from at most one bad bit.
internal fn is_nearly_erased(bytes: [u8]) -> Bool {
  var bad_bits = 0
  for byte in bytes {
    bad_bits += (byte ^ erased).count_ones()
    if bad_bits > 1 { return false }
  }

  true
}

// Says whether that part of the chip reads as erased.
internal fn is_blank(address: Int, size: Size) -> Bool {
  var buffer = [erased; max_write_size]
  for done in 0..size by buffer.size {
    edit part = buffer[..min(buffer.size, size - done)]
    Flash.read(address + done, edit part)
    if not is_erased(part) { return false }
  }

  true
}

// The sector has been erased, or all of it has been found blank.
internal spec fn Geometry.was_cleared(self, sector: Int) -> Bool {
  Flash.erase(sector) returned _ or is_blank(sector * @sector_size, @sector_size) returned true
}

// Erases as many sectors as the bytes need, and writes them there.
internal fn write_sectors(first_sector: Size, bytes: [u8]) {
  claim before Flash.erase(sector) {
    any Flash.geometry() returned chip {
      0 <= sector - first_sector < bytes.size.ceil_div(chip.sector_size)
    }
  }

  claim before Flash.program(address, written) {
    any Flash.geometry() returned chip {
      0
        <= chip.sector_of(address, written.size) - first_sector
        < bytes.size.ceil_div(chip.sector_size)
    }
  }

  geometry = Flash.geometry()
  for index in 0..bytes.size.ceil_div(geometry.sector_size) {
    part = bytes.chunk_up_to(index, geometry.sector_size)
    address = (first_sector + index) * geometry.sector_size
    aligned = part.size - part.size % geometry.write_size
    Flash.erase(first_sector + index)
    prove geometry.sector_of(address, aligned) == first_sector + index
    if aligned > 0 { Flash.program(address, part[..aligned]) }
    if aligned < part.size {
      proof last_write_fits(geometry, part.size)
      prove geometry.sector_of(address + aligned, geometry.write_size) == first_sector + index
      var padded = [erased; max_write_size]
      padded[..part.size - aligned].copy_from(part[aligned..])
      Flash.program(address + aligned, padded[..geometry.write_size])
    }
  }
}

proof fn last_write_fits(geometry: Geometry, size: Size) {
  require size <= geometry.sector_size, size % geometry.write_size > 0

  claim size - size % geometry.write_size + geometry.write_size <= geometry.sector_size
}
