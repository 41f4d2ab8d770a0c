with Flash = SimulatedFlash.new(Geometry { sector_size: 256, sector_count: 2, write_size: 2 })

fn four_bytes(address: Int) -> [u8; 4] {
  var bytes = [u8(0); 4]
  Flash.read(address, edit bytes)
  bytes
}

test "an erase clears its own sector and no other" {
  Flash.program(252, [1, 2, 3, 4])
  Flash.program(256, [5, 6, 7, 8])
  Flash.erase(0)
  expect four_bytes(254) == [0xff, 0xff, 5, 6]
  expect Flash.usage == Usage { bytes_read: 4, bytes_programmed: 8, sectors_erased: 1 }
}

test "a power cut tears one write, and fails the rest until the power is back" {
  Flash.cut_power(1, :first_half)
  Flash.program(0, [1, 2, 3, 4])
  expect Flash.program(4, [5, 6, 7, 8]) fails :power_lost
  expect Flash.erase(0) fails :power_lost
  expect four_bytes(0) fails :power_lost

  Flash.restore_power()
  expect four_bytes(0) == [1, 2, 3, 4]
  expect four_bytes(4) == [5, 6, 0xff, 0xff]
}

test "a torn erase leaves part of the sector as it was" {
  Flash.program(126, [1, 2, 3, 4])
  Flash.cut_power(0, :last_half)
  expect Flash.erase(0) fails :power_lost
  Flash.restore_power()
  expect four_bytes(126) == [1, 2, 0xff, 0xff]
}

test "a torn write only clears bits that the whole write would" (seed: u32, bytes: [u8; 4]) {
  Flash.cut_power(0, :random_bits(seed))
  expect Flash.program(0, bytes) fails :power_lost
  Flash.restore_power()
  for at, byte in four_bytes(0) { expect (byte & bytes[at]) == bytes[at] }
}
