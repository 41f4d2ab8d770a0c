// How a chip is divided. After the two copies of the boot record come the two slots, and each slot
// has its firmware and then two banks for its records.
import ./bank { Bank }
import ./boot_record { Selection, Side, boot_sectors }
import ./failures { Refused }
import ./flash { Flash, Geometry }

// Records may fill half of a bank's sectors, so with fewer it would hold none.
const min_bank_sectors = 2

pub type Partition {
  pub readonly geometry: Geometry,
  pub readonly firmware_sectors: Size,
  bank_sectors: Size,
}
  claim @bank_sectors >= min_bank_sectors
  claim boot_sectors + 2 * @firmware_sectors + 4 * @bank_sectors <= @geometry.sector_count

// Gives the records all that the firmware doesn't need. Returns none if that's too little.
pub fn Partition.new(geometry: Geometry, firmware_sectors: Size) -> Partition? {
  bank_sectors = (geometry.sector_count - boot_sectors - 2 * firmware_sectors) / 4
  if bank_sectors < min_bank_sectors { return none }
  Partition { geometry, firmware_sectors, bank_sectors }
}

pub fn Partition.of_chip(firmware_sectors: Size) -> Partition {
  Partition.new(Flash.geometry(), firmware_sectors) else fail Refused.chip_too_small
}

pub fn Partition.first_sector(self, slot: Side) -> Size {
  if slot is :a { boot_sectors } else { boot_sectors + @firmware_sectors + 2 * @bank_sectors }
}

pub fn Partition.firmware_address(self, slot: Side) -> Int {
  @first_sector(slot) * @geometry.sector_size
}

pub fn Partition.firmware_size(self) -> Int { @firmware_sectors * @geometry.sector_size }

pub fn Partition.bank(self, slot: Side, bank: Side) -> Bank {
  records_start = @first_sector(slot) + @firmware_sectors
  first_sector = if bank is :a { records_start } else { records_start + @bank_sectors }
  Bank { geometry: @geometry, first_sector, sector_count: @bank_sectors }
}

pub fn Partition.records_of(self, release: Selection) -> Bank { @bank(release.slot, release.bank) }

pub type Region = firmware(Side) | bank(Side, Side)

pub spec fn Partition.covers(self, region: Region, sector: Int) -> Bool {
  match region {
    :firmware(slot) => 0 <= sector - @first_sector(slot) < @firmware_sectors
    :bank(slot, bank) =>
      0 <= sector - @bank(slot, bank).first_sector < @bank(slot, bank).sector_count
  }
}

pub spec fn Partition.is_in_a_bank(self, sector: Int) -> Bool {
  @covers(:bank(:a, :a), sector)
    or @covers(:bank(:a, :b), sector)
    or @covers(:bank(:b, :a), sector)
    or @covers(:bank(:b, :b), sector)
}

// Each region is on the chip, and shares no sector with another or with the boot record.
pub proof fn regions_are_apart(partition: Partition, one: Region, other: Region, sector: Int) {
  require partition.covers(one, sector)

  claim 2 <= sector < partition.geometry.sector_count
  claim one == other or not partition.covers(other, sector)
}
