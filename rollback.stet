// A two-slot firmware updater. It migrates stored records for a trial release, and carries the
// trial's changes back if it fails.

pub module

import ./boot_record { BootRecord }
import ./columns { Codec }
import ./failures { Damaged, Refused }
import ./firmware
import ./flash { Flash, FlashFault }
import ./layout { BadLayout }
import ./partition { Partition }
import ./record_log { RecordLog }

pub type Release = firmware.Release

// Sets up a chip with its first release, and no records. Each slot gets `firmware_size` bytes for
// an image and its manifest, and the rest of the chip is for records.
pub fn provision(release: Release, firmware_size: Size)
    fails Damaged | Refused | FlashFault | BadLayout uses Flash {
  layout.check_layout(release.fields)
  if boot_record.load() is not none { fail Refused.already_provisioned }
  firmware_sectors = firmware_size.ceil_div(Flash.geometry().sector_size)
  partition = Partition.of_chip(firmware_sectors)

  active = firmware.write(partition, :a, release)
  var log =
    RecordLog.new(partition.bank(active.slot, active.bank), Codec.new(release.fields).record_size)
  log.restart_at(0)
  boot_record.commit(BootRecord { firmware_sectors: u32(firmware_sectors), active })
}

// The firmware that the boot loader is to run.
pub data Start { version: u32, image_address: Int, image_size: Int }

// The boot loader calls this once each time that the kiosk starts.
pub fn boot() -> Start fails Damaged | Refused | FlashFault uses Flash {
  record = boot_record.load()?.record else fail Refused.no_boot_record
  partition = Partition.of_chip(record.firmware_sectors)
  active = record.active
  if not firmware.is_intact(partition, active) { fail Damaged.firmware }

  Start {
    version: firmware.read_manifest(partition, active).version,
    image_address: partition.firmware_address(active.slot),
    image_size: active.image.size,
  }
}
