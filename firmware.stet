// A slot's firmware: the image, and after it a manifest that describes its records. So the boot
// loader can convert a trial's records back without running any of the trial's code.
import bytes { Bytes }
import crc
import ./boot_record { Fingerprint, Selection, Side }
import ./failures { Damaged, Refused }
import ./flash { Flash }
import ./layout { Field }
import ./migration { Step }
import ./partition { Partition }

pub data Release {
  version: u32,
  image: [u8],
  fields: [Field],
  // How its records are made from those of the release that installs it.
  steps: [Step] = [],
}

pub data Manifest is Bytes { version: u32, fields: List<Field>, steps: List<Step> }

// Writes a release to a slot, and reads it back. Its records are to go in the slot's first bank.
pub fn write(partition: Partition, slot: Side, release: Release) -> Selection {
  claim if succeeds { result.slot == slot and result.bank == :a }

  Release { version, image, fields, steps } = release
  manifest = bytes.encode(Manifest { version, fields, steps })
  if image.size + manifest.size > partition.firmware_size() { fail Refused.firmware_too_large }
  flash.write_sectors(partition.first_sector(slot), image + manifest)

  selection = Selection {
    slot,
    image: fingerprint(image),
    manifest: fingerprint(manifest),
    bank: :a,
  }

  if not is_intact(partition, selection) { fail Damaged.firmware }
  selection
}

fn fingerprint(contents: [u8]) -> Fingerprint {
  Fingerprint { size: u32(contents.size), checksum: crc.crc32c(0, contents) }
}

// Says whether the slot holds the very image and manifest that were selected.
pub fn is_intact(partition: Partition, selection: Selection) -> Bool {
  address = partition.firmware_address(selection.slot)
  is_at(address, selection.image) and is_at(address + selection.image.size, selection.manifest)
}

fn is_at(address: Int, expected: Fingerprint) -> Bool {
  var buffer = [u8(0); 4096], checksum: u32 = 0
  size = Int(expected.size)
  for done in 0..size by buffer.size {
    edit part = buffer[..min(buffer.size, size - done)]
    Flash.read(address + done, edit part)
    checksum = crc.crc32c(checksum, part)
  }

  checksum == expected.checksum
}

pub fn read_manifest(partition: Partition, selection: Selection) -> Manifest {
  var encoded = List.filled(selection.manifest.size, u8(0))
  Flash.read(partition.firmware_address(selection.slot) + selection.image.size, edit encoded)
  if fingerprint(encoded) != selection.manifest { fail Damaged.firmware }
  bytes.try_decode<Manifest>(encoded) else fail Damaged.firmware
}
