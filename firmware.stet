// A slot's firmware: the image, and after it a manifest that describes its records. So the boot
// loader can convert a trial's records back without running any of the trial's code.
//
// The manifest is stored twice. A trial with a damaged image can fall back, but one without a
// manifest couldn't.
import bytes { Bytes }
import crc
import ./boot_record { Fingerprint, Selection, Side }
import ./failures { Damaged, Refused }
import ./flash { Flash, chip_has }
import ./layout { Field }
import ./migration { Step }
import ./partition { Partition }

pub data Release {
  version: u32,
  image: [u8],
  fields: [Field],
  // How its records are made from those of the release that installs it.
  steps: [Step] = [],
}

pub data Manifest is Bytes { version: u32, fields: List<Field>, steps: List<Step> }

// Writes a release to a slot, and reads it back. Its records are to go in the slot's first bank.
pub fn write(partition: Partition, slot: Side, release: Release) -> Selection {
  claim if succeeds { result.slot == slot and result.bank == :a }

  // It only touches that slot's firmware area.
  spec chip = partition.geometry
  claim before Flash.erase(sector) {
    not chip_has(chip) or partition.covers(:firmware(slot), sector)
  }

  claim before Flash.program(address, written) {
    not chip_has(chip) or partition.covers(:firmware(slot), chip.sector_of(address, written.size))
  }

  Release { version, image, fields, steps } = release
  manifest = bytes.encode(Manifest { version, fields, steps })
  if image.size + 2 * manifest.size > partition.firmware_size() { fail Refused.firmware_too_large }

  // Only the image's last sector is joined to the manifests, to avoid a copy of all of it.
  sector_size = Flash.geometry().sector_size
  whole_sectors = image.size / sector_size
  rest = concat([image[whole_sectors * sector_size..], manifest, manifest])
  prove (whole_sectors * sector_size).ceil_div(sector_size) == whole_sectors
  prove if sector_size == partition.geometry.sector_size {
    whole_sectors + rest.size.ceil_div(sector_size) <= partition.firmware_sectors
  }

  flash.write_sectors(partition.first_sector(slot), image[..whole_sectors * sector_size])
  flash.write_sectors(partition.first_sector(slot) + whole_sectors, rest)

  selection = Selection {
    slot,
    image: fingerprint(image),
    manifest: fingerprint(manifest),
    bank: :a,
  }

  if not is_intact(partition, selection) { fail Damaged.firmware }
  selection
}

fn fingerprint(contents: [u8]) -> Fingerprint {
  Fingerprint { size: u32(contents.size), checksum: crc.crc32c(0, contents) }
}

// Says whether the slot holds the very image and manifest that were selected.
pub fn is_intact(partition: Partition, selection: Selection) -> Bool {
  has_image(partition, selection) and has_manifest(partition, selection)
}

pub fn has_manifest(partition: Partition, selection: Selection) -> Bool {
  find_manifest(partition, selection) is not none
}

fn has_image(partition: Partition, selection: Selection) -> Bool {
  var buffer = [u8(0); 4096], checksum: u32 = 0
  size = Int(selection.image.size)
  for done in 0..size by buffer.size {
    edit part = buffer[..min(buffer.size, size - done)]
    Flash.read(partition.firmware_address(selection.slot) + done, edit part)
    checksum = crc.crc32c(checksum, part)
  }

  checksum == selection.image.checksum
}

pub fn read_manifest(partition: Partition, selection: Selection) -> Manifest {
  find_manifest(partition, selection) else fail Damaged.firmware
}

fn find_manifest(partition: Partition, selection: Selection) -> Manifest? {
  var encoded = List.filled(selection.manifest.size, u8(0))
  first = partition.firmware_address(selection.slot) + selection.image.size
  for address in [first, first + encoded.size] {
    Flash.read(address, edit encoded)
    if fingerprint(encoded) == selection.manifest { return bytes.try_decode<Manifest>(encoded) }
  }

  none
}
