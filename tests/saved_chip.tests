// A kiosk's boot loader and its releases are built at different times, so every version of this
// package has to read what the others wrote. Don't make saved_chip.hex again to pass this test.
import bytes { Bytes }
import crc
import rollback
import rollback/flash { Flash, Geometry }
import rollback/simulated { SimulatedFlash }
import ./helpers/first_version { saved_contents }
import ./helpers/kiosk { first_bag, second_bag }
import ./helpers/tampering { manifest_addresses }

with Flash = SimulatedFlash.new(Geometry { sector_size: 256, sector_count: 14, write_size: 8 })

test "a trial that the package's first version began goes on, and falls back" {
  contents = saved_contents()
  for sector in 0..14 { Flash.program(sector * 256, contents.chunk(sector, 256)) }

  expect rollback.boot().status == :on_trial
  var store = kiosk.open_second()
  expect store.ids() == [1, 3] and store.get(1) == second_bag("KHAN", "SARA", 20)
  store.put(4, second_bag("OMAR", "", 9))
  rollback.reject()

  expect rollback.boot().status == :fell_back_from(2)
  store = kiosk.open_first()
  expect store.ids() == [1, 3, 4]
  expect store.get(1) == first_bag("KHAN/SARA", 20)
  expect store.get(3) == first_bag("LEE/MIN", 30)
  expect store.get(4) == first_bag("OMAR", 9)
}

test "a chip that has no geometry recorded isn't held to that of a later caller" {
  var contents = saved_contents()
  for sector_count in [15, 14] {
    with Flash = SimulatedFlash.new(Geometry { sector_size: 256, sector_count, write_size: 8 }) {
      for sector in 0..14 { Flash.program(sector * 256, contents.chunk(sector, 256)) }
      expect rollback.boot().status == :on_trial
      contents = Flash.bytes
    }
  }
}

// The boot record as the first version declares it. Don't change these to pass the test below.
type Side = a | b
data Fingerprint { size: u32, checksum: u32 }
data Selection { slot: Side, image: Fingerprint, manifest: Fingerprint, bank: Side }
data Trial { previous: Selection, journal_start: u32, kept_sectors: u32, starts_left: u32 }
type Phase = confirmed | on_trial(Trial) | falling_back(Trial) | fell_back(u32)
data BootRecord is Bytes { firmware_sectors: u32, active: Selection, phase: Phase = :confirmed }

fn phase_for_first_version() -> Phase? {
  page = Flash.bytes[..256]
  expect page.load_le32(0) == crc.crc32c(0, page[4..])
  var at = 12
  bytes.try_decode_at<BootRecord>(page, edit at)?.phase
}

test "the package's first version can read each boot record that this one writes" {
  rollback.provision(kiosk.first_release(), kiosk.firmware_size)
  expect phase_for_first_version() is some(:confirmed)
  _ = kiosk.start_trial(1)
  expect phase_for_first_version() is some(:on_trial(_))
  rollback.reject()
  expect phase_for_first_version() is some(:falling_back(_))
  for address in manifest_addresses(Flash.bytes, "second image") { Flash.flip_bit(address) }
  expect rollback.boot(:skip).status == :trial_changes_lost
  expect phase_for_first_version() is some(:fell_back(_))
}
