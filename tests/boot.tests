import rollback { Release }
import rollback/flash { Flash, Geometry }
import rollback/layout { text }
import rollback/simulated { SimulatedFlash }
import ./helpers/cuts { tears }
import ./helpers/kiosk { firmware_size, first_release }

with Flash = SimulatedFlash.new(kiosk.geometry)

test "a provisioned chip starts its release" {
  image = List.filled_by(each(0, 1, 64, 256, 300), at => u8.wrap(at))
  rollback.provision(Release { ..first_release(), image }, firmware_size)
  start = rollback.boot()
  expect start.version == 1
  expect Flash.bytes[start.image_address..][..start.image_size] == image
}

test "a chip is provisioned once" {
  expect rollback.boot() fails :no_boot_record
  rollback.provision(first_release(), firmware_size)
  expect rollback.provision(first_release(), firmware_size) fails :already_provisioned
}

test "a release that doesn't fit is refused" {
  release = first_release()
  expect rollback.provision(release, 7 * 256) fails :chip_too_small
  expect rollback.provision(Release { ..release, image: [0; 500] }, 512) fails :firmware_too_large
  expect rollback.provision(
    Release { ..release, fields: [text("a", 250)] },
    512,
  ) fails :record_too_large
  expect rollback.provision(
    Release { ..release, fields: [text("a", 1), text("a", 1)] },
    512,
  ) fails :repeated_name("a")
  expect rollback.provision(release, 6 * 256) succeeds
}

test "a damaged image isn't started" {
  rollback.provision(first_release(), firmware_size)
  start = rollback.boot()
  Flash.flip_bit(start.image_address + each(0, start.image_size - 1))
  expect rollback.boot() fails :firmware
}

test "provisioning can be tried again after a power cut" {
  Flash.cut_power(each(0..7), tears[each(0..tears.size)])
  expect rollback.provision(first_release(), firmware_size) fails :power_lost
  Flash.restore_power()
  rollback.provision(first_release(), firmware_size) catch :already_provisioned {}
  expect rollback.boot().version == 1
}

test "a chip of one sector is refused as too small"
    with Flash = SimulatedFlash.new(Geometry { sector_size: 4096, sector_count: 1 }) {
  expect rollback.provision(first_release(), firmware_size) fails :chip_too_small
}

test "every call gives an answer on a new chip, however small" {
  sector_count = each(1..=15)
  with Flash = SimulatedFlash.new(Geometry { ..kiosk.geometry, sector_count }) {
    expect rollback.boot() fails :no_boot_record
    expect rollback.reject() fails :no_boot_record
    expect kiosk.open_first() fails :no_boot_record
    if sector_count < 14 {
      expect rollback.provision(first_release(), firmware_size) fails :chip_too_small
    } else {
      expect rollback.provision(first_release(), firmware_size) succeeds
    }
  }
}
