import ./flash { Geometry }
import ./simulated { SimulatedFlash, Tear }

with Flash = SimulatedFlash.new(Geometry { sector_size: 256, sector_count: 2 })

fn numbered(number: u32) -> BootRecord {
  empty = Fingerprint { size: 0, checksum: 0 }
  active = Selection { slot: :a, image: empty, manifest: empty, bank: :a }
  BootRecord { firmware_sectors: number, active }
}

fn any_tear() -> Tear {
  each(Tear.nothing, :first_half, :last_half, :random_bits(1), :everything)
}

test "a new chip has no boot record" { expect load() is none }

test "a boot record reads back" (record: BootRecord) {
  commit(record)
  expect load()?.record == record
}

test "the largest boot record fits its page" {
  most = u32.max_value()
  large = Fingerprint { size: most, checksum: most }
  active = Selection { slot: :a, image: large, manifest: large, bank: :a }
  previous = Selection { ..active, slot: :b }
  trial = Trial { previous, journal_start: most, kept_sectors: most, starts_left: most }
  record = BootRecord { firmware_sectors: most, active, phase: :on_trial(trial) }
  commit(record)
  expect load()?.record == record
}

test "after two power cuts in a row, the record is one that was committed or being committed" {
  commit(numbered(0))
  commit(numbered(1))
  for number in [u32(2), 3] {
    Flash.cut_power(each(0..4), any_tear())
    expect commit(numbered(number)) fails :power_lost
    Flash.restore_power()
  }

  expect load() is some(found) and [numbered(1), numbered(2), numbered(3)].has(found.record)
}

test "a damaged copy is mended from the other" {
  commit(numbered(1))
  commit(numbered(2))
  for address in [20, 276, 0] {
    Flash.flip_bit(address)
    expect load()?.record == numbered(2)
  }
}

test "a record is current until another is committed" {
  first = commit(numbered(1))
  expect first.is_current()
  second = commit(numbered(1))
  expect second.is_current() and not first.is_current()
}

test "after a torn commit, the record before it only looks current if a start would find it" {
  first = commit(numbered(1))
  Flash.cut_power(each(0..4), any_tear())
  expect commit(numbered(2)) fails :power_lost
  Flash.restore_power()
  expect not first.is_current() or load()?.record == numbered(1)
}

test "a record doesn't become current again after many commits" {
  first = commit(numbered(1))
  for _ in 0..300 {
    expect commit(numbered(1)).is_current() and not first.is_current()
  }
}

test "no damaged byte of either copy makes an earlier record look current" {
  var earlier = List<Committed>()
  for _ in 0..each(1..=3) { earlier.push(commit(numbered(1))) }
  commit(numbered(2))
  for address in 0..2 * 256 {
    Flash.flip_bit(address)
    for committed in earlier { expect not committed.is_current() }
    Flash.flip_bit(address)
  }
}
