import ./flash { Geometry }
import ./simulated { SimulatedFlash, Tear }

const geometry = Geometry { sector_size: 256, sector_count: 5, write_size: 64 }

with Flash = SimulatedFlash.new(geometry)

// It has three sectors of four cells.
fn small_log(record_size: Size = 1) -> RecordLog {
  RecordLog.new(Bank { geometry, first_sector: 1, sector_count: 3 }, record_size)
}

fn log_of(ids: [u8]) -> RecordLog {
  var log = small_log()
  log.restart_at(0)
  for id in ids { log.add(id, [id]) }
  log.flush()
  log
}

fn saved_ids() -> List<u64> {
  var log = small_log()
  log.index().keys().sorted()
}

test "a scan finds the latest version of each record that wasn't removed" {
  var log = log_of([1, 2, 3, 4, 5])
  log.add(2, none)
  log.add(1, [9])
  log.flush()

  var reopened = small_log()
  cells = reopened.index()
  expect cells.keys().sorted() == [1, 3, 4, 5] and reopened.end == 7
  expect reopened.load(cells[1]) == [9]
}

test "nothing of a bank's earlier log shows through" {
  _ = log_of(List.filled(12, u8(99)))
  count = each(0..=12)
  _ = log_of(List.filled_by(count, id => u8(id)))
  expect saved_ids() == List.filled_by(count, id => u64(id))
}

// This has a fourth sector, so that starting the second takes an erase too.
fn longer_log_of(ids: [u8]) -> RecordLog {
  var log = log_of(ids)
  log.bank.sector_count = 4
  log
}

test "a log carries on past a torn cell" {
  var log = longer_log_of([1, 2, 3, 4])
  Flash.cut_power(each(0, 1), each(Tear.nothing, :first_half, :last_half, :random_bits(1)))
  log.add(5, [5])
  expect log.flush() fails :power_lost
  Flash.restore_power()

  expect log.index().size == 4
  log.add(6, [6])
  log.flush()
  expect saved_ids() == [1, 2, 3, 4, 6]
}

test "a log that's restarted at a later sector keeps what's before it" {
  var log = log_of([1, 2])
  for id in [u8(3), 4] {
    log.restart_at(1)
    log.add(id, [id])
    log.flush()
  }

  expect saved_ids() == [1, 2, 4]
}

test "a log stays inside its bank" {
  Flash.program(1024, [0; 64])
  var log = log_of(List.filled(12, u8(1)))
  expect log.add(2, [2]) fails :full
  expect is_erased(Flash.bytes[..256]) and Flash.bytes[1024] == 0
}

test "a record may fill a sector, apart from its header" {
  expect small_log(243) succeeds
  expect small_log(244) fails :record_too_large
}

// This chip can write single bytes, so its cells have no padding.
const bytewise = Bank {
  geometry: Geometry { sector_size: 256, sector_count: 1 },
  first_sector: 0,
  sector_count: 1,
}

fn cell_for(id: u64, record: [u8], is_removal: Bool) -> List<u8> {
  var chip = SimulatedFlash.new(bytewise.geometry), log = RecordLog.new(bytewise, record.size)
  with Flash = edit chip {
    log.add(id, if is_removal { none } else { record })
    log.flush()
  }

  chip.bytes[..log.cell_size]
}

fn changes_in(cells: [u8], record_size: Size) -> List<LoggedChange> {
  var changes = List<LoggedChange>(), log = RecordLog.new(bytewise, record_size)
  with Flash = SimulatedFlash.new(bytewise.geometry) {
    Flash.program(0, cells)
    log.scan(0, :stop, change => changes.push(change))
  }

  changes
}

test "a cell that's torn at any byte isn't taken for a change" {
  record = List.filled(each(0, 1, 2, 3, 4, 5, 8, 19, 51), each(u8(0), 1, 0xff))
  whole = cell_for(each(0, 7, 0xffff_ffff, u64.max_value()), record, each(false, true))
  expect changes_in(whole, record.size).size == 1

  blank = List.filled(whole.size, flash.erased)
  for at in 0..whole.size {
    for torn in [concat([whole[..at], blank[at..]]), concat([blank[..at], whole[at..]])] {
      expect torn == whole or changes_in(torn, record.size).is_empty()
    }
  }
}

test "damage is noticed in every byte of the largest cell" {
  var log = small_log(243)
  log.restart_at(0)
  for id in [u64(1), 2] { log.add(id, [7; 243]) }
  log.flush()
  for address in 256..512 {
    Flash.flip_bit(address)
    expect log.load(0) fails :records
    expect log.index() fails :records
    Flash.flip_bit(address)
  }
}

test "a place where a write may have been torn doesn't excuse damage after it" {
  var log = log_of([1])
  log.restart_at(1)
  log.add(2, [2])
  if each(false, true) { log.flush() }
  log.add(3, [3])
  log.flush()
  Flash.flip_bit(512)
  expect saved_ids() fails :records
}

test "whichever cells are damaged, a scan says so, unless it's only the last" {
  _ = log_of([0, 1, 2, 3, 4, 5])
  chosen = each(0..64)  // It has a bit for each cell.
  offset = each(0, cell_format.id_offset, cell_format.flags_offset, record_offset, 63)
  for cell in 0..6 {
    if ((chosen >> cell) & 1) == 1 { Flash.flip_bit(256 + 64 * cell + offset) }
  }

  match chosen {
    0 => expect saved_ids() == [0, 1, 2, 3, 4, 5]
    0b100000 => expect saved_ids() == [0, 1, 2, 3, 4]
    else => expect saved_ids() fails :records
  }
}

test "torn writes in a row are never taken for damage" (tears: [Tear; 5]) {
  var log = longer_log_of([1])
  for tear in tears {
    // A sector's first write erases a later sector before it programs.
    Flash.cut_power(if log.end % 4 == 0 { 1 } else { 0 }, tear)
    log.add(2, [2])
    expect log.flush() fails :power_lost
    Flash.restore_power()
    expect log.index().has(1)
  }
}

test "whatever a power cut has left past the kept sector, a trimmed log can be filled" {
  _ = log_of(List.filled_by(12, id => u8(id)))
  var rest = copy Flash.bytes[2 * 256..4 * 256]
  for cell in 0..6 {
    match each(0..3) {
      0 => rest.chunk(cell, 64).fill(0xff)
      1 => rest.chunk(cell, 64)[32..].fill(0xff)
      else => {}
    }
  }

  flash.write_sectors(2, rest)
  on_damage = each(OnDamage.all)
  var log = small_log()
  log.trim(1, on_damage)
  var expected = log.index(on_damage).keys()
  expect expected[..4] == [0, 1, 2, 3]
  while not log.is_full() {
    expected.push(100 + u64(log.end))
    log.add(100 + u64(log.end), [0])
    log.flush()
    expect log.index(on_damage).keys() == expected
  }
}

fn batch_of(first: u8, count: Int) -> Changes {
  var changes = Changes()
  for id in first..first + u8(count) { changes[id] = [id] }
  changes
}

fn reopened_log() -> RecordLog {
  var log = small_log()
  _ = log.index()
  log.prepare_to_add()
  log
}

test "a batch goes in the last sector if it fits there, and otherwise in the next ones" {
  (saved, count, first) = each((0, 1, 2), (0, 2, 5), (1, 1, 5), (3, 6, 5), (4, 1, 6), (4, 2, 9))
  var log = log_of(List.filled(saved, u8(1)))
  expect log.save_batch(batch_of(10, count)) == first
  expect log.end == first + count + 1 and reopened_log().end == log.end
  for at in 0..count { expect log.load(Cell(first + at)) == [u8(10 + at)] }
}

test "a batch needs room for its notice, its gate and its last change again" {
  expect log_of([1, 2, 3]).has_room_for(batch_of(10, 6))
  expect not log_of([1, 2, 3]).has_room_for(batch_of(10, 7))
  expect log_of([1; 8]).has_room_for(batch_of(10, 1))
  expect not log_of([1; 9]).has_room_for(batch_of(10, 1))
}

// Cuts the power in a batch, if there's room for one. The log has to have all of it or none.
fn cut_batch(edit chip: SimulatedFlash, changes: Changes, after: Size, tear: Tear) {
  (log, earlier) = with Flash = edit chip { (reopened_log(), saved_ids()) }
  if not log.has_room_for(changes) { return }

  var writer = log, was_cut = false
  chip.cut_power(after, tear)
  _ = with Flash = edit chip { writer.save_batch(changes) } catch :power_lost { was_cut = true }
  chip.restore_power()
  with Flash = edit chip {
    expect saved_ids() == earlier + changes.keys() or (was_cut and saved_ids() == earlier)

    // It may only go on if it ends where it would after a restart.
    expect not writer.is_current() or writer.end == reopened_log().end
  }
}

test "after cuts in two batches, each is whole or absent, and stays so as the log is filled" {
  var chip = SimulatedFlash.new(geometry)
  with Flash = edit chip {
    _ = log_of(List.filled(12, u8(99)))
    _ = log_of(List.filled(each(0, 1, 3, 4), u8(1)))
  }

  for first in [u8(10), 20] {
    tear = each(Tear.nothing, :first_half, :last_half, :random_bits(1))
    cut_batch(edit chip, batch_of(first, each(1, 4)), each(0..8), tear)
  }

  with Flash = take chip {
    var expected = saved_ids(), log = reopened_log()
    while not log.is_full() {
      expected.push(100 + u64(log.end))
      log.add(100 + u64(log.end), [0])
      log.flush()
      expect saved_ids() == expected
      log = reopened_log()
    }
  }
}

// Versions from before the bad-bit fixes leave such a log.
test "a log that has only one blank sector after it is given a second" {
  _ = log_of(List.filled(12, u8(99)))
  third_sector = copy Flash.bytes.chunk(3, 256)
  _ = log_of(List.filled(each(1, 4), u8(1)))
  Flash.program(3 * 256, third_sector)

  var log = reopened_log()
  for id in 2..10 {
    log.add(u64(id), [0])
    log.flush()
    expect saved_ids() == List.filled_by(id, at => u64(at + 1))
    expect log.bank.is_cut_off(log.used_sectors())
  }
}
