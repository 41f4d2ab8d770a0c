// An append-only log of changes to records, in one bank of flash.
//
// Each change is a cell, and each sector holds a whole number of cells. The log ends at the first
// sector that starts with a blank cell. The bank's margin is always erased ahead of the sector
// that's being filled.
//
// This file has the log and how it's added to. Its parts read it, get past bad bits and save
// batches.
part record_log/scanning, record_log/bad_bits, record_log/batches

import ./bank { Bank, margin_sectors }
import ./cell_format { follows_tear, id_in, is_removal, is_sealed, is_spacer, record_offset }
import ./failures { Damaged, OnDamage, Refused }
import ./flash { Flash, is_erased, is_nearly_erased }

// A cell's position in its log.
pub type Cell = u32

pub type RecordLog {
  pub readonly bank: Bank,
  pub readonly record_size: Size,
  cell_size: Size,
  cells_per_sector: Size,
  // This many cells are known to have been saved in full, so none of them is torn or unused.
  whole_cells: Cell,
  pub readonly end: Cell = 0,
  may_end_torn: Bool = false,
  // The margin isn't blank, so the next write has to erase it. An interrupted batch leaves cells
  // there, and versions from before the bad-bit fixes only kept its first sector blank.
  must_erase_margin: Bool = false,
  // The log goes on past a cell that has only one zero bit. If that heals, it may hide what
  // follows.
  pub readonly has_weak_cell: Bool = false,
  // The bytes of the cells that were added since the last flush, which are all in one sector.
  unsaved: List<u8> = [],
  // The cell that was read last.
  loaded: List<u8>,
} where cells_per_sector >= 1
  claim @cell_size >= record_offset + @record_size
  claim @cells_per_sector * @cell_size <= @bank.geometry.sector_size
  // The unsaved cells are whole, and all belong in one of the bank's sectors.
  claim @unsaved.size == @unsaved_cells() * @cell_size and @saved_end() >= 0
  claim @unsaved.is_empty() or @end <= @bank.sector_count * @cells_per_sector
  claim @saved_end() % @cells_per_sector + @unsaved_cells() <= @cells_per_sector
  claim every method except [load] { @has_shape_of(old self) }
  // A log only writes and erases inside its bank, and no write crosses a sector.
  claim every method except [load] {
    before Flash.program(address, bytes) {
      (old @bank).has((old @bank).geometry.sector_of(address, bytes.size))
    }
  }
  claim every method except [load] {
    before Flash.erase(sector) { (old @bank).has(sector) }
  }
  // Only `restart_at` and `trim` write over or erase a cell that has been saved.
  claim every pub method except [load, restart_at, trim, scan, index, removals] {
    @open_sector() >= (old self).open_sector() and @saved_end() >= (old self).saved_end()
  }
  claim every pub method except [load, restart_at, trim] {
    before Flash.program(address, _) { (old self).is_past_saved(address) }
  }
  claim every pub method except [load, restart_at, trim] {
    before Flash.erase(sector) {
      (old self).is_past_saved(sector * (old @bank).geometry.sector_size)
    }
  }

spec fn RecordLog.has_shape_of(self, other: RecordLog) -> Bool {
  @bank == other.bank
    and @record_size == other.record_size
    and @cell_size == other.cell_size
    and @cells_per_sector == other.cells_per_sector
}

spec fn RecordLog.unsaved_cells(self) -> Int { @unsaved.size / max(@cell_size, 1) }

spec fn RecordLog.saved_end(self) -> Int { @end - @unsaved_cells() }

// The sector that the next write goes to.
pub spec fn RecordLog.open_sector(self) -> Int {
  @bank.first_sector + @saved_end() / @cells_per_sector
}

spec fn RecordLog.is_past_saved(self, address: Int) -> Bool {
  address >= @open_sector() * @bank.geometry.sector_size
    and every cell in 0..@saved_end() { @address(cell) + @cell_size <= address }
}

// This doesn't touch the flash, so follow it with `scan` or `restart_at`.
pub fn RecordLog.new(bank: Bank, record_size: Size, whole_cells: Cell = 0) -> RecordLog {
  cell_size = (record_offset + record_size).round_up(bank.geometry.write_size)
  cells_per_sector = bank.geometry.sector_size / cell_size
  if cells_per_sector == 0 { fail Refused.record_too_large }
  RecordLog {
    bank,
    record_size,
    cell_size,
    cells_per_sector,
    whole_cells,
    loaded: List.filled(cell_size, u8(0)),
  }
}

pub fn RecordLog.is_full(self) -> Bool { @end >= @room_after(0) }

// The most records that a bank should hold. With half of it spare, a compaction never copies more
// records than there have been writes since the last.
pub fn RecordLog.capacity(self) -> Int { @bank.sector_count / 2 * @cells_per_sector }

// Says whether the log on the flash still ends where this one does.
pub fn RecordLog.is_current(edit self) -> Bool { @is_full() or @is_unused(@end) }

pub fn RecordLog.used_sectors(self) -> Size {
  claim @end <= result * @cells_per_sector

  Int(@end).ceil_div(@cells_per_sector)
}

// How many cells there are after that many sectors.
pub fn RecordLog.room_after(self, sectors: Size) -> Int {
  (@bank.sector_count - sectors) * @cells_per_sector
}

fn RecordLog.address(self, cell: Int) -> Int {
  sector = @bank.first_sector + cell / @cells_per_sector
  sector * @bank.geometry.sector_size + cell % @cells_per_sector * @cell_size
}

// Reads the record in a cell that was saved in full.
pub fn RecordLog.load(edit self, cell: Cell) -> edit [u8] fails flash.FlashFault | Damaged {
  Flash.read(@address(cell), edit @loaded)
  if not is_sealed(@loaded) { fail Damaged.records }
  @loaded[record_offset..record_offset + @record_size]
}

// The last cell in these bytes is whole, and has that id with that record, or with none its
// removal.
pub spec fn RecordLog.is_last_in(self, cells: [u8], id: u64, record: [u8]?) -> Bool {
  cells.size >= @cell_size
    and cell_format.has_change(cells[cells.size - @cell_size..], id, record, @record_size)
}

// Keeps that many sectors of the log, and discards whatever follows them.
pub fn RecordLog.restart_at(edit self, kept_sectors: Size) {
  require kept_sectors < @bank.sector_count

  claim before Flash.erase(sector) { 0 <= sector - (old @bank).first_sector - kept_sectors <= 1 }
  claim if succeeds { @open_sector() == @bank.first_sector + kept_sectors }

  @bank.cut_off(kept_sectors)
  @end = Cell(kept_sectors * @cells_per_sector)
  @unsaved.clear()
  @may_end_torn = kept_sectors > 0
  @must_erase_margin = false
}

// Adds a record, or with none its removal. It may not be on the flash until `flush` returns.
pub fn RecordLog.add(edit self, id: u64, record: [u8]?) -> ignorable Cell {
  claim if fails Refused(why) { why is :full and (old self).is_full() }
  claim if succeeds {
    result == old @end and @end == result + 1 and @is_last_in(@unsaved, id, record)
  }

  if @is_full() { fail Refused.full }
  if Int(@end) % @cells_per_sector == 0 { @flush() }
  start = @unsaved.size
  @unsaved.grow_by(@cell_size, 0)
  cell_format.fill(edit @unsaved[start..], id, record, @record_size, start == 0 and @may_end_torn)
  cell = @end
  @end += 1
  cell
}

pub fn RecordLog.flush(edit self) {
  claim @unsaved.is_empty() and @end == if succeeds { old @end } else { (old self).saved_end() }

  claim if succeeds and not (old @unsaved).is_empty() {
    last Flash.program(address, bytes) returned _
      and address == @address((old self).saved_end())
      and bytes == old @unsaved
  }

  if @unsaved.is_empty() { return }
  first = Cell(Int(@end) - @unsaved.size / @cell_size)
  @append(first, @unsaved) catch fault {
    @end = first
    @unsaved.clear()
    fail fault
  }

  @unsaved.clear()
  @may_end_torn = false
  @must_erase_margin = false
}

// Writes cells at the end of what's been saved.
fn RecordLog.append(self, first: Int, cells: [u8]) {
  if @must_erase_margin { @bank.cut_off(first.ceil_div(@cells_per_sector)) }
  @erase_ahead_of(first)
  Flash.program(@address(first), cells)
}

fn RecordLog.erase_ahead_of(self, cell: Int) {
  if cell % @cells_per_sector == 0 { @bank.extend_margin(cell / @cells_per_sector) }
}
