// An append-only log of changes to records, in one bank of flash.
//
// Each change is a cell, and each sector holds a whole number of cells. The log ends at the first
// sector that starts with a blank cell. The bank's margin is always erased ahead of the sector
// that's being filled.
//
// An unused cell may have a bad bit, which may later read well again. So the log is read as if that
// cell were blank, and nothing is written in it or hidden behind it. A store compacts instead.
//
// A batch of changes has to appear all at once, even to a version of the package that knows nothing
// of batches. So it relies only on how every version reads a log: a blank cell hides the rest of
// its sector, one at a sector's start hides the rest of the log, and a torn cell is passed over.
//
//     | notice | gate | first change | ... | last change | last change again |
//
// The notice is written first, so that other open logs see that they're stale. The changes follow,
// hidden by the gate, which is still blank. The gate is written last, and even a torn one lets all
// of them in. It starts the next sector unless they all fit in the notice's. Both of those cells
// are spacers, which read as torn.
import ./bank { Bank, margin_sectors }
import ./cell_format { follows_tear, id_in, is_removal, is_sealed, is_spacer, record_offset }
import ./failures { Damaged, OnDamage, Refused }
import ./flash { Flash, is_erased, is_nearly_erased }

// A cell's position in its log.
pub type Cell = u32

// A change that a scan has found.
pub data LoggedChange { cell: Cell, id: u64, is_removal: Bool }

// What a batch comes to: the last record that it gives each id, or none if it removes that.
pub type Changes = Map<u64, List<u8>?>

pub type RecordLog {
  pub readonly bank: Bank,
  pub readonly record_size: Size,
  cell_size: Size,
  cells_per_sector: Size,
  // This many cells are known to have been saved in full, so none of them is torn or unused.
  whole_cells: Cell,
  pub readonly end: Cell = 0,
  may_end_torn: Bool = false,
  // The margin isn't blank, so the next write has to erase it. An interrupted batch leaves cells
  // there, and versions from before the bad-bit fixes only kept its first sector blank.
  must_erase_margin: Bool = false,
  // The log goes on past a cell that has only one zero bit. If that heals, it may hide what
  // follows.
  pub readonly has_weak_cell: Bool = false,
  // The bytes of the cells that were added since the last flush, which are all in one sector.
  unsaved: List<u8> = [],
  // The cell that was read last.
  loaded: List<u8>,
} where cells_per_sector >= 1
  claim @cell_size >= record_offset + @record_size
  claim @cells_per_sector * @cell_size <= @bank.geometry.sector_size
  // The unsaved cells are whole, and all belong in one of the bank's sectors.
  claim @unsaved.size == @unsaved_cells() * @cell_size and @saved_end() >= 0
  claim @unsaved.is_empty() or @end <= @bank.sector_count * @cells_per_sector
  claim @saved_end() % @cells_per_sector + @unsaved_cells() <= @cells_per_sector
  claim every method except [load] { @has_shape_of(old self) }
  // A log only writes and erases inside its bank, and no write crosses a sector.
  claim every method except [load] {
    before Flash.program(address, bytes) {
      (old @bank).has((old @bank).geometry.sector_of(address, bytes.size))
    }
  }
  claim every method except [load] {
    before Flash.erase(sector) { (old @bank).has(sector) }
  }
  // Only `restart_at` and `trim` write over or erase a cell that has been saved.
  claim every pub method except [load, restart_at, trim, scan, index, removals] {
    @open_sector() >= (old self).open_sector() and @saved_end() >= (old self).saved_end()
  }
  claim every pub method except [load, restart_at, trim] {
    before Flash.program(address, _) { (old self).is_past_saved(address) }
  }
  claim every pub method except [load, restart_at, trim] {
    before Flash.erase(sector) {
      (old self).is_past_saved(sector * (old @bank).geometry.sector_size)
    }
  }

spec fn RecordLog.has_shape_of(self, other: RecordLog) -> Bool {
  @bank == other.bank
    and @record_size == other.record_size
    and @cell_size == other.cell_size
    and @cells_per_sector == other.cells_per_sector
}

spec fn RecordLog.unsaved_cells(self) -> Int { @unsaved.size / max(@cell_size, 1) }

spec fn RecordLog.saved_end(self) -> Int { @end - @unsaved_cells() }

// The sector that the next write goes to.
pub spec fn RecordLog.open_sector(self) -> Int {
  @bank.first_sector + @saved_end() / @cells_per_sector
}

spec fn RecordLog.is_past_saved(self, address: Int) -> Bool {
  address >= @open_sector() * @bank.geometry.sector_size
    and every cell in 0..@saved_end() { @address(cell) + @cell_size <= address }
}

// This doesn't touch the flash, so follow it with `scan` or `restart_at`.
pub fn RecordLog.new(bank: Bank, record_size: Size, whole_cells: Cell = 0) -> RecordLog {
  cell_size = (record_offset + record_size).round_up(bank.geometry.write_size)
  cells_per_sector = bank.geometry.sector_size / cell_size
  if cells_per_sector == 0 { fail Refused.record_too_large }
  RecordLog {
    bank,
    record_size,
    cell_size,
    cells_per_sector,
    whole_cells,
    loaded: List.filled(cell_size, u8(0)),
  }
}

pub fn RecordLog.is_full(self) -> Bool { @end >= @room_after(0) }

// The most records that a bank should hold. With half of it spare, a compaction never copies more
// records than there have been writes since the last.
pub fn RecordLog.capacity(self) -> Int { @bank.sector_count / 2 * @cells_per_sector }

// Says whether the log on the flash still ends where this one does.
pub fn RecordLog.is_current(edit self) -> Bool { @is_full() or @is_unused(@end) }

pub fn RecordLog.used_sectors(self) -> Size {
  claim @end <= result * @cells_per_sector

  Int(@end).ceil_div(@cells_per_sector)
}

// How many cells there are after that many sectors.
pub fn RecordLog.room_after(self, sectors: Size) -> Int {
  (@bank.sector_count - sectors) * @cells_per_sector
}

fn RecordLog.address(self, cell: Int) -> Int {
  sector = @bank.first_sector + cell / @cells_per_sector
  sector * @bank.geometry.sector_size + cell % @cells_per_sector * @cell_size
}

// Loads a cell, and says whether it counts as blank.
fn RecordLog.is_unused(edit self, cell: Int) -> Bool {
  Flash.read(@address(cell), edit @loaded)
  is_erased(@loaded) or (is_nearly_erased(@loaded) and not @goes_on_after(cell))
}

// Says whether the log was written on past a cell, as if that were torn. Earlier versions of the
// package did so for a bad bit, and a tear may clear only one bit of a gate.
fn RecordLog.goes_on_after(self, cell: Int) -> Bool {
  var next = cell + 1, bytes = List.filled(@cell_size, u8(0))
  while next < @room_after(0) {
    Flash.read(@address(next), edit bytes)
    if follows_tear(bytes) is some(answer) { return answer }
    if is_erased(bytes) and next % @cells_per_sector == 0 { return false }
    next = if is_erased(bytes) { next.round_up(@cells_per_sector) } else { next + 1 }
  }

  false
}

// Visits the changes from a cell on, oldest first, and finds the end of the log. It passes over a
// cell that a power cut has torn.
pub fn RecordLog.scan(edit self, from: Cell, on_damage: OnDamage, visit: fn(LoggedChange)) {
  var cell = Int(from)
  @end = from
  @unsaved.clear()
  @may_end_torn = false
  @must_erase_margin = false
  @has_weak_cell = false
  while cell < @room_after(0) {
    is_unused = @is_unused(cell)
    is_whole = is_sealed(@loaded)
    if not is_whole and cell < @whole_cells and on_damage is :stop { fail Damaged.records }

    if is_unused {
      if cell % @cells_per_sector == 0 { return }
      cell = cell.round_up(@cells_per_sector)  // `restart_at` leaves such a gap.
      continue
    }

    follows_damage = @may_end_torn and follows_tear(@loaded) == false
    if follows_damage and on_damage is :stop { fail Damaged.records }

    if is_whole {
      visit(LoggedChange { cell: Cell(cell), id: id_in(@loaded), is_removal: is_removal(@loaded) })
    } else if is_nearly_erased(@loaded) {
      @has_weak_cell = true
    }

    cell += 1
    @end = Cell(cell)
    @may_end_torn = not is_whole
  }
}

// Scans the whole log, and returns where each record's latest version is.
pub fn RecordLog.index(edit self, on_damage: OnDamage = :stop) -> Map<u64, Cell> {
  var cells = Map<u64, Cell>()
  @scan(0, on_damage, change => {
    if change.is_removal { cells.swap_remove(change.id) } else { cells[change.id] = change.cell }
  })

  cells
}

// Scans from a cell on, and returns the id of each removal.
pub fn RecordLog.removals(edit self, from: Cell, on_damage: OnDamage) -> Set<u64> {
  var ids = Set<u64>()
  @scan(from, on_damage, change => {
    if change.is_removal { ids.add(change.id) }
  })

  ids
}

// Returns those of the ids that the first sectors may have a record for, whichever bit reads wrong,
// now or later. So a removal doesn't rule an id out, and a broken cell's may be off by one bit.
pub fn RecordLog.may_have(edit self, sectors: Size, ids: Set<u64>) -> Set<u64> {
  var found = Set<u64>()
  for done in 0..sectors {
    for cell in done * @cells_per_sector..(done + 1) * @cells_per_sector {
      if @is_unused(cell) { break }
      is_whole = is_sealed(@loaded)
      if (is_whole and is_removal(@loaded)) or (not is_whole and is_spacer(@loaded)) { continue }

      id = id_in(@loaded)
      if ids.has(id) { found.add(id) }
      if is_whole { continue }
      for bit in 0..64 {
        near = id ^ (u64(1) << bit)
        if ids.has(near) { found.add(near) }
      }
    }
  }

  found
}

// Makes the log safe to add to after a scan, by keeping clear of whatever is past its end.
pub fn RecordLog.prepare_to_add(edit self) {
  if @ends_in_hidden_cells() { @end = Cell(@used_sectors() * @cells_per_sector) }
  @must_erase_margin = not @bank.is_cut_off(@used_sectors())
}

// An interrupted batch leaves these behind its gate, and its notice is then the last cell. They
// can't be erased, since their sector has saved cells too.
pub fn RecordLog.ends_in_hidden_cells(edit self) -> Bool {
  @may_end_torn and @last_sector_hides_cells(@used_sectors(), :stop)
}

// Says whether the log's sectors have nothing but removals and the records of that index, with no
// gap between them. A lone bad bit in what a sector has left over doesn't count.
pub fn RecordLog.has_only(edit self, cells: Map<u64, Cell>) -> Bool {
  sector_size = @bank.geometry.sector_size
  for cell in 0..@end {
    Flash.read(@address(cell), edit @loaded)
    is_latest = cells.get(id_in(@loaded)) == cell
    if not is_sealed(@loaded) or not (is_removal(@loaded) or is_latest) { return false }

    used_cells = Int(cell) % @cells_per_sector + 1
    unused_size = sector_size - used_cells * @cell_size
    if unused_size > 0 and (used_cells == @cells_per_sector or cell + 1 == @end) {
      var unused = List.filled(unused_size, u8(0))
      Flash.read(@address(cell) + @cell_size, edit unused)
      if not is_nearly_erased(unused) { return false }
    }
  }

  true
}

// Reads the record in a cell that was saved in full.
pub fn RecordLog.load(edit self, cell: Cell) -> edit [u8] fails flash.FlashFault | Damaged {
  Flash.read(@address(cell), edit @loaded)
  if not is_sealed(@loaded) { fail Damaged.records }
  @loaded[record_offset..record_offset + @record_size]
}

// The last cell in these bytes is whole, and has that id with that record, or with none its
// removal.
pub spec fn RecordLog.is_last_in(self, cells: [u8], id: u64, record: [u8]?) -> Bool {
  cells.size >= @cell_size
    and cell_format.has_change(cells[cells.size - @cell_size..], id, record, @record_size)
}

// Keeps that many sectors of the log, and discards whatever follows them.
pub fn RecordLog.restart_at(edit self, kept_sectors: Size) {
  require kept_sectors < @bank.sector_count

  claim before Flash.erase(sector) { 0 <= sector - (old @bank).first_sector - kept_sectors <= 1 }
  claim if succeeds { @open_sector() == @bank.first_sector + kept_sectors }

  @bank.cut_off(kept_sectors)
  @end = Cell(kept_sectors * @cells_per_sector)
  @unsaved.clear()
  @may_end_torn = kept_sectors > 0
  @must_erase_margin = false
}

// Makes the log safe to add to, after a power cut may have torn an erase or a write of many cells
// past the kept sectors. Either can leave bytes beyond the log's end, where the next cells would
// go. With `:stop`, it also discards a sector that has damage, and whatever follows that.
pub fn RecordLog.trim(edit self, kept_sectors: Size, on_damage: OnDamage) {
  require @whole_cells == 0

  claim before Flash.erase(sector) { sector >= (old @bank).first_sector + kept_sectors }
  claim never uses Flash.program

  var sectors = {
    @scan(Cell(kept_sectors * @cells_per_sector), on_damage, _ => {})
    Int(@used_sectors())
  } catch Damaged(_) {
    @used_sectors() - 1
  }

  while sectors > kept_sectors and @last_sector_hides_cells(sectors, on_damage) { sectors -= 1 }
  if sectors < @bank.sector_count { @restart_at(sectors) }
}

// Says whether filling a blank cell in the last of that many sectors would bring later ones into
// the log. With `:skip`, a broken one doesn't count, so damage to unused space costs no sector.
fn RecordLog.last_sector_hides_cells(edit self, sectors: Int, on_damage: OnDamage) -> Bool {
  var follows_blank = false
  for cell in (sectors - 1) * @cells_per_sector..sectors * @cells_per_sector {
    if @is_unused(cell) {
      follows_blank = true
    } else if follows_blank and (on_damage is :stop or is_sealed(@loaded)) {
      return true
    }
  }

  false
}

// Says whether there's room for one more cell, with no bad bit in the way.
pub fn RecordLog.can_add(edit self) -> Bool { not @is_full() and @can_write(@end, 1) }

// The same, for a batch's notice, and for the cells from its gate on.
pub fn RecordLog.can_save(edit self, changes: Changes) -> Bool {
  @has_room_for(changes)
    and @can_write(@end, 1)
    and @can_write(@gate_for(changes), changes.size + 2)
}

fn RecordLog.can_write(edit self, first: Int, count: Int) -> Bool {
  if @has_weak_cell { return false }

  // The write itself clears the sectors from this one on, before it reaches them.
  first_cleared = @used_sectors() + if @must_erase_margin { 0 } else { margin_sectors }
  for cell in first..min(first + count, first_cleared * @cells_per_sector) {
    Flash.read(@address(cell), edit @loaded)
    if not is_erased(@loaded) { return false }
  }

  true
}

// Adds a record, or with none its removal. It may not be on the flash until `flush` returns.
pub fn RecordLog.add(edit self, id: u64, record: [u8]?) -> ignorable Cell {
  claim if fails Refused(why) { why is :full and (old self).is_full() }
  claim if succeeds {
    result == old @end and @end == result + 1 and @is_last_in(@unsaved, id, record)
  }

  if @is_full() { fail Refused.full }
  if Int(@end) % @cells_per_sector == 0 { @flush() }
  start = @unsaved.size
  @unsaved.grow_by(@cell_size, 0)
  cell_format.fill(edit @unsaved[start..], id, record, @record_size, start == 0 and @may_end_torn)
  cell = @end
  @end += 1
  cell
}

// Adds the last unsaved cell again, if there's room. Damage to a log's last cell can pass for a
// tear, and with this one after it, that can't take a change out of a batch.
pub fn RecordLog.repeat_last(edit self) {
  if @unsaved.is_empty() or @is_full() { return }
  last = copy @unsaved[@unsaved.size - @cell_size..]
  record = last[record_offset..record_offset + @record_size]
  @add(id_in(last), if is_removal(last) { none } else { record })
}

pub fn RecordLog.flush(edit self) {
  claim @unsaved.is_empty() and @end == if succeeds { old @end } else { (old self).saved_end() }

  claim if succeeds and not (old @unsaved).is_empty() {
    last Flash.program(address, bytes) returned _
      and address == @address((old self).saved_end())
      and bytes == old @unsaved
  }

  if @unsaved.is_empty() { return }
  first = Cell(Int(@end) - @unsaved.size / @cell_size)
  @append(first, @unsaved) catch fault {
    @end = first
    @unsaved.clear()
    fail fault
  }

  @unsaved.clear()
  @may_end_torn = false
  @must_erase_margin = false
}

// Writes cells at the end of what's been saved.
fn RecordLog.append(self, first: Int, cells: [u8]) {
  if @must_erase_margin { @bank.cut_off(first.ceil_div(@cells_per_sector)) }
  @erase_ahead_of(first)
  Flash.program(@address(first), cells)
}

fn RecordLog.erase_ahead_of(self, cell: Int) {
  if cell % @cells_per_sector == 0 { @bank.extend_margin(cell / @cells_per_sector) }
}

pub fn RecordLog.has_room_for(self, changes: Changes) -> Bool {
  @gate_for(changes) + 1 + changes.size < @room_after(0)
}

fn RecordLog.gate_for(self, changes: Changes) -> Int {
  after_notice = Int(@end) + 1
  next_sector = after_notice.round_up(@cells_per_sector)
  if after_notice + 1 + changes.size < next_sector { after_notice } else { next_sector }
}

// Saves all of the changes or none. Returns the first one's cell, and the rest follow it in order.
pub fn RecordLog.save_batch(edit self, changes: Changes) -> Cell {
  require @unsaved.is_empty(), not changes.is_empty(), @has_room_for(changes)

  // The gate stays blank until all of the changes have been saved, and is the last thing written.
  spec gate_address = (old self).address((old self).gate_for(changes))
  claim before Flash.program(address, bytes) {
    address + bytes.size <= gate_address
      or address >= gate_address + old @cell_size
      or RecordLog.save_all returned _
  }

  claim if succeeds {
    last Flash.program(address, _) returned _ and address == gate_address
  }

  gate = @gate_for(changes)
  @append(@end, cell_format.new_spacer(@cell_size, @may_end_torn))
  @erase_ahead_of(gate)

  // After a fault, this log still has to end at the notice, so that it's found to be stale.
  var hidden = RecordLog {
    ..self,
    end: Cell(gate + 1),
    may_end_torn: true,
    must_erase_margin: false,
  }

  hidden.save_all(changes)
  Flash.program(@address(gate), cell_format.new_spacer(@cell_size, true))
  self = hidden
  Cell(gate + 1)
}

fn RecordLog.save_all(edit self, changes: Changes) {
  claim before Flash.program(address, _) { (old self).is_past_saved(address) }
  claim before Flash.erase(sector) {
    (old self).is_past_saved(sector * (old @bank).geometry.sector_size)
  }

  claim if succeeds {
    @saved_end() >= old @end + changes.size and @unsaved.is_empty()
  }

  for at in 0..changes.size {
    invariant @has_shape_of(old self) and @end == old @end + at
    invariant @saved_end() >= (old self).saved_end() and @open_sector() >= (old self).open_sector()

    @add(changes.key_at(at), changes.value_at(at))
  }

  @repeat_last()
  @flush()
}
