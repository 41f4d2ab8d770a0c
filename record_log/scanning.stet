// Reading a log: its changes, where it ends, and what a power cut has left past that.
part of record_log

// A change that a scan has found.
pub data LoggedChange { cell: Cell, id: u64, is_removal: Bool }

// Visits the changes from a cell on, oldest first, and finds the end of the log. It passes over a
// cell that a power cut has torn.
pub fn RecordLog.scan(edit self, from: Cell, on_damage: OnDamage, visit: fn(LoggedChange)) {
  var cell = Int(from)
  @end = from
  @unsaved.clear()
  @may_end_torn = false
  @must_erase_margin = false
  @has_weak_cell = false
  while cell < @room_after(0) {
    is_unused = @is_unused(cell)
    is_whole = is_sealed(@loaded)
    if not is_whole and cell < @whole_cells and on_damage is :stop { fail Damaged.records }

    if is_unused {
      if cell % @cells_per_sector == 0 { return }
      cell = cell.round_up(@cells_per_sector)  // `restart_at` leaves such a gap.
      continue
    }

    follows_damage = @may_end_torn and follows_tear(@loaded) == false
    if follows_damage and on_damage is :stop { fail Damaged.records }

    if is_whole {
      visit(LoggedChange { cell: Cell(cell), id: id_in(@loaded), is_removal: is_removal(@loaded) })
    } else if is_nearly_erased(@loaded) {
      @has_weak_cell = true
    }

    cell += 1
    @end = Cell(cell)
    @may_end_torn = not is_whole
  }
}

// Scans the whole log, and returns where each record's latest version is.
pub fn RecordLog.index(edit self, on_damage: OnDamage = :stop) -> Map<u64, Cell> {
  var cells = Map<u64, Cell>()
  @scan(0, on_damage, change => {
    if change.is_removal { cells.swap_remove(change.id) } else { cells[change.id] = change.cell }
  })

  cells
}

// Scans from a cell on, and returns the id of each removal.
pub fn RecordLog.removals(edit self, from: Cell, on_damage: OnDamage) -> Set<u64> {
  var ids = Set<u64>()
  @scan(from, on_damage, change => {
    if change.is_removal { ids.add(change.id) }
  })

  ids
}

// Says whether the log's sectors have nothing but removals and the records of that index, with no
// gap between them. A lone bad bit in what a sector has left over doesn't count.
pub fn RecordLog.has_only(edit self, cells: Map<u64, Cell>) -> Bool {
  sector_size = @bank.geometry.sector_size
  for cell in 0..@end {
    Flash.read(@address(cell), edit @loaded)
    is_latest = cells.get(id_in(@loaded)) == cell
    if not is_sealed(@loaded) or not (is_removal(@loaded) or is_latest) { return false }

    used_cells = Int(cell) % @cells_per_sector + 1
    unused_size = sector_size - used_cells * @cell_size
    if unused_size > 0 and (used_cells == @cells_per_sector or cell + 1 == @end) {
      var unused = List.filled(unused_size, u8(0))
      Flash.read(@address(cell) + @cell_size, edit unused)
      if not is_nearly_erased(unused) { return false }
    }
  }

  true
}

// Makes the log safe to add to after a scan, by keeping clear of whatever is past its end.
pub fn RecordLog.prepare_to_add(edit self) {
  if @ends_in_hidden_cells() { @end = Cell(@used_sectors() * @cells_per_sector) }
  @must_erase_margin = not @bank.is_cut_off(@used_sectors())
}

// An interrupted batch leaves these behind its gate, and its notice is then the last cell. They
// can't be erased, since their sector has saved cells too.
pub fn RecordLog.ends_in_hidden_cells(edit self) -> Bool {
  @may_end_torn and @last_sector_hides_cells(@used_sectors(), :stop)
}

// Makes the log safe to add to, after a power cut may have torn an erase or a write of many cells
// past the kept sectors. Either can leave bytes beyond the log's end, where the next cells would
// go. With `:stop`, it also discards a sector that has damage, and whatever follows that.
pub fn RecordLog.trim(edit self, kept_sectors: Size, on_damage: OnDamage) {
  require @whole_cells == 0

  claim before Flash.erase(sector) { sector >= (old @bank).first_sector + kept_sectors }
  claim never uses Flash.program

  var sectors = {
    @scan(Cell(kept_sectors * @cells_per_sector), on_damage, _ => {})
    Int(@used_sectors())
  } catch Damaged(_) {
    @used_sectors() - 1
  }

  while sectors > kept_sectors and @last_sector_hides_cells(sectors, on_damage) { sectors -= 1 }
  if sectors < @bank.sector_count { @restart_at(sectors) }
}

// Says whether filling a blank cell in the last of that many sectors would bring later ones into
// the log. With `:skip`, a broken one doesn't count, so damage to unused space costs no sector.
fn RecordLog.last_sector_hides_cells(edit self, sectors: Int, on_damage: OnDamage) -> Bool {
  var follows_blank = false
  for cell in (sectors - 1) * @cells_per_sector..sectors * @cells_per_sector {
    if @is_unused(cell) {
      follows_blank = true
    } else if follows_blank and (on_damage is :stop or is_sealed(@loaded)) {
      return true
    }
  }

  false
}
