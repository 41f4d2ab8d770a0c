// What a log does about one bad bit.
//
// An unused cell may have a bad bit, which may later read well again. So the log is read as if that
// cell were blank, and nothing is written in it or hidden behind it. A store compacts instead.
part of record_log

// Loads a cell, and says whether it counts as blank.
fn RecordLog.is_unused(edit self, cell: Int) -> Bool {
  Flash.read(@address(cell), edit @loaded)
  is_erased(@loaded) or (is_nearly_erased(@loaded) and not @goes_on_after(cell))
}

// Says whether the log was written on past a cell, as if that were torn. Versions from before the
// bad-bit fixes did so for a bad bit, and a tear may clear only one bit of a gate.
fn RecordLog.goes_on_after(self, cell: Int) -> Bool {
  var next = cell + 1, bytes = List.filled(@cell_size, u8(0))
  while next < @room_after(0) {
    Flash.read(@address(next), edit bytes)
    if follows_tear(bytes) is some(answer) { return answer }
    if is_erased(bytes) and next % @cells_per_sector == 0 { return false }
    next = if is_erased(bytes) { next.round_up(@cells_per_sector) } else { next + 1 }
  }

  false
}

// Says whether there's room for one more cell, with no bad bit in the way.
pub fn RecordLog.can_add(edit self) -> Bool { not @is_full() and @can_write(@end, 1) }

fn RecordLog.can_write(edit self, first: Int, count: Int) -> Bool {
  if @has_weak_cell { return false }

  // The write itself clears the sectors from this one on, before it reaches them.
  first_cleared = @used_sectors() + if @must_erase_margin { 0 } else { margin_sectors }
  for cell in first..min(first + count, first_cleared * @cells_per_sector) {
    Flash.read(@address(cell), edit @loaded)
    if not is_erased(@loaded) { return false }
  }

  true
}

// Returns those of the ids that the first sectors may have a record for, whichever bit reads wrong,
// now or later. So a removal doesn't rule an id out, and a broken cell's may be off by one bit.
pub fn RecordLog.possible_records(edit self, sectors: Size, among: Set<u64>) -> Set<u64> {
  var found = Set<u64>()
  for done in 0..sectors {
    for cell in done * @cells_per_sector..(done + 1) * @cells_per_sector {
      if @is_unused(cell) { break }
      is_whole = is_sealed(@loaded)
      if (is_whole and is_removal(@loaded)) or (not is_whole and is_spacer(@loaded)) { continue }

      id = id_in(@loaded)
      if among.has(id) { found.add(id) }
      if is_whole { continue }
      for bit in 0..64 {
        near = id ^ (u64(1) << bit)
        if among.has(near) { found.add(near) }
      }
    }
  }

  found
}
