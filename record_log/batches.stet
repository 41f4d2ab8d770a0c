// A batch of changes has to appear all at once, even to a version of the package from before
// batches. So it relies only on how every version reads a log: a blank cell hides the rest of
// its sector, one at a sector's start hides the rest of the log, and a torn cell is passed over.
//
//     | notice | gate | first change | ... | last change | last change again |
//
// The notice is written first, so that other open logs see that they're stale. The changes follow,
// hidden by the gate, which is still blank. The gate is written last, and even a torn one lets all
// of them in. It starts the next sector unless they all fit in the notice's. Both of those cells
// are spacers, which read as torn.
part of record_log

// What a batch comes to: the last record that it gives each id, or none if it removes that.
pub type Changes = Map<u64, List<u8>?>

// A batch takes these cells in a row: its gate, one for each change, and the last change again.
fn cells_from_gate(changes: Changes) -> Int { 1 + changes.size + 1 }

fn RecordLog.gate_for(self, changes: Changes) -> Int {
  after_notice = Int(@end) + 1
  next_sector = after_notice.round_up(@cells_per_sector)
  if after_notice + cells_from_gate(changes) <= next_sector { after_notice } else { next_sector }
}

pub fn RecordLog.has_room_for(self, changes: Changes) -> Bool {
  @gate_for(changes) + cells_from_gate(changes) <= @room_after(0)
}

// Says whether there's room for a batch, with no bad bit in the way of its notice or the rest.
pub fn RecordLog.can_save(edit self, changes: Changes) -> Bool {
  @has_room_for(changes)
    and @can_write(@end, 1)
    and @can_write(@gate_for(changes), cells_from_gate(changes))
}

// Saves all of the changes or none. Returns the first one's cell, and the rest follow it in order.
pub fn RecordLog.save_batch(edit self, changes: Changes) -> Cell {
  require @unsaved.is_empty(), not changes.is_empty(), @has_room_for(changes)

  // The gate stays blank until all of the changes have been saved, and is the last thing written.
  spec gate_address = (old self).address((old self).gate_for(changes))
  claim before Flash.program(address, bytes) {
    address + bytes.size <= gate_address
      or address >= gate_address + old @cell_size
      or RecordLog.save_all returned _
  }

  claim if succeeds {
    last Flash.program(address, _) returned _ and address == gate_address
  }

  gate = @gate_for(changes)
  @append(@end, cell_format.new_spacer(@cell_size, @may_end_torn))
  @erase_ahead_of(gate)

  // After a fault, this log still has to end at the notice, so that it's found to be stale.
  var hidden = RecordLog {
    ..self,
    end: Cell(gate + 1),
    may_end_torn: true,
    must_erase_margin: false,
  }

  hidden.save_all(changes)
  Flash.program(@address(gate), cell_format.new_spacer(@cell_size, true))
  self = hidden
  Cell(gate + 1)
}

fn RecordLog.save_all(edit self, changes: Changes) {
  claim before Flash.program(address, _) { (old self).is_past_saved(address) }
  claim before Flash.erase(sector) {
    (old self).is_past_saved(sector * (old @bank).geometry.sector_size)
  }

  claim if succeeds {
    @saved_end() >= old @end + changes.size and @unsaved.is_empty()
  }

  for at in 0..changes.size {
    invariant @has_shape_of(old self) and @end == old @end + at
    invariant @saved_end() >= (old self).saved_end() and @open_sector() >= (old self).open_sector()

    @add(changes.key_at(at), changes.value_at(at))
  }

  @repeat_last()
  @flush()
}

// Adds the last unsaved cell again, if there's room. Damage to a log's last cell can pass for a
// tear, and with this one after it, that can't take a change out of a batch.
pub fn RecordLog.repeat_last(edit self) {
  if @unsaved.is_empty() or @is_full() { return }
  last = copy @unsaved[@unsaved.size - @cell_size..]
  record = last[record_offset..record_offset + @record_size]
  @add(id_in(last), if is_removal(last) { none } else { record })
}
