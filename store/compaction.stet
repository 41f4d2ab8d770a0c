// Copying the records to the slot's other bank, when a log can't be added to.
part of store

// Moves to the slot's other bank, with only the latest version of each record. The same
// commit makes any changes that it's given.
fn Store.compact(edit self, changes: Changes = Changes()) {
  proved require @standing is not :no_way_back

  claim @scratch == old @scratch and @codec == old @codec and @recipe() == (old self).recipe()
  claim @partition == old @partition
    and @committed.record.active.slot == old @committed.record.active.slot
  claim @is_on_trial() == (old self).is_on_trial()
  claim every id: u64 { changes.has(id) or @has(id) == (old self).has(id) }
  claim never fails Refused.cannot_carry_back(_)

  claim if succeeds {
    after RecordLog.add returned _ { RecordLog.flush returned _ }
  }

  // The other bank is only selected once it's been flushed.
  claim before boot_record.commit(changed) {
    changed.active.slot == old @committed.record.active.slot
      and after RecordLog.add returned _ { RecordLog.flush returned _ }
  }

  // It changes neither the running release nor the one to fall back to.
  claim before boot_record.commit(changed) {
    changed.active == Selection { ..old @committed.record.active, bank: changed.active.bank }
      and changed.previous() == (old @committed.record).previous()
  }

  // The bank that it copies from stays as it is.
  claim before Flash.erase(sector) {
    (old self).is_spare(sector) and (old self).may_change(sector)
  }

  claim before Flash.program(address, bytes) {
    sector = (old @partition).geometry.sector_of(address, bytes.size)
    (old self).is_spare(sector) and (old self).may_change(sector)
  }

  var record = copy @committed.record
  record.active.bank = record.active.bank.other()
  var log = RecordLog.new(@partition.records_of(record.active), @log.record_size)
  log.restart_at(0)

  var cells = copy @cells
  if edit @standing is :on_trial(way_back) {
    (trial, removals) = (way_back.trial, way_back.removals_to_keep(@cells, changes))
    record.phase = :on_trial(@copy_with_journal(trial, removals, changes, edit log, edit cells))
  } else {
    @copy_records(changes, edit log, edit cells, _ => true)
  }

  for id, change in changes {
    invariant every other: u64 { changes.has(other) or cells.has(other) == @has(other) }

    if change is some(contents) { cells[id] = log.add(id, contents) } else { cells.swap_remove(id) }
  }

  if not changes.is_empty() { log.repeat_last() }
  log.flush()
  @committed = boot_record.commit(record)
  @log = log
  @cells = cells

  // The journal has only moved once the commit has succeeded.
  if record.phase is :on_trial(moved) and edit @standing is :on_trial(way_back) {
    way_back.trial = moved
  }
}

// Copies the records that the trial hasn't changed, and then a journal with one cell for each that
// it has, and for each of the removals. The records in `changes` are for the caller to add. Returns
// the trial as it stands in the new log.
fn Store.copy_with_journal(
  edit self,
  trial: Trial,
  removals: Set<u64>,
  changes: Changes,
  edit log: RecordLog,
  edit cells: Map<u64, Cell>,
) -> Trial {
  claim log.bank == old log.bank and identical(self, Store { ..old self, log: @log })
  claim has_same_ids(cells, old cells)
  claim never fails Refused.cannot_carry_back(_)

  // Once the removals outnumber the unchanged records, those are the cheaper ones to carry back.
  // This also keeps removals from taking more than a quarter of the bank.
  if removals.size
      > @cells.count((id, cell) => cell < trial.journal_start and not changes.has(id)) {
    @copy_records(changes, edit log, edit cells, _ => true)
    return trial.from_scratch()
  }

  @copy_records(changes, edit log, edit cells, cell => cell < trial.journal_start)
  journal_start = log.end
  @copy_records(changes, edit log, edit cells, cell => cell >= trial.journal_start)
  for id in removals { log.add(id, none) }
  Trial { ..trial, journal_start }
}

// Copies some records to another log, apart from any that the changes replace or remove. `cells` is
// a copy of the index, and gets their new places.
fn Store.copy_records(
  edit self,
  changes: Changes,
  edit log: RecordLog,
  edit cells: Map<u64, Cell>,
  is_chosen: fn(Cell) -> Bool,
) {
  claim log.bank == old log.bank and identical(self, Store { ..old self, log: @log })
  claim has_same_ids(cells, old cells)
  claim never fails Refused.cannot_carry_back(_)

  for at in 0..@cells.size {
    invariant log.bank == old log.bank and @log.bank == old @log.bank
    invariant identical(self, Store { ..old self, log: @log })
    invariant has_same_ids(cells, old cells)

    cell = @cells.value_at(at)
    if is_chosen(cell) and not changes.has(@cells.key_at(at)) {
      cells.value_at(at) = log.add(@cells.key_at(at), @log.load(cell))
    }
  }
}

spec fn has_same_ids(one: Map<u64, Cell>, other: Map<u64, Cell>) -> Bool {
  every id: u64 { one.has(id) == other.has(id) }
}
