// What a store does during a trial, so that a fallback would lose nothing.
part of fallback

pub type WayBack {
  pub trial: Trial,
  pub readonly fallback: Fallback,
  // The ids whose removal may have to be carried back, though some may have been put again since. A
  // record that's only missing from the store may have been skipped as damaged, and then the old
  // release is to keep its copy.
  removed: Set<u64>,
}

// `removed` has the id of each removal in the trial's journal.
pub fn WayBack.new(trial: Trial, take fallback: Fallback, take removed: Set<u64>) -> WayBack {
  WayBack { trial, fallback, removed }
}

// The most records that the old release can hold.
pub fn WayBack.capacity(self) -> Int { @fallback.old_log.capacity() }

// Fails with `Misfit` if the old layout can't represent this record of the trial's.
pub fn WayBack.check_record(edit self, record: [u8]) { @fallback.convert(record) }

pub fn WayBack.note_removal(edit self, id: u64) { @removed.add(id) }

// Returns the removals that a compacted journal needs, for a store with those cells that's making
// those changes. An id needs one if it ends up removed, and the old log may have a record for it.
pub fn WayBack.removals_to_keep(edit self, cells: Map<u64, Cell>, changes: Changes) -> Set<u64> {
  @removed.retain(id => not cells.has(id))
  var candidates = copy @removed
  for id, change in changes {
    if change is none { candidates.add(id) }
  }

  var needed = @fallback.old_log.possible_records(@trial.kept_sectors, among: candidates)

  // The store may go on without the changes after a fault, so they mustn't affect `removed` yet.
  @removed.retain(id => needed.has(id))
  needed.retain(id => changes.get(id) is not some(some(_)))
  needed
}

// Says whether a scrub has to replace the old log, and fails if a fallback would suffer for it. The
// trial's records are in those cells of its log.
pub fn WayBack.must_renew(self, edit log: RecordLog, cells: Map<u64, Cell>) -> Bool {
  var fallback = copy @fallback
  if fallback.has_only(edit log, cells, @trial) { return false }

  // The old log may have the last good copy of a record that the trial skipped. Damage there is for
  // the old release to report, and shouldn't stop the trial.
  if not @trial.replaces_old_log()
      and fallback.old_log.index(:skip).any((id, _) => not (cells.has(id) or @removed.has(id))) {
    fail Refused.trial_in_progress
  }

  // A fallback starts a sector after those that it keeps, so one has to be left. Only skipped
  // removals can overfill a store so far.
  if cells.size > fallback.old_log.room_after(1) { fail Refused.full }
  true
}

// Says whether the old log's kept sectors have no values but those of the trial's records, which
// are in those cells of its log.
fn Fallback.has_only(edit self, edit log: RecordLog, cells: Map<u64, Cell>, trial: Trial) -> Bool {
  old_cells = @old_log.index(:skip)
  if @old_log.used_sectors() != trial.kept_sectors { return false }
  for id, old_cell in old_cells {
    cell = cells.get(id) else return false
    @convert_saved(log.load(cell))
    if @old_log.load(old_cell) != @old_record { return false }
  }

  @old_log.has_only(old_cells)
}

// Writes the trial's records to the old release's other bank, and returns the way back once that's
// selected. The whole of the trial's log then comes before its journal.
pub fn WayBack.renewed(
  self,
  partition: Partition,
  edit log: RecordLog,
  cells: Map<u64, Cell>,
) -> WayBack {
  previous = Selection { ..@trial.previous, bank: @trial.previous.bank.other() }
  fallback = @fallback.renewed(partition.records_of(previous), edit log, cells)
  kept_sectors = u32(fallback.used_sectors())
  trial = Trial { ..@trial, previous, journal_start: log.end, kept_sectors }

  // The new log has no removed record, and the journal is empty, so `open` would find no removals.
  // One that was kept would take memory, and a bad bit in that log could get it carried back.
  WayBack.new(trial, fallback, removed: Set())
}

// Converts all of the trial's records back into a new log in that bank, and returns a fallback that
// would add to it.
pub fn Fallback.renewed(self, bank: Bank, edit log: RecordLog, cells: Map<u64, Cell>) -> Fallback {
  claim if succeeds { Fallback.carry_back returned _ }
  claim before Fallback.carry_back(_, _, carried, _) {
    every id, cell in cells { carried.get(id) is some(some(found)) and found == cell }
  }

  var renewed = Fallback { ..self, old_log: RecordLog.new(bank, @old_log.record_size) }
  var records = Map<u64, Cell?>()
  for id, cell in cells { records[id] = cell }
  renewed.carry_back(edit log, records, 0)
  renewed
}

pub fn Fallback.used_sectors(self) -> Size { @old_log.used_sectors() }
