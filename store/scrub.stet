// Erasing the values that the records no longer have.
part of store

// Leaves no values on the chip but those that the records have now. If nothing has changed since
// the last scrub, it only reads.
//
// During a trial, that includes the old release's log, and the trial can still fall back.
pub fn Store.scrub(edit self) fails Damaged | FlashFault | Refused uses Flash {
  // The flash isn't touched until every check has passed.
  claim before Flash.program { Store.plan_scrub returned _ }
  claim before Flash.erase { Store.plan_scrub returned _ }

  // Both releases' firmware stays as it is.
  claim before Flash.erase(sector) { (old self).may_scrub(sector) }
  claim before Flash.program(address, bytes) {
    (old self).may_scrub((old @partition).geometry.sector_of(address, bytes.size))
  }

  claim every id: u64 { @has(id) == (old self).has(id) }

  // Clearing the banks comes last, so it takes in whatever the scrub itself has left behind.
  claim if succeeds { Store.clear_unused returned _ }
  claim before Flash.program { Store.clear_unused never called }

  @check_current()
  @check_way_back()
  plan = @plan_scrub()
  if plan.must_compact { @compact() }
  if plan.must_renew { @renew_way_back() }
  @clear_unused()
}

// It's a sector of the boot record or of any bank.
spec fn Store.may_scrub(self, sector: Int) -> Bool {
  not chip_has(@partition.geometry) or 0 <= sector < 2 or @partition.is_in_a_bank(sector)
}

type ScrubPlan { must_compact: Bool, must_renew: Bool }

fn Store.plan_scrub(self) -> ScrubPlan {
  claim never uses Flash.program
  claim never uses Flash.erase

  // A compaction would only find a damaged record after it had begun to write.
  var log = copy @log
  for _, cell in @cells { _ = log.load(cell) }
  ScrubPlan {
    must_compact: not log.has_only(@cells),
    must_renew: @standing is :on_trial(way_back) and way_back.must_renew(edit log, @cells),
  }
}

// Gives the old release the trial's records in its other bank, and starts an empty journal. The
// trial's log mustn't have a torn cell or a gap, since those count as damage before a journal.
fn Store.renew_way_back(edit self) {
  claim @partition == old @partition and identical(@cells, old @cells)

  // The log that a fallback would use stays as it is, until the new one is complete and selected.
  claim before Flash.erase(sector) { (old self).may_renew(sector) }
  claim before Flash.program(address, bytes) {
    (old self).may_renew((old @partition).geometry.sector_of(address, bytes.size))
  }

  // The trial goes on with the starts that it had, and would fall back to the same release.
  claim before boot_record.commit(changed) {
    changed.active == old @committed.record.active
      and old @committed.record.phase is :on_trial(earlier)
      and changed.phase is :on_trial(later)
      and later.previous == Selection { ..earlier.previous, bank: earlier.previous.bank.other() }
      and later.starts_left == earlier.starts_left
      and last Fallback.renewed returned written
      and later.kept_sectors == written.used_sectors()
  }

  if @standing is :on_trial(way_back) {
    renewed = way_back.renewed(@partition, edit @log, @cells)
    @committed =
      boot_record.commit(BootRecord { ..@committed.record, phase: :on_trial(renewed.trial) })
    @standing = :on_trial(renewed)
  }
}

// It's a sector of the boot record, or of the bank that the old release isn't using.
spec fn Store.may_renew(self, sector: Int) -> Bool {
  not chip_has(@partition.geometry)
    or 0 <= sector < 2
    or (@committed.record.previous() is some(previous)
      and @partition.covers(:bank(previous.slot, previous.bank.other()), sector))
}

fn Store.clear_unused(self) {
  proved require @standing is not :no_way_back

  claim before Flash.erase(sector) { @partition.is_in_a_bank(sector) and not @needs(sector) }
  claim if succeeds {
    every sector: Int {
      if @partition.is_in_a_bank(sector) and not @needs(sector) {
        @partition.geometry.was_cleared(sector)
      }
    }
  }

  @clear_bank(@partition.bank(:a, :a))
  @clear_bank(@partition.bank(:a, :b))
  @clear_bank(@partition.bank(:b, :a))
  @clear_bank(@partition.bank(:b, :b))
}

fn Store.clear_bank(self, bank: Bank) { bank.clear_after(@sectors_in_use(bank)) }

// It has some of the running release's log, or a fallback would keep it.
spec fn Store.needs(self, sector: Int) -> Bool {
  @log.bank.has_in_first(@log.used_sectors(), sector)
    or (@committed.record.phase is :on_trial(trial)
      and @partition.records_of(trial.previous).has_in_first(trial.kept_sectors, sector))
}

// How many of a bank's sectors the running release or a fallback needs.
fn Store.sectors_in_use(self, bank: Bank) -> Size {
  own = if bank == @log.bank { @log.used_sectors() } else { 0 }
  :on_trial(WayBack { trial, .. }) = @standing else return own
  if bank == @partition.records_of(trial.previous) { max(own, trial.kept_sectors) } else { own }
}
