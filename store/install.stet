// Starting a trial, and confirming it.
part of store

// Puts a release in the other slot with a converted copy of the records, and selects it for a
// trial. This store is stale from then on, so restart the kiosk.
//
// The trial fails unless it's confirmed within that many starts.
pub fn Store.install(edit self, release: Release, starts: Starts = 3)
    fails BadLayout | BadSteps | Damaged | FlashFault | Refused uses Flash {
  // Neither the running firmware nor the one that it may fall back to is overwritten.
  claim before firmware.write(_, slot) {
    slot != old @committed.record.active.slot and not (old self).is_on_trial()
  }

  // A trial never begins with more records than a fallback has room for.
  claim before firmware.write { (old self).size() <= (old @log).capacity() }

  // The running firmware and its bank stay as they are.
  claim before Flash.erase(sector) { (old self).is_spare(sector) }
  claim before Flash.program(address, bytes) {
    (old self).is_spare((old @partition).geometry.sector_of(address, bytes.size))
  }

  // The other slot is only selected once it has both its code and its records.
  claim before boot_record.commit(changed) {
    changed.active.slot == old @committed.record.active.slot
      or (firmware.write returned changed.active and Store.migrate returned _)
  }

  // A fallback will return to the running release, and keep all of its log.
  claim if succeeds {
    last boot_record.commit(changed) returned _
      and changed.phase is :on_trial(trial)
      and changed.active.slot != trial.previous.slot
      and trial.previous
        == Selection { ..old @committed.record.active, bank: @committed.record.active.bank }
      and trial.kept_sectors == @log.used_sectors()
  }

  @check_current()
  if @is_on_trial() { fail Refused.trial_in_progress }

  // Otherwise the running firmware could open the trial's records, and confirm it unseen.
  if release.version == @manifest.version { fail Refused.same_version }
  layout.check_layout(release.fields)
  var conversion = Conversion.new(@manifest.fields, release.steps, release.fields)

  spare_slot = @committed.record.active.slot.other()
  var next_log = RecordLog.new(@partition.bank(spare_slot, :a), conversion.new_size())

  // Skipping a damaged removal can leave a store over its own capacity, with no room to fall back.
  if @size() > min(@capacity(), next_log.capacity()) { fail Refused.full }

  next = firmware.write(@partition, spare_slot, release)
  @migrate(edit conversion, edit next_log)

  // Leave room to carry a whole store's worth of changes back. And a boot loader that gives the
  // trial up may discard a last sector that hides cells, taking them for a torn fallback's. A
  // weak cell could hide all that a fallback adds.
  if @log.room_after(@log.used_sectors()) < @log.capacity()
      or @log.ends_in_hidden_cells()
      or @log.has_weak_cell {
    @compact()
  }

  record = @committed.record
  trial = Trial {
    previous: record.active,
    journal_start: next_log.end,
    kept_sectors: u32(@log.used_sectors()),
    starts_left: starts,
  }

  boot_record.commit(BootRecord { ..record, active: next, phase: :on_trial(trial) })
}

fn Store.migrate(edit self, edit conversion: Conversion, edit next_log: RecordLog) {
  claim if succeeds { RecordLog.add.calls.size == @size() }
  claim before RecordLog.add(_, id, added) {
    (old self).has(id)
      and last Conversion.forward(_, _, converted) returned _
      and added == converted
  }

  claim if succeeds {
    after RecordLog.add returned _ { RecordLog.flush returned _ }
  }

  next_log.restart_at(0)
  var converted = List.filled(conversion.new_size(), u8(0))
  for id, cell in @cells {
    conversion.forward(@log.load(cell), edit converted) catch Misfit(misfit) {
      fail Refused.cannot_migrate(id, misfit.field)
    }

    next_log.add(id, converted)
  }

  next_log.flush()
}

// Keeps the running release for good, unless its firmware wouldn't pass the check at a start. It
// does nothing if there's no trial.
pub fn Store.confirm(edit self) fails Damaged | FlashFault | Refused uses Flash {
  claim before boot_record.commit(changed) { changed.active == old @committed.record.active }
  claim if succeeds { not @is_on_trial() }

  // The way back is only given up for firmware that would start.
  claim before boot_record.commit(changed) {
    firmware.is_intact(old @partition, changed.active) returned true
  }

  claim never uses Flash.program except [boot_record.commit]
  claim never uses Flash.erase except [boot_record.commit]

  @check_current()
  if not @is_on_trial() { return }
  if not firmware.is_intact(@partition, @committed.record.active) { fail Damaged.firmware }
  @committed = boot_record.commit(BootRecord { ..@committed.record, phase: :confirmed })
  @standing = :settled
}
