// The running firmware's records.

pub module

import ./bank { Bank }
import ./boot_record { BootRecord, Committed, Selection, Trial }
import ./columns { Codec }
import ./conversion { Conversion, Misfit, Recipe }
import ./failures { BadChange, Damaged, OnDamage, Reason, Refused }
import ./fallback { Fallback }
import ./firmware { Manifest }
import ./flash { Flash, FlashFault, chip_has }
import ./layout { BadLayout, BadRecord, Field, Value }
import ./migration { BadSteps }
import ./partition { Partition }
import ./record_log { Cell, Changes, RecordLog }

pub type Release = firmware.Release

pub type Starts = u32 where it >= 1

pub type Change = put(u64, List<Value>) | remove(u64)

// A call that uses the flash fails with `Refused.stale` if that has changed other than by this
// store's successful calls, as it may have after a `FlashFault`. Open the store again to go on.
pub unique type Store {
  committed: Committed,
  partition: Partition,
  manifest: Manifest,
  codec: Codec,
  log: RecordLog,
  // Where each record's latest version is.
  cells: Map<u64, Cell>,
  // The ids whose removal a trial may have to carry back. A record that's only missing from `cells`
  // may have been skipped as damaged, and then the old release is to keep its copy.
  removed: Set<u64>,
  // Room for the bytes of one record.
  scratch: List<u8>,
  // This is here until a trial is confirmed, unless the old release's manifest has been lost.
  way_back: Fallback?,
}
  claim @way_back is none or @committed.record.phase is :on_trial(_)
  claim @log.bank == @partition.records_of(@committed.record.active)
  claim @codec.fields == @manifest.fields and @scratch.size == @codec.record_size
  claim if @way_back is some(way_back) { way_back.conversion.recipe.new_codec == @codec }
  // A store checks that it isn't stale before it changes anything.
  claim every pub method {
    before Flash.program { Store.check_current returned _ }
  }
  claim every pub method {
    before Flash.erase { Store.check_current returned _ }
  }
  // No call writes or erases the running firmware. Only `install` and `scrub` touch the other slot.
  claim every pub method except [install, scrub] {
    before Flash.erase(sector) { (old self).may_change(sector) }
  }
  claim every pub method except [install, scrub] {
    before Flash.program(address, bytes) {
      (old self).may_change((old @partition).geometry.sector_of(address, bytes.size))
    }
  }

// It's a sector of the boot record or of the running release's banks.
spec fn Store.may_change(self, sector: Int) -> Bool {
  slot = @committed.record.active.slot
  not chip_has(@partition.geometry)
    or 0 <= sector < 2
    or @partition.covers(:bank(slot, :a), sector)
    or @partition.covers(:bank(slot, :b), sector)
}

// It's on the chip, and has none of the running release's firmware or log.
spec fn Store.is_spare(self, sector: Int) -> Bool {
  active = @committed.record.active
  not chip_has(@partition.geometry)
    or (0 <= sector < @partition.geometry.sector_count
      and not @partition.covers(:firmware(active.slot), sector)
      and not @partition.covers(:bank(active.slot, active.bank), sector))
}

// The firmware passes the version and the layout that it was built with.
//
// If a trial's old release has lost its manifest, nothing can be carried back. Then `put`,
// `remove` and `apply` fail with `Damaged.firmware` until the trial is confirmed.
pub fn Store.open(version: u32, fields: [Field], on_damage: OnDamage = :stop) -> Store
    fails Damaged | FlashFault | Refused uses Flash {
  // One boot record chose both the manifest that the firmware matches and the bank that's opened.
  claim if succeeds {
    record = result.committed.record
    boot_record.load returned some(result.committed)
      and record.phase is not :falling_back(_)
      and result.log.bank == result.partition.records_of(record.active)
      and any firmware.read_manifest(_, release) returned found {
        release == record.active and found.version == version and found.fields == fields
      }
  }

  // A trial only lacks a way back if it couldn't be read.
  claim if succeeds {
    not result.is_on_trial() or result.way_back is not none or Fallback.new failed Damaged(_)
  }

  claim if fails Refused.wrong_geometry { Flash.program never called and Flash.erase never called }
  claim never uses Flash.program except [boot_record.load]
  claim never uses Flash.erase except [boot_record.load]

  committed = boot_record.load() else fail boot_record.why_missing()
  active = committed.record.active
  partition = Partition.of_chip(committed.record.firmware_sectors)
  manifest = firmware.read_manifest(partition, active)
  if manifest.version != version or manifest.fields != fields { fail Refused.wrong_release }

  way_back: Fallback? = match committed.record.phase {
    :confirmed | :fell_back(_) => none
    :on_trial(trial) => Fallback.new(partition, manifest, trial) catch Damaged(_) { none }
    :falling_back(_) => fail Refused.wrong_release
  }

  codec = Codec.new(fields)
  whole_cells = committed.record.phase.whole_cells()
  var log = RecordLog.new(partition.records_of(active), codec.record_size, whole_cells)
  removed = match committed.record.phase {
    :on_trial(trial) => log.removals(trial.journal_start, on_damage)
    else => Set<u64>()
  }

  cells = log.index(on_damage)

  // This can't be skipped, since changes would go before the journal, where no fallback looks.
  if log.end < whole_cells { fail Damaged.records }
  log.prepare_to_add()
  scratch = List.filled(codec.record_size, u8(0))
  Store { committed, partition, manifest, codec, log, cells, removed, scratch, way_back }
}

pub fn Store.size(self) -> Int { @cells.size }

// The most records that it can hold. During a trial, they have to fit the old release's area too.
pub fn Store.capacity(self) -> Int {
  if @way_back is some(way_back) {
    min(@log.capacity(), way_back.capacity())
  } else {
    @log.capacity()
  }
}

pub fn Store.is_on_trial(self) -> Bool { @committed.record.phase is :on_trial(_) }

pub fn Store.has(self, id: u64) -> Bool { @cells.has(id) }

// Every record's id, in ascending order.
pub fn Store.ids(self) -> List<u64> { @cells.keys().sorted() }

pub fn Store.get(edit self, id: u64) -> List<Value>? fails Damaged | FlashFault | Refused
    uses Flash {
  @check_current()
  cell = try @cells.get(id)
  @codec.decode(@log.load(cell))
}

// Adds or replaces a record. Once this returns, no power cut undoes it.
pub fn Store.put(edit self, id: u64, values: [Value])
    fails BadRecord | Damaged | FlashFault | Refused uses Flash {
  // During a trial, the flash isn't touched unless the record has converted back.
  claim before Flash.program { not (old self).is_on_trial() or Conversion.back returned _ }
  claim before Flash.erase { not (old self).is_on_trial() or Conversion.back returned _ }
  claim if succeeds {
    not (old self).is_on_trial() or (old self).recipe() is not none
  }

  // The bytes that it wrote stand for these values. During a trial, they pair with an old record.
  claim @codec == old @codec and @recipe() == (old self).recipe()
  claim if succeeds {
    @codec.holds(@scratch, values)
      and @can_carry_back(@scratch)
      and last Flash.program(_, written) returned _
      and @log.is_last_in(written, id, @scratch)
  }

  // It doesn't refuse a record that the old layout can represent.
  claim if fails Refused.cannot_carry_back(_) {
    @codec.holds(@scratch, values) and not @can_carry_back(@scratch)
  }

  // A change is only acknowledged once it has been flushed.
  claim if succeeds { @has(id) and RecordLog.add(id: id) returned _ }
  claim if succeeds {
    after RecordLog.add returned _ { RecordLog.flush returned _ }
  }

  @check_current()
  @check_way_back()
  @encode(values) catch Misfit(misfit) { fail Refused.cannot_carry_back(misfit.field) }
  if @size() >= @capacity() and not @has(id) { fail Refused.full }

  if not @log.can_add() { @compact() }
  cell = @log.add(id, @scratch)
  @log.flush()
  @cells[id] = cell
}

// Leaves a record's bytes in `scratch`. It fails with `Misfit` if a trial couldn't carry them back.
fn Store.encode(edit self, values: [Value]) {
  @codec.encode(values, edit @scratch)
  if edit @way_back is some(way_back) { way_back.convert(@scratch) }
}

spec fn Store.recipe(self) -> Recipe? { (try @way_back).conversion.recipe }

spec fn Store.can_carry_back(self, record: [u8]) -> Bool {
  recipe = @recipe() else return true
  any old_record: List<u8> { recipe.pairs(old_record, record) }
}

// Returns whether there was such a record.
pub fn Store.remove(edit self, id: u64) -> ignorable Bool fails Damaged | FlashFault | Refused
    uses Flash {
  claim if succeeds { result == (old self).has(id) and not @has(id) }
  claim if succeeds and result { RecordLog.add(id: id, record: none) returned _ }
  claim if succeeds and result {
    last Flash.program(_, written) returned _ and @log.is_last_in(written, id, none)
  }

  claim if succeeds {
    after RecordLog.add returned _ { RecordLog.flush returned _ }
  }

  @check_current()
  @check_way_back()
  if not @has(id) { return false }

  if not @log.can_add() { @compact() }
  @log.add(id, none)
  @log.flush()
  @cells.swap_remove(id)
  if @is_on_trial() { @removed.add(id) }
  true
}

// Makes all of the changes, in order, or none of them. Once this returns, no power cut undoes them.
//
// Every record is checked as `put` checks it, but only the result has to fit the store's capacity.
pub fn Store.apply(edit self, batch: [Change]) fails BadChange | Damaged | FlashFault | Refused
    uses Flash {
  // The flash isn't touched until the batch has passed every check.
  claim before Flash.program { Store.check_room returned _ }
  claim before Flash.erase { Store.check_room returned _ }
  claim if fails BadChange(_) or batch.is_empty() {
    Flash.program never called and Flash.erase never called
  }

  // It saves what the batch comes to. During a trial, that has been checked against the old layout.
  claim before Store.net_changes {
    not (old self).is_on_trial() or (old self).recipe() is not none
  }

  claim before Store.save(_, saved) { (old self).is_net_of(saved, batch) }
  claim if succeeds {
    Store.save returned _ or (old self).is_net_of(Changes(), batch)
  }

  claim never uses Flash.program except [Store.save]

  @check_current()
  @check_way_back()
  changes = @net_changes(batch)
  @check_room(changes)
  if not changes.is_empty() { @save(changes) }
}

spec fn last_change(batch: [Change], id: u64) -> Change? {
  last = try batch.last()
  match last {
    :put(changed, _) | :remove(changed) if changed == id => last
    else => last_change(batch[..batch.size - 1], id)
  }
}

// The changes have the batch's last word on each id, and no record that can't be carried back.
spec fn Store.is_net_of(self, changes: Changes, batch: [Change]) -> Bool {
  every id: u64 {
    match last_change(batch, id) {
      none => not changes.has(id)
      some(:remove(_)) => changes.get(id) is some(none) or not (changes.has(id) or @has(id))
      some(:put(_, values)) => changes.get(id) is some(some(record))
        and @codec.holds(record, values)
        and @can_carry_back(record)
    }
  }
}

// Checks each record of a batch, and finds what has to be saved.
fn Store.net_changes(edit self, batch: [Change]) -> Changes {
  claim if succeeds { (old self).is_net_of(result, batch) }
  claim if succeeds and batch.is_empty() { result.is_empty() }
  claim @recipe() == (old self).recipe() and (@way_back is none) == (old @way_back is none)

  var changes = Changes()
  for position, change in batch {
    invariant @codec == old @codec and @recipe() == (old self).recipe()
    invariant (old self).is_net_of(changes, batch[..position])

    match change {
      :put(id, values) => {
        @encode(values) catch problem {
          reason: Reason = match problem {
            BadRecord.wrong_field_count => :wrong_field_count
            BadRecord.wrong_value(field) => :wrong_value(field)
            Misfit(misfit) => :cannot_carry_back(misfit.field)
            Damaged(damage) => fail damage
          }

          fail BadChange { position, reason }
        }

        changes[id] = @scratch
      }
      // Even a record that the batch itself added may be in the old log, if the trial skipped it.
      :remove(id) => if @has(id) or changes.has(id) { changes[id] = none }
    }
  }

  changes
}

fn Store.check_room(self, changes: Changes) {
  added = changes.count((id, record) => record is not none and not @has(id))
  removed = changes.count((id, record) => record is none and @has(id))
  if added > 0 and @size() + added - removed > @capacity() { fail Refused.full }
}

fn Store.save(edit self, changes: Changes) {
  claim before Flash.erase(sector) { (old self).may_change(sector) }
  claim before Flash.program(address, bytes) {
    (old self).may_change((old @partition).geometry.sector_of(address, bytes.size))
  }

  if @log.can_save(changes) { @append(changes) } else { @compact(changes) }
  if @is_on_trial() {
    for id, record in changes {
      if record is none { @removed.add(id) }
    }
  }
}

fn Store.append(edit self, changes: Changes) {
  spec bank = old @log.bank
  claim before Flash.erase(sector) { bank.has(sector) }
  claim before Flash.program(address, bytes) {
    bank.has(bank.geometry.sector_of(address, bytes.size))
  }

  var cell = @log.save_batch(changes)
  for id, record in changes {
    if record is none { @cells.swap_remove(id) } else { @cells[id] = cell }
    cell += 1
  }
}

// Puts a release in the other slot with a converted copy of the records, and selects it for a
// trial. This store is stale from then on, so restart the kiosk.
//
// The trial fails unless it's confirmed within that many starts.
pub fn Store.install(edit self, release: Release, starts: Starts = 3)
    fails BadLayout | BadSteps | Damaged | FlashFault | Refused uses Flash {
  // Neither the running firmware nor the one that it may fall back to is overwritten.
  claim before firmware.write(_, slot) {
    slot != old @committed.record.active.slot and not (old self).is_on_trial()
  }

  // A trial never begins with more records than a fallback has room for.
  claim before firmware.write { (old self).size() <= (old @log).capacity() }

  // The running firmware and its bank stay as they are.
  claim before Flash.erase(sector) { (old self).is_spare(sector) }
  claim before Flash.program(address, bytes) {
    (old self).is_spare((old @partition).geometry.sector_of(address, bytes.size))
  }

  // The other slot is only selected once it has both its code and its records.
  claim before boot_record.commit(changed) {
    changed.active.slot == old @committed.record.active.slot
      or (firmware.write returned changed.active and Store.migrate returned _)
  }

  // A fallback will return to the running release, and keep all of its log.
  claim if succeeds {
    last boot_record.commit(changed) returned _
      and changed.phase is :on_trial(trial)
      and changed.active.slot != trial.previous.slot
      and trial.previous
        == Selection { ..old @committed.record.active, bank: @committed.record.active.bank }
      and trial.kept_sectors == @log.used_sectors()
  }

  @check_current()
  if @is_on_trial() { fail Refused.trial_in_progress }

  // Otherwise the running firmware could open the trial's records, and confirm it unseen.
  if release.version == @manifest.version { fail Refused.same_version }
  layout.check_layout(release.fields)
  var conversion = Conversion.new(@manifest.fields, release.steps, release.fields)

  spare_slot = @committed.record.active.slot.other()
  var next_log = RecordLog.new(@partition.bank(spare_slot, :a), conversion.new_size())

  // Skipping a damaged removal can leave a store over its own capacity, with no room to fall back.
  if @size() > min(@capacity(), next_log.capacity()) { fail Refused.full }

  next = firmware.write(@partition, spare_slot, release)
  @migrate(edit conversion, edit next_log)

  // Leave room to carry a whole store's worth of changes back. And a boot loader that gives the
  // trial up may discard a last sector that hides cells, taking them for a torn fallback's. A
  // weak cell could hide all that a fallback adds.
  if @log.room_after(@log.used_sectors()) < @log.capacity()
      or @log.ends_in_hidden_cells()
      or @log.has_weak_cell {
    @compact()
  }

  record = @committed.record
  trial = Trial {
    previous: record.active,
    journal_start: next_log.end,
    kept_sectors: u32(@log.used_sectors()),
    starts_left: starts,
  }

  boot_record.commit(BootRecord { ..record, active: next, phase: :on_trial(trial) })
}

fn Store.migrate(edit self, edit conversion: Conversion, edit next_log: RecordLog) {
  claim if succeeds { RecordLog.add.calls.size == @size() }
  claim before RecordLog.add(_, id, added) {
    (old self).has(id)
      and last Conversion.forward(_, _, converted) returned _
      and added == converted
  }

  claim if succeeds {
    after RecordLog.add returned _ { RecordLog.flush returned _ }
  }

  next_log.restart_at(0)
  var converted = List.filled(conversion.new_size(), u8(0))
  for id, cell in @cells {
    conversion.forward(@log.load(cell), edit converted) catch Misfit(misfit) {
      fail Refused.cannot_migrate(id, misfit.field)
    }

    next_log.add(id, converted)
  }

  next_log.flush()
}

// Keeps the running release for good, unless its firmware wouldn't pass the check at a start. It
// does nothing if there's no trial.
pub fn Store.confirm(edit self) fails Damaged | FlashFault | Refused uses Flash {
  claim before boot_record.commit(changed) { changed.active == old @committed.record.active }
  claim if succeeds { not @is_on_trial() }

  // The way back is only given up for firmware that would start.
  claim before boot_record.commit(changed) {
    firmware.is_intact(old @partition, changed.active) returned true
  }

  claim never uses Flash.program except [boot_record.commit]
  claim never uses Flash.erase except [boot_record.commit]

  @check_current()
  if not @is_on_trial() { return }
  if not firmware.is_intact(@partition, @committed.record.active) { fail Damaged.firmware }
  @committed = boot_record.commit(BootRecord { ..@committed.record, phase: :confirmed })
  @way_back = none
}

// Leaves no values on the chip but those that the records have now. If nothing has changed since
// the last scrub, it only reads.
//
// During a trial, that includes the old release's log, and the trial can still fall back.
pub fn Store.scrub(edit self) fails Damaged | FlashFault | Refused uses Flash {
  // The flash isn't touched until every check has passed.
  claim before Flash.program { Store.plan_scrub returned _ }
  claim before Flash.erase { Store.plan_scrub returned _ }

  // Both releases' firmware stays as it is.
  claim before Flash.erase(sector) { (old self).may_scrub(sector) }
  claim before Flash.program(address, bytes) {
    (old self).may_scrub((old @partition).geometry.sector_of(address, bytes.size))
  }

  claim every id: u64 { @has(id) == (old self).has(id) }

  // Clearing the banks comes last, so it takes in whatever the scrub itself has left behind.
  claim if succeeds { Store.clear_unused returned _ }
  claim before Flash.program { Store.clear_unused never called }

  @check_current()
  @check_way_back()
  plan = @plan_scrub()
  if plan.must_compact { @compact() }
  if plan.must_renew { @renew_way_back() }
  @clear_unused()
}

// It's a sector of the boot record or of any bank.
spec fn Store.may_scrub(self, sector: Int) -> Bool {
  not chip_has(@partition.geometry) or 0 <= sector < 2 or @partition.is_in_a_bank(sector)
}

type ScrubPlan { must_compact: Bool, must_renew: Bool }

fn Store.plan_scrub(self) -> ScrubPlan {
  claim never uses Flash.program
  claim never uses Flash.erase

  // A compaction would only find a damaged record after it had begun to write.
  var log = copy @log
  for _, cell in @cells { _ = log.load(cell) }
  ScrubPlan { must_compact: not log.has_only(@cells), must_renew: @must_renew_way_back() }
}

// Says whether a trial's old log has to be replaced, and fails if a fallback would suffer for it.
fn Store.must_renew_way_back(self) -> Bool {
  :on_trial(trial) = @committed.record.phase else return false
  var way_back = copy (@way_back else panic("a trial has a way back")), log = copy @log
  if way_back.has_only(edit log, @cells, trial) { return false }

  // The old log may have the last good copy of a record that the trial skipped.
  old_ids: List<u64> = if trial.replaces_old_log() { [] } else { way_back.old_ids() }
  if old_ids.any(id => not (@cells.has(id) or @removed.has(id))) { fail Refused.trial_in_progress }

  // Only skipped removals can overfill a store so far.
  if not way_back.can_renew(@cells.size) { fail Refused.full }
  true
}

// Gives the old release the trial's records in its other bank, and starts an empty journal. The
// trial's log mustn't have a torn cell or a gap, since those count as damage before a journal.
fn Store.renew_way_back(edit self) {
  claim @partition == old @partition and identical(@cells, old @cells)

  // The log that a fallback would use stays as it is, until the new one is complete and selected.
  claim before Flash.erase(sector) { (old self).may_renew(sector) }
  claim before Flash.program(address, bytes) {
    (old self).may_renew((old @partition).geometry.sector_of(address, bytes.size))
  }

  // The trial goes on with the starts that it had, and would fall back to the same release.
  claim before boot_record.commit(changed) {
    changed.active == old @committed.record.active
      and old @committed.record.phase is :on_trial(earlier)
      and changed.phase is :on_trial(later)
      and later.previous == Selection { ..earlier.previous, bank: earlier.previous.bank.other() }
      and later.starts_left == earlier.starts_left
      and last Fallback.renewed returned written
      and later.kept_sectors == written.used_sectors()
  }

  :on_trial(trial) = @committed.record.phase else panic("only a trial has a way back")
  way_back = @way_back else panic("a trial has a way back")
  previous = Selection { ..trial.previous, bank: trial.previous.bank.other() }
  renewed = way_back.renewed(@partition.records_of(previous), edit @log, @cells)

  kept_sectors = u32(renewed.used_sectors())
  caught_up = Trial { ..trial, previous, journal_start: @log.end, kept_sectors }
  @committed = boot_record.commit(BootRecord { ..@committed.record, phase: :on_trial(caught_up) })
  @way_back = renewed
  @removed.clear()
}

// It's a sector of the boot record, or of the bank that the old release isn't using.
spec fn Store.may_renew(self, sector: Int) -> Bool {
  not chip_has(@partition.geometry)
    or 0 <= sector < 2
    or (@committed.record.previous() is some(previous)
      and @partition.covers(:bank(previous.slot, previous.bank.other()), sector))
}

fn Store.clear_unused(self) {
  claim before Flash.erase(sector) { @partition.is_in_a_bank(sector) and not @needs(sector) }
  claim if succeeds {
    every sector: Int {
      if @partition.is_in_a_bank(sector) and not @needs(sector) {
        @partition.geometry.was_cleared(sector)
      }
    }
  }

  @clear_bank(@partition.bank(:a, :a))
  @clear_bank(@partition.bank(:a, :b))
  @clear_bank(@partition.bank(:b, :a))
  @clear_bank(@partition.bank(:b, :b))
}

fn Store.clear_bank(self, bank: Bank) { bank.clear_after(@sectors_in_use(bank)) }

// It has some of the running release's log, or a fallback would keep it.
spec fn Store.needs(self, sector: Int) -> Bool {
  @log.bank.has_in_first(@log.used_sectors(), sector)
    or (@committed.record.phase is :on_trial(trial)
      and @partition.records_of(trial.previous).has_in_first(trial.kept_sectors, sector))
}

// How many of a bank's sectors the running release or a fallback needs.
fn Store.sectors_in_use(self, bank: Bank) -> Size {
  own = if bank == @log.bank { @log.used_sectors() } else { 0 }
  :on_trial(trial) = @committed.record.phase else return own
  if bank == @partition.records_of(trial.previous) { max(own, trial.kept_sectors) } else { own }
}

fn Store.check_current(edit self) {
  claim if succeeds {
    Committed.is_current returned true and RecordLog.is_current returned true
  }

  if not (@committed.is_current() and @log.is_current()) { fail Refused.stale }
}

fn Store.check_way_back(self) {
  if @is_on_trial() and @way_back is none { fail Damaged.firmware }
}

// Moves to the slot's other bank, with only the latest version of each record. The same
// commit makes any changes that it's given.
fn Store.compact(edit self, changes: Changes = Changes()) {
  claim @scratch == old @scratch and @codec == old @codec and @recipe() == (old self).recipe()
  claim @partition == old @partition
    and @committed.record.active.slot == old @committed.record.active.slot
  claim @is_on_trial() == (old self).is_on_trial()
  claim every id: u64 { changes.has(id) or @has(id) == (old self).has(id) }
  claim never fails Refused.cannot_carry_back(_)

  claim if succeeds {
    after RecordLog.add returned _ { RecordLog.flush returned _ }
  }

  // The other bank is only selected once it's been flushed.
  claim before boot_record.commit(changed) {
    changed.active.slot == old @committed.record.active.slot
      and after RecordLog.add returned _ { RecordLog.flush returned _ }
  }

  // It changes neither the running release nor the one to fall back to.
  claim before boot_record.commit(changed) {
    changed.active == Selection { ..old @committed.record.active, bank: changed.active.bank }
      and changed.previous() == (old @committed.record).previous()
  }

  // The bank that it copies from stays as it is.
  claim before Flash.erase(sector) {
    (old self).is_spare(sector) and (old self).may_change(sector)
  }

  claim before Flash.program(address, bytes) {
    sector = (old @partition).geometry.sector_of(address, bytes.size)
    (old self).is_spare(sector) and (old self).may_change(sector)
  }

  var record = copy @committed.record
  record.active.bank = record.active.bank.other()
  var log = RecordLog.new(@partition.records_of(record.active), @log.record_size)
  log.restart_at(0)

  var cells = copy @cells
  if record.phase is :on_trial(trial) {
    record.phase = :on_trial(@copy_with_journal(trial, changes, edit log, edit cells))
  } else {
    @copy_records(changes, edit log, edit cells, _ => true)
  }

  for id, change in changes {
    invariant every other: u64 { changes.has(other) or cells.has(other) == @has(other) }

    if change is some(contents) { cells[id] = log.add(id, contents) } else { cells.swap_remove(id) }
  }

  if not changes.is_empty() { log.repeat_last() }
  log.flush()
  @committed = boot_record.commit(record)
  @log = log
  @cells = cells
}

// Copies the records that the trial hasn't changed, and then a journal with one cell for each that
// it has. That includes the removals in `changes`, whose records are for the caller to add. Returns
// the trial as it stands in the new log.
fn Store.copy_with_journal(
  edit self,
  trial: Trial,
  changes: Changes,
  edit log: RecordLog,
  edit cells: Map<u64, Cell>,
) -> Trial {
  claim @recipe() == (old self).recipe() and log.bank == old log.bank
  claim has_same_ids(cells, old cells)
  claim never fails Refused.cannot_carry_back(_)

  edit way_back = @way_back else panic("a trial has a way back")
  var gone = @removed.filter(id => not @cells.has(id))
  for id, change in changes {
    if change is none { gone.add(id) }
  }

  var removed = way_back.must_remove(gone, trial)

  // The store may go on without the changes after a fault, so they don't count here yet.
  @removed.retain(id => removed.has(id) and not @cells.has(id))
  removed.retain(id => changes.get(id) is not some(some(_)))

  // Once the removals outnumber the unchanged records, those are the cheaper ones to carry back.
  // This also keeps removals from taking more than a quarter of the bank.
  if removed.size > @cells.count((id, cell) => cell < trial.journal_start and not changes.has(id)) {
    @copy_records(changes, edit log, edit cells, _ => true)
    return trial.from_scratch()
  }

  @copy_records(changes, edit log, edit cells, cell => cell < trial.journal_start)
  journal_start = log.end
  @copy_records(changes, edit log, edit cells, cell => cell >= trial.journal_start)
  for id in removed { log.add(id, none) }
  Trial { ..trial, journal_start }
}

// Copies some records to another log, apart from any that the changes replace or remove. `cells` is
// a copy of the index, and gets their new places.
fn Store.copy_records(
  edit self,
  changes: Changes,
  edit log: RecordLog,
  edit cells: Map<u64, Cell>,
  is_chosen: fn(Cell) -> Bool,
) {
  claim log.bank == old log.bank and identical(self, Store { ..old self, log: @log })
  claim has_same_ids(cells, old cells)
  claim never fails Refused.cannot_carry_back(_)

  for at in 0..@cells.size {
    invariant log.bank == old log.bank and @log.bank == old @log.bank
    invariant identical(self, Store { ..old self, log: @log })
    invariant has_same_ids(cells, old cells)

    cell = @cells.value_at(at)
    if is_chosen(cell) and not changes.has(@cells.key_at(at)) {
      cells.value_at(at) = log.add(@cells.key_at(at), @log.load(cell))
    }
  }
}

spec fn has_same_ids(one: Map<u64, Cell>, other: Map<u64, Cell>) -> Bool {
  every id: u64 { one.has(id) == other.has(id) }
}
