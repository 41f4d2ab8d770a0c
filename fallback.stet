// Carrying a trial's changes back to the release before it.
part fallback/way_back

import ./bank { Bank }
import ./boot_record { BootRecord, Phase, Selection, Trial }
import ./columns { Codec }
import ./conversion { Conversion, Misfit }
import ./failures { OnDamage, Refused }
import ./firmware { Manifest }
import ./flash { Flash, chip_has }
import ./partition { Partition }
import ./record_log { Cell, Changes, RecordLog }

pub type Fallback {
  pub readonly conversion: Conversion,
  old_log: RecordLog,
  // The record that was converted last.
  old_record: List<u8>,
}

// The manifest is the trial's.
pub fn Fallback.new(partition: Partition, manifest: Manifest, trial: Trial) -> Fallback {
  claim if succeeds { result.old_log.bank == partition.records_of(trial.previous) }

  // It converts between the trial's layout and the one that's stored with the previous release.
  claim if succeeds {
    recipe = result.conversion.recipe
    recipe.new_codec == Codec.new(manifest.fields)
      and any firmware.read_manifest(_, release) returned found {
        release == trial.previous and recipe.old_codec.fields == found.fields
      }
  }

  previous = trial.previous
  old_fields = firmware.read_manifest(partition, previous).fields
  conversion = Conversion.new(old_fields, manifest.steps, manifest.fields) catch _ {
    panic("the steps were checked against these layouts when the trial was installed")
  }

  Fallback {
    old_log: RecordLog.new(partition.records_of(previous), conversion.old_size()),
    old_record: List.filled(conversion.old_size(), u8(0)),
    conversion,
  }
}

// Converts one of the trial's records, and fails if the old layout can't represent it.
fn Fallback.convert(edit self, record: [u8]) { @conversion.back(record, edit @old_record) }

fn Fallback.convert_saved(edit self, record: [u8]) {
  @convert(record) catch Misfit(_) { panic("a trial only saves records that convert back") }
}

// Carries a failed trial's changes back, and then selects the previous release. Until that last
// commit, the journal and the old log's kept sectors stay as they are, so after a power cut this
// just runs again.
//
// Returns the boot record. That's still falling back if the old firmware has gone bad meanwhile.
pub fn finish(
  partition: Partition,
  record: BootRecord,
  trial: Trial,
  on_damage: OnDamage,
) -> BootRecord {
  proved require record.phase == :falling_back(trial)

  // The old release is only selected once the changes have been carried back.
  claim before boot_record.commit(changed) {
    (changed.active == record.active and changed.phase is :falling_back(_))
      or (changed.active == trial.previous and Fallback.carry_back returned _)
  }

  claim if succeeds {
    (result.phase is :fell_back(_) and result.active == trial.previous)
      or (result.has_releases_of(record)
        and last firmware.is_intact(_, trial.previous) returned false)
  }

  claim if succeeds {
    (last boot_record.commit(latest) returned _ and latest == result)
      or (result == record and boot_record.commit never called)
  }

  claim never fails Refused.wrong_geometry

  // It leaves alone all that it would need to run again.
  claim before Flash.erase(sector) { may_change(partition, trial, sector) }
  claim before Flash.program(address, bytes) {
    may_change(partition, trial, partition.geometry.sector_of(address, bytes.size))
  }

  manifest = firmware.read_manifest(partition, record.active)
  var fallback = Fallback.new(partition, manifest, trial)
  bank = partition.records_of(record.active)
  var journal = RecordLog.new(bank, fallback.conversion.new_size(), record.phase.whole_cells())
  var changes = net_changes(edit journal, trial, on_damage), kept_sectors = trial.kept_sectors
  var unfinished = record

  // The old bank had room for a full store at the switch. So if the changes don't fit, they
  // outnumber the records, and it's cheaper to write those.
  if changes.size > fallback.old_log.room_after(kept_sectors) {
    // This comes first, so that damage is reported before the old log is given up.
    changes = net_changes(edit journal, trial.from_scratch(), on_damage)
    unfinished.phase = :falling_back(trial.from_scratch())
    boot_record.commit(unfinished)
    kept_sectors = 0
  }

  fallback.carry_back(edit journal, changes, kept_sectors)
  if not firmware.is_intact(partition, trial.previous) { return unfinished }
  phase = Phase.carried_back(trial_version: manifest.version)
  boot_record.commit(BootRecord { ..record, active: trial.previous, phase }).record
}

// Selects the previous release with whatever its log holds, which is what it had at the switch
// unless a fallback was interrupted.
pub fn give_up_changes(partition: Partition, record: BootRecord, trial: Trial) -> BootRecord {
  claim if succeeds {
    last boot_record.commit(restored) returned _ and restored == result
  }

  claim never fails Refused.wrong_geometry
  claim before Flash.erase(sector) { may_change(partition, trial, sector) }

  previous = trial.previous
  manifest = firmware.read_manifest(partition, previous)
  var old_log =
    RecordLog.new(partition.records_of(previous), Codec.new(manifest.fields).record_size)

  // A log that was to be replaced may still be the one from before the switch, and damage there is
  // for the old release to report.
  old_log.trim(trial.kept_sectors, if trial.replaces_old_log() { :skip } else { :stop })
  phase = Phase.given_up(old_version: manifest.version)
  boot_record.commit(BootRecord { ..record, active: previous, phase }).record
}

// Takes what an unfinished fallback added out of the old log, so that the trial can go on. A scrub
// reads that log for the records at the switch, and so does a compaction in a version from before
// the bad-bit fixes.
pub fn undo(partition: Partition, trial: Trial) {
  require trial.kept_sectors < partition.records_of(trial.previous).sector_count

  claim before Flash.erase(sector) {
    is_past(partition.records_of(trial.previous), trial.kept_sectors, sector)
  }

  claim never uses Flash.program

  // A trial never reads an old log that's to be replaced.
  if not trial.replaces_old_log() {
    partition.records_of(trial.previous).cut_off(trial.kept_sectors)
  }
}

// It's a sector of the boot record, or of the old bank past those that the boot record says to
// keep.
spec fn may_change(partition: Partition, trial: Trial, sector: Int) -> Bool {
  old_bank = partition.records_of(trial.previous)
  not chip_has(partition.geometry)
    or 0 <= sector < 2
    or is_past(old_bank, trial.kept_sectors, sector)
    or (starts_over(trial) and old_bank.has(sector))
}

spec fn is_past(bank: Bank, kept_sectors: Int, sector: Int) -> Bool {
  bank.has(sector) and sector >= bank.first_sector + kept_sectors
}

spec fn starts_over(trial: Trial) -> Bool {
  any boot_record.commit(record) returned _ { record.phase == :falling_back(trial.from_scratch()) }
}

// Finds the latest version of each record that the trial changed, or none if it was removed.
fn net_changes(edit journal: RecordLog, trial: Trial, on_damage: OnDamage) -> Map<u64, Cell?> {
  var changes = Map<u64, Cell?>()
  journal.scan(trial.journal_start, on_damage, change => {
    changes[change.id] = if change.is_removal { none } else { change.cell }
  })

  // A log that's written from the start has nothing to remove.
  if trial.replaces_old_log() { changes.retain((_, cell) => cell is not none) }
  changes
}

fn Fallback.carry_back(
  edit self,
  edit journal: RecordLog,
  changes: Map<u64, Cell?>,
  kept_sectors: Size,
) {
  claim never fails Refused.wrong_geometry
  claim if succeeds { RecordLog.add.calls.size == changes.size }
  claim before RecordLog.add(_, id, added) {
    changes.get(id) is some(change)
      and (change is none) == (added is none)
      and (added is none
        or (last Conversion.back(_, _, converted) returned _ and added == converted))
  }

  claim if succeeds {
    after RecordLog.add returned _ { RecordLog.flush returned _ }
  }

  spec bank = old @old_log.bank
  claim before Flash.erase(sector) { is_past(bank, kept_sectors, sector) }
  claim before Flash.program(address, bytes) {
    is_past(bank, kept_sectors, bank.geometry.sector_of(address, bytes.size))
  }

  @old_log.restart_at(kept_sectors)
  for id, latest in changes {
    invariant @old_log.open_sector() >= @old_log.bank.first_sector + kept_sectors

    if latest is some(cell) {
      @convert_saved(journal.load(cell))
      @old_log.add(id, @old_record)
    } else {
      @old_log.add(id, none)
    }
  }

  @old_log.flush()
}
