// The running firmware's records.

pub module

part store/writes, store/install, store/scrub, store/compaction

import ./bank { Bank }
import ./boot_record { BootRecord, Committed, Phase, Selection, Trial }
import ./columns { Codec }
import ./conversion { Conversion, Misfit, Recipe }
import ./failures { BadChange, Damaged, OnDamage, Reason, Refused }
import ./fallback { Fallback, WayBack }
import ./firmware { Manifest }
import ./flash { Flash, FlashFault, chip_has }
import ./layout { BadLayout, BadRecord, Field, Value }
import ./migration { BadSteps }
import ./partition { Partition }
import ./record_log { Cell, Changes, RecordLog }

pub type Release = firmware.Release

pub type Starts = u32 where it >= 1

pub type Change = put(u64, List<Value>) | remove(u64)

type Standing =
  | settled  // The running release isn't on trial.
  | on_trial(WayBack)
  // It's on trial, but the old release's manifest is lost, so no change could be carried back.
  | no_way_back

// A call that uses the flash fails with `Refused.stale` if that has changed other than by this
// store's successful calls, as it may have after a `FlashFault`. Open the store again to go on.
pub unique type Store {
  committed: Committed,
  partition: Partition,
  manifest: Manifest,
  codec: Codec,
  log: RecordLog,
  // Where each record's latest version is.
  cells: Map<u64, Cell>,
  // Room for the bytes of one record.
  scratch: List<u8>,
  // The store goes by this, and not by the boot record's phase.
  standing: Standing,
}
  claim @standing.agrees_with(@committed.record.phase)
  claim @log.bank == @partition.records_of(@committed.record.active)
  claim @codec.fields == @manifest.fields and @scratch.size == @codec.record_size
  claim if @recipe() is some(recipe) { recipe.new_codec == @codec }
  // A store checks that it isn't stale before it changes anything.
  claim every pub method {
    before Flash.program { Store.check_current returned _ }
  }
  claim every pub method {
    before Flash.erase { Store.check_current returned _ }
  }
  // No call writes or erases the running firmware. Only `install` and `scrub` touch the other slot.
  claim every pub method except [install, scrub] {
    before Flash.erase(sector) { (old self).may_change(sector) }
  }
  claim every pub method except [install, scrub] {
    before Flash.program(address, bytes) {
      (old self).may_change((old @partition).geometry.sector_of(address, bytes.size))
    }
  }

spec fn Standing.agrees_with(self, phase: Phase) -> Bool {
  match self {
    :settled => phase is :confirmed | :fell_back(_)
    :on_trial(way_back) => phase == :on_trial(way_back.trial)
    :no_way_back => phase is :on_trial(_)
  }
}

spec fn Store.recipe(self) -> Recipe? {
  :on_trial(way_back) = @standing else return none
  way_back.fallback.conversion.recipe
}

// It's a sector of the boot record or of the running release's banks.
spec fn Store.may_change(self, sector: Int) -> Bool {
  slot = @committed.record.active.slot
  not chip_has(@partition.geometry)
    or 0 <= sector < 2
    or @partition.covers(:bank(slot, :a), sector)
    or @partition.covers(:bank(slot, :b), sector)
}

// It's on the chip, and has none of the running release's firmware or log.
spec fn Store.is_spare(self, sector: Int) -> Bool {
  active = @committed.record.active
  not chip_has(@partition.geometry)
    or (0 <= sector < @partition.geometry.sector_count
      and not @partition.covers(:firmware(active.slot), sector)
      and not @partition.covers(:bank(active.slot, active.bank), sector))
}

// The firmware passes the version and the layout that it was built with.
//
// If a trial's old release has lost its manifest, nothing can be carried back. Then `put`,
// `remove` and `apply` fail with `Damaged.firmware` until the trial is confirmed.
pub fn Store.open(version: u32, fields: [Field], on_damage: OnDamage = :stop) -> Store
    fails Damaged | FlashFault | Refused uses Flash {
  // One boot record chose both the manifest that the firmware matches and the bank that's opened.
  claim if succeeds {
    record = result.committed.record
    boot_record.load returned some(result.committed)
      and record.phase is not :falling_back(_)
      and result.log.bank == result.partition.records_of(record.active)
      and any firmware.read_manifest(_, release) returned found {
        release == record.active and found.version == version and found.fields == fields
      }
  }

  // A trial only lacks a way back if it couldn't be read.
  claim if succeeds {
    result.standing is not :no_way_back or Fallback.new failed Damaged(_)
  }

  claim if fails Refused.wrong_geometry { Flash.program never called and Flash.erase never called }
  claim never uses Flash.program except [boot_record.load]
  claim never uses Flash.erase except [boot_record.load]

  committed = boot_record.load() else fail boot_record.why_missing()
  active = committed.record.active
  partition = Partition.of_chip(committed.record.firmware_sectors)
  manifest = firmware.read_manifest(partition, active)
  if manifest.version != version or manifest.fields != fields { fail Refused.wrong_release }

  codec = Codec.new(fields)
  whole_cells = committed.record.phase.whole_cells()
  var log = RecordLog.new(partition.records_of(active), codec.record_size, whole_cells)
  standing: Standing = match committed.record.phase {
    :confirmed | :fell_back(_) => :settled
    :falling_back(_) => fail Refused.wrong_release
    :on_trial(trial) => {
      fallback: Fallback? = Fallback.new(partition, manifest, trial) catch Damaged(_) { none }
      removed = log.removals(trial.journal_start, on_damage)
      if fallback is some(found) {
        :on_trial(WayBack.new(trial, found, removed))
      } else {
        :no_way_back
      }
    }
  }

  cells = log.index(on_damage)

  // This can't be skipped, since changes would go before the journal, where no fallback looks.
  if log.end < whole_cells { fail Damaged.records }
  log.prepare_to_add()
  scratch = List.filled(codec.record_size, u8(0))
  Store { committed, partition, manifest, codec, log, cells, scratch, standing }
}

pub fn Store.size(self) -> Int { @cells.size }

// The most records that it can hold. During a trial, they have to fit the old release's area too.
pub fn Store.capacity(self) -> Int {
  if @standing is :on_trial(way_back) {
    min(@log.capacity(), way_back.capacity())
  } else {
    @log.capacity()
  }
}

pub fn Store.is_on_trial(self) -> Bool { @standing is not :settled }

pub fn Store.has(self, id: u64) -> Bool { @cells.has(id) }

// Every record's id, in ascending order.
pub fn Store.ids(self) -> List<u64> { @cells.keys().sorted() }

pub fn Store.get(edit self, id: u64) -> List<Value>? fails Damaged | FlashFault | Refused
    uses Flash {
  @check_current()
  cell = try @cells.get(id)
  @codec.decode(@log.load(cell))
}

fn Store.check_current(edit self) {
  claim if succeeds {
    Committed.is_current returned true and RecordLog.is_current returned true
  }

  if not (@committed.is_current() and @log.is_current()) { fail Refused.stale }
}

fn Store.check_way_back(self) {
  if @standing is :no_way_back { fail Damaged.firmware }
}
