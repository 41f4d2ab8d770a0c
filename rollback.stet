// A two-slot firmware updater. It migrates stored records for a trial release, and carries the
// trial's changes back if it fails.

pub module

import ./boot_record { BootRecord, Trial }
import ./columns { Codec }
import ./failures { Damaged, OnDamage, Refused }
import ./fallback { Fallback }
import ./firmware
import ./flash { Flash, FlashFault }
import ./layout { BadLayout }
import ./partition { Partition }
import ./record_log { RecordLog }

pub type Release = firmware.Release

// Sets up a chip with its first release, and no records. Each slot gets `firmware_size` bytes for
// an image and its manifest, and the rest of the chip is for records.
pub fn provision(release: Release, firmware_size: Size)
    fails Damaged | Refused | FlashFault | BadLayout uses Flash {
  // The chip isn't touched until it has been searched for a boot record, and none was found.
  claim before Flash.program { boot_record.is_on_chip returned false }
  claim before Flash.erase { boot_record.is_on_chip returned false }

  layout.check_layout(release.fields)
  if boot_record.is_on_chip() { fail Refused.already_provisioned }
  firmware_sectors = firmware_size.ceil_div(Flash.geometry().sector_size)
  partition = Partition.of_chip(firmware_sectors)

  active = firmware.write(partition, :a, release)
  var log = RecordLog.new(partition.records_of(active), Codec.new(release.fields).record_size)
  log.restart_at(0)
  boot_record.commit(BootRecord { firmware_sectors: u32(firmware_sectors), active })
}

pub type Status =
  | confirmed
  | on_trial
  // The trial of this version failed. Every start says so until the next install.
  | fell_back_from(u32)
  // A trial lost its manifest, so it was given up without carrying its changes back. Every start
  // says so until the next install.
  | trial_changes_lost

// The firmware that the boot loader is to run.
pub data Start { version: u32, status: Status, image_address: Int, image_size: Int }

// The boot loader calls this once each time that the kiosk starts. If a trial has failed, this
// carries its changes back and returns the release before it. But if that one's firmware is
// damaged, the trial goes on.
//
// A trial that has lost both copies of its manifest can't be carried back. That fails with
// `Damaged.firmware`, and with `:skip` the old release starts without the trial's changes.
pub fn boot(on_damage: OnDamage = :stop) -> Start fails Damaged | Refused | FlashFault uses Flash {
  // It only starts the image that the boot record selects, and only after checking it.
  claim if succeeds {
    any firmware.is_intact(chip, checked) returned true {
      result.image_address == chip.firmware_address(checked.slot)
        and result.image_size == checked.image.size
        and is_selected(checked)
    }
  }

  // Only a fallback changes the selection, and then to the release that the trial began from.
  claim before boot_record.commit(changed) {
    any boot_record.load returned some(found) {
      changed.has_releases_of(found.record)
        or (changed.phase is :fell_back(_) and found.record.previous() == changed.active)
    }
  }

  // The trial is only given up for a release that passes its check, after any changes have been
  // carried back.
  claim before boot_record.commit(changed) {
    changed.phase is not :fell_back(_)
      or (last firmware.is_intact(_, changed.active) returned true
        and after Fallback.carry_back returned _ {
          firmware.is_intact(_, changed.active) returned true
        })
  }

  // A trial's changes are only left behind if its manifest is lost, and the caller allows it.
  claim before boot_record.commit(changed) {
    changed.phase is not :fell_back(_)
      or Fallback.carry_back returned _
      or (on_damage is :skip and any boot_record.load returned some(found) {
        firmware.has_manifest(_, found.record.active) returned false
      })
  }

  // The caller is then told, provided that the old manifest reads the same each time.
  claim if succeeds and fallback.give_up_changes called {
    result.status is :trial_changes_lost
      or not every firmware.read_manifest returned found { found.version == result.version }
  }

  // A fallback only begins once the boot record says so, which keeps both releases from opening.
  claim before fallback.finish(_, marked, trial) {
    marked.phase == :falling_back(trial)
      and (boot_record.commit(marked) returned _
        or any boot_record.load returned some(found) { found.record == marked })
  }

  claim if fails Refused.wrong_geometry { Flash.program never called and Flash.erase never called }

  // Only a fallback has it change anything but the boot record.
  claim never uses Flash.program except [boot_record.load, boot_record.commit, fallback.finish]
  claim never uses Flash.erase except [
    boot_record.load,
    boot_record.commit,
    fallback.finish,
    fallback.give_up_changes,
    fallback.undo,
  ]

  var record = boot_record.load()?.record else fail boot_record.why_missing()
  partition = Partition.of_chip(record.firmware_sectors)
  if record.phase is :on_trial(trial) {
    record.phase = judge(partition, record, trial)
    boot_record.commit(record)
  }

  if record.phase is :falling_back(trial) and firmware.is_intact(partition, trial.previous) {
    record = if on_damage is :skip and not firmware.has_manifest(partition, record.active) {
      fallback.give_up_changes(partition, record, trial)
    } else {
      fallback.finish(partition, record, trial, on_damage)
    }
  }

  // The fallback is only unfinished by now if the old firmware has failed its check.
  if record.phase is :falling_back(trial) {
    if not firmware.is_intact(partition, record.active) { fail Damaged.firmware }
    fallback.undo(partition, trial)
    record.phase = :on_trial(trial.after_start())
    boot_record.commit(record)
  }

  active = record.active
  prove is_selected(active)
  if not firmware.is_intact(partition, active) { fail Damaged.firmware }
  version = firmware.read_manifest(partition, active).version
  Start {
    version,
    status: match record.phase {
      :confirmed => :confirmed
      :on_trial(_) => :on_trial
      :fell_back(recorded) => match boot_record.ending(recorded, version) {
        :carried_back(failed) => :fell_back_from(failed)
        :given_up => :trial_changes_lost
      }
      :falling_back(_) => panic("the fallback has finished")
    },
    image_address: partition.firmware_address(active.slot),
    image_size: active.image.size,
  }
}

// The boot record that was committed last, or else the one that was loaded, selects this release.
spec fn is_selected(release: boot_record.Selection) -> Bool {
  (last boot_record.commit(record) returned _ and record.active == release)
    or (boot_record.commit never called
      and any boot_record.load returned some(found) { found.record.active == release })
}

// Gives a trial one more start, or fails it.
fn judge(partition: Partition, record: BootRecord, trial: Trial) -> boot_record.Phase {
  if not firmware.is_intact(partition, record.active) { return :falling_back(trial) }
  if trial.starts_left > 0 { return :on_trial(trial.after_start()) }

  // A doubtful release is better than one that can't start at all.
  if firmware.is_intact(partition, trial.previous) {
    :falling_back(trial)
  } else {
    :on_trial(trial)
  }
}

// Fails the trial, so that the next `boot` falls back. An open store is stale from then on.
pub fn reject() fails Damaged | Refused | FlashFault uses Flash {
  // It leaves the trial as it was, for a fallback to carry its changes back.
  claim before boot_record.commit(changed) {
    any boot_record.load returned some(found) {
      found.record.phase is :on_trial(trial)
        and changed == BootRecord { ..found.record, phase: :falling_back(trial) }
    }
  }

  claim if fails Refused.wrong_geometry { Flash.program never called and Flash.erase never called }
  claim never uses Flash.program except [boot_record.load, boot_record.commit]
  claim never uses Flash.erase except [boot_record.load, boot_record.commit]

  record = boot_record.load()?.record else fail boot_record.why_missing()
  match record.phase {
    :confirmed | :fell_back(_) => fail Refused.no_trial
    :falling_back(_) => {}
    :on_trial(trial) => {
      partition = Partition.of_chip(record.firmware_sectors)
      if not firmware.is_intact(partition, trial.previous) { fail Damaged.firmware }
      boot_record.commit(BootRecord { ..record, phase: :falling_back(trial) })
    }
  }
}
