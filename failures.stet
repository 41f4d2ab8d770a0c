// The ways in which the updater fails.

pub module

import ./layout { BadRecord }

// The call was turned down, and has changed neither the records nor the release that will start.
pub type Refused =
  | no_boot_record
  | already_provisioned
  | chip_too_small
  | firmware_too_large
  | record_too_large
  | wrong_release
  | stale
  | full
  | same_version
  | trial_in_progress
  | no_trial
  // The new layout can't represent what the record with this id has in this field.
  | cannot_migrate(u64, Text)
  // The old layout can't represent what's in this field, and the trial isn't confirmed yet.
  | cannot_carry_back(Text)
  // `Flash.geometry` isn't what it was when the chip was provisioned. Nothing has been written.
  | wrong_geometry

pub Refused is Shown {
  fn text(self) -> Text {
    match self {
      :no_boot_record => "the chip has no boot record that can be read"
      :already_provisioned => "the chip has a boot record already"
      :chip_too_small => "the chip has too little room for two slots and their records"
      :firmware_too_large => "the image and its manifest don't fit in a slot"
      :record_too_large => "a record doesn't fit in one sector"
      :wrong_release => "the records belong to another release"
      :stale => "the flash has changed since the store was opened"
      :full => "the record area has no room for that many records"
      :same_version => "that version is running already"
      :trial_in_progress => "the running release has to be confirmed first"
      :no_trial => "no release is on trial"
      :cannot_migrate(id, field) => "the new layout can't represent {field} of record {id}"
      :cannot_carry_back(field) => "the previous release's layout can't represent that {field}"
      :wrong_geometry => "the chip was provisioned with another geometry"
    }
  }
}

// A batch was turned down for the change at this position, counted from 0. Nothing was written.
pub data BadChange { position: Size, reason: Reason }

// What `put` would have said of that record, as a `BadRecord` or a `Refused`.
pub type Reason = wrong_field_count | wrong_value(Text) | cannot_carry_back(Text)

// These are worded to follow "change 2 is".
pub Reason is Shown {
  fn text(self) -> Text {
    match self {
      :wrong_field_count => "a record that doesn't have one value for each field"
      :wrong_value(field) => "a record whose {field} doesn't fit its field"
      :cannot_carry_back(field) =>
        "a record whose {field} the previous release's layout can't represent"
    }
  }
}

pub BadChange is Shown {
  fn text(self) -> Text {
    why = match @reason {
      :wrong_field_count => BadRecord.wrong_field_count.text()
      :wrong_value(field) => BadRecord.wrong_value(field).text()
      :cannot_carry_back(field) => Refused.cannot_carry_back(field).text()
    }

    "change {@position} is bad: {why}"
  }
}

// Something that was stored in full no longer matches its checksum.
pub type Damaged = firmware | records

pub Damaged is Shown {
  fn text(self) -> Text { "the flash is damaged where it holds a release's {@name}" }
}

// What to do about a change that was saved in full, and has been damaged since. Skipping it loses
// that change, so its record may be missing or out of date, or come back after its removal. In
// `boot`, it also gives up every change of a trial that has lost its manifest.
pub type OnDamage = stop | skip
