// The ways in which the updater fails.

pub module

// The call was turned down, and has changed neither the records nor the release that will start.
pub type Refused =
  | no_boot_record
  | already_provisioned
  | chip_too_small
  | firmware_too_large
  | record_too_large
  | wrong_release
  | stale
  | full

pub Refused is Shown {
  fn text(self) -> Text {
    match self {
      :no_boot_record => "the chip has no boot record that can be read"
      :already_provisioned => "the chip has a boot record already"
      :chip_too_small => "the chip has too little room for two slots and their records"
      :firmware_too_large => "the image and its manifest don't fit in a slot"
      :record_too_large => "a record doesn't fit in one sector"
      :wrong_release => "the records belong to another release"
      :stale => "the flash has changed since the store was opened"
      :full => "the record area has no room for that many records"
    }
  }
}

// Something that was stored in full no longer matches its checksum.
pub type Damaged = firmware | records

pub Damaged is Shown {
  fn text(self) -> Text { "the flash is damaged where it holds a release's {@name}" }
}
