// The ways in which the updater fails. The package's users know these as `rollback.Refused` and so
// on.

// The call was turned down, and has changed neither the records nor the release that will start.
pub type Refused = record_too_large | full

pub Refused is Shown {
  fn text(self) -> Text {
    match self {
      :record_too_large => "a record doesn't fit in one sector"
      :full => "the record area has no room for that many records"
    }
  }
}

// Something that was stored in full no longer matches its checksum.
pub type Damaged = records

pub Damaged is Shown {
  fn text(self) -> Text { "the flash is damaged where it holds a release's {@name}" }
}
