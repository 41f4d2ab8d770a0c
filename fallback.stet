// The way back from a trial to the release before it.
import ./boot_record { Trial }
import ./conversion { Conversion, Misfit }
import ./firmware { Manifest }
import ./partition { Partition }
import ./record_log { RecordLog }

pub type Fallback {
  conversion: Conversion,
  old_log: RecordLog,
  // The record that was converted last.
  old_record: List<u8>,
}

// The manifest is the trial's.
pub fn Fallback.new(partition: Partition, manifest: Manifest, trial: Trial) -> Fallback {
  previous = trial.previous
  old_fields = firmware.read_manifest(partition, previous).fields
  conversion = Conversion.new(old_fields, manifest.steps, manifest.fields) catch _ {
    panic("the steps were checked against these layouts when the trial was installed")
  }

  Fallback {
    old_log: RecordLog.new(partition.bank(previous.slot, previous.bank), conversion.old_size),
    old_record: List.filled(conversion.old_size, u8(0)),
    conversion,
  }
}

// The most records that the old release can hold.
pub fn Fallback.capacity(self) -> Int { @old_log.capacity() }

// Converts one of the trial's records, and fails if the old layout can't represent it.
pub fn Fallback.convert(edit self, record: [u8]) fails Misfit {
  @conversion.back(record, edit @old_record)
}
