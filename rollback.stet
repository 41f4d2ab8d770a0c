// A two-slot firmware updater. It migrates stored records for a trial release, and carries the
// trial's changes back if it fails.

pub module
