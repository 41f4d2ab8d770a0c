// The boot record, which selects both the firmware and the records that go with it. Anything that
// takes more than one write is prepared where the boot record doesn't point, and takes effect when
// a new one is committed.
//
// Sectors 0 and 1 each have a copy. They're written in that order, so one is always whole, and the
// first is the newer if both are. A commit writes both, since otherwise one damaged bit would bring
// back an earlier record.
import bytes { Bytes }
import crc
import ./failures { Refused }
import ./flash { Flash, Geometry, erased, max_write_size }

pub const boot_sectors = 2

pub type Side = a | b

pub fn Side.other(self) -> Side {
  if self is :a { :b } else { :a }
}

// Identifies some bytes on the flash.
pub data Fingerprint { size: u32, checksum: u32 }

// A release: the slot that it's in, what that should hold, and which of its banks has the records.
pub data Selection { slot: Side, image: Fingerprint, manifest: Fingerprint, bank: Side }

// A scrub may write both logs again, as if the switch had only just been made.
pub data Trial {
  // The release to fall back to. Only a scrub writes to its slot while the trial runs.
  previous: Selection,
  // The trial's log has the migrated records up to this cell. The rest of it is the journal.
  journal_start: u32,
  // A fallback keeps this many sectors of the old log, and adds the journal's changes after them.
  kept_sectors: u32,
  starts_left: u32,
}

// The same trial, with all of its records counted as changes to an empty old log.
pub fn Trial.from_scratch(self) -> Trial { Trial { ..self, journal_start: 0, kept_sectors: 0 } }

// A fallback will write the old log from the start. That's so after `from_scratch`, and if the old
// release had an empty log.
pub fn Trial.replaces_old_log(self) -> Bool { @kept_sectors == 0 }

// A trial goes on past its last start if the old release is damaged.
pub fn Trial.after_start(self) -> Trial {
  if @starts_left > 0 { Trial { ..self, starts_left: @starts_left - 1 } } else { self }
}

pub type Phase =
  | confirmed
  | on_trial(Trial)
  // The trial has failed, and its changes aren't all carried back yet. Neither release may run.
  | falling_back(Trial)
  // A trial has failed, and the release before it is active again. Make this with `carried_back` or
  // `given_up`, and read it with `ending`.
  | fell_back(u32)

// How a failed trial ended.
pub type Ending =
  | carried_back(u32)  // This is the trial's version.
  | given_up           // The old release started without the trial's changes.

// Both endings share one case, since a boot loader can't read a record with a case that was added
// after it was built. A trial never has the version of the release before it, so that stands for
// giving it up.
pub fn Phase.carried_back(trial_version: u32) -> Phase { :fell_back(trial_version) }

pub fn Phase.given_up(old_version: u32) -> Phase { :fell_back(old_version) }

pub fn ending(recorded: u32, active_version: u32) -> Ending {
  if recorded == active_version { :given_up } else { :carried_back(recorded) }
}

// How many cells of the active log are known to have been saved before this was committed.
pub fn Phase.whole_cells(self) -> u32 {
  match self {
    :on_trial(trial) | :falling_back(trial) => trial.journal_start
    :confirmed | :fell_back(_) => 0
  }
}

pub data BootRecord is Bytes { firmware_sectors: u32, active: Selection, phase: Phase = :confirmed }

// The release that a fallback would return to.
pub spec fn BootRecord.previous(self) -> Selection? {
  match @phase {
    :on_trial(trial) | :falling_back(trial) => trial.previous
    :confirmed | :fell_back(_) => none
  }
}

pub spec fn BootRecord.has_releases_of(self, other: BootRecord) -> Bool {
  @active == other.active and @previous() == other.previous()
}

// A boot record that's on the flash. The sequence number counts commits.
pub type Committed { pub readonly record: BootRecord, sequence: u64 }

// A copy has a CRC-32C of the rest of it, and then these parts, with zeros after the record. It
// fits the smallest sector.
//
// The geometry isn't in the record, since versions from before the geometry check can't read a
// record with a new field. They ignore this part, and their commits leave it as zeros.
const sequence_offset = 4
const record_offset = 12
const geometry_offset = copy_size - geometry_size
const geometry_size = 24
const copy_size = max_write_size

type Page = [u8; copy_size]

// Returns none if there's no whole copy.
pub fn load() -> Committed? {
  claim if fails Refused(_) or (succeeds and result is none) {
    Flash.program never called and Flash.erase never called
  }

  // Only the first copy is in the same place whatever the geometry, so it's checked first.
  first = read_copy(0)
  check_geometry(first)
  if Flash.geometry().sector_count < boot_sectors { return none }
  second = read_copy(1)
  check_geometry(second)

  pages = [first, second]
  page = try pages.first_where(is_whole)
  record = try decode(page)
  _ = mend_copies(pages)
  Committed { record, sequence: page.load_le64(sequence_offset) }
}

// Says why `load` returned none. If the first copy is broken, a wrong sector size misses the
// second.
pub fn why_missing() -> Refused {
  if find_copy() is some(page) and has_other_geometry(page) {
    :wrong_geometry
  } else {
    :no_boot_record
  }
}

// Unlike `load`, this mends nothing, and doesn't depend on the sector size.
pub fn is_on_chip() -> Bool {
  claim never uses Flash.program
  claim never uses Flash.erase

  find_copy() is not none
}

// Returns the first whole copy at any address. It has to decode too, since a log's cell has the
// same kind of checksum.
fn find_copy() -> Page? {
  chip = Flash.geometry()
  chip_size = chip.sector_size * chip.sector_count
  var window = List.filled(copy_size, erased)
  for address in 0..chip_size by copy_size {
    // The window has the bytes from the last read, and then those from this one.
    size = min(copy_size, chip_size - address)
    window.grow_by(size, erased)
    Flash.read(address, edit window[copy_size..])
    if not flash.is_erased(window) {
      for start in 1..=size {
        var page: Page = [0; copy_size]
        page.copy_from(window[start..start + copy_size])
        if decode(page) is not none and is_whole(page) { return page }
      }
    }

    window.remove_range(0, size)
  }

  none
}

fn decode(page: Page) -> BootRecord? {
  var at = record_offset
  bytes.try_decode_at<BootRecord>(page, edit at)
}

fn check_geometry(page: Page) {
  if has_other_geometry(page) { fail Refused.wrong_geometry }
}

fn has_other_geometry(page: Page) -> Bool {
  recorded = page[geometry_offset..]
  recorded != encode_geometry(Flash.geometry())
    and recorded.any(byte => byte != 0)
    and is_whole(page)
}

fn encode_geometry(geometry: Geometry) -> [u8; geometry_size] {
  var encoded = [u8(0); geometry_size]
  encoded.store_le64(0, u64(geometry.sector_size))
  encoded.store_le64(8, u64(geometry.sector_count))
  encoded.store_le64(16, u64(geometry.write_size))
  encoded
}

// If this fails, the flash has either the new record or the old one.
pub fn commit(record: BootRecord) -> ignorable Committed {
  claim if succeeds { result.record == record }

  last = mend_copies([read_copy(0), read_copy(1)])
  sequence: u64 = if last is some(earlier) { earlier.load_le64(sequence_offset) + 1 } else { 0 }
  encoded = bytes.encode(record)
  var page: Page = [0; copy_size]
  page.store_le64(sequence_offset, sequence)
  page[record_offset..geometry_offset][..encoded.size].copy_from(encoded)

  // Only the first commit records the geometry. On a chip that goes unchecked, a later caller's may
  // be wrong, and would shut the boot loader out.
  if last is some(earlier) {
    page[geometry_offset..].copy_from(earlier[geometry_offset..])
  } else {
    page[geometry_offset..].copy_from(encode_geometry(Flash.geometry()))
  }

  page.store_le32(0, checksum(page))

  flash.write_sectors(0, page)
  flash.write_sectors(1, page)
  Committed { record, sequence }
}

// A later commit that's torn can't pass for this one. It leaves extra bits set, so its number only
// looks larger. One damaged bit could make it look smaller, so both copies have to agree.
pub fn Committed.is_current(self) -> Bool {
  read_sequence(0) == @sequence and read_sequence(1) == @sequence
}

fn read_sequence(sector: Int) -> u64 {
  var sequence = [u8(0); 8]
  Flash.read(sector * Flash.geometry().sector_size + sequence_offset, edit sequence)
  sequence.load_le64(0)
}

// Returns the newest whole copy, after making the other the same.
fn mend_copies(pages: [Page; 2]) -> Page? {
  newest = try pages.find_where(is_whole)
  if pages[0] != pages[1] { flash.write_sectors(1 - newest, pages[newest]) }
  pages[newest]
}

fn checksum(page: Page) -> u32 { crc.crc32c(0, page[sequence_offset..]) }

fn is_whole(page: Page) -> Bool { page.load_le32(0) == checksum(page) }

fn read_copy(sector: Int) -> Page {
  var page: Page = [0; copy_size]
  Flash.read(sector * Flash.geometry().sector_size, edit page)
  page
}
