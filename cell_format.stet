// The bytes of a cell, which is one change in a log: a record with its id, or that id's removal.
import crc
import ./flash { is_nearly_erased }

// A cell has a CRC-32C of the rest of it, these parts, and then zeros up to the chip's write size.
pub const id_offset = 4
pub const flags_offset = 12
pub const record_offset = 13

// The bits that aren't these flags are zero, so no cell looks blank.
const removal_flag: u8 = 1

// The cell before this one may have been torn. A broken cell that has no such excuse was whole when
// the next was written, so it has been damaged since. A tear only leaves extra bits set, so a cell
// keeps this flag even if it's torn too.
const after_tear_flag: u8 = 2

// Every cell is written with this, so that none ends in only zeros from the middle of its id. The
// CRC of four erased bytes and then zeros is four erased bytes, so such a cell would look whole if
// a tear left out its first eight. Reading doesn't need the flag, since the package's first
// version didn't write it.
const nonzero_flag: u8 = 4

fn checksum(cell: [u8]) -> u32 { crc.crc32c(0, cell[id_offset..]) }

pub fn is_sealed(cell: [u8]) -> Bool {
  require cell.size >= record_offset

  cell.load_le32(0) == checksum(cell)
}

pub fn id_in(cell: [u8]) -> u64 { cell.load_le64(id_offset) }

pub fn is_removal(cell: [u8]) -> Bool { (cell[flags_offset] & removal_flag) != 0 }

// Returns none if the cell's flags were never written, though one of them may have gone bad.
pub fn follows_tear(cell: [u8]) -> Bool? {
  if is_nearly_erased(cell[flags_offset..record_offset]) { return none }
  (cell[flags_offset] & after_tear_flag) != 0
}

// The cell is whole, and has that id with that record, or with none its removal. This judges what
// `fill` writes, so it reads the id and the flag for itself.
pub spec fn has_change(cell: [u8], id: u64, record: [u8]?, record_size: Int) -> Bool {
  removes = (cell[flags_offset] & removal_flag) != 0
  is_sealed(cell)
    and cell.load_le64(id_offset) == id
    and record
      == if removes { none } else { some(cell[record_offset..record_offset + record_size]) }
}

// Writes a record, or with none its removal, in a cell that's all zeros.
pub fn fill(edit cell: [u8], id: u64, record: [u8]?, record_size: Size, is_after_tear: Bool) {
  require cell.size >= record_offset + record_size

  claim has_change(cell, id, record, record_size)

  cell.store_le64(id_offset, id)
  cell[flags_offset] = common_flags(is_after_tear)
  if record is some(contents) {
    cell[record_offset..record_offset + record_size].copy_from(contents)
  } else {
    cell[flags_offset] |= removal_flag
  }

  cell.store_le32(0, checksum(cell))
}

fn common_flags(is_after_tear: Bool) -> u8 {
  if is_after_tear { nonzero_flag | after_tear_flag } else { nonzero_flag }
}

// A cell that isn't blank, and has no change, since every bit of its checksum is wrong.
pub fn new_spacer(size: Size, is_after_tear: Bool) -> List<u8> {
  var cell = List.filled(size, u8(0))
  cell[flags_offset] = common_flags(is_after_tear)
  cell.store_le32(0, ~checksum(cell))
  cell
}

pub fn is_spacer(cell: [u8]) -> Bool { cell.load_le32(0) == ~checksum(cell) }
