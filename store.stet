// The running firmware's records.

pub module

import ./boot_record { BootRecord, Committed }
import ./columns { Codec }
import ./failures { Damaged, Refused }
import ./firmware { Manifest }
import ./flash { Flash, FlashFault }
import ./layout { BadRecord, Field, Value }
import ./partition { Partition }
import ./record_log { Cell, RecordLog }

// A call fails with `Refused.stale` if the flash has changed other than by this store's successful
// calls, as it may have after a `FlashFault`. Open the store again to go on.
pub unique type Store {
  committed: Committed,
  partition: Partition,
  manifest: Manifest,
  codec: Codec,
  log: RecordLog,
  // Where each record's latest version is.
  cells: Map<u64, Cell>,
  // Room for the bytes of one record.
  scratch: List<u8>,
}

// The firmware passes the version and the layout that it was built with.
pub fn Store.open(version: u32, fields: [Field]) -> Store fails Damaged | FlashFault | Refused
    uses Flash {
  committed = boot_record.load() else fail Refused.no_boot_record
  active = committed.record.active
  partition = Partition.of_chip(committed.record.firmware_sectors)
  manifest = firmware.read_manifest(partition, active)
  if manifest.version != version or manifest.fields != fields { fail Refused.wrong_release }

  codec = Codec.new(fields)
  var log = RecordLog.new(partition.bank(active.slot, active.bank), codec.record_size)
  cells = log.index()
  scratch = List.filled(codec.record_size, u8(0))
  Store { committed, partition, manifest, codec, log, cells, scratch }
}

pub fn Store.size(self) -> Int { @cells.size }

// The most records that it can hold.
pub fn Store.capacity(self) -> Int { @log.capacity() }

pub fn Store.has(self, id: u64) -> Bool { @cells.has(id) }

// Every record's id, in ascending order.
pub fn Store.ids(self) -> List<u64> { @cells.keys().sorted() }

pub fn Store.get(edit self, id: u64) -> List<Value>? fails Damaged | FlashFault | Refused
    uses Flash {
  @check_current()
  cell = try @cells.get(id)
  @codec.decode(@log.load(cell))
}

// Adds or replaces a record. Once this returns, no power cut undoes it.
pub fn Store.put(edit self, id: u64, values: [Value])
    fails BadRecord | Damaged | FlashFault | Refused uses Flash {
  @check_current()
  @codec.encode(values, edit @scratch)
  if @size() >= @capacity() and not @has(id) { fail Refused.full }

  if @log.is_full() { @compact() }
  cell = @log.add(id, @scratch)
  @log.flush()
  @cells[id] = cell
}

// Returns whether there was such a record.
pub fn Store.remove(edit self, id: u64) -> ignorable Bool fails Damaged | FlashFault | Refused
    uses Flash {
  @check_current()
  if not @has(id) { return false }

  if @log.is_full() { @compact() }
  @log.add(id, none)
  @log.flush()
  @cells.swap_remove(id)
  true
}

fn Store.check_current(edit self) {
  if not (@committed.is_current() and @log.is_current()) { fail Refused.stale }
}

// Moves to the slot's other bank, with only the latest version of each record.
fn Store.compact(edit self) {
  var record = copy @committed.record
  record.active.bank = record.active.bank.other()
  var log = RecordLog.new(@partition.bank(record.active.slot, record.active.bank), @log.record_size)
  log.restart_at(0)

  var cells = copy @cells
  for id, edit cell in cells { cell = log.add(id, @log.load(cell)) }
  log.flush()

  @committed = boot_record.commit(record)
  @log = log
  @cells = cells
}
