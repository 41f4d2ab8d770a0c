// Boot loaders in the field were built before there were batches. A fallback finds a trial's
// changes by reading its log, so they have to find a batch whole or not at all. slow/old_package.sh
// runs the same cases with the whole of that package.
import crc
import rollback/flash { Flash }
import ./helpers/check_in { check_in }
import ./helpers/example {
  apply_in_trial, fall_back, for_every_cut_in_batch, open_2, trial_records,
}
import ./helpers/kiosk { second_bag }
import ./helpers/records { put_all }

// The first bank of the second slot, on README.md's chip.
const first_sector = 160
const cells_per_sector = 61
const cell_size = 67

// How those boot loaders read a log. Don't change this to pass the test below.
fn old_scan(chip: [u8]) -> Map<u64, List<u8>> {
  var records = Map<u64, List<u8>>(), may_end_torn = false
  for sector in first_sector..first_sector + 47 {
    for at in 0..cells_per_sector {
      cell = chip.chunk(sector, 4096).chunk(at, cell_size)
      if cell.all(byte => byte == 0xff) {
        if at == 0 { return records }
        break
      }

      (id, flags) = (cell.load_le64(4), cell[12])
      if may_end_torn and (flags & 2) == 0 { panic("the log reads as damaged") }
      may_end_torn = cell.load_le32(0) != crc.crc32c(0, cell[4..])
      if may_end_torn { continue }
      if (flags & 1) != 0 { records.swap_remove(id) } else { records[id] = cell[13..] }
    }
  }

  records
}

test "wherever a batch is cut, an old boot loader finds all of it or none, as the trial does" {
  batch = each(check_in(), put_all(201, 400, second_bag("LEE", "MIN", 20)))
  chip = example.chip_on_trial()
  var done = copy chip
  apply_in_trial(edit done, batch)
  (earlier, later) = (old_scan(chip.bytes), old_scan(done.bytes))
  expect earlier.keys() == [101, 102] and later != earlier
  for_every_cut_in_batch(chip, batch, cut => {
    var found = old_scan(cut.bytes), kiosk_chip = cut
    expect found == earlier or found == later

    var records = with Flash = edit kiosk_chip {
      var store = open_2()
      store.put(105, second_bag("DIAZ", "ANA", 9))
      trial_records()
    }

    var then = old_scan(kiosk_chip.bytes)
    expect then.keys().sorted() == records.keys().sorted()
    expect then.swap_remove(105) is not none and then == found
    with Flash = take kiosk_chip { expect fall_back() == records }
  })
}
