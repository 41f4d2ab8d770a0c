// Batches that the power fails in, and what they cost.
import rollback
import rollback/flash { Flash }
import rollback/simulated { SimulatedFlash, Usage }
import ./helpers/check_in { check_in, with_check_in, without_check_in }
import ./helpers/cuts { tears }
import ./helpers/example { fall_back, for_every_cut_in_batch, open_1, open_2, trial_records }
import ./helpers/kiosk { first_bag, second_bag }
import ./helpers/records { put_all, records_in, records_named, remove_all }
import ./helpers/tampering { manifest_addresses }

test "wherever a check-in is cut, it's whole or absent, and stays so" {
  var saved = Set<Bool>()
  for_every_cut_in_batch(example.chip_on_trial(), check_in(), chip => {
    var found = with Flash = copy chip { fall_back() }
    expect found == without_check_in() or found == with_check_in()
    saved.add(found == with_check_in())

    with Flash = take chip {
      expect rollback.boot().version == 2 and trial_records() == found
      var store = open_2()
      store.put(105, second_bag("DIAZ", "ANA", 9))
      found[105] = first_bag("DIAZ/ANA", 9)
      expect fall_back() == found
    }
  })

  expect saved.size == 2
}

test "a batch replaces every record of a full store, or none" {
  set_time_limit(120s)
  chip = example.trial_with(1403)
  batch = put_all(2001, 3403, second_bag("C", "D", 21)) + remove_all(1, 1403)
  (earlier, later) = (records_named(1, 1403, "A/B", 20), records_named(2001, 3403, "C/D", 21))
  with Flash = copy chip {
    var store = open_2()
    expect store.size() == store.capacity()
    store.apply(batch)
    expect fall_back() == later
  }

  for_every_cut_in_batch(chip, batch, cut => {
    found = with Flash = take cut { fall_back() }
    expect found == earlier or found == later
  })
}

test "what small batches and their fallback cost doesn't depend on the number of records" {
  costs = [u64(100), 1000].map(count => {
    var chip = example.trial_with(count)
    var store = with Flash = edit chip { open_2() }
    chip.usage = Usage {}
    with Flash = edit chip {
      for turn in 0..50 {
        first = u64(turn % 20 * 5 + 1)
        store.apply(put_all(first, first + 4, second_bag("C", "D", turn % 33)))
      }
    }

    batches = replace(edit chip.usage, Usage {})
    expect batches.bytes_programmed <= 33_500 and batches.sectors_erased <= 10
    with Flash = edit chip {
      rollback.reject()
      _ = rollback.boot()
    }

    (batches.bytes_programmed, batches.bytes_read, chip.usage.bytes_programmed)
  })

  expect costs[0] == costs[1]
}

test "after a cut in a batch, a put still writes just its own cell" {
  batch = each(check_in(), put_all(201, 300, second_bag("LEE", "MIN", 20)))
  for_every_cut_in_batch(example.chip_on_trial(), batch, chip => {
    var later = chip
    var store = with Flash = edit later { open_2() }
    later.usage = Usage {}
    with Flash = edit later { store.put(105, second_bag("DIAZ", "ANA", 9)) }
    expect later.usage.bytes_programmed == example.log_2.cell_size
  })
}

test "once a batch has written anything, every store that was open is stale"
    with Flash = example.chip_on_trial() {
  var writer = open_2(), other = open_2()
  before = copy Flash.bytes
  Flash.cut_power(each(0..9), tears[each(0..tears.size)])
  writer.apply(
    each(check_in(), put_all(201, 300, second_bag("LEE", "MIN", 20)))
  ) catch :power_lost {
    Flash.restore_power()
    if Flash.bytes == before { return writer.apply([]) }
    expect writer.put(105, second_bag("DIAZ", "ANA", 9)) fails :stale
  }

  Flash.restore_power()
  expect other.put(105, second_bag("DIAZ", "ANA", 9)) fails :stale
}

test "giving up a trial's changes loses nothing to a batch that was cut before the switch"
    with Flash = SimulatedFlash.new(example.geometry) {
  rollback.provision(example.release_1(), example.firmware_size)
  var store = open_1()
  store.put(1, first_bag("A/B", 20))
  Flash.cut_power(each(0..6), tears[each(0..tears.size)])
  store.apply(put_all(2, each(3, 200), first_bag("A/B", 20))) catch :power_lost {}
  Flash.restore_power()

  at_switch = records_in(open_1())
  store = open_1()
  store.install(example.release_2())

  // This is too long for the log, and leaves a trial that would rewrite the old one.
  store = open_2()
  store.apply(put_all(1, 3000, second_bag("C", "D", 21)) + remove_all(1, 3000))
  for address in manifest_addresses(Flash.bytes, "new code") { Flash.flip_bit(address) }
  expect rollback.boot(:skip).status == :trial_changes_lost
  expect records_in(open_1()) == at_switch
}
