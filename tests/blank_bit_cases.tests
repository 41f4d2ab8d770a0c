// One bit that goes bad where nothing has been written, in chosen places on README.md's chip.
import rollback { Release }
import rollback/flash { Flash }
import rollback/layout { Field, Value, number }
import rollback/migration { Step }
import rollback/simulated { SimulatedFlash, Usage }
import rollback/store { Change, Store }
import ./helpers/addresses { commit_size }
import ./helpers/example {
  fall_back, fields_2, log_1, log_2, open_1, open_2, start_release_2, switch_to, trial_records,
}
import ./helpers/kiosk { first_bag, second_bag }
import ./helpers/records { put_all, records_in, records_named, remove_all }
import ./helpers/tampering { address_of, wipe }

with Flash = example.started_chip()

test "a bad bit after a trial's log brings back nothing of an earlier trial" {
  var store = start_release_2()
  for _ in 0..100 { store.put(101, second_bag("NAIR", "ARJUN", 18)) }
  store.apply(put_all(201, 400, second_bag("OKAFOR", "EMEKA", 25)))
  store.remove(101)
  _ = fall_back()
  store = open_1()
  for id in 201..=400 { store.remove(u64(id)) }

  store = start_release_2()
  store.put(101, second_bag("DIAZ", "ANA", 9))
  Flash.flip_bit(log_2.sector_address(1))  // The log ends in the sector before.
  expect open_2().ids() == [101] and trial_records() == records_named(101, 101, "DIAZ/ANA", 9)
  expect fall_back() == records_named(101, 101, "DIAZ/ANA", 9)
}

test "a bad bit after a release's log shows it no record in another's layout"
    with Flash = SimulatedFlash.new(example.geometry) {
  bags_first: List<Field> = [number("bags", 0, 200), number("kg", 0, 200)]
  kg_first = bags_first.reversed()
  rollback.provision(
    Release { version: 1, image: "old code", fields: bags_first },
    example.firmware_size,
  )
  var store = Store.open(rollback.boot().version, bags_first)
  for id in 1..=300 { store.put(u64(id), [:number(2), :number(23)]) }
  store.apply(put_all(1, 300, [:number(2), :number(30)]))

  store = switch_to(store, Release { version: 2, image: "new code", fields: kg_first })
  store.confirm()
  for id in 2..=300 { store.remove(u64(id)) }
  _ = switch_to(store, Release { version: 3, image: "newer code", fields: kg_first })
  Flash.flip_bit(log_1.sector_address(1))  // The log ends in the sector before.
  store = Store.open(3, kg_first)
  expect store.size() == 1 and store.get(1) == [:number(30), :number(2)]
}

test "a bad bit after a trial's log doesn't stop it from falling back" {
  var store = start_release_2()
  store.confirm()
  for _ in 0..300 { store.put(1, second_bag("NAIR", "ARJUN", 45)) }

  names = fields_2[..2]
  drop_kg: List<Step> = [:drop("kg", :number(45))]
  store =
    switch_to(store, Release { version: 3, image: "third code", fields: names, steps: drop_kg })
  store.confirm()
  add_kg: List<Step> = [:add(fields_2[2], :number(0))]
  _ = switch_to(store, Release {
    version: 4,
    image: "fourth code",
    fields: fields_2,
    steps: add_kg,
  })

  Flash.flip_bit(log_2.sector_address(1))  // The log ends in the sector before.
  rollback.reject()
  started = rollback.boot()
  expect started.version == 3 and started.status == :fell_back_from(4)
  expect records_in(Store.open(3, names)) == Map.of_pairs([(1, [:text("NAIR"), :text("ARJUN")])])
}

fn store_with_lee() -> Store {
  var store = open_1()
  store.put(103, first_bag("LEE/MIN", 20))
  store
}

const okafor: List<Value> = first_bag("OKAFOR/EMEKA", 25)

test "after a cut in a batch, a bad bit neither loses the next put nor lets the batch in" {
  var store = store_with_lee()
  Flash.cut_power(3, :nothing)
  expect store.apply([Change.remove(103)] + put_all(201, 400, okafor)) fails :power_lost
  Flash.restore_power()
  Flash.flip_bit(log_1.cell_address(50))  // This is far past the log's end, in its last sector.

  _ = rollback.boot()
  store = open_1()
  expect store.ids() == [103]
  store.put(103, first_bag("DIAZ/ANA", 9))
  expect records_in(open_1()) == records_named(103, 103, "DIAZ/ANA", 9)
}

test "after a torn put, a bad bit doesn't let a stale store scrub another's record away" {
  var first = store_with_lee()
  Flash.cut_power(0)
  expect first.put(104, okafor) fails :power_lost
  Flash.restore_power()
  first = open_1()
  Flash.flip_bit(log_1.cell_address(50))  // This is far past the log's end, in its last sector.

  var second = open_1()
  second.put(105, okafor)
  expect first.scrub() fails :stale
  expect open_1().ids() == [103, 105]
}

// Flips the bit back, unless its sector has been erased since.
fn heal(edit chip: SimulatedFlash, address: Int) {
  if chip.bytes[address] == 0xfe and chip.bytes[address + 1] == 0xff { chip.flip_bit(address) }
}

// Saves 201 to 400 past a bad bit, and expects all of the records before and after it heals.
fn expect_saves_past(take chip: SimulatedFlash, address: Int, is_batch: Bool) {
  var expected = with Flash = edit chip { records_in(open_1()) }
  for id in 201..=400 { expected[u64(id)] = okafor }
  chip.flip_bit(address)
  with Flash = edit chip {
    var store = open_1()
    if is_batch {
      store.apply(put_all(201, 400, okafor))
    } else {
      for id in 201..=400 { store.put(u64(id), okafor) }
    }

    expect records_in(open_1()) == expected
  }

  heal(edit chip, address)
  with Flash = take chip { expect records_in(open_1()) == expected }
}

test "a bad bit where the first cell would go loses nothing when it heals" {
  expect_saves_past(example.started_chip(), log_1.cell_address(0), false)
}

test "a bad bit anywhere in the way of later cells loses nothing, before or after it heals" {
  set_time_limit(120s)
  var chip = example.started_chip()
  with Flash = edit chip {
    var store = open_1()
    store.put(101, first_bag("NAIR/ARJUN", 18))
  }

  // This tries each blank cell of three sectors, and the 16 bytes that each has left over.
  is_batch = each(false, true)
  for sector in 0..3 {
    start = if sector == 0 { log_1.cell_address(1) } else { log_1.sector_address(sector) }
    for address in start..log_1.sector_address(sector + 1) by log_1.cell_size {
      expect_saves_past(chip, address, is_batch)
    }
  }
}

// Versions from before the bad-bit fixes took a bad bit for a torn write, and went on after it. So
// this tears a put, saves 201 to 400, and then leaves one bit of the torn cell.
fn written_past_bad_bit(cell: Int) -> SimulatedFlash {
  var chip = example.started_chip()
  var store = with Flash = edit chip { open_1() }
  with Flash = edit chip {
    for _ in 0..cell { store.put(201, okafor) }
  }

  chip.cut_power(if cell == 0 { 1 } else { 0 })  // A sector's first write follows an erase.
  with Flash = edit chip { expect store.put(104, okafor) fails :power_lost }
  chip.restore_power()
  with Flash = edit chip {
    store = open_1()
    for id in 201..=400 { store.put(u64(id), okafor) }
  }

  wipe(edit chip, log_1.cell_address(cell), log_1.cell_size)
  chip.flip_bit(log_1.cell_address(cell))
  chip
}

test "a log that an earlier version wrote past a bad bit opens, and is safe once it's written to" {
  cell = each(0, 1, 101)  // A sector has 102.
  var chip = written_past_bad_bit(cell)
  all = records_named(201, 400, "OKAFOR/EMEKA", 25)
  how = each("put", "batch", "scrub", "trial")
  with Flash = edit chip {
    expect records_in(open_1()) == all
    var store = open_1()
    match how {
      "put" => store.put(201, okafor)
      "batch" => store.apply(put_all(201, 202, okafor))
      "scrub" => store.scrub()
      else => _ = start_release_2()
    }
  }

  heal(edit chip, log_1.cell_address(cell))
  with Flash = take chip {
    expect all == if how == "trial" { fall_back() } else { records_in(open_1()) }
  }
}

test "a bad bit that brings in an interrupted batch loses no later put when it heals" {
  var chip = example.started_chip()
  var store = with Flash = edit chip { store_with_lee() }
  chip.cut_power(2, :nothing)
  with Flash = edit chip {
    expect store.apply(put_all(201, 202, okafor)) fails :power_lost
  }

  chip.restore_power()

  gate = log_1.cell_address(2)  // It follows the put and the batch's notice.
  chip.flip_bit(gate)
  with Flash = edit chip {
    store = open_1()
    store.put(105, okafor)
  }

  heal(edit chip, gate)
  with Flash = take chip { expect open_1().ids() == [103, 105, 201, 202] }
}

test "a bad bit brings back nothing that a fallback wrote before it was called off" {
  _ = store_with_lee()
  var store = start_release_2()
  store.apply(put_all(201, 500, second_bag("OKAFOR", "EMEKA", 25)))
  rollback.reject()
  Flash.cut_power(6)
  expect rollback.boot() fails :power_lost
  Flash.restore_power()
  Flash.flip_bit(address_of(Flash.bytes, "old code"))
  expect rollback.boot().status == :on_trial

  store = open_2()
  store.apply(remove_all(201, 500))
  for _ in 0..3000 { store.put(104, second_bag("KIM", "SOO", 5)) }  // That compacts the log.
  Flash.flip_bit(log_1.sector_address(each(1, 2)))  // These are the two after the old log.
  store.scrub()
  expect not Flash.bytes.contains("OKAFOR") and open_2().ids() == [103, 104]
}

test "a bad bit costs one compaction, once the log reaches it" {
  var store = store_with_lee()
  Flash.flip_bit(log_1.cell_address(10))
  Flash.usage = Usage {}
  for id in 1..10 { store.put(u64(id), okafor) }
  expect Flash.usage.bytes_programmed == 9 * log_1.cell_size
  for id in 10..100 { store.put(u64(id), okafor) }

  // That's the puts, the ten records before the bad bit, and the two copies of the boot record.
  expect Flash.usage.bytes_programmed == (99 + 10) * log_1.cell_size + commit_size
}
