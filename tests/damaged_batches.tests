// Bits that go bad in a batch.
import rollback
import rollback/failures { OnDamage }
import rollback/flash { Flash, Geometry }
import rollback/simulated { SimulatedFlash }
import rollback/store { Change, Store }
import ./helpers/check_in { check_in }
import ./helpers/example
import ./helpers/kiosk { first_bag, first_fields, open_first, second_bag }
import ./helpers/records { Records, put_all, records_in, remove_all }
import ./helpers/tampering { flip_bits }

test "damage to a check-in is reported, and skipping it loses no later write"
    with Flash = example.chip_on_trial() {
  var store = example.open_2()
  store.apply(check_in())
  store.put(105, second_bag("DIAZ", "ANA", 9))
  while Flash.bytes.find_bytes("LEE") is some(address) { Flash.flip_bit(address) }

  expect example.open_2() fails :records
  store = Store.open(2, example.fields_2, :skip)
  expect store.has(102) and store.has(105) and not store.has(103)
}

// A sector holds nine of the first release's records, and a bank has four sectors.
const geometry = Geometry { ..kiosk.geometry, write_size: 1 }

// The first slot's two banks are between these addresses.
const banks_start = kiosk.first_log.sector_address(0)
const banks_end = kiosk.first_log.sector_address(2 * 4)

// Some of these begin with the flag that excuses a broken cell before them.
type LaterWrite = put | batch | put_after_tear | fallback

fn write_later(edit chip: SimulatedFlash, how: LaterWrite) {
  if how is :put_after_tear {
    chip.cut_power(0, :last_half)
    with Flash = edit chip {
      var store = open_first()
      expect store.put(98, first_bag("TORN", 1)) fails :power_lost
    }

    chip.restore_power()
  }

  with Flash = edit chip {
    var store = open_first()
    match how {
      :put | :put_after_tear => store.put(99, first_bag("NOOR", 1))
      :batch => store.apply([:put(99, first_bag("NOOR", 1))])
      :fallback => {
        store.install(kiosk.second_release())
        store = kiosk.open_second()
        store.put(99, second_bag("NOOR", "", 1))
        rollback.reject()
        _ = rollback.boot()
      }
    }
  }
}

fn found_on(chip: SimulatedFlash, on_damage: OnDamage) -> Records {
  with Flash = copy chip { records_in(Store.open(1, first_fields, on_damage)) }
}

fn has_change(batch: [Change], id: u64) -> Bool {
  batch.any(change => (change is :put(changed, _) | :remove(changed)) and changed == id)
}

test "a bad bit anywhere in a batch that has a later write is harmless, or is reported" {
  set_time_limit(120s)
  var chip = SimulatedFlash.new(geometry)
  var store = with Flash = edit chip {
    rollback.provision(kiosk.first_release(), kiosk.firmware_size)
    var empty = open_first()
    for id in [u64(1), 2] { empty.put(id, first_bag("OMAR", 1)) }
    empty
  }

  // They go in the same sector, in the next one, and in the other bank.
  bag = first_bag("LEE", 2)
  batch = each(
    put_all(2, 2, bag),
    put_all(3, 4, bag) + remove_all(2, 2),
    remove_all(2, 2) + put_all(3, 7, bag),
    put_all(1, 40, bag) + remove_all(5, 40),
  )

  before = copy chip.bytes
  with Flash = edit chip { store.apply(batch) }
  written = List
    .filled_by(banks_end - banks_start, at => banks_start + at)
    .filter(at => chip.bytes[at] != before[at])
  write_later(edit chip, each(LaterWrite.all))
  expected = found_on(chip, :stop)
  expect expected.has(99)

  for address in written {
    for bit in 0..8 {
      var damaged = copy chip
      flip_bits(edit damaged, address, u8(1) << bit)
      found = found_on(damaged, :stop) catch :records {
        kept = found_on(damaged, :skip)
        expect expected.all((id, record) => kept.get(id) == record or has_change(batch, id))
        continue
      }

      expect found == expected
    }
  }
}
