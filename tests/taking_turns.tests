// Two versions of the package that take turns on one chip. slow/old_package.sh points the two
// `old_` imports at the other version. Without it, they're this one.
import random
import rollback
import rollback as old_rollback
import rollback/flash { Flash }
import rollback/layout { Value }
import rollback/simulated { SimulatedFlash }
import rollback/store { Store }
import rollback/store as old_store
import ./helpers/cuts { tears }
import ./helpers/kiosk { first_bag, first_fields }
import ./helpers/products { Product }
import ./helpers/records { Records, put_all, records_in }

// This only gives the chip, since every release here has the first one's layout.
const product = Product { ..products.steady, bank_sectors: 6 }

fn old_records(version: u32) -> Records {
  var store = old_store.Store.open(version, first_fields), records = Records()
  for id in store.ids() { records[id] = store.get(id) else panic("{id} is listed") }
  records
}

fn old_write(version: u32, kind: Int, id: u64, bag: [Value]) {
  var store = old_store.Store.open(version, first_fields)
  match kind {
    0 if store.is_on_trial() => old_rollback.reject()
    0 => store.install(
      old_rollback.Release { version: 3 - version, image: "", fields: first_fields },
      99,
    )
    1..=3 => store.remove(id)
    else => store.put(id, bag)
  }
}

fn new_write(version: u32, kind: Int, id: u64, bag: [Value]) {
  var store = Store.open(version, first_fields)
  match kind {
    0 if store.is_on_trial() => rollback.reject()
    0 => store.install(
      rollback.Release { version: 3 - version, image: "", fields: first_fields },
      99,
    )
    1..=3 => store.remove(id)
    4..=6 => store.apply(put_all(0, id, bag))
    7 => store.scrub()
    else => store.put(id, bag)
  }
}

// Flips a bit in the first blank cell of one of the banks' sectors.
fn spoil(edit rng: random.Rng, edit chip: SimulatedFlash) {
  sector = rng.below(2 * product.bank_sectors)
  log = product.log(u32(1 + rng.below(2)))
  cells = chip.bytes.chunk(log.first_sector + sector, log.sector_size).chunks(log.cell_size).list()
  if cells.find_where(cell => cell.all(byte => byte == 0xff)) is some(at) {
    chip.flip_bit(log.sector_address(sector) + at * log.cell_size)
  }
}

test "the two versions take turns to write, through cuts and bad bits, and find the same records" (
  seed: u32,
) {
  set_time_limit(120s)
  var rng = random.new(seed), version: u32 = 1
  var chip = SimulatedFlash.new(product.geometry())
  with Flash = edit chip {
    rollback.provision(kiosk.first_release(), kiosk.firmware_size)
  }

  has_bad_bits = rng.below(2) == 0
  for turn in 0..250 {
    if has_bad_bits and rng.below(10) == 0 { spoil(edit rng, edit chip) }
    if rng.below(5) == 0 { chip.cut_power(rng.below(6), tears[rng.below(tears.size)]) }
    (kind, id, bag) = (rng.below(20), u64(rng.below(10)), first_bag("NOOR", turn))
    with Flash = edit chip {
      if turn / 10 % 2 == 0 {
        old_write(version, kind, id, bag)
      } else {
        new_write(version, kind, id, bag)
      }
    } catch problem {
      expect problem is :power_lost or (has_bad_bits and problem is :records)
    }

    chip.restore_power()

    // The old version may take a bad bit for damage, and then there's nothing to compare.
    (started, expected) = with Flash = copy chip {
      found = old_rollback.boot().version
      (found, old_records(found))
    } catch :records {
      if has_bad_bits { return }
      panic("the old version finds damage on a chip with no bad bit")
    }

    version = started
    with Flash = edit chip {
      expect rollback.boot().version == version
      expect records_in(Store.open(version, first_fields)) == expected
    }
  }
}
