// A small kiosk for the tests to share.
import rollback { Release }
import rollback/flash { Flash, Geometry }
import rollback/layout { Field, Value, number, text }
import rollback/migration { Step }
import rollback/simulated { SimulatedFlash }
import rollback/store { Store }
import ./addresses { LogPlace }

// Each slot has two sectors of firmware, and banks of four sectors. A sector holds four records.
pub const geometry = Geometry { sector_size: 256, sector_count: 22, write_size: 64 }
pub const firmware_size = 512

pub const first_log = LogPlace { first_sector: 4, sector_size: 256, cell_size: 64 }
pub const second_log = LogPlace { ..first_log, first_sector: 14 }

pub const first_fields: List<Field> = [text("name", 12), number("kg", 0, 255)]

pub fn first_release() -> Release {
  Release { version: 1, image: "first image", fields: first_fields }
}

pub fn open_first() -> Store { Store.open(1, first_fields) }

pub fn first_bag(name: Str, kg: Int) -> List<Value> { [:text(name), :number(kg)] }

pub const second_fields: List<Field> = [
  text("family", 12),
  text("given", 10),
  number("weight", 0, 9999),
]

const second_steps: List<Step> = [
  :split("name", '/', text("family", 12), text("given", 10)),
  :rename("kg", "weight"),
  :widen(number("weight", 0, 9999)),
]

pub fn second_release() -> Release {
  Release { version: 2, image: "second image", fields: second_fields, steps: second_steps }
}

pub fn open_second() -> Store { Store.open(2, second_fields) }

pub fn second_bag(family: Str, given: Str, weight: Int) -> List<Value> {
  [:text(family), :text(given), :number(weight)]
}

// Saves that many bags under the first release, and starts the second on trial.
pub fn start_trial(bags: Int) -> Store {
  var store = open_first()
  for id in 0..bags { store.put(u64(id), first_bag("KHAN/SARA", id % 256)) }
  store.install(second_release())
  _ = rollback.boot()
  open_second()
}

pub fn provisioned_chip() -> SimulatedFlash {
  var chip = SimulatedFlash.new(geometry)
  with Flash = edit chip { rollback.provision(first_release(), firmware_size) }
  chip
}

// A chip on trial with that many bags. The trial's first write may be torn, which is the best
// excuse that damage just before it can have.
pub fn trial_maybe_torn(bags: Int) -> SimulatedFlash {
  var chip = provisioned_chip()
  var store = with Flash = edit chip { start_trial(bags) }
  if each(false, true) {
    chip.cut_power(if bags % 4 == 0 { 1 } else { 0 }, :last_half)
    with Flash = edit chip {
      expect store.put(99, second_bag("OMAR", "", 1)) fails :power_lost
    }

    chip.restore_power()
  }

  chip
}
