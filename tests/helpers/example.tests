// The kiosk of README.md's example.
import rollback { Release }
import rollback/flash { Flash, Geometry }
import rollback/layout { Field, number, text }
import rollback/migration { Step }
import rollback/simulated { SimulatedFlash }
import rollback/store { Change, Store }
import ./addresses { LogPlace }
import ./cuts { for_every_cut }
import ./kiosk { first_bag, second_bag }
import ./records { Records, records_in }

// Each slot has 32 sectors of firmware, and banks of 47 sectors.
pub const geometry = Geometry { sector_size: 4096, sector_count: 256 }
pub const firmware_size = 128 * 1024

// Release 1's log is in slot A, and release 2's in slot B. Later releases reuse those sectors.
pub const log_1 = LogPlace { first_sector: 34, sector_size: 4096, cell_size: 40 }
pub const log_2 = LogPlace { first_sector: 160, sector_size: 4096, cell_size: 67 }

pub const fields_1: List<Field> = [text("name", 24), number("kg", 0, 32)]
pub const fields_2: List<Field> = [text("family", 24), text("given", 24), number("kg", 0, 500)]

const steps: List<Step> = [
  :split("name", '/', text("family", 24), text("given", 24)),
  :widen(number("kg", 0, 500)),
]

pub fn release_1() -> Release { Release { version: 1, image: "old code", fields: fields_1 } }

pub fn release_2() -> Release {
  Release { version: 2, image: "new code", fields: fields_2, steps }
}

pub fn open_1() -> Store { Store.open(1, fields_1) }

pub fn open_2() -> Store { Store.open(2, fields_2) }

// Installs a release, starts it and opens its store.
pub fn switch_to(take store: Store, release: Release) -> Store {
  store.install(release)
  Store.open(rollback.boot().version, release.fields)
}

pub fn start_release_2() -> Store { switch_to(open_1(), release_2()) }

// What release 2 has, put into release 1's layout.
pub fn trial_records() -> Records {
  var records = records_in(open_2())
  for _, edit bag in records { bag = [:text("{bag[0]}/{bag[1]}"), bag[2]] }
  records
}

// Returns what release 1 has once the trial has failed.
pub fn fall_back() -> Records {
  rollback.reject()
  expect rollback.boot().status == :fell_back_from(2)
  records_in(open_1())
}

pub fn started_chip() -> SimulatedFlash {
  var chip = SimulatedFlash.new(geometry)
  with Flash = edit chip {
    rollback.provision(release_1(), firmware_size)
    _ = rollback.boot()
  }

  chip
}

// Release 2 is on trial. Bag 101 is from before the switch, and bag 102 is from after it.
pub fn chip_on_trial() -> SimulatedFlash {
  var chip = started_chip()
  with Flash = edit chip {
    var bags = open_1()
    bags.put(101, first_bag("NAIR/ARJUN", 18))
    bags.install(release_2())

    _ = rollback.boot()
    bags = open_2()
    bags.put(102, second_bag("SANTOS", "LIZA", 30))
  }

  chip
}

// Release 2 is on trial, with ids from 1 up to that count.
pub fn trial_with(count: u64) -> SimulatedFlash {
  var chip = SimulatedFlash.new(geometry)
  with Flash = edit chip {
    rollback.provision(release_1(), firmware_size)
    var store = open_1()
    for id in 1..=count { store.put(id, first_bag("A/B", 20)) }
    store.install(release_2())
    _ = rollback.boot()
  }

  chip
}

pub fn apply_in_trial(edit chip: SimulatedFlash, batch: [Change]) {
  with Flash = edit chip {
    var store = open_2()
    store.apply(batch)
  }
}

pub fn for_every_cut_in_batch(
  chip: SimulatedFlash,
  batch: [Change],
  check: fn(take SimulatedFlash),
) {
  for_every_cut(chip, cut => apply_in_trial(edit cut, batch), check)
}

pub fn scrub_release_2(edit chip: SimulatedFlash) {
  with Flash = edit chip {
    var store = open_2()
    store.scrub()
  }
}
