// The kiosk of README.md's example.
import rollback { Release }
import rollback/flash { Flash, Geometry }
import rollback/layout { Field, number, text }
import rollback/migration { Step }
import rollback/simulated { SimulatedFlash }
import rollback/store { Store }
import ./kiosk { first_bag, second_bag }

pub const geometry = Geometry { sector_size: 4096, sector_count: 256 }

pub const fields_1: List<Field> = [text("name", 24), number("kg", 0, 32)]
pub const fields_2: List<Field> = [text("family", 24), text("given", 24), number("kg", 0, 500)]

const steps: List<Step> = [
  :split("name", '/', text("family", 24), text("given", 24)),
  :widen(number("kg", 0, 500)),
]

pub fn release_1() -> Release { Release { version: 1, image: "old code", fields: fields_1 } }

pub fn release_2() -> Release {
  Release { version: 2, image: "new code", fields: fields_2, steps }
}

pub fn open_1() -> Store { Store.open(1, fields_1) }

pub fn open_2() -> Store { Store.open(2, fields_2) }

pub fn started_chip() -> SimulatedFlash {
  var chip = SimulatedFlash.new(geometry)
  with Flash = edit chip {
    rollback.provision(release_1(), 128 * 1024)
    _ = rollback.boot()
  }

  chip
}

// Release 2 is on trial. Bag 101 is from before the switch, and bag 102 is from after it.
pub fn chip_on_trial() -> SimulatedFlash {
  var chip = started_chip()
  with Flash = edit chip {
    var bags = open_1()
    bags.put(101, first_bag("NAIR/ARJUN", 18))
    bags.install(release_2())

    _ = rollback.boot()
    bags = open_2()
    bags.put(102, second_bag("SANTOS", "LIZA", 30))
  }

  chip
}
