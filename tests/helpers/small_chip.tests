// README.md's release 1, on a chip that's easy to fill.
import rollback
import rollback/flash { Geometry }
import rollback/store { Store }
import ./addresses { LogPlace }
import ./example { open_1 }
import ./kiosk { first_bag }

// Each slot has one sector of firmware, and banks of two sectors. A store holds six records.
pub const geometry = Geometry { sector_size: 256, sector_count: 12 }
pub const firmware_size = 256

pub const log_1 = LogPlace { first_sector: 3, sector_size: 256, cell_size: 40 }

pub fn full_store_of_six() -> Store {
  rollback.provision(example.release_1(), firmware_size)
  var store = open_1()
  expect store.capacity() == 6
  for id in 1..=6 { store.put(u64(id), first_bag("A/B", 20)) }
  store
}
