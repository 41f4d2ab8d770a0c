// A small kiosk for the tests to share.
import rollback { Release }
import rollback/flash { Flash, Geometry }
import rollback/layout { Field, Value, number, text }
import rollback/simulated { SimulatedFlash, Tear }
import rollback/store { Store }

// Each slot has two sectors of firmware, and banks of four sectors. A sector holds four records.
pub const geometry = Geometry { sector_size: 256, sector_count: 22, write_size: 64 }
pub const firmware_size = 512

pub const first_fields: List<Field> = [text("name", 12), number("kg", 0, 255)]

pub fn first_release() -> Release {
  Release { version: 1, image: "first image", fields: first_fields }
}

pub fn open_first() -> Store { Store.open(1, first_fields) }

pub fn first_bag(name: Str, kg: Int) -> List<Value> { [:text(name), :number(kg)] }

pub fn provisioned_chip() -> SimulatedFlash {
  var chip = SimulatedFlash.new(geometry)
  with Flash = edit chip { rollback.provision(first_release(), firmware_size) }
  chip
}

pub const tears: List<Tear> = [:nothing, :first_half, :last_half, :random_bits(1), :everything]
