// Releases that describe the chip differently from the factory.
import rollback { Release }
import rollback/flash { Flash, FlashFault, Geometry }
import rollback/simulated { SimulatedFlash }
import rollback/store { Store }
import ./example { fields_2 }

// A driver with its own idea of the chip. A write or an erase fails the test.
type MistakenFlash { contents: List<u8>, shape: Geometry }

MistakenFlash is Flash {
  fn geometry(self) -> Geometry { @shape }

  fn read(self, address: Int, edit into: [u8]) fails FlashFault {
    into.copy_from(@contents[address..address + into.size])
  }

  fn program(self, _address: Int, _bytes: [u8]) fails FlashFault { panic("it wrote") }

  fn erase(self, _sector: Int) fails FlashFault { panic("it erased") }
}

test "a release that describes the chip differently is refused"
    with Flash = example.chip_on_trial() {
  var bags = example.open_2()
  bags.confirm()
  bags.install(Release { version: 3, image: "third code", fields: fields_2 })
  _ = rollback.boot()

  shape = each(
    Geometry { ..example.geometry, sector_count: 128 },
    Geometry { ..example.geometry, write_size: 8 },
    Geometry { sector_size: 2048, sector_count: 512 },
  )

  mistaken = MistakenFlash { contents: Flash.bytes, shape }
  with Flash = mistaken {
    expect Store.open(3, fields_2) fails :wrong_geometry
    expect rollback.reject() fails :wrong_geometry
    expect rollback.boot() fails :wrong_geometry
  }

  expect Store.open(3, fields_2).ids() == [101, 102]
}
