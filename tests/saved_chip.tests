// A kiosk's boot loader and its releases are built at different times, so every version of this
// package has to read what the others wrote. Don't make saved_chip.hex again to pass this test.
import codec
import rollback
import rollback/flash { Flash, Geometry }
import rollback/simulated { SimulatedFlash }
import ./kiosk { first_bag, second_bag }

// The first release saved bags 1 and 2. The second is on trial, and has removed 2 and added 3.
const saved: [u8] = embed "saved_chip.hex"

with Flash = SimulatedFlash.new(Geometry { sector_size: 256, sector_count: 14, write_size: 8 })

test "a trial that the package's first version began goes on, and falls back" {
  contents = codec.from_hex(saved.replace("\n", "")) else panic("the file is in hex")
  for sector in 0..14 { Flash.program(sector * 256, contents.chunk(sector, 256)) }

  expect rollback.boot().status == :on_trial
  var store = kiosk.open_second()
  expect store.ids() == [1, 3] and store.get(1) == second_bag("KHAN", "SARA", 20)
  store.put(4, second_bag("OMAR", "", 9))
  rollback.reject()

  expect rollback.boot().status == :fell_back_from(2)
  store = kiosk.open_first()
  expect store.ids() == [1, 3, 4]
  expect store.get(1) == first_bag("KHAN/SARA", 20)
  expect store.get(3) == first_bag("LEE/MIN", 30)
  expect store.get(4) == first_bag("OMAR", 9)
}
