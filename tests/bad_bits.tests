// Bits that go bad anywhere in a bank's blank flash, after any history. The kiosk has to agree with
// the plain map of power_cuts.tests, which knows nothing of them.
import crc
import random
import rollback/flash { Flash, FlashFault, Geometry }
import rollback/simulated { SimulatedFlash }
import ./kiosk { tears }
import ./power_cuts { Action, Model, chip_shapes, cut_short, perform, random_action, restart }
import ./products { Product, Update }

data Bit { address: Int, mask: u8 }

// A chip with a blank bit that reads as zero, until its sector is erased.
type WornFlash { chip: SimulatedFlash, shape: Geometry, bad_bit: Bit? }

fn WornFlash.bad_bit_in(self, address: Int, size: Int) -> Bit? {
  bit = try @bad_bit
  if 0 <= bit.address - address < size { bit } else { none }
}

WornFlash is Flash {
  fn geometry(self) -> Geometry { @shape }

  fn read(edit self, address: Int, edit into: [u8]) fails FlashFault {
    with Flash = edit @chip { Flash.read(address, edit into) }
    if @bad_bit_in(address, into.size) is some(bit) { into[bit.address - address] &= ~bit.mask }
  }

  fn program(edit self, address: Int, bytes: [u8]) fails FlashFault {
    if @bad_bit_in(address, bytes.size) is not none { panic("a write is over a bad bit") }
    with Flash = edit @chip { Flash.program(address, bytes) }
  }

  fn erase(edit self, sector: Int) fails FlashFault {
    with Flash = edit @chip { Flash.erase(sector) }
    size = @shape.sector_size
    if @bad_bit_in(sector * size, size) is not none { @bad_bit = none }
  }
}

fn worn(take chip: SimulatedFlash, product: Product, bad_bit: Bit?) -> WornFlash {
  WornFlash { chip, shape: product.geometry(), bad_bit }
}

fn is_blank(bytes: [u8]) -> Bool { bytes.all(byte => byte == 0xff) }

// Where each blank cell of the banks starts, and whether it's at the edge of a log. It leaves out
// the gate of an interrupted batch, where README.md has a bad bit bring that batch in.
fn blank_cells(chip: [u8], models: [Model]) -> List<(Int, Bool)> {
  Product { sector_size, bank_sectors, .. } = models[0].product
  first_slot_version: u32 = if models.any(model => model.version >= 3) { 3 } else { 1 }
  var found = List<(Int, Bool)>()
  for (first_sector, version) in [(4, first_slot_version), (6 + 2 * bank_sectors, u32(2))] {
    size = models[0].product.cell_size(version)
    per_sector = sector_size / size
    addresses = List.filled_by(2 * bank_sectors * per_sector, at => {
      (first_sector + at / per_sector) * sector_size + at % per_sector * size
    })

    blanks = addresses.map(address => is_blank(chip[address..address + size]))
    var follows_notice = false
    for at, address in addresses {
      cell = chip[address..address + size]
      if not blanks[at] {
        follows_notice = cell.load_le32(0) == ~crc.crc32c(0, cell[4..])
        continue
      }

      hides_next = (per_sector == 1 or (at + 1) % per_sector > 0) and blanks.get(at + 1) == false
      if follows_notice and hides_next { continue }

      // It starts a bank, or is the first or last blank cell after some that are used.
      starts_bank = at % (bank_sectors * per_sector) == 0
      earlier = if at % per_sector == 0 { at - per_sector } else { at - 1 }
      ends_sector = (at + 1) % per_sector == 0 and not blanks[at + 1 - per_sector]
      found.push((address, starts_bank or ends_sector or not blanks[earlier]))
    }
  }

  found
}

// A bit in each cell at the edge of a log, and in a few of the other blank ones.
fn bits_to_try(edit rng: random.Rng, chip: [u8], models: [Model]) -> List<Bit> {
  cells = blank_cells(chip, models)
  var bits = List<Bit>()
  for (address, is_at_edge) in cells {
    if is_at_edge or rng.below(cells.size) < 3 { bits.push(Bit { address, mask: 1 }) }
  }

  bits
}

fn random_kiosk(edit rng: random.Rng) -> Model {
  (sector_size, write_size) = chip_shapes[rng.below(chip_shapes.size)]
  update = Update.all[rng.below(Update.all.size)]
  product = Product { update, sector_size, write_size, bank_sectors: 2 + rng.below(6) }
  Model { product, has_scrubs: rng.below(4) == 0 }
}

// Gives the chip at each restart of a random life, with the models that it may agree with. Most of
// those restarts follow a power cut.
fn at_random_restarts(seed: u32, check: fn(edit random.Rng, SimulatedFlash, [Model])) {
  var rng = random.new(seed)
  var models: List<Model> = [random_kiosk(edit rng)]
  var chip = models[0].product.provisioned_chip()
  for _ in 0..150 {
    action = random_action(edit rng, models[0])
    if action is :restart or not models[0].allows(action) { continue }

    done = models.map(model => model.after(action))
    is_risky = rng.below(if action is :apply(_) { 2 } else { 20 }) == 0
    tear = tears[rng.below(tears.size)]
    if is_risky and cut_short(chip, models[0], action, rng.below(8), tear) is some(cut) {
      chip = cut
      models.extend(done)
    } else {
      with Flash = edit chip { perform(models[0], action) }
      models = done
      if action is not :install | :reject { continue }
    }

    check(edit rng, chip, models)
    with Flash = edit chip { models = restart(models) }
  }
}

// Ends any trial, and expects the old release to have its records.
fn expect_falls_back(models: [Model]) {
  if not models[0].allows(:reject) { return }
  perform(models[0], :reject)
  _ = restart(models.map(model => model.after(:reject)))
}

test "no bad bit in blank flash changes what a start or a fallback finds" (seed: u32) {
  set_time_limit(120s)
  at_random_restarts(seed, (edit rng, chip, models) => {
    expected = with Flash = copy chip { restart(models) }
    for bit in bits_to_try(edit rng, chip.bytes, models) {
      with Flash = worn(chip, models[0].product, bit) {
        expect restart(models) == expected
        expect_falls_back(expected)
      }
    }
  })
}

test "a store that has missed a write is stale, whatever bit went bad in between" (seed: u32) {
  set_time_limit(120s)
  at_random_restarts(seed, (edit rng, chip, models) => {
    var started = copy chip
    model = with Flash = edit started { restart(models)[0] }
    put = Action.put(model.bags.keys().first() else 0, 77)
    for bit in bits_to_try(edit rng, started.bytes, models) {
      var flash = worn(started, model.product, none)
      var behind = with Flash = edit flash { model.product.open(model.version) }
      flash.bad_bit = bit
      with Flash = take flash {
        perform(model, put)
        expect behind.scrub() fails :stale
        expect model.after(put).is_stored()
      }
    }
  })
}
