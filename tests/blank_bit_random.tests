// Bits that go bad anywhere in a bank's blank flash, after any history. The kiosk has to agree with
// the model, which knows nothing of them.
import crc
import random
import rollback
import rollback/flash { Flash, FlashFault, Geometry }
import rollback/simulated { SimulatedFlash }
import ./helpers/cuts { tears }
import ./helpers/model {
  Action, Model, cut_short, perform, perform_on, play, puts, random_action, restart, update,
}
import ./helpers/products { Product, Update, chip_shapes }
import ./helpers/records { Records, records_in }
import ./helpers/rejected_trials { any_story, interruptions, lose_trial_manifest, rejected_trial }

data Bit { address: Int, mask: u8 }

// A chip with a blank bit that reads as zero, until its sector is erased.
type BadBitFlash { chip: SimulatedFlash, shape: Geometry, bad_bit: Bit? }

fn BadBitFlash.bad_bit_in(self, address: Int, size: Int) -> Bit? {
  bit = try @bad_bit
  if 0 <= bit.address - address < size { bit } else { none }
}

BadBitFlash is Flash {
  fn geometry(self) -> Geometry { @shape }

  fn read(edit self, address: Int, edit into: [u8]) fails FlashFault {
    with Flash = edit @chip { Flash.read(address, edit into) }
    if @bad_bit_in(address, into.size) is some(bit) { into[bit.address - address] &= ~bit.mask }
  }

  fn program(edit self, address: Int, bytes: [u8]) fails FlashFault {
    if @bad_bit_in(address, bytes.size) is not none { panic("a write is over a bad bit") }
    with Flash = edit @chip { Flash.program(address, bytes) }
  }

  fn erase(edit self, sector: Int) fails FlashFault {
    with Flash = edit @chip { Flash.erase(sector) }
    size = @shape.sector_size
    if @bad_bit_in(sector * size, size) is not none { @bad_bit = none }
  }
}

fn with_bad_bit(take chip: SimulatedFlash, product: Product, bad_bit: Bit?) -> BadBitFlash {
  BadBitFlash { chip, shape: product.geometry(), bad_bit }
}

fn is_blank(bytes: [u8]) -> Bool { bytes.all(byte => byte == 0xff) }

// Where each blank cell of the banks starts, and whether it's at the edge of a log. It leaves out
// the gate of an interrupted batch, where README.md has a bad bit bring that batch in.
fn blank_cells(chip: [u8], models: [Model]) -> List<(Int, Bool)> {
  Product { sector_size, bank_sectors, .. } = models[0].product
  first_slot_version: u32 = if models.any(model => model.version >= 3) { 3 } else { 1 }
  var found = List<(Int, Bool)>()
  for version in [first_slot_version, 2] {
    log = models[0].product.log(version)
    size = log.cell_size
    per_sector = sector_size / size
    addresses = List.filled_by(2 * bank_sectors * per_sector, at => log.cell_address(at))
    blanks = addresses.map(address => is_blank(chip[address..address + size]))
    var follows_notice = false
    for at, address in addresses {
      cell = chip[address..address + size]
      if not blanks[at] {
        follows_notice = cell.load_le32(0) == ~crc.crc32c(0, cell[4..])
        continue
      }

      hides_next = (per_sector == 1 or (at + 1) % per_sector > 0) and blanks.get(at + 1) == false
      if follows_notice and hides_next { continue }

      // It starts a bank, or is the first or last blank cell after some that are used.
      starts_bank = at % (bank_sectors * per_sector) == 0
      earlier = if at % per_sector == 0 { at - per_sector } else { at - 1 }
      ends_sector = (at + 1) % per_sector == 0 and not blanks[at + 1 - per_sector]
      found.push((address, starts_bank or ends_sector or not blanks[earlier]))
    }
  }

  found
}

// A bit in each cell at the edge of a log, and in a few of the other blank ones. It's either the
// first, or the flag that follows a tear, which is read even in a broken cell.
fn bits_to_try(edit rng: random.Rng, chip: [u8], models: [Model]) -> List<Bit> {
  cells = blank_cells(chip, models)
  var bits = List<Bit>()
  for (address, is_at_edge) in cells {
    if not is_at_edge and rng.below(cells.size) >= 3 { continue }
    is_flag = rng.below(2) == 0
    bits.push(
      if is_flag { Bit { address: address + 12, mask: 2 } } else { Bit { address, mask: 1 } }
    )
  }

  bits
}

fn random_kiosk(edit rng: random.Rng) -> Model {
  (sector_size, write_size) = chip_shapes[rng.below(chip_shapes.size)]
  kind = Update.all[rng.below(Update.all.size)]
  product = Product { update: kind, sector_size, write_size, bank_sectors: 2 + rng.below(6) }
  Model { product, has_scrubs: rng.below(4) == 0 }
}

// Gives the chip at each restart of a random life, with the models that it may agree with. Most of
// those restarts follow a power cut.
fn at_random_restarts(seed: u32, check: fn(edit random.Rng, SimulatedFlash, [Model])) {
  var rng = random.new(seed)
  var models: List<Model> = [random_kiosk(edit rng)]
  var chip = models[0].product.provisioned_chip()
  for _ in 0..150 {
    action = random_action(edit rng, models[0])
    if action is :restart or not models[0].allows(action) { continue }

    done = models.map(model => model.after(action))
    is_risky = rng.below(if action is :apply(_) { 2 } else { 20 }) == 0
    tear = tears[rng.below(tears.size)]
    if is_risky and cut_short(chip, models[0], action, rng.below(8), tear) is some(cut) {
      chip = cut
      models.extend(done)
    } else {
      with Flash = edit chip { perform(models[0], action) }
      models = done
      if action is not :install | :reject { continue }
    }

    check(edit rng, chip, models)
    with Flash = edit chip { models = restart(models) }
  }
}

// Ends any trial, and expects the old release to have its records.
fn expect_falls_back(models: [Model]) {
  if not models[0].allows(:reject) { return }
  perform(models[0], :reject)
  _ = restart(models.map(model => model.after(:reject)))
}

test "no bad bit in blank flash changes what a start or a fallback finds" (seed: u32) {
  set_time_limit(120s)
  at_random_restarts(seed, (edit rng, chip, models) => {
    expected = with Flash = copy chip { restart(models) }
    for bit in bits_to_try(edit rng, chip.bytes, models) {
      with Flash = with_bad_bit(chip, models[0].product, bit) {
        expect restart(models) == expected
        expect_falls_back(expected)
      }
    }
  })
}

test "a store that has missed a write is stale, whatever bit went bad in between" (seed: u32) {
  set_time_limit(120s)
  at_random_restarts(seed, (edit rng, chip, models) => {
    var started = copy chip
    model = with Flash = edit started { restart(models)[0] }
    put = Action.put(model.bags.keys().first() else 0, 77)
    for bit in bits_to_try(edit rng, started.bytes, models) {
      var flash = with_bad_bit(started, model.product, none)
      var behind = with Flash = edit flash { model.product.open(model.version) }
      flash.bad_bit = bit
      with Flash = take flash {
        perform(model, put)
        expect behind.scrub() fails :stale
        expect model.after(put).is_stored()
      }
    }
  })
}

// A bit may go bad if none is, and one that is may heal.
fn BadBitFlash.age(edit self, edit rng: random.Rng, models: [Model]) {
  if rng.below(3) > 0 { return }
  if @bad_bit.take() is none {
    @bad_bit = rng.choice(bits_to_try(edit rng, @chip.bytes, models))
  }
}

// Takes random actions with one open store, until the power fails or a restart is due. Another
// store is opened before each, and has to see if it has missed a put.
fn serve_with_bad_bits(edit rng: random.Rng, edit flash: BadBitFlash, edit models: List<Model>) {
  started = models[0]
  var store = with Flash = edit flash { started.product.open(started.version) }
  loop {
    action = random_action(edit rng, models[0])
    if action is :restart { return }
    if not models[0].allows(action) { continue }

    flash.age(edit rng, models)
    var other = with Flash = edit flash { started.product.open(started.version) }
    flash.age(edit rng, models)
    done = models.map(model => model.after(action))
    with Flash = edit flash { perform_on(edit store, started, action) } catch :power_lost {
      models.extend(done)
      return
    }

    models = done
    if action is :install | :reject { return }
    flash.age(edit rng, models)
    with Flash = edit flash {
      expect models[0].is_stored()
      if action is :put(id, _) { expect other.get(id) fails :stale }
    }
  }
}

test "a long life with power cuts, in which blank bits go bad and heal between calls" (seed: u32) {
  set_time_limit(120s)
  var rng = random.new(seed)
  var models: List<Model> = [random_kiosk(edit rng)]
  product = models[0].product
  var flash = with_bad_bit(product.provisioned_chip(), product, none)
  for _ in 0..20 {
    flash.chip.cut_power(rng.below(40), tears[rng.below(tears.size)])
    serve_with_bad_bits(edit rng, edit flash, edit models)
    flash.chip.restore_power()
    flash.age(edit rng, models)
    with Flash = edit flash { models = restart(models) }
  }
}

// Returns what the old release has once the trial is given up.
fn records_without_manifest(edit flash: BadBitFlash, trial: Model) -> Records {
  flash.chip = lose_trial_manifest(flash.chip)
  with Flash = edit flash {
    expect rollback.boot(:skip).status == :trial_changes_lost
    records_in(trial.product.open(1, :skip))
  }
}

test "wherever a fallback was cut, no bad bit changes what giving the trial up leaves" {
  set_time_limit(120s)
  var rng = random.new(1)
  (rejected, trial) = rejected_trial(any_story())
  for chip in interruptions(rejected, trial) + [rejected] {
    var sound = with_bad_bit(chip, trial.product, none)
    expected = records_without_manifest(edit sound, trial)
    for bit in bits_to_try(edit rng, chip.bytes, [trial]) {
      var flash = with_bad_bit(chip, trial.product, bit)
      expect records_without_manifest(edit flash, trial) == expected
    }
  }
}

test "no bad bit makes a scrub rewrite the old log, which giving the trial up would show" {
  var rng = random.new(1)
  product = each(products.steady, products.growing, products.shrinking, products.tiny)
  var chip = product.provisioned_chip()
  trial = with Flash = edit chip {
    play(Model { product }, puts(0, each(0, 3, 4)) + update + puts(10, 2))
  }

  var sound = with_bad_bit(chip, product, none)
  expected = records_without_manifest(edit sound, trial)
  for bit in bits_to_try(edit rng, chip.bytes, [trial]) {
    var flash = with_bad_bit(chip, product, bit)
    with Flash = edit flash { perform(trial, :scrub) }
    expect records_without_manifest(edit flash, trial) == expected
  }
}
