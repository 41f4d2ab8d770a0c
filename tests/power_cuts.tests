// Runs a kiosk beside the model, through power cuts and failed reads, writes and erases.
import random
import rollback/flash { Flash, FlashFault, Geometry }
import rollback/simulated { SimulatedFlash, Tear }
import ./helpers/cuts { tears }
import ./helpers/model {
  Action, Model, cut_short, expect_scrubs, perform, perform_on, puts, random_action, rejection,
  removals, restart, states_after_cut, update,
}
import ./helpers/products { Product, Update, chip_shapes }

// Cuts the power at each write of each action, and again at each write of the start that follows.
fn try_every_cut(story: [Action]) {
  product = each(products.steady, products.growing, products.shrinking, products.tiny)
  var chip = product.provisioned_chip(), model = Model { product }
  for action in story {
    either = [model, model.after(action)]
    for once in take states_after_cut(chip, model, action) {
      for twice in take states_after_cut(once, model, :restart) {
        with Flash = take twice { _ = restart(either + either.map(one => one.after(:restart))) }
      }

      var restarted = once
      found = with Flash = edit restarted { restart(either) }
      expect_scrubs(restarted, found[0])
    }

    with Flash = edit chip { perform(model, action) }
    model = model.after(action)
  }

  with Flash = edit chip { _ = restart([model]) }
}

test "every cut in a trial that runs out of starts" {
  try_every_cut(
    puts(0, 3) + update + puts(2, 5) + [:remove(0), :restart, :restart, :restart, :put(0, 9)]
  )
}

test "every cut in a confirmed trial, and a second that fails" {
  try_every_cut(puts(0, 5) + update + [:put(1, 99), :confirm] + update + puts(4, 2) + rejection)
}

test "every cut in compactions before, at and after the switch" {
  before = puts(0, 8) + puts(0, 7) + puts(0, 3)
  try_every_cut(before + update + removals(0, 2) + puts(5, 4) + puts(6, 3) + rejection)
}

test "every cut in a trial that replaces all of a full store" {
  try_every_cut(puts(0, 8) + update + removals(0, 8) + puts(10, 8) + [:remove(10)] + rejection)
}

test "every cut in a fallback whose changes don't fit the old bank" {
  before = puts(0, 3) + puts(0, 2)
  try_every_cut(
    before + update + puts(10, 5) + removals(0, 2) + removals(10, 1) + puts(20, 3) + rejection
  )
}

test "every cut in a trial that has used more ids than the old bank has cells" {
  passing = puts(0, 6) + removals(0, 6) + puts(10, 6) + removals(10, 6)
  try_every_cut(update + passing + puts(20, 8) + rejection)
}

test "every cut in writes of records whose values are all at their lowest" {
  lowest: List<Action> = [:put(0xffff_ffff, 9), :put(1, 0), :put(0, 0), :remove(1)]
  try_every_cut(lowest + update + lowest + [:put(0xffff_ffff, 0)] + rejection)
}

test "every cut in batches before and during a trial" {
  before: List<Action> = [:apply(puts(0, 3)), :put(3, 1), :apply(removals(0, 1))]
  during: List<Action> = [:apply(removals(1, 1) + puts(2, 4)), :apply(puts(6, 1)), :remove(2)]
  try_every_cut(before + update + during + [:apply(puts(1, 2) + removals(3, 2))] + rejection)
}

test "every cut in batches that replace all of a full store" {
  during: List<Action> = [:apply(puts(10, 8) + removals(0, 8)), :apply(removals(10, 8))]
  try_every_cut([Action.apply(puts(0, 8))] + update + during + [:apply(puts(0, 2))] + rejection)
}

test "every cut in scrubs before, during and after a trial" {
  before = puts(0, 8) + removals(7, 1) + [:scrub, :put(0, 1)]
  during =
    [Action.scrub, :remove(1), :scrub] + puts(1, 2) + [:scrub, :put(7, 1), :remove(7), :scrub]
  try_every_cut(before + update + during + [:remove(2)] + rejection + [:scrub])
}

test "every cut in scrubs of a trial that empties and fills its store" {
  during = removals(0, 8) + [:scrub] + puts(10, 8) + [:scrub] + removals(10, 5) + [:scrub]
  try_every_cut(puts(0, 8) + update + during + puts(0, 5) + rejection)
}

// Takes random actions with one open store, until the power fails or a restart is due.
fn serve(edit rng: random.Rng, edit models: List<Model>) {
  started = models[0]
  var store = started.product.open(started.version)
  loop {
    action = random_action(edit rng, models[0])
    if action is :restart { return }
    if not models[0].allows(action) {
      expect perform_on(edit store, started, action) fails :full | :trial_in_progress | :no_trial
      continue
    }

    done = models.map(model => model.after(action))
    perform_on(edit store, started, action) catch :power_lost {
      models.extend(done)
      return
    }

    models = done
    if action is :install | :reject { return }
    for id, number in models[0].bags {
      expect store.get(id) == started.product.bag(started.version, number)
    }
  }
}

test "a long life with random power cuts, on chips of many shapes" (seed: u32) {
  var rng = random.new(seed)
  for kind in Update.all {
    (sector_size, write_size) = chip_shapes[rng.below(chip_shapes.size)]
    bank_sectors = 2 + rng.below(4)
    product = Product { update: kind, sector_size, write_size, bank_sectors }
    for has_scrubs in [false, true] { live_long(edit rng, Model { product, has_scrubs }) }
  }
}

fn live_long(edit rng: random.Rng, first: Model) {
  var chip = first.product.provisioned_chip(), models: List<Model> = [first]
  for _ in 0..30 {
    chip.cut_power(rng.below(80), tears[rng.below(tears.size)])
    with Flash = edit chip { serve(edit rng, edit models) }
    chip.restore_power()

    while rng.below(2) == 0 {
      tear = Tear.random_bits(u32(rng.below(1 << 32)))
      chip = cut_short(chip, models[0], :restart, rng.below(12), tear) else break
      models.extend(models.map(model => model.after(:restart)))
    }

    with Flash = edit chip { models = restart(models) }
    expect_scrubs(chip, models[0])
  }
}

// A chip that fails one read, write or erase now and then, and then works again.
type FlakyFlash { chip: SimulatedFlash, shape: Geometry, rng: random.Rng }

fn FlakyFlash.prepare_write(edit self) {
  @chip.restore_power()
  if @rng.below(25) == 0 { @chip.cut_power(0, tears[@rng.below(tears.size)]) }
}

FlakyFlash is Flash {
  fn geometry(self) -> Geometry { @shape }

  fn read(edit self, address: Int, edit into: [u8]) fails FlashFault {
    @chip.restore_power()
    if @rng.below(150) == 0 { fail :device_error }
    with Flash = edit @chip { Flash.read(address, edit into) }
  }

  fn program(edit self, address: Int, bytes: [u8]) fails FlashFault {
    @prepare_write()
    with Flash = edit @chip { Flash.program(address, bytes) } catch _ { fail :device_error }
  }

  fn erase(edit self, sector: Int) fails FlashFault {
    @prepare_write()
    with Flash = edit @chip { Flash.erase(sector) } catch _ { fail :device_error }
  }
}

// Keeps to one store through faults, until it says that it's stale or a restart is due. If it goes
// on working after a fault, the action that failed must never take effect.
fn serve_through_faults(edit rng: random.Rng, take model: Model) -> List<Model> {
  var store = model.product.open(model.version) catch :device_error { return [model] }
  var possible: List<Model> = [model]
  loop {
    action = random_action(edit rng, model)
    if not model.allows(action) { continue }

    // A reject doesn't go through the store, so it wouldn't settle what a fault has left open.
    if action is :restart or (action is :reject and possible.size > 1) { return possible }

    perform_on(edit store, model, action) catch problem {
      if problem is :stale { return possible }
      expect problem is :device_error
      possible.push(model.after(action))
      continue
    }

    model = model.after(action)
    possible = [model]
  }
}

test "a store that's kept open through a chip's faults loses nothing" (seed: u32) {
  var rng = random.new(seed)
  product = [products.steady, products.growing, products.shrinking, products.tiny][rng.below(4)]
  for has_scrubs in [false, true] {
    live_with_faults(edit rng, Model { product, has_scrubs }, ~seed)
  }
}

fn live_with_faults(edit rng: random.Rng, first: Model, fault_seed: u32) {
  chip = first.product.provisioned_chip()
  var flaky = FlakyFlash { chip, shape: first.product.geometry(), rng: random.new(fault_seed) }
  var models: List<Model> = [first]
  for _ in 0..20 {
    possible = with Flash = edit flaky { serve_through_faults(edit rng, models[0]) }
    flaky.chip.restore_power()
    with Flash = edit flaky.chip { models = restart(possible) }
    expect models.size == 1
    expect_scrubs(flaky.chip, models[0])
  }
}
