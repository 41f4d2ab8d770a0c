// Runs a kiosk beside a plain map of what its travelers were told, and cuts the power.
import random
import rollback
import rollback/failures { OnDamage }
import rollback/flash { Flash, FlashFault, Geometry }
import rollback/simulated { SimulatedFlash, Tear }
import rollback/store { Change, Store }
import ./helpers/kiosk { tears }
import ./helpers/products { Product, Update }

// The model gives each bag just a number, which stands for all of its values.
pub type Bags = Map<u64, u8>

pub type Action =
  | put(u64, u8)
  | remove(u64)
  | apply(List<Action>)  // It has only puts and removals.
  | scrub
  | install
  | confirm
  | reject
  | restart

pub data Model {
  product: Product,
  bags: Bags = Map(),
  version: u32 = 1,
  starts_left: Int? = none,
  on_damage: OnDamage = :stop,
  // Scrubs keep a log from filling, so only some random runs have them.
  has_scrubs: Bool = false,
}

pub fn Model.is_stored(self) -> Bool {
  var store = @product.open(@version)
  store.ids() == @bags.keys().sorted()
    and @bags.all((id, number) => store.get(id) == @product.bag(@version, number))
}

// Every byte of every bank is blank, or in a cell that has no values or its bag's present ones.
pub fn Model.is_all_on(self, chip: [u8]) -> Bool {
  banks = 2 * @product.bank_sectors
  for version in [@version - 1, @version] {
    first_sector = if version % 2 == 1 { 4 } else { 6 + banks }
    is_in_use = version == @version or @starts_left is not none
    for sector in first_sector..first_sector + banks {
      for cell in chip.chunk(sector, @product.sector_size).chunks(@product.cell_size(version)) {
        if cell.all(byte => byte == 0xff) { continue }
        if not is_in_use or cell.size < @product.cell_size(version) { return false }
        allowed = [none, @bags.get(cell.load_le64(4))]
        if allowed.all(bag => cell[13..] != @product.cell_contents(version, bag)) { return false }
      }
    }
  }

  true
}

fn Model.capacity(self) -> Int {
  own = @product.capacity(@version)
  if @starts_left is none { own } else { min(own, @product.capacity(@version - 1)) }
}

pub fn Model.allows(self, action: Action) -> Bool {
  match action {
    :put(id, _) => @bags.has(id) or @bags.size < @capacity()
    :apply(_) => {
      bags = @after(action).bags
      bags.size <= @capacity() or bags.all((id, _) => @bags.has(id))
    }
    :install => @starts_left is none and @bags.size <= @product.capacity(@version + 1)
    :reject => @starts_left is not none
    :remove(_) | :scrub | :confirm | :restart => true
  }
}

pub fn Model.after(take self, action: Action) -> Model {
  match action {
    :put(id, number) => @bags[id] = number
    :remove(id) => @bags.swap_remove(id)
    :apply(batch) => for change in batch { self = @after(change) }
    :scrub => {}
    :install => return Model { ..self, version: @version + 1, starts_left: 3 }
    :confirm => @starts_left = none
    :reject => @starts_left = 0
    :restart if @starts_left == 0 => return Model {
      ..self,
      version: @version - 1,
      starts_left: none,
    }
    :restart => @starts_left = @starts_left.map(left => left - 1)
  }

  self
}

fn Model.change_for(self, action: Action) -> Change {
  match action {
    :put(id, number) => :put(id, @product.bag(@version, number))
    :remove(id) => :remove(id)
    else => panic("a batch only puts and removes")
  }
}

pub fn perform(model: Model, action: Action) {
  match action {
    :reject => rollback.reject()
    :restart => _ = rollback.boot(model.on_damage)
    else => {
      var store = model.product.open(model.version, model.on_damage)
      perform_on(edit store, model, action)
    }
  }
}

pub fn perform_on(edit store: Store, model: Model, action: Action) {
  match action {
    :put(id, number) => store.put(id, model.product.bag(model.version, number))
    :remove(id) => store.remove(id)
    :apply(batch) => store.apply(batch.map(change => model.change_for(change)))
    :scrub => store.scrub()
    :install => model.product.install(edit store, model.version + 1)
    :confirm => store.confirm()
    :reject | :restart => perform(model, action)
  }
}

// Starts the kiosk, and returns the models that agree with what it then has. After a power cut,
// there's one in which the last action happened, and one in which it didn't.
pub fn restart(models: [Model]) -> List<Model> {
  start = rollback.boot()
  var agreeing = List<Model>()
  for model in models.map(each_model => each_model.after(:restart)) {
    if model.version == start.version
        and (model.starts_left is not none) == (start.status is :on_trial)
        and model.is_stored() {
      agreeing.push_unique(model)
    }
  }

  expect not agreeing.is_empty()
  for other in [start.version - 1, start.version + 1] {
    expect models[0].product.open(other) fails :wrong_release
  }

  agreeing
}

// Returns the chip as a power cut leaves it, or none if the action ends before the cut.
pub fn cut_short(
  take chip: SimulatedFlash,
  model: Model,
  action: Action,
  after: Size,
  tear: Tear,
) -> SimulatedFlash? {
  chip.cut_power(after, tear)
  with Flash = edit chip { perform(model, action) } catch :power_lost {
    chip.restore_power()
    return chip
  }

  none
}

// Every state that one power cut during the action can leave.
pub fn every_cut(chip: SimulatedFlash, model: Model, action: Action) -> List<SimulatedFlash> {
  var chips = List<SimulatedFlash>(), after = 0
  loop {
    for tear in tears {
      chips.push(cut_short(chip, model, action, after, tear) else return chips)
    }

    after += 1
  }
}

// A scrub has to leave the model's bags and nothing else, and another has to find nothing to do.
pub fn expect_scrubs(take chip: SimulatedFlash, model: Model) {
  with Flash = edit chip {
    perform(model, :scrub)
    expect model.is_stored()
  }

  expect model.is_all_on(chip.bytes)
  expect cut_short(chip, model, :scrub, 0, :nothing) is none
}

// Cuts the power at each write of each action, and again at each write of the start that follows.
fn try_every_cut(story: [Action]) {
  product = each(products.steady, products.growing, products.shrinking, products.tiny)
  var chip = product.provisioned_chip(), model = Model { product }
  for action in story {
    either = [model, model.after(action)]
    for once in take every_cut(chip, model, action) {
      for twice in take every_cut(once, model, :restart) {
        with Flash = take twice { _ = restart(either + either.map(one => one.after(:restart))) }
      }

      var restarted = once
      found = with Flash = edit restarted { restart(either) }
      expect_scrubs(restarted, found[0])
    }

    with Flash = edit chip { perform(model, action) }
    model = model.after(action)
  }

  with Flash = edit chip { _ = restart([model]) }
}

pub fn puts(first: u64, count: Int) -> List<Action> {
  List.filled_by(count, at => Action.put(first + u64(at), u8(count + at)))
}

pub fn removals(first: u64, count: Int) -> List<Action> {
  List.filled_by(count, at => Action.remove(first + u64(at)))
}

pub const update: List<Action> = [:install, :restart]
const fall_back: List<Action> = [:reject, :restart]

test "every cut in a trial that runs out of starts" {
  try_every_cut(
    puts(0, 3) + update + puts(2, 5) + [:remove(0), :restart, :restart, :restart, :put(0, 9)]
  )
}

test "every cut in a confirmed trial, and a second that fails" {
  try_every_cut(puts(0, 5) + update + [:put(1, 99), :confirm] + update + puts(4, 2) + fall_back)
}

test "every cut in compactions before, at and after the switch" {
  before = puts(0, 8) + puts(0, 7) + puts(0, 3)
  try_every_cut(before + update + removals(0, 2) + puts(5, 4) + puts(6, 3) + fall_back)
}

test "every cut in a trial that replaces all of a full store" {
  try_every_cut(puts(0, 8) + update + removals(0, 8) + puts(10, 8) + [:remove(10)] + fall_back)
}

test "every cut in a fallback whose changes don't fit the old bank" {
  before = puts(0, 3) + puts(0, 2)
  try_every_cut(
    before + update + puts(10, 5) + removals(0, 2) + removals(10, 1) + puts(20, 3) + fall_back
  )
}

test "every cut in a trial that has used more ids than the old bank has cells" {
  passing = puts(0, 6) + removals(0, 6) + puts(10, 6) + removals(10, 6)
  try_every_cut(update + passing + puts(20, 8) + fall_back)
}

test "every cut in writes of records whose values are all at their lowest" {
  lowest: List<Action> = [:put(0xffff_ffff, 9), :put(1, 0), :put(0, 0), :remove(1)]
  try_every_cut(lowest + update + lowest + [:put(0xffff_ffff, 0)] + fall_back)
}

test "every cut in batches before and during a trial" {
  before: List<Action> = [:apply(puts(0, 3)), :put(3, 1), :apply(removals(0, 1))]
  during: List<Action> = [:apply(removals(1, 1) + puts(2, 4)), :apply(puts(6, 1)), :remove(2)]
  try_every_cut(before + update + during + [:apply(puts(1, 2) + removals(3, 2))] + fall_back)
}

test "every cut in batches that replace all of a full store" {
  during: List<Action> = [:apply(puts(10, 8) + removals(0, 8)), :apply(removals(10, 8))]
  try_every_cut([Action.apply(puts(0, 8))] + update + during + [:apply(puts(0, 2))] + fall_back)
}

test "every cut in scrubs before, during and after a trial" {
  before = puts(0, 8) + removals(7, 1) + [:scrub, :put(0, 1)]
  during =
    [Action.scrub, :remove(1), :scrub] + puts(1, 2) + [:scrub, :put(7, 1), :remove(7), :scrub]
  try_every_cut(before + update + during + [:remove(2)] + fall_back + [:scrub])
}

test "every cut in scrubs of a trial that empties and fills its store" {
  during = removals(0, 8) + [:scrub] + puts(10, 8) + [:scrub] + removals(10, 5) + [:scrub]
  try_every_cut(puts(0, 8) + update + during + puts(0, 5) + fall_back)
}

fn random_change(edit rng: random.Rng, capacity: Int) -> Action {
  id = u64(rng.below(2 * capacity))
  match rng.below(90) {
    0..=34 => :remove(id)
    35..=44 => :put(id, 0)
    else => :put(id, u8(rng.below(256)))
  }
}

pub fn random_action(edit rng: random.Rng, model: Model) -> Action {
  if model.has_scrubs and rng.below(8) == 0 { return :scrub }
  capacity = model.capacity()
  match rng.below(120) {
    0..=5 => :install
    6 => :confirm
    7..=8 => :reject
    9 => :restart
    10..=29 => {
      longest = if rng.below(4) == 0 { 3 * capacity } else { 5 }
      :apply(List.filled_by(rng.below(longest + 1), _ => random_change(edit rng, capacity)))
    }
    else => random_change(edit rng, capacity)
  }
}

// Takes random actions with one open store, until the power fails or a restart is due.
fn serve(edit rng: random.Rng, edit models: List<Model>) {
  started = models[0]
  var store = started.product.open(started.version)
  loop {
    action = random_action(edit rng, models[0])
    if action is :restart { return }
    if not models[0].allows(action) {
      expect perform_on(edit store, started, action) fails :full | :trial_in_progress | :no_trial
      continue
    }

    done = models.map(model => model.after(action))
    perform_on(edit store, started, action) catch :power_lost {
      models.extend(done)
      return
    }

    models = done
    if action is :install | :reject { return }
    for id, number in models[0].bags {
      expect store.get(id) == started.product.bag(started.version, number)
    }
  }
}

// The sizes of a sector and of a write.
pub const chip_shapes: List<(Int, Int)> = [
  (256, 64),
  (256, 256),
  (288, 24),
  (264, 24),
  (256, 32),
  (256, 4),
  (256, 1),
  (300, 1),
]

test "a long life with random power cuts, on chips of many shapes" (seed: u32) {
  var rng = random.new(seed)
  for kind in Update.all {
    (sector_size, write_size) = chip_shapes[rng.below(chip_shapes.size)]
    bank_sectors = 2 + rng.below(4)
    product = Product { update: kind, sector_size, write_size, bank_sectors }
    for has_scrubs in [false, true] { live_long(edit rng, Model { product, has_scrubs }) }
  }
}

fn live_long(edit rng: random.Rng, first: Model) {
  var chip = first.product.provisioned_chip(), models: List<Model> = [first]
  for _ in 0..30 {
    chip.cut_power(rng.below(80), tears[rng.below(tears.size)])
    with Flash = edit chip { serve(edit rng, edit models) }
    chip.restore_power()

    while rng.below(2) == 0 {
      tear = Tear.random_bits(u32(rng.below(1 << 32)))
      chip = cut_short(chip, models[0], :restart, rng.below(12), tear) else break
      models.extend(models.map(model => model.after(:restart)))
    }

    with Flash = edit chip { models = restart(models) }
    expect_scrubs(chip, models[0])
  }
}

// A chip that fails one read, write or erase now and then, and then works again.
type FlakyFlash { chip: SimulatedFlash, shape: Geometry, rng: random.Rng }

fn FlakyFlash.prepare_write(edit self) {
  @chip.restore_power()
  if @rng.below(25) == 0 { @chip.cut_power(0, tears[@rng.below(tears.size)]) }
}

FlakyFlash is Flash {
  fn geometry(self) -> Geometry { @shape }

  fn read(edit self, address: Int, edit into: [u8]) fails FlashFault {
    @chip.restore_power()
    if @rng.below(150) == 0 { fail :device_error }
    with Flash = edit @chip { Flash.read(address, edit into) }
  }

  fn program(edit self, address: Int, bytes: [u8]) fails FlashFault {
    @prepare_write()
    with Flash = edit @chip { Flash.program(address, bytes) } catch _ { fail :device_error }
  }

  fn erase(edit self, sector: Int) fails FlashFault {
    @prepare_write()
    with Flash = edit @chip { Flash.erase(sector) } catch _ { fail :device_error }
  }
}

// Keeps to one store through faults, until it says that it's stale or a restart is due. If it goes
// on working after a fault, the action that failed must never take effect.
fn serve_through_faults(edit rng: random.Rng, take model: Model) -> List<Model> {
  var store = model.product.open(model.version) catch :device_error { return [model] }
  var possible: List<Model> = [model]
  loop {
    action = random_action(edit rng, model)
    if not model.allows(action) { continue }

    // A reject doesn't go through the store, so it wouldn't settle what a fault has left open.
    if action is :restart or (action is :reject and possible.size > 1) { return possible }

    perform_on(edit store, model, action) catch problem {
      if problem is :stale { return possible }
      expect problem is :device_error
      possible.push(model.after(action))
      continue
    }

    model = model.after(action)
    possible = [model]
  }
}

test "a store that's kept open through a chip's faults loses nothing" (seed: u32) {
  var rng = random.new(seed)
  product = [products.steady, products.growing, products.shrinking, products.tiny][rng.below(4)]
  for has_scrubs in [false, true] {
    live_with_faults(edit rng, Model { product, has_scrubs }, ~seed)
  }
}

fn live_with_faults(edit rng: random.Rng, first: Model, fault_seed: u32) {
  chip = first.product.provisioned_chip()
  var flaky = FlakyFlash { chip, shape: first.product.geometry(), rng: random.new(fault_seed) }
  var models: List<Model> = [first]
  for _ in 0..20 {
    possible = with Flash = edit flaky { serve_through_faults(edit rng, models[0]) }
    flaky.chip.restore_power()
    with Flash = edit flaky.chip { models = restart(possible) }
    expect models.size == 1
    expect_scrubs(flaky.chip, models[0])
  }
}
