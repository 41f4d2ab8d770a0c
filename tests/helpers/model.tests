// A plain map of what a kiosk's travelers were told, and actions to take on both it and a chip.
import random
import rollback
import rollback/failures { OnDamage }
import rollback/flash { Flash }
import rollback/simulated { SimulatedFlash, Tear }
import rollback/store { Change, Store }
import ./addresses { header_size }
import ./cuts { cut_once, for_every_cut }
import ./products { Product }

// The model gives each bag just a number, which stands for all of its values.
pub type Bags = Map<u64, u8>

pub type Action =
  | put(u64, u8)
  | remove(u64)
  | apply(List<Action>)  // It has only puts and removals.
  | scrub
  | install
  | confirm
  | reject
  | restart

pub fn puts(first: u64, count: Int) -> List<Action> {
  List.filled_by(count, at => Action.put(first + u64(at), u8(count + at)))
}

pub fn removals(first: u64, count: Int) -> List<Action> {
  List.filled_by(count, at => Action.remove(first + u64(at)))
}

pub const update: List<Action> = [:install, :restart]
pub const rejection: List<Action> = [:reject, :restart]

pub data Model {
  product: Product,
  bags: Bags = Map(),
  version: u32 = 1,
  starts_left: Int? = none,
  on_damage: OnDamage = :stop,
  // Scrubs keep a log from filling, so only some random runs have them.
  has_scrubs: Bool = false,
}

pub fn Model.is_stored(self) -> Bool {
  var store = @product.open(@version)
  store.ids() == @bags.keys().sorted()
    and @bags.all((id, number) => store.get(id) == @product.bag(@version, number))
}

// Every byte of every bank is blank, or in a cell that has no values or its bag's present ones.
pub fn Model.is_all_on(self, chip: [u8]) -> Bool {
  banks = 2 * @product.bank_sectors
  for version in [@version - 1, @version] {
    first_sector = @product.log(version).first_sector
    is_in_use = version == @version or @starts_left is not none
    for sector in first_sector..first_sector + banks {
      for cell in chip.chunk(sector, @product.sector_size).chunks(@product.cell_size(version)) {
        if cell.all(byte => byte == 0xff) { continue }
        if not is_in_use or cell.size < @product.cell_size(version) { return false }
        allowed = [none, @bags.get(cell.load_le64(4))]
        if allowed.all(bag => cell[header_size..] != @product.cell_contents(version, bag)) {
          return false
        }
      }
    }
  }

  true
}

fn Model.capacity(self) -> Int {
  own = @product.capacity(@version)
  if @starts_left is none { own } else { min(own, @product.capacity(@version - 1)) }
}

pub fn Model.allows(self, action: Action) -> Bool {
  match action {
    :put(id, _) => @bags.has(id) or @bags.size < @capacity()
    :apply(_) => {
      bags = @after(action).bags
      bags.size <= @capacity() or bags.all((id, _) => @bags.has(id))
    }
    :install => @starts_left is none and @bags.size <= @product.capacity(@version + 1)
    :reject => @starts_left is not none
    :remove(_) | :scrub | :confirm | :restart => true
  }
}

pub fn Model.after(take self, action: Action) -> Model {
  match action {
    :put(id, number) => @bags[id] = number
    :remove(id) => @bags.swap_remove(id)
    :apply(batch) => for change in batch { self = @after(change) }
    :scrub => {}
    :install => return Model { ..self, version: @version + 1, starts_left: 3 }
    :confirm => @starts_left = none
    :reject => @starts_left = 0
    :restart if @starts_left == 0 => return Model {
      ..self,
      version: @version - 1,
      starts_left: none,
    }
    :restart => @starts_left = @starts_left.map(left => left - 1)
  }

  self
}

fn Model.change_for(self, action: Action) -> Change {
  match action {
    :put(id, number) => :put(id, @product.bag(@version, number))
    :remove(id) => :remove(id)
    else => panic("a batch only puts and removes")
  }
}

pub fn perform(model: Model, action: Action) {
  match action {
    :reject => rollback.reject()
    :restart => _ = rollback.boot(model.on_damage)
    else => {
      var store = model.product.open(model.version, model.on_damage)
      perform_on(edit store, model, action)
    }
  }
}

pub fn perform_on(edit store: Store, model: Model, action: Action) {
  match action {
    :put(id, number) => store.put(id, model.product.bag(model.version, number))
    :remove(id) => store.remove(id)
    :apply(batch) => store.apply(batch.map(change => model.change_for(change)))
    :scrub => store.scrub()
    :install => model.product.install(edit store, model.version + 1)
    :confirm => store.confirm()
    :reject | :restart => perform(model, action)
  }
}

pub fn play(take model: Model, actions: [Action]) -> Model {
  for action in actions {
    perform(model, action)
    model = model.after(action)
  }

  model
}

// Starts the kiosk, and returns the models that agree with what it then has. After a power cut,
// there's one in which the last action happened, and one in which it didn't.
pub fn restart(models: [Model]) -> List<Model> {
  start = rollback.boot()
  var agreeing = List<Model>()
  for model in models.map(each_model => each_model.after(:restart)) {
    if model.version == start.version
        and (model.starts_left is not none) == (start.status is :on_trial)
        and model.is_stored() {
      agreeing.push_unique(model)
    }
  }

  expect not agreeing.is_empty()
  for other in [start.version - 1, start.version + 1] {
    expect models[0].product.open(other) fails :wrong_release
  }

  agreeing
}

// Returns the chip as a power cut leaves it, or none if the action ends before the cut.
pub fn cut_short(
  take chip: SimulatedFlash,
  model: Model,
  action: Action,
  after: Size,
  tear: Tear,
) -> SimulatedFlash? {
  cut_once(chip, after, tear, cut => with Flash = edit cut { perform(model, action) })
}

// Every state that one power cut during the action can leave.
pub fn states_after_cut(
  chip: SimulatedFlash,
  model: Model,
  action: Action,
) -> List<SimulatedFlash> {
  var states = List<SimulatedFlash>()
  for_every_cut(
    chip,
    cut => with Flash = edit cut { perform(model, action) },
    cut => states.push(cut),
    may_write_nothing: true,
  )

  states
}

// A scrub has to leave the model's bags and nothing else, and another has to find nothing to do.
pub fn expect_scrubs(take chip: SimulatedFlash, model: Model) {
  with Flash = edit chip {
    perform(model, :scrub)
    expect model.is_stored()
  }

  expect model.is_all_on(chip.bytes)
  expect cut_short(chip, model, :scrub, 0, :nothing) is none
}

fn random_change(edit rng: random.Rng, capacity: Int) -> Action {
  id = u64(rng.below(2 * capacity))
  match rng.below(90) {
    0..=34 => :remove(id)
    35..=44 => :put(id, 0)
    else => :put(id, u8(rng.below(256)))
  }
}

pub fn random_action(edit rng: random.Rng, model: Model) -> Action {
  if model.has_scrubs and rng.below(8) == 0 { return :scrub }
  capacity = model.capacity()
  match rng.below(120) {
    0..=5 => :install
    6 => :confirm
    7..=8 => :reject
    9 => :restart
    10..=29 => {
      longest = if rng.below(4) == 0 { 3 * capacity } else { 5 }
      :apply(List.filled_by(rng.below(longest + 1), _ => random_change(edit rng, capacity)))
    }
    else => random_change(edit rng, capacity)
  }
}
