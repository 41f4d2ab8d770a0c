// Runs a kiosk beside a plain map of what its travelers were told, and cuts the power.
import random
import rollback
import rollback/flash { Flash, Geometry }
import rollback/layout { Value }
import rollback/simulated { SimulatedFlash, Tear }
import rollback/store { Store }
import ./kiosk { first_bag, second_bag, tears }

// The model gives each bag just a number, which stands for both its name and its weight.
type Bags = Map<u64, u8>

type Action = put(u64, u8) | remove(u64) | install | confirm | reject | restart

// Version 1 has the first layout, and all later ones have the second.
fn bag(version: u32, number: u8) -> List<Value> {
  if version == 1 {
    first_bag("KHAN/{number}", number)
  } else {
    second_bag("KHAN", "{number}", number)
  }
}

fn open_store(version: u32) -> Store {
  Store.open(version, if version == 1 { kiosk.first_fields } else { kiosk.second_fields })
}

fn holds(version: u32, bags: Bags) -> Bool {
  var store = open_store(version)
  store.ids() == bags.keys().sorted()
    and bags.all((id, number) => store.get(id) == bag(version, number))
}

type Model { bags: Bags = Map(), version: u32 = 1, starts_left: Int? = none }

fn Model.allows(self, action: Action, capacity: Int) -> Bool {
  match action {
    :put(id, _) => @bags.has(id) or @bags.size < capacity
    :install => @starts_left is none
    :reject => @starts_left is not none
    :remove(_) | :confirm | :restart => true
  }
}

fn Model.after(take self, action: Action) -> Model {
  match action {
    :put(id, number) => @bags[id] = number
    :remove(id) => @bags.swap_remove(id)
    :install => return Model { ..self, version: @version + 1, starts_left: 3 }
    :confirm => @starts_left = none
    :reject => @starts_left = 0
    :restart if @starts_left == 0 => return Model {
      ..self,
      version: @version - 1,
      starts_left: none,
    }
    :restart => @starts_left = @starts_left.map(left => left - 1)
  }

  self
}

fn perform(version: u32, action: Action) {
  match action {
    :reject => rollback.reject()
    :restart => _ = rollback.boot()
    else => {
      var store = open_store(version)
      perform_on(edit store, version, action)
    }
  }
}

fn perform_on(edit store: Store, version: u32, action: Action) {
  second = kiosk.second_release()
  match action {
    :put(id, number) => store.put(id, bag(version, number))
    :remove(id) => store.remove(id)
    :install if version == 1 => store.install(second)
    :install => store.install(rollback.Release { ..second, version: version + 1, steps: [] })
    :confirm => store.confirm()
    :reject | :restart => perform(version, action)
  }
}

// Starts the kiosk, and returns the models that agree with what it then has. After a power cut,
// there's one in which the last action happened, and one in which it didn't.
fn restart(models: [Model]) -> List<Model> {
  start = rollback.boot()
  var agreeing = List<Model>()
  for model in models.map(each_model => each_model.after(:restart)) {
    if model.version == start.version
        and (model.starts_left is not none) == (start.status is :on_trial)
        and holds(model.version, model.bags) {
      agreeing.push_unique(model)
    }
  }

  expect not agreeing.is_empty()
  for other in [start.version - 1, start.version + 1] {
    expect open_store(other) fails :wrong_release
  }

  agreeing
}

// Returns the chip as a power cut leaves it, or none if the action ends before the cut.
fn cut_short(
  take chip: SimulatedFlash,
  version: u32,
  action: Action,
  after: Size,
  tear: Tear,
) -> SimulatedFlash? {
  chip.cut_power(after, tear)
  with Flash = edit chip { perform(version, action) } catch :power_lost {
    chip.restore_power()
    return chip
  }

  none
}

// Every state that one power cut during the action can leave.
fn every_cut(chip: SimulatedFlash, version: u32, action: Action) -> List<SimulatedFlash> {
  var chips = List<SimulatedFlash>(), after = 0
  loop {
    for tear in tears {
      chips.push(cut_short(chip, version, action, after, tear) else return chips)
    }

    after += 1
  }
}

// Cuts the power at each write of each action, and again at each write of the start that follows.
fn try_every_cut(story: [Action]) {
  var chip = kiosk.provisioned_chip(), model = Model {}
  for action in story {
    either = [model, model.after(action)]
    for once in take every_cut(chip, model.version, action) {
      for twice in take every_cut(once, model.version, :restart) {
        with Flash = take twice { _ = restart(either + either.map(one => one.after(:restart))) }
      }

      with Flash = take once { _ = restart(either) }
    }

    with Flash = edit chip { perform(model.version, action) }
    model = model.after(action)
  }

  with Flash = edit chip { _ = restart([model]) }
}

fn puts(first: u64, count: Int) -> List<Action> {
  List.filled_by(count, at => Action.put(first + u64(at), u8(count + at)))
}

fn removals(first: u64, count: Int) -> List<Action> {
  List.filled_by(count, at => Action.remove(first + u64(at)))
}

const update: List<Action> = [:install, :restart]
const fall_back: List<Action> = [:reject, :restart]

test "every cut in a trial that runs out of starts" {
  try_every_cut(
    puts(0, 3) + update + puts(2, 5) + [:remove(0), :restart, :restart, :restart, :put(0, 9)]
  )
}

test "every cut in a confirmed trial, and a second that fails" {
  try_every_cut(puts(0, 5) + update + [:put(1, 99), :confirm] + update + puts(4, 2) + fall_back)
}

test "every cut in compactions before, at and after the switch" {
  before = puts(0, 8) + puts(0, 7) + puts(0, 3)
  try_every_cut(before + update + removals(0, 2) + puts(5, 4) + puts(6, 3) + fall_back)
}

test "every cut in a trial that replaces all of a full store" {
  try_every_cut(puts(0, 8) + update + removals(0, 8) + puts(10, 8) + [:remove(10)] + fall_back)
}

test "every cut in a fallback whose changes don't fit the old bank" {
  before = puts(0, 3) + puts(0, 2)
  try_every_cut(
    before + update + puts(10, 5) + removals(0, 2) + removals(10, 1) + puts(20, 3) + fall_back
  )
}

fn random_action(edit rng: random.Rng, capacity: Int) -> Action {
  id = u64(rng.below(2 * capacity))
  match rng.below(100) {
    0..=5 => :install
    6 => :confirm
    7..=8 => :reject
    9 => :restart
    10..=44 => :remove(id)
    else => :put(id, u8(rng.below(256)))
  }
}

// Takes random actions with one open store, until the power fails or a restart is due.
fn serve(edit rng: random.Rng, edit models: List<Model>, capacity: Int) {
  version = models[0].version
  var store = open_store(version)
  loop {
    action = random_action(edit rng, capacity)
    if action is :restart { return }
    if not models[0].allows(action, capacity) {
      expect perform_on(edit store, version, action) fails :full | :trial_in_progress | :no_trial
      continue
    }

    done = models.map(model => model.after(action))
    perform_on(edit store, version, action) catch :power_lost {
      models.extend(done)
      return
    }

    models = done
    if action is :install | :reject { return }
    for id, number in models[0].bags { expect store.get(id) == bag(version, number) }
  }
}

test "a long life with random power cuts, on chips of many shapes" (seed: u32) {
  var rng = random.new(seed)
  bank_sectors = 2 + rng.below(4)

  // On each of these, a sector holds as many cells of one layout as of the other.
  (sector_size, write_size, cells) =
    [(256, 64, 4), (256, 256, 1), (288, 24, 6), (264, 24, 5)][rng.below(4)]
  var chip =
    SimulatedFlash.new(Geometry { sector_size, sector_count: 6 + 4 * bank_sectors, write_size })
  with Flash = edit chip {
    rollback.provision(kiosk.first_release(), kiosk.firmware_size)
  }

  var models: List<Model> = [Model {}]
  for _ in 0..30 {
    chip.cut_power(rng.below(80), tears[rng.below(tears.size)])
    with Flash = edit chip { serve(edit rng, edit models, bank_sectors / 2 * cells) }
    chip.restore_power()

    while rng.below(2) == 0 {
      chip = cut_short(chip, 0, :restart, rng.below(12), :random_bits(seed)) else break
      models.extend(models.map(model => model.after(:restart)))
    }

    with Flash = edit chip { models = restart(models) }
  }
}
