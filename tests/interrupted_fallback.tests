// Firmware that goes bad part of the way through a fallback.
import rollback
import rollback/failures { OnDamage }
import rollback/flash { Flash, FlashFault, Geometry }
import rollback/simulated { SimulatedFlash }
import ./helpers/model { Action, Model, expect_scrubs, play, rejection, removals, states_after_cut }
import ./helpers/products { Product }
import ./helpers/records { Records, records_in }
import ./helpers/rejected_trials {
  adding_story, any_story, interruptions, lose_trial_manifest, rejected_trial, rewriting_story,
}
import ./helpers/tampering { address_of, manifest_addresses }

// The trial has to start with all of its records. It then works until its log has been compacted,
// the weak bits read well again, and the old release has to get every change.
fn expect_trial_goes_on(take chip: SimulatedFlash, trial: Model, weak_bits: [Int]) {
  with Flash = take chip {
    start = rollback.boot()
    expect start.version == 2 and start.status == :on_trial and trial.is_stored()

    // A trial can only write while one copy of the old manifest can be read.
    for address in weak_bits[1..] { Flash.flip_bit(address) }
    ids = trial.bags.keys().sorted().reversed()
    later = play(trial, removals(ids[0], 1) + List.filled(33, Action.put(ids[1], 77)))
    Flash.flip_bit(weak_bits[0])
    expect play(later, rejection).is_stored()
  }
}

test "wherever a fallback is cut, damage to the old release starts the trial, and loses nothing" {
  set_time_limit(120s)
  (rejected, trial) = rejected_trial(any_story())
  weak_bits: List<Int> = if each(false, true) {
    manifest_addresses(rejected.bytes, "first image")[..]
  } else {
    [address_of(rejected.bytes, "first image")]
  }

  for interrupted in take interruptions(rejected, trial) {
    var damaged = interrupted
    for address in weak_bits { damaged.flip_bit(address) }
    for chip in take states_after_cut(damaged, trial, :restart) + [damaged] {
      expect_trial_goes_on(chip, trial, weak_bits)
    }
  }
}

// A chip with a bit that goes bad after some number of writes and erases in the slots.
type WeakFlash { chip: SimulatedFlash, shape: Geometry, weak_bit: Int, writes_left: Int }

fn WeakFlash.wear(edit self, sector: Int) {
  if sector < 2 { return }
  @writes_left -= 1
  if @writes_left == 0 { @chip.flip_bit(@weak_bit) }
}

WeakFlash is Flash {
  fn geometry(self) -> Geometry { @shape }

  fn read(edit self, address: Int, edit into: [u8]) fails FlashFault {
    with Flash = edit @chip { Flash.read(address, edit into) }
  }

  fn program(edit self, address: Int, bytes: [u8]) fails FlashFault {
    with Flash = edit @chip { Flash.program(address, bytes) }
    @wear(address / @shape.sector_size)
  }

  fn erase(edit self, sector: Int) fails FlashFault {
    with Flash = edit @chip { Flash.erase(sector) }
    @wear(sector)
  }
}

test "if the old image goes bad while changes are carried back, that very start is the trial's" {
  (chip, trial) = rejected_trial(any_story())
  weak_bit = address_of(chip.bytes, "first image")
  shape = trial.product.geometry()
  var weak = WeakFlash { chip, shape, weak_bit, writes_left: each(1..=5) }
  start = with Flash = edit weak { rollback.boot(each(OnDamage.all)) }
  if weak.writes_left > 0 {
    expect start.status == :fell_back_from(2)
  } else {
    expect start.status == :on_trial
    expect_trial_goes_on(weak.chip, trial, [weak_bit])
  }
}

test "wherever a fallback is cut, a plain start gives up nothing for a lost manifest" {
  (rejected, trial) = rejected_trial(any_story())
  weak_bits = manifest_addresses(rejected.bytes, "second image")
  for chip in take interruptions(rejected, trial) {
    with Flash = take chip {
      for address in weak_bits { Flash.flip_bit(address) }
      expect rollback.boot() fails :firmware
      for address in weak_bits { Flash.flip_bit(address) }
      expect play(trial, rejection).is_stored()
    }
  }
}

// What those actions leave, in the old release's layout.
fn records_after(product: Product, actions: [Action]) -> Records {
  var model = Model { product }
  for action in actions { model = model.after(action) }
  Map.of(model.bags.keys(), id => (id, product.bag(1, model.bags[id])))
}

test "whatever a trial did, giving it up leaves the records as they were at the switch" {
  story = any_story()
  (rejected, trial) = rejected_trial(story)
  with Flash = lose_trial_manifest(rejected) {
    expect rollback.boot(:skip).status == :trial_changes_lost
    expect records_in(trial.product.open(1)) == records_after(trial.product, story.before)
  }
}

test "the old release keeps the changes of a fallback that was cut just before its commit" {
  story = any_story()
  (rejected, trial) = rejected_trial(story)
  cuts = interruptions(rejected, trial)
  with Flash = lose_trial_manifest(cuts[cuts.size - 1]) {
    expect rollback.boot(:skip).status == :trial_changes_lost
    expect records_in(trial.product.open(1))
      == records_after(trial.product, story.before + story.during)
  }
}

// The fallback is cut once, and the manifest is lost. The power may fail a second time, either in
// the fallback or in the start that gives the trial up.
fn cuts_with_lost_manifest(rejected: SimulatedFlash, trial: Model) -> List<SimulatedFlash> {
  var chips = List<SimulatedFlash>()
  for once in take interruptions(rejected, trial) {
    for twice in take interruptions(once, trial) { chips.push(lose_trial_manifest(twice)) }
    damaged = lose_trial_manifest(once)
    chips.append(states_after_cut(damaged, Model { ..trial, on_damage: :skip }, :restart))
    chips.push(damaged)
  }

  chips
}

// Fills the old log, and expects no write to be lost, and no other record to change.
fn expect_old_release_works(product: Product, on_damage: OnDamage) {
  var expected = records_in(product.open(1, on_damage)), store = product.open(1, on_damage)
  id = expected.keys().max() else 0
  for number in 0..33 {
    expected[id] = product.bag(1, u8(number))
    store.put(id, expected[id])
    expect records_in(product.open(1, on_damage)) == expected
  }
}

test "after any cuts in adding to the old log, each record is from the switch or from the trial" {
  set_time_limit(120s)
  story = adding_story()
  (rejected, trial) = rejected_trial(story)
  earlier = records_after(trial.product, story.before)
  later = records_after(trial.product, story.before + story.during)
  for chip in take cuts_with_lost_manifest(rejected, trial) {
    with Flash = take chip {
      expect rollback.boot(:skip).status == :trial_changes_lost
      found = records_in(trial.product.open(1))
      for id in found.keys() + earlier.keys() {
        expect found.get(id) == earlier.get(id) or found.get(id) == later.get(id)
      }

      expect_old_release_works(trial.product, :stop)
    }
  }
}

test "after any cuts in rewriting the old log, its release loses nothing more" {
  set_time_limit(120s)
  (rejected, trial) = rejected_trial(rewriting_story())
  for chip in take cuts_with_lost_manifest(rejected, trial) {
    with Flash = take chip {
      expect rollback.boot(:skip).status == :trial_changes_lost
      expect_old_release_works(trial.product, :skip)
    }
  }
}

test "wherever a fallback was cut, a trial that goes on can scrub what it left" {
  (rejected, trial) = rejected_trial(any_story())
  for interrupted in take interruptions(rejected, trial) {
    var chip = interrupted
    chip.flip_bit(address_of(chip.bytes, "first image"))
    with Flash = edit chip { expect rollback.boot().status == :on_trial }
    expect_scrubs(chip, trial)
  }
}

test "wherever a fallback was cut, a release that gave the trial up can scrub what it left" {
  (rejected, trial) = rejected_trial(any_story())
  product = trial.product
  all_bags = List.filled_by(256, number => product.bag(1, u8(number)))
  for interrupted in take interruptions(rejected, trial) {
    var chip = lose_trial_manifest(interrupted), model = Model { product, on_damage: :skip }
    with Flash = edit chip {
      expect rollback.boot(:skip).status == :trial_changes_lost
      for id, bag in records_in(product.open(1, :skip)) {
        model.bags[id] = u8(all_bags.find(bag) else panic("{id} was never put"))
      }
    }

    expect_scrubs(chip, model)
  }
}
