// Trials that have been rejected, and the states that a power cut in their fallback can leave.
import rollback
import rollback/flash { Flash }
import rollback/simulated { SimulatedFlash }
import ./model { Action, Model, play, puts, removals, states_after_cut, update }
import ./products
import ./tampering { manifest_addresses }

// What's done before the switch, and during the trial.
pub data Story { before: List<Action>, during: List<Action> }

// In these, a fallback adds to the old log.
pub fn adding_story() -> Story {
  each(
    Story { before: puts(0, 5), during: removals(0, 1) + puts(4, 3) },
    Story { before: puts(0, 8), during: removals(0, 2) + puts(4, 6) },
  )
}

// In these, it may write that log from the start. The first has more changes than fit, the second
// is compacted after many removals, and the third began with no records.
pub fn rewriting_story() -> Story {
  each(
    Story {
      before: puts(0, 3) + puts(0, 2),
      during: puts(10, 5) + removals(0, 2) + removals(10, 1) + puts(20, 3),
    },
    Story { before: puts(0, 8), during: removals(0, 8) + puts(10, 8) + puts(10, 7) + puts(10, 2) },
    Story { before: [], during: puts(0, 7) },
  )
}

pub fn any_story() -> Story {
  if each(false, true) { rewriting_story() } else { adding_story() }
}

// The model is of the trial, just before the reject.
pub fn rejected_trial(story: Story) -> (SimulatedFlash, Model) {
  product = each(products.steady, products.growing, products.shrinking, products.tiny)
  var chip = product.provisioned_chip()
  trial = with Flash = edit chip {
    play(Model { product }, story.before + update + story.during)
  }

  with Flash = edit chip { rollback.reject() }
  (chip, trial)
}

fn has_fallen_back(chip: SimulatedFlash) -> Bool {
  var spare = copy chip
  with Flash = edit spare { rollback.reject() } catch :no_trial { return true }
  false
}

// Every state that one power cut can leave before the old release is selected.
pub fn interruptions(chip: SimulatedFlash, trial: Model) -> List<SimulatedFlash> {
  states_after_cut(chip, trial, :restart).filter(cut => not has_fallen_back(cut))
}

pub fn lose_trial_manifest(take chip: SimulatedFlash) -> SimulatedFlash {
  for address in manifest_addresses(chip.bytes, "second image") { chip.flip_bit(address) }
  chip
}
