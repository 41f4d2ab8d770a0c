// Cutting the power in the middle of a call.
import rollback/flash { FlashFault }
import rollback/simulated { SimulatedFlash, Tear }

pub const tears: List<Tear> = [:nothing, :first_half, :last_half, :random_bits(1), :everything]

// Returns the chip as one power cut leaves it, or none if the call ends before the cut.
pub fn cut_once<E>(
  take chip: SimulatedFlash,
  after: Size,
  tear: Tear,
  call: fn(edit SimulatedFlash) fails E | FlashFault,
) -> SimulatedFlash? {
  chip.cut_power(after, tear)
  call(edit chip) catch :power_lost {
    chip.restore_power()
    return chip
  }

  none
}

// Checks the chip as a power cut leaves it, at each of the call's writes and erases, torn in each
// way. A call that has none would leave nothing to check, so that fails unless it's allowed.
pub fn for_every_cut<E>(
  chip: SimulatedFlash,
  call: fn(edit SimulatedFlash) fails E | FlashFault,
  check: fn(take SimulatedFlash),
  may_write_nothing: Bool = false,
) {
  var after = 0
  loop {
    for tear in tears {
      cut = cut_once(chip, after, tear, call) else {
        expect after > 0 or may_write_nothing
        return
      }

      check(cut)
    }

    after += 1
  }
}
