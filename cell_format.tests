test "a spacer that's torn at any byte, or has any one bad bit, isn't taken for a change" {
  spacer = new_spacer(record_offset + each(0, 1, 2, 3, 4, 5, 8, 19, 51), each(false, true))
  blank = List.filled(spacer.size, flash.erased)
  for at in 0..spacer.size {
    for torn in [concat([spacer[..at], blank[at..]]), concat([blank[..at], spacer[at..]])] {
      expect not is_sealed(torn)
    }

    for bit in 0..8 {
      var damaged = copy spacer
      damaged[at] ^= u8(1) << bit
      expect not is_sealed(damaged)
    }
  }
}
