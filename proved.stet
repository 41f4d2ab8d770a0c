// Rules about several calls, which are proved and never run.
//
// An install, a trial and a fallback each compile the same steps for themselves. So each rule takes
// two conversions with one recipe, whose workspaces have whatever earlier records left there.
import ./conversion { Conversion, Misfit }

// A record that's converted for a trial converts back, to exactly what it was.
pub fn back_undoes_forward(edit there: Conversion, edit back: Conversion, record: [u8]) -> Bool {
  claim if old there.recipe == old back.recipe and (old there.recipe).old_codec.is_valid(record) {
    succeeds and result
  }

  var converted = List.filled(there.new_size(), u8(0))
  there.forward(record, edit converted) catch Misfit(_) { return true }
  var restored = List.filled(back.old_size(), u8(0))
  back.back(converted, edit restored)
  restored == record
}

// A trial's record that's carried back has lost nothing, since it converts forward to what it was.
pub fn forward_undoes_back(edit back: Conversion, edit there: Conversion, record: [u8]) -> Bool {
  claim if old there.recipe == old back.recipe and (old back.recipe).new_codec.is_valid(record) {
    succeeds and result
  }

  var converted = List.filled(back.old_size(), u8(0))
  back.back(record, edit converted) catch Misfit(_) { return true }
  var restored = List.filled(there.new_size(), u8(0))
  there.forward(converted, edit restored)
  restored == record
}
