// Why a conversion is exact.
part of conversion

spec fn joined(first: [u8], separator: u8, second: [u8]) -> [u8] {
  if second.is_empty() { first } else { first + [separator] + second }
}

proof fn parts_join_back(text: [u8], separator: u8) {
  about first_part(text, separator)

  claim joined(first_part(text, separator), separator, second_part(text, separator)) == text
}

proof fn joined_splits_back(first: [u8], separator: u8, second: [u8]) {
  about joined(first, separator, second)

  require first_part(joined(first, separator, second), separator).size == first.size

  claim first_part(joined(first, separator, second), separator) == first
  claim second_part(joined(first, separator, second), separator) == second
}

// None of its columns overlaps another.
spec fn Split.is_tidy(self) -> Bool {
  Column.text(@whole).is_apart(:text(@first))
    and Column.text(@whole).is_apart(:text(@second))
    and Column.text(@first).is_apart(:text(@second))
}

spec fn Action.is_tidy(self) -> Bool {
  match self {
    :widen_number(narrow, wide) => Column.number(narrow).is_apart(:number(wide))
    :widen_text(narrow, wide) => Column.text(narrow).is_apart(:text(wide))
    :split(split) => split.is_tidy()
    :add(_, _) | :drop(_, _) => true
  }
}

// Only the columns that the step makes have changed. It holds if it's done, and it's done if any
// workspace in which it holds has the same values for it to take.
spec fn Action.was_applied(self, before: [u8], after: [u8], is_done: Bool) -> Bool {
  (every other: Column {
    other.read(after) == other.read(before)
      or any made: Column { @makes(made) and not other.is_apart(made) }
  })
    and (not is_done
      or @holds(after)
      or any taken: Column { @takes(taken) and taken.read(before) is none })
    and (is_done or every goal: List<u8> {
      not @holds(goal)
        or any taken: Column { @takes(taken) and taken.read(before) != taken.read(goal) }
    })
}

// The same, with what it makes and what it takes swapped.
spec fn Action.was_undone(self, before: [u8], after: [u8], is_done: Bool) -> Bool {
  (every other: Column {
    other.read(after) == other.read(before)
      or any taken: Column { @takes(taken) and not other.is_apart(taken) }
  })
    and (not is_done
      or @holds(after)
      or any made: Column { @makes(made) and made.read(before) is none })
    and (is_done or every goal: List<u8> {
      not @holds(goal) or any made: Column { @makes(made) and made.read(before) != made.read(goal) }
    })
}

// The values on either side of a step decide those on the other.
proof fn sides_decide(action: Action, one: [u8], other: [u8]) {
  require action.holds(one), action.holds(other)

  claim (every column: Column {
    not action.takes(column) or column.read(one) == column.read(other)
  })
    == (every column: Column {
      not action.makes(column) or column.read(one) == column.read(other)
    })
}

spec fn Run.is_copied(self, workspace: [u8], record: [u8]) -> Bool {
  @in_workspace + @size <= workspace.size
    and @in_record + @size <= record.size
    and every at in @in_workspace..@in_workspace + @size {
      workspace[at] == record[at - @in_workspace + @in_record]
    }
}

proof fn runs_copy_values(recipe: Recipe, workspace: [u8], record: [u8]) {
  require every run in recipe.runs { run.is_copied(workspace, record) }

  claim have_same_values(recipe.sources, workspace, recipe.new_codec.columns, record)
}

proof fn prefix_has_values(codec: Codec, workspace: [u8], record: [u8]) {
  require record.size == codec.record_size, record.is_prefix_of(workspace)

  claim every column in codec.columns { column.read(workspace) == column.read(record) }
}

// That many operations have been applied. Each of those holds, and each column so far has a value,
// which is the only one that it can have in a workspace that links the record to another.
spec fn Recipe.is_applied(self, done: Int, record: [u8], workspace: [u8]) -> Bool {
  opaque
  first = @old_codec.columns
  if not @old_codec.is_valid(record) { return true }
  have_same_values(first, workspace, first, record)
    and (every at, operation in @operations { at >= done or operation.action.holds(workspace) })
    and every column: Column {
      if is_made(first, @operations, done, column) {
        column.read(workspace) is not none and every goal: List<u8> {
          if @starts_from(goal, record) { column.read(workspace) == column.read(goal) }
        }
      }
    }
}

spec fn Recipe.starts_from(self, workspace: [u8], record: [u8]) -> Bool {
  have_same_values(@old_codec.columns, workspace, @old_codec.columns, record)
    and every operation in @operations { operation.action.holds(workspace) }
}

proof fn forward_starts(recipe: Recipe, record: [u8], workspace: [u8]) {
  require record.size == recipe.old_codec.record_size, record.is_prefix_of(workspace)

  claim recipe.is_applied(0, record, workspace)
}

proof fn forward_goes_on(
  recipe: Recipe,
  done: Int,
  record: [u8],
  before: [u8],
  after: [u8],
  is_done: Bool,
) {
  require 0 <= done < recipe.operations.size, recipe.is_applied(done, record, before)
  require recipe.operations[done].action.was_applied(before, after, is_done)

  claim if is_done { recipe.is_applied(done + 1, record, after) }
  claim is_done or every paired: List<u8> { not recipe.pairs(record, paired) }

  if not recipe.old_codec.is_valid(record) { return }
  (first, operations) = (recipe.old_codec.columns, recipe.operations)
  action = operations[done].action

  prove every column: Column {
    if is_made(first, operations, done, column) { column.read(after) == column.read(before) }
  }

  if not is_done { return }

  prove action.holds(after)
  prove every at in 0..done { operations[at].action.holds(after) } by {
    still_holds(operations[at].action, before, after)
  }

  prove every goal: List<u8> {
    if recipe.starts_from(goal, record) {
      every column: Column {
        if action.makes(column) { column.read(after) == column.read(goal) }
      }
    }
  } by {
    sides_decide(action, after, goal)
  }

  prove every column: Column {
    if action.makes(column) { column.read(after) is not none }
  }
}

proof fn still_holds(action: Action, before: [u8], after: [u8]) {
  require action.holds(before)
  require every column: Column {
    if action.takes(column) { column.read(after) == column.read(before) }
  }

  require every column: Column {
    if action.makes(column) { column.read(after) == column.read(before) }
  }

  claim action.holds(after)
}

proof fn forward_ends(recipe: Recipe, record: [u8], workspace: List<u8>, converted: [u8]) {
  require recipe.is_applied(recipe.operations.size, record, workspace), workspace.size <= 1 << 48
  require converted.size == recipe.new_codec.record_size
  require every run in recipe.runs { run.is_copied(workspace, converted) }

  claim if recipe.old_codec.is_valid(record) { recipe.pairs(record, converted) }
  claim every paired: List<u8> {
    if recipe.pairs(record, paired) { paired == converted }
  }

  if not recipe.old_codec.is_valid(record) { return }
  runs_copy_values(recipe, workspace, converted)

  prove every paired: List<u8> {
    if recipe.pairs(record, paired) { paired == converted }
  } by {
    columns.same_record(recipe.new_codec, converted, paired)
  }
}

// What follows is the same for the way back, where the operations from `left` on have been undone.
spec fn Recipe.is_undone(self, left: Int, record: [u8], workspace: [u8]) -> Bool {
  opaque
  if not @new_codec.is_valid(record) { return true }
  have_same_values(@sources, workspace, @new_codec.columns, record)
    and (every at, operation in @operations { at < left or operation.action.holds(workspace) })
    and every column: Column {
      if is_needed(@sources, @operations, left, column) {
        column.read(workspace) is not none and every goal: List<u8> {
          if @ends_in(goal, record) { column.read(workspace) == column.read(goal) }
        }
      }
    }
}

spec fn Recipe.ends_in(self, workspace: [u8], record: [u8]) -> Bool {
  have_same_values(@sources, workspace, @new_codec.columns, record)
    and every operation in @operations { operation.action.holds(workspace) }
}

proof fn back_starts(recipe: Recipe, record: [u8], workspace: [u8]) {
  require every run in recipe.runs { run.is_copied(workspace, record) }

  claim recipe.is_undone(recipe.operations.size, record, workspace)

  runs_copy_values(recipe, workspace, record)
}

proof fn back_goes_on(
  recipe: Recipe,
  left: Int,
  record: [u8],
  before: [u8],
  after: [u8],
  is_done: Bool,
) {
  require 0 <= left < recipe.operations.size, recipe.is_undone(left + 1, record, before)
  require recipe.operations[left].action.was_undone(before, after, is_done)

  claim if is_done { recipe.is_undone(left, record, after) }
  claim is_done or every paired: List<u8> { not recipe.pairs(paired, record) }

  if not recipe.new_codec.is_valid(record) { return }
  (last, operations) = (recipe.sources, recipe.operations)
  action = operations[left].action

  prove every column: Column {
    if is_needed(last, operations, left + 1, column) { column.read(after) == column.read(before) }
  }

  if not is_done { return }

  prove action.holds(after)
  prove every at in left + 1..operations.size { operations[at].action.holds(after) } by {
    still_holds(operations[at].action, before, after)
  }

  prove every goal: List<u8> {
    if recipe.ends_in(goal, record) {
      every column: Column {
        if action.takes(column) { column.read(after) == column.read(goal) }
      }
    }
  } by {
    sides_decide(action, after, goal)
  }

  prove every column: Column {
    if action.takes(column) { column.read(after) is not none }
  }
}

proof fn back_ends(recipe: Recipe, record: [u8], workspace: List<u8>, converted: [u8]) {
  require recipe.is_undone(0, record, workspace), workspace.size <= 1 << 48
  require converted.size == recipe.old_codec.record_size, converted.is_prefix_of(workspace)

  claim if recipe.new_codec.is_valid(record) { recipe.pairs(converted, record) }
  claim every paired: List<u8> {
    if recipe.pairs(paired, record) { paired == converted }
  }

  if not recipe.new_codec.is_valid(record) { return }
  prefix_has_values(recipe.old_codec, workspace, converted)

  prove every paired: List<u8> {
    if recipe.pairs(paired, record) { paired == converted }
  } by {
    columns.same_record(recipe.old_codec, converted, paired)
  }
}
