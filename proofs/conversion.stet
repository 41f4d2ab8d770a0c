// Why a conversion is exact.
part of conversion

spec fn joined(first: [u8], separator: u8, second: [u8]) -> [u8] {
  if second.is_empty() { first } else { first + [separator] + second }
}

proof fn parts_join_back(text: [u8], separator: u8) {
  about first_part(text, separator)

  claim joined(first_part(text, separator), separator, second_part(text, separator)) == text
}

proof fn joined_splits_back(first: [u8], separator: u8, second: [u8]) {
  about joined(first, separator, second)

  require first_part(joined(first, separator, second), separator).size == first.size

  claim first_part(joined(first, separator, second), separator) == first
  claim second_part(joined(first, separator, second), separator) == second
}

// None of its columns overlaps another.
spec fn Split.is_tidy(self) -> Bool {
  Column.text(@whole).is_apart(:text(@first))
    and Column.text(@whole).is_apart(:text(@second))
    and Column.text(@first).is_apart(:text(@second))
}

spec fn Action.is_tidy(self) -> Bool {
  match self {
    :widen_number(narrow, wide) => Column.number(narrow).is_apart(:number(wide))
    :widen_text(narrow, wide) => Column.text(narrow).is_apart(:text(wide))
    :split(split) => split.is_tidy()
    :add(_, _) | :drop(_, _) => true
  }
}

// Only the columns that the step makes have changed. It holds if it's done, and it's done if any
// workspace in which it holds has the same values for it to take.
spec fn Action.was_applied(self, before: [u8], after: [u8], is_done: Bool) -> Bool {
  (every other: Column {
    other.read(after) == other.read(before)
      or any made: Column { @makes(made) and not other.is_apart(made) }
  })
    and (not is_done
      or @holds(after)
      or any taken: Column { @takes(taken) and taken.read(before) is none })
    and (is_done or every goal: List<u8> {
      not @holds(goal)
        or any taken: Column { @takes(taken) and taken.read(before) != taken.read(goal) }
    })
}

// The same, with what it makes and what it takes swapped.
spec fn Action.was_undone(self, before: [u8], after: [u8], is_done: Bool) -> Bool {
  (every other: Column {
    other.read(after) == other.read(before)
      or any taken: Column { @takes(taken) and not other.is_apart(taken) }
  })
    and (not is_done
      or @holds(after)
      or any made: Column { @makes(made) and made.read(before) is none })
    and (is_done or every goal: List<u8> {
      not @holds(goal) or any made: Column { @makes(made) and made.read(before) != made.read(goal) }
    })
}
