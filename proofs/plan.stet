// Why compiled steps use each column of the workspace once, and lose none.
part of conversion

spec fn are_apart(all: [Column]) -> Bool {
  every i in 0..all.size {
    every j in 0..all.size { i == j or all[i].is_apart(all[j]) }
  }
}

// The column is one of the first, or the operations before `done` make it.
spec fn is_made(first: [Column], operations: [Operation], done: Int, column: Column) -> Bool {
  first.has(column)
    or any at, operation in operations { at < done and operation.action.makes(column) }
}

// The column is one of the last, or the operations from `done` on take it.
spec fn is_needed(last: [Column], operations: [Operation], done: Int, column: Column) -> Bool {
  last.has(column)
    or any at, operation in operations { at >= done and operation.action.takes(column) }
}

// Run from the first columns, the operations only read what's been made, and never overwrite it.
spec fn runs_forward(first: [Column], operations: [Operation], last: [Column]) -> Bool {
  opaque
  (every column in last { is_made(first, operations, operations.size, column) })
    and (every at, operation in operations {
      every taken: Column {
        if operation.action.takes(taken) { is_made(first, operations, at, taken) }
      }
    })
    and every at, operation in operations {
      every made: Column {
        every other: Column {
          if operation.action.makes(made) and is_made(first, operations, at, other) {
            other.is_apart(made)
          }
        }
      }
    }
}

// The same, when they're undone from the last columns.
spec fn runs_back(first: [Column], operations: [Operation], last: [Column]) -> Bool {
  opaque
  (every column in first { is_needed(last, operations, 0, column) })
    and (every at, operation in operations {
      every made: Column {
        if operation.action.makes(made) { is_needed(last, operations, at + 1, made) }
      }
    })
    and every at, operation in operations {
      every taken: Column {
        every other: Column {
          if operation.action.takes(taken) and is_needed(last, operations, at + 1, other) {
            other.is_apart(taken)
          }
        }
      }
    }
}

spec fn leads_to(first: [Column], operations: [Operation], last: [Column]) -> Bool {
  runs_forward(first, operations, last)
    and runs_back(first, operations, last)
    and every operation in operations { operation.action.is_tidy() }
}

spec fn columns_of(fields: [Placed]) -> [Column] { fields.map(placed => placed.column) }

spec fn Plan.live(self) -> [Column] { columns_of(@fields) }

spec fn Plan.is_sound(self, first: [Column]) -> Bool {
  opaque
  leads_to(first, @operations, @live()) and are_apart(@live()) and every column: Column {
    if is_made(first, @operations, @operations.size, column) { column.end() <= @workspace_size }
  }
}

spec fn is_reordered(before: [Column], after: [Column]) -> Bool {
  (every column: Column { after.has(column) == before.has(column) }) and are_apart(after)
}

// The action swaps the columns that it takes for those that it makes.
spec fn Action.turns(self, before: [Column], after: [Column]) -> Bool {
  @is_tidy()
    and are_apart(after)
    and (every column: Column {
      if @takes(column) {
        before.has(column) and every other in after { other.is_apart(column) }
      }
    })
    and (every column: Column {
      if @makes(column) { after.has(column) }
    })
    and (every column in before { @takes(column) or after.has(column) })
    and (every column in after { @makes(column) or before.has(column) })
}

// One step has been added. A rename adds no operation.
spec fn Plan.follows(self, before: Plan) -> Bool {
  count = before.operations.size
  if not (are_apart(before.live())
      and every column in before.live() { column.end() <= before.workspace_size }) {
    return true
  }

  if @workspace_size < before.workspace_size { return false }
  if @operations == before.operations { return is_reordered(before.live(), @live()) }
  @operations.size == count + 1
    and @operations[..count] == before.operations
    and @operations[count].action.turns(before.live(), @live())
    and every made: Column {
      if @operations[count].action.makes(made) {
        before.workspace_size <= made.start() and made.end() <= @workspace_size
      }
    }
}

proof fn stays_sound(first: [Column], before: Plan, after: Plan) {
  require before.is_sound(first), after.follows(before)

  claim after.is_sound(first)

  count = before.operations.size
  if after.operations == before.operations {
    same_columns(first, after.operations, before.live(), after.live())
    return
  }

  added = after.operations[count]
  one_more_forward(first, before.operations, before.live(), added, after.live())
  one_more_back(first, before.operations, before.live(), added, after.live())
}

proof fn made_with_one_more(first: [Column], operations: [Operation], added: Operation) {
  claim every done in 0..=operations.size {
    every column: Column {
      is_made(first, operations + [added], done, column) == is_made(first, operations, done, column)
    }
  }

  claim every column: Column {
    is_made(first, operations + [added], operations.size + 1, column)
      == (is_made(first, operations, operations.size, column) or added.action.makes(column))
  }
}

spec fn is_fresh(first: [Column], operations: [Operation], action: Action) -> Bool {
  every made: Column {
    every other: Column {
      if action.makes(made) and is_made(first, operations, operations.size, other) {
        other.is_apart(made)
      }
    }
  }
}

proof fn one_more_forward(
  first: [Column],
  operations: [Operation],
  live: [Column],
  added: Operation,
  last: [Column],
) {
  require runs_forward(first, operations, live)
  require added.action.turns(live, last), is_fresh(first, operations, added.action)

  claim runs_forward(first, operations + [added], last)

  made_with_one_more(first, operations, added)
}

proof fn one_more_back(
  first: [Column],
  operations: [Operation],
  live: [Column],
  added: Operation,
  last: [Column],
) {
  require runs_forward(first, operations, live), runs_back(first, operations, live)
  require added.action.turns(live, last), is_fresh(first, operations, added.action)

  claim runs_back(first, operations + [added], last)

  longer = operations + [added]

  prove every done in 0..=operations.size {
    every column: Column {
      if is_needed(last, longer, done, column) {
        is_needed(live, operations, done, column) or added.action.makes(column)
      }
    }
  }

  prove every operation in operations {
    every taken: Column {
      if operation.action.takes(taken) { is_made(first, operations, operations.size, taken) }
    }
  }
}

proof fn same_columns(first: [Column], operations: [Operation], live: [Column], last: [Column]) {
  require leads_to(first, operations, live)
  require every column: Column { last.has(column) == live.has(column) }

  claim leads_to(first, operations, last)
}

proof fn order_is_free(first: [Column], operations: [Operation], live: [Column], last: [Column]) {
  require leads_to(first, operations, live), are_apart(live), is_permutation(last, live)

  claim leads_to(first, operations, last) and are_apart(last)

  same_columns(first, operations, live, last)
}

// The run copies all of the one column to the other.
spec fn Run.carries(self, source: Column, target: Column) -> Bool {
  source.kind() == target.kind()
    and @in_workspace <= source.start()
    and source.end() <= @in_workspace + @size
    and source.start() - @in_workspace == target.start() - @in_record
}

// No two of them copy to the same byte, in either direction.
spec fn runs_are_apart(runs: [Run]) -> Bool {
  every j, later in runs {
    every i in 0..j {
      runs[i].in_record + runs[i].size <= later.in_record
        and runs[i].avoids(later.in_workspace, later.in_workspace + later.size)
    }
  }
}

spec fn Run.avoids(self, start: Int, end: Int) -> Bool {
  min(@in_workspace + @size, end) <= max(@in_workspace, start)
}

spec fn runs_carry(runs: [Run], sources: [Column], targets: [Column]) -> Bool {
  sources.size == targets.size and runs_are_apart(runs) and every at, source in sources {
    any run in runs { run.carries(source, targets[at]) }
  }
}

spec fn runs_so_far(
  runs: [Run],
  sources: [Column],
  targets: [Column],
  done: Int,
  size: Int,
) -> Bool {
  opaque
  0 <= done <= sources.size
    and sources.size == targets.size
    and runs_are_apart(runs)
    and (runs.is_empty() or runs[runs.size - 1].in_record + runs[runs.size - 1].size == size)
    and (every at in 0..done {
      any run in runs { run.carries(sources[at], targets[at]) }
    })
    and every run in runs {
      every at in done..sources.size { run.avoids(sources[at].start(), sources[at].end()) }
    }
}

proof fn one_more_run(
  before: [Run],
  after: [Run],
  sources: [Column],
  targets: [Column],
  done: Int,
  size: Int,
) {
  require 0 <= done < sources.size, sources.size == targets.size, are_apart(sources)
  require runs_so_far(before, sources, targets, done, size)
  require sources[done].kind() == targets[done].kind(), targets[done].start() == size
  require takes_in(before, after, sources[done], size)

  claim runs_so_far(
    after,
    sources,
    targets,
    done + 1,
    size + sources[done].end() - sources[done].start(),
  )
}

// The source has been added to the last run, or is a new one.
spec fn takes_in(before: [Run], after: [Run], source: Column, in_record: Int) -> Bool {
  at = after.size - 1
  if at < 0 or at > before.size or after[..at] != before[..at] { return false }
  if after[at].in_workspace + after[at].size != source.end() { return false }
  if at == before.size {
    return after[at].in_workspace == source.start() and after[at].in_record == in_record
  }

  after.size == before.size
    and before[at].in_workspace + before[at].size == source.start()
    and before[at].in_workspace == after[at].in_workspace
    and before[at].in_record == after[at].in_record
}
