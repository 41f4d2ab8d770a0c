// Converts the bytes of records between two layouts, in either direction.
//
// The steps are compiled once. A workspace starts with the old record, and has a column after that
// for each field that a step makes. A step then only touches its own columns, a rename costs
// nothing, and converting a record doesn't allocate.
part proofs/conversion

import ./columns { Codec, Column, Content, NumberColumn, Span, TextColumn, content }
import ./failures { Damaged }
import ./layout { Field, Value }
import ./migration { BadSteps, Step }

// The other layout can't represent what a record has in this field.
pub data Misfit { field: Text }

type Action =
  | widen_number(NumberColumn, NumberColumn)
  | widen_text(TextColumn, TextColumn)
  | split(Split)
  | add(Column, Value)
  | drop(Column, Value)

// What a step means. The workspace has values on both sides of it, which say the same thing.
spec fn Action.holds(self, workspace: [u8]) -> Bool {
  match self {
    :widen_number(narrow, wide) => are_equal(:number(narrow), :number(wide), workspace)
    :widen_text(narrow, wide) => are_equal(:text(narrow), :text(wide), workspace)
    :split(split) => split.holds(workspace)
    :add(column, value) | :drop(column, value) => column.read(workspace) == content(value)
  }
}

spec fn are_equal(one: Column, other: Column, workspace: [u8]) -> Bool {
  one.read(workspace) is not none and one.read(workspace) == other.read(workspace)
}

// The step consumes this column.
spec fn Action.takes(self, column: Column) -> Bool {
  match self {
    :widen_number(narrow, _) => column == :number(narrow)
    :widen_text(narrow, _) => column == :text(narrow)
    :split(split) => column == :text(split.whole)
    :add(_, _) => false
    :drop(dropped, _) => column == dropped
  }
}

spec fn Action.makes(self, column: Column) -> Bool {
  match self {
    :widen_number(_, wide) => column == :number(wide)
    :widen_text(_, wide) => column == :text(wide)
    :split(split) => column == :text(split.first) or column == :text(split.second)
    :add(added, _) => column == added
    :drop(_, _) => false
  }
}

type Operation { field: Text, action: Action }

// Bytes that are side by side in both the workspace and the new record.
type Run { in_workspace: Size, in_record: Size, size: Size }

pub type Conversion {
  operations: List<Operation>,
  runs: List<Run>,
  workspace: List<u8>,
  old_codec: Codec,
  new_codec: Codec,
}

pub fn Conversion.new(old_fields: [Field], steps: [Step], new_fields: [Field]) -> Conversion
    fails BadSteps {
  var plan = Plan {}
  for field in old_fields { _ = plan.make(field) }
  for step in steps { plan.add_step(step) }

  Conversion {
    runs: plan.runs_for(new_fields),
    operations: plan.operations,
    workspace: List.filled(plan.workspace_size, u8(0)),
    old_codec: Codec.new(old_fields),
    new_codec: Codec.new(new_fields),
  }
}

pub fn Conversion.old_size(self) -> Size { @old_codec.record_size }

pub fn Conversion.new_size(self) -> Size { @new_codec.record_size }

pub fn Conversion.forward(edit self, old_record: [u8], edit new_record: [u8])
    fails Damaged | Misfit {
  @old_codec.check_bytes(old_record)
  @workspace[..@old_size()].copy_from(old_record)
  for operation in @operations {
    if not operation.action.apply(edit @workspace) { fail Misfit { field: operation.field } }
  }

  for run in @runs {
    new_record[run.in_record..][..run.size].copy_from(@workspace[run.in_workspace..][..run.size])
  }
}

pub fn Conversion.back(edit self, new_record: [u8], edit old_record: [u8]) fails Damaged | Misfit {
  @new_codec.check_bytes(new_record)
  for run in @runs {
    @workspace[run.in_workspace..][..run.size].copy_from(new_record[run.in_record..][..run.size])
  }

  for operation in reverse @operations {
    if not operation.action.undo(edit @workspace) { fail Misfit { field: operation.field } }
  }

  old_record.copy_from(@workspace[..@old_size()])
}

// Returns false if that would lose something.
fn Action.apply(self, edit workspace: [u8]) -> Bool {
  claim if @is_tidy() { @was_applied(old workspace, workspace, result) }

  match self {
    :widen_number(narrow, wide) => wide.store(edit workspace, narrow.load(workspace))
    :widen_text(narrow, wide) => wide.store_span(edit workspace, narrow.span(workspace))
    :split(split) => split.cut(edit workspace)
    :add(column, value) => column.store(edit workspace, value)
    :drop(column, value) => column.has(workspace, value)
  }
}

// Returns false if `apply` couldn't have left what's in the workspace.
fn Action.undo(self, edit workspace: [u8]) -> Bool {
  claim if @is_tidy() { @was_undone(old workspace, workspace, result) }

  match self {
    :widen_number(narrow, wide) => narrow.store(edit workspace, wide.load(workspace))
    :widen_text(narrow, wide) => narrow.store_span(edit workspace, wide.span(workspace))
    :split(split) => split.join(edit workspace)
    :add(column, value) => column.has(workspace, value)
    :drop(column, value) => column.store(edit workspace, value)
  }
}

type Split { whole: TextColumn, separator: u8, first: TextColumn, second: TextColumn }

spec fn Split.holds(self, workspace: [u8]) -> Bool {
  Column.text(@whole).read(workspace) is some(:text(whole))
    and Column.text(@first).read(workspace) == Content.text(first_part(whole, @separator))
    and Column.text(@second).read(workspace) == Content.text(second_part(whole, @separator))
}

spec fn second_part(text: [u8], separator: u8) -> [u8] {
  text[min(text.find_or_end(separator) + 1, text.size)..]
}

spec fn first_part(text: [u8], separator: u8) -> [u8] {
  if second_part(text, separator).is_empty() { text } else { text[..text.find_or_end(separator)] }
}

fn Split.cut(self, edit workspace: [u8]) -> Bool {
  claim if @is_tidy() and Column.text(@whole).read(old workspace) is some(:text(text)) {
    result
        == (first_part(text, @separator).size <= @first.max_bytes
          and second_part(text, @separator).size <= @second.max_bytes)
      and (not result or @holds(workspace))
  }

  claim every other: Column {
    if other.is_apart(:text(@first)) and other.is_apart(:text(@second)) {
      other.read(workspace) == other.read(old workspace)
    }
  }

  whole = @whole.span(workspace)
  first = Span { start: whole.start, size: first_part_size(@whole.load(workspace), @separator) }
  skipped = if first.size == whole.size { first.size } else { first.size + 1 }
  second = Span { start: whole.start + skipped, size: whole.size - skipped }
  @first.store_span(edit workspace, first) and @second.store_span(edit workspace, second)
}

fn Split.join(self, edit workspace: [u8]) -> Bool {
  claim if @is_tidy()
      and Column.text(@first).read(old workspace) is some(:text(head))
      and Column.text(@second).read(old workspace) is some(:text(tail)) {
    text = joined(head, @separator, tail)
    result == (text.size <= @whole.max_bytes and first_part(text, @separator).size == head.size)
      and (not result or Column.text(@whole).read(workspace) == Content.text(text))
  }

  claim Column.text(@whole).is_only_change(old workspace, workspace)

  first = @first.span(workspace)
  second = @second.span(workspace)
  size = if second.size == 0 { first.size } else { first.size + 1 + second.size }
  start = @whole.resize(edit workspace, size) else return false
  workspace.copy_items(first.start, start, first.size)
  if second.size > 0 {
    workspace[start + first.size] = @separator
    workspace.copy_items(second.start, start + first.size + 1, second.size)
  }

  proof columns.text_reads_back(@whole, workspace, workspace[start..start + size])

  // A separator inside the first part would make the joined text mean other parts.
  first_part_size(@whole.load(workspace), @separator) == first.size
}

// A separator at the very end stays in the first part, or "A" and "A/" would split alike.
fn first_part_size(text: [u8], separator: u8) -> Size {
  claim result == first_part(text, separator).size

  at = text.find_or_end(separator)
  if at + 1 < text.size { at } else { text.size }
}

// A field that exists after the steps so far, and where it is in the workspace.
type Placed { field: Field, offset: Size }

fn Placed.column(self) -> Column { Column.new(@field.kind, @offset) }

type Plan { fields: List<Placed> = [], operations: List<Operation> = [], workspace_size: Size = 0 }

fn Plan.add_step(edit self, step: Step) fails BadSteps {
  match step {
    :rename(old_name, new_name) => {
      var placed = @remove(old_name)
      placed.field.name = new_name
      @insert(placed)
    }
    :widen(field) => {
      before = @remove(field.name).column()
      action: Action = match (before, @make(field)) {
        (:number(narrow), :number(wide)) if wide.low <= narrow.low and narrow.high <= wide.high => {
          :widen_number(narrow, wide)
        }
        (:text(narrow), :text(wide)) if narrow.max_bytes <= wide.max_bytes => {
          :widen_text(narrow, wide)
        }
        else => fail :not_wider(field.name)
      }

      @operations.push(Operation { field: field.name, action })
    }
    :split(name, separator, first_field, second_field) => {
      :text(whole) = @remove(name).column() else fail :not_text(name)
      :text(first) = @make(first_field) else fail :not_text(first_field.name)
      :text(second) = @make(second_field) else fail :not_text(second_field.name)
      split = Split { whole, separator, first, second }
      @operations.push(Operation { field: name, action: :split(split) })
    }
    :add(field, value) => {
      if not field.kind.holds(value) { fail :wrong_value(field.name) }
      column = @make(field)
      @operations.push(Operation { field: field.name, action: :add(column, value) })
    }
    :drop(name, value) => {
      placed = @remove(name)
      if not placed.field.kind.holds(value) { fail :wrong_value(name) }
      @operations.push(Operation { field: name, action: :drop(placed.column(), value) })
    }
  }
}

fn Plan.make(edit self, field: Field) -> Column fails BadSteps {
  placed = Placed { field, offset: @workspace_size }
  column = placed.column()
  @insert(placed)
  @workspace_size += column.size()
  column
}

fn Plan.insert(edit self, take placed: Placed) fails BadSteps {
  name = placed.field.name
  if @fields.any(other => other.field.name == name) { fail :name_taken(name) }
  @fields.push(placed)
}

fn Plan.remove(edit self, name: Str) -> Placed fails BadSteps {
  at = @fields.find_where(placed => placed.field.name == name) else fail :unknown_field(name)
  @fields.remove(at)
}

// Finds each field of the new layout in the workspace.
fn Plan.runs_for(self, new_fields: [Field]) -> List<Run> fails BadSteps {
  if @fields.first_where(placed => not new_fields.has(placed.field)) is some(extra) {
    fail :result_differs(extra.field.name)
  }

  var runs = List<Run>(), in_record: Size = 0
  for field in new_fields {
    placed =
      @fields.first_where(other => other.field == field) else fail :result_differs(field.name)
    size = placed.column().size()
    if edit runs.last() is some(run) and run.in_workspace + run.size == placed.offset {
      run.size += size
    } else {
      runs.push(Run { in_workspace: placed.offset, in_record, size })
    }

    in_record += size
  }

  runs
}
