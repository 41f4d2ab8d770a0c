// Converts the bytes of records between two layouts, in either direction.
//
// The steps are compiled once. A workspace starts with the old record, and has a column after that
// for each field that a step makes. A step then only touches its own columns, a rename costs
// nothing, and converting a record doesn't allocate.
part proofs/conversion, proofs/plan

import ./columns { Codec, Column, Content, NumberColumn, Span, TextColumn, content }
import ./failures { Damaged }
import ./layout { Field, Value }
import ./migration { BadSteps, Step }

// The other layout can't represent what a record has in this field.
pub data Misfit { field: Text }

type Action =
  | widen_number(NumberColumn, NumberColumn)
  | widen_text(TextColumn, TextColumn)
  | split(Split)
  | add(Column, Value)
  | drop(Column, Value)

// What a step means. The workspace has values on both sides of it, which say the same thing.
spec fn Action.holds(self, workspace: [u8]) -> Bool {
  match self {
    :widen_number(narrow, wide) => are_equal(:number(narrow), :number(wide), workspace)
    :widen_text(narrow, wide) => are_equal(:text(narrow), :text(wide), workspace)
    :split(split) => split.holds(workspace)
    :add(column, value) | :drop(column, value) => column.read(workspace) == content(value)
  }
}

spec fn are_equal(one: Column, other: Column, workspace: [u8]) -> Bool {
  one.read(workspace) is not none and one.read(workspace) == other.read(workspace)
}

// The step consumes this column.
spec fn Action.takes(self, column: Column) -> Bool {
  match self {
    :widen_number(narrow, _) => column == :number(narrow)
    :widen_text(narrow, _) => column == :text(narrow)
    :split(split) => column == :text(split.whole)
    :add(_, _) => false
    :drop(dropped, _) => column == dropped
  }
}

spec fn Action.makes(self, column: Column) -> Bool {
  match self {
    :widen_number(_, wide) => column == :number(wide)
    :widen_text(_, wide) => column == :text(wide)
    :split(split) => column == :text(split.first) or column == :text(split.second)
    :add(added, _) => column == added
    :drop(_, _) => false
  }
}

type Operation { field: Text, action: Action }

// Bytes that are side by side in both the workspace and the new record.
type Run { in_workspace: Size, in_record: Size, size: Size }

// What the steps compile to.
pub type Recipe {
  operations: List<Operation>,
  // Where each field of the new layout is in the workspace.
  sources: ProofOnly<List<Column>>,
  runs: List<Run>,
  pub readonly old_codec: Codec,
  pub readonly new_codec: Codec,
}
  claim leads_to(@old_codec.columns, @operations, @sources)
  claim runs_carry(@runs, @sources, @new_codec.columns)

// The two records say the same thing, each in its own layout.
pub spec fn Recipe.pairs(self, old_record: [u8], new_record: [u8]) -> Bool {
  any workspace: List<u8> { @links(workspace, old_record, new_record) }
}

// The workspace has the values of both records, and every step holds in it.
spec fn Recipe.links(self, workspace: [u8], old_record: [u8], new_record: [u8]) -> Bool {
  @old_codec.is_valid(old_record)
    and @new_codec.is_valid(new_record)
    and have_same_values(@old_codec.columns, workspace, @old_codec.columns, old_record)
    and have_same_values(@sources, workspace, @new_codec.columns, new_record)
    and every operation in @operations { operation.action.holds(workspace) }
}

spec fn have_same_values(
  sources: [Column],
  workspace: [u8],
  targets: [Column],
  record: [u8],
) -> Bool {
  sources.size == targets.size
    and every at, source in sources { source.read(workspace) == targets[at].read(record) }
}

pub type Conversion { pub readonly recipe: Recipe, workspace: List<u8> }

pub fn Conversion.new(old_fields: [Field], steps: [Step], new_fields: [Field]) -> Conversion
    fails BadSteps {
  claim if succeeds {
    result.recipe.old_codec == Codec.new(old_fields)
      and result.recipe.new_codec == Codec.new(new_fields)
  }

  old_codec = Codec.new(old_fields)
  var plan = Plan.new(old_codec)
  for step in steps {
    // The operations so far lead from the old columns to the plan's fields, and back.
    invariant plan.is_sound(old_codec.columns)

    spec before = plan
    plan.add_step(step)
    proof stays_sound(old_codec.columns, before, plan)
  }

  new_codec = Codec.new(new_fields)
  sources = plan.sources_of(new_fields)
  proof order_is_free(old_codec.columns, plan.operations, plan.live(), sources)
  runs = runs_for(sources, proof_only(new_codec))
  recipe = Recipe {
    operations: plan.operations,
    sources: proof_only(sources),
    runs,
    old_codec,
    new_codec,
  }

  Conversion { recipe, workspace: List.filled(plan.workspace_size, u8(0)) }
}

pub fn Conversion.old_size(self) -> Size { @recipe.old_codec.record_size }

pub fn Conversion.new_size(self) -> Size { @recipe.new_codec.record_size }

pub fn Conversion.forward(edit self, old_record: [u8], edit new_record: [u8])
    fails Damaged | Misfit {
  require new_record.size == @new_size()

  // It finds the record that pairs with this one, and only fails if there's none.
  claim @recipe == old @recipe
  claim if succeeds and @recipe.old_codec.is_valid(old_record) {
    @recipe.pairs(old_record, new_record)
  }

  claim every paired: List<u8> {
    if @recipe.pairs(old_record, paired) { succeeds and new_record == paired }
  }

  @recipe.old_codec.check_bytes(old_record)
  @workspace[..@old_size()].copy_from(old_record)
  proof forward_starts(@recipe, old_record, @workspace)
  for _done, operation in @recipe.operations {
    // The steps so far hold, and have left the only values that they could.
    invariant @recipe.is_applied(_done, old_record, @workspace)

    spec before = @workspace
    is_done = operation.action.apply(edit @workspace)
    proof forward_goes_on(@recipe, _done, old_record, before, @workspace, is_done)
    if not is_done { fail Misfit { field: operation.field } }
  }

  for run in @recipe.runs {
    new_record[run.in_record..][..run.size].copy_from(@workspace[run.in_workspace..][..run.size])
  }

  proof forward_ends(@recipe, old_record, @workspace, new_record)
}

pub fn Conversion.back(edit self, new_record: [u8], edit old_record: [u8]) fails Damaged | Misfit {
  // It finds the record that pairs with this one, and only fails if there's none.
  claim @recipe == old @recipe
  claim if succeeds and @recipe.new_codec.is_valid(new_record) {
    @recipe.pairs(old_record, new_record)
  }

  claim every paired: List<u8> {
    if @recipe.pairs(paired, new_record) { succeeds and old_record == paired }
  }

  @recipe.new_codec.check_bytes(new_record)
  for run in @recipe.runs {
    @workspace[run.in_workspace..][..run.size].copy_from(new_record[run.in_record..][..run.size])
  }

  proof back_starts(@recipe, new_record, @workspace)
  for _left, operation in reverse @recipe.operations {
    // The steps that have been undone hold, and have left the only values that they could.
    invariant @recipe.is_undone(_left, new_record, @workspace)

    spec before = @workspace
    is_done = operation.action.undo(edit @workspace)
    proof back_goes_on(@recipe, _left, new_record, before, @workspace, is_done)
    if not is_done { fail Misfit { field: operation.field } }
  }

  old_record.copy_from(@workspace[..@old_size()])
  proof back_ends(@recipe, new_record, @workspace, old_record)
}

// Returns false if that would lose something.
fn Action.apply(self, edit workspace: [u8]) -> Bool {
  claim if @is_tidy() { @was_applied(old workspace, workspace, result) }

  match self {
    :widen_number(narrow, wide) => wide.store(edit workspace, narrow.load(workspace))
    :widen_text(narrow, wide) => wide.store_span(edit workspace, narrow.span(workspace))
    :split(split) => split.cut(edit workspace)
    :add(column, value) => column.store(edit workspace, value)
    :drop(column, value) => column.has(workspace, value)
  }
}

// Returns false if `apply` couldn't have left what's in the workspace.
fn Action.undo(self, edit workspace: [u8]) -> Bool {
  claim if @is_tidy() { @was_undone(old workspace, workspace, result) }

  match self {
    :widen_number(narrow, wide) => narrow.store(edit workspace, wide.load(workspace))
    :widen_text(narrow, wide) => narrow.store_span(edit workspace, wide.span(workspace))
    :split(split) => split.join(edit workspace)
    :add(column, value) => column.has(workspace, value)
    :drop(column, value) => column.store(edit workspace, value)
  }
}

type Split { whole: TextColumn, separator: u8, first: TextColumn, second: TextColumn }

spec fn Split.holds(self, workspace: [u8]) -> Bool {
  Column.text(@whole).read(workspace) is some(:text(whole))
    and Column.text(@first).read(workspace) == Content.text(first_part(whole, @separator))
    and Column.text(@second).read(workspace) == Content.text(second_part(whole, @separator))
}

spec fn second_part(text: [u8], separator: u8) -> [u8] {
  text[min(text.find_or_end(separator) + 1, text.size)..]
}

spec fn first_part(text: [u8], separator: u8) -> [u8] {
  if second_part(text, separator).is_empty() { text } else { text[..text.find_or_end(separator)] }
}

fn Split.cut(self, edit workspace: [u8]) -> Bool {
  claim if @is_tidy() and Column.text(@whole).read(old workspace) is some(:text(text)) {
    result
        == (first_part(text, @separator).size <= @first.max_bytes
          and second_part(text, @separator).size <= @second.max_bytes)
      and (not result or @holds(workspace))
  }

  claim every other: Column {
    if other.is_apart(:text(@first)) and other.is_apart(:text(@second)) {
      other.read(workspace) == other.read(old workspace)
    }
  }

  whole = @whole.span(workspace)
  first = Span { start: whole.start, size: first_part_size(@whole.load(workspace), @separator) }
  skipped = if first.size == whole.size { first.size } else { first.size + 1 }
  second = Span { start: whole.start + skipped, size: whole.size - skipped }
  @first.store_span(edit workspace, first) and @second.store_span(edit workspace, second)
}

fn Split.join(self, edit workspace: [u8]) -> Bool {
  claim if @is_tidy()
      and Column.text(@first).read(old workspace) is some(:text(head))
      and Column.text(@second).read(old workspace) is some(:text(tail)) {
    text = joined(head, @separator, tail)
    result == (text.size <= @whole.max_bytes and first_part(text, @separator).size == head.size)
      and (not result or Column.text(@whole).read(workspace) == Content.text(text))
  }

  claim Column.text(@whole).is_only_change(old workspace, workspace)

  first = @first.span(workspace)
  second = @second.span(workspace)
  size = if second.size == 0 { first.size } else { first.size + 1 + second.size }
  start = @whole.resize(edit workspace, size) else return false
  workspace.copy_items(first.start, start, first.size)
  if second.size > 0 {
    workspace[start + first.size] = @separator
    workspace.copy_items(second.start, start + first.size + 1, second.size)
  }

  proof columns.text_reads_back(@whole, workspace, workspace[start..start + size])

  // A separator inside the first part would make the joined text mean other parts.
  first_part_size(@whole.load(workspace), @separator) == first.size
}

// A separator at the very end stays in the first part, or "A" and "A/" would split alike.
fn first_part_size(text: [u8], separator: u8) -> Size {
  claim result == first_part(text, separator).size

  at = text.find_or_end(separator)
  if at + 1 < text.size { at } else { text.size }
}

// A field that exists after the steps so far, and where it is in the workspace.
type Placed { field: Field, column: Column }
  claim @column.kind() == @field.kind

type Plan { fields: List<Placed> = [], operations: List<Operation> = [], workspace_size: Size = 0 }

fn Plan.new(old_codec: Codec) -> Plan fails BadSteps {
  claim if succeeds { result.is_sound(old_codec.columns) }

  var plan = Plan { workspace_size: old_codec.record_size }
  for at, column in old_codec.columns {
    invariant plan.live() == old_codec.columns[..at]

    plan.insert(Placed { field: old_codec.fields[at], column })
  }

  plan
}

fn Plan.add_step(edit self, step: Step) fails BadSteps {
  claim if succeeds { @follows(old self) }

  match step {
    :rename(old_name, new_name) => {
      var placed = @remove(old_name)
      placed.field.name = new_name
      @insert(placed)
    }
    :widen(field) => {
      before = @remove(field.name).column
      action: Action = match (before, @make(field)) {
        (:number(narrow), :number(wide)) if wide.low <= narrow.low and narrow.high <= wide.high => {
          :widen_number(narrow, wide)
        }
        (:text(narrow), :text(wide)) if narrow.max_bytes <= wide.max_bytes => {
          :widen_text(narrow, wide)
        }
        else => fail :not_wider(field.name)
      }

      @operations.push(Operation { field: field.name, action })
    }
    :split(name, separator, first_field, second_field) => {
      :text(whole) = @remove(name).column else fail :not_text(name)
      :text(first) = @make(first_field) else fail :not_text(first_field.name)
      :text(second) = @make(second_field) else fail :not_text(second_field.name)
      split = Split { whole, separator, first, second }
      @operations.push(Operation { field: name, action: :split(split) })
    }
    :add(field, value) => {
      if not field.kind.holds(value) { fail :wrong_value(field.name) }
      column = @make(field)
      @operations.push(Operation { field: field.name, action: :add(column, value) })
    }
    :drop(name, value) => {
      placed = @remove(name)
      if not placed.field.kind.holds(value) { fail :wrong_value(name) }
      @operations.push(Operation { field: name, action: :drop(placed.column, value) })
    }
  }
}

fn Plan.make(edit self, field: Field) -> Column fails BadSteps {
  claim if succeeds {
    @live() == (old self).live() + [result]
      and @operations == old @operations
      and result.start() == old @workspace_size
      and result.end() == @workspace_size
  }

  column = Column.new(field.kind, @workspace_size)
  @insert(Placed { field, column })
  @workspace_size += column.size()
  column
}

fn Plan.insert(edit self, take placed: Placed) fails BadSteps {
  claim if succeeds { @live() == (old self).live() + [placed.column] }

  name = placed.field.name
  if @fields.any(other => other.field.name == name) { fail :name_taken(name) }
  @fields.push(placed)
}

fn Plan.remove(edit self, name: Str) -> Placed fails BadSteps {
  at = @fields.find_where(placed => placed.field.name == name) else fail :unknown_field(name)
  @fields.remove(at)
}

// Finds each field of the new layout in the workspace, and uses each of those once.
fn Plan.sources_of(self, new_fields: [Field]) -> List<Column> fails BadSteps {
  claim if succeeds {
    result.size == new_fields.size
      and is_permutation(result, @live())
      and every at, column in result { column.kind() == new_fields[at].kind }
  }

  var unused = copy @fields, sources = List<Column>(), missing: Text? = none
  for _done, field in new_fields {
    invariant is_permutation(sources + columns_of(unused), @live())
    invariant if missing is none {
      sources.size == _done and every at, column in sources { column.kind() == new_fields[at].kind }
    }

    if unused.find_where(placed => placed.field == field) is some(at) {
      sources.push(unused.remove(at).column)
    } else if missing is none {
      missing = field.name
    }
  }

  if unused.first() is some(extra) { fail :result_differs(extra.field.name) }
  if missing is some(name) { fail :result_differs(name) }
  sources
}

// Joins the fields that are side by side in the workspace too, so that one copy does for them all.
fn runs_for(sources: [Column], new_codec: ProofOnly<Codec>) -> List<Run> {
  spec targets = new_codec.columns
  proved require sources.size == targets.size
  proved require every at, source in sources { source.kind() == targets[at].kind() }
  proved require are_apart(sources)
  claim runs_carry(result, sources, targets)

  var runs = List<Run>(), in_record: Size = 0
  for _done, source in sources {
    invariant in_record == if _done == 0 { 0 } else { targets[_done - 1].end() }

    // The runs carry each source so far, and no byte of a later one.
    invariant runs_so_far(runs, sources, targets, _done, in_record)

    spec before = runs
    size = source.size()
    if edit runs.last() is some(run) and run.in_workspace + run.size == source.start() {
      run.size += size
    } else {
      runs.push(Run { in_workspace: source.start(), in_record, size })
    }

    proof one_more_run(before, runs, sources, targets, _done, in_record)
    in_record += size
  }

  runs
}
