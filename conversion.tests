import random { Rng }
import ./layout { Kind, number, text }

type Example { old_fields: List<Field>, steps: List<Step>, new_fields: List<Field> }

fn Example.forward(self, values: [Value]) -> List<Value> {
  var conversion = Conversion.new(@old_fields, @steps, @new_fields)
  var old_record = List.filled(conversion.old_size(), u8(0))
  var new_record = List.filled(conversion.new_size(), u8(0xaa))
  Codec.new(@old_fields).encode(values, edit old_record)
  conversion.forward(old_record, edit new_record)
  Codec.new(@new_fields).decode(new_record)
}

fn Example.back(self, values: [Value]) -> List<Value> {
  var conversion = Conversion.new(@old_fields, @steps, @new_fields)
  var old_record = List.filled(conversion.old_size(), u8(0xaa))
  var new_record = List.filled(conversion.new_size(), u8(0))
  Codec.new(@new_fields).encode(values, edit new_record)
  conversion.back(new_record, edit old_record)
  Codec.new(@old_fields).decode(old_record)
}

const bags = Example {
  old_fields: [number("kg", 0, 99), text("gate", 2), number("belt", 0, 9)],
  steps: [
    :rename("kg", "weight"),
    :widen(number("weight", -5, 999)),
    :widen(text("gate", 4)),
    :drop("belt", :number(0)),
    :add(text("note", 8), :text("none")),
  ],
  new_fields: [text("note", 8), number("weight", -5, 999), text("gate", 4)],
}

test "a record goes forward and back through several steps" {
  before: List<Value> = [:number(99), :text("B7"), :number(0)]
  after: List<Value> = [:text("none"), :number(99), :text("B7")]
  expect bags.forward(before) == after
  expect bags.back(after) == before
}

test "nothing is lost in either direction" {
  expect bags.forward([:number(1), :text(""), :number(3)]) fails Misfit { field: "belt" }
  expect bags.back([:text("none"), :number(each(-1, 100)), :text("")]) fails Misfit {
    field: "weight",
  }

  expect bags.back([:text("none"), :number(1), :text("B17")]) fails Misfit { field: "gate" }
  expect bags.back([:text("fragile"), :number(1), :text("")]) fails Misfit { field: "note" }
}

test "bytes of the wrong size aren't converted" {
  var conversion = Conversion.new(bags.old_fields, bags.steps, bags.new_fields)
  var converted = List.filled(conversion.new_size(), u8(0))
  expect conversion.forward([], edit converted) fails :records
  expect conversion.back([], edit converted) fails :records
}

test "steps that don't lead to the new layout are refused" {
  fields = bags.old_fields
  expect Conversion.new(fields, [:rename("lb", "kg")], fields) fails :unknown_field("lb")
  expect Conversion.new(fields, [:rename("kg", "gate")], fields) fails :name_taken("gate")
  expect Conversion.new(fields, [:widen(text("gate", 1))], fields) fails :not_wider("gate")
  expect Conversion.new(fields, [:widen(number("kg", 1, 999))], fields) fails :not_wider("kg")
  expect Conversion.new(fields, [:widen(number("kg", -9, 98))], fields) fails :not_wider("kg")
  expect Conversion.new(fields, [:widen(text("kg", 9))], fields) fails :not_wider("kg")
  expect Conversion.new(fields, [:add(text("tag", 1), :text("ab"))], fields) fails :wrong_value(
    "tag"
  )
  expect Conversion.new(fields, [:drop("kg", :number(100))], fields) fails :wrong_value("kg")
  expect Conversion.new(fields, [:widen(text("gate", 3))], fields) fails :result_differs("gate")
  expect Conversion.new(fields, [], fields[..2]) fails :result_differs("belt")
  expect Conversion.new(fields[..2], [], fields) fails :result_differs("belt")
  expect Conversion.new(fields, [], fields + [fields[0]]) fails :result_differs("kg")
}

const names = Example {
  old_fields: [text("name", 9)],
  steps: [:split("name", '/', text("family", 6), text("given", 6))],
  new_fields: [text("family", 6), text("given", 6)],
}

test "a name is split at its first separator, and joins back exactly" {
  (whole, family, given) = each(
    ("KHAN/SARA", "KHAN", "SARA"),
    ("A/B/C", "A", "B/C"),
    ("NOOR", "NOOR", ""),
    ("NOOR/", "NOOR/", ""),
    ("/NOOR", "", "NOOR"),
    ("//", "", "/"),
    ("نور/A", "نور", "A"),
    ("", "", ""),
  )

  expect names.forward([:text(whole)]) == [:text(family), :text(given)]
  expect names.back([:text(family), :text(given)]) == [:text(whole)]
}

test "parts that are too long, or would be split elsewhere, are refused" {
  expect names.forward([:text(each("ALMANSUR", "A/MARYAMS"))]) fails Misfit { field: "name" }
  (family, given) = each(("KHAN", "SARAH"), ("A/B", "C"), ("A/B", ""), ("A/", "C"))
  expect names.back([:text(family), :text(given)]) fails Misfit { field: "name" }
}

test "only text can be split" {
  step = Step.split("kg", '.', text("whole", 2), text("tenths", 1))
  expect Conversion.new(bags.old_fields, [step], []) fails :not_text("kg")

  (first, second) = each((number("n", 0, 9), text("t", 2)), (text("t", 2), number("n", 0, 9)))
  expect Conversion.new(bags.old_fields, [:split("gate", '-', first, second)], []) fails :not_text(
    "n"
  )
}

// The plain version keeps a record as a map from names to values, and takes one step at a time.
type Named = Map<Text, Value>

fn plain_split(whole: Str) -> (Text, Text) {
  (before, after) = whole.cut('/')
  if after is some(rest) and rest != "" { (before, rest) } else { (whole, "") }
}

fn take_value(edit record: Named, name: Str) -> Value {
  record.swap_remove(name) else panic("the steps only name fields that exist")
}

fn plain_apply(take record: Named, step: Step) -> Named? {
  match step {
    :rename(old_name, new_name) => record[new_name] = take_value(edit record, old_name)
    :widen(_) => {}
    :split(name, _, first, second) => {
      :text(whole) = take_value(edit record, name) else return none
      (before, after) = plain_split(whole)
      record[first.name] = :text(before)
      record[second.name] = :text(after)
    }
    :add(field, value) => record[field.name] = value
    :drop(name, value) => if take_value(edit record, name) != value { return none }
  }

  record
}

// Guesses the old record, and keeps it only if the step leads from that to the new one.
fn plain_undo(new_record: Named, step: Step) -> Named? {
  var record = copy new_record
  match step {
    :rename(old_name, new_name) => record[old_name] = take_value(edit record, new_name)
    :widen(_) => {}
    :split(name, _, first, second) => {
      :text(before) = take_value(edit record, first.name) else return none
      :text(after) = take_value(edit record, second.name) else return none
      record[name] = :text(if after == "" { before } else { "{before}/{after}" })
    }
    :add(field, _) => record.swap_remove(field.name)
    :drop(name, value) => record[name] = value
  }

  if plain_apply(record, step) == new_record { record } else { none }
}

// Some steps, with the layouts before, between and after them.
type Chain { layouts: List<List<Field>>, steps: List<Step> }

fn named(fields: [Field], values: [Value]) -> Named {
  Map.of_pairs(List.filled_by(fields.size, at => (fields[at].name, values[at])))
}

fn fitting_values(fields: [Field], record: Named) -> List<Value>? {
  if not fields.all(field => field.kind.holds(record[field.name])) { return none }
  fields.map(field => record[field.name])
}

fn Chain.forward(self, take values: List<Value>) -> List<Value>? {
  for at, step in @steps {
    values =
      try fitting_values(@layouts[at + 1], try plain_apply(named(@layouts[at], values), step))
  }

  values
}

fn Chain.back(self, take values: List<Value>) -> List<Value>? {
  for at, step in reverse @steps {
    values = try fitting_values(@layouts[at], try plain_undo(named(@layouts[at + 1], values), step))
  }

  values
}

fn random_value(edit rng: Rng, kind: Kind) -> Value {
  match kind {
    :number(low, high) => :number(low + rng.below(high - low + 1))
    :text(max_bytes) => {
      var letters = ""
      for _ in 0..rng.below(Int(max_bytes) + 1) { letters.add(["a", "b", "c", "/"][rng.below(4)]) }
      :text(letters)
    }
  }
}

// Chooses a step that makes sense for the fields, and changes them to match.
fn random_step(edit rng: Rng, edit fields: List<Field>, fresh_name: Str) -> Step {
  fresh = text(fresh_name, u16(rng.below(5)))
  if fields.is_empty() or rng.below(6) == 0 {
    fields.push(fresh)
    return :add(fresh, random_value(edit rng, fresh.kind))
  }

  Field { name, kind } = fields.remove(rng.below(fields.size))
  step: Step = match (rng.below(8), kind) {
    (0, _) => :drop(name, random_value(edit rng, kind))
    (1..=2, _) => :rename(name, fresh_name)
    (3..=5, :text(max_bytes)) => :split(name, '/', text(name, max_bytes), fresh)
    (_, :text(max_bytes)) => :widen(text(name, max_bytes + u16(rng.below(3))))
    (_, :number(low, high)) => :widen(number(name, low - rng.below(50), high + rng.below(50)))
  }

  match step {
    :rename(_, _) => fields.push(Field { name: fresh_name, kind })
    :widen(field) => fields.push(field)
    :split(_, _, first, second) => fields.extend([first, second])
    else => {}
  }

  step
}

fn random_chain(edit rng: Rng) -> Chain {
  var fields: List<Field> = [text("a", 6), number("b", 0, 250), text("c", 3), number("d", -1, 0)]
  var chain = Chain { layouts: [fields], steps: [] }
  for at in 0..rng.below(7) {
    chain.steps.push(random_step(edit rng, edit fields, "made{at}"))
    rng.shuffle(edit fields)
    chain.layouts.push(fields)
  }

  chain
}

test "compiled steps agree with the plain version, and each direction undoes the other" (
  seed: u32,
) {
  var rng = random.new(seed)
  for _ in 0..10 {
    chain = random_chain(edit rng)
    example = Example {
      old_fields: chain.layouts[0],
      steps: chain.steps,
      new_fields: chain.layouts[chain.steps.size],
    }

    for _ in 0..10 {
      before = example.old_fields.map(field => random_value(edit rng, field.kind))
      migrated: List<Value>? = example.forward(before) catch Misfit(_) { none }
      expect migrated == chain.forward(before)
      if migrated is some(values) { expect example.back(values) == before }

      after = example.new_fields.map(field => random_value(edit rng, field.kind))
      carried: List<Value>? = example.back(after) catch Misfit(_) { none }
      expect carried == chain.back(after)
      if carried is some(values) { expect example.forward(values) == after }
    }
  }
}
