import ./layout { number, text }

type Example { old_fields: List<Field>, steps: List<Step>, new_fields: List<Field> }

fn Example.forward(self, values: [Value]) -> List<Value> {
  var conversion = Conversion.new(@old_fields, @steps, @new_fields)
  var old_record = List.filled(conversion.old_size, u8(0))
  var new_record = List.filled(conversion.new_size, u8(0xaa))
  Codec.new(@old_fields).encode(values, edit old_record)
  conversion.forward(old_record, edit new_record)
  Codec.new(@new_fields).decode(new_record)
}

fn Example.back(self, values: [Value]) -> List<Value> {
  var conversion = Conversion.new(@old_fields, @steps, @new_fields)
  var old_record = List.filled(conversion.old_size, u8(0xaa))
  var new_record = List.filled(conversion.new_size, u8(0))
  Codec.new(@new_fields).encode(values, edit new_record)
  conversion.back(new_record, edit old_record)
  Codec.new(@old_fields).decode(old_record)
}

const bags = Example {
  old_fields: [number("kg", 0, 99), text("gate", 2), number("belt", 0, 9)],
  steps: [
    :rename("kg", "weight"),
    :widen(number("weight", -5, 999)),
    :widen(text("gate", 4)),
    :drop("belt", :number(0)),
    :add(text("note", 8), :text("none")),
  ],
  new_fields: [text("note", 8), number("weight", -5, 999), text("gate", 4)],
}

test "a record goes forward and back through each kind of step" {
  before: List<Value> = [:number(99), :text("B7"), :number(0)]
  after: List<Value> = [:text("none"), :number(99), :text("B7")]
  expect bags.forward(before) == after
  expect bags.back(after) == before
}

test "nothing is lost in either direction" {
  expect bags.forward([:number(1), :text(""), :number(3)]) fails Misfit { field: "belt" }
  expect bags.back([:text("none"), :number(each(-1, 100)), :text("")]) fails Misfit {
    field: "weight",
  }

  expect bags.back([:text("none"), :number(1), :text("B17")]) fails Misfit { field: "gate" }
  expect bags.back([:text("fragile"), :number(1), :text("")]) fails Misfit { field: "note" }
}

test "steps that don't lead to the new layout are refused" {
  fields = bags.old_fields
  expect Conversion.new(fields, [:rename("lb", "kg")], fields) fails :unknown_field("lb")
  expect Conversion.new(fields, [:rename("kg", "gate")], fields) fails :name_taken("gate")
  expect Conversion.new(fields, [:widen(text("gate", 1))], fields) fails :not_wider("gate")
  expect Conversion.new(fields, [:widen(number("kg", 1, 999))], fields) fails :not_wider("kg")
  expect Conversion.new(fields, [:widen(number("kg", -9, 98))], fields) fails :not_wider("kg")
  expect Conversion.new(fields, [:widen(text("kg", 9))], fields) fails :not_wider("kg")
  expect Conversion.new(fields, [:add(text("tag", 1), :text("ab"))], fields) fails :wrong_value(
    "tag"
  )
  expect Conversion.new(fields, [:drop("kg", :number(100))], fields) fails :wrong_value("kg")
  expect Conversion.new(fields, [:widen(text("gate", 3))], fields) fails :result_differs("gate")
  expect Conversion.new(fields, [], fields[..2]) fails :result_differs("belt")
  expect Conversion.new(fields[..2], [], fields) fails :result_differs("belt")
}
