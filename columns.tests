import ./layout

fn encoded(fields: [Field], values: [Value]) -> List<u8> {
  codec = Codec.new(fields)
  var record = List.filled(codec.record_size, u8(0xaa))
  codec.encode(values, edit record)
  record
}

const bag: List<Field> = [layout.number("grams", -1, 255), layout.text("gate", 3)]

test "a record's bytes" {
  expect encoded(bag, [:number(255), :text("B7")]) == [0, 1, 2, 0, 'B', '7', 0]
}

test "a record that doesn't fit its layout is refused" {
  expect encoded(bag, [:number(1)]) fails :wrong_field_count
  expect encoded(bag, [:number(256), :text("")]) fails :wrong_value("grams")
  expect encoded(bag, [:number(-2), :text("")]) fails :wrong_value("grams")
  expect encoded(bag, [:number(1), :text("B777")]) fails :wrong_value("gate")
  expect encoded(bag, [:number(1), :number(1)]) fails :wrong_value("gate")
}

test "the widest and the narrowest numbers read back" {
  wide = [layout.number("any", Int.min_value(), Int.max_value()), layout.number("seven", 7, 7)]
  values: List<Value> = [:number(each(Int.min_value(), -1, 0, Int.max_value())), :number(7)]
  expect Codec.new(wide).record_size == 8
  expect Codec.new(wide).decode(encoded(wide, values)) == values
}

test "a record reads back as it was written" (numbers: [Int; 3], text: Text, spare: u8) {
  [low, middle, high] = numbers.sorted() else panic("there are three numbers")
  fitting = [layout.text("text", u16(text.size + spare)), layout.number("number", low, high)]
  values: List<Value> = [:text(text), :number(middle)]
  expect Codec.new(fitting).decode(encoded(fitting, values)) == values
}

test "bytes that no record is written as are reported as damage" {
  codec = Codec.new(bag)
  expect codec.decode([]) fails :records
  expect codec.decode([0, 1, 4, 0, 'B', '7', 0]) fails :records
  expect codec.decode([0, 1, 1, 0, 0xff, 0, 0]) fails :records
}
