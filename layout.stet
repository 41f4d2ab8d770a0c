// What a release declares about its records.

pub module

import bytes { Bytes }

pub type Kind =
  | number(Int, Int)  // The lowest and highest values. It takes the fewest bytes that cover them.
  | text(u16)         // The most bytes of UTF-8.

// A layout is a list of fields.
pub data Field { name: Text, kind: Kind }

// A record is a list of values, one for each field of its layout, in order.
pub type Value = number(Int) | text(Text)

pub Value is Bytes

pub Value is Shown {
  fn text(self) -> Text {
    match self {
      :number(n) => "{n}"
      :text(words) => words
    }
  }
}

pub type BadLayout = repeated_name(Text) | empty_range(Text)

pub BadLayout is Shown {
  fn text(self) -> Text {
    match self {
      :repeated_name(name) => "two fields are named {name}"
      :empty_range(name) => "the field {name} can't hold any number"
    }
  }
}

// A record doesn't fit the layout of the release that wrote it.
pub type BadRecord = wrong_field_count | wrong_value(Text)

pub BadRecord is Shown {
  fn text(self) -> Text {
    match self {
      :wrong_field_count => "a record needs one value for each field"
      :wrong_value(name) => "the field {name} can't hold that value"
    }
  }
}

pub fn number(name: Str, low: Int, high: Int) -> Field { Field { name, kind: :number(low, high) } }

pub fn text(name: Str, max_bytes: u16) -> Field { Field { name, kind: :text(max_bytes) } }

pub fn Kind.holds(self, value: Value) -> Bool {
  match self {
    :number(low, high) => value is :number(n) and low <= n <= high
    :text(max_bytes) => value is :text(words) and words.size <= max_bytes
  }
}

internal fn check_layout(fields: [Field]) fails BadLayout {
  var names = Set<Text>()
  for field in fields {
    if not names.add(field.name) { fail :repeated_name(field.name) }
    if field.kind is :number(low, high) and low > high { fail :empty_range(field.name) }
  }
}
