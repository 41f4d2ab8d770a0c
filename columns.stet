// Records as bytes. Each field has a fixed place, so all of a layout's records are the same size.
import ./failures { Damaged }
import ./layout { BadRecord, Field, Kind, Value }

const length_size = 2

// A number is stored as its distance from `low`, with the lowest byte first.
pub data NumberColumn { offset: Size, size: Size, low: Int, high: Int }

// Text is stored as its length and its bytes, and then zeros.
pub data TextColumn { offset: Size, max_bytes: u16 }

pub type Column = number(NumberColumn) | text(TextColumn)

pub fn Column.new(kind: Kind, offset: Size) -> Column {
  match kind {
    :number(low, high) => {
      size = Int(distance(low, high).bit_width()).ceil_div(8)
      :number(NumberColumn { offset, size, low, high })
    }
    :text(max_bytes) => :text(TextColumn { offset, max_bytes })
  }
}

// The distance between two Ints may not fit in an Int, so this works in two's complement.
fn distance(low: Int, high: Int) -> u64 { u64.wrap(high) -% u64.wrap(low) }

pub fn Column.size(self) -> Size {
  match self {
    :number(column) => column.size
    :text(column) => length_size + Int(column.max_bytes)
  }
}

pub fn NumberColumn.load(self, record: [u8]) -> Int {
  var above_low: u64 = 0
  for byte in reverse record[@offset..@offset + @size] { above_low = (above_low << 8) | u64(byte) }
  Int.wrap(u64.wrap(@low) +% above_low)
}

// Returns false if the column can't hold the number.
pub fn NumberColumn.store(self, edit record: [u8], number: Int) -> Bool {
  claim result == (@low <= number <= @high)

  if not (@low <= number <= @high) { return false }
  var rest = distance(@low, number)
  for edit byte in record[@offset..@offset + @size] {
    byte = u8.wrap(rest)
    rest >>= 8
  }

  true
}

// Where some text is in a record.
pub data Span { start: Size, size: Size }

pub fn TextColumn.span(self, record: [u8]) -> Span {
  Span { start: @offset + length_size, size: record.load_le16(@offset) }
}

pub fn TextColumn.load(self, record: [u8]) -> [u8] {
  span = @span(record)
  record[span.start..span.start + span.size]
}

// Returns false if the column can't hold the text.
pub fn TextColumn.store(self, edit record: [u8], text: [u8]) -> Bool {
  claim result == (text.size <= @max_bytes)
  claim if result { @load(record) == text }

  start = @resize(edit record, text.size) else return false
  record[start..start + text.size].copy_from(text)
  true
}

// Like `store`, for text that's in another column of the same record.
pub fn TextColumn.store_span(self, edit record: [u8], text: Span) -> Bool {
  start = @resize(edit record, text.size) else return false
  record.copy_items(text.start, start, text.size)
  true
}

// Makes room for text of that size, and returns where it goes, or none if it's too long.
pub fn TextColumn.resize(self, edit record: [u8], size: Size) -> Size? {
  if size > @max_bytes { return none }
  start = @offset + length_size
  record.store_le16(@offset, u16(size))
  record[start + size..start + @max_bytes].fill(0)
  start
}

pub fn Column.has(self, record: [u8], value: Value) -> Bool {
  match self {
    :number(column) => value is :number(number) and column.load(record) == number
    :text(column) => value is :text(text) and column.load(record) == text.bytes
  }
}

fn Column.load(self, record: [u8]) -> Value {
  match self {
    :number(column) => :number(column.load(record))
    :text(column) => :text(column.load(record).utf8() else fail Damaged.records)
  }
}

// Returns false if the column can't hold the value.
pub fn Column.store(self, edit record: [u8], value: Value) -> Bool {
  match self {
    :number(column) => value is :number(number) and column.store(edit record, number)
    :text(column) => value is :text(text) and column.store(edit record, text)
  }
}

pub type Codec {
  fields: List<Field>,
  pub readonly columns: List<Column>,
  pub readonly record_size: Size,
} where columns.size == fields.size

pub fn Codec.new(fields: [Field]) -> Codec {
  var columns = List<Column>(), record_size: Size = 0
  for field in fields {
    column = Column.new(field.kind, record_size)
    columns.push(column)
    record_size += column.size()
  }

  Codec { fields, columns, record_size }
}

pub fn Codec.encode(self, values: [Value], edit record: [u8]) fails BadRecord {
  if values.size != @columns.size { fail :wrong_field_count }
  for at, column in @columns {
    if not column.store(edit record, values[at]) { fail :wrong_value(@fields[at].name) }
  }
}

pub fn Codec.decode(self, record: [u8]) -> List<Value> {
  @check_bytes(record)
  @columns.map(column => column.load(record))
}

// Bytes come from the flash, so check that each column keeps to its own before reading them.
pub fn Codec.check_bytes(self, record: [u8]) fails Damaged {
  if record.size != @record_size { fail :records }
  for column in @columns {
    if column is :text(text) and text.span(record).size > text.max_bytes { fail :records }
  }
}
