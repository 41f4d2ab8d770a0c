// Records as bytes. Each field has a fixed place, so all of a layout's records are the same size.
part proofs/columns

import ./failures { Damaged }
import ./layout { BadRecord, Field, Kind, Value }

const length_size = 2

// A number is stored as its distance from `low`, with the lowest byte first.
pub type NumberColumn { offset: Size, size: Size, pub readonly low: Int, pub readonly high: Int }
  claim @size <= 8 and @high - @low < pow256(@size)
  claim @size == number_size(@low, @high)

// Text is stored as its length and its bytes, and then zeros.
pub data TextColumn { offset: Size, max_bytes: u16 }

pub type Column = number(NumberColumn) | text(TextColumn)

// A value as the proofs see it, with text as its bytes.
pub spec type Content = number(Int) | text(List<u8>)

pub spec fn content(value: Value) -> Content {
  match value {
    :number(number) => :number(number)
    :text(text) => :text(text.bytes)
  }
}

// What a column's bytes stand for, or none if no value is stored as those.
spec fn meaning(kind: Kind, bytes: [u8]) -> Content? {
  opaque
  match kind {
    :number(low, high) => {
      number = low + little_endian(bytes)
      if number <= high { :number(number) } else { none }
    }
    :text(max_bytes) => {
      if bytes.size != 2 + max_bytes { return none }
      end = 2 + bytes[0] + 256 * bytes[1]
      is_padded = end <= bytes.size and every at in end..bytes.size { bytes[at] == 0 }
      if is_padded { :text(bytes[2..end]) } else { none }
    }
  }
}

pub spec fn Column.read(self, record: [u8]) -> Content? {
  opaque
  if @end() <= record.size { meaning(@kind(), record[@start()..@end()]) } else { none }
}

pub spec fn Column.kind(self) -> Kind {
  match self {
    :number(column) => :number(column.low, column.high)
    :text(column) => :text(column.max_bytes)
  }
}

pub fn Column.start(self) -> Size {
  match self {
    :number(column) => column.offset
    :text(column) => column.offset
  }
}

pub spec fn Column.end(self) -> Int {
  claim result >= @start()

  match self {
    :number(column) => column.offset + column.size
    :text(column) => column.offset + 2 + column.max_bytes
  }
}

pub spec fn Column.is_apart(self, other: Column) -> Bool {
  min(@end(), other.end()) <= max(@start(), other.start())
}

// The two records differ in nothing but this column.
pub spec fn Column.is_only_change(self, before: [u8], after: [u8]) -> Bool {
  after.size == before.size
    and every at in 0..after.size { @start() <= at < @end() or after[at] == before[at] }
}

pub fn Column.new(kind: Kind, offset: Size) -> Column {
  claim result.kind() == kind and result.start() == offset

  match kind {
    :number(low, high) => {
      size = number_size(low, high)
      :number(NumberColumn { offset, size, low, high })
    }
    :text(max_bytes) => :text(TextColumn { offset, max_bytes })
  }
}

// The distance between two Ints may not fit in an Int, so this works in two's complement.
fn distance(low: Int, high: Int) -> u64 { u64.wrap(high) -% u64.wrap(low) }

fn number_size(low: Int, high: Int) -> Size { Int(distance(low, high).bit_width()).ceil_div(8) }

pub fn Column.size(self) -> Size {
  claim result == @end() - @start()

  match self {
    :number(column) => column.size
    :text(column) => length_size + Int(column.max_bytes)
  }
}

pub fn NumberColumn.load(self, record: [u8]) -> Int {
  claim if Column.number(self).read(record) is some(held) {
    held == :number(result) and @low <= result <= @high
  }

  bytes = record[@offset..@offset + @size]
  var above_low: u64 = 0
  for _at, byte in reverse bytes {
    invariant above_low == little_endian(bytes[_at..])

    above_low = (above_low << 8) | u64(byte)
  }

  Int.wrap(u64.wrap(@low) +% above_low)
}

// Returns false if the column can't hold the number.
pub fn NumberColumn.store(self, edit record: [u8], number: Int) -> Bool {
  claim result == (@low <= number <= @high)
  claim if result { Column.number(self).read(record) == Content.number(number) }
  claim Column.number(self).is_only_change(old record, record)

  if not (@low <= number <= @high) { return false }
  store_little_endian(edit record[@offset..@offset + @size], distance(@low, number))
  true
}

fn store_little_endian(edit bytes: [u8], number: u64) {
  claim if number < pow256(bytes.size) { little_endian(bytes) == number }

  var rest = number
  for at in 0..bytes.size {
    invariant little_endian(bytes[..at]) + rest * pow256(at) == number

    spec done = bytes[..at]
    proof little_endian_push(done, u8.wrap(rest))
    bytes[at] = u8.wrap(rest)
    rest >>= 8
  }
}

// Where some text is in a record.
pub data Span { start: Size, size: Size }

spec fn Column.avoids(self, span: Span) -> Bool {
  min(@end(), span.start + span.size) <= max(@start(), span.start)
}

pub fn TextColumn.span(self, record: [u8]) -> Span {
  claim if Column.text(self).read(record) is some(held) {
    result.start == @offset + 2
      and result.size <= @max_bytes
      and result.start + @max_bytes <= record.size
      and held == :text(record[result.start..result.start + result.size])
  }

  Span { start: @offset + length_size, size: record.load_le16(@offset) }
}

pub fn TextColumn.load(self, record: [u8]) -> [u8] {
  claim if Column.text(self).read(record) is some(held) { held == :text(result) }

  span = @span(record)
  record[span.start..span.start + span.size]
}

// Returns false if the column can't hold the text.
pub fn TextColumn.store(self, edit record: [u8], text: [u8]) -> Bool {
  claim result == (text.size <= @max_bytes)
  claim if result { @load(record) == text }
  claim if result { Column.text(self).read(record) == Content.text(text) }
  claim Column.text(self).is_only_change(old record, record)

  start = @resize(edit record, text.size) else return false
  record[start..start + text.size].copy_from(text)
  true
}

// Like `store`, for text that's in another column of the same record.
pub fn TextColumn.store_span(self, edit record: [u8], text: Span) -> Bool {
  claim result == (text.size <= @max_bytes)
  claim if result and Column.text(self).avoids(text) {
    text.start + text.size <= record.size
      and Column.text(self).read(record)
        == Content.text((old record)[text.start..text.start + text.size])
  }

  claim Column.text(self).is_only_change(old record, record)

  start = @resize(edit record, text.size) else return false
  record.copy_items(text.start, start, text.size)
  true
}

// Makes room for text of that size, and returns where it goes, or none if it's too long.
pub fn TextColumn.resize(self, edit record: [u8], size: Size) -> Size? {
  claim (result is not none) == (size <= @max_bytes)
  claim if result is some(start) { start == @offset + 2 and @is_sized(record, size) }
  claim Column.text(self).is_only_change(old record, record)

  if size > @max_bytes { return none }
  start = @offset + length_size
  record.store_le16(@offset, u16(size))
  record[start + size..start + @max_bytes].fill(0)
  start
}

// The column has that length, and zeros after that much text.
pub spec fn TextColumn.is_sized(self, record: [u8], size: Int) -> Bool {
  end = Column.text(self).end()
  end <= record.size
    and 0 <= size <= @max_bytes
    and record[@offset] + 256 * record[@offset + 1] == size
    and every at in @offset + 2 + size..end { record[at] == 0 }
}

pub fn Column.has(self, record: [u8], value: Value) -> Bool {
  claim if @read(record) is some(held) { result == (held == content(value)) }

  match self {
    :number(column) => value is :number(number) and column.load(record) == number
    :text(column) => value is :text(text) and column.load(record) == text.bytes
  }
}

fn Column.load(self, record: [u8]) -> Value {
  claim every value: Value {
    if @read(record) == content(value) { succeeds and result == value }
  }

  match self {
    :number(column) => :number(column.load(record))
    :text(column) => :text(column.load(record).utf8() else fail Damaged.records)
  }
}

// Returns false if the column can't hold the value.
pub fn Column.store(self, edit record: [u8], value: Value) -> Bool {
  claim result == @kind().holds(value)
  claim if result { @read(record) == content(value) }
  claim @is_only_change(old record, record)

  match self {
    :number(column) => value is :number(number) and column.store(edit record, number)
    :text(column) => value is :text(text) and column.store(edit record, text)
  }
}

pub type Codec {
  pub readonly fields: List<Field>,
  pub readonly columns: List<Column>,
  pub readonly record_size: Size,
} where columns.size == fields.size
  claim every at, column in @columns { column.kind() == @fields[at].kind }
  claim fills(@columns, @record_size)

// The columns follow each other from 0 to that size, with no gap.
pub spec fn fills(columns: [Column], size: Int) -> Bool {
  size == (if columns.is_empty() { 0 } else { columns[columns.size - 1].end() })
    and every at, column in columns {
      column.start() == (if at == 0 { 0 } else { columns[at - 1].end() })
        and column.end() <= size
        and every earlier in 0..at { columns[earlier].end() <= column.start() }
    }
}

// The bytes are those that these values are stored as.
pub spec fn Codec.holds(self, record: [u8], values: [Value]) -> Bool {
  record.size == @record_size
    and values.size == @columns.size
    and every at, column in @columns { column.read(record) == content(values[at]) }
}

// Each column has a value of its field's kind.
pub spec fn Codec.is_valid(self, record: [u8]) -> Bool {
  record.size == @record_size and every column in @columns { column.read(record) is not none }
}

pub fn Codec.new(fields: [Field]) -> Codec {
  claim result.fields == fields

  var columns = List<Column>(), record_size: Size = 0
  for field in fields {
    column = Column.new(field.kind, record_size)
    columns.push(column)
    record_size += column.size()
  }

  Codec { fields, columns, record_size }
}

pub fn Codec.encode(self, values: [Value], edit record: [u8]) fails BadRecord {
  claim succeeds
    == (values.size == @fields.size and every at, field in @fields { field.kind.holds(values[at]) })
  claim if succeeds and record.size == @record_size { @holds(record, values) }

  if values.size != @columns.size { fail :wrong_field_count }
  for at, column in @columns {
    invariant every done in 0..at { @columns[done].read(record) == content(values[done]) }

    if not column.store(edit record, values[at]) { fail :wrong_value(@fields[at].name) }
  }
}

pub fn Codec.decode(self, record: [u8]) -> List<Value> {
  claim every values: List<Value> {
    if @holds(record, values) { succeeds and result == values }
  }

  @check_bytes(record)
  @columns.map(column => column.load(record))
}

// Bytes come from the flash, so check that each column keeps to its own before reading them.
pub fn Codec.check_bytes(self, record: [u8]) fails Damaged {
  claim if @is_valid(record) { succeeds }

  if record.size != @record_size { fail :records }
  for column in @columns {
    if column is :text(text) and text.span(record).size > text.max_bytes { fail :records }
  }
}
