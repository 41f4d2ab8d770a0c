// Lemmas about what a record's bytes stand for.
part of columns

pub proof fn text_reads_back(column: TextColumn, record: [u8], text: [u8]) {
  require column.is_sized(record, text.size)
  require record[column.offset + 2..column.offset + 2 + text.size] == text

  claim Column.text(column).read(record) == Content.text(text)
}

// Changing one column leaves what the others have as it was.
pub proof fn others_are_kept(changed: Column, before: [u8], after: [u8], other: Column) {
  require changed.is_only_change(before, after), other.is_apart(changed)

  about changed.is_only_change(before, after), other.read(after)

  claim other.read(after) == other.read(before)
}

// No value is stored in two ways.
proof fn same_bytes(column: Column, one: [u8], other: [u8]) {
  require column.read(one) is not none, column.read(one) == column.read(other)

  claim column.end() <= min(one.size, other.size)
    and one[column.start()..column.end()] == other[column.start()..column.end()]

  same_meaning(
    column.kind(),
    one[column.start()..column.end()],
    other[column.start()..column.end()],
  )
}

proof fn same_meaning(kind: Kind, one: [u8], other: [u8]) {
  require one.size == other.size
  require meaning(kind, one) is not none, meaning(kind, one) == meaning(kind, other)

  claim one == other
}

// Records with the same values have the same bytes.
pub proof fn same_record(codec: Codec, one: [u8], other: [u8]) {
  require codec.is_valid(one), other.size == one.size
  require every column in codec.columns { column.read(one) == column.read(other) }

  claim one == other

  if not codec.columns.is_empty() { same_up_to(codec, one, other, codec.columns.size - 1) }
}

proof fn same_up_to(codec: Codec, one: [u8], other: [u8], at: Int) {
  require codec.is_valid(one), other.size == one.size, 0 <= at < codec.columns.size
  require every column in codec.columns { column.read(one) == column.read(other) }

  claim one[..codec.columns[at].end()] == other[..codec.columns[at].end()]

  column = codec.columns[at]
  same_bytes(column, one, other)
  if at > 0 { same_up_to(codec, one, other, at - 1) }
}
