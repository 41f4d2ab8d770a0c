// Lemmas about what a record's bytes stand for.
part of columns

proof fn bytes_are_enough(number: u64) {
  claim number < pow256(Int(number.bit_width()).ceil_div(8))

  prove number < 1 << number.bit_width()

  cases Int(number.bit_width()).ceil_div(8)
}

pub proof fn text_reads_back(column: TextColumn, record: [u8], text: [u8]) {
  require column.is_sized(record, text.size)
  require record[column.offset + 2..column.offset + 2 + text.size] == text

  claim Column.text(column).read(record) == Content.text(text)
}

// Changing one column leaves what the others have as it was.
pub proof fn others_are_kept(changed: Column, before: [u8], after: [u8], other: Column) {
  require changed.is_only_change(before, after), other.is_apart(changed)

  about changed.is_only_change(before, after), other.read(after)

  claim other.read(after) == other.read(before)

  if other.end() <= after.size {
    prove after[other.start()..other.end()] == before[other.start()..other.end()]
  }
}

// A column's bytes stand for the same value wherever they're copied to.
pub proof fn copy_reads_alike(source: Column, from: [u8], target: Column, to: [u8]) {
  require source.kind() == target.kind(), source.end() <= from.size
  require target.start() + source.end() - source.start() <= to.size
  require every at in source.start()..source.end() {
    from[at] == to[at - source.start() + target.start()]
  }

  claim source.read(from) == target.read(to)

  prove source.end() - source.start() == target.end() - target.start()
  prove from[source.start()..source.end()] == to[target.start()..target.end()]
}

// No value is stored in two ways.
proof fn same_bytes(column: Column, one: [u8], other: [u8]) {
  require column.read(one) is not none, column.read(one) == column.read(other)

  claim column.end() <= min(one.size, other.size)
    and one[column.start()..column.end()] == other[column.start()..column.end()]

  same_meaning(
    column.kind(),
    one[column.start()..column.end()],
    other[column.start()..column.end()],
  )
}

proof fn same_meaning(kind: Kind, one: [u8], other: [u8]) {
  require one.size == other.size
  require meaning(kind, one) is not none, meaning(kind, one) == meaning(kind, other)

  claim one == other

  little_endian_same(one, other)
  if kind is :text(_) {
    end = 2 + one[0] + 256 * one[1]
    prove one[0] == other[0] and one[1] == other[1]
    prove one[2..end] == other[2..end]
    prove every at in 2..end { one[at] == one[2..end][at - 2] and one[at] == other[at] }
  }
}

// Records with the same values have the same bytes.
pub proof fn same_record(codec: Codec, one: [u8], other: [u8]) {
  require codec.is_valid(one), other.size == one.size
  require every column in codec.columns { column.read(one) == column.read(other) }

  claim one == other

  if not codec.columns.is_empty() { same_up_to(codec, one, other, codec.columns.size - 1) }
}

proof fn same_up_to(codec: Codec, one: [u8], other: [u8], at: Int) {
  require codec.is_valid(one), other.size == one.size, 0 <= at < codec.columns.size
  require every column in codec.columns { column.read(one) == column.read(other) }

  claim one[..codec.columns[at].end()] == other[..codec.columns[at].end()]

  column = codec.columns[at]
  same_bytes(column, one, other)
  if at > 0 { same_up_to(codec, one, other, at - 1) }
  prove one[..column.end()] == one[..column.start()] + one[column.start()..column.end()]
  prove other[..column.end()] == other[..column.start()] + other[column.start()..column.end()]
}
