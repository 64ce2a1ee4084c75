// Why a column can be replaced without moving the others.
part of layout

// A column that holds an integer is read the same by itself as in its line.
pub proof fn column_stands_alone(line: [u8], index: Int, text: [u8], number: Int) {
  require index >= 0, integer_in(line, index) == number
  require text == line[end_of_columns(line, index)..end_of_columns(line, index + 1)]
  claim spells(text, number), text.size > 0
  claim index == 0 or blanks.has(text[0])
}

// What follows a column can't be taken for more of it.
pub spec fn ends_column(rest: [u8]) -> Bool { rest.size == 0 or not nonblanks.has(rest[0]) }

pub proof fn reads_in_place(
  line: [u8],
  index: Int,
  before: [u8],
  text: [u8],
  after: [u8],
  number: Int,
) {
  require index >= 0, line == before + text + after, end_of_columns(line, index) == before.size
  require spells(text, number), ends_column(after)
  claim end_of_columns(line, index + 1) == before.size + text.size
  claim integer_in(line, index) == number
}

// Where some columns end depends on nothing past the byte that follows them.
pub proof fn same_start_same_columns(a: [u8], b: [u8], count: Int, size: Int) {
  require end_of_columns(a, count) < size, size <= a.size, size <= b.size
  require every at in 0..size { a[at] == b[at] }
  decreases count
  claim end_of_columns(b, count) == end_of_columns(a, count)

  if count > 0 {
    same_start_same_columns(a, b, count - 1, size)
    start = end_of_columns(a, count - 1)
    prove b.skip(start, blanks) == a.skip(start, blanks)
  }
}

pub proof fn padded_number_is_spelled(text: [u8], space: [u8], padding: Int, number: Int) {
  require number >= 0, every byte in space { blanks.has(byte) }
  require text == space + repeated_byte(' ', padding) + signed_decimal(number)
  claim spells(text, number), not text.has('\n')
}
