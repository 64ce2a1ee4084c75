// What a line of numbers says, for claims about the text that's read and written. It shares nothing
// with the code that reads and writes it. Columns are numbered from 0.

pub const blanks = ascii_set(" \t")
pub const marks = ascii_set_where(byte => byte != ' ' and byte != '\t')

// Where the first `count` columns end. Each is some blanks, and then all up to the next blank.
pub spec fn end_of_columns(line: [u8], count: Int) -> Int {
  decreases count
  claim 0 <= result <= line.size

  if count <= 0 { return 0 }
  line.skip(line.skip(end_of_columns(line, count - 1), blanks), marks)
}

pub spec fn column(line: [u8], index: Int) -> [u8] {
  require index >= 0

  line[end_of_columns(line, index)..end_of_columns(line, index + 1)].trim_start()
}

pub spec fn integer_in(line: [u8], index: Int) -> Int? {
  require index >= 0

  parsed_int(column(line, index))
}

pub spec fn has_columns(line: [u8], count: Int) -> Bool {
  line.skip(end_of_columns(line, count), blanks) == line.size
}
