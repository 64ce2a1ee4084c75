// What a line of numbers says, for claims about the text that's read and written. It shares nothing
// with the code that reads and writes it. Columns are numbered from 0.
part proofs/layout

pub const blanks = ascii_set(" \t")
pub const nonblanks = ascii_set_where(byte => byte != ' ' and byte != '\t')
pub const whitespace = ascii_set_where(byte => byte.is_space())

// Where the first `count` columns end. Each is some blanks, and then all up to the next blank.
pub spec fn end_of_columns(line: [u8], count: Int) -> Int {
  decreases count
  claim 0 <= result <= line.size

  if count <= 0 { return 0 }
  line.skip(line.skip(end_of_columns(line, count - 1), blanks), nonblanks)
}

pub spec fn column(line: [u8], index: Int) -> [u8] {
  require index >= 0

  line[end_of_columns(line, index)..end_of_columns(line, index + 1)].trim_start_chars(whitespace)
}

pub spec fn integer_in(line: [u8], index: Int) -> Int? {
  require index >= 0

  parsed_int(column(line, index))
}

pub spec fn has_columns(line: [u8], count: Int) -> Bool {
  line.skip(end_of_columns(line, count), blanks) == line.size
}

// `written` is `original`, byte for byte, before column `start` and from column `end` on, and it's
// still one line.
pub spec fn differs_only_in(written: [u8], original: [u8], start: Int, end: Int) -> Bool {
  written[..end_of_columns(written, start)] == original[..end_of_columns(original, start)]
    and written[end_of_columns(written, end)..] == original[end_of_columns(original, end)..]
    and (original.has('\n') or not written.has('\n'))
}

// The text is one whole column, which holds this number.
pub spec fn spells(text: [u8], number: Int) -> Bool {
  end_of_columns(text, 1) == text.size and parsed_int(text.trim_start_chars(whitespace)) == number
}
