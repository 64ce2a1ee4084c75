// Reads a line of numbers from left to right. Each read returns none if the next column is missing
// or isn't a number of that kind.
import ./layout { blanks, end_of_columns, spells }
import ./numbers { parse_real }

pub type Columns { pub readonly line: [u8], pub readonly at: Size = 0 } where at <= line.size

// An integer that pruning may change. `text` includes the spaces before it.
pub data Field { number: Int, text: [u8] }

const spaces = ascii_set(" \t")
const not_spaces = ascii_set_where(c => c != ' ' and c != '\t')

pub fn Columns.new(line: [u8]) -> Columns { Columns { line } }

pub spec fn Columns.is_before(self, column: Int) -> Bool { @at == end_of_columns(@line, column) }

// Returns the next column, with the spaces before it.
fn Columns.next(edit self) -> [u8] {
  start = @at
  @at = @line.skip(@line.skip(start, spaces), not_spaces)
  @line[start..@at]
}

pub fn Columns.field(edit self) -> Field? {
  text = @next()
  Field { number: try text.trim_start().to_int(), text }
}

pub fn Columns.integer(edit self) -> Int? { @field()?.number }

pub fn Columns.real(edit self) -> F64? { parse_real(@next().trim_start()) }

pub fn Columns.is_finished(self) -> Bool { @line.skip(@at, spaces) == @line.size }

// The column keeps the space or tab that it starts with. It keeps its width too if the number fits,
// so that the lines stay aligned.
pub fn Field.changed_to(self, number: Size) -> List<u8> {
  claim if spells(@text, @number) { spells(result, number) }
  claim if @text.size > 0 and blanks.has(@text[0]) { result.size > 0 and result[0] == @text[0] }
  claim @text.has('\n') or not result.has('\n')

  if number == @number { return copy @text }
  space = if @text.first() is some(byte) and spaces.has(byte) { @text[..1] } else { @text[..0] }
  padded = "{number}".pad_start(@text.size - space.size)
  proof layout.padded_number_is_spelled(
    space + padded,
    space,
    padded.size - signed_decimal(number).size,
    number,
  )
  concat([space, padded])
}
