// The first line of a Les Houches event. It has six columns:
//
//   particle-count process weight scale QED-coupling QCD-coupling
import ./columns { Columns, Field }
import ./layout { differs_only_in, end_of_columns, has_columns, integer_in }

pub type EventHeader { pub readonly count: Field, pub readonly after_count: [u8] }
  where count.number >= 0

pub spec fn EventHeader.line(self) -> [u8] { @count.text + @after_count }

// The count is what the line's first column says.
pub spec fn EventHeader.is_read_from(self, line: [u8]) -> Bool {
  opaque

  @line() == line
    and @count.text.size == end_of_columns(line, 1)
    and integer_in(line, 0) == @count.number
    and has_columns(line, 6)
}

pub fn EventHeader.parse(line: [u8]) -> EventHeader? {
  claim if result is some(header) { header.is_read_from(line) }

  var columns = Columns(line)
  count = try columns.field()
  after_count = line[columns.at..]

  _process = try columns.integer()
  for weight_scale_or_coupling in 0..4 {
    invariant columns.is_before(2 + weight_scale_or_coupling)

    _ = try columns.real()
  }

  if count.number < 0 or not columns.is_finished() { return none }

  EventHeader { count, after_count }
}

// `written` is the header's line, with nothing changed but its count, which reads as `count`.
pub spec fn EventHeader.is_rewritten_as(self, written: [u8], count: Int) -> Bool {
  opaque

  differs_only_in(written, @line(), 0, 1) and integer_in(written, 0) == count
}

// Appends the header's line, with this count of particles in place of its own.
pub fn EventHeader.write(self, count: Size, edit output: List<u8>) {
  claim output.size > old output.size
    and output == old output + output[old output.size..output.size - 1] + "\n"
  claim if @is_read_from(@line()) {
    @is_rewritten_as(output[old output.size..output.size - 1], count)
  }

  count_text = @count.changed_to(count)
  output.extend(count_text)
  output.extend(@after_count)
  output.push('\n')
  spec written = count_text + @after_count
  prove output[old output.size..output.size - 1] == written
  proof if @is_read_from(@line()) {
    layout.column_stands_alone(@line(), 0, @count.text, @count.number)
    layout.reads_in_place(written, 0, [], count_text, @after_count, count)
  }
}

fn with_count(line: Str, count: Size) -> Text? {
  var output = List<u8>()
  (try EventHeader.parse(line)).write(count, edit output)
  output.into_text()
}

test "only the count changes" {
  expect with_count(" 12  1 +5.0e+02 91. 7.5D-03 .118", 8) == "  8  1 +5.0e+02 91. 7.5D-03 .118\n"
  expect with_count("5 1 -1 91 0 0", 4) == "4 1 -1 91 0 0\n"
  expect with_count("\t5\t1 -1 91 0 0", 4) == "\t4\t1 -1 91 0 0\n"
}

test "refuses a header that isn't six numbers, or has a negative count" {
  line = each("", "5 1 1 91 0", "5 1 1 91 0 0 0", "-5 1 1 91 0 0", "5 1 NaN 91 0 0")
  expect EventHeader.parse(line) is none
}
