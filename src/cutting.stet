// Cuts weights out of a text, along with the blocks and the lines that they leave empty.

// Some bytes of a text.
pub data Extent { start: Size, end: Size } where start <= end

// The weights of a text, sorted into those that stay and those that go.
pub type Cuts { kept: List<Extent> = [], dropped: List<Extent> = [] }

pub fn Cuts.new() -> Cuts { Cuts {} }

pub fn Cuts.add(edit self, weight: Extent, is_kept: Bool) {
  if is_kept { @kept.push(weight) } else { @dropped.push(weight) }
}

// Returns the text without the dropped weights, and without each block that has no kept one.
pub fn Cuts.apply(take self, text: [u8], blocks: [Extent]) -> List<u8> {
  @kept.sort_by_int(weight => weight.start)
  for block in blocks {
    next = @kept.partition_point(weight => weight.start < block.start)
    if next == @kept.size or @kept[next].start >= block.end { @dropped.push(block) }
  }

  @dropped.sort_by_int(extent => extent.start)
  without(text, @dropped)
}

const spaces_and_tabs = ascii_set(" \t")
const spaces_in_a_line = ascii_set_where(byte => byte.is_space() and byte != '\n')

// The extents are in the order of their starts, and may overlap.
fn without(text: [u8], extents: [Extent]) -> List<u8> {
  var output = List<u8>(), at = 0
  for extent in extents {
    if extent.end <= at { continue }
    if extent.start > at {
      output.extend(text[at..extent.start].trim_end_chars(spaces_and_tabs))
    }

    at = extent.end

    // The line is dropped if it's blank on both sides of the cut.
    line_end = text.skip(at, spaces_in_a_line)
    if text.get(line_end) != '\n' { continue }
    line_start = output.trim_end_chars(spaces_in_a_line).size
    if line_start == 0 or output[line_start - 1] == '\n' {
      output.truncate(line_start)
      at = line_end + 1
    }
  }

  output.extend(text[at..])
  output
}
