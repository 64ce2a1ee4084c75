// Reads lines so that a long stretch of zero bytes, which has no line break, takes no memory.
// It's a part of main because package.stet lets no other module read files.
part of main

// A long line is read in parts of this size. What's left after each part is longer than a CR LF,
// which is therefore never split.
pub const part_size = 65_536
const max_short_line = part_size + "\r\n".size

// Returns the next line. In a long one, each stretch of zeros becomes a single zero, unless
// `needs_zeros` is true of the line's first part.
fn read_line(edit reader: io.Reader, needs_zeros: fn([u8]) -> Bool) -> List<u8>? {
  reader.read_line(max_short_line) catch io.Error { reason: :too_large, .. } {
    _ = reader.fill(part_size)
    if needs_zeros(reader.buffered()[..part_size]) { return reader.read_line() }
    read_in_parts(edit reader)
  }
}

fn read_in_parts(edit reader: io.Reader) -> List<u8> {
  var line = List<u8>()
  loop {
    _ = reader.fill(part_size)
    extend_with_fewer_zeros(edit line, reader.buffered()[..part_size])
    reader.skip(part_size)
    end = reader.read_line(max_short_line) catch io.Error { reason: :too_large, .. } { continue }
    extend_with_fewer_zeros(edit line, end else panic("the line is longer than its parts"))
    return line
  }
}

// One zero byte stands for each stretch of them.
fn extend_with_fewer_zeros(edit line: List<u8>, part: [u8]) {
  var rest = part
  while rest.find(0) is some(at) {
    line.extend(rest[..at])
    if line.last() != 0 { line.push(0) }
    rest = rest[at..].trim_start_chars("\0")
  }

  line.extend(rest)
}
