// Joins lines into a text, in which each ends with LF, and splits such a text again.

pub spec fn joined(lines: [List<u8>]) -> [u8] { lines.flat_map(line => line + "\n") }

pub fn write_lines(lines: [List<u8>], edit output: List<u8>) {
  claim output == old output + joined(lines)

  for line in lines {
    output.extend(line)
    output.push('\n')
  }
}

pub fn text_of(lines: [List<u8>]) -> List<u8> {
  claim result == joined(lines)

  var text = List<u8>()
  write_lines(lines, edit text)
  text
}

pub fn lines_in(text: [u8]) -> List<List<u8>> {
  (text.strip_suffix("\n") else return []).split('\n').map(line => copy line)
}
