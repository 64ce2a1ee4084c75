// Finds the tags that mark out files and events. It judges each line by itself, since a job may
// have died on the one before.
import ../comments
import ../layout
import ./proofs/line_shapes { closes_event, is_hash_line, is_opening_tag, opens_event }

pub const end_of_file = "</LesHouchesEvents>"

// The tag that a line is, or for `event_end` the tag that it ends with. Any other line is `text`.
pub type LineKind = file_start | file_end | event_start | event_end | event_group | text

pub fn kind_of(line: [u8]) -> LineKind {
  claim (result == :event_start) == is_opening_tag(line)
  claim (result == :event_end) == (line.trim().ends_with("</event>") and not is_hash_line(line))
  claim if result is :file_start | :file_end { line.contains("LesHouchesEvents") }
  claim if result == :event_group { line.contains("<eventgroup") }
  claim if result is :event_start | :event_group { line.contains("<event") }
  claim if result == :event_end { line.contains("</event>") }

  prove if line.trim() == end_of_file.bytes {
    appears_at(line, "LesHouchesEvents", line.skip(0, layout.whitespace) + 2)
  }

  text = line.trim()
  if text.ends_with("</event>") and not comments.starts_with_hash(text) { return :event_end }
  if not text.starts_with("<") or has_lost_data(text) { return :text }
  if is_tag(text, "<event") { return :event_start }
  if is_tag(text, "<eventgroup") { return :event_group }
  if text.starts_with("<LesHouchesEvents") { return :file_start }
  if text == end_of_file.bytes { return :file_end }
  :text
}

// A block that never reached the disk reads as zero bytes. It can join the start of one event to
// the end of another, and the result might pass every check.
pub fn has_lost_data(line: [u8]) -> Bool { line.has(0) }

// Whether the text is one whole tag, with or without attributes.
fn is_tag(text: [u8], opening: Str) -> Bool {
  rest = text.strip_prefix(opening) else return false
  attributes = rest.strip_suffix(">") else return false
  if attributes.is_empty() { return true }

  // A quoted value may have a > in it, but not a <.
  ends_with_value = attributes.trim_end().last() is some('"' | '\'') and not attributes.has('<')
  attributes[0].is_space() and (ends_with_value or not attributes.has('>'))
}

// A file may have been appended to a torn line. Its opening tag then ends the line or leads to
// another tag, where one that's only mentioned is followed by words or by the end of its comment.
pub fn starts_a_file(line: [u8]) -> Bool {
  claim if result { line.contains("LesHouchesEvents") }

  if not line.has('H') { return false }  // It's much quicker to look for one byte.
  var rest = line
  while rest.cut_bytes("<LesHouchesEvents").1 is some(attributes) {
    rest = attributes.cut('>').1 else return true
    if rest.trim_start().first() is none | some('<') and not comments.ends_in(rest) { return true }
  }

  false
}

// Returns where the line's first </event> ends, unless the line is a comment. An event is whole at
// that >, whatever follows.
pub fn end_of_event(line: [u8]) -> Size? {
  claim if result is some(end) { end <= line.size }
  claim if result is some(end) {
    appears_at(line, "</event>", end - 8) and not is_hash_line(line)
  }

  claim if closes_event(line) {
    result is some(end) and end >= 8 and line[..end - 8].trim().size == 0
  }

  prove if closes_event(line) {
    appears_at(line, "</event>", line.skip(0, layout.whitespace))
  }

  // Numbers and weights have no v, and it's much quicker to look for one byte.
  prove every start in 0..line.size + 1 {
    if appears_at(line, "</event>", start) { line[start + 3] == 'v' }
  }

  if not line.has('v') { return none }
  at = try line.find_bytes("</event>")
  if comments.starts_with_hash(line) { return none }
  if comments.spans_line(line) and not has_lost_data(line) { return none }
  at + "</event>".size
}

// A job can die in the middle of a line, and then whatever is appended to its file continues that
// line. Returns where the line's last tag starts, if it follows other text and is of a kind that
// counts there.
pub fn splice_point(line: [u8], kinds: [LineKind]) -> Size? {
  claim if result is some(at) { line.find_last('<') == at and kinds.has(kind_of(line[at..])) }
  claim if kinds.has(:event_start) and opens_event(line) { is_opening_tag(line[(result else 0)..]) }

  at = try line.find_last('<')
  if line[..at].trim().is_empty() or not kinds.has(kind_of(line[at..])) { return none }
  at
}
