// What starts and ends a comment. A file has two kinds: XML's, which lasts from <!-- to the first
// -->, and a # line, which is any line that starts with #.
//
// Three readers follow comments from line to line, since each place needs something else of them.
// - Between the events and after them, only comments are copied. So `ending_of` stops at any other
//   text. A # line is whole by itself, unless it's inside an XML comment, which it may then close.
// - The preamble is free text, and all of it is copied. `Enclosure` only has to know whether a tag
//   counts, so it takes a <!-- anywhere outside the file's header, even on a # line.
// - An event's extra lines and the weights' declarations are read tag by tag. `Markup` therefore
//   knows quoted values and CDATA too, and no comment of either kind starts inside those.
//
// They also differ on <!--> and <!--->. `ending_of` looks for the end after the whole opener, as
// XML does, so these only open a comment. The other two look right after the <, so these are whole
// comments. Making them agree would change which files are accepted, so it stays as a limit that
// README.md gives. comments.tests shows the differences side by side.

pub const opener = "<!--"
pub const closer = "-->"

pub fn starts_with_hash(line: [u8]) -> Bool { line.trim_start().starts_with("#") }

pub fn starts_with_opener(line: [u8]) -> Bool { line.trim_start().starts_with(opener) }

// Whether the line looks like one XML comment, though it may be two with other text between them.
// Like the next test, it's for a tag that has to be judged by its own line, since a job may have
// died in a comment on an earlier one.
pub fn spans_line(line: [u8]) -> Bool {
  starts_with_opener(line) and line.trim_end().ends_with(closer)
}

// Whether the rest of a line closes an XML comment that must have been open before it.
pub fn ends_in(rest: [u8]) -> Bool { rest.contains(closer) and not rest.contains(opener) }

// How a line's comments end. With `text`, something else starts at that place in the line.
pub type Ending = closed | open | text(Size)

// Reads the comments and spaces at the start of the line. One may be open from an earlier line.
pub fn ending_of(line: [u8], is_open: Bool) -> Ending {
  claim if result is :text(at) { at < line.size }

  var rest = line
  if is_open { rest = rest.cut_bytes(closer).1 else return :open }
  while rest.trim_start().strip_prefix(opener) is some(inside) {
    rest = inside.cut_bytes(closer).1 else return :open
  }

  text = rest.trim_start()
  if text.is_empty() { :closed } else { :text(line.size - text.size) }
}
