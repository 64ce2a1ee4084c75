// Tells XML's <!-- --> comments from other text, on the lines around a file's events.

// How a line's comments end. With `text`, something else starts at that place in the line.
pub type Ending = closed | open | text(Size)

// Reads the comments and spaces at the start of the line. One may be open from an earlier line.
pub fn ending_of(line: [u8], is_open: Bool) -> Ending {
  claim if result is :text(at) { at < line.size }

  var rest = line
  if is_open { rest = rest.cut_bytes("-->").1 else return :open }
  while rest.trim_start().strip_prefix("<!--") is some(inside) {
    rest = inside.cut_bytes("-->").1 else return :open
  }

  text = rest.trim_start()
  if text.is_empty() { :closed } else { :text(line.size - text.size) }
}

test ending_of {
  " <!-- a --> <!----> ", false    => :closed
  "<!-- a --><!-- b", false        => :open
  "<!-->", false                   => :open
  "a <!-- b", true                 => :open
  "a --> <!-- b -->", true         => :closed
  "a -->", false                   => :text(0)
  "<!-- a --> b <!-- c -->", false => :text(11)
}
