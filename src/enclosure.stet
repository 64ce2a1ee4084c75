// Tells the free text at the top of a file, which may mention any tag, from the tags that count.

// What a place in the preamble is inside.
pub type Enclosure = nothing | comment | header

// Where the end of the line is, if its start is in this enclosure. Nothing nests, so a comment
// that's left open in the header ends with the header.
pub fn Enclosure.after(self, line: [u8]) -> Enclosure {
  var enclosure = self
  for at in 0..line.size { enclosure = enclosure.past(line[at..]) }
  enclosure
}

fn Enclosure.past(self, text: [u8]) -> Enclosure {
  match self {
    :nothing if text.starts_with("<!--") => :comment
    :nothing if text.starts_with("<header>") => :header
    :comment if text.starts_with("-->") => :nothing
    :header if text.starts_with("</header>") => :nothing
    else => self
  }
}

test "a comment or the header lasts until its own end" {
  expect Enclosure.nothing.after("<!-- a --> <header></header> <!-- </header>") == :comment
  expect Enclosure.nothing.after("<header> <!-- a -->") == :header
  expect Enclosure.comment.after("<header> -->") == :nothing
  expect Enclosure.header.after("<!-- </header>") == :nothing
  expect Enclosure.nothing.after("<header/> <init>") == :nothing
}
