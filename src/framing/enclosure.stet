// Tells the free text at the top of a file, which may mention any tag, from the tags that count.
import ../comments
import ../markup { starts_with_name }

// What a place in the preamble is inside. The tags are those of the file's <header>, which may span
// lines, and `value` is one of its attributes'.
pub type Enclosure = nothing | comment | opening_tag | value(quote: u8) | file_header | closing_tag

// Where the end of the line is, if its start is in this enclosure. Nothing nests, so a comment
// that's left open in the header ends with the header.
pub fn Enclosure.after(self, line: [u8]) -> Enclosure {
  claim if self == :comment and not line.contains("-->") { result == :comment }

  // A # line never opens the header.
  claim if line.trim_start().starts_with("#") and self is :nothing | :comment {
    result is :nothing | :comment
  }

  is_hash_line = comments.starts_with_hash(line)
  var enclosure = self
  for at in 0..line.size { enclosure = enclosure.past(line, at, is_hash_line) }
  enclosure
}

fn Enclosure.past(self, line: [u8], at: Size, is_hash_line: Bool) -> Enclosure {
  require at < line.size

  byte = line[at]
  rest = line[at..]
  match self {
    // No tag has a < inside it, so one that seemed to have started was only text.
    :nothing | :opening_tag | :value(_) if byte == '<' => opened_by(rest, is_hash_line)
    :comment if rest.starts_with(comments.closer) => :nothing
    :opening_tag if rest.starts_with("/>") => :nothing
    :opening_tag if byte == '>' => :file_header
    :opening_tag if byte is '"' | '\'' => :value(byte)
    :value(quote) if byte == quote => :opening_tag
    :file_header if line[..at + 1].ends_with("</header") => :closing_tag
    :closing_tag if byte == '>' => :nothing
    :closing_tag if not byte.is_space() => :file_header
    else => self
  }
}

fn opened_by(text: [u8], is_hash_line: Bool) -> Enclosure {
  if text.starts_with(comments.opener) { return :comment }
  if starts_with_name(text, "<header") and not is_hash_line { :opening_tag } else { :nothing }
}

test "a comment or the header lasts until its own end" {
  expect Enclosure.nothing.after("<!-- a --> <header></header> <!-- </header>") == :comment
  expect Enclosure.nothing.after("<header> <!-- a -->") == :file_header
  expect Enclosure.comment.after("<header> -->") == :nothing
  expect Enclosure.file_header.after("<!-- </header>") == :nothing
  expect Enclosure.nothing.after("<header/> <init>") == :nothing
}
