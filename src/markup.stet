// Follows XML's tags from line to line, in an event's extra lines and in the weights' declarations.
part tokens

import ./comments

// The tags that hold weights.
type Block = rwgt | weights | mgrwt

// What a place in the lines is inside. `value` is an attribute's, and `comment` and
// `character_data` are XML's <!-- --> and <![CDATA[ ]]>.
type Place = text | tag | value(quote: u8) | comment | character_data

pub type Markup {
  place: Place = :text,
  unclosed: [Int; 3] = [0; 3],  // A count for each Block.
  // What the latest tag names, and whether it starts with </.
  block: Block? = none,
  is_closing: Bool = false,
}

const tag_delimiters = ascii_set("<>'\"")

pub fn Markup.new() -> Markup { Markup {} }

// Whether what's been read ends inside a block of weights, a tag or an XML comment.
pub fn Markup.is_unfinished(self) -> Bool { @place != :text or @unclosed.any(count => count > 0) }

pub fn Markup.is_in_weights(self) -> Bool { @unclosed[Int(Block.weights)] > 0 }

pub fn Markup.read(edit self, line: [u8]) {
  if @skips(line) { return }
  var rest = line.trim()
  while @pass_delimiter(rest) is some(end) { rest = rest[end..] }
}

// A # line is a comment, unless it's inside a quoted value, an XML comment or a CDATA section.
fn Markup.skips(self, line: [u8]) -> Bool {
  @place is :text | :tag and comments.starts_with_hash(line)
}

// Moves past the text's first delimiter that matters here, such as a < or a -->, and returns where
// it ends.
fn Markup.pass_delimiter(edit self, text: [u8]) -> Int? {
  match @place {
    :text => {
      at = try text.find('<')
      @begin(text[at..])
      at + 1
    }
    :tag => {
      at = try text.find_in(tag_delimiters)
      match text[at] {
        '<' => @begin(text[at..])  // So the earlier < was only text.
        '>' => @end_tag(is_empty: text[..at].ends_with("/"))
        else => @place = :value(text[at])
      }

      at + 1
    }
    :value(quote) => {
      at = try text.find(quote)
      @place = :tag
      at + 1
    }
    :comment => @end_comment(text, comments.closer)
    :character_data => @end_comment(text, "]]>")
  }
}

fn Markup.end_comment(edit self, text: [u8], closer: Str) -> Int? {
  at = try text.find_bytes(closer)
  @place = :text
  at + closer.size
}

// `text` is the rest of a line, from a < on.
fn Markup.begin(edit self, text: [u8]) {
  if text.starts_with(comments.opener) {
    @place = :comment
  } else if text.starts_with("<![CDATA[") {
    @place = :character_data
  } else if starts_markup(text[1..]) {
    @place = :tag
    @is_closing = text.starts_with("</")
    @block = block_named(text[1 + Int(@is_closing)..])
  }
}

// A < that's followed by a space or a number is just a sign.
fn starts_markup(text: [u8]) -> Bool {
  text.is_empty() or text[0].is_letter() or text[0] is '/' | '!' | '?' | '_'
}

fn block_named(text: [u8]) -> Block? {
  if starts_with_name(text, "rwgt") { return :rwgt }
  if starts_with_name(text, "weights") { return :weights }
  if starts_with_name(text, "mgrwt") { return :mgrwt }
  none
}

// Whether the text starts with this name of a tag, and not with a longer one.
pub fn starts_with_name(text: [u8], name: Str) -> Bool {
  rest = text.strip_prefix(name) else return false
  rest.is_empty() or rest[0].is_space() or rest[0] is '/' | '>'
}

fn Markup.end_tag(edit self, is_empty: Bool) {
  @place = :text
  edit count = @unclosed[Int(@block else return)]
  if @is_closing {
    if count > 0 { count -= 1 }
  } else if not is_empty {
    count += 1
  }
}
