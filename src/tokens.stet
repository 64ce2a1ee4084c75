// Lists a text's tags and comments, with their places.
part of markup

// An `empty` tag ends with />. A `comment` may also be a CDATA section or a # line, and an
// `open_comment` is one that the text ends in.
pub type TokenKind = opening | closing | empty | comment | open_comment

// A whole tag or comment. What lies between the tokens is plain text.
pub data Token { kind: TokenKind, start: Size, text: [u8] }

pub fn Token.end(self) -> Size { @start + @text.size }

pub fn Token.is_named(self, name: Str) -> Bool {
  @kind is :opening | :closing | :empty and starts_tag_named(@text, name)
}

// Whether the text starts with an opening or a closing tag of this name.
pub fn starts_tag_named(text: [u8], name: Str) -> Bool {
  rest = text.strip_prefix("</") else text.strip_prefix("<") else return false
  starts_with_name(rest, name)
}

// Lists the tokens from `first` on, in order. `is_tag` gets the rest of a line from a < that would
// start a tag, and can rule that it's only text.
pub fn tokens_in(text: [u8], first: Size, is_tag: fn([u8]) -> Bool) -> List<Token> {
  var markup = Markup(), tokens = List<Token>(), line_start = first, start = first
  for line in text[first..].split('\n') {
    var at = line_start
    line_end = line_start + line.trim_end().size
    line_start += line.size + 1
    if markup.skips(line) {
      tokens.push(Token { kind: :comment, start: at, text: line })
      continue
    }

    loop {
      place = markup.place
      at += markup.pass_delimiter(text[at..line_end]) else break
      if place is :text | :tag and text[at - 1] == '<' {
        if not starts_markup(text[at..line_end]) { continue }
        start = at - 1
        if markup.place == :tag and not is_tag(text[start..line_end]) { markup.place = :text }
      } else if markup.place == :text {
        // A # line in the middle of a tag is part of it.
        while tokens.last() is some(last) and last.start > start { _ = tokens.pop() }
        kind = if place == :tag { kind_of_tag(text[start..at]) } else { :comment }
        tokens.push(Token { kind, start, text: text[start..at] })
      }
    }
  }

  if markup.place is :comment | :character_data {
    tokens.push(Token { kind: :open_comment, start, text: text[start..] })
  }

  tokens
}

fn kind_of_tag(tag: [u8]) -> TokenKind {
  if tag.starts_with("</") { :closing } else if tag.ends_with("/>") { :empty } else { :opening }
}

const quotes_and_line_break = ascii_set("'\"\n")

// Returns what's between the quotes of the tag's first attribute of this name.
pub fn attribute_of(tag: [u8], name: Str) -> [u8]? {
  from tag

  var at = 0
  loop {
    found = at + try tag[at..].find_in(quotes_and_line_break)
    at = found + 1
    if tag[found] == '\n' {
      line = tag[at..].cut('\n').0
      if comments.starts_with_hash(line) { at += line.size }
    } else {
      value = tag[at..at + try tag[at..].find(tag[found])]
      if ends_with_assignment(tag[..found], name) { return value }
      at += value.size + 1
    }
  }
}

fn ends_with_assignment(text: [u8], name: Str) -> Bool {
  named = text.trim_end().strip_suffix("=") else return false
  before = named.trim_end().strip_suffix(name) else return false
  before.last() is some(byte) and (byte.is_space() or byte is '"' | '\'')
}
