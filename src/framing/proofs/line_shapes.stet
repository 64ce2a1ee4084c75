// What a line says of the tags that frame a file, for the claims on framing. It shares nothing with
// the code that looks for those tags.
import ../../layout

// The text is one <event> tag, with or without attributes, and has no zero bytes.
pub spec fn is_opening_tag(text: [u8]) -> Bool {
  tag = text.trim()
  tag.size > 6
    and tag.starts_with("<event")
    and tag.ends_with(">")
    and (tag.size == 7 or tag[6].is_space())
    and (tag.find('>') == tag.size - 1 or ends_with_attribute(tag))
    and not tag.ends_with("</event>")
    and not text.has(0)
}

// The tag's last > follows a quoted value, and no other tag starts before it.
spec fn ends_with_attribute(tag: [u8]) -> Bool {
  tag.size > 0
    and tag.find_last('<') == 0
    and tag[..tag.size - 1].trim_end().last() is some('"' | '\'')
}

// The line ends with an opening tag, whatever comes before it.
pub spec fn opens_event(line: [u8]) -> Bool {
  opaque

  line.find_last('<') is some(at) and is_opening_tag(line[at..])
}

// An <event> tag starts somewhere in the text, though it may not end there.
pub spec fn mentions_opening_tag(text: [u8]) -> Bool {
  any at in 0..text.size {
    appears_at(text, "<event", at)
      and (at + 6 == text.size or text[at + 6].is_space() or text[at + 6] is '/' | '>')
  }
}

pub spec fn is_hash_line(line: [u8]) -> Bool { line.trim().starts_with("#") }

// The line has no zero bytes, and none of the tags that mark out events and files. A # line may
// mention an event's closing tag.
pub spec fn is_plain(line: [u8]) -> Bool {
  opaque

  not (line.has(0)
    or line.contains("<event")
    or (line.contains("</event>") and not is_hash_line(line))
    or line.contains("LesHouchesEvents"))
}

// The line starts with a closing tag, whatever comes after it.
pub spec fn closes_event(line: [u8]) -> Bool { line.trim().starts_with("</event>") }

// The line shows no sign that an event was torn, or had ended.
pub spec fn is_inner(line: [u8]) -> Bool {
  opaque

  not (line.has(0)
    or opens_event(line)
    or (line.trim().ends_with("</event>") and not is_hash_line(line)))
}

pub spec fn unless_blank(line: [u8]) -> List<List<u8>> {
  if line.trim().size == 0 { [] } else { [line] }
}

pub spec fn before_closing_tag(line: [u8]) -> [u8] {
  line[..max(line.skip_back(layout.whitespace) - 8, 0)]
}

// Splitting a line makes no new tags.
pub proof fn part_has_no_more(line: [u8], at: Int) {
  require 0 <= at <= line.size
  claim mentions_no_more(line[..at], line), mentions_no_more(line[at..], line)
}

spec fn mentions_no_more(part: [u8], line: [u8]) -> Bool {
  (if part.contains("<event") { line.contains("<event") })
    and (if part.contains("<eventgroup") { line.contains("<eventgroup") })
    and (if part.contains("init>") { line.contains("init>") })
    and if part.contains("LesHouchesEvents") { line.contains("LesHouchesEvents") }
}

pub proof fn finds_closing_tag(text: [u8]) {
  claim if text.trim().ends_with("</event>") {
    appears_at(text, "</event>", before_closing_tag(text).size)
  }
}

// The text is the event's last line, its closing tag, and then nothing but whitespace.
spec fn is_closed_at(text: [u8], at: Int) -> Bool {
  0 <= at <= text.size
    and text.trim().ends_with("</event>")
    and before_closing_tag(text) == text[..at]
    and text.has(0) == text[..at].has(0)
    and text.find_last('<') == at
    and text[at..].trim().ends_with("</event>")
}

pub proof fn splits_after_closing_tag(line: [u8], end: Int) {
  require appears_at(line, "</event>", end - 8)
  claim is_closed_at(line[..end], end - 8)
  claim if line[end..].trim().size == 0 { is_closed_at(line, end - 8) }
  claim if opens_event(line) { opens_event(line[end..]) and line[end..].trim().size > 0 }
  claim if line[..end - 8].trim().size == 0 { not line[..end - 8].has(0) }
}
