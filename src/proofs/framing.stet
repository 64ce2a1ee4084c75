// Why no whole event is lost, and no torn one gets through.
part of framing

// The text is one <event> tag, with or without attributes, and has no zero bytes.
spec fn is_opening_tag(text: [u8]) -> Bool {
  tag = text.trim()
  tag.size > 6
    and tag.starts_with("<event")
    and tag.ends_with(">")
    and (tag.size == 7 or tag[6].is_space())
    and (tag.find('>') == tag.size - 1 or ends_with_attribute(tag))
    and not tag.ends_with("</event>")
    and not text.has(0)
}

// The tag's last > follows a quoted value, and no other tag starts before it.
spec fn ends_with_attribute(tag: [u8]) -> Bool {
  tag.size > 0
    and tag.find_last('<') == 0
    and tag[..tag.size - 1].trim_end().last() is some('"' | '\'')
}

// The line ends with an opening tag, whatever comes before it.
spec fn opens_event(line: [u8]) -> Bool {
  opaque

  line.find_last('<') is some(at) and is_opening_tag(line[at..])
}

// An <event> tag starts somewhere in the text, though it may not end there.
spec fn mentions_opening_tag(text: [u8]) -> Bool {
  any at in 0..text.size {
    appears_at(text, "<event", at)
      and (at + 6 == text.size or text[at + 6].is_space() or text[at + 6] is '/' | '>')
  }
}

spec fn is_hash_line(line: [u8]) -> Bool { line.trim().starts_with("#") }

// The line has no zero bytes, and none of the tags that mark out events and files. A # line may
// mention an event's closing tag.
spec fn is_plain(line: [u8]) -> Bool {
  opaque

  not (line.has(0)
    or line.contains("<event")
    or (line.contains("</event>") and not is_hash_line(line))
    or line.contains("LesHouchesEvents"))
}

// The line starts with a closing tag, whatever comes after it.
spec fn closes_event(line: [u8]) -> Bool { line.trim().starts_with("</event>") }

// The line shows no sign that an event was torn, or had ended.
spec fn is_inner(line: [u8]) -> Bool {
  opaque

  not (line.has(0)
    or opens_event(line)
    or (line.trim().ends_with("</event>") and not is_hash_line(line)))
}

// The line is just </init>, and isn't in a comment or the header.
spec fn ends_preamble(enclosure: Enclosure, line: [u8]) -> Bool {
  line.trim() == "</init>" and enclosure.after(line) == :nothing
}

spec fn unless_blank(line: [u8]) -> List<List<u8>> {
  if line.trim().size == 0 { [] } else { [line] }
}

spec fn Piece.start(self) -> Int? {
  match self {
    :preamble(_) | :text(_) | :dropped_text => none
    :event(line_number, _, _) | :fragment(line_number) => line_number
  }
}

spec fn Framer.is_past_preamble(self) -> Bool { @state is not :before_file | :in_preamble }

// An event has started, and hasn't been handed over or reported.
spec fn Framer.is_pending(self) -> Bool { @state is :in_event | :in_fragment }

spec fn Framer.has_just_opened(self, line: [u8]) -> Bool {
  @state == :in_event
    and @event_start == @line_number
    and @event_lines.size == 0
    and line.ends_with(@opening_tag)
    and is_opening_tag(@opening_tag)
}

spec fn Framer.has_added(self, earlier: Framer, line: [u8]) -> Bool {
  earlier.state == :in_event
    and @state == :in_event
    and @event_start == earlier.event_start
    and @opening_tag == earlier.opening_tag
    and @event_lines == earlier.event_lines + unless_blank(line)
}

// The piece is the open event, and `last` is what came before its closing tag on that line.
spec fn Framer.holds(self, piece: Piece, last: [u8]) -> Bool {
  @state == :in_event
    and piece is :event(start, tag, lines)
    and start == @event_start
    and tag == @opening_tag
    and lines == @event_lines + unless_blank(last)
}

// The line has a closing tag and isn't a # line, and the piece is the open event up to that tag.
spec fn Framer.is_closed_by(self, line: [u8], piece: Piece) -> Bool {
  not is_hash_line(line) and any at in 0..line.size {
    appears_at(line, "</event>", at) and not line[..at].has(0) and @holds(piece, line[..at])
  }
}

// The line has been added to a comment that's still held, or has been given to copy with it.
spec fn Framer.has_kept(self, earlier: Framer, line: [u8], given: [Piece]) -> Bool {
  held = earlier.open_comment + line + "\n"
  if given.size == 0 { return @open_comment == held }
  given.size == 1 and given[0] is :text(text) and text == held and @open_comment.size == 0
}

spec fn Framer.is_in_body(self) -> Bool { @is_past_preamble() and not @has_seen_end() }

// What one step does to the state.
spec fn Framer.has_stepped(self, earlier: Framer, line: [u8], kind: LineKind) -> Bool {
  @line_number == earlier.line_number
    and @enclosure == earlier.enclosure
    and (if earlier.is_past_preamble() { @is_past_preamble() })
    and (if earlier.enclosure == :nothing and line.trim() == "</init>" { @is_past_preamble() })
    and (if earlier.is_in_body() and kind != :file_end { @is_in_body() })
    and (if earlier.is_past_preamble() and kind == :event_start { @state == :in_event })
    and (if earlier.state == :in_event and kind is :comment | :other and not line.has(0) {
      @state == :in_event
    })
    and if @state == :in_event {
      earlier.is_past_preamble()
        and if kind == :event_start {
          @has_just_opened(line)
        } else {
          kind is :comment | :other and not line.has(0) and @has_added(earlier, line)
        }
    }
}

// The pieces that one step finishes.
spec fn Framer.has_given(
  self,
  earlier: Framer,
  line: [u8],
  kind: LineKind,
  given: [Piece],
) -> Bool {
  (every at, piece in given {
    if piece is :event(_, _, _) {
      at == 0
        and kind == :event_end
        and not line.has(0)
        and earlier.holds(piece, before_closing_tag(line))
    }
  })
    and (if earlier.state == :in_event and kind == :event_end and not line.has(0) {
      given.size > 0 and given[0] is :event(_, _, _)
    })
    and (if earlier.is_pending() {
      if given.size == 0 {
        @is_pending() and @event_start == earlier.event_start
      } else {
        given[0].start() == earlier.event_start
      }
    })
    and (if @state == :in_event and kind != :event_start { given.size == 0 })
}

spec fn before_closing_tag(line: [u8]) -> [u8] {
  line[..max(line.skip_back(layout.whitespace) - 8, 0)]
}

// Splitting a line makes no new tags.
proof fn part_has_no_more(line: [u8], at: Int) {
  require 0 <= at <= line.size
  claim mentions_no_more(line[..at], line), mentions_no_more(line[at..], line)
}

spec fn mentions_no_more(part: [u8], line: [u8]) -> Bool {
  (if part.contains("<event") { line.contains("<event") })
    and (if part.contains("<eventgroup") { line.contains("<eventgroup") })
    and (if part.contains("init>") { line.contains("init>") })
    and if part.contains("LesHouchesEvents") { line.contains("LesHouchesEvents") }
}

proof fn finds_closing_tag(text: [u8]) {
  claim if text.trim().ends_with("</event>") {
    appears_at(text, "</event>", before_closing_tag(text).size)
  }
}

// The text is the event's last line, its closing tag, and then nothing but whitespace.
spec fn is_closed_at(text: [u8], at: Int) -> Bool {
  0 <= at <= text.size
    and text.trim().ends_with("</event>")
    and before_closing_tag(text) == text[..at]
    and text.has(0) == text[..at].has(0)
    and text.find_last('<') == at
    and text[at..].trim().ends_with("</event>")
}

proof fn splits_after_closing_tag(line: [u8], end: Int) {
  require appears_at(line, "</event>", end - 8)
  claim is_closed_at(line[..end], end - 8)
  claim if line[end..].trim().size == 0 { is_closed_at(line, end - 8) }
  claim if opens_event(line) { opens_event(line[end..]) and line[end..].trim().size > 0 }
  claim if line[..end - 8].trim().size == 0 { not line[..end - 8].has(0) }
}

// So such a line is never split.
proof fn preamble_ends_on_its_own_line(line: [u8]) {
  require line.trim() == "</init>"
  claim line.find_last('<') is some(at) and line[at..].trim() == "</init>"
  claim not line.contains("</event>")
}
