// Why no whole event is lost, and no torn one gets through.
part of framing

import ../framing/tags
import ./line_shapes

// The line is just </init>, and isn't in a comment or the header.
spec fn ends_preamble(enclosure: Enclosure, line: [u8]) -> Bool {
  line.trim() == "</init>" and enclosure.after(line) == :nothing
}

spec fn Piece.start(self) -> Int? {
  match self {
    :preamble(_) | :text(_) | :dropped_text => none
    :event(line_number, _, _) | :fragment(line_number) => line_number
  }
}

spec fn Framer.is_past_preamble(self) -> Bool { @top.has_ended() }

// An event has started, and hasn't been handed over or reported.
spec fn Framer.is_pending(self) -> Bool { @state is :in_event | :in_fragment }

spec fn Framer.has_just_opened(self, line: [u8]) -> Bool {
  @state == :in_event
    and @event_start == @line_number
    and @event_lines.size == 0
    and line.ends_with(@opening_tag)
    and is_opening_tag(@opening_tag)
}

spec fn Framer.has_added(self, earlier: Framer, line: [u8]) -> Bool {
  earlier.state == :in_event
    and @state == :in_event
    and @event_start == earlier.event_start
    and @opening_tag == earlier.opening_tag
    and @event_lines == earlier.event_lines + unless_blank(line)
}

// The piece is the open event, and `last` is what came before its closing tag on that line.
spec fn Framer.holds(self, piece: Piece, last: [u8]) -> Bool {
  @state == :in_event
    and piece is :event(start, tag, lines)
    and start == @event_start
    and tag == @opening_tag
    and lines == @event_lines + unless_blank(last)
}

// The line has a closing tag and isn't a # line, and the piece is the open event up to that tag.
spec fn Framer.is_closed_by(self, line: [u8], piece: Piece) -> Bool {
  not is_hash_line(line) and any at in 0..line.size {
    appears_at(line, "</event>", at) and not line[..at].has(0) and @holds(piece, line[..at])
  }
}

// The line has been added to a comment that's still held, or has been given to copy with it.
spec fn Framer.has_kept(self, earlier: Framer, line: [u8], given: [Piece]) -> Bool {
  held = earlier.tail.comment.text + line + "\n"
  if given.size == 0 { return @tail.comment.text == held }
  given.size == 1 and given[0] is :text(text) and text == held and @tail.comment.text.size == 0
}

spec fn Framer.is_in_body(self) -> Bool { @is_past_preamble() and not @has_seen_end() }

// What one step does to the state.
spec fn Framer.has_stepped(self, earlier: Framer, line: [u8], kind: LineKind) -> Bool {
  @line_number == earlier.line_number
    and identical(@top, earlier.top)
    and (if earlier.is_in_body() and kind != :file_end { @is_in_body() })
    and (if earlier.is_past_preamble() and kind == :event_start { @state == :in_event })
    and (if earlier.state == :in_event and kind is :comment | :other and not line.has(0) {
      @state == :in_event
    })
    and if @state == :in_event {
      earlier.is_past_preamble()
        and if kind == :event_start {
          @has_just_opened(line)
        } else {
          kind is :comment | :other and not line.has(0) and @has_added(earlier, line)
        }
    }
}

// The pieces that one step finishes.
spec fn Framer.has_given(
  self,
  earlier: Framer,
  line: [u8],
  kind: LineKind,
  given: [Piece],
) -> Bool {
  (every at, piece in given {
    if piece is :event(_, _, _) {
      at == 0
        and kind == :event_end
        and not line.has(0)
        and earlier.holds(piece, before_closing_tag(line))
    }
  })
    and (if earlier.state == :in_event and kind == :event_end and not line.has(0) {
      given.size > 0 and given[0] is :event(_, _, _)
    })
    and (if earlier.is_pending() {
      if given.size == 0 {
        @is_pending() and @event_start == earlier.event_start
      } else {
        given[0].start() == earlier.event_start
      }
    })
    and (if @state == :in_event and kind != :event_start { given.size == 0 })
}
