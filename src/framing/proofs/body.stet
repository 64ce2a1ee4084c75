// What a Body holds, and what one line does to it.
part of body

pub spec fn Body.is_in_event(self) -> Bool {
  @stretch is some(stretch) and stretch.content is :event(_, _)
}

pub spec fn Body.is_in_comment(self) -> Bool {
  @stretch is some(stretch) and stretch.content is :comment(_)
}

// An event has started, and hasn't been handed over or reported.
pub spec fn Body.is_pending(self) -> Bool {
  @stretch is some(stretch) and stretch.content is :event(_, _) | :damage
}

pub spec fn Body.has_init_line(self) -> Bool {
  @stretch is some(stretch) and stretch.init_line is not none
}

// Claims only use these three while there's a stretch, and the last two while it's an event.
pub spec fn Body.first_line(self) -> Int { @stretch?.first_line else 0 }

pub spec fn Body.opening_tag(self) -> [u8] {
  if @stretch is some(stretch) and stretch.content is :event(tag, _) { tag } else { [] }
}

pub spec fn Body.event_lines(self) -> [List<u8>] {
  if @stretch is some(stretch) and stretch.content is :event(_, lines) { lines } else { [] }
}

pub spec fn Body.has_just_opened(self, line: [u8], line_number: Int) -> Bool {
  @is_in_event()
    and @first_line() == line_number
    and @event_lines().size == 0
    and line.ends_with(@opening_tag())
    and is_opening_tag(@opening_tag())
}

pub spec fn Body.has_added(self, earlier: Body, line: [u8]) -> Bool {
  earlier.is_in_event()
    and @is_in_event()
    and @first_line() == earlier.first_line()
    and @opening_tag() == earlier.opening_tag()
    and @event_lines() == earlier.event_lines() + unless_blank(line)
}

// The piece is the open event, and `last` is what came before its closing tag on that line.
pub spec fn Body.holds(self, piece: Piece, last: [u8]) -> Bool {
  @is_in_event()
    and piece is :event(start, tag, lines)
    and start == @first_line()
    and tag == @opening_tag()
    and lines == @event_lines() + unless_blank(last)
}

// The line has a closing tag and isn't a # line, and the piece is the open event up to that tag.
spec fn Body.is_closed_by(self, line: [u8], piece: Piece) -> Bool {
  not is_hash_line(line) and any at in 0..line.size {
    appears_at(line, "</event>", at) and not line[..at].has(0) and @holds(piece, line[..at])
  }
}

// No piece but the first is an event, and that one is the open event, which this line closes.
pub spec fn Body.explains_events(self, pieces: [Piece], line: [u8]) -> Bool {
  every at, piece in pieces {
    if piece is :event(_, _, _) { at == 0 and @is_closed_by(line, piece) }
  }
}

// What one line does to the state.
spec fn Body.has_read(self, earlier: Body, line: [u8], line_number: Int, kind: LineKind) -> Bool {
  @has_ended == (kind == :file_end)
    and if kind == :event_start {
      @has_just_opened(line, line_number)
    } else if earlier.is_in_event() and kind == :text and not line.has(0) {
      @has_added(earlier, line)
    } else {
      not @is_in_event()
    }
}

// The pieces that one line finishes.
spec fn Body.has_given(self, earlier: Body, line: [u8], kind: LineKind, given: [Piece]) -> Bool {
  (every at, piece in given {
    if piece is :event(_, _, _) {
      at == 0
        and kind == :event_end
        and not line.has(0)
        and earlier.holds(piece, before_closing_tag(line))
    }
  })
    and (if earlier.is_in_event() and kind == :event_end and not line.has(0) {
      given.size > 0 and given[0] is :event(_, _, _)
    })
    and (if earlier.is_pending() {
      if given.size == 0 {
        @is_pending() and @first_line() == earlier.first_line()
      } else {
        given[0].start() == earlier.first_line()
      }
    })
    and (if @is_in_event() and kind != :event_start { given.size == 0 })
}
