// What the claims on each line add up to, for a whole file.
part of framing

// Gives a file's lines to a Framer, as main does, and returns all the pieces. Only the proofs and
// the tests call it, since main can't hold a file in memory.
pub fn frame(lines: [List<u8>]) -> List<Piece> {
  // A whole event is found, with all its lines, however the text on either side of it is damaged.
  claim if succeeds {
    every first in 0..lines.size {
      every last in 0..lines.size {
        if is_intact(lines, first, last) and closes_event(lines[last]) {
          has_event(result, first + 1, nonblank(lines[first + 1..last]))
        }
      }
    }
  }

  // No torn event is taken for a whole one, and none is found twice.
  claim if succeeds {
    every piece in result { is_faithful(piece, lines) }
  }

  claim if succeeds { are_events_in_order(result) }

  // Every event that's opened is either found or reported as a fragment.
  claim if succeeds {
    every first in 0..lines.size {
      if starts_event(lines, first) { has_start(result, first + 1) }
    }
  }

  var framer = Framer(), pieces = List<Piece>()
  for at, line in lines {
    invariant framer.line_number == at
    invariant every init in 0..at {
      if ends_preamble(enclosure_after(lines[..init]), lines[init]) { framer.is_past_preamble() }
    }

    invariant framer.is_past_preamble() or framer.top.enclosure == enclosure_after(lines[..at])

    invariant every first in 0..at {
      if is_intact(lines, first, at) { framer.is_open_since(lines[..at], first) }
    }

    invariant every first in 0..at {
      every last in 0..at {
        if is_intact(lines, first, last) and closes_event(lines[last]) {
          has_event(pieces, first + 1, nonblank(lines[first + 1..last]))
        }
      }
    }

    invariant if framer.body.is_in_event() {
      framer.is_open_since(lines[..at], framer.body.first_line() - 1)
        and is_untorn(lines, framer.body.first_line() - 1, framer.body.opening_tag(), at)
    }

    invariant every piece in pieces {
      if piece is :event(start, _, _) {
        start <= at and (not framer.body.is_in_event() or start < framer.body.first_line())
      }
    }

    invariant every first in 0..at {
      if starts_event(lines, first) {
        has_start(pieces, first + 1)
          or (framer.body.is_pending() and framer.body.first_line() == first + 1)
      }
    }

    pieces.append(framer.push(line))
  }

  pieces.append(framer.finish())
  pieces
}

spec fn enclosure_after(lines: [List<u8>]) -> Enclosure {
  last = lines.last() else return :nothing
  enclosure_after(lines[..lines.size - 1]).after(last)
}

// Line `first`, counting from 0, comes after the preamble and ends with an opening tag.
spec fn starts_event(lines: [List<u8>], first: Int) -> Bool {
  0 <= first < lines.size
    and opens_event(lines[first])
    and any init in 0..first { ends_preamble(enclosure_after(lines[..init]), lines[init]) }
}

// An event starts on line `first`, and has only plain lines before line `last`.
spec fn is_intact(lines: [List<u8>], first: Int, last: Int) -> Bool {
  starts_event(lines, first)
    and first < last <= lines.size
    and every at in first + 1..last { is_plain(lines[at]) }
}

// Line `first` ends with this opening tag, and nothing before line `last` interrupts its event.
spec fn is_untorn(lines: [List<u8>], first: Int, tag: [u8], last: Int) -> Bool {
  0 <= first < last <= lines.size
    and is_opening_tag(tag)
    and lines[first].ends_with(tag)
    and every at in first + 1..last { is_inner(lines[at]) }
}

// If the piece is an event, it's all the text from an opening tag to a closing one, but for blank
// lines, and that text has no other opening tag at the end of a line, and no zero bytes. The
// closing tag isn't on a # line.
spec fn is_faithful(piece: Piece, lines: [List<u8>]) -> Bool {
  :event(start, tag, body) = piece else return true
  any last in 0..lines.size {
    is_untorn(lines, start - 1, tag, last)
      and not is_hash_line(lines[last])
      and any at in 0..lines[last].size {
        appears_at(lines[last], "</event>", at)
          and not lines[last][..at].has(0)
          and body == nonblank(lines[start..last]) + unless_blank(lines[last][..at])
      }
  }
}

spec fn nonblank(lines: [List<u8>]) -> List<List<u8>> { lines.flat_map(line => unless_blank(line)) }

spec fn has_event(pieces: [Piece], line_number: Int, body: [List<u8>]) -> Bool {
  any piece in pieces {
    piece is :event(start, _, lines) and start == line_number and lines == body
  }
}

spec fn has_start(pieces: [Piece], line_number: Int) -> Bool {
  any piece in pieces { piece.start() == line_number }
}

spec fn are_events_in_order(pieces: [Piece]) -> Bool {
  every later in 0..pieces.size {
    every earlier in 0..later {
      if pieces[earlier] is :event(a, _, _) and pieces[later] is :event(b, _, _) { a < b }
    }
  }
}

spec fn Framer.is_open_since(self, seen: [List<u8>], first: Int) -> Bool {
  @body.is_in_event()
    and 0 <= first < seen.size
    and @body.first_line() == first + 1
    and @body.event_lines() == nonblank(seen[first + 1..])
}
