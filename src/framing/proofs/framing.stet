// The terms of the Framer's claims. Those on its events are in body.stet.
part of framing

pub spec fn Piece.start(self) -> Int? {
  match self {
    :preamble(_) | :text(_) | :dropped_text => none
    :event(line_number, _, _) | :fragment(line_number) => line_number
  }
}

pub spec fn copies_no_zeros(pieces: [Piece]) -> Bool {
  every piece in pieces {
    if piece is :text(text) { not text.has(0) }
  }
}

spec fn Framer.is_past_preamble(self) -> Bool { @top.has_ended() }

spec fn Framer.is_in_body(self) -> Bool { @is_past_preamble() and not @has_seen_end() }
