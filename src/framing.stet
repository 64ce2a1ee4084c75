// Splits a Les Houches file into its events, as its lines arrive. It holds one event at a time.
//
//   <LesHouchesEvents version="3.0">     Top
//   ... </init>
//   <event> ... </event>                 Body
//   </LesHouchesEvents>
//   ...                                  Tail
//
// Each of those sections has its own reader in framing/. The Framer counts the lines, splits one
// that something was appended to, and gives each part to the section that it's in.
part framing/proofs/framing, framing/proofs/whole_file

import ./framing/body { Body }
import ./framing/enclosure { Enclosure }
import ./framing/proofs/line_shapes {
  closes_event, finds_closing_tag, is_hash_line, is_inner, is_opening_tag, is_plain,
  mentions_opening_tag, opens_event, part_has_no_more, splits_after_closing_tag, unless_blank,
}
import ./framing/tags { end_of_event, splice_point, starts_a_file }
import ./framing/tail { Tail }
import ./framing/top { Top, ends_preamble }

// `line_number` is where the event starts in the file.
pub type Piece =
  | preamble(List<u8>)  // The lines up to </init>. It's always the first piece.
  | text(List<u8>)      // Other whole lines that aren't in an event, to copy as they are.
  | event(line_number: Int, opening_tag: List<u8>, lines: List<List<u8>>)
  | fragment(line_number: Int)  // An event that has lost its start, its end or a block between.
  | dropped_text  // Stray text after the file's closing tag, or anything that follows it.

// A whole file can't be used. `line_number` is the line that shows it, or 0 if there are no lines.
pub data Refusal { line_number: Int, reason: Reason }

pub table Reason  | message: Str {
  not_les_houches | "this isn't a Les Houches event file, or it's compressed"
  no_init         | "the file is cut off before the end of its <init> block"
  event_in_header | "an event starts before the header, or a comment near it, has ended"
  second_file     | "another file starts here, so slim each one by itself"
  after_end       | "there's more after </LesHouchesEvents>"
  event_groups    | "event groups aren't supported"
}

pub fn Refusal.message(self) -> Text {
  if @line_number == 0 { "the input is empty" } else { "line {@line_number}: {@reason.message}" }
}

pub type Framer {
  line_number: Int = 0,  // Of the latest line.
  top: Top = Top(),
  body: Body = Body(),
  tail: Tail = Tail(),
}
  claim @top.has_ended() or not (@body.is_pending() or @body.has_ended)

pub fn Framer.new() -> Framer { Framer {} }

// Takes the next line, and returns the pieces that it finishes. Fails with a Refusal.
pub fn Framer.push(edit self, line: [u8]) -> List<Piece> {
  claim if succeeds { @line_number == old @line_number + 1 }
  claim if succeeds and (old @is_past_preamble() or ends_preamble(old @top.enclosure, line)) {
    @is_past_preamble()
  }

  claim if succeeds and not @is_past_preamble() {
    @top.enclosure == (old @top.enclosure).after(line)
  }

  // An opening tag starts an event, a plain line adds to it, and a closing tag hands it over.
  claim if succeeds and old @is_past_preamble() and opens_event(line) {
    @body.has_just_opened(line, @line_number)
  }

  claim if old @body.is_in_event() and is_plain(line) {
    succeeds and @body.has_added(old @body, line)
  }

  claim if succeeds and old @body.is_in_event() and closes_event(line) {
    result.size > 0 and (old @body).holds(result[0], [])
  }

  // There's no other way to start one, add to it or hand it over.
  claim if succeeds and @body.is_in_event() {
    @body.has_just_opened(line, @line_number)
      or (@body.has_added(old @body, line) and is_inner(line) and result.size == 0)
  }

  claim if succeeds { (old @body).explains_events(result, line) }

  // An event that has started is never forgotten.
  claim if succeeds and old @body.is_pending() {
    (@body.is_pending() and @body.first_line() == old @body.first_line())
      or (result.size > 0 and result[0].start() == old @body.first_line())
  }

  // Between the preamble and the file's closing tag, no line but these gets the file refused. One
  // with a tag of an <init> block may do so later.
  claim if fails and old @is_in_body() {
    line.contains("LesHouchesEvents")
      or line.contains("<eventgroup")
      or line.contains("init>")
      or old @body.has_init_line()
  }

  claim if succeeds and @body.has_init_line() and not old @body.has_init_line() {
    line.contains("init>")
  }

  // After that tag no event is found or counted, and no line is dropped without a piece to say so.
  claim if succeeds and old @has_seen_end() {
    @has_seen_end()
      and (every piece in result { piece.start() is none })
      and (result.has(:dropped_text) or @tail.has_kept(old @tail, line, result))
  }

  // Of the text outside the events, only the preamble is passed on with zero bytes in it.
  claim if succeeds { copies_no_zeros(result) }

  @line_number += 1
  if @top.has_opened_file() and starts_a_file(line) { fail @refusal(:second_file) }

  // The preamble or an event is whole at its closing tag, so the rest of that line is read by
  // itself.
  var pieces = List<Piece>(), rest = line
  proof if end_of_event(line) is some(end) { splits_after_closing_tag(line, end) }
  if not @top.has_ended() {
    after_top = @top.read(line, edit pieces) catch reason { fail @refusal(reason) }
    rest = after_top else return pieces
    proof part_has_no_more(line, line.size - rest.size)
  } else if end_of_event(line) is some(at) and not line[at..].trim().is_empty() {
    @pass_on(line[..at], edit pieces)
    rest = line[at..]
    proof part_has_no_more(line, at)
  }

  // These say what the first part has settled, which keeps the search for the proof short.
  prove (old @body).explains_events(pieces, line)
  prove if @body.is_in_event() {
    pieces.size == 0 and rest == line and identical(@body, old @body)
  }

  prove if old @body.is_in_event() and closes_event(line) {
    if pieces.size > 0 {
      (old @body).holds(pieces[0], [])
    } else {
      @body.is_in_event() and @splice_point(rest) is none
    }
  }

  if @splice_point(rest) is some(at) {
    proof part_has_no_more(rest, at)
    proof finds_closing_tag(rest[..at])
    @pass_on(rest[..at], edit pieces)
    prove (old @body).explains_events(pieces, line)
    rest = rest[at..]
  }

  proof finds_closing_tag(rest)
  @pass_on(rest, edit pieces)
  pieces
}

fn Framer.splice_point(self, line: [u8]) -> Size? {
  // Once the file has ended, a comment may end with its closing tag.
  if @has_seen_end() { return splice_point(line, [:event_start]) }
  splice_point(line, [:event_start, :file_end])
}

fn Framer.pass_on(edit self, part: [u8], edit pieces: List<Piece>) {
  proved require @top.has_ended()

  if @has_seen_end() {
    @tail.read(part, edit pieces) catch reason { fail @refusal(reason) }
  } else {
    @body.read(part, @line_number, edit pieces)
  }
}

fn Framer.refusal(self, reason: Reason) -> Refusal { Refusal { line_number: @line_number, reason } }

// Ends the input, and returns the pieces that are left. Fails with a Refusal.
pub fn Framer.finish(edit self) -> List<Piece> {
  spec is_in_comment = old @body.is_in_comment()
  claim succeeds
    == (old @is_past_preamble()
      and if old @has_seen_end() {
        not mentions_opening_tag(old @tail.comment.text)
      } else {
        not old @body.has_init_line() or not (old @body.is_pending() or is_in_comment)
      })

  claim if succeeds {
    result
      == if old @has_seen_end() {
        if old @tail.comment.text.size > 0 { [Piece.dropped_text] } else { [] }
      } else if old @body.is_pending() or is_in_comment {
        [Piece.fragment(old @body.first_line())]
      } else {
        []
      }
  }

  if not @top.has_ended() { fail @refusal(@top.reason_if_cut_off()) }
  var pieces = List<Piece>()
  if @has_seen_end() {
    @tail.drop_held_comment(edit pieces) catch reason { fail @refusal(reason) }
  } else {
    @body.finish(edit pieces)
  }

  pieces
}

// Whether the next line, which starts like this, could have its zero bytes copied. Only the
// preamble's are. Elsewhere, any number of them in a row has the same effect as one.
pub fn Framer.may_copy_zeros(self, line_start: [u8]) -> Bool { @top.may_copy_zeros(line_start) }

// A job that fails never writes the file's closing tag.
pub fn Framer.has_seen_end(self) -> Bool { @body.has_ended }
