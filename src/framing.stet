// Splits a Les Houches file into its events, as its lines arrive. It holds one event at a time.
//
//   <LesHouchesEvents version="3.0">
//   ... </init>
//   <event> ... </event>
//   </LesHouchesEvents>
part proofs/framing, proofs/whole_file

import ./comments { starts_with_hash }
import ./framing/enclosure { Enclosure }
import ./framing/tags {
  LineKind, end_of_event, end_of_file, has_lost_data, kind_of, splice_point, starts_a_file,
}
import ./framing/tail { Tail }
import ./framing/top { Top }
import ./layout
import ./proofs/line_shapes {
  before_closing_tag, closes_event, finds_closing_tag, is_hash_line, is_inner, is_opening_tag,
  is_plain, mentions_opening_tag, opens_event, part_has_no_more, splits_after_closing_tag,
  unless_blank,
}

// `line_number` is where the event starts in the file.
pub type Piece =
  | preamble(List<u8>)  // The lines up to </init>. It's always the first piece.
  | text(List<u8>)      // Other whole lines that aren't in an event, to copy as they are.
  | event(line_number: Int, opening_tag: List<u8>, lines: List<List<u8>>)
  | fragment(line_number: Int)  // An event that has lost its start, its end or a block between.
  | dropped_text  // Stray text after the file's closing tag, or anything that follows it.

// A whole file can't be used. `line_number` is the line that shows it, or 0 if there are no lines.
pub data Refusal { line_number: Int, reason: Reason }

pub table Reason  | message: Str {
  not_les_houches | "this isn't a Les Houches event file, or it's compressed"
  no_init         | "the file is cut off before the end of its <init> block"
  event_in_header | "an event starts before the header, or a comment near it, has ended"
  second_file     | "another file starts here, so slim each one by itself"
  after_end       | "there's more after </LesHouchesEvents>"
  event_groups    | "event groups aren't supported"
}

pub fn Refusal.message(self) -> Text {
  if @line_number == 0 { "the input is empty" } else { "line {@line_number}: {@reason.message}" }
}

type State =
  | between_events
  | in_event
  | in_fragment
  | after_torn_end  // The latest line is what's left of the file's closing tag.
  | after_file

pub type Framer {
  line_number: Int = 0,  // Of the latest line.
  top: Top = Top(),
  state: State = :between_events,  // Once the top has ended.
  // An XML comment between events. It's held back, since it's damage if it never ends.
  open_comment: List<u8> = [],
  event_start: Int = 0,
  opening_tag: List<u8> = [],
  event_lines: List<List<u8>> = [],
  // The first line of the unfinished event or comment that ends with a tag of an <init> block.
  init_line: Int? = none,
  tail: Tail = Tail(),
}
  claim @top.has_ended() or @state == :between_events
  claim @state == :in_event or @event_lines.is_empty()
  claim @state == :between_events or @open_comment.is_empty()

pub fn Framer.new() -> Framer { Framer {} }

// Takes the next line, and returns the pieces that it finishes. Fails with a Refusal.
pub fn Framer.push(edit self, line: [u8]) -> List<Piece> {
  claim if succeeds { @line_number == old @line_number + 1 }
  claim if succeeds and (old @is_past_preamble() or ends_preamble(old @top.enclosure, line)) {
    @is_past_preamble()
  }

  claim if succeeds and not @is_past_preamble() {
    @top.enclosure == (old @top.enclosure).after(line)
  }

  // An opening tag starts an event, a plain line adds to it, and a closing tag hands it over.
  claim if succeeds and old @is_past_preamble() and opens_event(line) { @has_just_opened(line) }

  claim if old @state == :in_event and is_plain(line) { succeeds and @has_added(old self, line) }

  claim if succeeds and old @state == :in_event and closes_event(line) {
    result.size > 0 and (old self).holds(result[0], [])
  }

  // There's no other way to start one, add to it or hand it over.
  claim if succeeds and @state == :in_event {
    @has_just_opened(line) or (@has_added(old self, line) and is_inner(line) and result.size == 0)
  }

  claim if succeeds {
    every at, piece in result {
      if piece is :event(_, _, _) { at == 0 and (old self).is_closed_by(line, piece) }
    }
  }

  // An event that has started is never forgotten.
  claim if succeeds and old @is_pending() {
    (@is_pending() and @event_start == old @event_start)
      or (result.size > 0 and result[0].start() == old @event_start)
  }

  // Between the preamble and the file's closing tag, no line but these gets the file refused. One
  // with a tag of an <init> block may do so later.
  claim if fails and old @is_in_body() {
    line.contains("LesHouchesEvents")
      or line.contains("<eventgroup")
      or line.contains("init>")
      or old @init_line is not none
  }

  claim if succeeds and @init_line is not none and old @init_line is none { line.contains("init>") }

  // After that tag no event is found or counted, and no line is dropped without a piece to say so.
  claim if succeeds and old @has_seen_end() {
    @has_seen_end()
      and (every piece in result { piece.start() is none })
      and (result.has(:dropped_text) or @has_kept(old self, line, result))
  }

  @line_number += 1
  if @top.has_opened_file() and starts_a_file(line) { fail @refusal(:second_file) }

  var pieces = List<Piece>(), rest = line
  proof if end_of_event(line) is some(end) { splits_after_closing_tag(line, end) }
  if not @top.has_ended() {
    after_top = @top.read(line, edit pieces) catch reason { fail @refusal(reason) }
    rest = after_top else return pieces
  } else if end_of_event(line) is some(at) and not line[at..].trim().is_empty() {
    @step(line[..at], edit pieces)
    rest = line[at..]
    proof part_has_no_more(line, at)
  }

  if @splice_point(rest) is some(at) {
    proof part_has_no_more(rest, at)
    proof finds_closing_tag(rest[..at])
    @step(rest[..at], edit pieces)
    rest = rest[at..]
  }

  proof finds_closing_tag(rest)
  @step(rest, edit pieces)
  pieces
}

fn Framer.refusal(self, reason: Reason) -> Refusal { Refusal { line_number: @line_number, reason } }

fn Framer.splice_point(self, line: [u8]) -> Size? {
  match @state {
    :after_file => splice_point(line, [:event_start])
    else => splice_point(line, [:event_start, :file_end])
  }
}

// Ends the input, and returns the pieces that are left. Fails with a Refusal.
pub fn Framer.finish(edit self) -> List<Piece> {
  spec is_in_comment = (old @open_comment).size > 0
  claim succeeds
    == (old @is_past_preamble()
      and if old @has_seen_end() {
        not mentions_opening_tag(old @tail.comment.text)
      } else {
        old @init_line is none or not (old @is_pending() or is_in_comment)
      })

  claim if succeeds {
    result
      == if old @has_seen_end() {
        if old @tail.comment.text.size > 0 { [Piece.dropped_text] } else { [] }
      } else if old @is_pending() or is_in_comment {
        [Piece.fragment(old @event_start)]
      } else {
        []
      }
  }

  if not @top.has_ended() { fail @refusal(@top.reason_if_cut_off()) }
  var pieces = List<Piece>()
  if @has_seen_end() {
    @tail.drop_held_comment(edit pieces) catch reason { fail @refusal(reason) }
  } else {
    @abandon_comment()
    @abandon_event(edit pieces)
  }

  pieces
}

// Whether the next line, which starts like this, could have its zero bytes copied. Only the
// preamble's are. Elsewhere, any number of them in a row has the same effect as one.
pub fn Framer.may_copy_zeros(self, line_start: [u8]) -> Bool { @top.may_copy_zeros(line_start) }

// A job that fails never writes the file's closing tag.
pub fn Framer.has_seen_end(self) -> Bool { @state == :after_file }

// What's left of the file's closing tag isn't the start of a lost event.
fn is_torn_end(line: [u8]) -> Bool {
  line.starts_with("</") and end_of_file.bytes.starts_with(line)
}

fn Framer.step(edit self, line: [u8], edit pieces: List<Piece>) {
  claim if succeeds { @has_stepped(old self, line, kind_of(line)) }
  claim if succeeds {
    (old pieces).is_prefix_of(pieces)
      and @has_given(old self, line, kind_of(line), pieces[old pieces.size..])
  }

  claim if succeeds and old @has_seen_end() {
    given = pieces[old pieces.size..]
    @has_seen_end()
      and (every piece in given { piece.start() is none })
      and (given.has(:dropped_text)
        or (kind_of(line) is :comment | :other and @has_kept(old self, line, given)))
  }

  claim if fails and old @is_in_body() {
    kind_of(line) is :file_start | :event_group or old @init_line is not none
  }

  claim if succeeds and @init_line is not none and old @init_line is none { line.contains("init>") }

  if @has_seen_end() {
    return @tail.read(line, edit pieces) catch reason { fail @refusal(reason) }
  }

  kind = kind_of(line)
  if @belongs_to_comment(line, kind) {
    @add_to_comment(line, edit pieces)
  } else {
    @abandon_comment()
    @step_in_body(line, kind, edit pieces)
  }

  if @init_line is none and ends_with_init_tag(line) { @init_line = @line_number }
}

fn ends_with_init_tag(line: [u8]) -> Bool {
  claim if result { line.contains("init>") }

  text = line.trim_end()
  (text.ends_with("<init>") or text.ends_with("</init>")) and not starts_with_hash(text)
}

// A tag interrupts a comment, since the job may have died while writing it.
fn Framer.belongs_to_comment(self, line: [u8], kind: LineKind) -> Bool {
  @state == :between_events
    and kind is :comment | :other
    and (not @open_comment.is_empty() or comments.starts_with_opener(line))
    and not has_lost_data(line)
    and comments.ending_of(line, is_open: not @open_comment.is_empty()) is not :text(_)
}

fn Framer.add_to_comment(edit self, line: [u8], edit pieces: List<Piece>) {
  proved require @state == :between_events

  is_open = not @open_comment.is_empty()
  if not is_open { @event_start = @line_number }
  @open_comment.extend(concat([line, "\n"]))
  if comments.ending_of(line, is_open) == :closed {
    pieces.push(:text(replace(edit @open_comment, [])))
    @init_line = none
  }
}

// A comment that never ends, or that shares a line with stray text, goes as stray text does.
fn Framer.abandon_comment(edit self) {
  if @open_comment.is_empty() { return }
  @open_comment.clear()
  @state = :in_fragment
}

fn Framer.step_in_body(edit self, line: [u8], kind: LineKind, edit pieces: List<Piece>) {
  proved require @open_comment.is_empty()

  // If the file goes on, its torn closing tag was stray text like any other.
  if @state == :after_torn_end and kind != :file_end { @state = :in_fragment }
  match kind {
    :file_start => fail @refusal(:second_file)
    // The events of a group only make sense together, so none of them could be left out.
    :event_group => fail @refusal(:event_groups)
    :file_end => {
      @abandon_event(edit pieces)
      pieces.push(:text(concat([line, "\n"])))
      @state = :after_file
    }
    :event_start => {
      @abandon_event(edit pieces)
      @event_start = @line_number
      @opening_tag = line
      @state = :in_event
    }
    :event_end => {
      @add_to_event(line.trim_end().strip_suffix("</event>") else panic("the line ends the event"))
      @end_event(edit pieces)
    }
    :comment if @state == :between_events => pieces.push(:text(concat([line, "\n"])))
    :other if @state == :between_events and is_torn_end(line) => {
      @event_start = @line_number
      @state = :after_torn_end
    }
    :comment | :other => @add_to_event(line)
  }
}

fn Framer.add_to_event(edit self, line: [u8]) {
  proved require @open_comment.is_empty()

  if @state == :between_events {
    @event_start = @line_number
    @state = :in_fragment
  }

  if has_lost_data(line) {
    @event_lines.clear()
    @state = :in_fragment
  }

  if @state == :in_event and not line.trim().is_empty() { @event_lines.push(line) }
}

fn Framer.end_event(edit self, edit pieces: List<Piece>) {
  if @state != :in_event { return @abandon_event(edit pieces) }
  pieces.push(:event(@event_start, replace(edit @opening_tag, []), replace(edit @event_lines, [])))
  @init_line = none
  @state = :between_events
}

// Text that's cut off may be the top of another file, which has lost its opening tag.
fn Framer.abandon_event(edit self, edit pieces: List<Piece>) {
  if @state is not :in_event | :in_fragment { return }
  if @init_line is some(line_number) { fail Refusal { line_number, reason: :second_file } }
  pieces.push(:fragment(@event_start))
  @event_lines.clear()
  @state = :between_events
}
