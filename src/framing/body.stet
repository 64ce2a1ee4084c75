// Reads the events of a file and the text between them, from </init> to the file's closing tag.
part proofs/body

import ../comments
import ../framing { Piece, Refusal, copies_no_zeros }
import ./held_comment { HeldComment }
import ./proofs/line_shapes { before_closing_tag, is_hash_line, is_opening_tag, unless_blank }
import ./tags { LineKind, end_of_file, has_lost_data, kind_of }

pub type Body { stretch: Stretch? = none, pub readonly has_ended: Bool = false }
  claim @stretch is none or not @has_ended

// Some lines that belong together, and whose end hasn't been seen yet.
type Stretch {
  first_line: Int,
  content: Content,
  init_line: Int? = none,  // The first of them that ends with <init> or </init>.
}

type Content =
  | event(opening_tag: List<u8>, lines: List<List<u8>>)
  | comment(HeldComment)
  | torn_file_end  // What's left of the file's closing tag. It's only damage if the file goes on.
  | damage         // Stray text, or an event or a comment that can no longer be whole.

pub fn Body.new() -> Body { Body {} }

// Takes the next line, or a part of one. Fails with a Refusal.
pub fn Body.read(edit self, line: [u8], line_number: Int, edit pieces: List<Piece>) {
  proved require not @has_ended
  claim if succeeds { @has_read(old self, line, line_number, kind_of(line)) }
  claim if succeeds {
    (old pieces).is_prefix_of(pieces)
      and @has_given(old self, line, kind_of(line), pieces[old pieces.size..])
  }

  claim if succeeds and copies_no_zeros(old pieces) { copies_no_zeros(pieces) }
  claim if fails {
    kind_of(line) is :file_start | :event_group or old @has_init_line()
  }

  claim if kind_of(line) == :text { succeeds }
  claim if succeeds and @has_init_line() and not old @has_init_line() { line.contains("init>") }

  match kind_of(line) {
    :file_start => fail Refusal { line_number, reason: :second_file }
    // The events of a group only make sense together, so none of them could be left out.
    :event_group => fail Refusal { line_number, reason: :event_groups }
    :file_end => {
      @finish(edit pieces)
      pieces.push(:text(concat([line, "\n"])))
      @has_ended = true
    }
    :event_start => {
      if @stretch is some(unfinished) { pieces.push(unfinished.cut_off()) }
      @stretch = Stretch { first_line: line_number, content: :event(line, []) }
    }
    :event_end => {
      stretch = @stretch.take() else Stretch { first_line: line_number, content: :damage }
      pieces.push(stretch.closed_by(line))
    }
    :text => @add_text(line, line_number, edit pieces)
  }

  // This isn't just for text, since the torn `<event n='1'</init>` reads as an opening tag.
  if ends_with_init_tag(line) and edit @stretch is some(stretch) and stretch.init_line is none {
    stretch.init_line = line_number
  }
}

// Reports what's unfinished at the file's closing tag, or at the end of the input. Fails with a
// Refusal.
pub fn Body.finish(edit self, edit pieces: List<Piece>) {
  unfinished = @stretch.take() else return
  if unfinished.content is not :torn_file_end { pieces.push(unfinished.cut_off()) }
}

fn Body.add_text(edit self, line: [u8], line_number: Int, edit pieces: List<Piece>) {
  proved require not @has_ended

  if @stretch is none and is_torn_file_end(line) {
    @stretch = Stretch { first_line: line_number, content: :torn_file_end }
    return
  }

  // Other text between events is taken for a comment, until it turns out to be stray.
  var stretch = @stretch.take()
    else Stretch { first_line: line_number, content: :comment(HeldComment()) }
  match edit stretch.content {
    :event(_, lines) if not has_lost_data(line) => add_unless_blank(line, edit lines)
    :comment(comment) => match comment.add(line) {
      :held => {}
      :stray => stretch.content = :damage
      :whole(text) => return pieces.push(:text(text))
    }
    :event(_, _) | :torn_file_end | :damage => stretch.content = :damage
  }

  @stretch = stretch
}

// Takes a line that ends with </event>.
fn Stretch.closed_by(take self, line: [u8]) -> Piece {
  last = line.trim_end().strip_suffix("</event>") else panic("the line ends the event")
  if edit @content is :event(opening_tag, lines) and not has_lost_data(last) {
    add_unless_blank(last, edit lines)
    return :event(@first_line, replace(edit opening_tag, []), replace(edit lines, []))
  }

  @cut_off()
}

// Text that's cut off is counted as one event. But if it has the tag of an <init> block, it's the
// top of another file, which has lost its opening tag.
fn Stretch.cut_off(self) -> Piece {
  if @init_line is some(line_number) { fail Refusal { line_number, reason: :second_file } }
  :fragment(@first_line)
}

fn add_unless_blank(line: [u8], edit lines: List<List<u8>>) {
  if not line.trim().is_empty() { lines.push(line) }
}

fn is_torn_file_end(line: [u8]) -> Bool {
  line.starts_with("</") and end_of_file.bytes.starts_with(line)
}

fn ends_with_init_tag(line: [u8]) -> Bool {
  claim if result { line.contains("init>") }

  text = line.trim_end()
  (text.ends_with("<init>") or text.ends_with("</init>")) and not comments.starts_with_hash(text)
}
