// Reads the text after a file's closing tag. Its comments are copied until there's stray text, and
// from there on everything is dropped.
import ../comments { starts_with_hash }
import ../framing { Piece, Reason, copies_no_zeros }
import ../markup { starts_with_name }
import ./held_comment { HeldComment }
import ./proofs/line_shapes { is_opening_tag, mentions_opening_tag }
import ./tags { has_lost_data, kind_of }

pub type Tail { pub readonly comment: HeldComment = HeldComment(), is_dropping: Bool = false }

pub fn Tail.new() -> Tail { Tail {} }

// The line has been added to a comment that's still held, or has been given to copy with it.
pub spec fn Tail.has_kept(self, earlier: Tail, line: [u8], given: [Piece]) -> Bool {
  held = earlier.comment.text + line + "\n"
  if given.size == 0 { return @comment.text == held }
  given.size == 1 and given[0] is :text(text) and text == held and @comment.text.size == 0
}

// Takes the next line, or a part of one. Fails with a Reason.
pub fn Tail.read(edit self, line: [u8], edit pieces: List<Piece>) {
  claim if succeeds {
    (old pieces).is_prefix_of(pieces)
      and (every piece in pieces[old pieces.size..] { piece.start() is none })
  }

  claim if succeeds {
    given = pieces[old pieces.size..]
    given.has(:dropped_text) or (kind_of(line) == :text and @has_kept(old self, line, given))
  }

  claim if succeeds and copies_no_zeros(old pieces) { copies_no_zeros(pieces) }
  claim if kind_of(line) == :event_start { fails }

  match @comment.add(line) {
    :held => {}
    :whole(text) => pieces.push(if @is_dropping { :dropped_text } else { :text(text) })
    :stray => {
      @drop_held_comment(edit pieces)
      if line.trim_start().starts_with("<LesHouchesEvents") { fail Reason.second_file }

      // A # line goes with the comment that it broke, but a tag on it is still only a mention.
      if starts_with_hash(line) and not has_lost_data(line) { return pieces.push(:dropped_text) }
      @drop_stray_text(line, edit pieces)
    }
  }
}

// A comment is stray text if other such text, or the end of the input, comes before its own end.
// Fails with a Reason.
pub fn Tail.drop_held_comment(edit self, edit pieces: List<Piece>) {
  comment = replace(edit @comment, HeldComment())
  if not comment.text.is_empty() { @drop_stray_text(comment.text, edit pieces) }
}

// The text can go, unless events would go with it.
fn Tail.drop_stray_text(edit self, text: [u8], edit pieces: List<Piece>) {
  if has_opening_tag(text) { fail Reason.after_end }
  @is_dropping = true
  pieces.push(:dropped_text)
}

// Whether an <event> tag starts anywhere in the text.
fn has_opening_tag(text: [u8]) -> Bool {
  claim result == mentions_opening_tag(text)
  claim if is_opening_tag(text) { result }

  for at in 0..text.size {
    if starts_with_name(text[at..], "<event") { return true }
  }

  false
}
