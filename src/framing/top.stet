// Reads the top of a file, which is everything up to </init>. That text is the preamble, and it's
// held back so that nothing is written unless it's whole.
import ../comments
import ../framing { Piece, Reason }
import ./enclosure { Enclosure }
import ./tags { end_of_event, has_lost_data, kind_of, splice_point }

pub type Top {
  stage: Stage = :before_file,
  preamble: List<u8> = [],
  pub readonly enclosure: Enclosure = :nothing,  // What the latest line ended inside.
}

type Stage = before_file | in_file | ended

const end_of_init = "</init>"

pub fn Top.new() -> Top { Top {} }

pub fn Top.has_opened_file(self) -> Bool { @stage != :before_file }

pub fn Top.has_ended(self) -> Bool { @stage == :ended }

// The line is just </init>, and isn't in a comment or the header.
pub spec fn ends_preamble(enclosure: Enclosure, line: [u8]) -> Bool {
  line.trim() == "</init>" and enclosure.after(line) == :nothing
}

// Takes the next line. If that goes on after the end of the preamble, returns the rest of it. Fails
// with a Reason.
pub fn Top.read(edit self, line: [u8], edit pieces: List<Piece>) -> [u8]? {
  from line
  proved require not @has_ended()

  // The preamble is the only piece, and it's given just when the top ends.
  claim if succeeds and @has_ended() {
    pieces.size == old pieces.size + 1 and pieces[old pieces.size] is :preamble(_)
  }

  claim if succeeds and not @has_ended() {
    pieces == old pieces and result is none and @enclosure == (old @enclosure).after(line)
  }

  claim if succeeds and ends_preamble(old @enclosure, line) { @has_ended() }
  claim if succeeds and result is some(rest) { line.ends_with(rest) }

  if @text_after_init(line) is some(rest) and not rest.trim().is_empty() {
    @add(line[..line.size - rest.size])
    @hand_over(edit pieces)
    return rest
  }

  was_in_comment = @enclosure == :comment
  @enclosure = @enclosure.after(line)
  if @has_opened_file() {
    @add(line)
    if @enclosure == :nothing and line.trim().ends_with(end_of_init) { @hand_over(edit pieces) }
  } else if was_in_comment or comments.starts_with_opener(line) {
    @add_comments_before_file(line, was_in_comment)
  } else {
    @add_tags_before_file(line)
  }

  none
}

// Whether the next line, which starts like this, could have its zero bytes copied.
pub fn Top.may_copy_zeros(self, line_start: [u8]) -> Bool {
  not @has_ended() and @text_after_init(line_start) is none
}

// Why the file is refused if it stops before its top has ended.
pub fn Top.reason_if_cut_off(self) -> Reason {
  if not @has_opened_file() and @enclosure == :comment { :not_les_houches } else { :no_init }
}

// A </init> that starts its line ends the preamble, whatever follows it.
fn Top.text_after_init(self, line: [u8]) -> [u8]? {
  from line

  if not @has_opened_file() or @enclosure != :nothing { return none }
  line.trim_start().strip_prefix(end_of_init)
}

fn Top.hand_over(edit self, edit pieces: List<Piece>) {
  pieces.push(:preamble(replace(edit @preamble, [])))
  @stage = :ended
}

// These comments may mention any tag, but only the file's opening tag may follow them on a line. An
// Enclosure can't tell that, since it allows any text. So the line's text is judged as it would be
// between events, though the Enclosure still says what's left open for the next line.
fn Top.add_comments_before_file(edit self, line: [u8], is_open: Bool) {
  // A comment that reaches an event was never closed.
  if has_lost_data(line) or kind_of(line) == :event_start { fail Reason.not_les_houches }

  :text(at) = comments.ending_of(line, is_open) else return @copy_line(line)
  if kind_of(line[at..]) != :file_start { fail Reason.not_les_houches }
  @copy_line(line[..at])
  @add(line[at..])
}

// The file's opening tag may follow the XML declaration on a line. So until the preamble's free
// text begins, a line is split at its tags as it is among the events.
fn Top.add_tags_before_file(edit self, line: [u8]) {
  var rest = line
  if end_of_event(line) is some(at) and not line[at..].trim().is_empty() {
    @add(line[..at])
    rest = line[at..]
  }

  if splice_point(rest, [:file_start, :event_start, :file_end]) is some(at) {
    @add(rest[..at])
    rest = rest[at..]
  }

  @add(rest)
}

// Checks a line, or a part of one, and copies it.
fn Top.add(edit self, line: [u8]) {
  kind = kind_of(line)
  if @has_opened_file() {
    if kind == :file_start { fail Reason.second_file }
    if kind == :event_start {
      fail if @enclosure == :nothing { Reason.no_init } else { Reason.event_in_header }
    }
  } else if kind == :file_start {
    @stage = :in_file
  } else if not may_precede_file(line) {
    fail Reason.not_les_houches
  }

  @copy_line(line)
}

fn may_precede_file(line: [u8]) -> Bool {
  text = line.trim()
  text.is_empty()
    or text.starts_with("<?xml")
    or (comments.starts_with_hash(text) and not has_lost_data(text))
}

fn Top.copy_line(edit self, line: [u8]) { @preamble.extend(concat([line, "\n"])) }
