// Tells comments from stray text, between a file's events and after its closing tag.
import ../comments
import ./tags { has_lost_data, kind_of }

// The lines of an XML comment that's still open. They're held back, since they're stray text too if
// the comment never ends.
pub type HeldComment { pub readonly text: List<u8> = [] }
  claim not @text.has(0)

pub type Verdict =
  | held
  | whole(List<u8>)  // The line and those that were held. A blank or # line is whole by itself.
  | stray            // The line isn't added, and the comment that's held can no longer end.

pub fn HeldComment.new() -> HeldComment { HeldComment {} }

pub fn HeldComment.add(edit self, line: [u8]) -> Verdict {
  // A tag interrupts a comment, since the job may have died while writing it.
  if kind_of(line) != :text or has_lost_data(line) { return :stray }

  is_open = not @text.is_empty()
  is_hash_line = not is_open and comments.starts_with_hash(line)
  ending: comments.Ending = if is_hash_line { :closed } else { comments.ending_of(line, is_open) }
  if ending is :text(_) { return :stray }

  @text.extend(concat([line, "\n"]))
  if ending == :open { :held } else { :whole(replace(edit @text, [])) }
}
