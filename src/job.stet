// Decides what's written for each piece of a file, and keeps count.
import ./defect { Defect }
import ./event { Event, Tolerance }
import ./framing { Piece }
import ./selection { Selection }
import ./slim { is_slimmed, slim }
import ./summary { Summary }

pub type Job { selection: Selection, tolerance: Tolerance, pub readonly summary: Summary }

// An event that was left out.
pub data Exclusion { line_number: Int, defect: Defect }

pub fn Job.new(take selection: Selection, tolerance: Tolerance) -> Job {
  Job { selection, tolerance, summary: Summary() }
}

// Appends what the piece becomes, or says why it's left out.
pub fn Job.handle(edit self, piece: Piece, edit output: List<u8>) -> Exclusion? {
  claim if piece is :fragment(_) { result is some(exclusion) and exclusion.defect == :cut_off }

  // An event that's left out writes nothing, and is counted once.
  claim if result is some(exclusion) {
    counted = Int(exclusion.defect.category())
    output == old output and @summary.events_kept == old @summary.events_kept and every at in 0..4 {
      @summary.left_out[at] == old @summary.left_out[at] + Int(at == counted)
    }
  }

  claim if result is none and piece is :event(_, _, _) {
    @summary.events_kept == old @summary.events_kept + 1
      and @summary.left_out == old @summary.left_out
  }

  // A whole event is written if it passes the checks, and only then.
  claim if piece is :event(_, opening_tag, lines) {
    if Event.read(lines, old @tolerance) returns event {
      result is none and any body: List<u8> {
        output == old output + opening_tag + "\n" + body + "</event>\n"
          and is_slimmed(body, event, old @selection)
      }
    } else {
      result is not none
    }
  }

  claim if piece is :preamble(text) | :text(text) {
    result is none
      and output == old output + text
      and @summary.events_kept == old @summary.events_kept
      and @summary.left_out == old @summary.left_out
      and if text.has(0) { not @summary.is_clean() } else { @summary == old @summary }
  }

  claim if piece is :dropped_text {
    result is none
      and output == old output
      and @summary.events_kept == old @summary.events_kept
      and @summary.left_out == old @summary.left_out
      and not @summary.is_clean()
  }

  match piece {
    :preamble(text) | :text(text) => {
      // Only the preamble is passed on with zero bytes in it, since the events can't do without it.
      if text.has(0) { @summary.note_damaged_preamble() }
      output.extend(text)
    }
    :dropped_text => @summary.note_dropped_text()
    :fragment(line_number) => return @exclude(line_number, :cut_off)
    :event(line_number, opening_tag, lines) => {
      event = Event.read(lines, @tolerance) catch defect { return @exclude(line_number, defect) }
      output.extend(opening_tag)
      output.push('\n')
      @summary.count_kept(slim(event, @selection, edit output))
      output.extend("</event>\n")
    }
  }

  none
}

fn Job.exclude(edit self, line_number: Int, defect: Defect) -> Exclusion {
  @summary.count_left_out(defect.category())
  Exclusion { line_number, defect }
}

// Supplies the closing tag that a failed job never wrote, so that the output is a whole file.
pub fn Job.close_cut_off_file(edit self, edit output: List<u8>) {
  @summary.note_cut_off()
  output.extend("{framing.end_of_file}\n")
}

pub fn Exclusion.message(self) -> Text {
  "line {@line_number}: event left out ({@defect.category().label}): {@defect.message()}"
}
