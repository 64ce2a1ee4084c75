// Decides what's written for each piece of a file, and keeps count.
import ./defect { Defect }
import ./event { Event, Tolerance }
import ./framing { Piece }
import ./framing/tags { end_of_file, has_lost_data }
import ./particle_choice { ParticleChoice }
import ./pruning { is_pruned_text, write_pruned }
import ./sorting { Order }
import ./summary { Summary }
import ./weight_choice { ChosenWeights, WeightChoice }
import ./weight_filter { filter_weights }

// Which weights to write. A choice is `waiting` until the preamble says what it comes to.
type Weighting = all | waiting(WeightChoice) | only(ChosenWeights)

pub type Job {
  particle_choice: ParticleChoice,
  order: Order,
  tolerance: Tolerance,
  weighting: Weighting,
  pub readonly summary: Summary,
}

// An event that was left out.
pub data Exclusion { line_number: Int, defect: Defect }

// With no choice of weights, they're copied without being read.
pub fn Job.new(
  take particle_choice: ParticleChoice,
  order: Order,
  tolerance: Tolerance,
  take weight_choice: WeightChoice?,
) -> Job {
  summary = Summary(reports_weights: weight_choice is not none)
  weighting: Weighting = if weight_choice is some(choice) { :waiting(choice) } else { :all }
  Job { particle_choice, order, tolerance, weighting, summary }
}

// Appends what the piece becomes, or says why it's left out. Fails if the preamble doesn't allow
// the choice of weights.
pub fn Job.handle(edit self, piece: Piece, edit output: List<u8>) -> Exclusion? {
  claim if fails {
    piece is :preamble(_) and old @weighting is :waiting(_) and output == old output
  }

  claim if piece is :fragment(_) {
    succeeds and result is some(exclusion) and exclusion.defect == :cut_off
  }

  // An event that's left out writes nothing, and is counted once.
  claim if succeeds and result is some(exclusion) {
    counted = Int(exclusion.defect.category())
    output == old output and @summary.events_kept == old @summary.events_kept and every at in 0..4 {
      @summary.left_out[at] == old @summary.left_out[at] + Int(at == counted)
    }
  }

  claim if succeeds and result is none and piece is :event(_, _, _) {
    @summary.events_kept == old @summary.events_kept + 1
      and @summary.left_out == old @summary.left_out
  }

  // A whole event is written if it passes the checks, and only then.
  claim if succeeds and piece is :event(_, opening_tag, lines) {
    if Event.read(lines, old @tolerance) returns event {
      if old @weighting is :only(chosen) {
        if filter_weights(event.extra_lines, chosen) returns filtered {
          result is none
            and (old self).has_written(old output, output, opening_tag, event, filtered.lines)
        } else {
          result is some(exclusion)
            and filter_weights(event.extra_lines, chosen) fails Defect(defect)
            and exclusion.defect == defect
        }
      } else {
        result is none
          and (old self).has_written(old output, output, opening_tag, event, event.extra_lines)
      }
    } else {
      result is not none
    }
  }

  // The choice of weights is settled by the preamble, and holds for all that follows.
  claim if piece is :preamble(text) and old @weighting is :waiting(choice) {
    if choice.apply(text) returns chosen {
      succeeds and identical(@weighting, :only(chosen)) and output == old output + chosen.preamble
    } else {
      fails
    }
  } else {
    identical(@weighting, old @weighting)
      and if piece is :preamble(text) | :text(text) { output == old output + text }
  }

  claim if succeeds and piece is :preamble(text) | :text(text) {
    result is none
      and @summary.events_kept == old @summary.events_kept
      and @summary.left_out == old @summary.left_out
      and if piece is :preamble(_) and text.has(0) {
        not @summary.is_clean()
      } else {
        @summary == old @summary
      }
  }

  claim if succeeds and piece is :dropped_text {
    result is none
      and output == old output
      and @summary.events_kept == old @summary.events_kept
      and @summary.left_out == old @summary.left_out
      and not @summary.is_clean()
  }

  match piece {
    :preamble(text) => @write_preamble(text, edit output)
    :text(text) => output.extend(text)
    :dropped_text => @summary.note_dropped_text()
    :fragment(line_number) => return @exclude(line_number, :cut_off)
    :event(line_number, opening_tag, lines) => {
      event = Event.read(lines, @tolerance) catch defect { return @exclude(line_number, defect) }
      match @weighting {
        :all => @write_event(opening_tag, event, event.extra_lines, edit output)
        :waiting(_) => panic("the preamble comes before any event")
        :only(chosen) => {
          filtered = filter_weights(event.extra_lines, chosen) catch defect {
            return @exclude(line_number, defect)
          }

          @summary.count_weights(filtered.weights_before, filtered.weights_after)
          @write_event(opening_tag, event, filtered.lines, edit output)
        }
      }
    }
  }

  none
}

// It's written even if it's damaged, since the events can't do without it.
fn Job.write_preamble(edit self, text: [u8], edit output: List<u8>) {
  if has_lost_data(text) { @summary.note_damaged_preamble() }
  :waiting(choice) = @weighting else return output.extend(text)
  chosen = choice.apply(text)
  output.extend(chosen.preamble)
  @weighting = :only(chosen)
}

// `after` is `before` and then the event, pruned, with these extra lines.
spec fn Job.has_written(
  self,
  before: [u8],
  after: [u8],
  opening_tag: [u8],
  event: Event,
  extra_lines: [List<u8>],
) -> Bool {
  any body: List<u8> {
    after == before + opening_tag + "\n" + body + "</event>\n"
      and is_pruned_text(body, event, @particle_choice, @order, extra_lines)
  }
}

fn Job.write_event(
  edit self,
  opening_tag: [u8],
  event: Event,
  extra_lines: [List<u8>],
  edit output: List<u8>,
) {
  output.extend(opening_tag)
  output.push('\n')
  @summary.count_kept(write_pruned(event, @particle_choice, @order, extra_lines, edit output))
  output.extend("</event>\n")
}

fn Job.exclude(edit self, line_number: Int, defect: Defect) -> Exclusion {
  @summary.count_left_out(defect.category())
  Exclusion { line_number, defect }
}

// Supplies the closing tag that a failed job never wrote, so that the output is a whole file.
pub fn Job.close_cut_off_file(edit self, edit output: List<u8>) {
  @summary.note_cut_off()
  output.extend("{end_of_file}\n")
}

pub fn Exclusion.message(self) -> Text {
  "line {@line_number}: event left out ({@defect.category().label}): {@defect.message()}"
}
