// The counts that are printed at the end of a run.
import ./defect { Category }
import ./pruning { Outcome }
import ./sorting { Obstacle }

pub type Summary {
  pub readonly events_kept: Int = 0,
  pub readonly left_out: [Int; 4] = [0; 4],  // A count for each Category.
  particles_before: Int = 0,
  particles_after: Int = 0,
  kept_for_ancestry: Int = 0,
  left_whole: Int = 0,
  not_sorted: [Int; 2] = [0; 2],  // A count for each Obstacle.
  reports_weights: Bool,
  weights_before: Int = 0,
  weights_after: Int = 0,
  is_cut_off: Bool = false,
  has_damaged_preamble: Bool = false,
  has_dropped_text: Bool = false,
}

pub fn Summary.new(reports_weights: Bool) -> Summary { Summary { reports_weights } }

pub fn Summary.count_kept(edit self, outcome: Outcome) {
  @events_kept += 1
  @particles_before += outcome.particles_before
  @particles_after += outcome.particles_after
  @kept_for_ancestry += outcome.kept_for_ancestry
  if outcome.is_left_whole { @left_whole += 1 }
  if outcome.not_sorted is some(obstacle) { @not_sorted[Int(obstacle)] += 1 }
}

pub fn Summary.count_weights(edit self, before: Int, after: Int) {
  @weights_before += before
  @weights_after += after
}

pub fn Summary.count_left_out(edit self, category: Category) { @left_out[Int(category)] += 1 }

pub fn Summary.note_cut_off(edit self) { @is_cut_off = true }

pub fn Summary.note_damaged_preamble(edit self) { @has_damaged_preamble = true }

pub fn Summary.note_dropped_text(edit self) { @has_dropped_text = true }

pub fn Summary.is_clean(self) -> Bool {
  not (@is_cut_off or @has_damaged_preamble or @has_dropped_text)
    and @left_out.all(count => count == 0)
}

pub fn Summary.report(self) -> Text {
  var lines: List<Text> = ["events: {@events_kept + @left_out.sum()} read, {@events_kept} kept"]
  for category in Category.all { lines.push("  {category.label}: {@left_out[Int(category)]}") }
  lines.push("particles in kept events: {@particles_before} read, {@particles_after} kept")
  if @kept_for_ancestry > 0 {
    lines.push("  kept only to preserve ancestry: {@kept_for_ancestry}")
  }

  if @left_whole > 0 {
    lines.push("events not pruned, since their tags refer to particle lines: {@left_whole}")
  }

  for obstacle in Obstacle.all {
    count = @not_sorted[Int(obstacle)]
    if count > 0 {
      lines.push("events not sorted, since {obstacle.reason}: {count}")
    }
  }

  if @reports_weights {
    lines.push("weights in kept events: {@weights_before} read, {@weights_after} kept")
  }

  if @has_damaged_preamble {
    lines.push("the header or the <init> block has zero bytes, so some of it may be lost")
  }

  if @is_cut_off { lines.push("the input is cut off: it has no closing tag") }
  if @has_dropped_text { lines.push("text after the closing tag was dropped") }
  lines.join("\n")
}
