import ./samples { fusion, lines_of, slim_top_pair, top_pair }

fn after_pruning(text: Str, choice: ParticleChoice, order: Order = :as_read) -> (Text, Outcome) {
  var output = List<u8>()
  lines = lines_of(text)
  event = Event.read(lines, 0.0)
  outcome = write_pruned(event, choice, order, event.extra_lines, edit output)
  (output.utf8_lossy(), outcome)
}

test "without its intermediate particles, everything comes from the incoming pair" {
  outcome = Outcome { particles_before: 8, particles_after: 6, kept_for_ancestry: 0 }
  expect after_pruning(top_pair, :keep_only([])) == ("{slim_top_pair}\n", outcome)
}

test "references to a kept particle follow it to its new line" {
  expected = """
     7 1 +5.04e+02 1.73e+02 7.54e-03 1.18e-01
     21 -1  0  0 501 502 +0.0 +0.0 +3.00e+02 3.00e+02 0.0 0. -1.
     21 -1  0  0 502 503 -0.0 -0.0 -2.00e+02 2.00e+02 0.0 0. 1.
     -6  1  1  2   0 503 -40.0 -30.0 +40.00 240.000 173. 0. 1.
     24  2  1  2   0   0 +25.0 +10.0 +35.00 150.000 80.4 0. 0.
      5  1  1  2 501   0 +15.0 +20.0 +25.00 110.000 4.70 0. -1.
    -11  1  4  4   0   0 +20.0 -5.00 +.3D+02 90.0000 0.0 0. 1.
     12  1  4  4   0   0 +5.00 +15.0 +5.000 60.0000 0.0 0. -1.
    """
  choice = each(ParticleChoice.keep_only([24]), ParticleChoice.remove_only([6]))
  expect after_pruning(top_pair, choice).0 == "{expected}\n"
}

test "an event that loses nothing is unchanged" {
  expect after_pruning(top_pair, :remove_only([])).0 == "{top_pair}\n"
}

test "extra lines are copied" {
  extra = "<rwgt>\n <wgt id='1'> +4.9e+02 </wgt>\n</rwgt>\n# a comment\n"
  expect after_pruning("{top_pair}\n{extra}", :keep_only([])).0 == "{slim_top_pair}\n{extra}"
}

test "a particle that has to stay is counted" {
  // Without the Z, the Higgs would need lines 1 and 4 as parents, but not the photon between them.
  event = """
    6 1 1 1 1 1
    11 -1 0 0 0 0 0 0 5 5 0 0 9
    -11 -1 0 0 0 0 0 0 -5 5 0 0 9
    22 1 1 0 0 0 0 0 1 1 0 0 9
    24 2 2 0 0 0 0 0 -5 5 0 0 9
    23 2 1 0 0 0 0 0 4 4 0 0 9
    25 1 4 5 0 0 0 0 -1 9 0 0 9
    """
  outcome = Outcome { particles_before: 6, particles_after: 6, kept_for_ancestry: 1 }
  expect after_pruning(event, :keep_only([24])) == ("{event}\n", outcome)
}

test "an event whose tags refer to particle lines is left whole" {
  tag = each(
    "<scales pt_clust_6='30.0'></scales>",
    "<scales pt_start_6='30.0'/>",
    "<clus scale='91.2'>7 8</clus>",
    "<scale stype='veto' pos='6'>30.0</scale>",
    "<scale stype='veto' emitter='6'>30.0</scale>",
  )
  (text, outcome) = after_pruning("{top_pair}\n{tag}", :keep_only([]))
  expect text == "{top_pair}\n{tag}\n" and outcome.is_left_whole and outcome.kept_for_ancestry == 0
}

test "a tag that refers to particle lines counts wherever it is among the extra lines" {
  event = "{top_pair}\n# a comment\n<scales>\n  <scale pos='6'>30.0</scale>\n</scales>"
  expect after_pruning(event, :keep_only([])).0 == "{event}\n"
  expect not after_pruning(event, :remove_only([])).1.is_left_whole  // It had nothing to lose.
}

test "tags that only look like those don't stop the pruning" {
  tag = each("<scales muf='91.2' mur='91.2'/>", "<wgt id='xpos=1'>1.0</wgt>", "# cluster 7")
  expect after_pruning("{top_pair}\n{tag}", :keep_only([])).0 == "{slim_top_pair}\n{tag}\n"
}

test "an attribute that names a particle line counts however it's spaced" {
  equals = each("=", " = ", "\t=", "\n=", " \n\n\t=\n")
  attribute = "{each(" ", "\t", "\n")}{each("pos", "emitter")}{equals}'6'"
  event = "{top_pair}\n<scale{attribute}>30.0</scale>"
  expect after_pruning(event, :keep_only([])).0 == "{event}\n"
}

test "sorting follows pruning, and references keep their layout" {
  expected = """
     7 1 +5.04e+02 1.73e+02 7.54e-03 1.18e-01
     21 -1  0  0 501 502 +0.0 +0.0 +3.00e+02 3.00e+02 0.0 0. -1.
     21 -1  0  0 502 503 -0.0 -0.0 -2.00e+02 2.00e+02 0.0 0. 1.
     24  2  1  2   0   0 +25.0 +10.0 +35.00 150.000 80.4 0. 0.
      5  1  1  2 501   0 +15.0 +20.0 +25.00 110.000 4.70 0. -1.
     -6  1  1  2   0 503 -40.0 -30.0 +40.00 240.000 173. 0. 1.
    -11  1  3  3   0   0 +20.0 -5.00 +.3D+02 90.0000 0.0 0. 1.
     12  1  3  3   0   0 +5.00 +15.0 +5.000 60.0000 0.0 0. -1.
    # stays last

    """
  outcome = Outcome { particles_before: 8, particles_after: 7, kept_for_ancestry: 0 }
  expect after_pruning("{top_pair}\n# stays last", :keep_only([24]), :standard)
    == (expected, outcome)
}

test "an event whose tags refer to particle lines keeps its order, even with nothing to prune" {
  event = "{top_pair}\n<scale pos='6'>30.0</scale>"
  (text, outcome) = after_pruning(
    event,
    each(ParticleChoice.keep_only([]), ParticleChoice.remove_only([])),
    :standard,
  )
  expect text == "{event}\n" and outcome.not_sorted == :tags
}

test "an event keeps its order only if sorting would part a particle's parents" {
  // A Z and a W make the Higgs, and the other Z would come between them.
  (text, outcome) = after_pruning(fusion, :remove_only([]), :standard)
  expect text == "{fusion}\n" and outcome.not_sorted == :scattered_parents

  // Without that Z, they only swap lines.
  expected = """
    6 1 1 1 1 1
    11 -1 0 0 0 0 0 0 5 5 0 0 9
    -11 -1 0 0 0 0 0 0 -5 5 0 0 9
    23 2 2 0 0 0 0 0 -5 5 0 0 9
    24 2 1 0 0 0 0 0 4 4 0 0 9
    22 1 1 0 0 0 0 0 1 1 0 0 9
    25 1 3 4 0 0 0 0 -1 9 0 0 9

    """
  expect after_pruning(fusion.replace("23 2 1", "32 2 1"), :remove_only([32]), :standard).0
    == expected
}

data Offspring { first: u8, more: u8, is_final: Bool, energy: u8 }

// Two beams and a photon from one of them, and then the offspring, of which the last is final.
// Each remnant has `remnant_momentum`, and the other final particles have `excess` more energy than
// the photon.
fn event_with_remnants(
  offspring: [Offspring; 9],
  is_backward: Bool,
  remnant_momentum: Str,
  excess: Int,
) -> Text {
  // Each row is a status, the first and last parents, and a momentum.
  var rows: List<(Int, Int, Int, Text)> = [(-9, 0, 0, "0 0 6500 6500"), (-9, 0, 0, "0 0 0 1")]
  rows.push((-1, 2, 2, ""))
  var is_from_photon: List<Bool> = [false, false, true], energy = 0
  for at, child in offspring {
    var first = Int(child.first) % rows.size
    while rows[first].0 == 1 { first -= 1 }
    has_two = child.more % 3 == 0 and first + 1 < rows.size and rows[first + 1].0 != 1
    last = first + Int(has_two)
    is_from_photon.push(is_from_photon[first] or is_from_photon[last])
    if not child.is_final and at < 8 {
      rows.push((2, first + 1, last + 1, "1 2 3 4"))
    } else if is_from_photon[rows.size] {
      rows.push((1, first + 1, last + 1, "0 0 0 {child.energy}"))
      energy += Int(child.energy)
    } else {
      rows.push((1, first + 1, last + 1, remnant_momentum))
    }
  }

  rows[2].3 = "0 0 0 {energy - excess}"
  lines = rows.map(((status, first, last, momentum)) => {
    parents = if is_backward and first > 0 { "{13 - last} {13 - first}" } else { "{first} {last}" }
    "22 {status} {parents} 0 0 {momentum} 0 0 9"
  })

  ordered = if is_backward { lines.reversed() } else { lines }
  "12 1 1 1 1 1\n{ordered.join("\n")}"
}

test "remnants never decide whether an event balances, before pruning or after it" (
  offspring: [Offspring; 9],
  is_backward: Bool,
) {
  // They may be as large as the beams, overflow the sum, or make up for what the others lack.
  momentum = each("0 0 0 0", "0 0 6450 6450", "1e308 -1e308 1e308 1e308", "0 0 0 1")
  event = event_with_remnants(offspring, is_backward, momentum, 0)
  pruned = after_pruning(event, :keep_only([])).0
  expect Event.read(lines_of(pruned), 0.0) succeeds
  expect pruned.count("\n22 1 ") == event.count("\n22 1 ")

  lacking = event_with_remnants(offspring, is_backward, momentum, -1)
  expect Event.read(lines_of(lacking), 0.0) fails :unbalanced(:energy, _)
}
