// Checks an event's weights against the file's declarations, and cuts out those that aren't chosen.
import ./choice { Chosen }
import ./cutting { Cuts }
import ./defect { Defect }
import ./event { has_particle }
import ./markup { is_cut_short }
import ./weights { Named, Weights }

// What's left of an event's extra lines.
pub data Thinned { lines: List<List<u8>>, weights_before: Int, weights_after: Int }

// Fails with a Defect if the weights don't fit.
pub fn thin(extra_lines: [List<u8>], chosen: Chosen) -> Thinned {
  text = text_of(extra_lines)
  before = Weights.read(text)
  if not chosen.ids.is_empty() { check_fit(before, chosen) }

  var cuts = Cuts()
  for weight in before.named { cuts.add(weight.extent, is_chosen(weight, chosen)) }
  for at, value in before.listed { cuts.add(value.extent, is_chosen_place(at, chosen)) }
  lines = lines_in(cuts.apply(text, before.blocks))

  // A cut can change how the rest reads, as when it leaves a # at the start of a line.
  written = text_of(lines)
  after = Weights.read(written)
  if not has_just_the_chosen(after, before, chosen) or is_cut_short(lines) or has_particle(lines) {
    fail Defect.changed_by_cut
  }

  Thinned { lines, weights_before: before.count(), weights_after: after.count() }
}

fn is_chosen(weight: Named, chosen: Chosen) -> Bool { weight.id is some(id) and chosen.ids.has(id) }

// With --no-weights, a list may be longer than the declarations.
fn is_chosen_place(at: Size, chosen: Chosen) -> Bool { chosen.is_kept.get(at) == true }

// All that makes an event incomplete comes before all that makes it malformed.
fn check_fit(weights: Weights, chosen: Chosen) {
  if not (weights.has_rwgt or weights.has_list) { fail Defect.no_weights }

  var found = Set<List<u8>>(), repeated: [u8]? = none
  for weight in weights.named {
    id = weight.id else continue
    if not chosen.ids.has(id) { continue }
    if not weight.is_closed { fail Defect.missing_weight(id) }
    if found.has(id) { repeated = id }
    found.add(id)
  }

  if weights.has_rwgt {
    for id in chosen.ids {
      if not found.has(id) { fail Defect.missing_weight(id) }
    }
  }

  listed = weights.listed.size
  declared = chosen.is_kept.size
  if weights.has_list and listed < declared { fail Defect.too_few_weights(listed, declared) }
  if repeated is some(id) { fail Defect.repeated_weight(id) }
  if listed > declared { fail Defect.too_many_weights(listed, declared) }
}

fn has_just_the_chosen(after: Weights, before: Weights, chosen: Chosen) -> Bool {
  named = before.named.filter(weight => is_chosen(weight, chosen))
  var values = List<[u8]>()
  for at, value in before.listed {
    if is_chosen_place(at, chosen) { values.push(value.text) }
  }

  after.has_rwgt == (named.size > 0)
    and after.has_list == (values.size > 0)
    and after.named.map(weight => (weight.id, weight.text))
      == named.map(weight => (weight.id, weight.text))
    and after.listed.map(value => value.text) == values
}

fn text_of(lines: [List<u8>]) -> List<u8> {
  var text = List<u8>()
  for line in lines {
    text.extend(line)
    text.push('\n')
  }

  text
}

fn lines_in(text: [u8]) -> List<List<u8>> {
  (text.strip_suffix("\n") else return []).split('\n').map(line => copy line)
}
