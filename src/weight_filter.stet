// Checks an event's weights against the file's declarations, and cuts out those that aren't chosen.
import ./cutting { Cuts }
import ./defect { Category, Defect }
import ./extra_lines { has_particle, is_cut_short }
import ./joining { lines_in, text_of }
import ./weight_choice { ChosenWeights, new_place }
import ./weights { Listed, Named, Weights }

// What's left of an event's extra lines.
pub data Filtered { lines: List<List<u8>>, weights_before: Int, weights_after: Int }

spec fn times(named: [Named], id: List<u8>) -> Int { named.count(weight => weight.id == id) }

// NOTES.md's rule for events that don't fit. A block with no weights counts as none.
spec fn misfit(weights: Weights, chosen: ChosenWeights) -> Category? {
  if chosen.ids.is_empty() { return none }
  lacks_named = (weights.named.size > 0 and any id in chosen.ids { times(weights.named, id) == 0 })
    or any weight in weights.named {
      not weight.is_closed and weight.id is some(id) and chosen.ids.has(id)
    }

  lacks_listed = 0 < weights.listed.size < chosen.is_kept.size
  if weights.named.size + weights.listed.size == 0 or lacks_named or lacks_listed {
    return :incomplete
  }

  repeats = any id in chosen.ids { times(weights.named, id) > 1 }
  if repeats or weights.listed.size > chosen.is_kept.size { :malformed } else { none }
}

// `after` has the weights that the output declares, once in each kind of block that it has, and no
// others. Each has the text that it had in `before`, under the same id or the same declaration.
spec fn has_the_declared(after: Weights, before: Weights, chosen: ChosenWeights) -> Bool {
  (after.has_rwgt or after.has_list) == not chosen.ids.is_empty()
    and (if after.has_rwgt {
      every id in chosen.ids { times(after.named, id) == 1 }
    } else {
      after.named.size == 0
    })
    and (every weight in after.named {
      weight.id is some(id)
        and chosen.ids.has(id)
        and any original in before.named { original.id == id and original.text == weight.text }
    })
    and if after.has_list {
      after.listed.size == new_place(chosen.is_kept, chosen.is_kept.size)
        and before.listed.size == chosen.is_kept.size
        and every at, is_kept in chosen.is_kept {
          if is_kept {
            after.listed[new_place(chosen.is_kept, at)].text == before.listed[at].text
          }
        }
    } else {
      after.listed.size == 0
    }
}

// Fails with a Defect if the weights don't fit.
pub fn filter_weights(extra_lines: [List<u8>], chosen: ChosenWeights) -> Filtered {
  claim if succeeds {
    has_the_declared(
      Weights.read(text_of(result.lines)),
      Weights.read(text_of(extra_lines)),
      chosen,
    ) and not is_cut_short(result.lines)
  }

  claim if misfit(Weights.read(text_of(extra_lines)), chosen) is some(category) {
    fails Defect(defect) and defect.category() == category
  } else {
    succeeds or fails Defect.changed_by_cut
  }

  text = text_of(extra_lines)
  before = Weights.read(text)
  if not chosen.ids.is_empty() { check_fit(before, chosen) }

  var cuts = Cuts()
  for weight in before.named { cuts.add(weight.extent, is_chosen(weight, chosen)) }
  for at, value in before.listed { cuts.add(value.extent, is_chosen_place(at, chosen)) }
  lines = lines_in(cuts.apply(text, before.blocks))

  // A cut can change how the rest reads, as when it leaves a # at the start of a line.
  written = text_of(lines)
  after = Weights.read(written)
  if not has_just_the_chosen(after, before, chosen) or is_cut_short(lines) or has_particle(lines) {
    fail Defect.changed_by_cut
  }

  Filtered { lines, weights_before: before.count(), weights_after: after.count() }
}

fn is_chosen(weight: Named, chosen: ChosenWeights) -> Bool {
  weight.id is some(id) and chosen.ids.has(id)
}

// With --no-weights, a list may be longer than the declarations.
fn is_chosen_place(at: Size, chosen: ChosenWeights) -> Bool { chosen.is_kept.get(at) == true }

// All that makes an event incomplete comes before all that makes it malformed.
fn check_fit(weights: Weights, chosen: ChosenWeights) {
  proved require not chosen.ids.is_empty()
  claim if misfit(weights, chosen) is some(category) {
    fails Defect(defect) and defect.category() == category
  } else {
    succeeds
  }

  if weights.count() == 0 { fail Defect.no_weights }

  var found = Set<List<u8>>(), repeated: [u8]? = none
  for at, weight in weights.named {
    invariant every id in chosen.ids { found.has(id) == (times(weights.named[..at], id) > 0) }

    invariant (repeated is none) == every id in chosen.ids { times(weights.named[..at], id) <= 1 }

    id = weight.id else continue
    if not chosen.ids.has(id) { continue }
    if not weight.is_closed { fail Defect.missing_weight(id) }
    if found.has(id) { repeated = id }
    found.add(id)
  }

  if not weights.named.is_empty() {
    for id in chosen.ids {
      if not found.has(id) { fail Defect.missing_weight(id) }
    }
  }

  listed = weights.listed.size
  declared = chosen.is_kept.size
  if 0 < listed < declared { fail Defect.too_few_weights(listed, declared) }
  if repeated is some(id) { fail Defect.repeated_weight(id) }
  if listed > declared { fail Defect.too_many_weights(listed, declared) }
}

fn has_just_the_chosen(after: Weights, before: Weights, chosen: ChosenWeights) -> Bool {
  claim if result and before.are_in_blocks() and misfit(before, chosen) is none {
    has_the_declared(after, before, chosen)
  }

  after.has_rwgt == (after.named.size > 0)
    and after.has_list == (after.listed.size > 0)
    and are_the_chosen_named(after.named, before.named, chosen)
    and are_the_chosen_values(after.listed, before.listed, chosen)
}

fn are_the_chosen_named(after: [Named], before: [Named], chosen: ChosenWeights) -> Bool {
  claim if result {
    (every id in chosen.ids { times(after, id) == times(before, id) }) and every weight in after {
      weight.id is some(id)
        and chosen.ids.has(id)
        and any original in before { original.id == id and original.text == weight.text }
    }
  }

  var next = 0
  for at, original in before {
    invariant 0 <= next <= after.size
    invariant every id in chosen.ids { times(after[..next], id) == times(before[..at], id) }

    if not is_chosen(original, chosen) { continue }
    weight = after.get(next) else return false
    if weight.id != original.id or weight.text != original.text { return false }
    next += 1
  }

  next == after.size
}

fn are_the_chosen_values(after: [Listed], before: [Listed], chosen: ChosenWeights) -> Bool {
  claim if result {
    known = min(before.size, chosen.is_kept.size)
    after.size == new_place(chosen.is_kept, known) and every at in 0..known {
      if chosen.is_kept[at] {
        new_place(chosen.is_kept, at) < after.size
          and after[new_place(chosen.is_kept, at)].text == before[at].text
      }
    }
  }

  var next = 0
  for at, original in before {
    invariant next == new_place(chosen.is_kept, min(at, chosen.is_kept.size))

    if not is_chosen_place(at, chosen) { continue }
    if after.get(next)?.text != original.text { return false }
    next += 1
  }

  next == after.size
}
