// Why a span of the right size has just the old parents, and why that keeps descent.
part of ancestry

// `new_numbers` says where each particle is in `order`.
spec fn are_inverse(order: [Size], new_numbers: [Size]) -> Bool {
  order.size == new_numbers.size
    and (every at, particle in order { particle < order.size and new_numbers[particle] == at })
    and every particle, at in new_numbers { at < order.size and order[at] == particle }
}

// From the first of their new lines, the span's particles either fill as many lines as there are of
// them, or leave room for a stranger.
proof fn fills_its_span(span: Span, order: [Size], new_numbers: [Size], first: Int) {
  require are_inverse(order, new_numbers), span.end <= order.size
  require 0 <= first < order.size, span.has(order[first])
  require every particle in span.start..span.end { first <= new_numbers[particle] }

  spec end = first + span.end - span.start
  claim if every particle in span.start..span.end { new_numbers[particle] < end } {
    end <= order.size and every at in first..end { span.has(order[at]) }
  } else {
    span.is_parted_by(order)
  }

  spec numbers = new_numbers[span.start..span.end]
  if every particle in span.start..span.end { new_numbers[particle] < end } {
    pigeonhole_in_range(numbers, number => number, first, end)
  } else {
    prove every particle in span.start..span.end {
      if new_numbers[particle] >= end { span.is_parted_by(order) }
    } by {
      if new_numbers[particle] >= end and not span.is_parted_by(order) {
        last = new_numbers[particle]

        // With no stranger, the span would fill more lines than it has particles.
        prove every at in first..last + 1 { span.has(order[at]) }
        pigeonhole_in_range(order[first..last + 1], one => one, span.start, span.end)
      }
    }
  }
}

proof fn reordering_keeps_chains(
  moved: Pruned,
  pruned: Pruned,
  order: [Size],
  a: Int,
  b: Int,
  steps: Int,
) {
  require moved.is_reordering_of(pruned, order), 0 <= a < order.size, 0 <= b < order.size
  require every span in pruned.parents { span.end <= order.size }
  decreases steps
  claim descends_within(moved.parents, a, b, steps)
    == descends_within(pruned.parents, order[a], order[b], steps)

  if steps > 0 {
    prove every parent in 0..order.size {
      descends_within(moved.parents, parent, b, steps - 1)
        == descends_within(pruned.parents, order[parent], order[b], steps - 1)
    } by {
      reordering_keeps_chains(moved, pruned, order, parent, b, steps - 1)
    }
  }
}
