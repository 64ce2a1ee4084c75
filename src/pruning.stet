// Prunes a checked event, sorts it if that's wanted, and writes what's left.
import ./ancestry { Pruned }
import ./event { Event }
import ./extra_lines { names_particle_lines, refer_to_particles }
import ./joining { joined, write_lines }
import ./particle_choice { ParticleChoice }
import ./sorting { Obstacle, Order, are_in_order, is_standard_order, standard_order }

// What became of one event's particles.
pub data Outcome {
  particles_before: Size,
  particles_after: Size,
  kept_for_ancestry: Size,      // Unwanted particles that had to stay.
  is_left_whole: Bool = false,  // It wasn't pruned, since its extra lines refer to particles.
  not_sorted: Obstacle? = none,
}

// `text` is the event with just the particles that should stay, and the same descent among them.
// `extra_lines` follow those, and have no say in them.
pub spec fn is_pruned_text(
  text: [u8],
  event: Event,
  choice: ParticleChoice,
  order: Order,
  extra_lines: [List<u8>],
) -> Bool {
  any pruned: Pruned {
    pruned.preserves(event.family.parents)
      and keeps_the_right_ones(pruned.kept, event, choice)
      and is_pruning_of(pruned, event, choice)
      and any written: Pruned {
        (if order == :standard { is_sorting_of(written, pruned, event) } else { written == pruned })
          and written.has_descent_of(event.family.parents)
          and is_text_of(text, event, written, extra_lines)
      }
  }
}

// One event and one choice have just one pruning, so the order has no say in it.
pub spec fn is_pruning_of(pruned: Pruned, event: Event, choice: ParticleChoice) -> Bool {
  any wanted: List<Bool> {
    are_wanted(wanted, event, choice) and event.family.prune(wanted) == pruned
  }
}

// `sorted` has the same particles with the same parents, in the standard order. But nothing changes
// if they're in order already, a tag names their lines, or that order would part some parents.
pub spec fn is_sorting_of(sorted: Pruned, pruned: Pruned, event: Event) -> Bool {
  if are_in_order(event.particles, pruned.kept) or names_particle_lines(event.extra_lines) {
    return sorted == pruned
  }

  any order: List<Size> {
    is_standard_order(order, event.particles, pruned.kept)
      and if any span in pruned.parents { span.is_parted_by(order) } {
        sorted == pruned
      } else {
        sorted.is_reordering_of(pruned, order)
      }
  }
}

spec fn are_wanted(wanted: [Bool], event: Event, choice: ParticleChoice) -> Bool {
  wanted.size == event.particles.size and every at, particle in event.particles {
    wanted[at]
      == (particle.role != :intermediate
        or choice.wants(particle.role, particle.type_code)
        or names_particle_lines(event.extra_lines))
  }
}

// Incoming, final and chosen particles stay, and all do if a tag names their lines. Any other
// goes, unless it's one of several parents, which an unwritable particle needs.
pub spec fn keeps_the_right_ones(kept: [Size], event: Event, choice: ParticleChoice) -> Bool {
  any wanted: List<Bool> {
    are_wanted(wanted, event, choice)
      and event.family.keeps_only_needed(wanted, kept)
      and every at, is_wanted in wanted {
        if is_wanted {
          kept.has(at)
        } else {
          not kept.has(at) or ancestry.is_one_of_several(event.family.parents, at)
        }
      }
  }
}

pub spec data Lines { items: List<List<u8>> }

// `text` is a header that counts the kept particles, then the line of each, naming its new parents,
// and then these extra lines.
pub spec fn is_text_of(text: [u8], event: Event, pruned: Pruned, extra_lines: [List<u8>]) -> Bool {
  any lines: Lines {
    text == joined(lines.items) + joined(extra_lines)
      and lines.items.size == 1 + pruned.kept.size
      and are_lines_of(lines.items, event, pruned)
  }
}

// These are the header and the first of the kept particles, or all of them.
pub spec fn are_lines_of(lines: [List<u8>], event: Event, pruned: Pruned) -> Bool {
  1 <= lines.size <= 1 + pruned.kept.size
    and pruned.parents.size == pruned.kept.size
    and event.header.is_rewritten_as(lines[0], pruned.kept.size)
    and every at in 0..lines.size - 1 {
      pruned.kept[at] < event.particles.size
        and event.particles[pruned.kept[at]].is_rewritten_as(lines[1 + at], pruned.parents[at])
    }
}

// Appends the lines that go between <event> and </event>. `extra_lines` are written in place of
// the event's own, which still decide whether it can be pruned or sorted.
pub fn write_pruned(
  event: Event,
  choice: ParticleChoice,
  order: Order,
  extra_lines: [List<u8>],
  edit output: List<u8>,
) -> Outcome {
  claim (old output).is_prefix_of(output)
  claim is_pruned_text(output[old output.size..], event, choice, order, extra_lines)

  chosen = event.particles.map(particle => choice.wants(particle.role, particle.type_code))
  is_left_whole = chosen.has(false) and refer_to_particles(event.extra_lines)
  wanted = chosen.map(is_chosen => is_chosen or is_left_whole)
  var pruned = event.family.prune(wanted)
  not_sorted = if order == :standard { sort(event, edit pruned) } else { none }
  write(event, pruned, extra_lines, edit output)
  Outcome {
    particles_before: event.particles.size,
    particles_after: pruned.kept.size,
    kept_for_ancestry: pruned.kept.count(particle => not wanted[particle]),
    is_left_whole,
    not_sorted,
  }
}

// Puts what's left of the event in the standard order, or leaves it alone and says why.
fn sort(event: Event, edit pruned: Pruned) -> Obstacle? {
  proved require pruned.has_descent_of(event.family.parents)
  claim is_sorting_of(pruned, old pruned, event)

  // It gives a reason just when it leaves the event out of order.
  claim (result is none) == are_in_order(event.particles, pruned.kept)
  claim if result is some(obstacle) {
    (obstacle == :tags) == names_particle_lines(event.extra_lines)
  }

  // No particle is lost or added, and none gains or loses an ancestor.
  claim pruned.kept.size == old pruned.kept.size
    and every particle in old pruned.kept { pruned.kept.has(particle) }
  claim pruned.has_descent_of(event.family.parents)

  order = standard_order(event.particles, pruned.kept)
  if order.is_sorted() { return none }
  if refer_to_particles(event.extra_lines) { return :tags }
  sorted = pruned.reordered(order) else return :scattered_parents
  proof ancestry.reordering_keeps_descent(sorted, pruned, order, event.family.parents)
  pruned = sorted
  none
}

fn write(event: Event, pruned: Pruned, extra_lines: [List<u8>], edit output: List<u8>) {
  proved require pruned.parents.size == pruned.kept.size
  claim (old output).is_prefix_of(output)
  claim is_text_of(output[old output.size..], event, pruned, extra_lines)

  event.header.write(pruned.kept.size, edit output)
  spec var lines = Lines { items: [output[old output.size..output.size - 1]] }
  for at, particle in pruned.kept {
    invariant output == old output + joined(lines.items), lines.items.size == 1 + at
    invariant are_lines_of(lines.items, event, pruned)

    spec start = output.size
    event.particles[particle].write(pruned.parents[at], edit output)
    spec lines = Lines { items: lines.items + [output[start..output.size - 1]] }
  }

  write_lines(extra_lines, edit output)
}
