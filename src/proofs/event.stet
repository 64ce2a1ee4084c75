// Why an event that passes the checks would still pass them after pruning.
part of event

// The rules on parents hold of all ancestors.
spec fn may_descend(child: Role, ancestor: Role) -> Bool {
  child != :beam and ancestor != :final and (child != :incoming or ancestor == :beam)
}

proof fn ancestors_suit_role(event: Event, child: Int, ancestor: Int, steps: Int) {
  require 0 <= child < event.particles.size, 0 <= ancestor < event.particles.size
  decreases steps
  claim if descends_within(event.family.parents, child, ancestor, steps) {
    may_descend(event.particles[child].role, event.particles[ancestor].role)
  }

  if steps > 0 {
    span = event.family.parents[child]
    prove every parent in span.start..span.end {
      if descends_within(event.family.parents, parent, ancestor, steps - 1) {
        may_descend(event.particles[parent].role, event.particles[ancestor].role)
      }
    } by {
      ancestors_suit_role(event, parent, ancestor, steps - 1)
    }
  }
}

proof fn keeps_suitable_parents(event: Event, pruned: Pruned, child: Int) {
  require pruned.preserves(event.family.parents),
    keeps_all_but_intermediates(pruned.kept, event.particles)
  require 0 <= child < pruned.kept.size

  spec role = event.particles[pruned.kept[child]].role
  spec span = pruned.parents[child]
  claim suits_role(particles_at(event.particles, pruned.kept), role, span)

  prove every parent in span.start..span.end {
    may_descend(role, event.particles[pruned.kept[parent]].role)
  } by {
    ancestry.descends_from_parent(pruned.parents, child, parent)
    prove every steps: Steps {
      if descends_within(
        event.family.parents,
        pruned.kept[child],
        pruned.kept[parent],
        steps.count,
      ) {
        may_descend(role, event.particles[pruned.kept[parent]].role)
      }
    } by {
      ancestors_suit_role(event, pruned.kept[child], pruned.kept[parent], steps.count)
    }
  }

  prove if span.start < span.end {
    may_descend(role, event.particles[pruned.kept[span.start]].role)
  }

  if role is :intermediate | :final {
    ancestry.descends_from_a_root(event.family, pruned.kept[child])
    prove any root in 0..pruned.kept.size { descends(pruned.parents, child, root) }
  }
}

proof fn keeps_sum(particles: [Particle], kept: [Size], role: Role, axis: Int) {
  require role != :intermediate, 0 <= axis < 4, keeps_all_but_intermediates(kept, particles)
  require every at in kept { at < particles.size },
    every at in 1..kept.size { kept[at - 1] < kept[at] }
  decreases particles.size
  claim identical(sum_of(particles_at(particles, kept), role, axis), sum_of(particles, role, axis))

  if particles.size > 0 {
    last = particles.size - 1
    earlier = if kept.size > 0 and kept[kept.size - 1] == last {
      kept[..kept.size - 1]
    } else {
      kept
    }

    keeps_sum(particles[..last], earlier, role, axis)
  }
}
