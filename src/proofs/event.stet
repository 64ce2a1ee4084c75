// Why an event that passes the checks would still pass them after pruning.
part of event

// The rules on parents hold of all ancestors.
spec fn may_descend(child: Role, ancestor: Role) -> Bool {
  child != :beam and ancestor != :final and (child != :incoming or ancestor == :beam)
}

proof fn ancestors_suit_role(event: Event, child: Int, ancestor: Int, steps: Int) {
  require 0 <= child < event.particles.size, 0 <= ancestor < event.particles.size
  decreases steps
  claim if descends_within(event.family.parents, child, ancestor, steps) {
    may_descend(event.particles[child].role, event.particles[ancestor].role)
  }

  if steps > 0 {
    span = event.family.parents[child]
    prove every parent in span.start..span.end {
      if descends_within(event.family.parents, parent, ancestor, steps - 1) {
        may_descend(event.particles[parent].role, event.particles[ancestor].role)
      }
    } by {
      ancestors_suit_role(event, parent, ancestor, steps - 1)
    }
  }
}

proof fn keeps_suitable_parents(event: Event, pruned: Pruned, child: Int) {
  require pruned.has_descent_of(event.family.parents),
    keeps_all_but_intermediates(pruned.kept, event.particles)
  require 0 <= child < pruned.kept.size

  spec role = event.particles[pruned.kept[child]].role
  spec span = pruned.parents[child]
  claim suits_role(particles_at(event.particles, pruned.kept), role, span)

  prove every parent in span.start..span.end {
    may_descend(role, event.particles[pruned.kept[parent]].role)
  } by {
    ancestry.descends_from_parent(pruned.parents, child, parent)
    prove every steps: Steps {
      if descends_within(
        event.family.parents,
        pruned.kept[child],
        pruned.kept[parent],
        steps.count,
      ) {
        may_descend(role, event.particles[pruned.kept[parent]].role)
      }
    } by {
      ancestors_suit_role(event, pruned.kept[child], pruned.kept[parent], steps.count)
    }
  }

  if role is :intermediate | :final {
    ancestry.descends_from_a_root(event.family, pruned.kept[child])
    prove any root in 0..pruned.kept.size { descends(pruned.parents, child, root) }
  }
}

proof fn keeps_remnant(event: Event, pruned: Pruned, at: Int) {
  require pruned.has_descent_of(event.family.parents),
    keeps_all_but_intermediates(pruned.kept, event.particles)
  require 0 <= at < pruned.kept.size
  claim is_remnant(particles_at(event.particles, pruned.kept), pruned.parents, at)
    == is_remnant(event.particles, event.family.parents, pruned.kept[at])
}

// The event's first `count` particles add up to the same as the first `kept_count` that are left.
spec fn has_same_sum(
  event: Event,
  pruned: Pruned,
  count: Int,
  kept_count: Int,
  role: Role,
  axis: Int,
) -> Bool {
  require pruned.preserves(event.family.parents)
  require 0 <= count <= event.particles.size, 0 <= kept_count <= pruned.kept.size, 0 <= axis < 4

  identical(
    sum_of(particles_at(event.particles, pruned.kept), pruned.parents, kept_count, role, axis),
    sum_of(event.particles, event.family.parents, count, role, axis),
  )
}

proof fn keeps_sum(
  event: Event,
  pruned: Pruned,
  count: Int,
  kept_count: Int,
  role: Role,
  axis: Int,
) {
  require pruned.preserves(event.family.parents),
    keeps_all_but_intermediates(pruned.kept, event.particles)
  require 0 <= count <= event.particles.size, 0 <= kept_count <= pruned.kept.size
  require role != :intermediate, 0 <= axis < 4
  require every at, particle in pruned.kept { (particle < count) == (at < kept_count) }
  decreases count
  claim has_same_sum(event, pruned, count, kept_count, role, axis)

  if kept_count > 0 and pruned.kept[kept_count - 1] == count - 1 {
    keeps_remnant(event, pruned, kept_count - 1)
    keeps_sum(event, pruned, count - 1, kept_count - 1, role, axis)
  } else if count > 0 {
    keeps_sum(event, pruned, count - 1, kept_count, role, axis)
  }
}

proof fn sum_ignores_remnants(
  one: [Particle],
  other: [Particle],
  parents: [Span],
  count: Int,
  role: Role,
  axis: Int,
) {
  require differ_only_in_remnants(one, other, parents), 0 <= count <= one.size, 0 <= axis < 4
  decreases count
  claim identical(
    sum_of(one, parents, count, role, axis),
    sum_of(other, parents, count, role, axis),
  )

  if count > 0 {
    sum_ignores_remnants(one, other, parents, count - 1, role, axis)
  }
}
