// Why pruning keeps descent. Each particle's new parents are the union of its old parents'
// stand-ins, and the rest follows by induction on its rank.
part of ancestry

// Family's claims hold of the particles that have been placed so far.
spec fn is_partly_ordered(parents: [Span], is_placed: [Bool], order: [Size], rank: [Int]) -> Bool {
  is_placed.size == parents.size
    and rank.size == parents.size
    and (every at, particle in order {
      particle < parents.size and is_placed[particle] and rank[particle] == at
    })
    and every child, span in parents {
      span.end <= parents.size
        and if is_placed[child] {
          0 <= rank[child] < order.size
            and order[rank[child]] == child
            and every parent in span.start..span.end {
              is_placed[parent] and rank[parent] < rank[child]
            }
        }
    }
}

// The particle has no place yet, and all its parents have one.
spec fn is_ready(parents: [Span], is_placed: [Bool], particle: Int) -> Bool {
  0 <= particle < parents.size
    and is_placed.size == parents.size
    and parents[particle].end <= parents.size
    and not is_placed[particle]
    and every parent in parents[particle].start..parents[particle].end { is_placed[parent] }
}

proof fn some_particle_is_ready(parents: [Span], rank: [Int], is_placed: [Bool], waiting: Int) {
  require is_placed.size == parents.size, 0 <= waiting < parents.size, not is_placed[waiting]
  decreases if is_ranked(parents, rank) { rank[waiting] } else { 0 }
  claim if is_ranked(parents, rank) {
    any particle in 0..parents.size { is_ready(parents, is_placed, particle) }
  }

  if is_ranked(parents, rank) and not is_ready(parents, is_placed, waiting) {
    prove every parent in parents[waiting].start..parents[waiting].end {
      is_placed[parent]
        or any particle in 0..parents.size { is_ready(parents, is_placed, particle) }
    } by {
      if not is_placed[parent] { some_particle_is_ready(parents, rank, is_placed, parent) }
    }
  }
}

spec fn is_union(joined: Span, spans: [Span]) -> Bool {
  (every particle in joined.start..joined.end {
    any span in spans { span.has(particle) }
  })
    and (every span in spans {
      span.start == span.end or (joined.start <= span.start and span.end <= joined.end)
    })
    and (joined.start < joined.end or joined.end == 0)
}

spec fn are_consecutive(spans: [Span]) -> Bool {
  (every span in spans { span.start < span.end })
    and every at in 1..spans.size { spans[at - 1].end == spans[at].start }
}

// `kept` lists the kept particles below `limit` in order, and each stands in for itself.
spec fn is_numbered(is_kept: [Bool], kept: [Size], stand_ins: [Span], limit: Int) -> Bool {
  stand_ins.size == is_kept.size
    and limit <= is_kept.size
    and (every span in stand_ins { span.end <= kept.size })
    and (every at in 1..kept.size { kept[at - 1] < kept[at] })
    and (every particle in 1..limit {
      if is_kept[particle - 1] and is_kept[particle] {
        stand_ins[particle - 1].end == stand_ins[particle].start
      }
    })
    and (every number, particle in kept {
      particle < limit and is_kept[particle] and stand_ins[particle].start == number
    })
    and every particle in 0..limit {
      if is_kept[particle] {
        stand_ins[particle].end == stand_ins[particle].start + 1
          and kept[stand_ins[particle].start] == particle
      }
    }
}

spec fn is_reconnected(
  parents: [Span],
  is_kept: [Bool],
  stand_ins: [Span],
  nearest: [Span],
  child: Int,
) -> Bool {
  0 <= child < parents.size
    and parents[child].end <= parents.size
    and is_kept.size == parents.size
    and stand_ins.size == parents.size
    and nearest.size == parents.size
    and is_union(nearest[child], stand_ins[parents[child].start..parents[child].end])
    and (is_kept[child] or stand_ins[child] == nearest[child])
}

spec data Reconnection {
  old_parents: List<Span>,
  rank: List<Int>,
  is_kept: List<Bool>,
  kept: List<Size>,
  stand_ins: List<Span>,
  nearest: List<Span>,
  new_parents: List<Span>,
}

spec fn Reconnection.is_finished(self) -> Bool {
  is_ranked(@old_parents, @rank)
    and @is_kept.size == @old_parents.size
    and @nearest.size == @old_parents.size
    and is_numbered(@is_kept, @kept, @stand_ins, @is_kept.size)
    and (every child in 0..@old_parents.size {
      is_reconnected(@old_parents, @is_kept, @stand_ins, @nearest, child)
    })
    and @new_parents.size == @kept.size
    and every number, particle in @kept { @new_parents[number] == @nearest[particle] }
}

// Whether `ancestor` is in the span, or is within `steps` of a particle that is.
spec fn leads_to(parents: [Span], span: Span, ancestor: Int, steps: Int) -> Bool {
  any one in span.start..span.end {
    one == ancestor or descends_within(parents, one, ancestor, steps)
  }
}

proof fn nearest_leads_to_ancestors(
  r: Reconnection,
  child: Int,
  ancestor: Int,
  old_steps: Int,
  new_steps: Int,
) {
  require r.is_finished(), 0 <= child < r.rank.size, 0 <= ancestor < r.kept.size
  require old_steps > r.rank[child], new_steps >= r.rank[child]
  decreases r.rank[child]
  claim descends_within(r.old_parents, child, r.kept[ancestor], old_steps)
    == leads_to(r.new_parents, r.nearest[child], ancestor, new_steps)

  span = r.old_parents[child]
  prove every parent in span.start..span.end {
    (parent == r.kept[ancestor]
        or descends_within(r.old_parents, parent, r.kept[ancestor], old_steps - 1))
      == leads_to(r.new_parents, r.stand_ins[parent], ancestor, new_steps)
  } by {
    if r.is_kept[parent] {
      nearest_leads_to_ancestors(r, parent, ancestor, old_steps - 1, new_steps - 1)
      number = r.stand_ins[parent].start
      prove r.new_parents[number] == r.nearest[parent]
    } else {
      nearest_leads_to_ancestors(r, parent, ancestor, old_steps - 1, new_steps)
    }
  }
}

proof fn more_steps_lose_nothing(
  parents: [Span],
  child: Int,
  ancestor: Int,
  steps: Int,
  more: Int,
) {
  require steps <= more
  decreases steps
  claim if descends_within(parents, child, ancestor, steps) {
    descends_within(parents, child, ancestor, more)
  }

  if steps > 0 and 0 <= child < parents.size {
    prove every parent in parents[child].start..parents[child].end {
      if descends_within(parents, parent, ancestor, steps - 1) {
        descends_within(parents, parent, ancestor, more - 1)
      }
    } by {
      more_steps_lose_nothing(parents, parent, ancestor, steps - 1, more - 1)
    }
  }
}

proof fn chain_shows_descent(parents: [Span], child: Int, ancestor: Int, steps: Steps) {
  claim if descends_within(parents, child, ancestor, steps.count) {
    descends(parents, child, ancestor)
  }
}

proof fn keeps_descent_of(r: Reconnection, a: Int, b: Int) {
  require r.is_finished(), 0 <= a < r.kept.size, 0 <= b < r.kept.size
  claim descends(r.new_parents, a, b) == descends(r.old_parents, r.kept[a], r.kept[b])

  prove every steps: Steps {
    (if descends_within(r.new_parents, a, b, steps.count) {
      descends(r.old_parents, r.kept[a], r.kept[b])
    })
      and if descends_within(r.old_parents, r.kept[a], r.kept[b], steps.count) {
        descends(r.new_parents, a, b)
      }
  } by {
    enough = max(steps.count, r.rank[r.kept[a]] + 1)
    more_steps_lose_nothing(r.new_parents, a, b, steps.count, enough)
    more_steps_lose_nothing(r.old_parents, r.kept[a], r.kept[b], steps.count, enough)
    nearest_leads_to_ancestors(r, r.kept[a], b, enough, enough - 1)
    prove descends_within(r.new_parents, a, b, enough)
      == descends_within(r.old_parents, r.kept[a], r.kept[b], enough)
    chain_shows_descent(r.new_parents, a, b, Steps { count: enough })
    chain_shows_descent(r.old_parents, r.kept[a], r.kept[b], Steps { count: enough })
  }
}

proof fn keeps_descent(r: Reconnection) {
  require r.is_finished()
  claim every a in 0..r.kept.size {
    every b in 0..r.kept.size {
      descends(r.new_parents, a, b) == descends(r.old_parents, r.kept[a], r.kept[b])
    }
  } by {
    keeps_descent_of(r, a, b)
  }
}

proof fn ancestors_rank_lower(parents: [Span], rank: [Int], child: Int, ancestor: Int, steps: Int) {
  require is_ranked(parents, rank)
  decreases steps
  claim if descends_within(parents, child, ancestor, steps) {
    0 <= ancestor < rank.size and rank[ancestor] < rank[child]
  }

  if steps > 0 and 0 <= child < parents.size {
    prove every parent in parents[child].start..parents[child].end {
      if descends_within(parents, parent, ancestor, steps - 1) {
        0 <= ancestor < rank.size and rank[ancestor] < rank[parent]
      }
    } by {
      ancestors_rank_lower(parents, rank, parent, ancestor, steps - 1)
    }
  }
}
