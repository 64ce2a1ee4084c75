// Why pruning keeps descent. Each particle's new parents are its nearest kept ancestors, and the
// rest follows by induction on its rank.
part of ancestry

// Family's claims hold of the particles that have been placed so far.
spec fn is_partly_ordered(parents: [Span], is_placed: [Bool], order: [Size], rank: [Int]) -> Bool {
  is_placed.size == parents.size
    and rank.size == parents.size
    and (every at, particle in order {
      particle < parents.size and is_placed[particle] and rank[particle] == at
    })
    and every child, span in parents {
      span.end <= parents.size
        and if is_placed[child] {
          0 <= rank[child] < order.size
            and order[rank[child]] == child
            and every parent in span.start..span.end {
              is_placed[parent] and rank[parent] < rank[child]
            }
        }
    }
}

// The particle has no place yet, and all its parents have one.
spec fn is_ready(parents: [Span], is_placed: [Bool], particle: Int) -> Bool {
  0 <= particle < parents.size
    and is_placed.size == parents.size
    and parents[particle].end <= parents.size
    and not is_placed[particle]
    and every parent in parents[particle].start..parents[particle].end { is_placed[parent] }
}

proof fn some_particle_is_ready(parents: [Span], rank: [Int], is_placed: [Bool], waiting: Int) {
  require is_placed.size == parents.size, 0 <= waiting < parents.size, not is_placed[waiting]
  decreases if is_ranked(parents, rank) { rank[waiting] } else { 0 }
  claim if is_ranked(parents, rank) {
    any particle in 0..parents.size { is_ready(parents, is_placed, particle) }
  }

  if is_ranked(parents, rank) and not is_ready(parents, is_placed, waiting) {
    prove every parent in parents[waiting].start..parents[waiting].end {
      is_placed[parent]
        or any particle in 0..parents.size { is_ready(parents, is_placed, particle) }
    } by {
      if not is_placed[parent] { some_particle_is_ready(parents, rank, is_placed, parent) }
    }
  }
}

spec fn covers(spans: [Span], number: Int) -> Bool {
  any span in spans { span.has(number) }
}

// The spans are in order, none is empty, and no two touch.
spec fn are_apart(spans: [Span]) -> Bool {
  every later in 0..spans.size {
    spans[later].start < spans[later].end
      and every earlier in 0..later { spans[earlier].end < spans[later].start }
  }
}

// `kept` lists the kept particles below `limit` in order, and `new_numbers` says where each is.
spec fn is_numbered(is_kept: [Bool], kept: [Size], new_numbers: [Size], limit: Int) -> Bool {
  new_numbers.size == is_kept.size
    and limit <= is_kept.size
    and (every later in 0..kept.size {
      every earlier in 0..later { kept[earlier] < kept[later] }
    })
    and (every number, particle in kept {
      particle < limit and is_kept[particle] and new_numbers[particle] == number
    })
    and every particle in 0..limit {
      if is_kept[particle] {
        new_numbers[particle] < kept.size and kept[new_numbers[particle]] == particle
      }
    }
}

spec fn Family.is_or_leads_to(self, is_kept: [Bool], parent: Int, ancestor: Int) -> Bool {
  0 <= parent < is_kept.size
    and if is_kept[parent] { parent == ancestor } else { @is_nearest(is_kept, parent, ancestor) }
}

// The spans have just the child's nearest kept ancestors, by their new numbers.
spec fn Family.are_nearest(self, is_kept: [Bool], kept: [Size], child: Int, spans: [Span]) -> Bool {
  (every span in spans { span.end <= kept.size }) and every number in 0..kept.size {
    covers(spans, number) == @is_nearest(is_kept, child, kept[number])
  }
}

spec fn Family.is_start_of_gap(self, is_kept: [Bool], child: Int) -> Bool {
  0 <= child < @parents.size
    and is_kept.size == @parents.size
    and @is_unwritable(is_kept, child)
    and @parents[child].end - @parents[child].start >= 2
    and any parent in @parents[child].start..@parents[child].end { not is_kept[parent] }
}

proof fn nearest_is_kept(family: Family, is_kept: [Bool], child: Int, ancestor: Int) {
  require 0 <= child < family.parents.size, is_kept.size == family.parents.size
  decreases family.rank[child]
  claim if family.is_nearest(is_kept, child, ancestor) {
    0 <= ancestor < is_kept.size and is_kept[ancestor]
  }

  prove every parent in family.parents[child].start..family.parents[child].end {
    if family.is_nearest(is_kept, parent, ancestor) {
      0 <= ancestor < is_kept.size and is_kept[ancestor]
    }
  } by {
    nearest_is_kept(family, is_kept, parent, ancestor)
  }
}

proof fn gap_shows_in_spans(
  family: Family,
  is_kept: [Bool],
  kept: [Size],
  new_numbers: [Size],
  child: Int,
  spans: [Span],
) {
  require 0 <= child < family.parents.size, is_kept.size == family.parents.size
  require is_numbered(is_kept, kept, new_numbers, is_kept.size)
  require family.are_nearest(is_kept, kept, child, spans), are_apart(spans)
  claim family.has_gap(is_kept, child) == (spans.size > 1)

  if spans.size > 1 {
    prove covers(spans, spans[0].start)
      and covers(spans, spans[1].start)
      and not covers(spans, spans[0].end)
  } else {
    prove every one in 0..is_kept.size {
      family.is_nearest(is_kept, child, one)
        == (is_kept[one] and spans.size == 1 and spans[0].has(new_numbers[one]))
    } by {
      nearest_is_kept(family, is_kept, child, one)
    }
  }
}

// A gap takes a removed parent, and a lone parent can only pass one on.
proof fn gap_has_a_cause(family: Family, is_kept: [Bool], child: Int) {
  require 0 <= child < family.parents.size, is_kept.size == family.parents.size
  require family.has_gap(is_kept, child)

  spec span = family.parents[child]
  claim any parent in span.start..span.end { not is_kept[parent] }
  claim span.end - span.start >= 2 or family.has_gap(is_kept, span.start)
}

spec data Reconnection {
  family: Family,
  is_kept: List<Bool>,
  kept: List<Size>,
  new_numbers: List<Size>,
  new_parents: List<Span>,
}

spec fn Reconnection.is_finished(self) -> Bool {
  @is_kept.size == @family.parents.size
    and is_numbered(@is_kept, @kept, @new_numbers, @is_kept.size)
    and @new_parents.size == @kept.size
    and every number, particle in @kept {
      @family.are_nearest(@is_kept, @kept, particle, [@new_parents[number]])
    }
}

// Whether `ancestor` is among the child's nearest kept ancestors, or is within `steps` of one.
spec fn Reconnection.leads_to(self, child: Int, ancestor: Int, steps: Int) -> Bool {
  any one in 0..@kept.size {
    @family.is_nearest(@is_kept, child, @kept[one])
      and (one == ancestor or descends_within(@new_parents, one, ancestor, steps))
  }
}

proof fn new_parents_are_nearest(r: Reconnection, child: Int, ancestor: Int, steps: Int) {
  require r.is_finished(), 0 <= child < r.kept.size, steps > 0
  claim descends_within(r.new_parents, child, ancestor, steps)
    == r.leads_to(r.kept[child], ancestor, steps - 1)
}

proof fn nearest_leads_to_ancestors(
  r: Reconnection,
  child: Int,
  ancestor: Int,
  old_steps: Int,
  new_steps: Int,
) {
  require r.is_finished(), 0 <= child < r.family.rank.size, 0 <= ancestor < r.kept.size
  require old_steps > r.family.rank[child], new_steps >= r.family.rank[child]
  decreases r.family.rank[child]
  claim descends_within(r.family.parents, child, r.kept[ancestor], old_steps)
    == r.leads_to(child, ancestor, new_steps)

  span = r.family.parents[child]
  prove every parent in span.start..span.end {
    (parent == r.kept[ancestor]
        or descends_within(r.family.parents, parent, r.kept[ancestor], old_steps - 1))
      == any one in 0..r.kept.size {
        r.family.is_or_leads_to(r.is_kept, parent, r.kept[one])
          and (one == ancestor or descends_within(r.new_parents, one, ancestor, new_steps))
      }
  } by {
    if r.is_kept[parent] {
      // A kept parent takes a step of the new chain too, and a removed one doesn't.
      nearest_leads_to_ancestors(r, parent, ancestor, old_steps - 1, new_steps - 1)

      // That step leads from the parent to its own nearest kept ancestors.
      new_parents_are_nearest(r, r.new_numbers[parent], ancestor, new_steps)
    } else {
      nearest_leads_to_ancestors(r, parent, ancestor, old_steps - 1, new_steps)
    }
  }
}

proof fn more_steps_lose_nothing(
  parents: [Span],
  child: Int,
  ancestor: Int,
  steps: Int,
  more: Int,
) {
  require steps <= more
  decreases steps
  claim if descends_within(parents, child, ancestor, steps) {
    descends_within(parents, child, ancestor, more)
  }

  if steps > 0 and 0 <= child < parents.size {
    prove every parent in parents[child].start..parents[child].end {
      if descends_within(parents, parent, ancestor, steps - 1) {
        descends_within(parents, parent, ancestor, more - 1)
      }
    } by {
      more_steps_lose_nothing(parents, parent, ancestor, steps - 1, more - 1)
    }
  }
}

proof fn chain_shows_descent(parents: [Span], child: Int, ancestor: Int, steps: Steps) {
  claim if descends_within(parents, child, ancestor, steps.count) {
    descends(parents, child, ancestor)
  }
}

proof fn keeps_descent_of(r: Reconnection, a: Int, b: Int) {
  require r.is_finished(), 0 <= a < r.kept.size, 0 <= b < r.kept.size
  claim descends(r.new_parents, a, b) == descends(r.family.parents, r.kept[a], r.kept[b])

  prove every steps: Steps {
    (if descends_within(r.new_parents, a, b, steps.count) {
      descends(r.family.parents, r.kept[a], r.kept[b])
    })
      and if descends_within(r.family.parents, r.kept[a], r.kept[b], steps.count) {
        descends(r.new_parents, a, b)
      }
  } by {
    enough = max(steps.count, r.family.rank[r.kept[a]] + 1)
    more_steps_lose_nothing(r.new_parents, a, b, steps.count, enough)
    more_steps_lose_nothing(r.family.parents, r.kept[a], r.kept[b], steps.count, enough)
    nearest_leads_to_ancestors(r, r.kept[a], b, enough, enough - 1)
    new_parents_are_nearest(r, a, b, enough)
    prove descends_within(r.new_parents, a, b, enough)
      == descends_within(r.family.parents, r.kept[a], r.kept[b], enough)
    chain_shows_descent(r.new_parents, a, b, Steps { count: enough })
    chain_shows_descent(r.family.parents, r.kept[a], r.kept[b], Steps { count: enough })
  }
}

proof fn keeps_descent(r: Reconnection) {
  require r.is_finished()
  claim every a in 0..r.kept.size {
    every b in 0..r.kept.size {
      descends(r.new_parents, a, b) == descends(r.family.parents, r.kept[a], r.kept[b])
    }
  } by {
    keeps_descent_of(r, a, b)
  }
}

proof fn ancestors_rank_lower(parents: [Span], rank: [Int], child: Int, ancestor: Int, steps: Int) {
  require is_ranked(parents, rank)
  decreases steps
  claim if descends_within(parents, child, ancestor, steps) {
    0 <= ancestor < rank.size and rank[ancestor] < rank[child]
  }

  if steps > 0 and 0 <= child < parents.size {
    prove every parent in parents[child].start..parents[child].end {
      if descends_within(parents, parent, ancestor, steps - 1) {
        0 <= ancestor < rank.size and rank[ancestor] < rank[parent]
      }
    } by {
      ancestors_rank_lower(parents, rank, parent, ancestor, steps - 1)
    }
  }
}

pub proof fn descends_from_parent(parents: [Span], child: Int, parent: Int) {
  require 0 <= child < parents.size, parents[child].has(parent)
  claim descends(parents, child, parent)

  chain_shows_descent(parents, child, parent, Steps { count: 1 })
}

proof fn descends_through_parent(parents: [Span], child: Int, parent: Int, ancestor: Int) {
  require 0 <= child < parents.size, parents[child].has(parent)
  claim if descends(parents, parent, ancestor) { descends(parents, child, ancestor) }

  prove every steps: Steps {
    if descends_within(parents, parent, ancestor, steps.count) {
      descends(parents, child, ancestor)
    }
  } by {
    chain_shows_descent(parents, child, ancestor, Steps { count: steps.count + 1 })
  }
}

// A particle that has a parent descends from one that has none.
pub proof fn descends_from_a_root(family: Family, child: Int) {
  require 0 <= child < family.parents.size, family.parents[child].start < family.parents[child].end
  decreases family.rank[child]
  claim any root, span in family.parents {
    span.start == span.end and descends(family.parents, child, root)
  }

  parent = family.parents[child].start
  descends_from_parent(family.parents, child, parent)
  if family.parents[parent].start < family.parents[parent].end {
    descends_from_a_root(family, parent)
    prove every root in 0..family.parents.size {
      if descends(family.parents, parent, root) { descends(family.parents, child, root) }
    } by {
      descends_through_parent(family.parents, child, parent, root)
    }
  }
}

proof fn descends_by_a_parent(parents: [Span], child: Int, ancestor: Int) {
  require 0 <= child < parents.size
  claim descends(parents, child, ancestor)
    == any parent in parents[child].start..parents[child].end {
      parent == ancestor or descends(parents, parent, ancestor)
    }

  span = parents[child]
  prove every parent in span.start..span.end {
    if parent == ancestor or descends(parents, parent, ancestor) {
      descends(parents, child, ancestor)
    }
  } by {
    descends_from_parent(parents, child, parent)
    descends_through_parent(parents, child, parent, ancestor)
  }
}

proof fn descent_is_through_a_parent(parents: [Span], is_marked: [Bool], child: Int) {
  require 0 <= child < parents.size, parents[child].end <= is_marked.size
  claim descends_from_marked(parents, is_marked, child)
    == any parent in parents[child].start..parents[child].end {
      is_marked[parent] or descends_from_marked(parents, is_marked, parent)
    }

  prove every ancestor in 0..is_marked.size {
    descends(parents, child, ancestor) == any parent in parents[child].start..parents[child].end {
      parent == ancestor or descends(parents, parent, ancestor)
    }
  } by {
    descends_by_a_parent(parents, child, ancestor)
  }
}
