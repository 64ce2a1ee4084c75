// Who descends from whom in one event. Particles are numbered from 0 here, and from 1 in a file.
part proofs/ancestry

// The consecutive particles `start..end`, which leaves out `end`. A file can name a particle's
// parents only in this form.
pub data Span { start: Size, end: Size } where start <= end

pub const nobody = Span { start: 0, end: 0 }

pub fn Span.size(self) -> Size { @end - @start }

pub fn Span.is_empty(self) -> Bool { @start == @end }

pub spec fn Span.has(self, particle: Int) -> Bool { @start <= particle < @end }

pub spec data Steps { count: Int }

// Whether some chain of parents leads from `child` to `ancestor`.
pub spec fn descends(parents: [Span], child: Int, ancestor: Int) -> Bool {
  any steps: Steps { descends_within(parents, child, ancestor, steps.count) }
}

pub spec fn descends_within(parents: [Span], child: Int, ancestor: Int, steps: Int) -> Bool {
  decreases steps

  if steps <= 0 or not (0 <= child < parents.size) { return false }
  any parent in parents[child].start..parents[child].end {
    parent == ancestor or descends_within(parents, parent, ancestor, steps - 1)
  }
}

// Every parent exists, and has a lower rank than its child. Only a loop rules that out.
pub spec fn is_ranked(parents: [Span], rank: [Int]) -> Bool {
  rank.size == parents.size and every child, span in parents {
    rank[child] >= 0
      and span.end <= parents.size
      and every parent in span.start..span.end { rank[parent] < rank[child] }
  }
}

// The parents of each particle in an event, where nobody is their own ancestor.
pub type Family {
  pub readonly parents: List<Span>,
  order: List<Size>,           // Every particle, each after its parents.
  rank: ProofOnly<List<Int>>,  // Where each particle is in `order`.
}
  claim is_ranked(@parents, @rank)
  claim every particle, at in @rank { at < @order.size and @order[at] == particle }
  claim every at, particle in @order { particle < @rank.size and @rank[particle] == at }

// `particle` descends from itself, or from another that does.
pub data Loop { particle: Size }

pub proof fn nobody_is_their_own_ancestor(family: Family, particle: Int) {
  claim not descends(family.parents, particle, particle)

  prove every steps: Steps {
    not descends_within(family.parents, particle, particle, steps.count)
  } by {
    ancestors_rank_lower(family.parents, family.rank, particle, particle, steps.count)
  }
}

// A parent may be listed after its child, so this sweeps the event until everyone has a place. The
// usual event takes one sweep.
pub fn Family.of(take parents: List<Span>) -> Family {
  require parents.all(span => span.end <= parents.size)
  claim if succeeds { result.parents == old parents }
  claim every rank: List<Int> {
    if is_ranked(old parents, rank) { succeeds }
  }

  var order = List<Size>(), is_placed = List.filled(parents.size, false)
  spec var rank = List.filled(parents.size, 0)
  while is_placed.find(false) is some(waiting) {
    invariant is_partly_ordered(parents, is_placed, order, rank)

    placed_before = order.size
    for particle, span in parents {
      invariant is_partly_ordered(parents, is_placed, order, rank), order.size >= placed_before
      invariant order.size > placed_before or not is_placed[waiting]
      invariant order.size > placed_before
        or every passed in 0..particle { not is_ready(parents, is_placed, passed) }

      if not is_placed[particle] and not is_placed[span.start..span.end].has(false) {
        is_placed[particle] = true
        spec rank[particle] = order.size
        order.push(particle)
      }
    }

    if order.size == placed_before {
      prove every other: List<Int> { not is_ranked(parents, other) } by {
        some_particle_is_ready(parents, other, is_placed, waiting)
      }

      fail Loop { particle: waiting }
    }
  }

  Family { parents, order, rank: proof_only(rank) }
}

// An event after pruning.
pub data Pruned {
  kept: List<Size>,     // The old number of each particle that's left.
  parents: List<Span>,  // Their parents, by the new numbers.
}

// The particles that are left are distinct ones of the event's, in their old order, and one of them
// descends from another exactly when it did before.
pub spec fn Pruned.preserves(self, original: [Span]) -> Bool {
  @parents.size == @kept.size
    and (every particle in @kept { particle < original.size })
    and (every at in 1..@kept.size { @kept[at - 1] < @kept[at] })
    and (every span in @parents { span.end <= @kept.size })
    and every a in 0..@kept.size {
      every b in 0..@kept.size {
        descends(@parents, a, b) == descends(original, @kept[a], @kept[b])
      }
    }
}

pub spec fn is_one_of_several(parents: [Span], parent: Int) -> Bool {
  any span in parents { span.has(parent) and span.end - span.start >= 2 }
}

// Removes the particles that aren't wanted, and gives each of the others its nearest remaining
// ancestors as parents. Where those aren't consecutive, no file could name them, so that particle's
// own parents stay too.
pub fn Family.prune(self, wanted: [Bool]) -> Pruned {
  require wanted.size == @parents.size
  claim result.preserves(@parents)
  claim every particle in 0..wanted.size {
    if wanted[particle] { result.kept.has(particle) }
  }

  // So a chain of decays, where each particle has one parent, is always pruned in full.
  claim every particle in result.kept { wanted[particle] or is_one_of_several(@parents, particle) }
  claim terminates

  var is_kept = copy wanted
  loop {
    invariant every particle in 0..wanted.size {
      if wanted[particle] { is_kept[particle] }
    }

    invariant every particle in 0..wanted.size {
      if is_kept[particle] { wanted[particle] or is_one_of_several(@parents, particle) }
    }

    decreases is_kept.count(stays => not stays)

    match @reconnect(is_kept) {
      :done(pruned) => return pruned
      :scattered(particle) => keep_all(edit is_kept, @parents[particle])
    }
  }
}

fn keep_all(edit is_kept: [Bool], span: Span) {
  require span.end <= is_kept.size
  claim every at in 0..is_kept.size { is_kept[at] == ((old is_kept)[at] or span.has(at)) }
  claim if any at in span.start..span.end { not (old is_kept)[at] } {
    is_kept.count(stays => not stays) < (old is_kept).count(stays => not stays)
  }

  for particle in span.start..span.end { is_kept[particle] = true }
}

// `scattered` names a particle whose nearest kept ancestors aren't consecutive.
type Attempt = done(Pruned) | scattered(Size)

fn Family.reconnect(self, is_kept: [Bool]) -> Attempt {
  require is_kept.size == @parents.size
  claim if result is :done(pruned) { pruned.preserves(@parents) }
  claim if result is :done(pruned) {
    every particle in 0..is_kept.size { pruned.kept.has(particle) == is_kept[particle] }
  }

  claim if result is :scattered(child) {
    child < @parents.size
      and @parents[child].end - @parents[child].start >= 2
      and any parent in @parents[child].start..@parents[child].end { not is_kept[parent] }
  }

  // `stand_ins` has what takes each particle's place as a parent: itself under its new number if
  // it's kept, and otherwise its nearest kept ancestors.
  var kept = List<Size>(), stand_ins = List.filled(is_kept.size, nobody)
  for particle in 0..is_kept.size {
    invariant is_numbered(is_kept, kept, stand_ins, particle)

    if is_kept[particle] {
      stand_ins[particle] = Span { start: kept.size, end: kept.size + 1 }
      kept.push(particle)
    }
  }

  var nearest = List.filled(is_kept.size, nobody)
  for at, particle in @order {
    invariant is_numbered(is_kept, kept, stand_ins, is_kept.size)
    invariant every done in 0..is_kept.size {
      if @rank[done] < at { is_reconnected(@parents, is_kept, stand_ins, nearest, done) }
    }

    parents = @parents[particle]
    joined = join(stand_ins[parents.start..parents.end]) else return :scattered(particle)
    nearest[particle] = joined
    if not is_kept[particle] { stand_ins[particle] = joined }
  }

  parents = kept.map(particle => nearest[particle])
  proof keeps_descent(Reconnection {
    old_parents: @parents,
    rank: @rank,
    is_kept,
    kept,
    stand_ins,
    nearest,
    new_parents: parents,
  })

  :done(Pruned { kept, parents })
}

// Returns the span that has just the particles in `spans`, or none if they leave a gap.
fn join(spans: [Span]) -> Span? {
  claim if result is some(joined) { is_union(joined, spans) }
  claim if spans.size <= 1 or are_consecutive(spans) { result is not none }

  sorted = spans.sorted_by(span => span.start)
  proof if are_consecutive(spans) {
    permutation_sorted(sorted, spans, (a, b) => a.start < b.start)
  }

  var joined = nobody
  for at, span in sorted {
    invariant is_union(joined, sorted[..at])

    if span.is_empty() { continue }
    if joined.is_empty() { joined = span }
    if span.start > joined.end { return none }
    joined.end = max(joined.end, span.end)
  }

  joined
}
