// Who descends from whom in one event. Particles are numbered from 0 here, and from 1 in a file.
part proofs/ancestry, proofs/reordering

// The consecutive particles `start..end`, which leaves out `end`. A file can name a particle's
// parents only in this form.
pub data Span { start: Size, end: Size } where start <= end

pub const nobody = Span { start: 0, end: 0 }

pub fn Span.size(self) -> Size { @end - @start }

pub fn Span.is_empty(self) -> Bool { @start == @end }

pub spec fn Span.has(self, particle: Int) -> Bool { @start <= particle < @end }

pub spec data Steps { count: Int }

// Whether some chain of parents leads from `child` to `ancestor`.
pub spec fn descends(parents: [Span], child: Int, ancestor: Int) -> Bool {
  any steps: Steps { descends_within(parents, child, ancestor, steps.count) }
}

pub spec fn descends_within(parents: [Span], child: Int, ancestor: Int, steps: Int) -> Bool {
  decreases steps

  if steps <= 0 or not (0 <= child < parents.size) { return false }
  any parent in parents[child].start..parents[child].end {
    parent == ancestor or descends_within(parents, parent, ancestor, steps - 1)
  }
}

// Every parent exists, and has a lower rank than its child. Only a loop rules that out.
pub spec fn is_ranked(parents: [Span], rank: [Int]) -> Bool {
  rank.size == parents.size and every child, span in parents {
    rank[child] >= 0
      and span.end <= parents.size
      and every parent in span.start..span.end { rank[parent] < rank[child] }
  }
}

// The parents of each particle in an event, where nobody is their own ancestor.
pub type Family {
  pub readonly parents: List<Span>,
  order: List<Size>,           // Every particle, each after its parents.
  rank: ProofOnly<List<Int>>,  // Where each particle is in `order`.
}
  claim is_ranked(@parents, @rank)
  claim every particle, at in @rank { at < @order.size and @order[at] == particle }
  claim every at, particle in @order { particle < @rank.size and @rank[particle] == at }

// `particle` descends from itself, or from another that does.
pub data Loop { particle: Size }

pub proof fn nobody_is_their_own_ancestor(family: Family, particle: Int) {
  claim not descends(family.parents, particle, particle)

  prove every steps: Steps {
    not descends_within(family.parents, particle, particle, steps.count)
  } by {
    ancestors_rank_lower(family.parents, family.rank, particle, particle, steps.count)
  }
}

// A parent may be listed after its child, so this sweeps the event until everyone has a place. The
// usual event takes one sweep.
pub fn Family.of(take parents: List<Span>) -> Family {
  require parents.all(span => span.end <= parents.size)
  claim if succeeds { result.parents == old parents }
  claim every rank: List<Int> {
    if is_ranked(old parents, rank) { succeeds }
  }

  var order = List<Size>(), is_placed = List.filled(parents.size, false)
  spec var rank = List.filled(parents.size, 0)
  while is_placed.find(false) is some(waiting) {
    placed_before = order.size
    for particle, span in parents {
      invariant is_partly_ordered(parents, is_placed, order, rank), order.size >= placed_before
      invariant order.size > placed_before or not is_placed[waiting]
      invariant order.size > placed_before
        or every passed in 0..particle { not is_ready(parents, is_placed, passed) }

      if not is_placed[particle] and not is_placed[span.start..span.end].has(false) {
        is_placed[particle] = true
        spec rank[particle] = order.size
        order.push(particle)
      }
    }

    if order.size == placed_before {
      prove every other: List<Int> { not is_ranked(parents, other) } by {
        some_particle_is_ready(parents, other, is_placed, waiting)
      }

      fail Loop { particle: waiting }
    }
  }

  Family { parents, order, rank: proof_only(rank) }
}

// Says of each particle whether it descends from a marked one.
pub fn Family.descendants_of(self, is_marked: [Bool]) -> List<Bool> {
  require is_marked.size == @parents.size
  claim result.size == @parents.size
  claim every particle in 0..@parents.size {
    result[particle] == descends_from_marked(@parents, is_marked, particle)
  }

  var is_descendant = List.filled(@parents.size, false)
  for at, particle in @order {
    invariant every done in 0..@parents.size {
      if @rank[done] < at {
        is_descendant[done] == descends_from_marked(@parents, is_marked, done)
      }
    }

    span = @parents[particle]
    proof descent_is_through_a_parent(@parents, is_marked, particle)
    is_descendant[particle] =
      is_marked[span.start..span.end].has(true) or is_descendant[span.start..span.end].has(true)
  }

  is_descendant
}

pub spec fn descends_from_marked(parents: [Span], is_marked: [Bool], child: Int) -> Bool {
  any ancestor in 0..is_marked.size { is_marked[ancestor] and descends(parents, child, ancestor) }
}

// An event after pruning.
pub data Pruned {
  kept: List<Size>,     // The old number of each particle that's left.
  parents: List<Span>,  // Their parents, by the new numbers.
}

// The particles that are left are distinct ones of the event's, in their old order, and one of them
// descends from another exactly when it did before.
pub spec fn Pruned.preserves(self, original: [Span]) -> Bool {
  @has_descent_of(original) and every at in 1..@kept.size { @kept[at - 1] < @kept[at] }
}

// Whatever their order, one of the particles descends from another exactly when it did before.
pub spec fn Pruned.has_descent_of(self, original: [Span]) -> Bool {
  @parents.size == @kept.size
    and (every particle in @kept { particle < original.size })
    and (every span in @parents { span.end <= @kept.size })
    and every a in 0..@kept.size {
      every b in 0..@kept.size {
        descends(@parents, a, b) == descends(original, @kept[a], @kept[b])
      }
    }
}

// `order` has each number below `count` just once.
pub spec fn is_order(order: [Size], count: Int) -> Bool {
  order.size == count
    and (every at, particle in order {
      particle < count and every earlier in 0..at { order[earlier] != particle }
    })
    and every particle in 0..count {
      any one in order { one == particle }
    }
}

// It has the other's particles in this order, and each has the same ones as its parents.
pub spec fn Pruned.is_reordering_of(self, other: Pruned, order: [Size]) -> Bool {
  is_order(order, other.kept.size)
    and other.parents.size == order.size
    and @kept.size == order.size
    and @parents.size == order.size
    and every at, particle in order {
      @kept[at] == other.kept[particle]
        and is_renumbered(@parents[at], other.parents[particle], order)
    }
}

spec fn is_renumbered(new: Span, original: Span, order: [Size]) -> Bool {
  new.end <= order.size and every at, particle in order { new.has(at) == original.has(particle) }
}

// In this order, a stranger comes between two of the span's particles.
pub spec fn Span.is_parted_by(self, order: [Size]) -> Bool {
  any at, stranger in order {
    not @has(stranger)
      and (any lower in 0..at { @has(order[lower]) })
      and any higher in at + 1..order.size { @has(order[higher]) }
  }
}

// Lists the particles in another order, where `order` says which goes on each line. Returns none if
// that would put a stranger between a particle's parents, since no span could name them.
pub fn Pruned.reordered(self, order: [Size]) -> Pruned? {
  proved require is_order(order, @kept.size), @parents.size == @kept.size
  proved require every span in @parents { span.end <= @kept.size }
  claim (result is none) == any span in @parents { span.is_parted_by(order) }
  claim if result is some(moved) { moved.is_reordering_of(self, order) }

  var new_numbers = List.filled(order.size, Size(0))
  for number, particle in order {
    invariant every done in 0..number { new_numbers[order[done]] == done }

    new_numbers[particle] = number
  }

  var parents = List<Span>()
  for at, particle in order {
    invariant parents.size == at
    invariant every done in 0..at { is_renumbered(parents[done], @parents[order[done]], order) }

    parents.push(try @parents[particle].renumbered(proof_only(order), new_numbers))
  }

  Pruned { kept: order.map(particle => @kept[particle]), parents }
}

// Reordering changes nobody's descent.
pub proof fn reordering_keeps_descent(
  moved: Pruned,
  pruned: Pruned,
  order: [Size],
  original: [Span],
) {
  require moved.is_reordering_of(pruned, order), pruned.has_descent_of(original)
  claim moved.has_descent_of(original)

  prove every a in 0..order.size {
    every b in 0..order.size {
      descends(moved.parents, a, b) == descends(pruned.parents, order[a], order[b])
    }
  } by {
    prove every steps: Steps {
      descends_within(moved.parents, a, b, steps.count)
        == descends_within(pruned.parents, order[a], order[b], steps.count)
    } by {
      reordering_keeps_chains(moved, pruned, order, a, b, steps.count)
    }
  }
}

// Returns none unless the new numbers of the span's particles are consecutive, in any order.
fn Span.renumbered(self, order: ProofOnly<List<Size>>, new_numbers: [Size]) -> Span? {
  proved require are_inverse(order, new_numbers), @end <= order.size
  claim if result is some(span) { is_renumbered(span, self, order) } else { @is_parted_by(order) }

  numbers = new_numbers[@start..@end]
  start = numbers.min() else return nobody
  proof fills_its_span(self, order, new_numbers, start)
  if numbers.any(number => number - start >= numbers.size) { return none }
  Span { start, end: start + numbers.size }
}

pub spec fn is_one_of_several(parents: [Span], parent: Int) -> Bool {
  any span in parents { span.has(parent) and span.end - span.start >= 2 }
}

// `ancestor` is kept, and some chain of parents leads to it through removed particles alone.
pub spec fn Family.is_nearest(self, is_kept: [Bool], child: Int, ancestor: Int) -> Bool {
  decreases @rank.get(child) else 0

  if not (0 <= child < @parents.size and is_kept.size == @parents.size) { return false }
  any parent in @parents[child].start..@parents[child].end {
    if is_kept[parent] { parent == ancestor } else { @is_nearest(is_kept, parent, ancestor) }
  }
}

// The child's nearest kept ancestors have a kept stranger between them, so no span could name them.
pub spec fn Family.has_gap(self, is_kept: [Bool], child: Int) -> Bool {
  opaque

  any stranger in 0..is_kept.size {
    is_kept[stranger]
      and not @is_nearest(is_kept, child, stranger)
      and (any lower in 0..stranger { @is_nearest(is_kept, child, lower) })
      and any higher in stranger + 1..is_kept.size { @is_nearest(is_kept, child, higher) }
  }
}

// The particle has a gap, and is either kept or passes it on to one that is.
pub spec fn Family.is_unwritable(self, is_kept: [Bool], particle: Int) -> Bool {
  decreases @order.size - (@rank.get(particle) else 0)

  if not (0 <= particle < @parents.size and is_kept.size == @parents.size) { return false }
  @has_gap(is_kept, particle)
    and (is_kept[particle] or any child in 0..@parents.size {
      @parents[child].has(particle) and @is_unwritable(is_kept, child)
    })
}

// For each particle, whether it's wanted or is a parent of one of `children`.
pub spec fn Family.with_parents_of(self, wanted: [Bool], children: [Size]) -> [Bool] {
  range_list(0, wanted.size).map(
    particle => wanted[particle]
      or any child in children { child < @parents.size and @parents[child].has(particle) }
  )
}

pub spec data Reasons { particles: List<Size> }

// Each of the reasons was unwritable with just the wanted particles and the earlier reasons'
// parents.
pub spec fn Family.are_forced(self, wanted: [Bool], reasons: [Size]) -> Bool {
  every at, particle in reasons {
    @is_unwritable(@with_parents_of(wanted, reasons[..at]), particle)
  }
}

// Starting from the wanted particles, others were only added as the parents of an unwritable one.
pub spec fn Family.keeps_only_needed(self, wanted: [Bool], kept: [Size]) -> Bool {
  opaque

  any reasons: Reasons {
    @are_forced(wanted, reasons.particles) and every particle in 0..wanted.size {
      kept.has(particle) == @with_parents_of(wanted, reasons.particles)[particle]
    }
  }
}

// Removes the particles that aren't wanted, and gives each of the others its nearest remaining
// ancestors as parents. Where those aren't consecutive, no file could name them, so the parents of
// the particle where that gap starts stay too.
pub fn Family.prune(self, wanted: [Bool]) -> Pruned {
  require wanted.size == @parents.size
  claim result.preserves(@parents)
  claim every particle in 0..wanted.size {
    if wanted[particle] { result.kept.has(particle) }
  }

  // So a chain of decays, where each particle has one parent, is always pruned in full.
  claim every particle in result.kept { wanted[particle] or is_one_of_several(@parents, particle) }
  claim @keeps_only_needed(wanted, result.kept)

  // If the wanted particles can be written by themselves, no other stays.
  claim if every particle in 0..wanted.size {
    not (wanted[particle] and @has_gap(wanted, particle))
  } {
    every particle in result.kept { wanted[particle] }
  }

  claim terminates

  var is_kept = copy wanted
  spec var reasons = Reasons { particles: [] }
  loop {
    invariant is_kept == @with_parents_of(wanted, reasons.particles)
    invariant @are_forced(wanted, reasons.particles)

    invariant every particle in 0..wanted.size {
      if is_kept[particle] { wanted[particle] or is_one_of_several(@parents, particle) }
    }

    decreases is_kept.count(stays => not stays)

    match @reconnect(is_kept) {
      :done(pruned) => return pruned
      :scattered(particle) => {
        keep_all(edit is_kept, @parents[particle])
        spec reasons = Reasons { particles: reasons.particles + [particle] }
      }
    }
  }
}

fn keep_all(edit is_kept: [Bool], span: Span) {
  require span.end <= is_kept.size
  claim every at in 0..is_kept.size { is_kept[at] == ((old is_kept)[at] or span.has(at)) }
  claim if any at in span.start..span.end { not (old is_kept)[at] } {
    is_kept.count(stays => not stays) < (old is_kept).count(stays => not stays)
  }

  for particle in span.start..span.end { is_kept[particle] = true }
}

// `scattered` names a particle whose own parents have to stay.
type Attempt = done(Pruned) | scattered(Size)

fn Family.reconnect(self, is_kept: [Bool]) -> Attempt {
  require is_kept.size == @parents.size
  claim if result is :done(pruned) { pruned.preserves(@parents) }
  claim if result is :done(pruned) {
    every particle in 0..is_kept.size { pruned.kept.has(particle) == is_kept[particle] }
  }

  claim if result is :scattered(child) { @is_start_of_gap(is_kept, child) }
  claim if result is :scattered(_) {
    any particle in 0..is_kept.size { is_kept[particle] and @has_gap(is_kept, particle) }
  }

  var kept = List<Size>(), new_numbers = List.filled(is_kept.size, Size(0))
  for particle in 0..is_kept.size {
    invariant is_numbered(is_kept, kept, new_numbers, particle)

    new_numbers[particle] = kept.size
    if is_kept[particle] { kept.push(particle) }
  }

  // `stand_ins` has what takes a removed particle's place as a parent, which is its nearest kept
  // ancestors. Those needn't be consecutive, since a child's other parents may fill the gaps.
  var stand_ins = List.filled(is_kept.size, List<Span>())
  var parents = List.filled(kept.size, nobody)
  var found = List<Span>(), nearest = List<Span>()  // These are reused, to save allocating.
  for at, particle in @order {
    invariant every done in 0..is_kept.size {
      if @rank[done] < at {
        if is_kept[done] {
          @are_nearest(is_kept, kept, done, [parents[new_numbers[done]]])
        } else {
          @are_nearest(is_kept, kept, done, stand_ins[done])
            and (stand_ins[done].size > 1) == @has_gap(is_kept, done)
        }
      }
    }

    invariant every one in 0..is_kept.size {
      if is_kept[one] { stand_ins[one].size == 0 }
    }

    invariant every one in 0..is_kept.size {
      if not is_kept[one] {
        every span in stand_ins[one] { span.start < span.end }
      }
    }

    found.clear()
    for parent in @parents[particle].start..@parents[particle].end {
      invariant every span in found { span.start < span.end <= kept.size }
      invariant every number in 0..kept.size {
        covers(found, number) == any earlier in @parents[particle].start..parent {
          @is_or_leads_to(is_kept, earlier, kept[number])
        }
      }

      if is_kept[parent] {
        found.push(Span { start: new_numbers[parent], end: new_numbers[parent] + 1 })
      } else {
        prove @are_nearest(is_kept, kept, parent, stand_ins[parent])
        found.extend(stand_ins[parent])
      }
    }

    prove @are_nearest(is_kept, kept, particle, found)
    join(edit found, edit nearest)
    prove @are_nearest(is_kept, kept, particle, nearest)
    proof gap_shows_in_spans(self, is_kept, kept, new_numbers, particle, nearest)
    if not is_kept[particle] {
      stand_ins[particle] = nearest
    } else if nearest.size <= 1 {
      parents[new_numbers[particle]] = nearest.first() else nobody
    } else {
      return :scattered(@start_of_gap(proof_only(is_kept), stand_ins, particle))
    }
  }

  proof keeps_descent(Reconnection {
    family: self,
    is_kept,
    kept,
    new_numbers,
    new_parents: parents,
  })

  :done(Pruned { kept, parents })
}

// Follows a gap up through the removed particles that passed it on.
fn Family.start_of_gap(
  self,
  is_kept: ProofOnly<List<Bool>>,
  stand_ins: [List<Span>],
  scattered: Size,
) -> Size {
  proved require scattered < @parents.size,
    is_kept.size == @parents.size,
    stand_ins.size == @parents.size
  proved require is_kept[scattered] and @has_gap(is_kept, scattered)
  proved require every one in 0..@parents.size {
    if @rank[one] < @rank[scattered] {
      (stand_ins[one].size > 1) == (not is_kept[one] and @has_gap(is_kept, one))
    }
  }

  claim @is_start_of_gap(is_kept, result)
  claim terminates

  var particle = scattered
  loop {
    invariant particle < @parents.size, @rank[particle] <= @rank[scattered]

    // The gap still reaches the kept particle that we started from.
    invariant @is_unwritable(is_kept, particle)
    decreases @rank[particle]

    proof gap_has_a_cause(self, is_kept, particle)
    parents = @parents[particle]
    at = stand_ins[parents.start..parents.end].find_where(spans => spans.size > 1)
      else return particle
    particle = parents.start + at
  }
}

// Sets `joined` to the fewest spans that have just the particles in `spans`, which it sorts.
fn join(edit spans: [Span], edit joined: List<Span>) {
  proved require every span in spans { span.start < span.end }
  claim are_apart(joined)
  claim every number: Int { covers(joined, number) == covers(old spans, number) }
  claim every span in joined {
    any given in old spans { given.end == span.end }
  }

  spans.sort_by(span => span.start)
  joined.clear()
  for at, span in spans {
    invariant every number: Int { covers(joined, number) == covers(spans[..at], number) }
    invariant every one in joined {
      any given in spans[..at] { given.end == one.end }
    }

    if edit joined.last() is some(last) and span.start <= last.end {
      last.end = max(last.end, span.end)
    } else {
      joined.push(span)
    }
  }
}
