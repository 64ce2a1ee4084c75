// Who descends from whom in one event. Particles are numbered from 0 here, and from 1 in a file.

// The consecutive particles `start..end`, which leaves out `end`. A file can name a particle's
// parents only in this form.
pub data Span { start: Size, end: Size } where start <= end

pub const nobody = Span { start: 0, end: 0 }

pub fn Span.size(self) -> Size { @end - @start }

pub fn Span.is_empty(self) -> Bool { @start == @end }

// The parents of each particle in an event, where nobody is their own ancestor.
pub type Family {
  pub readonly parents: List<Span>,
  order: List<Size>,  // Every particle, each after its parents.
}

// `particle` descends from itself, or from another that does.
pub data Loop { particle: Size }

// A parent may be listed after its child, so this sweeps the event until everyone has a place. The
// usual event takes one sweep.
pub fn Family.of(take parents: List<Span>) -> Family {
  require parents.all(span => span.end <= parents.size)

  var order = List<Size>(), is_placed = List.filled(parents.size, false)
  while is_placed.find(false) is some(waiting) {
    placed_before = order.size
    for particle, span in parents {
      if not is_placed[particle] and not is_placed[span.start..span.end].has(false) {
        is_placed[particle] = true
        order.push(particle)
      }
    }

    if order.size == placed_before { fail Loop { particle: waiting } }
  }

  Family { parents, order }
}

// An event after pruning.
pub data Pruned {
  kept: List<Size>,     // The old number of each particle that's left.
  parents: List<Span>,  // Their parents, by the new numbers.
}

// Removes the particles that aren't wanted, and gives each of the others its nearest remaining
// ancestors as parents. Where those aren't consecutive, no file could name them, so that particle's
// own parents stay too.
pub fn Family.prune(self, wanted: [Bool]) -> Pruned {
  require wanted.size == @parents.size

  var is_kept = copy wanted
  loop {
    match @reconnect(is_kept) {
      :done(pruned) => return pruned
      :scattered(particle) => {
        for parent in @parents[particle].start..@parents[particle].end { is_kept[parent] = true }
      }
    }
  }
}

// `scattered` names a particle whose nearest kept ancestors aren't consecutive.
type Attempt = done(Pruned) | scattered(Size)

fn Family.reconnect(self, is_kept: [Bool]) -> Attempt {
  require is_kept.size == @parents.size

  // `stand_ins` has what takes each particle's place as a parent: itself under its new number if
  // it's kept, and otherwise its nearest kept ancestors.
  var kept = List<Size>(), stand_ins = List.filled(is_kept.size, nobody)
  for particle in 0..is_kept.size {
    if is_kept[particle] {
      stand_ins[particle] = Span { start: kept.size, end: kept.size + 1 }
      kept.push(particle)
    }
  }

  var nearest = List.filled(is_kept.size, nobody)
  for particle in @order {
    parents = @parents[particle]
    joined = join(stand_ins[parents.start..parents.end]) else return :scattered(particle)
    nearest[particle] = joined
    if not is_kept[particle] { stand_ins[particle] = joined }
  }

  parents = kept.map(particle => nearest[particle])
  :done(Pruned { kept, parents })
}

// Returns the span that has just the particles in `spans`, or none if they leave a gap.
fn join(spans: [Span]) -> Span? {
  var joined = nobody
  for span in spans.sorted_by(each_span => each_span.start) {
    if span.is_empty() { continue }
    if joined.is_empty() { joined = span }
    if span.start > joined.end { return none }
    joined.end = max(joined.end, span.end)
  }

  joined
}
