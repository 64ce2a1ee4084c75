// Who descends from whom in one event. Particles are numbered from 0 here, and from 1 in a file.

// The consecutive particles `start..end`, which leaves out `end`. A file can name a particle's
// parents only in this form.
pub data Span { start: Size, end: Size } where start <= end

pub const nobody = Span { start: 0, end: 0 }

pub fn Span.size(self) -> Size { @end - @start }

pub fn Span.is_empty(self) -> Bool { @start == @end }

// The parents of each particle in an event, where nobody is their own ancestor.
pub type Family {
  pub readonly parents: List<Span>,
  order: List<Size>,  // Every particle, each after its parents.
}

// `particle` descends from itself, or from another that does.
pub data Loop { particle: Size }

// A parent may be listed after its child, so this sweeps the event until everyone has a place. The
// usual event takes one sweep.
pub fn Family.of(take parents: List<Span>) -> Family {
  require parents.all(span => span.end <= parents.size)

  var order = List<Size>(), is_placed = List.filled(parents.size, false)
  while is_placed.find(false) is some(waiting) {
    placed_before = order.size
    for particle, span in parents {
      if not is_placed[particle] and not is_placed[span.start..span.end].has(false) {
        is_placed[particle] = true
        order.push(particle)
      }
    }

    if order.size == placed_before { fail Loop { particle: waiting } }
  }

  Family { parents, order }
}
