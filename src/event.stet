// Reads and checks the lines between <event> and </event>.
part proofs/event

import ./ancestry { Family, Loop, Pruned, Span, Steps, descends, descends_within, is_ranked }
import ./defect { Axis, Defect }
import ./event_header { EventHeader }
import ./extra_lines { has_particle, is_cut_short, is_plainly_extra }
import ./particle { Particle, Role }

// How far momentum may be out of balance, as a fraction of the incoming energy.
pub type Tolerance = F64 where it >= 0.0, "can't be negative"

// An event that has passed every check.
pub type Event {
  pub readonly header: EventHeader,
  pub readonly particles: List<Particle>,
  pub readonly family: Family,
  pub readonly extra_lines: [List<u8>],  // What follows the particles, such as other weights.
}
  claim @header.is_read_from(@header.line())
  claim every particle in @particles { particle.is_read_from(particle.line()) }
  claim @particles.size == @header.count.number
  claim has_sound_parents(@particles, @family.parents), @family.parents.size == @particles.size
  claim not is_cut_short(@extra_lines)

// Each span is the one that its particle's line names, and is in the event. A beam has no
// parent, an incoming particle has only beams, any other has a parent, and no parent is final.
pub spec fn has_sound_parents(particles: [Particle], all_parents: [Span]) -> Bool {
  all_parents.size <= particles.size and every child, span in all_parents {
    particles[child].names(span) and suits_role(particles, particles[child].role, span)
  }
}

pub spec fn suits_role(particles: [Particle], role: Role, parents: Span) -> Bool {
  parents.end <= particles.size and match role {
    :beam => parents.start == parents.end
    :incoming => every parent in parents.start..parents.end { particles[parent].role == :beam }
    :intermediate | :final => {
      parents.start < parents.end
        and every parent in parents.start..parents.end { particles[parent].role != :final }
    }
  }
}

// In an event that has an incoming particle, a final one that descends from none is what's left of
// a beam.
pub spec fn is_remnant(particles: [Particle], parents: [Span], at: Int) -> Bool {
  opaque

  0 <= at < particles.size
    and particles[at].role == :final
    and (any particle in particles { particle.role == :incoming })
    and not any ancestor, particle in particles {
      particle.role == :incoming and descends(parents, at, ancestor)
    }
}

// In px, py, pz and energy, the total of the final particles that aren't remnants is within
// `tolerance` times the incoming energy of the incoming particles' total. The sums are in floating
// point, in the order of the lines.
pub spec fn is_balanced(particles: [Particle], parents: [Span], tolerance: F64) -> Bool {
  count = particles.size
  every axis in 0..4 {
    excess = sum_of(particles, parents, count, :final, axis)
      - sum_of(particles, parents, count, :incoming, axis)
    excess.is_finite()
      and excess.abs() <= tolerance * sum_of(particles, parents, count, :incoming, 3)
  }
}

// The sum over the first `count` particles.
spec fn sum_of(particles: [Particle], parents: [Span], count: Int, role: Role, axis: Int) -> F64 {
  require 0 <= count <= particles.size, 0 <= axis < 4
  decreases count

  if count == 0 { return 0.0 }
  last = particles[count - 1]
  earlier = sum_of(particles, parents, count - 1, role, axis)
  if last.role == role and not is_remnant(particles, parents, count - 1) {
    earlier + last.momentum[axis]
  } else {
    earlier
  }
}

// The lines are its header, its particles and its extra lines.
pub spec fn Event.is_read_from(self, lines: [List<u8>]) -> Bool {
  @particles.size < lines.size
    and @header.is_read_from(lines[0])
    and (every at, particle in @particles { particle.is_read_from(lines[1 + at]) })
    and @extra_lines == lines[1 + @particles.size..]
}

// Fails with the event's first Defect.
pub fn Event.read(lines: [List<u8>], tolerance: Tolerance) -> Event {
  claim if succeeds { result.is_read_from(lines) }
  claim if succeeds {
    is_balanced(result.particles, result.family.parents, tolerance)
  }

  first_line = lines.first() else fail Defect.no_header
  header = EventHeader.parse(first_line) else fail Defect.unreadable_header
  particles = read_particles(lines[1..], header.count.number)
  family = read_family(particles)
  check_balance(particles, family, tolerance)
  Event { header, particles, family, extra_lines: lines[1 + particles.size..] }
}

// Pruning and sorting don't undo the checks. What's left has sound parents, no loop and the same
// remnants. In its old order it balances, though in another the sums may round differently.
pub proof fn stays_sound(event: Event, pruned: Pruned, tolerance: F64) {
  require pruned.has_descent_of(event.family.parents),
    keeps_all_but_intermediates(pruned.kept, event.particles)

  spec left = particles_at(event.particles, pruned.kept)
  claim every at, span in pruned.parents { suits_role(left, left[at].role, span) } by {
    keeps_suitable_parents(event, pruned, at)
  }

  claim every at in 0..left.size { not descends(pruned.parents, at, at) } by {
    ancestry.nobody_is_their_own_ancestor(event.family, pruned.kept[at])
  }

  claim every at, particle in pruned.kept {
    is_remnant(left, pruned.parents, at)
      == is_remnant(event.particles, event.family.parents, particle)
  } by {
    keeps_remnant(event, pruned, at)
  }

  claim if pruned.preserves(event.family.parents) {
    is_balanced(left, pruned.parents, tolerance)
      == is_balanced(event.particles, event.family.parents, tolerance)
  } by {
    prove every axis in 0..4 {
      has_same_sum(event, pruned, event.particles.size, left.size, :final, axis)
        and has_same_sum(event, pruned, event.particles.size, left.size, :incoming, axis)
    } by {
      // Both sums have the same terms in the same order, so they even round alike.
      keeps_sum(event, pruned, event.particles.size, left.size, :final, axis)
      keeps_sum(event, pruned, event.particles.size, left.size, :incoming, axis)
    }
  }
}

// Two events that differ only in their remnants' momenta both balance, or neither does.
pub proof fn remnants_never_decide(
  one: [Particle],
  other: [Particle],
  parents: [Span],
  tolerance: F64,
) {
  require differ_only_in_remnants(one, other, parents)
  claim is_balanced(one, parents, tolerance) == is_balanced(other, parents, tolerance)

  prove every axis in 0..4 {
    identical(
      sum_of(one, parents, one.size, :final, axis),
      sum_of(other, parents, one.size, :final, axis),
    )
      and identical(
        sum_of(one, parents, one.size, :incoming, axis),
        sum_of(other, parents, one.size, :incoming, axis),
      )
  } by {
    sum_ignores_remnants(one, other, parents, one.size, :final, axis)
    sum_ignores_remnants(one, other, parents, one.size, :incoming, axis)
  }
}

spec fn differ_only_in_remnants(one: [Particle], other: [Particle], parents: [Span]) -> Bool {
  one.size == other.size and every at, particle in one {
    particle.role == other[at].role
      and (is_remnant(one, parents, at) or identical(particle.momentum, other[at].momentum))
  }
}

spec fn keeps_all_but_intermediates(kept: [Size], particles: [Particle]) -> Bool {
  every at, particle in particles { particle.role == :intermediate or kept.has(at) }
}

spec fn particles_at(particles: [Particle], kept: [Size]) -> [Particle] {
  require every at in kept { at < particles.size }

  kept.map(at => particles[at])
}

fn read_particles(lines: [List<u8>], declared: Int) -> List<Particle> {
  require declared >= 0
  claim if succeeds {
    result.size == declared
      and declared <= lines.size
      and (every at, particle in result { particle.is_read_from(lines[at]) })
      and not is_cut_short(lines[declared..])
  }

  found = lines.find_where(line => is_plainly_extra(line)) else lines.size
  if found < declared { fail Defect.too_few_particles(found, declared) }
  if is_cut_short(lines[declared..]) { fail Defect.torn_extra_lines }

  var particles = List<Particle>()
  for at, line in lines[..declared] {
    particles.push(Particle.parse(line) else fail Defect.unreadable_particle(at + 1))
  }

  // A particle among the extra lines would be copied with its old references.
  if has_particle(lines[declared..]) { fail Defect.too_many_particles(declared) }

  particles
}

table may_be_parent(parent: Role, child: Role) -> Bool {
  _      | :beam     => false
  :beam  | :incoming => true
  _      | :incoming => false
  :final | _         => false
  _      | _         => true
}

fn read_family(particles: [Particle]) -> Family {
  claim if succeeds {
    result.parents.size == particles.size and has_sound_parents(particles, result.parents)
  }

  // Sound ancestry is never refused.
  claim every spans: List<Span> {
    every rank: List<Int> {
      if spans.size == particles.size
          and has_sound_parents(particles, spans)
          and is_ranked(spans, rank) {
        succeeds
      }
    }
  }

  var all_parents = List<Span>()
  for at, child in particles {
    is_incoming = child.role is :beam | :incoming
    parents = child.parents(particles.size) else fail Defect.missing_parent(at + 1)
    if parents.is_empty() and not is_incoming { fail Defect.no_parent(at + 1) }
    if not particles[parents.start..parents.end].all(one => may_be_parent(one.role, child.role)) {
      fail if is_incoming {
        Defect.incoming_has_parent(at + 1)
      } else {
        Defect.final_parent(at + 1)
      }
    }

    all_parents.push(parents)
  }

  prove every spans: List<Span> {
    every rank: List<Int> {
      if spans.size == particles.size
          and has_sound_parents(particles, spans)
          and is_ranked(spans, rank) {
        is_ranked(all_parents, rank)
      }
    }
  }

  Family.of(all_parents) catch Loop(found) { fail Defect.ancestry_loop(found.particle + 1) }
}

// Says of each particle whether it's a remnant.
fn find_remnants(particles: [Particle], family: Family) -> List<Bool> {
  require family.parents.size == particles.size
  claim result.size == particles.size
  claim every at in 0..particles.size { result[at] == is_remnant(particles, family.parents, at) }

  is_incoming = particles.map(particle => particle.role == :incoming)
  has_incoming = is_incoming.has(true)
  is_from_incoming = family.descendants_of(is_incoming)
  List.filled_by(particles.size, at => {
    has_incoming and particles[at].role == :final and not is_from_incoming[at]
  })
}

fn total(particles: [Particle], remnants: [Bool], role: Role, axis: Axis) -> F64 {
  require remnants.size == particles.size
  claim every parents: List<Span> {
    if every at in 0..particles.size { remnants[at] == is_remnant(particles, parents, at) } {
      identical(result, sum_of(particles, parents, particles.size, role, Int(axis)))
    }
  }

  var sum = 0.0
  for at, particle in particles {
    if particle.role == role and not remnants[at] { sum += particle.momentum[Int(axis)] }
  }

  sum
}

// Beams don't count, since their momentum would be counted again in the partons that they supply.
// So nor do the remnants that carry off the rest of it.
fn check_balance(particles: [Particle], family: Family, tolerance: Tolerance) {
  require family.parents.size == particles.size
  claim succeeds == is_balanced(particles, family.parents, tolerance)

  remnants = find_remnants(particles, family)
  allowed = tolerance * total(particles, remnants, :incoming, :energy)
  for axis in Axis.all {
    excess = total(particles, remnants, :final, axis) - total(particles, remnants, :incoming, axis)
    if not (excess.is_finite() and excess.abs() <= allowed) { fail Defect.unbalanced(axis, excess) }
  }
}
