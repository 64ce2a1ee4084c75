// Reads and checks the lines between <event> and </event>.
part proofs/event

import ./ancestry { Family, Loop, Pruned, Span, Steps, descends, descends_within, is_ranked }
import ./defect { Axis, Defect }
import ./header { Header }
import ./markup { is_cut_short }
import ./particle { Particle, Role }

// How far momentum may be out of balance, as a fraction of the incoming energy.
pub type Tolerance = F64 where it >= 0.0, "can't be negative"

// An event that has passed every check.
pub type Event {
  pub readonly header: Header,
  pub readonly particles: List<Particle>,
  pub readonly family: Family,
  pub readonly extra_lines: [List<u8>],  // What follows the particles, such as other weights.
}
  claim @header.is_read_from(@header.line())
  claim every particle in @particles { particle.is_read_from(particle.line()) }
  claim @particles.size == @header.count.number
  claim has_sound_parents(@particles, @family.parents), @family.parents.size == @particles.size
  claim not is_cut_short(@extra_lines)

// Each span is the one that its particle's line names, and is in the event. A beam has no
// parent, an incoming particle has only beams, any other has a parent, and no parent is final.
pub spec fn has_sound_parents(particles: [Particle], all_parents: [Span]) -> Bool {
  all_parents.size <= particles.size and every child, span in all_parents {
    particles[child].names(span) and suits_role(particles, particles[child].role, span)
  }
}

pub spec fn suits_role(particles: [Particle], role: Role, parents: Span) -> Bool {
  parents.end <= particles.size and match role {
    :beam => parents.start == parents.end
    :incoming => every parent in parents.start..parents.end { particles[parent].role == :beam }
    :intermediate | :final => {
      parents.start < parents.end
        and every parent in parents.start..parents.end { particles[parent].role != :final }
    }
  }
}

// In px, py, pz and energy, the final particles' total is within `tolerance` times the incoming
// energy of the incoming particles' total. The sums are in floating point, in the order of the
// lines.
pub spec fn is_balanced(particles: [Particle], tolerance: F64) -> Bool {
  every axis in 0..4 {
    excess = sum_of(particles, :final, axis) - sum_of(particles, :incoming, axis)
    excess.is_finite() and excess.abs() <= tolerance * sum_of(particles, :incoming, 3)
  }
}

spec fn sum_of(particles: [Particle], role: Role, axis: Int) -> F64 {
  require 0 <= axis < 4

  last = particles.last() else return 0.0
  earlier = sum_of(particles[..particles.size - 1], role, axis)
  if last.role == role { earlier + last.momentum[axis] } else { earlier }
}

// The lines are its header, its particles and its extra lines.
pub spec fn Event.is_read_from(self, lines: [List<u8>]) -> Bool {
  @particles.size < lines.size
    and @header.is_read_from(lines[0])
    and (every at, particle in @particles { particle.is_read_from(lines[1 + at]) })
    and @extra_lines == lines[1 + @particles.size..]
}

// Fails with the event's first Defect.
pub fn Event.read(lines: [List<u8>], tolerance: Tolerance) -> Event {
  claim if succeeds { result.is_read_from(lines) }
  claim if succeeds { is_balanced(result.particles, tolerance) }

  first_line = lines.first() else fail Defect.no_header
  header = Header.parse(first_line) else fail Defect.unreadable_header
  particles = read_particles(lines[1..], header.count.number)
  family = read_family(particles)
  check_balance(particles, tolerance)
  Event { header, particles, family, extra_lines: lines[1 + particles.size..] }
}

// Pruning doesn't undo the checks. What's left has sound parents and no loop, and balances.
pub proof fn stays_sound(event: Event, pruned: Pruned, tolerance: F64) {
  require pruned.preserves(event.family.parents),
    keeps_all_but_intermediates(pruned.kept, event.particles)

  spec left = particles_at(event.particles, pruned.kept)
  claim every at, span in pruned.parents { suits_role(left, left[at].role, span) } by {
    keeps_suitable_parents(event, pruned, at)
  }

  claim every at in 0..left.size { not descends(pruned.parents, at, at) } by {
    ancestry.nobody_is_their_own_ancestor(event.family, pruned.kept[at])
  }

  claim is_balanced(left, tolerance) == is_balanced(event.particles, tolerance) by {
    prove every axis in 0..4 {
      identical(sum_of(left, :final, axis), sum_of(event.particles, :final, axis))
        and identical(sum_of(left, :incoming, axis), sum_of(event.particles, :incoming, axis))
    } by {
      // Both sums have the same terms in the same order, so they even round alike.
      keeps_sum(event.particles, pruned.kept, :final, axis)
      keeps_sum(event.particles, pruned.kept, :incoming, axis)
    }
  }
}

spec fn keeps_all_but_intermediates(kept: [Size], particles: [Particle]) -> Bool {
  every at, particle in particles { particle.role == :intermediate or kept.has(at) }
}

spec fn particles_at(particles: [Particle], kept: [Size]) -> [Particle] {
  require every at in kept { at < particles.size }

  kept.map(at => particles[at])
}

fn is_comment_or_tag(line: [u8]) -> Bool { line.trim_start().first() is some('#' | '<') }

fn read_particles(lines: [List<u8>], declared: Int) -> List<Particle> {
  require declared >= 0
  claim if succeeds {
    result.size == declared
      and declared <= lines.size
      and (every at, particle in result { particle.is_read_from(lines[at]) })
      and not is_cut_short(lines[declared..])
  }

  found = lines.find_where(line => is_comment_or_tag(line)) else lines.size
  if found < declared { fail Defect.too_few_particles(found, declared) }
  if is_cut_short(lines[declared..]) { fail Defect.torn_extra_lines }

  var particles = List<Particle>()
  for at, line in lines[..declared] {
    particles.push(Particle.parse(line) else fail Defect.unreadable_particle(at + 1))
  }

  // A particle among the extra lines would be copied with its old references.
  if lines[declared..].any(line => Particle.parse(line) is not none) {
    fail Defect.too_many_particles(declared)
  }

  particles
}

table may_be_parent(parent: Role, child: Role) -> Bool {
  _      | :beam     => false
  :beam  | :incoming => true
  _      | :incoming => false
  :final | _         => false
  _      | _         => true
}

fn read_family(particles: [Particle]) -> Family {
  claim if succeeds {
    result.parents.size == particles.size and has_sound_parents(particles, result.parents)
  }

  // Sound ancestry is never refused.
  claim every spans: List<Span> {
    every rank: List<Int> {
      if spans.size == particles.size
          and has_sound_parents(particles, spans)
          and is_ranked(spans, rank) {
        succeeds
      }
    }
  }

  var all_parents = List<Span>()
  for at, child in particles {
    is_incoming = child.role is :beam | :incoming
    parents = child.parents(particles.size) else fail Defect.missing_parent(at + 1)
    if parents.is_empty() and not is_incoming { fail Defect.no_parent(at + 1) }
    if not particles[parents.start..parents.end].all(one => may_be_parent(one.role, child.role)) {
      fail if is_incoming {
        Defect.incoming_has_parent(at + 1)
      } else {
        Defect.final_parent(at + 1)
      }
    }

    all_parents.push(parents)
  }

  prove every spans: List<Span> {
    every rank: List<Int> {
      if spans.size == particles.size
          and has_sound_parents(particles, spans)
          and is_ranked(spans, rank) {
        is_ranked(all_parents, rank)
      }
    }
  }

  Family.of(all_parents) catch Loop(found) { fail Defect.ancestry_loop(found.particle + 1) }
}

fn total(particles: [Particle], role: Role, axis: Axis) -> F64 {
  claim identical(result, sum_of(particles, role, Int(axis)))

  var sum = 0.0
  for particle in particles {
    if particle.role == role { sum += particle.momentum[Int(axis)] }
  }

  sum
}

// Beams don't count, since their momentum would be counted again in the partons that they supply.
fn check_balance(particles: [Particle], tolerance: Tolerance) {
  claim succeeds == is_balanced(particles, tolerance)

  allowed = tolerance * total(particles, :incoming, :energy)
  for axis in Axis.all {
    excess = total(particles, :final, axis) - total(particles, :incoming, axis)
    if not (excess.is_finite() and excess.abs() <= allowed) { fail Defect.unbalanced(axis, excess) }
  }
}
