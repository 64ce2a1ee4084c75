// The standard order of an event's particles.
import ./ancestry { is_order }
import ./particle { Particle, Role }

// How the user wants them written.
pub type Order = as_read | standard

// Why an event that's out of order has to stay so.
pub table Obstacle  | reason: Str {
  tags              | "their tags refer to particle lines"
  scattered_parents | "a particle's parents wouldn't be on consecutive lines"
}

// NOTES.md's rule. If neither of two particles belongs before the other, they keep their old order.
spec fn belongs_before(one: Particle, other: Particle) -> Bool {
  (a, b) = (one.type_code, other.type_code)
  stage(one.role) < stage(other.role)
    or (one.role == other.role
      and one.role is :intermediate | :final
      and (max(a, -a) < max(b, -b) or (a > 0 and b == -a)))
}

spec fn stage(role: Role) -> Int {
  match role {
    :beam => 1
    :incoming => 2
    :intermediate => 3
    :final => 4
  }
}

pub spec fn are_in_order(particles: [Particle], kept: [Size]) -> Bool {
  (every particle in kept { particle < particles.size }) and every later in 0..kept.size {
    every earlier in 0..later {
      not belongs_before(particles[kept[later]], particles[kept[earlier]])
    }
  }
}

pub spec fn is_standard_order(order: [Size], particles: [Particle], kept: [Size]) -> Bool {
  is_order(order, kept.size)
    and (every particle in kept { particle < particles.size })
    and every later in 0..order.size {
      every earlier in 0..later {
        (one, other) = (particles[kept[order[earlier]]], particles[kept[order[later]]])
        belongs_before(one, other)
          or (not belongs_before(other, one) and order[earlier] < order[later])
      }
    }
}

// Says which of the kept particles goes on each line, by its place in `kept`.
pub fn standard_order(particles: [Particle], kept: [Size]) -> List<Size> {
  proved require every particle in kept { particle < particles.size }
  claim is_standard_order(result, particles, kept)
  claim result.is_sorted() == are_in_order(particles, kept)

  var order = List.filled_by(kept.size, at => Size(at))
  order.sort_with((a, b) => goes_before(particles[kept[a]], particles[kept[b]]))
  order
}

fn goes_before(one: Particle, other: Particle) -> Bool {
  claim result == belongs_before(one, other)

  if one.role != other.role { return Int(one.role) < Int(other.role) }
  if one.role is :beam | :incoming { return false }
  type_key(one.type_code) > type_key(other.type_code)
}

// The greatest key goes first. It's negative because the lowest Int has no absolute value.
fn type_key(type_code: Int) -> (Int, Int) {
  (if type_code > 0 { -type_code } else { type_code }, type_code)
}
