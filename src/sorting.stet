// The standard order of an event's particles.
import ./particle { Particle }

// How the user wants them written.
pub type Order = as_read | standard

// Why an event that's out of order has to stay so.
pub table Obstacle  | reason: Str {
  tags              | "their tags refer to particle lines"
  scattered_parents | "a particle's parents wouldn't be on consecutive lines"
}

// Says which of the kept particles goes on each line, by its place in `kept`.
pub fn standard_order(particles: [Particle], kept: [Size]) -> List<Size> {
  var order = List.filled_by(kept.size, at => Size(at))
  order.sort_with((a, b) => goes_before(particles[kept[a]], particles[kept[b]]))
  order
}

fn goes_before(one: Particle, other: Particle) -> Bool {
  if one.role != other.role { return Int(one.role) < Int(other.role) }
  if one.role is :beam | :incoming { return false }
  type_key(one.type_code) > type_key(other.type_code)
}

// The greatest key goes first. It's negative because the lowest Int has no absolute value.
fn type_key(type_code: Int) -> (Int, Int) {
  (if type_code > 0 { -type_code } else { type_code }, type_code)
}
