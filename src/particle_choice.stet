// Which particles the user needs.
import ./particle { Role }

// Which types of intermediate particle to keep. A type covers its antiparticle too.
pub type ParticleChoice = keep_only(List<Int>) | remove_only(List<Int>)

pub spec fn ParticleChoice.types(self) -> [Int] {
  match self {
    :keep_only(types) | :remove_only(types) => types
  }
}

pub fn ParticleChoice.wants(self, role: Role, type_code: Int) -> Bool {
  spec is_named = any listed in @types() { listed == type_code or listed == -type_code }
  claim result == (role != :intermediate or is_named == (self is :keep_only(_)))

  if role != :intermediate { return true }
  match self {
    :keep_only(types) => is_listed(type_code, types)
    :remove_only(types) => not is_listed(type_code, types)
  }
}

fn is_listed(type_code: Int, types: [Int]) -> Bool {
  types.any(listed => listed == type_code or listed.checked_add(type_code) == 0)
}

test "only intermediate particles can be removed" {
  choice = each(ParticleChoice.keep_only([]), ParticleChoice.remove_only([6]))
  role = each(Role.all)
  expect choice.wants(role, 6) == (role != :intermediate)
}

test "a type covers its antiparticle" {
  types: List<Int> = [23, each(6, -6)]
  type_code = each(6, -6, 24, Int.min_value())
  is_top = type_code is 6 | -6
  expect ParticleChoice.keep_only(types).wants(:intermediate, type_code) == is_top
  expect ParticleChoice.remove_only(types).wants(:intermediate, type_code) != is_top
}
