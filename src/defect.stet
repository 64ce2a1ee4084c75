// The reasons to leave an event out. Particles are numbered from 1 here, as they are in the file.

pub type Defect =
  | cut_off
  | no_header
  | too_few_particles(found: Int, declared: Int)
  | torn_extra_lines
  | too_many_particles(declared: Int)
  | unreadable_header
  | unreadable_particle(Int)
  | missing_parent(Int)
  | no_parent(Int)
  | final_parent(Int)
  | incoming_has_parent(Int)
  | ancestry_loop(Int)
  | unbalanced(axis: Axis, excess: F64)

pub type Axis = px | py | pz | energy

pub table Category | label: Str {
  incomplete       | "incomplete"
  malformed        | "malformed"
  broken_ancestry  | "broken ancestry"
  unbalanced       | "unbalanced momentum"
}

pub fn Defect.category(self) -> Category {
  match self {
    :cut_off | :no_header | :too_few_particles(_, _) | :torn_extra_lines => :incomplete
    :too_many_particles(_) | :unreadable_header | :unreadable_particle(_) => :malformed
    :missing_parent(_) | :no_parent(_) | :final_parent(_) => :broken_ancestry
    :incoming_has_parent(_) | :ancestry_loop(_) => :broken_ancestry
    :unbalanced(_, _) => :unbalanced
  }
}

pub fn Defect.message(self) -> Text {
  match self {
    :cut_off => "it's cut off"
    :no_header => "it has no header"
    :too_few_particles(found, declared) => "it has {found} of {declared.with_noun("particle")}"
    :torn_extra_lines => "it ends inside a block of weights, a tag or a comment"
    :too_many_particles(declared) => "it has more than its {declared.with_noun("particle")}"
    :unreadable_header => "its header isn't a count and five numbers"
    :unreadable_particle(particle) => "particle {particle} isn't 13 numbers with a known status"
    :missing_parent(particle) => "the parents of particle {particle} aren't a range of its lines"
    :no_parent(particle) => "particle {particle} has no parent, and isn't incoming"
    :final_parent(particle) => "particle {particle} has a final particle as a parent"
    :incoming_has_parent(particle) => "particle {particle} is incoming, but isn't from a beam"
    :ancestry_loop(particle) => "the ancestors of particle {particle} form a loop"
    :unbalanced(axis, excess) => "final minus incoming {axis.name} is {excess} GeV"
  }
}
