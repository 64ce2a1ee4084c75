// The reasons to leave an event out. Particles are numbered from 1 here, as they are in the file.

pub type Defect =
  | cut_off
  | no_header
  | too_few_particles(found: Int, declared: Int)
  | torn_extra_lines
  | too_many_particles(declared: Int)
  | unreadable_header
  | unreadable_particle(Int)
  | missing_parent(Int)
  | no_parent(Int)
  | final_parent(Int)
  | incoming_has_parent(Int)
  | ancestry_loop(Int)
  | unbalanced(axis: Axis, excess: F64)
  | no_weights
  | missing_weight(id: List<u8>)
  | too_few_weights(found: Int, declared: Int)
  | repeated_weight(id: List<u8>)
  | too_many_weights(found: Int, declared: Int)
  | changed_by_cut

pub type Axis = px | py | pz | energy

pub table Category | label: Str {
  incomplete       | "incomplete"
  malformed        | "malformed"
  broken_ancestry  | "broken ancestry"
  unbalanced       | "unbalanced momentum"
}

pub fn Defect.category(self) -> Category {
  match self {
    :cut_off | :no_header | :too_few_particles(_, _) | :torn_extra_lines => :incomplete
    :too_many_particles(_) | :unreadable_header | :unreadable_particle(_) => :malformed
    :missing_parent(_) | :no_parent(_) | :final_parent(_) => :broken_ancestry
    :incoming_has_parent(_) | :ancestry_loop(_) => :broken_ancestry
    :unbalanced(_, _) => :unbalanced
    :no_weights | :missing_weight(_) | :too_few_weights(_, _) => :incomplete
    :repeated_weight(_) | :too_many_weights(_, _) | :changed_by_cut => :malformed
  }
}

pub fn Defect.message(self) -> Text {
  match self {
    :cut_off => "it's cut off"
    :no_header => "it has no header"
    :too_few_particles(found, declared) => "it has {found} of {declared.with_noun("particle")}"
    :torn_extra_lines => "it ends inside a block of weights, a tag or a comment"
    :too_many_particles(declared) => "it has more than its {declared.with_noun("particle")}"
    :unreadable_header => "its header isn't a count and five numbers"
    :unreadable_particle(particle) => "particle {particle} isn't 13 numbers with a known status"
    :missing_parent(particle) => "the parents of particle {particle} aren't a range of its lines"
    :no_parent(particle) => "particle {particle} has no parent, and isn't incoming"
    :final_parent(particle) => "particle {particle} has a final particle as a parent"
    :incoming_has_parent(particle) => "particle {particle} is incoming, but isn't from a beam"
    :ancestry_loop(particle) => "the ancestors of particle {particle} form a loop"
    :unbalanced(axis, excess) => "final minus incoming {axis.name} is {excess} GeV"
    :no_weights => "it has no <rwgt> or <weights> block"
    :missing_weight(id) => "its <rwgt> has no whole weight \"{id.utf8_lossy()}\""
    :repeated_weight(id) => "its <rwgt> has the weight \"{id.utf8_lossy()}\" twice"
    :too_few_weights(found, declared) | :too_many_weights(found, declared) => {
      "its <weights> list has {found.with_noun("value")} for {declared.with_noun("declaration")}"
    }
    :changed_by_cut => "cutting out its other weights would change how the rest reads"
  }
}
