// Which weights the user needs, and what that leaves of a file's declarations.
import ./cutting { Cuts }
import ./declarations { Declarations }

// With no id and no group, it keeps no weight.
pub data Choice { ids: List<List<u8>>, groups: List<List<u8>> }

// What a Choice comes to for one file.
pub type Chosen {
  pub readonly preamble: List<u8>,   // With only the chosen declarations.
  pub readonly ids: Set<List<u8>>,   // Those that it still declares.
  pub readonly is_kept: List<Bool>,  // For each of the input's declarations.
}

// The reasons that a file's declarations don't allow a Choice.
pub type Mismatch =
  | no_id
  | repeated_id(List<u8>)
  | undeclared(missing: Choice, groups: List<List<u8>>)
  | changed_by_cut

// Fails with a Mismatch, or if the declarations are Unreadable.
pub fn Choice.apply(self, preamble: [u8]) -> Chosen {
  declared = Declarations.read(preamble)
  if not (@ids.is_empty() and @groups.is_empty()) { @check_against(declared) }
  is_kept = @mark_kept(declared)

  var cuts = Cuts(), kept_ids = List<List<u8>>()
  for at, weight in declared.weights {
    cuts.add(weight.extent, is_kept[at])
    if is_kept[at] {
      kept_ids.push(weight.id else panic("the ids have been checked"))
    }
  }

  written = cuts.apply(preamble, declared.blocks)
  if not declares_just(written, kept_ids) { fail Mismatch.changed_by_cut }
  Chosen { preamble: written, ids: Set.of(kept_ids), is_kept }
}

fn Choice.check_against(self, declared: Declarations) {
  var ids = Set<List<u8>>()
  for weight in declared.weights {
    id = weight.id else fail Mismatch.no_id
    if ids.has(id) { fail Mismatch.repeated_id(id) }
    ids.add(id)
  }

  missing = Choice {
    ids: @ids.filter(id => not ids.has(id)),
    groups: @groups.filter(
      name => not declared.groups.any(group => group.name == name and group.first < group.end)
    ),
  }

  if not (missing.ids.is_empty() and missing.groups.is_empty()) {
    fail Mismatch.undeclared(missing, Set.of(declared.groups.map(group => group.name)).keys())
  }
}

fn Choice.mark_kept(self, declared: Declarations) -> List<Bool> {
  var is_kept = declared.weights.map(weight => weight.id is some(id) and @ids.has(id))
  for group in declared.groups {
    if @groups.has(group.name) { is_kept[group.first..group.end].fill(true) }
  }

  is_kept
}

// A cut can change how the rest reads, as when it leaves a # at the start of a line.
fn declares_just(preamble: [u8], ids: [List<u8>]) -> Bool {
  weights = (Declarations.read(preamble) catch _ { return false }).weights
  weights.size == ids.size and every at, weight in weights { weight.id == ids[at] }
}

pub fn Mismatch.message(self) -> Text {
  match self {
    :no_id => "a <weight> has no id"
    :repeated_id(id) => "the weight {quoted(id)} is declared twice"
    :undeclared(missing, groups) => {
      names = missing.ids.map(id => "with the id {quoted(id)}")
        + missing.groups.map(name => "in the group {quoted(name)}")
      listed = groups.map(name => quoted(name)).join(", ")
      known = if groups.is_empty() { "has no groups" } else { "has these groups: {listed}" }
      "no weight is declared {names.join(" or ")}. The file {known}"
    }
    :changed_by_cut => "cutting out the other declarations would change how the chosen ones read"
  }
}

fn quoted(name: [u8]) -> Text { "\"{name.utf8_lossy()}\"" }
