// Which weights the user needs, and what that leaves of a file's declarations.
import ./cutting { Cuts }
import ./declarations { Declarations }

// With no id and no group, it keeps no weight.
pub data WeightChoice { ids: List<List<u8>>, groups: List<List<u8>> }

// What a WeightChoice comes to for one file.
pub type ChosenWeights {
  pub readonly preamble: List<u8>,   // With only the chosen declarations.
  pub readonly ids: Set<List<u8>>,   // Those that it still declares.
  pub readonly is_kept: List<Bool>,  // For each of the input's declarations.
}
  claim @ids.is_empty() == not @is_kept.has(true)

// The reasons that a file's declarations don't allow a WeightChoice.
pub type Mismatch =
  | no_id
  | repeated_id(List<u8>)
  | undeclared(missing: WeightChoice, groups: List<List<u8>>)
  | changed_by_cut

// The user named this declaration, or a group that it's in.
spec fn WeightChoice.wants(self, declared: Declarations, at: Int) -> Bool {
  require 0 <= at < declared.weights.size

  (any id in @ids { declared.weights[at].id == id })
    or any group in declared.groups { group.first <= at < group.end and @groups.has(group.name) }
}

// Each declaration has an id of its own, and each id and group that the user named has a weight.
spec fn WeightChoice.suits(self, declared: Declarations) -> Bool {
  (every at, weight in declared.weights {
    weight.id is not none and every earlier in 0..at { declared.weights[earlier].id != weight.id }
  })
    and (every id in @ids { declares(declared, id) })
    and every name in @groups {
      any group in declared.groups { group.name == name and group.first < group.end }
    }
}

spec fn declares(declared: Declarations, id: List<u8>) -> Bool {
  any weight in declared.weights { weight.id == id }
}

// Where item `at` comes among those that are kept.
pub spec fn new_place(is_kept: [Bool], at: Int) -> Int {
  require 0 <= at <= is_kept.size

  is_kept[..at].count(one => one)
}

// Fails with a Mismatch, or if the declarations are Unreadable.
pub fn WeightChoice.apply(self, preamble: [u8]) -> ChosenWeights {
  claim if succeeds {
    Declarations.read(preamble) returns before
      and (@suits(before) or (@ids.is_empty() and @groups.is_empty()))
      and result.is_kept.size == before.weights.size
      and every at, is_kept in result.is_kept { is_kept == @wants(before, at) }
  }

  // The output declares just the kept weights, in their old order.
  claim if succeeds {
    Declarations.read(preamble) returns before
      and Declarations.read(result.preamble) returns after
      and after.weights.size == new_place(result.is_kept, result.is_kept.size)
      and (every at, is_kept in result.is_kept {
        if is_kept {
          after.weights[new_place(result.is_kept, at)].id == before.weights[at].id
        }
      })
      and every id: List<u8> { result.ids.has(id) == declares(after, id) }
  }

  declared = Declarations.read(preamble)
  if not (@ids.is_empty() and @groups.is_empty()) { @check_against(declared) }
  is_kept = @find_kept(declared)

  var cuts = Cuts(), kept_ids = List<List<u8>>()
  for at, weight in declared.weights {
    invariant kept_ids.size == new_place(is_kept, at)
    invariant every done in 0..at {
      if is_kept[done] {
        new_place(is_kept, done) < kept_ids.size
          and declared.weights[done].id == kept_ids[new_place(is_kept, done)]
      }
    }

    cuts.add(weight.extent, is_kept[at])
    if is_kept[at] {
      kept_ids.push(weight.id else panic("the ids have been checked"))
    }
  }

  written = cuts.apply(preamble, declared.blocks)
  if not declares_just(written, kept_ids) { fail Mismatch.changed_by_cut }
  ChosenWeights { preamble: written, ids: Set.of(kept_ids), is_kept }
}

fn WeightChoice.check_against(self, declared: Declarations) {
  claim succeeds == @suits(declared)

  var ids = Set<List<u8>>()
  for at, weight in declared.weights {
    invariant every id: List<u8> {
      ids.has(id) == any earlier in 0..at { declared.weights[earlier].id == id }
    }

    id = weight.id else fail Mismatch.no_id
    if ids.has(id) { fail Mismatch.repeated_id(id) }
    ids.add(id)
  }

  missing = WeightChoice {
    ids: @ids.filter(id => not ids.has(id)),
    groups: @groups.filter(
      name => not declared.groups.any(group => group.name == name and group.first < group.end)
    ),
  }

  if not (missing.ids.is_empty() and missing.groups.is_empty()) {
    fail Mismatch.undeclared(missing, Set.of(declared.groups.map(group => group.name)).keys())
  }
}

fn WeightChoice.find_kept(self, declared: Declarations) -> List<Bool> {
  claim result.size == declared.weights.size
  claim every at, is_kept in result { is_kept == @wants(declared, at) }

  var is_kept = declared.weights.map(weight => weight.id is some(id) and @ids.has(id))
  for group in declared.groups {
    if @groups.has(group.name) { is_kept[group.first..group.end].fill(true) }
  }

  is_kept
}

// A cut can change how the rest reads, as when it leaves a # at the start of a line.
fn declares_just(preamble: [u8], ids: [List<u8>]) -> Bool {
  claim if result {
    Declarations.read(preamble) returns after
      and after.weights.size == ids.size
      and (every at, id in ids { after.weights[at].id == id })
      and every id: List<u8> { ids.has(id) == declares(after, id) }
  }

  weights = (Declarations.read(preamble) catch _ { return false }).weights
  weights.size == ids.size and every at, weight in weights { weight.id == ids[at] }
}

pub fn Mismatch.message(self) -> Text {
  match self {
    :no_id => "a <weight> has no id"
    :repeated_id(id) => "the weight {quoted(id)} is declared twice"
    :undeclared(missing, groups) => {
      names = missing.ids.map(id => "with the id {quoted(id)}")
        + missing.groups.map(name => "in the group {quoted(name)}")
      listed = groups.map(name => quoted(name)).join(", ")
      known = if groups.is_empty() { "has no groups" } else { "has these groups: {listed}" }
      "no weight is declared {names.join(" or ")}. The file {known}"
    }
    :changed_by_cut => "cutting out the other declarations would change how the chosen ones read"
  }
}

fn quoted(name: [u8]) -> Text { "\"{name.utf8_lossy()}\"" }
