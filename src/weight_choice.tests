import ./samples { lines_of }

const grouped = """
  <initrwgt>
  <weightgroup name="scale"> <weight id="1"/> <weight id="2"/> </weightgroup>
  <weightgroup name="PDF">
    <weight id="10"> member 0 </weight>
  </weightgroup>
  <weightgroup type="scale"> <weight id="3"/> </weightgroup>
  <weightgroup name="empty"/>
  <weight id="up"/>
  </initrwgt>

  """

// The ids and the groups are each on lines of their own.
fn chosen_from(preamble: Str, ids: Str, groups: Str = "") -> ChosenWeights {
  WeightChoice { ids: lines_of(ids), groups: lines_of(groups) }.apply(preamble)
}

fn refusal_of(preamble: Str, ids: Str, groups: Str = "") -> Text? {
  _ = chosen_from(preamble, ids, groups) catch Mismatch(mismatch) { return mismatch.message() }
  none
}

test "ids and groups add up, in the file's order, and groups may share a name" {
  chosen = chosen_from(grouped, "up\n2\nup", "scale")
  expect chosen.is_kept == [true, true, false, true, true]
  expect chosen.ids.keys() == lines_of("1\n2\n3\nup")
}

test "a group that's left with no weight goes" {
  expected = """
    <initrwgt>
    <weightgroup name="scale"> <weight id="2"/> </weightgroup>
    </initrwgt>

    """
  expect chosen_from(grouped, "2").preamble.utf8() == expected
}

test "choosing none leaves no <initrwgt>, whatever its ids" {
  block = each("", grouped, "<initrwgt><weight/><weight id='1'/><weight id='1'/></initrwgt>\n")
  chosen = chosen_from("<init>\n{block}</init>\n", "")
  expect chosen.preamble.utf8() == "<init>\n</init>\n" and chosen.ids.is_empty()
}

test "what isn't declared is named, along with the file's groups" {
  groups = `The file has these groups: "scale", "PDF", "empty"`
  expect refusal_of(grouped, "1\nUP") == "no weight is declared with the id \"UP\". {groups}"
  expect refusal_of(grouped, "1", "pdf\nempty")
    == "no weight is declared in the group \"pdf\" or in the group \"empty\". {groups}"
  expect refusal_of("", "1") == `no weight is declared with the id "1". The file has no groups`
}

test "every declaration needs an id of its own, chosen or not" {
  expect refusal_of(grouped.replace(`id="3"`, ""), "1") == "a <weight> has no id"
  expect refusal_of(grouped.replace(`"3"`, "'up'"), "", "PDF")
    == `the weight "up" is declared twice`
}

test "a cut that would hide a chosen declaration gets the file refused" {
  preamble = "<initrwgt>\n<weight id='a'/> # <weight id='b'/>\n</initrwgt>\n"
  expect chosen_from(preamble, "a") succeeds
  expect chosen_from(preamble, "b") fails :changed_by_cut
}
