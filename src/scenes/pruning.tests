// Which particles go, and the tags that keep an event from being pruned.
import server/scenarios { run_command }
import ../main { expect_run, result_of, with_tool }
import ../samples {
  file_end, file_of, preamble, slim_top_pair, slim_z_decay, tagged, top_pair, z_decay,
}

with scenarios

test "the user chooses the types to keep, or to remove" {
  with_tool(() => {
    expect run_command("in.lhe --keep 6 -k -24").stdout == file_of([top_pair])
    expect run_command("in.lhe --remove 6 -r 24").stdout == file_of([slim_top_pair])
    expect run_command("in.lhe --remove 23").stdout == file_of([top_pair])
  })
}

test "an unwanted particle stays, and is counted, only if exact ancestry needs it" {
  // Without the Z, the Higgs would need lines 1 and 4 as parents. Nothing needs the Z' (type 32).
  staying = """
    11 -1 0 0 0 0 0 0 50 50 0 0 9
    -11 -1 0 0 0 0 0 0 -50 50 0 0 9
    22 1 1 1 0 0 0 0 6 6 0 0 9
    24 2 2 2 0 0 0 0 -50 50 0 0 9
    23 2 1 1 0 0 0 0 40 40 0 0 9
    25 1 4 5 0 0 0 0 -10 90 0 0 9
    """
  event = """
    8 1 1 91 0.007 0.118
    {staying}
    32 2 1 1 0 0 0 0 4 4 0 0 9
    22 1 7 7 0 0 0 0 4 4 0 0 9
    """
  pruned = """
    7 1 1 91 0.007 0.118
    {staying}
    22 1 1 1 0 0 0 0 4 4 0 0 9
    """
  count = "kept only to preserve ancestry: 1"
  expect_run("--keep 24", file_of([event]), 0, file_of([pruned]), count)
}

test "the summary says why an event wasn't pruned" {
  input = file_of(["{top_pair}\n<scales pt_clust_6='30.0'/>"])
  result = result_of("", input)
  expect result.exit_code == 0 and result.stdout == input
  expect result.stderr.ends_with("not pruned, since their tags refer to particle lines: 1\n")
}

test "an event with scalup_ isn't pruned, though one with scalup or #aMCatNLO is" {
  named = tagged("{z_decay(11)}\n<scales scalup_4_5=\"30\" scalup_5_4=\"30\"/>")
  plain = "\n<scales scalup=\"30\"/>\n#aMCatNLO 1 5 3 1 2"
  input = preamble + named + tagged(z_decay(13) + plain) + file_end
  output = preamble + named + tagged(slim_z_decay(13) + plain) + file_end
  expect_run("", input, 0, output, "not pruned, since their tags refer to particle lines: 1")
}

test "a weight that goes still keeps its event from being pruned" {
  input = file_of(["{top_pair}\n<rwgt><wgt id='pt_clust_6'>1</wgt></rwgt>"])
  result = result_of("--no-weights", input)
  expect result.exit_code == 0 and result.stdout == file_of([top_pair])
  expect result.stderr.ends_with("particle lines: 1\nweights in kept events: 1 read, 0 kept\n")
}
