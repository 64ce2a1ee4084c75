// Events that fail a check, and sound ones that might seem to.
import server/scenarios { CommandResult }
import ../main { clean_summary, expect_run, result_of }
import ../samples {
  file_of, preamble, slim_top_pair, slim_z_decay, tagged, top_pair, top_pair_with, z_decay,
}

with scenarios

test "each bad event is left out, named and counted" {
  bad_events = [
    top_pair_with("+35.00", "NaN"),
    top_pair_with(" 12  1  5  5", " 12  1  9  9"),
    top_pair_with("60.0000", "60.5000"),
    top_pair_with("8 1 +", "9 1 +"),
  ]
  input = preamble + bad_events.map(event => tagged(event)).join("") + tagged(top_pair)
  stderr = """
    line 6: event left out (malformed): particle 5 isn't 13 numbers with a known status
    line 17: event left out (broken ancestry): the parents of particle 8 aren't a range of its lines
    line 28: event left out (unbalanced momentum): final minus incoming energy is 0.5 GeV
    line 39: event left out (incomplete): it has 8 of 9 particles
    line 61: event left out (incomplete): it's cut off
    events: 6 read, 1 kept
      incomplete: 2
      malformed: 1
      broken ancestry: 1
      unbalanced momentum: 1
    particles in kept events: 8 read, 6 kept
    the input is cut off: it has no closing tag

    """
  expect result_of("", "{input}<event>\n{top_pair}")
    == CommandResult { exit_code: 1, stdout: file_of([slim_top_pair]), stderr }
}

test "the default tolerance is a hundred thousandth of the incoming energy" {
  expect result_of("", file_of([top_pair_with("60.0000", "60.0049")])).exit_code == 0
  expect result_of("", file_of([top_pair_with("60.0000", "60.0051")])).exit_code == 1
}

test "the tolerance can be widened" {
  input = file_of([top_pair_with("60.0000", "60.5000")])
  expect result_of("", input).exit_code == 1
  expect result_of("--tolerance 0.01", input).exit_code == 0
}

test "a wider tolerance has its own edge, and excuses no broken ancestry" {
  input = file_of([
    z_decay().replace("-11 1 3 3", "-11 1 6 6"),
    z_decay().replace("23 2 1 2", "23 2 3 3"),
    z_decay().replace("-11 1 3 3", "-11 1 4 4"),
    z_decay(13).replace("-40 50", "-40 50.9"),
    z_decay(15).replace("-40 50", "-40 51.1"),
  ])
  output = file_of([slim_z_decay(13).replace("-40 50", "-40 50.9")])
  expect_run("--tolerance 0.01", input, 1, output, "broken ancestry: 3\n  unbalanced momentum: 1")
}

// Each proton gives a photon and a remnant, one of which decays. The photons make two muons.
const photon_fusion = """
  11 1 1 91 0.007 0.118
  2212 -9 0 0 0 0 0 0 6500 6500 0 0 9
  2212 -9 0 0 0 0 0 0 -6500 6500 0 0 9
  22 -1 1 1 0 0 0 0 50 50 0 0 9
  22 -1 2 2 0 0 0 0 -50 50 0 0 9
  25 2 3 4 0 0 0 0 0 100 100 0 9
  2212 1 1 1 0 0 0 0 6450 6450 0 0 9
  2214 2 2 2 0 0 0 0 -6450 6450 0 0 9
  13 1 5 5 0 0 50 0 0 50 0 0 9
  -13 1 5 5 0 0 -50 0 0 50 0 0 9
  2112 1 7 7 0 0 0 0 -6000 6000 0 0 9
  211 1 7 7 0 0 0 0 -450 450 0 0 9
  """

const slim_photon_fusion = """
   9 1 1 91 0.007 0.118
  2212 -9 0 0 0 0 0 0 6500 6500 0 0 9
  2212 -9 0 0 0 0 0 0 -6500 6500 0 0 9
  22 -1 1 1 0 0 0 0 50 50 0 0 9
  22 -1 2 2 0 0 0 0 -50 50 0 0 9
  2212 1 1 1 0 0 0 0 6450 6450 0 0 9
  13 1 3 4 0 0 50 0 0 50 0 0 9
  -13 1 3 4 0 0 -50 0 0 50 0 0 9
  2112 1 2 2 0 0 0 0 -6000 6000 0 0 9
  211 1 2 2 0 0 0 0 -450 450 0 0 9
  """

test "an event with beam remnants is kept, and passes again once it's pruned" {
  input = file_of([each(photon_fusion, slim_photon_fusion)])
  expect_run("", input, 0, file_of([slim_photon_fusion]))
}

test "the other final particles have to balance, and with none incoming they all do" {
  unbalanced = photon_fusion.replace("5 0 0 50 0", "5 0 0 49 0")
  no_incoming = """
    2 1 1 91 0.007 0.118
    2212 -9 0 0 0 0 0 0 6500 6500 0 0 9
    2212 1 1 1 0 0 0 0 6450 6450 0 0 9
    """
  input = file_of([unbalanced, no_incoming, photon_fusion])
  expect_run("", input, 1, file_of([slim_photon_fusion]), "unbalanced momentum: 2\n")
}

test "thirteen whole-number weights aren't a particle" {
  extra = """

    # see <rwgt> below
    <weights/>
    <mgrwt><rscale> 0 91 </rscale></mgrwt>
    <weights>
    1 1 1 1 1 1 1 1 1 1 1 1 1
    </weights>
    """
  expect result_of("", file_of([top_pair + extra]))
    == CommandResult { stdout: file_of([slim_top_pair + extra]), stderr: clean_summary }
}
