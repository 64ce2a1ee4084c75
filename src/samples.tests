// Events and files for the tests of several modules.

// Two gluons make a top pair. The top decays to a b and a W, and the W to a positron and a
// neutrino.
pub const top_pair = """
   8 1 +5.04e+02 1.73e+02 7.54e-03 1.18e-01
   21 -1  0  0 501 502 +0.0 +0.0 +3.00e+02 3.00e+02 0.0 0. -1.
   21 -1  0  0 502 503 -0.0 -0.0 -2.00e+02 2.00e+02 0.0 0. 1.
    6  2  1  2 501   0 +40.0 +30.0 +60.00 260.000 173. 0. 0.
   -6  1  1  2   0 503 -40.0 -30.0 +40.00 240.000 173. 0. 1.
   24  2  3  3   0   0 +25.0 +10.0 +35.00 150.000 80.4 0. 0.
    5  1  3  3 501   0 +15.0 +20.0 +25.00 110.000 4.70 0. -1.
  -11  1  5  5   0   0 +20.0 -5.00 +.3D+02 90.0000 0.0 0. 1.
   12  1  5  5   0   0 +5.00 +15.0 +5.000 60.0000 0.0 0. -1.
  """

pub fn lines_of(text: Str) -> List<List<u8>> { text.lines().map(line => copy line.bytes) }

// Returns `top_pair` with one change.
pub fn top_pair_with(original: Str, replacement: Str) -> Text {
  require top_pair.count(original) == 1

  top_pair.replace(original, replacement)
}

// `top_pair` without its intermediate particles.
pub const slim_top_pair = """
   6 1 +5.04e+02 1.73e+02 7.54e-03 1.18e-01
   21 -1  0  0 501 502 +0.0 +0.0 +3.00e+02 3.00e+02 0.0 0. -1.
   21 -1  0  0 502 503 -0.0 -0.0 -2.00e+02 2.00e+02 0.0 0. 1.
   -6  1  1  2   0 503 -40.0 -30.0 +40.00 240.000 173. 0. 1.
    5  1  1  2 501   0 +15.0 +20.0 +25.00 110.000 4.70 0. -1.
  -11  1  1  2   0   0 +20.0 -5.00 +.3D+02 90.0000 0.0 0. 1.
   12  1  1  2   0   0 +5.00 +15.0 +5.000 60.0000 0.0 0. -1.
  """

// Two quarks make a Z, which decays to a lepton of this type and then its antiparticle. So with a
// negative type, the same two lines are out of the standard order.
pub fn z_decay(lepton: Int = 11) -> Text {
  "5 1 1 91 0.007 0.118\n{quarks}\n23 2 1 2 0 0 0 0 0 100 100 0 9\n{lepton_pair(lepton, "3 3")}"
}

// `z_decay` without its Z.
pub fn slim_z_decay(lepton: Int = 11) -> Text {
  "4 1 1 91 0.007 0.118\n{quarks}\n{lepton_pair(lepton, "1 2")}"
}

const quarks = "2 -1 0 0 501 0 0 0 50 50 0 0 9\n-2 -1 0 0 0 501 0 0 -50 50 0 0 9"

fn lepton_pair(first: Int, parents: Str) -> Text {
  lines = [first, -first].map(lepton => {
    momentum = if lepton > 0 { "30.0 0 40" } else { "-30.0 0 -40" }
    "{lepton} 1 {parents} 0 0 {momentum} 50 0 0 9"
  })

  lines.join("\n")
}

// The parents of the Higgs are lines 3 and 4, which the standard order would put on 5 and 3.
pub const fusion = """
  7 1 1 1 1 1
  11 -1 0 0 0 0 0 0 5 5 0 0 9
  -11 -1 0 0 0 0 0 0 -5 5 0 0 9
  24 2 1 0 0 0 0 0 4 4 0 0 9
  23 2 2 0 0 0 0 0 -5 5 0 0 9
  23 2 1 0 0 0 0 0 1 1 0 0 9
  25 1 3 4 0 0 0 0 -1 9 0 0 9
  22 1 5 0 0 0 0 0 1 1 0 0 9
  """

pub const file_start = "<LesHouchesEvents version=\"3.0\">\n"
const init_numbers = "2212 2212 6500 6500 0 0 0 0 3 1\n1 0 1 1\n"
pub const init_block = "<init>\n{init_numbers}</init>\n"
pub const preamble = "{file_start}{init_block}"
pub const file_end = "</LesHouchesEvents>\n"

pub fn tagged(event: Str) -> Text { "<event>\n{event}\n</event>\n" }

// A whole file. `header` goes before the <init> block, and `in_init` at its end. For a file with
// text between its events, put that and the `tagged` events between `preamble` and `file_end`.
pub fn file_of(events: [Text], header: Str = "", in_init: Str = "") -> Text {
  body = events.map(event => tagged(event)).join("")
  "{file_start}{header}<init>\n{init_numbers}{in_init}</init>\n{body}{file_end}"
}
