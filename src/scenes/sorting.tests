// The standard order, and the events that --sort has to leave alone.
import server/scenarios { CommandResult }
import ../main { expect_run, result_of }
import ../samples { file_of, fusion, slim_z_decay, top_pair, z_decay }

with scenarios

fn expect_sorted(options: Str, events: [Text], sorted: [Text], in_stderr: Str = "") {
  expect_run(options, file_of(events), 0, file_of(sorted), in_stderr)
}

// An event that's in the standard order, though its incoming antiquark is before its quark.
const antiquark_first = """
  5 1 1 91 0.007 0.118
  -2 -1 0 0 0 501 0 0 50 50 0 0 9
  2 -1 0 0 501 0 0 0 -50 50 0 0 9
  23 2 1 2 0 0 0 0 0 100 0 0 9
  13 1 3 3 0 0 0 4.0D+01 30 50 0 0 9
  -13 1 3 3 0 0 0 -4.0D+01 -30 50 0 0 9
  """

test "--sort puts a particle before its antiparticle, and leaves incoming ones alone" {
  muons = """
    4 1 1 91 0.007 0.118
    -2 -1 0 0 0 501 0 0 50 50 0 0 9
    2 -1 0 0 501 0 0 0 -50 50 0 0 9
    13 1 1 2 0 0 0 4.0D+01 30 50 0 0 9
    -13 1 1 2 0 0 0 -4.0D+01 -30 50 0 0 9
    """
  counts = "particles in kept events: 10 read, 8 kept"
  expect_sorted("--sort", [z_decay(-11), antiquark_first], [slim_z_decay(11), muons], counts)
}

test "--sort puts intermediate particles first, and keeps the columns aligned" {
  event = """
    12 1 1 91 0.007 0.118
        21 -1   0   0 501 502 0 0 400 400 0 0 9
        21 -1   0   0 502 503 0 0 -400 400 0 0 9
        -6  2   1   2   0 503 -90 0 0 400 0 0 9
       -24  2   3   3   0   0 -70 0 0 300 0 0 9
        -5  1   3   3   0 503 -20 0 0 100 0 0 9
        13  1   4   4   0   0 -30 10 0 140 0 0 9
       -14  1   4   4   0   0 -40 -10 0 160 0 0 9
         6  2   1   2 501   0 90 0 0 400 0 0 9
        24  2   8   8   0   0 60 0 0 280 0 0 9
         5  1   8   8 501   0 30 0 0 120 0 0 9
        12  1   9   9   0   0 25 5 0 130 0 0 9
       -11  1   9   9   0   0 35 -5 0 150 0 0 9
    """
  sorted = """
    12 1 1 91 0.007 0.118
        21 -1   0   0 501 502 0 0 400 400 0 0 9
        21 -1   0   0 502 503 0 0 -400 400 0 0 9
         6  2   1   2 501   0 90 0 0 400 0 0 9
        -6  2   1   2   0 503 -90 0 0 400 0 0 9
        24  2   3   3   0   0 60 0 0 280 0 0 9
       -24  2   4   4   0   0 -70 0 0 300 0 0 9
         5  1   3   3 501   0 30 0 0 120 0 0 9
        -5  1   4   4   0 503 -20 0 0 100 0 0 9
       -11  1   5   5   0   0 35 -5 0 150 0 0 9
        12  1   5   5   0   0 25 5 0 130 0 0 9
        13  1   6   6   0   0 -30 10 0 140 0 0 9
       -14  1   6   6   0   0 -40 -10 0 160 0 0 9
    """
  expect_sorted("--sort --keep 6 --keep 24", [event], [sorted])
}

test "--sort keeps the way that a lone parent is named, and the extra lines" {
  event = """
    12 1 1 91 0.007 0.118
    21 -1 0 0 501 502 0 0 400 400 0 0 9
    21 -1 0 0 502 503 0 0 -400 400 0 0 9
    -6 2 1 2 0 503 -90 0 0 400 0 0 9
    -24 2 3 0 0 0 -70 0 0 300 0 0 9
    -5 1 3 0 0 503 -20 0 0 100 0 0 9
    13 1 4 0 0 0 -30 10 0 140 0 0 9
    -14 1 4 0 0 0 -40 -10 0 160 0 0 9
    6 2 1 2 501 0 90 0 0 400 0 0 9
    24 2 8 0 0 0 60 0 0 280 0 0 9
    5 1 8 0 501 0 30 0 0 120 0 0 9
    12 1 9 0 0 0 25 5 0 130 0 0 9
    -11 1 9 0 0 0 35 -5 0 150 0 0 9
    #aMCatNLO 1 5 1 2
    """
  sorted = """
    10 1 1 91 0.007 0.118
    21 -1 0 0 501 502 0 0 400 400 0 0 9
    21 -1 0 0 502 503 0 0 -400 400 0 0 9
    6 2 1 2 501 0 90 0 0 400 0 0 9
    -6 2 1 2 0 503 -90 0 0 400 0 0 9
    5 1 3 0 501 0 30 0 0 120 0 0 9
    -5 1 4 0 0 503 -20 0 0 100 0 0 9
    -11 1 3 0 0 0 35 -5 0 150 0 0 9
    12 1 3 0 0 0 25 5 0 130 0 0 9
    13 1 4 0 0 0 -30 10 0 140 0 0 9
    -14 1 4 0 0 0 -40 -10 0 160 0 0 9
    #aMCatNLO 1 5 1 2
    """
  expect_sorted("--remove 24 --sort", [event], [sorted])
}

test "--sort puts beams first, and a remnant among the final particles" {
  event = """
    8 1 1 91 0.007 0.118
    2212 -9 0 0 0 0 0 0 6500 6500 0 0 9
    22 -1 1 1 0 0 0 0 50 50 0 0 9
    2212 1 1 1 0 0 0 0 6450 6450 0 0 9
    11 -9 0 0 0 0 0 0 -60 60 0 0 9
    11 -1 4 4 0 0 0 0 -50 50 0 0 9
    22 1 5 5 0 0 0 9 0 10 0 0 9
    11 1 5 5 0 0 0 -4 0 60 0 0 9
    22 1 2 2 0 0 0 -5 0 30 0 0 9
    """
  sorted = """
    8 1 1 91 0.007 0.118
    2212 -9 0 0 0 0 0 0 6500 6500 0 0 9
    11 -9 0 0 0 0 0 0 -60 60 0 0 9
    22 -1 1 1 0 0 0 0 50 50 0 0 9
    11 -1 2 2 0 0 0 0 -50 50 0 0 9
    11 1 4 4 0 0 0 -4 0 60 0 0 9
    22 1 4 4 0 0 0 9 0 10 0 0 9
    22 1 3 3 0 0 0 -5 0 30 0 0 9
    2212 1 1 1 0 0 0 0 6450 6450 0 0 9
    """
  expect_sorted("--sort", [event], [sorted])
}

test "--sort may put a parent after its child, and still leaves out a bad event" {
  event = """
    9 1 1 91 0.007 0.118
    2 -1 0 0 501 0 0 0 50 50 0 0 9
    -2 -1 0 0 0 501 0 0 -50 50 0 0 9
    25 2 1 2 0 0 0 0 0 100 0 0 9
    23 2 3 3 0 0 10 0 0 60 0 0 9
    23 2 3 3 0 0 -10 0 0 40 0 0 9
    -11 1 5 5 0 0 -4 0 0 15 0 0 9
    11 1 5 5 0 0 -6 0 0 25 0 0 9
    11 1 4 4 0 0 7 0 0 35 0 0 9
    -11 1 4 4 0 0 3 0 0 25 0 0 9
    """
  sorted = """
    9 1 1 91 0.007 0.118
    2 -1 0 0 501 0 0 0 50 50 0 0 9
    -2 -1 0 0 0 501 0 0 -50 50 0 0 9
    23 2 5 5 0 0 10 0 0 60 0 0 9
    23 2 5 5 0 0 -10 0 0 40 0 0 9
    25 2 1 2 0 0 0 0 0 100 0 0 9
    11 1 4 4 0 0 -6 0 0 25 0 0 9
    11 1 3 3 0 0 7 0 0 35 0 0 9
    -11 1 4 4 0 0 -4 0 0 15 0 0 9
    -11 1 3 3 0 0 3 0 0 25 0 0 9
    """
  input = file_of([z_decay(-11).replace("0 -40 50", "0 -45 50"), event])
  expect_run("--sort -k 23 -k 25", input, 1, file_of([sorted]), "unbalanced momentum: 1")
}

test "an event with tags on its lines is only counted as not sorted if it's out of order" {
  electrons = "{z_decay(-11)}\n<scales pt_clust_4=\"91.0\"></scales>"
  muons = "{antiquark_first}\n<scales pt_clust_5=\"91.0\"></scales>"
  count = "events not sorted, since their tags refer to particle lines: 1\n"
  expect_sorted(
    "--sort",
    [electrons, muons, z_decay(-11)],
    [electrons, muons, slim_z_decay(11)],
    count,
  )
}

test "an attribute that names a particle line may have its = on the next line" {
  pos = "{z_decay(-11)}\n<scale pos\n=\"5\">30</scale>"
  emitter = "{z_decay(-13)}\n<scale emitter \n  = '4'>30</scale>"
  other = "\n<scale expos\n=\"5\">30</scale>"
  expect_sorted(
    "--sort",
    [pos, emitter, z_decay(-15) + other],
    [pos, emitter, slim_z_decay(15) + other],
    "events not sorted, since their tags refer to particle lines: 2",
  )
}

test "--sort leaves an event alone if a Z would come between a particle's parents" {
  event = """
    7 1 1 91 0.007 0.118
    11 -1 0 0 0 0 0 0 50 50 0 0 9
    -11 -1 0 0 0 0 0 0 -50 50 0 0 9
    24 2 1 1 0 0 0 0 40 40 0 0 9
    22 2 2 2 0 0 0 0 -50 50 0 0 9
    23 2 1 1 0 0 0 0 10 10 0 0 9
    25 1 3 4 0 0 0 0 -10 90 0 0 9
    22 1 5 5 0 0 0 0 10 10 0 0 9
    """
  count = "events not sorted, since a particle's parents wouldn't be on consecutive lines: 1"
  expect_sorted("--sort --remove 6", [event], [event], count)
}

test "events that --sort leaves out of order are counted, between pruning and weights" {
  tag = "\n<scales pt_clust_4='91.0'/>"
  in_a_weight = "\n<rwgt><wgt id='pt_clust_6'>1</wgt></rwgt>"
  input = file_of([fusion, fusion + tag, z_decay() + tag, top_pair + in_a_weight])
  stderr = """
    events: 4 read, 4 kept
      incomplete: 0
      malformed: 0
      broken ancestry: 0
      unbalanced momentum: 0
    particles in kept events: 27 read, 27 kept
    events not pruned, since their tags refer to particle lines: 1
    events not sorted, since their tags refer to particle lines: 2
    events not sorted, since a particle's parents wouldn't be on consecutive lines: 1
    weights in kept events: 1 read, 0 kept

    """
  stdout = input.replace(in_a_weight, "")
  expect result_of("--sort -r 6 --no-weights", input) == CommandResult { stdout, stderr }
  expect result_of("--sort -r 6 --no-weights --check", input) == CommandResult { stderr }
  expect not result_of("-r 6 --no-weights", input).stderr.contains("not sorted")
}

test "momentum is judged in the input's order, so rounding can't cost a sorted event" {
  start = "4 1 1 1 1 1\n23 -1 0 0 0 0 0 0 0 0.6 0 0 9"
  (a, b, c) = (
    "\n1 1 1 0 0 0 0 0 0 0.1 0 0 9",
    "\n2 1 1 0 0 0 0 0 0 0.2 0 0 9",
    "\n3 1 1 0 0 0 0 0 0 0.3 0 0 9",
  )
  sorted = file_of(["{start}{a}{b}{c}"])
  expect_run("--sort --tolerance 0", file_of(["{start}{c}{b}{a}"]), 0, sorted, "1 read, 1 kept")
  expect_run("--sort --tolerance 0", sorted, 1, file_of([]), "unbalanced momentum: 1")
}
