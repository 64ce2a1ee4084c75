import ./samples { lines_of, top_pair, top_pair_with }

fn defect_of(text: Str, tolerance: Tolerance = 1e-5) -> Defect? {
  _ = Event.read(lines_of(text), tolerance) catch e { return e }
  none
}

fn defect_with(original: Str, replacement: Str) -> Defect? {
  defect_of(top_pair_with(original, replacement))
}

test "a sound event has its particles, and then any extra lines" {
  lines = lines_of("{top_pair}\n# a comment\n<weights>\n1.0 2.0\n</weights>")
  event = Event.read(lines, 0.0)
  expect event.particles.map(particle => particle.type_code) == [21, 21, 6, -6, 24, 5, -11, 12]
  expect event.extra_lines == lines[9..]
}

test "an event may have no particles" { expect defect_of("0 1 0. 0. 0. 0.") is none }

test "the header has to give the number of particles" {
  expect defect_of("") == :no_header
  expect defect_with("8 1 +", "eight 1 +") == :unreadable_header
  expect defect_with("8 1 +", "9 1 +") == :too_few_particles(8, 9)
  expect defect_with("8 1 +", "7 1 +") == :too_many_particles(7)
  expect defect_with("8 1 +", "9223372036854775807 1 +") is some(:too_few_particles(8, _))
  expect defect_of(top_pair_with("8 1 +", "9 1 +") + "\n<rwgt>") == :too_few_particles(8, 9)
  expect defect_of("{top_pair}\n# cut\n{top_pair}") == :too_many_particles(8)
}

test "a particle that can't be read is named" {
  expect defect_with("+35.00", "NaN") == :unreadable_particle(5)
}

test "each kind of broken ancestry" {
  expect defect_with(" 12  1  5  5", " 12  1  9  9") == :missing_parent(8)
  expect defect_with(" 12  1  5  5", " 12  1  0  0") == :no_parent(8)
  expect defect_with(" 24  2  3  3", " 24  2  0  0") == :no_parent(5)
  expect defect_with(" 12  1  5  5", " 12  1  3  5") == :final_parent(8)
  expect defect_with("-1  0  0 502", "-1  1  0 502") == :incoming_has_parent(2)
  expect defect_with(" 24  2  3  3", " 24  2  5  5") == :ancestry_loop(5)
  expect defect_with(" 6  2  1  2", " 6  2  5  5") == :ancestry_loop(3)
}

test "a beam supplies an incoming particle, and isn't in the balance" {
  event = """
    3 1 1 1 1 1
    2212 -9 0 0 0 0 0 0 6500 6500 0 0 9
    21 -1 1 0 0 0 0 0 10 10 0 0 9
    21 1 2 0 0 0 0 0 10 10 0 0 9
    """
  expect defect_of(event) is none
  expect defect_of(event.replace("-9 0", "-9 2")) == :incoming_has_parent(1)
}

test "a beam has no parent, an incoming particle's is a beam, and no other's is final" {
  parent = each("-9 0", "-1 0", "2 1", "1 1")
  child = each("-9", "-1", "2", "1")
  event = """
    3 1 1 1 1 1
    21 -1 0 0 0 0 0 0 0 0 0 0 9
    21 {parent} 0 0 0 0 0 0 0 0 0 9
    21 {child} 2 0 0 0 0 0 0 0 0 0 9
    """
  expected: Defect? = match (parent, child) {
    ("-9 0", "-1") => none
    (_, "-9" | "-1") => :incoming_has_parent(3)
    ("1 1", _) => :final_parent(3)
    else => none
  }

  expect defect_of(event) == expected
}

test "each component of the momentum has to balance, in both directions" {
  expect defect_with("+5.00 +15.0", "+6.00 +15.0") == :unbalanced(:px, 1.0)
  expect defect_with("+5.00 +15.0", "+5.00 +14.0") == :unbalanced(:py, -1.0)
  expect defect_with("-2.00e+02", "-2.50e+02") == :unbalanced(:pz, 50.0)
  expect defect_with("60.0000", "59.5000") == :unbalanced(:energy, -0.5)
}

test "the tolerance is a fraction of the incoming energy" {
  expect defect_with("60.0000", "60.0049") is none
  expect defect_with("60.0000", "60.0051") is some(:unbalanced(:energy, _))
  expect defect_of(top_pair_with("60.0000", "185.000"), tolerance: 0.25) is none
}

test "the tolerance doesn't depend on the final energy" {
  // 500 GeV comes in. As a fraction of what goes out, the first would pass and the second fail.
  expect defect_of(top_pair_with("60.0000", "186.000"), tolerance: 0.25)
    == :unbalanced(:energy, 126.0)
  expect defect_of(top_pair_with("240.000", "115.000"), tolerance: 0.25) is none
}

test "an intermediate particle's momentum isn't in the balance" {
  expect defect_with("150.000", "999.000") is none
}

test "sums that overflow don't balance" {
  event = top_pair.replace(" 3.00e+02", " 1e308").replace(" 2.00e+02", " 1e308")
  expect defect_of(event) is some(:unbalanced(:energy, _))
}

// What may follow the particles. Each is whole, and a cut anywhere inside it shows.
table Element      | text: Str {
  rwgt             | "<rwgt>\n <wgt id='1'> 1.25 </wgt>\n</rwgt>"
  weights          | "<weights>\n1.0 2.5\n</weights>"
  mgrwt            | "<mgrwt><rscale> 0 91 </rscale></mgrwt>"
  spaced           | "<rwgt\n n = \"it's\"\t>\n1.5\n</rwgt\n>"
  nested           | "<rwgt><weights/><mgrwt></mgrwt><rwgt></rwgt>1.5</rwgt>"
  end_in_value     | "<weights note='a/>b </weights>'>1.5</weights >"
  end_in_comments  | "<rwgt>\n # up to </rwgt>\n<!-- or </rwgt> -->1.5\n</rwgt>"
  end_of_another   | "<weights></rwgt></weight>1.5</weights>"
  empty            | "<weights/>"
  empty_with_value | "<rwgt process='p p > t t~' />"
  longer_name      | "<weights2>"
  other_tag        | "<scales\n muf='91.2'/>"
  comment          | "<!-- it's in <rwgt> -->"
  comment_of_lines | "<!--\n<weights>\n# or <mgrwt> -->"
  character_data   | "<![CDATA[ it's in <rwgt> ]]>"
}

// These open nothing, and a cut in them can't be seen.
table Prose | text: Str {
  nothing   | ""
  new_line  | "\n"
  comment   | "\n# it's in <rwgt> or <!-- or <rw\n"
  formula   | "\npt < 20, y <2 and m <= 5\n"
}

type Extras = List<(Prose, Element)> where it.size <= 4

test "an event is incomplete just if it's cut inside a block, a tag or a comment" (extras: Extras) {
  var whole = "{top_pair}\n"
  for (prose, element) in extras {
    whole += prose.text
    expect defect_of(whole) is none
    for size in 1..element.text.size {
      expect defect_of(whole + element.text[..size])?.category() == :incomplete
    }

    whole += element.text
    expect defect_of(whole) is none
  }
}

test "an event that's torn is incomplete, whatever else is wrong with its particles" {
  faulty = each(
    top_pair_with("+35.00", "NaN"),
    top_pair_with("8 1 +", "7 1 +"),
    top_pair_with(" 12  1  5  5", " 12  1  9  9"),
    top_pair_with("60.0000", "61.0000"),
  )
  expect defect_of("{faulty}\n<rwgt>") == :torn_extra_lines
}

test "a < in free text hides no block, and a closing tag closes no later one" {
  before = each("pt<cut", "pt<cut\n# see <mgrwt>", "</rwgt>")
  expect defect_of("{top_pair}\n{before}\n<rwgt>1.") == :torn_extra_lines
  expect defect_of("{top_pair}\n{before}\n<rwgt>1.5</rwgt>") is none
}

fn joined(extras: Extras) -> Text {
  extras.map(((prose, element)) => "{prose.text}{element.text}").join("")
}

test "a line that reads as a particle is one unless it's in a <weights> block" (
  before: Extras,
  inside: Extras,
  after: Extras,
) {
  line = each("1 1 1 1 1 1 1 1 1 1 1 1 1", top_pair.lines()[8])
  start = "{top_pair}\n{joined(before)}"
  block = "<weights{each("", " n='13'")}>{joined(inside)}\n{line}\n</weights>{joined(after)}"
  expect defect_of("{start}{block}") is none
  expect defect_of("{start}\n{line}\n{block}") == :too_many_particles(8)
  expect defect_of("{start}{block}\n{line}") == :too_many_particles(8)
  expect defect_of("{start}<rwgt>\n{line}\n</rwgt>") == :too_many_particles(8)
  expect defect_of("{start}<weights>\n{line}") == :torn_extra_lines
}
