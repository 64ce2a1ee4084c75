const top = "   6  2   1   2 501   0 +1.50e+01 -0.0 .25D+03 3.0416E+02 173. 0. 9 "

fn parse(line: Str) -> Particle { Particle.parse(line) else panic("the sample is a particle") }

fn with_references(references: Str) -> Text { "11 1 {references} 0 0 1 2 3 4 0 0 9" }

fn rewritten(line: Str, start: Size, end: Size) -> Text {
  require start <= end

  var output = List<u8>()
  parse(line).write(Span { start, end }, edit output)
  output.utf8_lossy()
}

test "reads the type, the role, the parents and the momentum" {
  particle = try Particle.parse(top)
  expect particle.type_code == 6 and particle.role == :intermediate
  expect particle.parents(2) == Span { start: 0, end: 2 }
  expect particle.momentum == [15.0, 0.0, 250.0, 304.16]
}

test "each status has its role" {
  (status, role) = each(
    (-9, Role.beam),
    (-1, Role.incoming),
    (1, Role.final),
    (-2, Role.intermediate),
    (2, Role.intermediate),
    (3, Role.intermediate),
  )
  expect parse("11\t{status}\t0 0 0 0 1 2 3 4 0 0 9").role == role
}

test "refuses a line with a column that's missing, extra or not a number" {
  line = each(
    "",
    "11 1 1 2 0 0 1 2 3 4 0 0",
    "11 1 1 2 0 0 1 2 3 4 0 0 9 9",
    "11 4 1 2 0 0 1 2 3 4 0 0 9",
    "11 1 1.0 2 0 0 1 2 3 4 0 0 9",
    "11 1 1 2 *** 0 1 2 3 4 0 0 9",
    "11 1 1 2 0 0 NaN 2 3 4 0 0 9",
    "11 1 1 2 0 0 1 2 3 4 0 0 x",
  )
  expect Particle.parse(line) is none
}

test "parents are none, one line or a range of lines in the event" {
  expect parse(with_references("0 0")).parents(5) == nobody
  expect parse(with_references(each("3 0", "3 3"))).parents(5) == Span { start: 2, end: 3 }
  expect parse(with_references("3 5")).parents(5) == Span { start: 2, end: 5 }
}

test "other references name no parents" {
  references = each("6 0", "5 6", "0 1", "2 1", "-1 0", "1 -1", "1 9223372036854775807")
  expect parse(with_references(references)).parents(5) is none
}

test "only the references change, and their columns keep their width" {
  expect rewritten(top, 0, 2) == top + "\n"
  expect rewritten(top, 11, 12)
    == "   6  2  12  12 501   0 +1.50e+01 -0.0 .25D+03 3.0416E+02 173. 0. 9 \n"
}

test "a longer reference widens its column" {
  expect rewritten(with_references("3 0"), 9, 11) == with_references("10 11") + "\n"
}

test "a changed reference keeps the tab before it, whether or not it fills its column" {
  (references, start, end, expected) =
    each(("\t3\t4", 0, 2, "\t1\t2"), ("\t3\t4", 9, 11, "\t10\t11"), ("\t12\t13", 0, 2, "\t 1\t 2"))
  rest = "\t0\t0\t1\t2\t3\t4\t0\t0\t9"
  expect rewritten("11\t1{references}{rest}", start, end) == "11\t1{expected}{rest}\n"
}

test "a single parent keeps its style" {
  expect rewritten(with_references("3 0"), 0, 1) == with_references("1 0") + "\n"
  expect rewritten(with_references("3 3"), 0, 1) == with_references("1 1") + "\n"
}

test "any parents that are written read back" (start: u16, size: u8, omits_last: Bool) {
  end = Int(start) + size
  line = rewritten(with_references(if omits_last { "3 0" } else { "3 4" }), start, end)
  expect parse(line.trim()).parents(end) == if size == 0 { nobody } else { Span { start, end } }
}
