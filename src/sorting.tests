import ./samples { lines_of }

// Takes each particle's type and status, and gives its old line in the new order.
fn order_of(rows: [Str]) -> List<Size> {
  lines = lines_of(rows.map(row => "{row} 0 0 0 0 0 0 0 0 0 0 9\n").join(""))
  particles = lines.map(line => Particle.parse(line) else panic("the row is sound"))
  standard_order(particles, List.filled_by(rows.size, at => Size(at)))
}

test "beams come first, then incoming, intermediate and final particles" {
  expect order_of(["1 1", "2 2", "3 -1", "4 -9"]) == [3, 2, 1, 0]
  expect order_of([]) == []
}

test "beams and incoming particles keep their old order" {
  status = each(-9, -1)
  expect order_of(["2212 {status}", "-11 {status}", "11 {status}"]) == [0, 1, 2]
}

test "the others go by absolute type, with a particle before its antiparticle" {
  status = each(1, 2, 3, -2)
  expect order_of(["12 {status}", "-11 {status}", "-5 {status}", "11 {status}", "5 {status}"])
    == [4, 2, 3, 1, 0]
}

test "an intermediate particle's status has no say" {
  expect order_of(["24 -2", "23 3", "23 -2", "23 2", "6 3"]) == [4, 1, 2, 3, 0]
}

test "equal types keep their old order, however many there are" {
  rows = List.filled_by(100, at => if at % 2 == 0 { "-11 1" } else { "+11 1" })
  expect order_of(rows.map(row => row[..]))
    == List.filled_by(50, at => Size(2 * at + 1)) + List.filled_by(50, at => Size(2 * at))
}

test "any integer is a type" {
  highest = Int.max_value()
  expect order_of(["{Int.min_value()} 1", "{-highest} 1", "{highest} 1", "-1 1", "0 1"])
    == [4, 3, 2, 1, 0]
}
