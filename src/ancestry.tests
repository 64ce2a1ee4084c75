fn span(start: Size, end: Size) -> Span {
  require start <= end

  Span { start, end }
}

// Every span in an event of `count` particles.
fn all_spans(count: Size) -> List<Span> {
  var spans: List<Span> = [nobody]
  for start in 0..count {
    for end in start + 1..=count { spans.push(span(start, end)) }
  }

  spans
}

// Every way to give `count` particles their parents, including those with loops.
fn all_events(count: Size) -> List<List<Span>> {
  var events: List<List<Span>> = [[]]
  for _ in 0..count {
    events = events.flat_map(event => all_spans(count).map(parents => event + [parents]))
  }

  events
}

// The plain model: `result[a][b]` says whether a descends from b, by Warshall's algorithm.
fn descent_table(parents: [Span]) -> List<List<Bool>> {
  count = parents.size
  var descent = parents.map(each_span => {
    List.filled_by(count, other => each_span.start <= other < each_span.end)
  })

  for via in 0..count {
    for a in 0..count {
      for b in 0..count {
        if descent[a][via] and descent[via][b] { descent[a][b] = true }
      }
    }
  }

  descent
}

fn has_loop(parents: [Span]) -> Bool {
  for particle, ancestors in descent_table(parents) {
    if ancestors[particle] { return true }
  }

  false
}

test "a parent may be listed after its child" {
  expect Family.of([nobody, span(2, 3), span(0, 1)]).order == [0, 2, 1]
}

test "a loop is reported at the first particle that it affects" {
  expect Family.of([nobody, span(1, 2)]) fails Loop { particle: 1 }
  expect Family.of([nobody, span(0, 1), span(3, 4), span(1, 3)]) fails Loop { particle: 2 }
}

test "of all events of up to four particles, just those with a loop are refused" {
  for parents in all_events(each(0..=4)) {
    if has_loop(parents) {
      expect Family.of(parents) fails Loop { .. }
    } else {
      expect Family.of(parents).parents == parents
    }
  }
}

// `wanted` has an x for each particle to keep.
fn prune(parents: [Span], wanted: Str) -> Pruned {
  Family.of(parents).prune(wanted.bytes.map(mark => mark == 'x'))
}

test "a decay chain collapses onto the nearest particles that are left" {
  chain = [nobody, nobody, span(0, 2), span(2, 3), span(3, 4), span(2, 3)]
  expect prune(chain, "xx..xx")
    == Pruned { kept: [0, 1, 4, 5], parents: [nobody, nobody, span(0, 2), span(0, 2)] }
  expect prune(chain, "xx.xxx").parents == [nobody, nobody, span(0, 2), span(2, 3), span(0, 2)]
}

test "ancestors that are reached out of order still make one span" {
  crossed = [nobody, nobody, nobody, span(0, 1), span(2, 3), span(1, 2), span(3, 6)]
  expect prune(crossed, "xxx...x")
    == Pruned { kept: [0, 1, 2, 6], parents: [nobody, nobody, nobody, span(0, 3)] }
}

test "parents stay if a span of their ancestors would take in a stranger" {
  // The last particle descends from 0 and 2, but not from 1.
  apart = [nobody, nobody, nobody, span(0, 1), span(2, 3), span(3, 5)]
  expect prune(apart, "xxx..x") == Pruned { kept: [0, 1, 2, 3, 4, 5], parents: apart }
}

test "a gap that no remaining particle inherits keeps nobody" {
  // Particle 5 descends from 0 and 2, but not from 1.
  apart: List<Span> = [nobody, nobody, nobody, span(0, 1), span(2, 3), span(3, 5)]
  expect prune(apart, "xxx...").kept == [0, 1, 2]

  // The last particle's other parent fills the gap.
  expect prune(apart + [span(1, 2), span(5, 7)], "xxx....x")
    == Pruned { kept: [0, 1, 2, 7], parents: [nobody, nobody, nobody, span(0, 3)] }
}

test "a gap that's inherited is mended where it starts" {
  apart: List<Span> = [nobody, nobody, nobody, span(0, 1), span(2, 3), span(3, 5)]
  expect prune(apart + [span(5, 6), span(6, 7)], "xxx....x").kept == [0, 1, 2, 3, 4, 7]
}

// The plain model: whether each wanted particle's nearest wanted ancestors are consecutive.
fn is_writable(parents: [Span], wanted: [Bool]) -> Bool {
  left = List.filled_by(wanted.size, particle => particle).filter(particle => wanted[particle])
  left.all(child => {
    // No chain goes on through a wanted particle, apart from the child itself.
    cut = List.filled_by(parents.size, one => if wanted[one] and one != child {
      nobody
    } else {
      parents[one]
    })

    descent = descent_table(cut)
    runs =
      left.map(one => descent[child][one]).chunks_by(is_nearest => is_nearest).count(run => run[0])
    runs <= 1
  })
}

fn expect_right_pruning(parents: [Span], wanted: [Bool]) {
  pruned = Family.of(parents).prune(wanted)
  before = descent_table(parents)
  after = descent_table(pruned.parents)
  expect pruned.kept.is_sorted() and Set.of(pruned.kept).size == pruned.parents.size
  for particle, is_wanted in wanted { expect pruned.kept.has(particle) or not is_wanted }
  expect pruned.kept.all(particle => wanted[particle]) == is_writable(parents, wanted)
  for a, old_a in pruned.kept {
    for b, old_b in pruned.kept { expect after[a][b] == before[old_a][old_b] }
  }
}

test "every pruning of every event of up to four particles keeps descent, and no more if it can" {
  count = each(0..=4)
  for parents in all_events(count) {
    if has_loop(parents) { continue }
    for choice in 0..1 << count {
      expect_right_pruning(parents, List.filled_by(count, bit => ((choice >> bit) & 1) == 1))
    }
  }
}

data Drawn { start: u8, size: u8, is_wanted: Bool }

test "pruning a larger event keeps descent, and no more if it can" (
  drawn: [Drawn; 14],
  is_backward: Bool,
) {
  var parents = List<Span>()
  for particle, choice in drawn {
    start = Int(choice.start) % (particle + 1)
    end = min(start + Int(choice.size) % 4, particle)
    parents.push(if is_backward { span(14 - end, 14 - start) } else { span(start, end) })
  }

  if is_backward { parents.reverse() }
  expect_right_pruning(parents, drawn.map(choice => choice.is_wanted))
}

test "parents may move, and swap places, but not part" {
  pruned = Pruned { kept: [0, 2, 3, 7], parents: [nobody, span(0, 1), span(0, 1), span(1, 3)] }
  expect pruned.reordered([3, 0, 2, 1])
    == Pruned { kept: [7, 0, 3, 2], parents: [span(2, 4), nobody, span(1, 2), span(1, 2)] }
  expect pruned.reordered([1, 0, 2, 3]) is none
}

fn all_orders(count: Size) -> List<List<Size>> {
  var orders: List<List<Size>> = [[]]
  for last in 0..count {
    orders = orders.flat_map(order => {
      List.filled_by(last + 1, at => order[..at] + [last] + order[at..])
    })
  }

  orders
}

test "every order of every event of up to four particles keeps descent, or parts some parents" {
  count = each(0..=4)
  orders = all_orders(count)
  for parents in all_events(count) {
    if has_loop(parents) { continue }
    pruned = prune(parents, "x".repeat(count))
    before = descent_table(parents)
    for order in orders {
      are_together = parents.all(one => {
        is_parent = order.map(particle => one.start <= particle < one.end)
        is_parent.chunks_by(is_so => is_so).count(run => run[0]) <= 1
      })

      reordered = pruned.reordered(order)
      expect reordered?.kept == if are_together { order } else { none }
      after = descent_table((reordered else continue).parents)
      expect after == order.map(a => order.map(b => before[a][b]))
    }
  }
}
