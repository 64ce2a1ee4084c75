fn span(start: Size, end: Size) -> Span {
  require start <= end

  Span { start, end }
}

// Every span in an event of `count` particles.
fn all_spans(count: Size) -> List<Span> {
  var spans: List<Span> = [nobody]
  for start in 0..count {
    for end in start + 1..=count { spans.push(span(start, end)) }
  }

  spans
}

// Every way to give `count` particles their parents, including those with loops.
fn all_events(count: Size) -> List<List<Span>> {
  var events: List<List<Span>> = [[]]
  for _ in 0..count {
    events = events.flat_map(event => all_spans(count).map(parents => event + [parents]))
  }

  events
}

// The plain model: `result[a][b]` says whether a descends from b, by Warshall's algorithm.
fn descent_table(parents: [Span]) -> List<List<Bool>> {
  count = parents.size
  var descent = parents.map(each_span => {
    List.filled_by(count, other => each_span.start <= other < each_span.end)
  })

  for via in 0..count {
    for a in 0..count {
      for b in 0..count {
        if descent[a][via] and descent[via][b] { descent[a][b] = true }
      }
    }
  }

  descent
}

fn has_loop(parents: [Span]) -> Bool {
  for particle, ancestors in descent_table(parents) {
    if ancestors[particle] { return true }
  }

  false
}

test "a parent may be listed after its child" {
  expect Family.of([nobody, span(2, 3), span(0, 1)]).order == [0, 2, 1]
}

test "a loop is reported at the first particle that it affects" {
  expect Family.of([nobody, span(1, 2)]) fails Loop { particle: 1 }
  expect Family.of([nobody, span(0, 1), span(3, 4), span(1, 3)]) fails Loop { particle: 2 }
}

test "of all events of up to four particles, just those with a loop are refused" {
  for parents in all_events(each(0..=4)) {
    if has_loop(parents) {
      expect Family.of(parents) fails Loop { .. }
    } else {
      expect Family.of(parents).parents == parents
    }
  }
}
