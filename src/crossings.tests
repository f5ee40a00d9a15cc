import ./geometry { Ordinate, max_ordinate }

fn segment(x1: Ordinate, y1: Ordinate, x2: Ordinate, y2: Ordinate) -> Segment {
  Segment { start: Position { x: x1, y: y1 }, end: Position { x: x2, y: y2 } }
}

// Walks along both segments in steps of 1/840. Lines through a grid of 3 by 3 only meet at
// fractions whose denominators are at most 8, and 840 is a multiple of all of those.
fn places_along(line: Segment) -> Set<(Int, Int)> {
  Set.of(
    List.filled_by(
      841,
      step => (
        line.start.x * 840 + (line.end.x - line.start.x) * step,
        line.start.y * 840 + (line.end.y - line.start.y) * step,
      ),
    )
  )
}

test "segments cross when they share a place that isn't an end of both" {
  var all = List<Segment>()
  for from in 0..9 {
    for to in 0..9 {
      if from != to { all.push(segment(from % 3, from / 3, to % 3, to / 3)) }
    }
  }

  places = all.map(line => places_along(line))
  for i, a in all {
    for j, b in all {
      shared_ends = [a.start, a.end].count(end => end == b.start or end == b.end)
      shared_places = places[i].count(place => places[j].has(place))
      expect crosses(a, b) == (shared_ends < 2 and shared_places > shared_ends)
    }
  }
}

test "a miss by a thousandth is told from a touch, at the largest size" {
  diagonal = segment(-max_ordinate, -max_ordinate, max_ordinate, max_ordinate)
  expect crosses(diagonal, segment(max_ordinate, 0, 7, 7))
  expect not crosses(diagonal, segment(max_ordinate, 0, 7, 6))
}

test "one crossing is found among many breaks" {
  breaks = List.filled_by(100, i => segment(i * 10, 0, i * 10 + 5, 5))
  expect are_clear(breaks, breaks)
  expect not are_clear(breaks + [segment(730, 5, 735, 0)], breaks)
}
