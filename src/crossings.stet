// Checks that no edge crosses a breakline. It knows nothing of how the edges were made.
part proofs/crossings

import ./geometry { Bounds, Position, Segment, turn }

// A place on each of two segments, as fractions of the way along them. They can be as fine as need
// be.
pub spec data Places { along_a: Int, along_b: Int, whole: Int }

// Whether those are one place, which isn't an endpoint of both segments.
pub spec fn meet_at(a: Segment, b: Segment, at: Places) -> Bool {
  at.whole > 0
    and 0 <= at.along_a <= at.whole
    and 0 <= at.along_b <= at.whole
    and place(a, at.along_a, at.whole) == place(b, at.along_b, at.whole)
    and not (is_endpoint(a, at.along_a, at.whole) and is_endpoint(b, at.along_b, at.whole))
}

// The position that's `part / whole` of the way along the segment, times `whole`.
spec fn place(segment: Segment, part: Int, whole: Int) -> (Int, Int) {
  (
    segment.start.x * whole + (segment.end.x - segment.start.x) * part,
    segment.start.y * whole + (segment.end.y - segment.start.y) * part,
  )
}

spec fn is_endpoint(segment: Segment, part: Int, whole: Int) -> Bool {
  part == 0 or part == whole or segment.start == segment.end
}

pub spec fn are_same(a: Segment, b: Segment) -> Bool {
  (a.start == b.start and a.end == b.end) or (a.start == b.end and a.end == b.start)
}

// `crosses` is true just when two different segments share a place that isn't an endpoint of both.
pub proof fn crosses_is_exact(a: Segment, b: Segment) {
  claim crosses(a, b) == (not are_same(a, b) and any at: Places { meet_at(a, b, at) })

  prove every at: Places {
    if meet_at(a, b, at) and not are_same(a, b) { crosses(a, b) }
  } by {
    meeting_is_crossing(a, b, at)
  }

  if crosses(a, b) { crossing_is_meeting(a, b) }
}

// Whether two segments meet anywhere but at an endpoint of both. A segment doesn't cross itself.
pub fn crosses(a: Segment, b: Segment) -> Bool {
  (a.bounds().overlaps(b.bounds()) and separates_ends(a, b) and separates_ends(b, a))
    or is_inside(a, b.start)
    or is_inside(a, b.end)
    or is_inside(b, a.start)
    or is_inside(b, a.end)
}

// Whether the ends of `other` are on opposite sides of the line through `segment`.
fn separates_ends(segment: Segment, other: Segment) -> Bool {
  (first, second) =
    (turn(segment.start, segment.end, other.start), turn(segment.start, segment.end, other.end))
  (first < 0 and second > 0) or (first > 0 and second < 0)
}

// Whether the point is on the segment, and isn't one of its ends.
fn is_inside(segment: Segment, point: Position) -> Bool {
  segment.has(point) and point != segment.start and point != segment.end
}

pub fn are_clear(take edges: List<Segment>, breaks: [Segment]) -> Bool {
  claim result == every edge in old edges {
    every other in breaks { not crosses(edge, other) }
  }

  if breaks.is_empty() { return true }
  bounds = bounds_of(breaks)
  var nearby_together = copy breaks
  nearby_together.sort_by_int(segment => bounds.z_order(segment.start))
  are_clear_by_halves(edit edges, nearby_together)
}

// Trying every pair would take hours on a large job. So this halves the breaks until few are
// left, and at each level keeps only the edges that come near them.
fn are_clear_by_halves(edit edges: [Segment], breaks: [Segment]) -> Bool {
  claim result == every edge in old edges {
    every other in breaks { not crosses(edge, other) }
  }

  claim is_permutation(edges, old edges)

  // One long break is near every edge at every level, so no level can afford a copy of them.
  claim never allocates
  claim terminates
  decreases breaks.size

  if edges.is_empty() or breaks.size <= 4 {
    return edges.all(edge => breaks.all(other => not crosses(edge, other)))
  }

  bounds = bounds_of(breaks)
  near = move_near_to_front(edit edges, bounds)
  spec kept = edges[..near]
  prove every edge in old edges {
    every other in breaks {
      if crosses(edge, other) { kept.has(edge) }
    }
  } by {
    crossing_edge_reaches(edge, other, bounds)
    prove edges.has(edge)
  }

  half = breaks.size / 2

  // allow(deep-input): each level halves the breaks.
  if not are_clear_by_halves(edit edges[..near], breaks[..half]) { return false }
  spec reordered = edges[..near]
  prove every edge in kept { reordered.has(edge) }

  // allow(deep-input): so does this.
  is_clear = are_clear_by_halves(edit edges[..near], breaks[half..])

  prove if is_clear {
    every edge in kept {
      every other in breaks { not crosses(edge, other) }
    }
  }

  is_clear
}

// Puts the edges that reach the bounds first, and returns how many they are.
fn move_near_to_front(edit edges: [Segment], bounds: Bounds) -> Size {
  claim is_permutation(edges, old edges)
  claim result <= edges.size and every edge in edges[result..] { not reaches(edge, bounds) }

  var near: Size = 0
  for at in 0..edges.size {
    if reaches(edges[at], bounds) {
      edges.swap(near, at)
      near += 1
    }
  }

  near
}

fn bounds_of(segments: [Segment]) -> Bounds {
  require segments.size > 0
  claim every segment in segments { result.has(segment.start) and result.has(segment.end) }

  var bounds = segments[0].bounds()
  for segment in segments {
    bounds = bounds.including(segment.start).including(segment.end)
  }

  bounds
}

fn reaches(edge: Segment, bounds: Bounds) -> Bool {
  edge.bounds().overlaps(bounds)
    and turn(edge.start, edge.end, leftmost_corner(edge.start, edge.end, bounds)) >= 0
    and turn(edge.start, edge.end, leftmost_corner(edge.end, edge.start, bounds)) <= 0
}

// The corner that's farthest to the left, looking from `start` to `end`.
fn leftmost_corner(start: Position, end: Position, bounds: Bounds) -> Position {
  Position {
    x: if end.y >= start.y { bounds.low.x } else { bounds.high.x },
    y: if end.x >= start.x { bounds.high.y } else { bounds.low.y },
  }
}
