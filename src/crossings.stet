// Checks that no edge crosses a breakline. It knows nothing of how the edges were made.
import ./geometry { Bounds, Position, Segment, turn }

// Whether two segments meet anywhere but at an endpoint of both. A segment doesn't cross itself.
pub fn crosses(a: Segment, b: Segment) -> Bool {
  (a.bounds().overlaps(b.bounds()) and separates_ends(a, b) and separates_ends(b, a))
    or is_inside(a, b.start)
    or is_inside(a, b.end)
    or is_inside(b, a.start)
    or is_inside(b, a.end)
}

// Whether the ends of `other` are on opposite sides of the line through `segment`.
fn separates_ends(segment: Segment, other: Segment) -> Bool {
  (first, second) =
    (turn(segment.start, segment.end, other.start), turn(segment.start, segment.end, other.end))
  (first < 0 and second > 0) or (first > 0 and second < 0)
}

// Whether the point is on the segment, and isn't one of its ends.
fn is_inside(segment: Segment, point: Position) -> Bool {
  segment.has(point) and point != segment.start and point != segment.end
}

pub fn are_clear(edges: [Segment], breaks: [Segment]) -> Bool {
  claim result == every edge in edges {
    every other in breaks { not crosses(edge, other) }
  }

  if breaks.is_empty() { return true }
  bounds = bounds_of(breaks)
  var nearby_together = copy breaks
  nearby_together.sort_by_int(segment => bounds.z_order(segment.start))
  are_clear_by_halves(edges, nearby_together)
}

// Trying every pair would take hours on a large job. So this halves the breaks until few are
// left, and at each level keeps only the edges that come near them.
fn are_clear_by_halves(edges: [Segment], breaks: [Segment]) -> Bool {
  claim result == every edge in edges {
    every other in breaks { not crosses(edge, other) }
  }

  claim terminates
  decreases breaks.size

  if edges.is_empty() or breaks.size <= 4 {
    return edges.all(edge => breaks.all(other => not crosses(edge, other)))
  }

  bounds = bounds_of(breaks)
  near = edges.filter(edge => reaches(edge, bounds))
  prove every edge in edges {
    every other in breaks {
      if crosses(edge, other) { reaches(edge, bounds) }
    }
  } by {
    crossing_edge_reaches(edge, other, bounds)
  }

  half = breaks.size / 2

  // allow(deep-input): each level halves the breaks.
  are_clear_by_halves(near, breaks[..half]) and are_clear_by_halves(near, breaks[half..])
}

fn bounds_of(segments: [Segment]) -> Bounds {
  require segments.size > 0
  claim every segment in segments { result.has(segment.start) and result.has(segment.end) }

  var bounds = segments[0].bounds()
  for segment in segments {
    bounds = bounds.including(segment.start).including(segment.end)
  }

  bounds
}

fn reaches(edge: Segment, bounds: Bounds) -> Bool {
  edge.bounds().overlaps(bounds)
    and turn(edge.start, edge.end, leftmost_corner(edge.start, edge.end, bounds)) >= 0
    and turn(edge.start, edge.end, leftmost_corner(edge.end, edge.start, bounds)) <= 0
}

// The corner that's farthest to the left, looking from `start` to `end`.
fn leftmost_corner(start: Position, end: Position, bounds: Bounds) -> Position {
  Position {
    x: if end.y >= start.y { bounds.low.x } else { bounds.high.x },
    y: if end.x >= start.x { bounds.high.y } else { bounds.low.y },
  }
}

proof fn crossing_edge_reaches(edge: Segment, other: Segment, bounds: Bounds) {
  require bounds.has(other.start), bounds.has(other.end)
  claim if crosses(edge, other) { reaches(edge, bounds) }

  corners_are_farthest(edge, bounds, edge.start)
  corners_are_farthest(edge, bounds, edge.end)
  corners_are_farthest(edge, bounds, other.start)
  corners_are_farthest(edge, bounds, other.end)
}

proof fn corners_are_farthest(edge: Segment, bounds: Bounds, point: Position) {
  claim if bounds.has(point) {
    turn(edge.start, edge.end, leftmost_corner(edge.end, edge.start, bounds))
      <= turn(edge.start, edge.end, point)
      <= turn(edge.start, edge.end, leftmost_corner(edge.start, edge.end, bounds))
  }
}
