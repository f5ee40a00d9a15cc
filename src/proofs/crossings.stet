part of crossings

proof fn crossing_edge_reaches(edge: Segment, other: Segment, bounds: Bounds) {
  require bounds.has(other.start), bounds.has(other.end)
  claim if crosses(edge, other) { reaches(edge, bounds) }

  corners_are_farthest(edge, bounds, edge.start)
  corners_are_farthest(edge, bounds, edge.end)
  corners_are_farthest(edge, bounds, other.start)
  corners_are_farthest(edge, bounds, other.end)
}

proof fn corners_are_farthest(edge: Segment, bounds: Bounds, point: Position) {
  claim if bounds.has(point) {
    turn(edge.start, edge.end, leftmost_corner(edge.end, edge.start, bounds))
      <= turn(edge.start, edge.end, point)
      <= turn(edge.start, edge.end, leftmost_corner(edge.start, edge.end, bounds))
  }
}

// Zero if the segments are parallel.
spec fn skew(a: Segment, b: Segment) -> Int {
  (a.end.x - a.start.x) * (b.end.y - b.start.y) - (a.end.y - a.start.y) * (b.end.x - b.start.x)
}

proof fn meeting_is_crossing(a: Segment, b: Segment, at: Places) {
  require meet_at(a, b, at), not are_same(a, b)
  claim crosses(a, b)

  Places { along_a, along_b, whole } = at
  if is_endpoint(b, along_b, whole) {
    inner_place_is_inside(a, along_a, whole, if along_b == 0 { b.start } else { b.end })
  } else if is_endpoint(a, along_a, whole) {
    inner_place_is_inside(b, along_b, whole, if along_a == 0 { a.start } else { a.end })
  } else {
    turns_about_meeting(a, b, along_a, along_b, whole)
    turns_about_meeting(b, a, along_b, along_a, whole)
    ranges_overlap(a.start.x, a.end.x, along_a, b.start.x, b.end.x, along_b, whole)
    ranges_overlap(a.start.y, a.end.y, along_a, b.start.y, b.end.y, along_b, whole)

    // They overlap along one line, so an end of one is inside the other.
    if skew(a, b) == 0 {
      in_line_between_ends(a, b.start)
      in_line_between_ends(a, b.end)
      in_line_between_ends(b, a.start)
      in_line_between_ends(b, a.end)
    }
  }
}

proof fn inner_place_is_inside(segment: Segment, part: Int, whole: Int, point: Position) {
  require 0 < part < whole, segment.start != segment.end
  require place(segment, part, whole) == (point.x * whole, point.y * whole)
  claim is_inside(segment, point)
}

// If `a` meets the middle of `b`, then it separates the ends of `b`, or else is in line with them.
proof fn turns_about_meeting(a: Segment, b: Segment, along_a: Int, along_b: Int, whole: Int) {
  require 0 < along_b < whole, place(a, along_a, whole) == place(b, along_b, whole)
  claim if skew(a, b) == 0 {
    turn(a.start, a.end, b.start) == 0 and turn(a.start, a.end, b.end) == 0
  } else {
    separates_ends(a, b)
  }

  prove whole * turn(a.start, a.end, b.start) == -along_b * skew(a, b)
}

// Two ranges that share an inner place overlap, and not just at their ends.
proof fn ranges_overlap(
  a0: Int,
  a1: Int,
  along_a: Int,
  b0: Int,
  b1: Int,
  along_b: Int,
  whole: Int,
) {
  require 0 < along_a < whole, 0 < along_b < whole
  require a0 * whole + (a1 - a0) * along_a == b0 * whole + (b1 - b0) * along_b
  claim (a0 == a1 and a0 == b0 and b0 == b1)
    or (min(a0, a1) < max(b0, b1) and min(b0, b1) < max(a0, a1))
}

// Along a line that isn't upright, x alone says where a point is.
proof fn in_line_between_ends(segment: Segment, point: Position) {
  require turn(segment.start, segment.end, point) == 0

  (start, end) = (segment.start, segment.end)
  claim if start.x != end.x and min(start.x, end.x) <= point.x <= max(start.x, end.x) {
    segment.bounds().has(point)
      and (point.x == start.x) == (point == start)
      and (point.x == end.x) == (point == end)
  }
}

proof fn crossing_is_meeting(a: Segment, b: Segment) {
  require crosses(a, b)
  claim not are_same(a, b) and any at: Places { meet_at(a, b, at) }

  if is_inside(a, b.start) or is_inside(a, b.end) {
    end = if is_inside(a, b.start) { b.start } else { b.end }
    (part, whole) = fraction_along(a, end)
    prove meet_at(a, b, Places {
      along_a: part,
      along_b: if end == b.start { 0 } else { whole },
      whole,
    })
  } else if is_inside(b, a.start) or is_inside(b, a.end) {
    end = if is_inside(b, a.start) { a.start } else { a.end }
    (part, whole) = fraction_along(b, end)
    prove meet_at(a, b, Places {
      along_a: if end == a.start { 0 } else { whole },
      along_b: part,
      whole,
    })
  } else {
    (along_a, along_b) = (turn(b.start, b.end, a.start), -turn(a.start, a.end, b.start))
    if skew(a, b) > 0 {
      prove meet_at(a, b, Places { along_a, along_b, whole: skew(a, b) })
    } else {
      prove meet_at(a, b, Places { along_a: -along_a, along_b: -along_b, whole: -skew(a, b) })
    }
  }
}

// How far along the segment a point inside it is, as a part and a whole.
spec fn fraction_along(segment: Segment, point: Position) -> (Int, Int) {
  claim if is_inside(segment, point) {
    0 < result.0 < result.1
      and place(segment, result.0, result.1) == (point.x * result.1, point.y * result.1)
  }

  Segment { start, end } = segment
  if start.x < end.x { return (point.x - start.x, end.x - start.x) }
  if start.x > end.x { return (start.x - point.x, start.x - end.x) }
  if start.y < end.y {
    (point.y - start.y, end.y - start.y)
  } else {
    (start.y - point.y, start.y - end.y)
  }
}
