// Checks that triangles leave out no ground. It knows nothing of how they were made.
import ./contours { Triangle }
import ./crossings
import ./geometry { Position, Segment, turn }

// A triangle that's left out of the surface, and the breakline segment that it would span.
pub data Spanning { triangle: Triangle, segment: Segment }

// Twice its area, which is negative if its corners go clockwise.
fn doubled_area(triangle: Triangle) -> i128 {
  turn(triangle.a.position, triangle.b.position, triangle.c.position)
}

// Whether the triangles all go counterclockwise, and together have just the outline's area.
pub spec fn fill(triangles: [Triangle], outline: [Position]) -> Bool {
  (every triangle in triangles { doubled_area(triangle) > 0 })
    and triangles.sum(triangle => doubled_area(triangle))
      == range_list(1, outline.size).sum(i => turn(outline[0], outline[i - 1], outline[i]))
}

pub fn is_filled(outline: [Position], kept: [Triangle], gap: [Triangle]) -> Bool {
  claim result == fill(kept + gap, outline)

  var area: i128 = 0
  for i in 1..outline.size { area += turn(outline[0], outline[i - 1], outline[i]) }

  (some(kept_area), some(gap_area)) = (total_area(kept), total_area(gap)) else return false
  kept_area + gap_area == area
}

// Returns none if a triangle is flat or goes clockwise.
fn total_area(triangles: [Triangle]) -> i128? {
  claim (result is not none) == every triangle in triangles { doubled_area(triangle) > 0 }
  claim if result is some(total) { total == triangles.sum(triangle => doubled_area(triangle)) }

  var total: i128 = 0
  for triangle in triangles {
    if doubled_area(triangle) <= 0 { return none }
    total += doubled_area(triangle)
  }

  total
}

// Whether each of those triangles really would span one of the segments.
pub fn are_spanning(gap: [Spanning], segments: [Segment]) -> Bool {
  claim if result {
    every each in gap {
      segments.has(each.segment)
        and any edge in each.triangle.edges() { crossings.crosses(edge, each.segment) }
    }
  }

  if gap.is_empty() { return true }
  known = Set.of(segments)
  gap.all(
    each => known.has(each.segment)
      and each.triangle.edges().any(edge => crossings.crosses(edge, each.segment))
  )
}

// Whether each number below `count` is a corner of some triangle.
pub fn uses_every_vertex(triangles: [[Size; 3]], count: Size) -> Bool {
  claim if result {
    every vertex in 0..count {
      any corners in triangles { corners.has(vertex) }
    }
  }

  var is_used = List.filled(count, false)
  for [a, b, c] in triangles {
    invariant every vertex in 0..count {
      if is_used[vertex] {
        any corners in triangles { corners.has(vertex) }
      }
    }

    (is_used[a], is_used[b], is_used[c]) = (true, true, true)
  }

  is_used.all(each => each)
}
