// Makes one surface from all of a job's days: its triangles, its breaklines and its problems.
part site

import time { Date }
import ./code_list { CodeList }
import ./codes
import ./contours { Node, Triangle }
import ./coverage { Spanning }
import ./crossings
import ./geometry { Position, Segment }
import ./hull
import ./linework { Course, Day, loops_go_right_round }
import ./mesh { Faces, Mesh, Piece, Vertex }
import ./polylines { Point, Polyline }
import ./problems {
  ConflictingElevation, CrossingBreaklines, Problem, bad_codes_among, unclosed_among,
}
import ./shots { Shot }

spec fn path_of(points: [Point]) -> [Position] { points.map(point => point.position()) }

// Whether the path goes straight from each stop to the next, and nowhere else.
spec fn follows(path: [Position], stops: [Position]) -> Bool {
  claim if result {
    path.first() == stops.first() and path.last() == stops.last()
  }

  decreases stops.size

  if stops.size <= 1 { return path == stops }
  any turn in 0..path.size {
    follows(path[..turn + 1], stops[..stops.size - 1])
      and goes_straight_to(stops[stops.size - 1], path[turn..])
  }
}

spec fn goes_straight_to(end: Position, path: [Position]) -> Bool {
  path.last() == end
    and every i in 1..path.size { Segment { start: path[i - 1], end }.has(path[i]) }
}

pub spec fn go_through_only(breaklines: [Polyline], shots: [Shot]) -> Bool {
  every breakline in breaklines {
    every point in breakline.points { is_shot(point.node(), shots) }
  }
}

// Whether there's one breakline for each course, which has its name, is a loop if it is, and
// follows it.
pub spec fn are_breaklines_of(breaklines: [Polyline], courses: [Course]) -> Bool {
  breaklines.size == courses.size and every i, course in courses {
    breaklines[i].day == course.id.day
      and breaklines[i].line == course.id.line
      and breaklines[i].is_loop == course.is_loop
      and follows(path_of(breaklines[i].points), course.stops)
  }
}

pub spec fn Surface.knows_shots_of(self, courses: [Course]) -> Bool {
  @breaklines.size == courses.size
    and @shots_at.size == courses.size
    and every i, course in courses { @breaklines[i].has_stops_at(@shots_at[i], course.stops) }
}

pub data Surface {
  outline: List<Position>,
  triangles: List<Triangle>,
  gap: List<Spanning>,
  breaklines: List<Polyline>,
  shots_at: List<List<Size>>,  // For each breakline, which of its points are its string's shots.
  problems: List<Problem>,
}

// Its triangles, and those that are left out.
pub spec fn Surface.faces(self) -> [Triangle] { @triangles + @gap.map(each => each.triangle) }

spec fn ground_shots(taken: [Shot], list: CodeList) -> [Shot] {
  taken.filter(shot => not codes.is_off_ground(shot.code, list))
}

// The shots that the surface is made from.
pub spec fn shots_of(days: [Day], list: CodeList) -> [Shot] {
  days.flat_map(day => ground_shots(day.shots, list))
}

spec fn is_shot(node: Node, shots: [Shot]) -> Bool {
  any shot in shots {
    shot.position() == node.position and shot.elevation.units == node.height
  }
}

spec fn has_corner_at(triangle: Triangle, position: Position) -> Bool {
  triangle.a.position == position
    or triangle.b.position == position
    or triangle.c.position == position
}

// Whether the surface's faces go through all of the shots and nothing else, and fill their hull.
pub spec fn Surface.covers(self, shots: [Shot]) -> Bool {
  hull.encloses(@outline, shots.map(shot => shot.position()))
    and (every corner in @outline {
      any shot in shots { shot.position() == corner }
    })
    and coverage.fill(@faces(), @outline)
    and (every face in @faces() {
      is_shot(face.a, shots) and is_shot(face.b, shots) and is_shot(face.c, shots)
    })
    and (@faces().size == 0 or every shot in shots {
      any face in @faces() { has_corner_at(face, shot.position()) }
    })
}

pub spec fn Surface.spans_no_breakline(self) -> Bool {
  every triangle in @triangles {
    every breakline in @breaklines {
      every edge in triangle.edges() {
        every segment in breakline.segments() { not crossings.crosses(edge, segment) }
      }
    }
  }
}

pub spec fn Surface.has_no_needless_gap(self) -> Bool {
  every each in @gap {
    (any breakline in @breaklines { breakline.segments().has(each.segment) })
      and any edge in each.triangle.edges() { crossings.crosses(edge, each.segment) }
  }
}

// Where two shots or two breaklines disagree, the earlier one in `days` is followed.
pub fn build(days: [Day], list: CodeList) -> Surface {
  claim result.spans_no_breakline()

  // No ground is left out, but for triangles that would span one, and nothing else is let in.
  claim result.covers(shots_of(days, list)) and result.has_no_needless_gap()

  // The days' reports are all passed on, once each.
  claim unclosed_among(result.problems) == days.flat_map(day => day.linework(list).unclosed)
  claim bad_codes_among(result.problems) == days.flat_map(day => day.linework(list).bad_codes)

  // The breaklines are just the closed strings of that kind.
  claim are_breaklines_of(result.breaklines, days.flat_map(day => day.linework(list).courses))
  claim result.knows_shots_of(days.flat_map(day => day.linework(list).courses))

  // No loop lacks its last side.
  claim every breakline in result.breaklines {
    if breakline.is_loop { breakline.ends_where_it_began() }
  }

  // Nothing that's off the ground joins one.
  claim go_through_only(result.breaklines, shots_of(days, list))

  var site = Site {}
  for at, day in days {
    invariant unclosed_among(site.problems)
      == days[..at].flat_map(done => done.linework(list).unclosed)
    invariant bad_codes_among(site.problems)
      == days[..at].flat_map(done => done.linework(list).bad_codes)

    invariant site.courses == days[..at].flat_map(done => done.linework(list).courses)
    invariant loops_go_right_round(site.courses)

    invariant site.shots == shots_of(days[..at], list)

    site.add_day(day, list)
  }

  surface = site.triangulate()
  surface.check_breaklines()
  surface
}

// The mesh isn't proved, so no surface leaves here unchecked.
fn Surface.check_breaklines(self) {
  claim @spans_no_breakline() and @has_no_needless_gap()

  edges = @triangles.flat_map(triangle => triangle.edges())
  segments = @breaklines.flat_map(breakline => breakline.segments())
  if not crossings.are_clear(edges, segments) { panic("a triangle spans a breakline") }
  if not coverage.are_spanning(@gap, segments) { panic("a triangle is left out for no reason") }
}
