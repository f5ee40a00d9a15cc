// Makes one surface from all of a job's days: its triangles, its breaklines and its problems.
part site

import time { Date }
import ./code_list { CodeList }
import ./codes
import ./contours { Node, Triangle }
import ./coverage { Spanning }
import ./crossings
import ./geometry { Position, Segment }
import ./hull
import ./linework { Course, Day, loops_go_right_round }
import ./mesh { Faces, Mesh, Piece, Vertex }
import ./polylines { Point, Polyline }
import ./problems {
  ConflictingElevation, CrossingBreaklines, Problem, bad_codes_among, unclosed_among,
}
import ./shots { Shot }

pub data Surface { tiling: Tiling, breaklines: List<Breakline>, problems: List<Problem> }

// The triangles inside an outline. Those in the gap are left out, since they'd span a breakline.
pub data Tiling { outline: List<Position>, triangles: List<Triangle>, gap: List<Spanning> }

// `stop_indexes` says which of its points are its course's stops. The others joined it on the way.
pub data Breakline { polyline: Polyline, stop_indexes: List<Size> }

pub spec fn polylines_of(breaklines: [Breakline]) -> [Polyline] {
  breaklines.map(breakline => breakline.polyline)
}

spec fn path_of(points: [Point]) -> [Position] { points.map(point => point.position()) }

// Whether the path goes straight from each stop to the next, and nowhere else.
spec fn follows(path: [Position], stops: [Position]) -> Bool {
  claim if result {
    path.first() == stops.first() and path.last() == stops.last()
  }

  decreases stops.size

  if stops.size <= 1 { return path == stops }
  any turn in 0..path.size {
    follows(path[..turn + 1], stops[..stops.size - 1])
      and goes_straight_to(stops[stops.size - 1], path[turn..])
  }
}

spec fn goes_straight_to(end: Position, path: [Position]) -> Bool {
  path.last() == end
    and every i in 1..path.size { Segment { start: path[i - 1], end }.has(path[i]) }
}

pub spec fn go_through_only(breaklines: [Breakline], shots: [Shot]) -> Bool {
  every breakline in breaklines {
    every point in breakline.polyline.points { is_shot(point.node(), shots) }
  }
}

// Whether there's one line for each course, which has its name, is a loop if it is, and follows it.
pub spec fn are_lines_of(lines: [Polyline], courses: [Course]) -> Bool {
  lines.size == courses.size and every i, course in courses {
    lines[i].day == course.id.day
      and lines[i].line == course.id.line
      and lines[i].is_loop == course.is_loop
      and follows(path_of(lines[i].points), course.stops)
  }
}

// Whether its stop indexes give each of those stops in turn, from its first point to its last.
spec fn Breakline.has_stop_indexes_for(self, stops: [Position]) -> Bool {
  @stop_indexes.size == stops.size
    and @stop_indexes.first() == 0
    and @stop_indexes.last() == @polyline.points.size - 1
    and @stop_indexes.is_sorted()
    and every i, at in @stop_indexes {
      at < @polyline.points.size and @polyline.points[at].position() == stops[i]
    }
}

spec fn have_stop_indexes_for(breaklines: [Breakline], courses: [Course]) -> Bool {
  breaklines.size == courses.size
    and every i, course in courses { breaklines[i].has_stop_indexes_for(course.stops) }
}

// Its triangles, and those that are left out.
pub spec fn Tiling.faces(self) -> [Triangle] { @triangles + @gap.map(each => each.triangle) }

spec fn ground_shots(taken: [Shot], list: CodeList) -> [Shot] {
  taken.filter(shot => not codes.is_off_ground(shot.code, list))
}

// The shots that the surface is made from.
pub spec fn shots_of(days: [Day], list: CodeList) -> [Shot] {
  days.flat_map(day => ground_shots(day.shots, list))
}

spec fn is_shot(node: Node, shots: [Shot]) -> Bool {
  any shot in shots {
    shot.position() == node.position and shot.elevation.units == node.height
  }
}

spec fn has_corner_at(triangle: Triangle, position: Position) -> Bool {
  triangle.a.position == position
    or triangle.b.position == position
    or triangle.c.position == position
}

// Whether its faces go through all of the shots and nothing else, and fill their hull.
pub spec fn Tiling.covers(self, shots: [Shot]) -> Bool {
  hull.encloses(@outline, shots.map(shot => shot.position()))
    and (every corner in @outline {
      any shot in shots { shot.position() == corner }
    })
    and coverage.fill(@faces(), @outline)
    and (every face in @faces() {
      is_shot(face.a, shots) and is_shot(face.b, shots) and is_shot(face.c, shots)
    })
    and (@faces().size == 0 or every shot in shots {
      any face in @faces() { has_corner_at(face, shot.position()) }
    })
}

pub spec fn Surface.spans_no_breakline(self) -> Bool {
  every triangle in @tiling.triangles {
    every breakline in @breaklines {
      every edge in triangle.edges() {
        every segment in breakline.polyline.segments() { not crossings.crosses(edge, segment) }
      }
    }
  }
}

pub spec fn Surface.has_no_needless_gap(self) -> Bool {
  every each in @tiling.gap {
    (any breakline in @breaklines { breakline.polyline.segments().has(each.segment) })
      and any edge in each.triangle.edges() { crossings.crosses(edge, each.segment) }
  }
}

// Where two shots or two breaklines disagree, the earlier one in `days` is followed.
pub fn build(days: [Day], list: CodeList) -> Surface {
  claim result.spans_no_breakline()

  // No ground is left out, but for triangles that would span one, and nothing else is let in.
  claim result.tiling.covers(shots_of(days, list)) and result.has_no_needless_gap()

  // The days' reports are all passed on, once each.
  claim unclosed_among(result.problems) == days.flat_map(day => day.linework(list).unclosed)
  claim bad_codes_among(result.problems) == days.flat_map(day => day.linework(list).bad_codes)

  // The breaklines are just the closed strings of that kind.
  claim are_lines_of(
    polylines_of(result.breaklines),
    days.flat_map(day => day.linework(list).courses),
  )
  claim have_stop_indexes_for(result.breaklines, days.flat_map(day => day.linework(list).courses))

  // No loop lacks its last side.
  claim every breakline in result.breaklines {
    if breakline.polyline.is_loop { breakline.polyline.ends_where_it_began() }
  }

  // Nothing that's off the ground joins one.
  claim go_through_only(result.breaklines, shots_of(days, list))

  var site = Site {}
  for at, day in days {
    invariant unclosed_among(site.problems)
      == days[..at].flat_map(done => done.linework(list).unclosed)
    invariant bad_codes_among(site.problems)
      == days[..at].flat_map(done => done.linework(list).bad_codes)

    invariant site.courses == days[..at].flat_map(done => done.linework(list).courses)
    invariant loops_go_right_round(site.courses)

    invariant site.shots == shots_of(days[..at], list)

    site.add_day(day, list)
  }

  surface = site.triangulate()
  surface.check_breaklines()
  surface
}

// The mesh isn't proved, so no surface leaves here unchecked.
fn Surface.check_breaklines(self) {
  claim @spans_no_breakline() and @has_no_needless_gap()

  edges = @tiling.triangles.flat_map(triangle => triangle.edges())
  segments = @breaklines.flat_map(breakline => breakline.polyline.segments())
  if not crossings.are_clear(edges, segments) { panic("a triangle spans a breakline") }
  if not coverage.are_spanning(@tiling.gap, segments) {
    panic("a triangle is left out for no reason")
  }
}
