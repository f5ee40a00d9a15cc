// Makes one surface from all of a job's days: its triangles, its breaklines and its problems.
import json { Json }
import time { Date }
import ./contours { Node, Triangle }
import ./crossings
import ./geometry { Position, Segment }
import ./linework { Course, Day }
import ./mesh { Mesh, Piece, Vertex }
import ./problems {
  ConflictingElevation, CrossingBreaklines, PointId, Problem, bad_codes_among, unclosed_among,
}
import ./shots { Coordinate, Elevation, Shot }

// A shot that the surface goes through.
pub data Point {
  day: Date,
  point: Text,
  easting: Coordinate,
  northing: Coordinate,
  elevation: Elevation,
}

fn Point.of_shot(day: Date, shot: Shot) -> Point {
  Point {
    day,
    point: shot.name,
    easting: shot.easting,
    northing: shot.northing,
    elevation: shot.elevation,
  }
}

fn Point.id(self) -> PointId { PointId { day: @day, point: @point } }
fn Point.position(self) -> Position { Position { x: @easting.units, y: @northing.units } }
fn Point.node(self) -> Node { Node { position: @position(), height: @elevation.units } }

pub data Breakline is Json { day: Date, line: Text, points: List<Point> }

fn Breakline.segments(self) -> List<Segment> {
  List.filled_by(max(@points.size - 1, 0), i => Segment {
    start: @points[i].position(),
    end: @points[i + 1].position(),
  })
}

spec fn path_of(points: [Point]) -> [Position] { points.map(point => point.position()) }

// Whether the path goes straight from each stop to the next, and nowhere else.
spec fn follows(path: [Position], stops: [Position]) -> Bool {
  decreases stops.size

  if stops.size <= 1 { return path == stops }
  any turn in 0..path.size {
    follows(path[..turn + 1], stops[..stops.size - 1])
      and goes_straight_to(stops[stops.size - 1], path[turn..])
  }
}

spec fn goes_straight_to(end: Position, path: [Position]) -> Bool {
  path.last() == end
    and every i in 1..path.size { Segment { start: path[i - 1], end }.has(path[i]) }
}

// Whether there's one breakline for each course, which has its name and follows it.
pub spec fn are_breaklines_of(breaklines: [Breakline], courses: [Course]) -> Bool {
  breaklines.size == courses.size and every i, course in courses {
    breaklines[i].day == course.id.day
      and breaklines[i].line == course.id.line
      and follows(path_of(breaklines[i].points), course.stops)
  }
}

pub data Surface { triangles: List<Triangle>, breaklines: List<Breakline>, problems: List<Problem> }

// Where two shots or two breaklines disagree, the earlier one in `days` is followed.
pub fn build(days: [Day]) -> Surface {
  claim every triangle in result.triangles {
    every breakline in result.breaklines {
      every edge in triangle.edges() {
        every segment in breakline.segments() { not crossings.crosses(edge, segment) }
      }
    }
  }

  // The days' reports are all passed on, once each.
  claim unclosed_among(result.problems) == days.flat_map(day => day.linework().unclosed)
  claim bad_codes_among(result.problems) == days.flat_map(day => day.linework().bad_codes)

  // The breaklines are just the closed strings.
  claim are_breaklines_of(result.breaklines, days.flat_map(day => day.linework().closed))

  var site = Site {}
  for at, day in days {
    invariant unclosed_among(site.problems) == days[..at].flat_map(done => done.linework().unclosed)
    invariant bad_codes_among(site.problems)
      == days[..at].flat_map(done => done.linework().bad_codes)

    invariant site.courses == days[..at].flat_map(done => done.linework().closed)

    site.add_day(day)
  }

  surface = site.triangulate()

  // The mesh isn't proved, so no surface leaves here unchecked.
  edges = surface.triangles.flat_map(triangle => triangle.edges())
  segments = surface.breaklines.flat_map(breakline => breakline.segments())
  if not crossings.are_clear(edges, segments) { panic("a triangle spans a breakline") }
  surface
}

// The job's days put together, with one point for each position.
type Site {
  points: List<Point> = [],
  vertex_at: Map<Position, Vertex> = Map(),
  courses: List<Course> = [],
  problems: List<Problem> = [],
}
  claim every position, vertex in @vertex_at {
    vertex < @points.size and @points[vertex].position() == position
  }

fn Site.add_day(edit self, day: Day) {
  claim unclosed_among(@problems) == unclosed_among(old @problems) + day.linework().unclosed
  claim bad_codes_among(@problems) == bad_codes_among(old @problems) + day.linework().bad_codes
  claim @courses == old @courses + day.linework().closed

  found = day.linework()
  @problems.append(found.problems())
  spec reported = @problems
  for shot in day.shots {
    invariant unclosed_among(@problems) == unclosed_among(reported)
    invariant bad_codes_among(@problems) == bad_codes_among(reported)

    @add_point(Point.of_shot(day.date, shot))
  }

  @courses.append(found.closed)
}

fn Site.add_point(edit self, take point: Point) {
  claim unclosed_among(@problems) == unclosed_among(old @problems)
  claim bad_codes_among(@problems) == bad_codes_among(old @problems)

  vertex = @vertex_at.get(point.position()) else {
    @vertex_at[point.position()] = @points.size
    return @points.push(point)
  }

  if @points[vertex].elevation != point.elevation {
    conflict = ConflictingElevation {
      day: point.day,
      point: point.point,
      used: @points[vertex].id(),
    }

    @problems.push(:conflicting_elevation(conflict))
  }
}

fn Site.triangulate(take self) -> Surface {
  claim unclosed_among(result.problems) == unclosed_among(old @problems)
  claim bad_codes_among(result.problems) == bad_codes_among(old @problems)
  claim are_breaklines_of(result.breaklines, old @courses)

  var triangulation = Mesh(@points.map(point => point.position()))
  var breaklines = List<Breakline>(), crossed = List<CrossingBreaklines>()
  for number in 0..@courses.size {
    invariant are_breaklines_of(breaklines, @courses[..number])

    breaklines.push(@lay_breakline(number, edit triangulation, edit crossed))
  }

  triangles = triangulation.triangles().map(([a, b, c]) => Triangle {
    a: @points[a].node(),
    b: @points[b].node(),
    c: @points[c].node(),
  })

  var found = take @problems
  found.append(crossed.map(crossing => Problem.crossing_breaklines(crossing)))
  Surface { triangles, breaklines, problems: found }
}

// Has the mesh follow the course with that number, and notes each piece that crosses a breakline.
fn Site.lay_breakline(
  self,
  number: Size,
  edit triangulation: Mesh,
  edit crossed: List<CrossingBreaklines>,
) -> Breakline {
  require number < @courses.size
  claim result.day == @courses[number].id.day and result.line == @courses[number].id.line
  claim follows(path_of(result.points), @courses[number].stops)

  Course { id, stops } = @courses[number]
  var points: List<Point> = [@points[@vertex_at[stops[0]]]]
  for i in 1..stops.size {
    invariant points.size > 0 and points[points.size - 1].position() == stops[i - 1]
    invariant follows(path_of(points), stops[..i])

    pieces = triangulation.follow(@vertex_at[stops[i - 1]], @vertex_at[stops[i]], number)
    spec before = path_of(points)
    points.append(@points_along(pieces, stops[i - 1], stops[i]))
    proof one_more_stop(path_of(points), before.size - 1, stops[..i + 1])
    for piece in pieces {
      other = piece.blocked_by else continue
      crossed.push(CrossingBreaklines {
        day: id.day,
        line: id.line,
        from: @points[piece.start].id(),
        to: @points[piece.end].id(),
        crosses: @courses[other].id,
      })
    }
  }

  Breakline { day: id.day, line: id.line, points }
}

// The point at the end of each piece. The mesh isn't proved, so this checks that they're on the
// way.
fn Site.points_along(self, pieces: [Piece], start: Position, end: Position) -> List<Point> {
  claim goes_straight_to(end, [start] + path_of(result))

  var points = List<Point>(), at = start
  for piece in pieces {
    point = @points[piece.end]
    if not Segment { start: at, end }.has(point.position()) { panic("a breakline left its string") }
    at = point.position()
    points.push(point)
  }

  if at != end { panic("a breakline stopped short") }
  points
}

proof fn one_more_stop(path: [Position], turn: Int, stops: [Position]) {
  require 0 <= turn < path.size, stops.size > 1
  require follows(path[..turn + 1], stops[..stops.size - 1])
  require goes_straight_to(stops[stops.size - 1], path[turn..])
  claim follows(path, stops)
}
