// Makes one surface from all of a job's days: its triangles, its breaklines and its problems.
import json { Json }
import time { Date }
import ./contours { Node, Triangle }
import ./crossings
import ./geometry { Position, Segment }
import ./linework { Day }
import ./mesh { Mesh, Vertex }
import ./problems {
  ConflictingElevation, CrossingBreaklines, LineId, PointId, Problem, bad_codes_among,
  unclosed_among,
}
import ./shots { Coordinate, Elevation, Shot }

// A shot that the surface goes through.
pub data Point {
  day: Date,
  point: Text,
  easting: Coordinate,
  northing: Coordinate,
  elevation: Elevation,
}

fn Point.of_shot(day: Date, shot: Shot) -> Point {
  Point {
    day,
    point: shot.name,
    easting: shot.easting,
    northing: shot.northing,
    elevation: shot.elevation,
  }
}

fn Point.id(self) -> PointId { PointId { day: @day, point: @point } }
fn Point.position(self) -> Position { Position { x: @easting.units, y: @northing.units } }
fn Point.node(self) -> Node { Node { position: @position(), height: @elevation.units } }

pub data Breakline is Json { day: Date, line: Text, points: List<Point> }

fn Breakline.segments(self) -> List<Segment> {
  List.filled_by(max(@points.size - 1, 0), i => Segment {
    start: @points[i].position(),
    end: @points[i + 1].position(),
  })
}

pub data Surface { triangles: List<Triangle>, breaklines: List<Breakline>, problems: List<Problem> }

// Where two shots or two breaklines disagree, the earlier one in `days` is followed.
pub fn build(days: [Day]) -> Surface {
  claim every triangle in result.triangles {
    every breakline in result.breaklines {
      every edge in triangle.edges() {
        every segment in breakline.segments() { not crossings.crosses(edge, segment) }
      }
    }
  }

  // The days' reports are all passed on, once each.
  claim unclosed_among(result.problems) == days.flat_map(day => day.linework().unclosed)
  claim bad_codes_among(result.problems) == days.flat_map(day => day.linework().bad_codes)

  var site = Site {}
  for at, day in days {
    invariant unclosed_among(site.problems) == days[..at].flat_map(done => done.linework().unclosed)
    invariant bad_codes_among(site.problems)
      == days[..at].flat_map(done => done.linework().bad_codes)

    site.add_day(day)
  }

  surface = site.triangulate()

  // The mesh isn't proved, so no surface leaves here unchecked.
  edges = surface.triangles.flat_map(triangle => triangle.edges())
  segments = surface.breaklines.flat_map(breakline => breakline.segments())
  if not crossings.are_clear(edges, segments) { panic("a triangle spans a breakline") }
  surface
}

// The job's days put together, with one point for each position.
type Site {
  points: List<Point> = [],
  vertex_at: Map<Position, Vertex> = Map(),
  strings: List<(LineId, List<Vertex>)> = [],
  problems: List<Problem> = [],
}

fn Site.add_day(edit self, day: Day) {
  claim unclosed_among(@problems) == unclosed_among(old @problems) + day.linework().unclosed
  claim bad_codes_among(@problems) == bad_codes_among(old @problems) + day.linework().bad_codes

  found = day.linework()
  @problems.append(found.problems())

  var vertices = List<Vertex>()
  spec reported = @problems
  for shot in day.shots {
    invariant unclosed_among(@problems) == unclosed_among(reported)
    invariant bad_codes_among(@problems) == bad_codes_among(reported)

    vertices.push(@add_point(Point.of_shot(day.date, shot)))
  }

  for string in found.closed {
    id = LineId { day: day.date, line: string.line().name() }
    @strings.push((id, string.points.map(point => vertices[point.shot])))
  }
}

fn Site.add_point(edit self, take point: Point) -> Vertex {
  claim unclosed_among(@problems) == unclosed_among(old @problems)
  claim bad_codes_among(@problems) == bad_codes_among(old @problems)

  if @vertex_at.get(point.position()) is some(vertex) {
    if @points[vertex].elevation != point.elevation {
      conflict = ConflictingElevation {
        day: point.day,
        point: point.point,
        used: @points[vertex].id(),
      }

      @problems.push(:conflicting_elevation(conflict))
    }

    return vertex
  }

  @vertex_at[point.position()] = @points.size
  @points.push(point)
  @points.size - 1
}

fn Site.triangulate(take self) -> Surface {
  claim unclosed_among(result.problems) == unclosed_among(old @problems)
  claim bad_codes_among(result.problems) == bad_codes_among(old @problems)

  var triangulation = Mesh(@points.map(point => point.position()))
  var breaklines = List<Breakline>(), found = take @problems
  for number, (id, vertices) in @strings {
    var points: List<Point> = [@points[vertices[0]]]
    for i in 1..vertices.size {
      for piece in triangulation.follow(vertices[i - 1], vertices[i], number) {
        points.push(@points[piece.end])
        other = piece.blocked_by else continue
        found.push(:crossing_breaklines(CrossingBreaklines {
          day: id.day,
          line: id.line,
          from: @points[piece.start].id(),
          to: @points[piece.end].id(),
          crosses: @strings[other].0,
        }))
      }
    }

    breaklines.push(Breakline { day: id.day, line: id.line, points })
  }

  triangles = triangulation.triangles().map(([a, b, c]) => Triangle {
    a: @points[a].node(),
    b: @points[b].node(),
    c: @points[c].node(),
  })

  Surface { triangles, breaklines, problems: found }
}
