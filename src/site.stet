// Puts a job's days together, has the mesh follow their strings, and checks what it makes.
part of surface

// It has one point for each position.
type Site {
  points: List<Point> = [],
  vertex_at: Map<Position, Vertex> = Map(),
  courses: List<Course> = [],
  problems: List<Problem> = [],
  shots: ProofOnly<List<Shot>> = proof_only([]),
}
  claim every shot in @shots { @vertex_at.has(shot.position()) }
  claim every point in @points { is_shot(point.node(), @shots) }
  claim every position, vertex in @vertex_at {
    vertex < @points.size and @points[vertex].position() == position
  }

fn Site.add_day(edit self, day: Day, list: CodeList) {
  claim unclosed_among(@problems) == unclosed_among(old @problems) + day.linework(list).unclosed
  claim bad_codes_among(@problems) == bad_codes_among(old @problems) + day.linework(list).bad_codes
  claim @courses == old @courses + day.linework(list).courses
  claim @shots == old @shots + ground_shots(day.shots, list)

  found = day.linework(list)
  @problems.append(found.problems())
  for shot in day.shots {
    if not codes.is_off_ground(shot.code, list) { @add_shot(day.date, shot) }
  }

  @courses.append(found.courses)
}

fn Site.add_shot(edit self, day: Date, shot: Shot) {
  claim @shots == old @shots + [shot]
  claim unclosed_among(@problems) == unclosed_among(old @problems)
  claim bad_codes_among(@problems) == bad_codes_among(old @problems)

  point = Point.of_shot(day, shot)
  @shots = proof_only(@shots + [shot])
  vertex = @vertex_at.get(point.position()) else {
    @vertex_at[point.position()] = @points.size
    return @points.push(point)
  }

  if @points[vertex].elevation != point.elevation {
    conflict = ConflictingElevation {
      day: point.day,
      point: point.point,
      used: @points[vertex].id(),
    }

    @problems.push(:conflicting_elevation(conflict))
  }
}

fn Site.triangulate(take self) -> Surface {
  claim unclosed_among(result.problems) == unclosed_among(old @problems)
  claim bad_codes_among(result.problems) == bad_codes_among(old @problems)
  claim are_lines_of(polylines_of(result.breaklines), old @courses)
  claim have_stop_indexes_for(result.breaklines, old @courses)
  claim result.tiling.covers(old @shots) and go_through_only(result.breaklines, old @shots)

  positions = @points.map(point => point.position())
  var triangulation = Mesh(positions)
  var breaklines = List<Breakline>(), crossed = List<CrossingBreaklines>()
  for number in 0..@courses.size {
    breaklines.push(@lay_breakline(number, edit triangulation, edit crossed))
  }

  tiling = @cover_with(triangulation.faces(), positions)
  @problems.append(crossed.map(crossing => Problem.crossing_breaklines(crossing)))
  Surface { tiling, breaklines, problems: take @problems }
}

// The mesh isn't proved, so this checks that its faces leave nothing out.
fn Site.cover_with(self, faces: Faces, positions: [Position]) -> Tiling {
  proved require positions == @points.map(point => point.position())
  claim result.covers(@shots)

  outline = hull.corners(positions).map(vertex => positions[vertex])
  triangles = faces.triangles.map(corners => @triangle(corners))
  gap = faces.gap.map(((corners, piece)) => Spanning {
    triangle: @triangle(corners),
    segment: Segment { start: positions[piece.start], end: positions[piece.end] },
  })

  if not coverage.is_filled(outline, triangles, gap.map(each => each.triangle)) {
    panic("the triangles don't fill their hull")
  }

  all = faces.triangles + faces.gap.map(face => face.0)
  if not all.is_empty() and not coverage.uses_every_vertex(all, positions.size) {
    panic("a point is in no triangle")
  }

  tiling = Tiling { outline, triangles, gap }
  prove tiling.faces() == all.map(corners => @triangle(corners))
  prove every shot in @shots { positions.has(shot.position()) }
  prove hull.encloses(tiling.outline, @shots.map(shot => shot.position()))
  prove every face in tiling.faces() {
    is_shot(face.a, @shots) and is_shot(face.b, @shots) and is_shot(face.c, @shots)
  }

  prove all.size == 0 or every position in positions {
    any face in tiling.faces() { has_corner_at(face, position) }
  }

  tiling
}

fn Site.triangle(self, corners: [Vertex; 3]) -> Triangle {
  [a, b, c] = corners
  Triangle { a: @points[a].node(), b: @points[b].node(), c: @points[c].node() }
}

// Has the mesh follow the course with that number, and notes each piece that crosses a breakline.
fn Site.lay_breakline(
  self,
  number: Size,
  edit triangulation: Mesh,
  edit crossed: List<CrossingBreaklines>,
) -> Breakline {
  require number < @courses.size
  claim result.polyline.day == @courses[number].id.day
    and result.polyline.line == @courses[number].id.line
  claim result.polyline.is_loop == @courses[number].is_loop
  claim follows(path_of(result.polyline.points), @courses[number].stops)
  claim result.has_stop_indexes_for(@courses[number].stops)
  claim every point in result.polyline.points { is_shot(point.node(), @shots) }

  Course { id, stops, is_loop } = @courses[number]
  var points: List<Point> = [@points[@vertex_at[stops[0]]]], stop_indexes: List<Size> = [0]
  for i in 1..stops.size {
    invariant points.size > 0 and points[points.size - 1].position() == stops[i - 1]

    pieces = triangulation.follow(@vertex_at[stops[i - 1]], @vertex_at[stops[i]], number)
    spec before = path_of(points)
    points.append(@points_along(pieces, stops[i - 1], stops[i]))
    stop_indexes.push(points.size - 1)
    proof one_more_stop(path_of(points), before.size - 1, stops[..i + 1])
    for piece in pieces {
      other = piece.blocked_by else continue
      crossed.push(CrossingBreaklines {
        day: id.day,
        line: id.line,
        from: @points[piece.start].id(),
        to: @points[piece.end].id(),
        crosses: @courses[other].id,
      })
    }
  }

  Breakline { polyline: Polyline { day: id.day, line: id.line, points, is_loop }, stop_indexes }
}

// The point at the end of each piece. The mesh isn't proved, so this checks that they're on the
// way.
fn Site.points_along(self, pieces: [Piece], start: Position, end: Position) -> List<Point> {
  claim goes_straight_to(end, [start] + path_of(result))
  claim every point in result { is_shot(point.node(), @shots) }

  var points = List<Point>(), at = start
  for piece in pieces {
    point = @points[piece.end]
    if not Segment { start: at, end }.has(point.position()) { panic("a breakline left its string") }
    at = point.position()
    points.push(point)
  }

  if at != end { panic("a breakline stopped short") }
  points
}

proof fn one_more_stop(path: [Position], turn: Int, stops: [Position]) {
  require 0 <= turn < path.size, stops.size > 1
  require follows(path[..turn + 1], stops[..stops.size - 1])
  require goes_straight_to(stops[stops.size - 1], path[turn..])
  claim follows(path, stops)
}
