import tasks
import ./code_list { standard }
import ./problems { LineId, PointId, UnclosedString }
import ./samples { day_of, january, ridge }

fn has_edge(surface: Surface, start: Position, end: Position) -> Bool {
  surface.tiling.triangles.any(triangle => triangle.edges().has(Segment { start, end }))
}

fn is_ridge_spanned(surface: Surface) -> Bool {
  has_edge(surface, Position { x: 50_000, y: -4_000 }, Position { x: 50_000, y: 4_000 })
}

fn names(breakline: Breakline) -> Text {
  breakline.polyline.points.map(point => point.point).join(" ")
}

test "a closed string is a breakline, which the triangles follow" {
  surface = build([day_of(4, ridge)], standard)
  expect surface.breaklines.map(breakline => names(breakline)) == ["1 4"]
  expect surface.tiling.triangles.size == 2 and not is_ridge_spanned(surface)
  expect surface.problems.is_empty()
}

test "the points of a bad code and an unclosed string are still spot heights" {
  surface = build([day_of(4, ridge.replace("END", "EDN"))], standard)
  expect surface.breaklines.is_empty()
  expect surface.tiling.triangles.size == 2 and is_ridge_spanned(surface)
  expect surface.problems is [:bad_code(_), :unclosed_string(_)]
}

test "a string isn't joined to another day's" {
  surface = build([day_of(4, "1,0,0,1,TOB1 ST"), day_of(5, "2,9,9,1,TOB1 END")], standard)
  expect surface.breaklines.is_empty()
  expect surface.problems == [
    :unclosed_string(UnclosedString {
      day: january(4),
      line: "TOB1",
      missing: :end,
      points: ["1"],
    }),
    :unclosed_string(UnclosedString {
      day: january(5),
      line: "TOB1",
      missing: :start,
      points: ["2"],
    }),
  ]
}

test "a point that's exactly on a breakline becomes part of it" {
  surface = build([day_of(4, ridge), day_of(5, "5,30,0,12,GS")], standard)
  expect names(surface.breaklines[0]) == "1 5 4"
}

test "a position that's shot twice is only reported if the elevations differ" {
  surface = build([day_of(4, ridge), day_of(5, "5,0,0,12,GS\n6,50,4,10.001,GS")], standard)
  used = PointId { day: january(4), point: "3" }
  expect surface.problems
    == [:conflicting_elevation(ConflictingElevation { day: january(5), point: "6", used })]
  expect surface.tiling.triangles == build([day_of(4, ridge)], standard).tiling.triangles
}

test "a string may end where it started" {
  surface =
    build([day_of(4, "1,0,0,1,BRK1 ST\n2,9,0,1,BRK1\n3,0,9,1,BRK1\n4,0,0,1,BRK1 END")], standard)
  expect names(surface.breaklines[0]) == "1 2 3 1" and surface.problems.is_empty()
}

test "a loop whose shots are all at one position has one point" {
  surface = build([day_of(4, "1,0,0,1,BRK1 ST\n2,0,0,1,BRK1 CLS")], standard)
  expect names(surface.breaklines[0]) == "1" and surface.breaklines[0].polyline.is_loop
}

test "a loop's closing side is reported if it crosses the loop itself" {
  rows = "1,0,0,1,BRK1 ST\n2,9,0,1,BRK1\n3,0,9,1,BRK1\n4,9,9,1,BRK1 CLS"
  surface = build([day_of(4, rows)], standard)
  expect names(surface.breaklines[0]) == "1 2 3 4 1"
  expect crossed_in(surface) == ["BRK1 4-1 crosses BRK1"]
}

test "a loop of two shots crosses an earlier breakline on the way out, and on the way back" {
  surface = build([day_of(4, ridge), day_of(5, "5,50,-4,10,TOE2 ST\n6,50,4,10,TOE2 CLS")], standard)
  expect crossed_in(surface) == ["TOE2 2-3 crosses TOB1", "TOE2 3-2 crosses TOB1"]
}

fn crossed_in(surface: Surface) -> List<Text> {
  surface.problems.map(problem => {
    :crossing_breaklines(it) = problem else panic("there's no other problem")
    "{it.line} {it.from.point}-{it.to.point} crosses {it.crosses.line}"
  })
}

test "breaklines that cross are both kept, and are reported" {
  surface = build([day_of(4, ridge), day_of(5, "5,50,-4,10,TOE2 ST\n6,50,4,10,TOE2 END")], standard)
  expect surface.breaklines.size == 2 and surface.tiling.triangles.is_empty()
  expect surface.problems == [
    :crossing_breaklines(CrossingBreaklines {
      day: january(5),
      line: "TOE2",
      from: PointId { day: january(4), point: "2" },
      to: PointId { day: january(4), point: "3" },
      crosses: LineId { day: january(4), line: "TOB1" },
    }),
  ]
}

type Small = Int where 0 <= it <= 6
type DrawnCode = Int where 0 <= it <= 8
data DrawnShot { x: Small, y: Small, code: DrawnCode, is_nudged: Bool }

// At the largest scale, a nudge of a thousandth makes slivers and near ties.
test "no job fails the checks on its surface, and only a reported crossing leaves a gap" (
  drawn: List<DrawnShot>,
  is_huge: Bool,
) {
  codes = ["GS", "TOB1 ST", "TOB1", "TOB1 END", "CL2 ST", "CL2", "CL2 END", "TOB1 CLS", "CL2 CLS"]
  scale = if is_huge { 33_000_000 } else { 1 }
  rows = drawn.map(shot => {
    nudge = if shot.is_nudged { ".001" } else { "" }
    "P,{(shot.x - 3) * scale}{nudge},{(shot.y - 3) * scale},0,{codes[shot.code]}"
  })

  surface = build([day_of(4, rows.join("\n")), day_of(5, rows.reversed().join("\n"))], standard)
  expect surface.tiling.gap.is_empty()
    != surface.problems.any(problem => problem is :crossing_breaklines(_))
}

type RowShape = straight | curved | flared | bulging

// How far a row is from the middle of the road, at that distance along from its center.
fn RowShape.offset(self, along: Int) -> Int {
  match self {
    :straight => 3_000
    :curved => 3_000 + along * along / 100
    :flared => 3_000 + along.abs() * 10
    :bulging => 6_000 - along * along / 100
  }
}

// The northings of a wall's two ends.
table WallPlace | from: Int | to: Int {
  between       | 0         | 0
  beside        | 20_000    | 20_000
  across        | -9_000    | 9_000
}

// The largest job has about 5,000 bytes for each point, for its days and its results too.
const bytes_per_point = 1_000

test "a surface's memory is in proportion to its points, wherever a long side goes" {
  (shape, wall, last_marker) = (each(RowShape.all), each(WallPlace.all), each("", "END", "CLS"))
  var rows: List<Text> = ["a,-900000,{wall.from},0,WALL1 ST", "b,900000,{wall.to},0,WALL1 END"]
  for side in [-1, 1] {
    for along in -500..=500 {
      marker = if along == -500 { "ST" } else if along == 500 { last_marker } else { "" }
      code = if last_marker == "" { Text("GS") } else { "BRK1 {marker}" }
      rows.push("P,{along * 1_000},{side * shape.offset(along)},0,{code}")
    }
  }

  day = day_of(4, rows.join("\n"))
  limits = tasks.Limits { memory: rows.size * bytes_per_point }
  expect tasks.isolated(limits: limits, () => build([day], standard).breaklines.size)
    == if last_marker == "" { 1 } else { 3 }
}
