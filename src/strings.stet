// Gathers a day's coded points into strings. The points of several lines may be shot in any mix,
// as when a surveyor zigzags between a bank's top and its toe.
import ./codes { Line, Marker }

// A point whose code puts it on a line. `shot` is its position among the day's shots.
pub data LinePoint { shot: Size, line: Line, marker: Marker? }

// A run of one line's points, in the order that they were shot.
pub type CodeString { pub readonly points: List<LinePoint> }
  claim @points.size > 0
  // Two strings are never joined: a string is on one line, and no start or end is inside it.
  claim every point in @points { point.line == @points[0].line }
  claim every i in 1..@points.size { not is_break(@points[i - 1], @points[i]) }

// Whether one string stops between these two neighbors on a line, and another begins.
fn is_break(earlier: LinePoint, later: LinePoint) -> Bool {
  earlier.marker is some(:end) or later.marker is some(:start)
}

pub fn CodeString.line(self) -> Line { @points[0].line }

// The markers that an unclosed string lacks.
pub type Missing = start | end | start_and_end

// Returns none if the string is closed.
pub fn CodeString.missing(self) -> Missing? {
  claim (result is none)
    == (@points[0].marker is some(:start) and @points[@points.size - 1].marker is some(:end))

  match (@points[0].marker, @points[@points.size - 1].marker) {
    (some(:start), some(:end)) => none
    (some(:start), _) => :end
    (_, some(:end)) => :start
    _ => :start_and_end
  }
}

// Returns each line's strings, with the lines in the order that they were first shot.
pub fn gather(points: [LinePoint]) -> List<CodeString> {
  // No point is dropped.
  claim every point in points {
    any string in result { string.points.has(point) }
  }

  lines = points.group_by(point => point.line).values()

  var strings = List<CodeString>()
  for at, on_line in lines {
    invariant every done in lines[..at] {
      every point in done {
        any string in strings { string.points.has(point) }
      }
    }

    strings.append(split(on_line))
  }

  strings
}

// Cuts one line's points into strings.
fn split(points: [LinePoint]) -> List<CodeString> {
  proved require every point in points { point.line == points[0].line }
  claim result.flat_map(string => string.points) == points

  // It only cuts at a marker.
  claim every i in 1..result.size {
    is_break(result[i - 1].points[result[i - 1].points.size - 1], result[i].points[0])
  }

  var strings = List<CodeString>(), start = 0
  for i, point in points {
    invariant strings.flat_map(string => string.points) == points[..start]

    if i + 1 == points.size or is_break(point, points[i + 1]) {
      strings.push(CodeString { points: copy points[start..i + 1] })
      start = i + 1
    }
  }

  strings
}
