// Finds the points that join a breakline, and pull it off the straight side between two shots.
import ./geometry { dot }
import ./problems { StepInBreakline }
import ./shots { Interval }
import ./surface { Breakline, Point }

// `shots_at` says where its string's own shots are among the breakline's points.
pub fn find(breakline: Breakline, shots_at: [Size], interval: Interval) -> List<StepInBreakline> {
  points = breakline.points

  // A breakline may go through a point twice, as a loop of two shots does.
  var found = Set<Point>()
  for side in 1..shots_at.size {
    (start, end) = (shots_at[side - 1], shots_at[side])
    for at in start + 1..end {
      if is_off_side(points[at], points[start], points[end], interval) { found.add(points[at]) }
    }
  }

  found.map(point => StepInBreakline { day: breakline.day, line: breakline.line, at: point.id() })
}

// Whether a point that's on the side in plan is over half the interval above or below it. It's
// `part / whole` of the way along, and both heights are times `whole`, so that nothing is rounded.
fn is_off_side(point: Point, start: Point, end: Point, interval: Interval) -> Bool {
  part = dot(start.position(), end.position(), point.position())
  whole = dot(start.position(), end.position(), end.position())
  point_rise = whole * (point.elevation.units - start.elevation.units)
  side_rise = part * (end.elevation.units - start.elevation.units)
  2 * (point_rise - side_rise).abs() > whole * interval.units
}
