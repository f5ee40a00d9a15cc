// Finds the points that join a breakline, and pull it off the straight side between two shots.
import ./geometry { dot }
import ./polylines { Point, Polyline }
import ./problems { StepInBreakline }
import ./shots { Interval }
import ./surface { Breakline }

pub fn find(breaklines: [Breakline], interval: Interval) -> List<StepInBreakline> {
  // No point pulls a breakline off the side between two successive shots without being reported.
  claim every breakline in breaklines {
    every point in pulling_points(breakline, interval) {
      result.has(StepInBreakline {
        day: breakline.polyline.day,
        line: breakline.polyline.line,
        at: point.id(),
      })
    }
  }

  var steps = List<StepInBreakline>()
  for breakline in breaklines {
    Polyline { day, line, .. } = breakline.polyline
    for point in pulling_points(breakline, interval) {
      steps.push(StepInBreakline { day, line, at: point.id() })
    }
  }

  steps
}

// It's a set because a breakline may go through a point twice, as a loop of two shots does.
fn pulling_points(breakline: Breakline, interval: Interval) -> Set<Point> {
  spec path = breakline.polyline.points
  claim every side in 1..breakline.stop_indexes.size {
    (start, end) = (breakline.stop_indexes[side - 1], breakline.stop_indexes[side])
    every at in start + 1..end {
      if is_off_side(path[at], path[start], path[end], interval) { result.has(path[at]) }
    }
  }

  (points, stop_indexes) = (breakline.polyline.points[..], breakline.stop_indexes[..])
  var found = Set<Point>()
  for side in 1..stop_indexes.size {
    (start, end) = (points[stop_indexes[side - 1]], points[stop_indexes[side]])
    for at in stop_indexes[side - 1] + 1..stop_indexes[side] {
      if is_off_side(points[at], start, end, interval) { found.add(points[at]) }
    }
  }

  found
}

// Whether a point that's on the side in plan is over half the interval above or below it. It's
// `along / length_squared` of the way along the side, which is compared without dividing.
fn is_off_side(point: Point, start: Point, end: Point, interval: Interval) -> Bool {
  along = dot(start.position(), end.position(), point.position())
  length_squared = dot(start.position(), end.position(), end.position())
  point_rise = length_squared * (point.elevation.units - start.elevation.units)
  side_rise = along * (end.elevation.units - start.elevation.units)
  2 * (point_rise - side_rise).abs() > length_squared * interval.units
}

// If the point is `part / whole` of the way along, that's the straight side's elevation there.
pub proof fn is_off_side_is_exact(
  point: Point,
  start: Point,
  end: Point,
  interval: Interval,
  part: Int,
  whole: Int,
) {
  spec (at, from, to) = (point.position(), start.position(), end.position())

  require whole > 0 and from != to
  require (at.x - from.x) * whole == (to.x - from.x) * part
  require (at.y - from.y) * whole == (to.y - from.y) * part

  spec side = start.elevation.units * (whole - part) + end.elevation.units * part
  claim is_off_side(point, start, end, interval)
    == (2 * (point.elevation.units * whole - side).abs() > interval.units * whole)

  spec (along, length_squared) = (Int(dot(from, to, at)), Int(dot(from, to, to)))

  // `along / length_squared` is the same fraction.
  prove length_squared > 0 and along * whole == length_squared * part
  spec (point_rise, rise) =
    (point.elevation.units - start.elevation.units, end.elevation.units - start.elevation.units)
  spec (found, off) = (length_squared * point_rise - along * rise, whole * point_rise - part * rise)

  // So the two tests differ only in their scale.
  prove found * whole == off * length_squared
  scaling_keeps_order(found, off, length_squared, whole, interval.units)
}

proof fn scaling_keeps_order(a: Int, b: Int, a_scale: Int, b_scale: Int, limit: Int) {
  require a_scale > 0 and b_scale > 0 and a * b_scale == b * a_scale
  claim (2 * a.abs() > a_scale * limit) == (2 * b.abs() > b_scale * limit)
}
