// Finds the points that join a breakline, and pull it off the straight side between two shots.
import ./geometry { dot }
import ./polylines { Point }
import ./problems { StepInBreakline }
import ./shots { Interval }
import ./surface { Surface }

pub fn find(surface: Surface, interval: Interval) -> List<StepInBreakline> {
  // No point pulls a breakline off the side between two successive shots without being reported.
  claim every number, breakline in surface.breaklines {
    every point in pulling_points(breakline.points, surface.shots_at[number], interval) {
      result.has(StepInBreakline { day: breakline.day, line: breakline.line, at: point.id() })
    }
  }

  var steps = List<StepInBreakline>()
  for number, breakline in surface.breaklines {
    for point in pulling_points(breakline.points, surface.shots_at[number], interval) {
      steps.push(StepInBreakline { day: breakline.day, line: breakline.line, at: point.id() })
    }
  }

  steps
}

// It's a set because a breakline may go through a point twice, as a loop of two shots does.
fn pulling_points(points: [Point], shots_at: [Size], interval: Interval) -> Set<Point> {
  claim every side in 1..shots_at.size {
    every at in shots_at[side - 1] + 1..shots_at[side] {
      if is_off_side(points[at], points[shots_at[side - 1]], points[shots_at[side]], interval) {
        result.has(points[at])
      }
    }
  }

  var found = Set<Point>()
  for side in 1..shots_at.size {
    (start, end) = (points[shots_at[side - 1]], points[shots_at[side]])
    for at in shots_at[side - 1] + 1..shots_at[side] {
      if is_off_side(points[at], start, end, interval) { found.add(points[at]) }
    }
  }

  found
}

// Whether a point that's on the side in plan is over half the interval above or below it. It's
// `along / length_squared` of the way along the side, which is compared without dividing.
fn is_off_side(point: Point, start: Point, end: Point, interval: Interval) -> Bool {
  along = dot(start.position(), end.position(), point.position())
  length_squared = dot(start.position(), end.position(), end.position())
  point_rise = length_squared * (point.elevation.units - start.elevation.units)
  side_rise = along * (end.elevation.units - start.elevation.units)
  2 * (point_rise - side_rise).abs() > length_squared * interval.units
}

// If the point is `part / whole` of the way along, that's the straight side's elevation there.
pub proof fn is_off_side_is_exact(
  point: Point,
  start: Point,
  end: Point,
  interval: Interval,
  part: Int,
  whole: Int,
) {
  spec (at, from, to) = (point.position(), start.position(), end.position())

  require whole > 0 and from != to
  require (at.x - from.x) * whole == (to.x - from.x) * part
  require (at.y - from.y) * whole == (to.y - from.y) * part

  spec side = start.elevation.units * (whole - part) + end.elevation.units * part
  claim is_off_side(point, start, end, interval)
    == (2 * (point.elevation.units * whole - side).abs() > interval.units * whole)

  // `along / length_squared` is the same fraction, so the two tests differ only in their scale.
  spec (along, length_squared) = (Int(dot(from, to, at)), Int(dot(from, to, to)))
  prove length_squared > 0 and along * whole == length_squared * part
  spec (point_rise, rise) =
    (point.elevation.units - start.elevation.units, end.elevation.units - start.elevation.units)
  spec (found, off) = (length_squared * point_rise - along * rise, whole * point_rise - part * rise)
  prove found * whole == off * length_squared
  scaling_keeps_order(found, off, length_squared, whole, interval.units)
}

proof fn scaling_keeps_order(a: Int, b: Int, a_scale: Int, b_scale: Int, limit: Int) {
  require a_scale > 0 and b_scale > 0 and a * b_scale == b * a_scale
  claim (2 * a.abs() > a_scale * limit) == (2 * b.abs() > b_scale * limit)
}
