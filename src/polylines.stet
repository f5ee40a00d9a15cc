// Points and lines, in the form that a job's surveyors get them back.
import json { Json }
import time { Date }
import ./contours { Node }
import ./geometry { Position, Segment }
import ./problems { PointId }
import ./shots { Coordinate, Elevation, Shot }

// A shot that the surface or a line goes through.
pub data Point {
  day: Date,
  point: Text,
  easting: Coordinate,
  northing: Coordinate,
  elevation: Elevation,
}

pub fn Point.of_shot(day: Date, shot: Shot) -> Point {
  Point {
    day,
    point: shot.name,
    easting: shot.easting,
    northing: shot.northing,
    elevation: shot.elevation,
  }
}

pub fn Point.id(self) -> PointId { PointId { day: @day, point: @point } }
pub fn Point.position(self) -> Position { Position { x: @easting.units, y: @northing.units } }
pub fn Point.node(self) -> Node { Node { position: @position(), height: @elevation.units } }

// A breakline or an off-ground line. It's only a loop if its string ends in CLS, and not just
// because it ends where it began.
pub data Polyline { day: Date, line: Text, points: List<Point>, is_loop: Bool = false }

pub Polyline is Json {
  is_loop as "loop"
  omits_defaults = true
}

pub fn Polyline.segments(self) -> List<Segment> {
  claim result.size == max(@points.size - 1, 0)
  claim every i, segment in result {
    segment.start == @points[i].position() and segment.end == @points[i + 1].position()
  }

  List.filled_by(max(@points.size - 1, 0), i => Segment {
    start: @points[i].position(),
    end: @points[i + 1].position(),
  })
}

pub spec fn Polyline.ends_where_it_began(self) -> Bool {
  @points.size > 0 and @points[@points.size - 1].position() == @points[0].position()
}
