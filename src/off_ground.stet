// Gathers what was shot off the ground, such as trees and wires, for the surveyor to draw.
import json { Json }
import time { Date }
import ./code_list { CodeList }
import ./codes
import ./linework { Day, is_closed }
import ./shots { Coordinate, Elevation, Shot }
import ./strings { CodeString }
import ./surface { Breakline, Point }

// A point that's in no line, with its code as it was typed.
pub data CodedPoint is Json {
  day: Date,
  point: Text,
  easting: Coordinate,
  northing: Coordinate,
  elevation: Elevation,
  code: Text,
}

fn CodedPoint.of_shot(day: Date, shot: Shot) -> CodedPoint {
  CodedPoint {
    day,
    point: shot.name,
    easting: shot.easting,
    northing: shot.northing,
    elevation: shot.elevation,
    code: shot.code,
  }
}

// Its lines have the form of breaklines, but the surface doesn't follow them.
pub data OffGround { lines: List<Breakline>, points: List<CodedPoint> }

pub fn OffGround.is_empty(self) -> Bool { @lines.is_empty() and @points.is_empty() }

pub fn gather(days: [Day], list: CodeList) -> OffGround {
  var all = OffGround { lines: [], points: [] }
  for day in days {
    found = of_day(day, list)
    all.lines.append(found.lines)
    all.points.append(found.points)
  }

  all
}

fn of_day(day: Day, list: CodeList) -> OffGround {
  Places { lines, points } = places(day, list)
  OffGround {
    lines: lines.map(string => Breakline {
      day: day.date,
      line: string.line().name(),
      points: string.points.map(point => Point.of_shot(day.date, day.shots[point.shot])),
    }),
    points: points.map(at => CodedPoint.of_shot(day.date, day.shots[at])),
  }
}

// A point is known by its place among the day's shots, since two rows can be just alike.
data Places { lines: List<CodeString>, points: List<Size> }

fn places(day: Day, list: CodeList) -> Places {
  lines = day.strings(list).filter(string => is_closed(string, :off_ground_line, list))
  strung = Set.of(lines.flat_map(string => string.points).map(point => point.shot))

  var points = List<Size>()
  for at, shot in day.shots {
    if codes.is_off_ground(shot.code, list) and not strung.has(at) { points.push(at) }
  }

  Places { lines, points }
}
