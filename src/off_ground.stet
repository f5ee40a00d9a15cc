// Gathers what was shot off the ground, such as trees and wires, for the surveyor to draw.
part proofs/off_ground

import json { Json }
import time { Date }
import ./code_list { CodeList }
import ./codes { Line }
import ./linework { Day, is_closed_of_kind, is_in_shot_order }
import ./polylines { Point, Polyline }
import ./shots { Coordinate, Elevation, Shot }
import ./strings { CodeString, LinePoint }

// A point that's in no line, with its code as it was typed.
pub data CodedPoint is Json {
  day: Date,
  point: Text,
  easting: Coordinate,
  northing: Coordinate,
  elevation: Elevation,
  code: Text,
}

fn CodedPoint.of_shot(day: Date, shot: Shot) -> CodedPoint {
  CodedPoint {
    day,
    point: shot.name,
    easting: shot.easting,
    northing: shot.northing,
    elevation: shot.elevation,
    code: shot.code,
  }
}

// Each point comes back once, so a loop doesn't repeat its first.
pub data OffGround { lines: List<Polyline>, points: List<CodedPoint> }

pub fn OffGround.is_empty(self) -> Bool { @lines.is_empty() and @points.is_empty() }

pub fn gather(days: [Day], list: CodeList) -> OffGround {
  claim result.lines == days.flat_map(day => of_day(day, list).lines)
  claim result.points == days.flat_map(day => of_day(day, list).points)

  var all = OffGround { lines: [], points: [] }
  for day in days {
    found = of_day(day, list)
    all.lines.append(found.lines)
    all.points.append(found.points)
  }

  all
}

spec fn is_as_shot(point: Point, day: Day, at: Size) -> Bool {
  day.shots.get(at) is some(shot)
    and point.day == day.date
    and point.point == shot.name
    and point.easting == shot.easting
    and point.northing == shot.northing
    and point.elevation == shot.elevation
}

spec fn CodedPoint.without_code(self) -> Point {
  Point { day: @day, point: @point, easting: @easting, northing: @northing, elevation: @elevation }
}

fn of_day(day: Day, list: CodeList) -> OffGround {
  // Each place gives its own shot, just as it was.
  spec placed = places(day, list)
  claim result.lines.size == placed.lines.size and every i, string in placed.lines {
    result.lines[i].day == day.date
      and result.lines[i].line == string.line().name()
      and result.lines[i].is_loop == string.is_loop()
      and result.lines[i].points.size == string.points.size
      and every j, point in string.points { is_as_shot(result.lines[i].points[j], day, point.shot) }
  }

  claim result.points.size == placed.points.size and every i, at in placed.points {
    is_as_shot(result.points[i].without_code(), day, at)
      and result.points[i].code == day.shots[at].code
  }

  Places { lines, points } = places(day, list)
  OffGround {
    lines: lines.map(string => Polyline {
      day: day.date,
      line: string.line().name(),
      points: string.points.map(point => Point.of_shot(day.date, day.shots[point.shot])),
      is_loop: string.is_loop(),
    }),
    points: points.map(at => CodedPoint.of_shot(day.date, day.shots[at])),
  }
}

// A point is known by its place among the day's shots, since two rows can be just alike.
data Places { lines: List<CodeString>, points: List<Size> }

spec fn times_among(at: Int, points: [LinePoint]) -> Int { points.count(point => point.shot == at) }

spec fn points_of(all: [CodeString]) -> [LinePoint] { all.flat_map(string => string.points) }

fn places(day: Day, list: CodeList) -> Places {
  // Each off-ground shot comes once, in a line or else by itself, and no other shot does.
  claim every at, shot in day.shots {
    times_among(at, points_of(result.lines)) + result.points.count(each => each == at)
      == if codes.is_off_ground(shot.code, list) { 1 } else { 0 }
  }

  claim result.lines
    == day.strings(list).filter(string => is_closed_of_kind(string, :off_ground_line, list))
  claim result.points.is_sorted()

  // This saves stringing the day again, when that would find nothing.
  if not day.shots.any(shot => codes.is_off_ground(shot.code, list)) {
    prove every string in day.strings(list) {
      not is_closed_of_kind(string, :off_ground_line, list)
    } by {
      prove day.has_coded(list, string.points[0])
    }

    return Places { lines: [], points: [] }
  }

  all = day.strings(list)
  lines = all.filter(string => is_closed_of_kind(string, :off_ground_line, list))
  strung = Set.of(lines.flat_map(string => string.points).map(point => point.shot))
  prove every at in 0..day.shots.size {
    times_among(at, points_of(lines)) == Int(strung.has(at))
      and if strung.has(at) { codes.is_off_ground(day.shots[at].code, list) }
  } by {
    strung_once_at_most(at, day, list, all)
    strung_is_off_ground(at, day, list, all)
    counted_if_there(at, points_of(lines))
  }

  var points = List<Size>()
  for at, shot in day.shots {
    invariant points.is_sorted() and every each in points { each < at }
    invariant every place in 0..day.shots.size {
      points.count(each => each == place)
        == if place < at
            and codes.is_off_ground(day.shots[place].code, list)
            and not strung.has(place) {
              1
            } else {
              0
            }
    }

    if codes.is_off_ground(shot.code, list) and not strung.has(at) { points.push(at) }
  }

  Places { lines, points }
}
