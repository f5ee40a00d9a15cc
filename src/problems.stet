// What can be wrong with a job's points, as its surveyors are told it.
import json { Json }
import time { Date }
import ./codes { CodeError }
import ./strings { Missing }

pub type Problem =
  | bad_code(BadCode)
  | unclosed_string(UnclosedString)
  | conflicting_elevation(ConflictingElevation)
  | crossing_breaklines(CrossingBreaklines)
  | step_in_breakline(StepInBreakline)
  | no_triangles
  | too_many_contours(TooManyContours)

pub Problem is Json { tag = :member("kind") }

pub data BadCode { day: Date, point: Text, code: Text, error: CodeError }
pub data UnclosedString { day: Date, line: Text, missing: Missing, points: List<Text> }

// A point that's at the same position as an earlier one, whose elevation is used in its place.
pub data ConflictingElevation { day: Date, point: Text, used: PointId }

// The breakline's segment between two points crosses another breakline, or another part of itself.
pub data CrossingBreaklines { day: Date, line: Text, from: PointId, to: PointId, crosses: LineId }

// A point has joined the breakline, over half an interval above or below the side that it's on.
pub data StepInBreakline { day: Date, line: Text, at: PointId }

// No contours were drawn. The usual cause is one wild elevation, or too small an interval.
pub data TooManyContours { segments: Int, limit: Int }

pub data PointId { day: Date, point: Text }
pub data LineId { day: Date, line: Text }

pub spec fn unclosed_among(problems: [Problem]) -> [UnclosedString] {
  problems.filter_map(problem => if problem is :unclosed_string(report) {
    some(report)
  } else {
    none
  })
}

pub spec fn bad_codes_among(problems: [Problem]) -> [BadCode] {
  problems.filter_map(problem => if problem is :bad_code(report) { some(report) } else { none })
}
