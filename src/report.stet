// What a job's surveyors get back.
import json { Json }
import ./code_list { CodeList }
import ./contours
import ./linework { Day }
import ./off_ground { OffGround }
import ./polylines { Polyline }
import ./problems { Problem, TooManyContours, bad_codes_among, unclosed_among }
import ./shots { Interval, Length }
import ./steps
import ./surface

// Its points are pairs of an easting and a northing.
pub data Contour is Json { elevation: Length, points: List<[Length; 2]> }

fn Contour.of(line: contours.Contour) -> Contour {
  claim result.elevation.units == line.level and result.points.size == line.path.size
  claim every i, at in line.path {
    result.points[i][0].units == at.x and result.points[i][1].units == at.y
  }

  Contour {
    elevation: Length.units(line.level),
    points: line.path.map(at => [Length.units(at.x), Length.units(at.y)]),
  }
}

pub data Report {
  contours: List<Contour>,
  breaklines: List<Polyline>,
  problems: List<Problem>,
  off_ground: OffGround,
}

pub fn generate(
  days: [Day],
  list: CodeList,
  interval: Interval,
  max_segments: Int = 2_000_000,
) -> Report {
  // Each unclosed string and each bad code is reported once, whatever else is wrong with the job.
  claim unclosed_among(result.problems) == days.flat_map(day => day.linework(list).unclosed)
  claim bad_codes_among(result.problems) == days.flat_map(day => day.linework(list).bad_codes)

  // Each closed string of that kind is a breakline, and nothing else is.
  claim surface.are_lines_of(result.breaklines, days.flat_map(day => day.linework(list).courses))

  // The breaklines are those that the triangles were checked against. The contours are all that
  // are drawn through those triangles, unless it's reported that there would be too many.
  spec checked = surface.build(days, list)
  spec spacing = interval.units
  claim result.breaklines == surface.polylines_of(checked.breaklines)
  claim if contours.segment_count(checked.tiling.triangles, spacing) <= max_segments {
    result.contours
      == contours.draw(checked.tiling.triangles, spacing).map(line => Contour.of(line))
  } else {
    result.contours.is_empty() and result.problems.any(problem => problem is :too_many_contours(_))
  }

  claim checked.problems.is_prefix_of(result.problems)
  claim every found in steps.find(checked.breaklines, interval) {
    result.problems.has(:step_in_breakline(found))
  }

  claim if checked.tiling.triangles.is_empty() { result.problems.has(:no_triangles) }
  claim result.off_ground == off_ground.gather(days, list)

  built = surface.build(days, list)
  step_problems =
    steps.find(built.breaklines, interval).map(found => Problem.step_in_breakline(found))
  prove unclosed_among(step_problems) == [] and bad_codes_among(step_problems) == []

  var breaklines = List<Polyline>()
  for breakline in take built.breaklines { breaklines.push(breakline.polyline) }
  var report = Report {
    contours: [],
    breaklines,
    problems: built.problems,
    off_ground: off_ground.gather(days, list),
  }

  report.problems.append(step_problems)

  triangles = built.tiling.triangles
  if triangles.is_empty() { report.problems.push(:no_triangles) }
  segments = contours.segment_count(triangles, interval.units)
  if segments > max_segments {
    report.problems.push(:too_many_contours(TooManyContours { segments, limit: max_segments }))
  } else {
    report.contours = contours.draw(triangles, interval.units).map(line => Contour.of(line))
  }

  report
}
