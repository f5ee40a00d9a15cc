// What a job's surveyors get back.
import json { Json }
import ./contours
import ./linework { Day }
import ./problems { Problem, TooManyContours, bad_codes_among, unclosed_among }
import ./shots { Interval, Length }
import ./surface { Breakline }

// Its points are pairs of an easting and a northing.
pub data Contour is Json { elevation: Length, points: List<[Length; 2]> }

pub data Report { contours: List<Contour>, breaklines: List<Breakline>, problems: List<Problem> }

pub fn generate(days: [Day], interval: Interval, max_segments: Int = 2_000_000) -> Report {
  // Each unclosed string and each bad code is reported once, whatever else is wrong with the job.
  claim unclosed_among(result.problems) == days.flat_map(day => day.linework().unclosed)
  claim bad_codes_among(result.problems) == days.flat_map(day => day.linework().bad_codes)

  // Each closed string is a breakline, and nothing else is.
  claim surface.are_breaklines_of(result.breaklines, days.flat_map(day => day.linework().closed))

  built = surface.build(days)
  var report = Report { contours: [], breaklines: built.breaklines, problems: built.problems }
  segments = contours.segment_count(built.triangles, interval.units)
  if built.triangles.is_empty() {
    report.problems.push(:no_triangles)
  } else if segments > max_segments {
    report.problems.push(:too_many_contours(TooManyContours { segments, limit: max_segments }))
  } else {
    report.contours = contours.draw(built.triangles, interval.units).map(line => Contour {
      elevation: Length.units(line.level),
      points: line.path.map(at => [Length.units(at.x), Length.units(at.y)]),
    })
  }

  report
}
