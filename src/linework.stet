// Turns a day's codes into the strings that become breaklines, and reports the rest.
import time { Date }
import ./codes
import ./problems { BadCode, UnclosedString }
import ./shots { Shot }
import ./strings { CodeString, LinePoint, Missing }

pub data Day { date: Date, shots: List<Shot> }

pub data Linework {
  closed: List<CodeString>,
  unclosed: List<UnclosedString>,
  bad_codes: List<BadCode>,
}

pub fn Day.linework(self) -> Linework {
  // Each shot that's coded for a line is in a closed string, or is reported in an unclosed one.
  claim every at, shot in @shots {
    if codes.parse(shot.code) is :on_line(line, marker) {
      @accounts_for(result, LinePoint { shot: at, line, marker })
    }
  }

  claim every string in result.closed { string.missing() is none }

  all = strings.gather(@line_points())
  var found = Linework { closed: [], unclosed: [], bad_codes: @bad_codes() }
  for at, string in all {
    invariant every done in all[..at] {
      every point in done.points { @accounts_for(found, point) }
    }

    match string.missing() {
      none => found.closed.push(string)
      some(missing) => found.unclosed.push(@report(string, missing))
    }
  }

  found
}

spec fn Day.accounts_for(self, found: Linework, point: LinePoint) -> Bool {
  (any string in found.closed { string.points.has(point) })
    or (point.shot < @shots.size
      and any report in found.unclosed { report.points.has(@shots[point.shot].name) })
}

fn Day.line_points(self) -> List<LinePoint> {
  claim every at, shot in @shots {
    if codes.parse(shot.code) is :on_line(line, marker) {
      result.has(LinePoint { shot: at, line, marker })
    }
  }

  var points = List<LinePoint>()
  for at, shot in @shots {
    if codes.parse(shot.code) is :on_line(line, marker) {
      points.push(LinePoint { shot: at, line, marker })
    }
  }

  points
}

fn Day.report(self, string: CodeString, missing: Missing) -> UnclosedString {
  claim every point in string.points {
    point.shot < @shots.size and result.points.has(@shots[point.shot].name)
  }

  UnclosedString {
    day: @date,
    line: string.line().name(),
    missing,
    points: string.points.map(point => @shots[point.shot].name),
  }
}

fn Day.bad_codes(self) -> List<BadCode> {
  @shots.filter_map(shot => {
    :bad(error) = codes.parse(shot.code) else return none
    BadCode { day: @date, point: shot.name, code: shot.code, error }
  })
}
