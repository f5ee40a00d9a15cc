// Turns a day's codes into the strings that become breaklines, and reports the rest.
import time { Date }
import ./code_list { CodeList, Kind }
import ./codes { Line }
import ./geometry { Position }
import ./problems { BadCode, LineId, Problem, UnclosedString, bad_codes_among, unclosed_among }
import ./shots { Shot }
import ./strings { CodeString, LinePoint }

pub data Day { date: Date, shots: List<Shot> }

// An off-ground line's string is reported like any other if it's unclosed, but it has no course.
pub data Linework {
  courses: List<Course>,
  unclosed: List<UnclosedString>,
  bad_codes: List<BadCode>,
}

pub fn Linework.problems(self) -> List<Problem> {
  claim unclosed_among(result) == @unclosed and bad_codes_among(result) == @bad_codes

  @bad_codes.map(report => Problem.bad_code(report))
    + @unclosed.map(report => Problem.unclosed_string(report))
}

// Whether the string is closed, and its feature is of that kind.
pub fn is_closed_of_kind(string: CodeString, kind: Kind, list: CodeList) -> Bool {
  string.missing() is none and list.kind_of(string.line().feature) == kind
}

pub fn Day.linework(self, list: CodeList) -> Linework {
  // Each closed string of a breakline is kept, and each unclosed one has a report of its own.
  claim result.courses
    == @strings(list)
      .filter(string => is_closed_of_kind(string, :breakline, list))
      .map(string => @course(string))
  claim result.unclosed == @strings(list).filter_map(string => @report(string))

  claim loops_go_right_round(result.courses)

  // Each code that doesn't parse is reported as it was typed.
  claim every shot in @shots {
    if codes.parse(shot.code, list) is :bad(error, _) {
      result.bad_codes.has(BadCode { day: @date, point: shot.name, code: shot.code, error })
    }
  }

  all = @strings(list)
  Linework {
    courses: all
      .filter(string => is_closed_of_kind(string, :breakline, list))
      .map(string => @course(string)),
    unclosed: all.filter_map(string => @report(string)),
    bad_codes: @bad_codes(list),
  }
}

// All of the day's strings, closed or not. A point is known by its place among the shots, since
// names needn't be unique.
pub fn Day.strings(self, list: CodeList) -> List<CodeString> {
  // Their points are just the shots that are coded for a line.
  claim every at, shot in @shots {
    if codes.parse(shot.code, list) is :on_line(_, _) {
      any string in result {
        any point in string.points { point.shot == at }
      }
    }
  }

  claim every string in result {
    every point in string.points { @has_coded(list, point) }
  }

  // Each comes once, in the order that it was shot, and a line is only cut at a marker or at a bad
  // code that names it.
  claim every line: Line { is_in_shot_order(strings.points_on(line, result)) }
  claim strings.have_no_needless_cuts(result)

  // No string runs past a bad code that names its line.
  claim every string in result {
    every at in string.points[0].shot..string.points[string.points.size - 1].shot {
      not @cuts(list, at, string.line())
    }
  }

  strings.gather(@line_points(list))
}

// Whether that shot's code is bad, and names that line.
spec fn Day.cuts(self, list: CodeList, at: Int, line: Line) -> Bool {
  0 <= at < @shots.size and codes.parse(@shots[at].code, list) is :bad(_, named) and named == line
}

pub spec fn Day.has_coded(self, list: CodeList, point: LinePoint) -> Bool {
  point.shot < @shots.size
    and codes.parse(@shots[point.shot].code, list) == :on_line(point.line, point.marker)
    and @is_last_cut(list, point.last_cut, point.line, point.shot)
}

// Whether `found` is the last shot before `end` that cuts the line, or is none if no shot does.
spec fn Day.is_last_cut(self, list: CodeList, found: Size?, line: Line, end: Int) -> Bool {
  match found {
    some(cut) => cut < end
      and @cuts(list, cut, line)
      and every at in cut + 1..end { not @cuts(list, at, line) }
    none => every at in 0..end { not @cuts(list, at, line) }
  }
}

pub spec fn is_in_shot_order(points: [LinePoint]) -> Bool {
  every j in 0..points.size {
    every i in 0..j { points[i].shot < points[j].shot }
  }
}

fn Day.line_points(self, list: CodeList) -> List<LinePoint> {
  claim every at, shot in @shots {
    if codes.parse(shot.code, list) is :on_line(_, _) {
      any point in result { point.shot == at }
    }
  }

  claim every point in result { @has_coded(list, point) }
  claim is_in_shot_order(result)

  var points = List<LinePoint>(), last_cuts = Map<Line, Size>()
  for at, shot in @shots {
    invariant every point in points { point.shot < at and @has_coded(list, point) }
    invariant every line: Line { @is_last_cut(list, last_cuts.get(line), line, at) }

    match codes.parse(shot.code, list) {
      :on_line(line, marker) =>
        points.push(LinePoint { shot: at, line, marker, last_cut: last_cuts.get(line) })
      :bad(_, some(line)) => last_cuts[line] = at
      :bad(_, none) | :ground_shot | :off_ground_point => {}
    }
  }

  points
}

// Returns none if the string is closed.
pub fn Day.report(self, string: CodeString) -> UnclosedString? {
  claim result?.missing == string.missing()
  claim if result is some(report) {
    report.day == @date
      and report.line == string.line().name()
      and report.points.size == string.points.size
      and every i, point in string.points { report.points[i] == @shots[point.shot].name }
  }

  UnclosedString {
    day: @date,
    line: string.line().name(),
    missing: try string.missing(),
    points: string.points.map(point => @shots[point.shot].name),
  }
}

// The way that a breakline has to go, straight from each stop to the next. Its stops are its
// string's shots, and a loop has the first again at the end.
pub data Course { id: LineId, stops: List<Position>, is_loop: Bool }

pub spec fn loops_go_right_round(courses: [Course]) -> Bool {
  every course in courses {
    if course.is_loop {
      course.stops.size > 1 and course.stops.last() == course.stops.first()
    }
  }
}

pub fn Day.course(self, string: CodeString) -> Course {
  claim result.id.day == @date and result.id.line == string.line().name()
  claim result.is_loop == string.is_loop()
  claim result.stops.size == string.points.size + Int(string.is_loop())
  claim every i, point in string.points { result.stops[i] == @shots[point.shot].position() }
  claim if string.is_loop() {
    result.stops.last() == @shots[string.points[0].shot].position()
  }

  is_loop = string.is_loop()
  var stops = string.points.map(point => @shots[point.shot].position())
  if is_loop { stops.push(stops[0]) }
  Course { id: LineId { day: @date, line: string.line().name() }, stops, is_loop }
}

fn Day.bad_codes(self, list: CodeList) -> List<BadCode> {
  @shots.filter_map(shot => {
    :bad(error, _) = codes.parse(shot.code, list) else return none
    BadCode { day: @date, point: shot.name, code: shot.code, error }
  })
}
