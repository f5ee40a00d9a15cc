// Gathers a day's coded points into strings. The points of several lines may be shot in any mix,
// as when a surveyor zigzags between a bank's top and its toe.
import ./codes { Line, Marker }

// A point whose code puts it on a line. `shot` is its position among the day's shots, and
// `last_cut` is that of the latest bad code before it that names its line.
pub data LinePoint { shot: Size, line: Line, marker: Marker?, last_cut: Size? }

// A run of one line's points, in the order that they were shot.
pub type CodeString { pub readonly points: List<LinePoint> }
  claim @points.size > 0
  // Two strings are never joined: a string is on one line, and no start, end or cut is inside it.
  claim every point in @points { point.line == @points[0].line }
  claim every point in @points { point.last_cut == @points[0].last_cut }
  claim every i in 1..@points.size {
    @points[i - 1].marker is not some(:end | :close_loop) and @points[i].marker is not some(:start)
  }

// Whether one string stops between these two neighbors on a line, and another begins.
fn is_break(earlier: LinePoint, later: LinePoint) -> Bool {
  earlier.marker is some(:end | :close_loop)
    or later.marker is some(:start)
    or earlier.last_cut != later.last_cut
}

pub fn CodeString.line(self) -> Line { @points[0].line }

// The markers that an unclosed string lacks.
pub type Missing = start | end | start_and_end

// Returns none if the string is closed.
pub fn CodeString.missing(self) -> Missing? {
  claim (result is none)
    == (@points[0].marker is some(:start)
      and @points[@points.size - 1].marker is some(:end | :close_loop))
  claim (result is none | some(:end)) == (@points[0].marker is some(:start))
  claim (result is none | some(:start))
    == (@points[@points.size - 1].marker is some(:end | :close_loop))

  match (@points[0].marker, @points[@points.size - 1].marker) {
    (some(:start), some(:end | :close_loop)) => none
    (some(:start), _) => :end
    (_, some(:end | :close_loop)) => :start
    _ => :start_and_end
  }
}

// Whether the string is closed, and goes on from its last point back to its first.
pub fn CodeString.is_loop(self) -> Bool {
  claim result
    == (@points[0].marker is some(:start) and @points[@points.size - 1].marker is some(:close_loop))

  @missing() is none and @points[@points.size - 1].marker is some(:close_loop)
}

// The points of those strings that are on the line, one string after another.
pub spec fn points_on(line: Line, strings: [CodeString]) -> [LinePoint] {
  strings.flat_map(string => string.points).filter(point => point.line == line)
}

// Whether one string of a line only gives way to another at a marker, or at a bad code that names
// the line.
pub spec fn have_no_needless_cuts(strings: [CodeString]) -> Bool {
  every j in 0..strings.size {
    every i in 0..j {
      if strings[i].line() == strings[j].line() { is_cut_between(strings[j - 1], strings[j]) }
    }
  }
}

spec fn is_cut_between(earlier: CodeString, later: CodeString) -> Bool {
  earlier.line() == later.line()
    and (earlier.points[earlier.points.size - 1].marker is some(:end | :close_loop)
      or later.points[0].marker is some(:start)
      or earlier.points[0].last_cut != later.points[0].last_cut)
}

// Returns each line's strings, with the lines in the order that they were first shot.
pub fn gather(points: [LinePoint]) -> List<CodeString> {
  // No point is dropped.
  claim every point in points {
    any string in result { string.points.has(point) }
  }

  // Nor is one made up, repeated or moved.
  claim every string in result {
    every point in string.points { points.has(point) }
  }

  claim every line: Line {
    points_on(line, result) == points.filter(point => point.line == line)
  }

  claim have_no_needless_cuts(result)

  lines = points.group_by(point => point.line).values()

  var strings = List<CodeString>()
  for at, on_line in lines {
    invariant every done in lines[..at] {
      every point in done {
        any string in strings { string.points.has(point) }
      }
    }

    invariant every string in strings {
      every point in string.points { points.has(point) }
    }

    invariant every string in strings {
      any done in lines[..at] { done[0].line == string.line() }
    }

    invariant every line: Line {
      points_on(line, strings)
        == if lines[..at].any(done => done[0].line == line) {
          points.filter(point => point.line == line)
        } else {
          []
        }
    }

    invariant have_no_needless_cuts(strings)

    next = split(on_line)
    prove every point in on_line {
      any string in next { string.points.has(point) }
    }

    prove every string in strings { string.line() != on_line[0].line }
    proof another_line_keeps_cuts(strings, next, on_line[0].line)
    prove on_line == points.filter(point => point.line == on_line[0].line)
    prove not lines[..at].any(done => done[0].line == on_line[0].line)
    prove every line: Line {
      points_on(line, strings + next)
        == points_on(line, strings) + if line == on_line[0].line { on_line } else { [] }
    } by {
      another_line_adds_its_points(strings, next, on_line, line)
    }

    strings.append(next)
  }

  strings
}

proof fn another_line_adds_its_points(
  strings: [CodeString],
  next: [CodeString],
  points: [LinePoint],
  line: Line,
) {
  require next.flat_map(string => string.points) == points
  require points.size > 0, every point in points { point.line == points[0].line }
  claim points_on(line, strings + next)
    == points_on(line, strings) + if line == points[0].line { points } else { [] }
}

proof fn another_line_keeps_cuts(strings: [CodeString], next: [CodeString], line: Line) {
  require have_no_needless_cuts(strings), every string in strings { string.line() != line }
  require every string in next { string.line() == line }
  require every i in 1..next.size { is_cut_between(next[i - 1], next[i]) }
  claim have_no_needless_cuts(strings + next)
}

// Cuts one line's points into strings.
fn split(points: [LinePoint]) -> List<CodeString> {
  proved require every point in points { point.line == points[0].line }
  claim result.flat_map(string => string.points) == points
  claim every string in result { string.line() == points[0].line }

  // It only cuts at a marker, or at a bad code that names the line.
  claim every i in 1..result.size { is_cut_between(result[i - 1], result[i]) }

  var strings = List<CodeString>(), start = 0
  for i, point in points {
    invariant strings.flat_map(string => string.points) == points[..start]

    if i + 1 == points.size or is_break(point, points[i + 1]) {
      strings.push(CodeString { points: copy points[start..i + 1] })
      start = i + 1
    }
  }

  strings
}
