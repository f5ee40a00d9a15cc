import codec
import random
import sha256
import ./code_list { standard }
import ./contours { Node, Triangle }
import ./samples { RoadShot, day_of, day_of_codes, ridge, road_day, road_list }

test "contours go around a ridge, and don't cut through it" {
  report = generate([day_of(4, ridge)], standard, 1)
  expect report.contours.map(contour => json.encode(contour)) == [
    `{"elevation":11.000,"points":[[75.000,2.000],[25.000,2.000]]}`,
    `{"elevation":11.000,"points":[[25.000,-2.000],[75.000,-2.000]]}`,
    `{"elevation":12.000,"points":[[100.000,0.000],[0.000,0.000]]}`,
    `{"elevation":12.000,"points":[[0.000,0.000],[100.000,0.000]]}`,
  ]
}

test "points that cover no ground are a problem" {
  report =
    generate([day_of(4, each("", "1,0,0,0,GS", "1,0,0,0,GS\n2,1,1,5,GS\n3,2,2,9,GS"))], standard, 1)
  expect report.contours.is_empty() and report.problems == [:no_triangles]
}

test "too many contours are a problem, and the breaklines are still given" {
  expect generate([day_of(4, ridge)], standard, 1, max_segments: 4).problems.is_empty()
  report = generate([day_of(4, ridge)], standard, 1, max_segments: 3)
  expect report.problems == [:too_many_contours(TooManyContours { segments: 4, limit: 3 })]
  expect report.contours.is_empty() and report.breaklines.size == 1
}

fn describe(problem: Problem) -> Text {
  match problem {
    :bad_code(bad) => "{bad.point} {bad.error}"
    :unclosed_string(string) => "{string.line} {string.points.join("-")} lacks {string.missing}"
    :conflicting_elevation(conflict) => "{conflict.point} conflicts with {conflict.used.point}"
    :crossing_breaklines(it) => "{it.line} {it.from.point}-{it.to.point} crosses {it.crosses.line}"
    :step_in_breakline(step) => "{step.line} has a step at {step.at.point}"
    :no_triangles | :too_many_contours(_) => json.encode(problem)
  }
}

fn problems_in(rows: Str) -> List<Text> {
  generate([day_of(4, rows)], standard, 1).problems.map(describe)
}

test "a day's problems are in order of kind, whatever the order of its rows" {
  rows = """
    1,0,0,12,TOB1 ST
    2,100,0,12,TOB1 END
    3,20,0,10,GS
    4,50,-10,10,TOE1 ST
    5,50,10,10,TOE1 END
    6,0,0,13,GS
    7,80,30,10,CL1 ST
    8,10,30,10,TBO1
    """
  expect problems_in(rows) == [
    "8 unknown_feature",
    "CL1 7 lacks end",
    "6 conflicts with 1",
    "TOE1 4-5 crosses TOB1",
    "TOB1 has a step at 3",
  ]
}

test "a segment that crosses two breaklines is reported once, with the first that it meets" {
  farther = "1,0,0,10,TOB1 ST\n2,100,0,10,TOB1 END"
  nearer = "3,0,10,10,TOB2 ST\n4,100,10,10,TOB2 END"
  rest = "5,50,20,10,CL1 ST\n6,50,-10,10,CL1 END\n7,200,5,10,GS"
  expect problems_in("{farther}\n{nearer}\n{rest}") == ["CL1 5-6 crosses TOB2"]
  expect problems_in("{farther}\n{rest}") == ["CL1 5-6 crosses TOB1"]
}

// Describes the breaklines and problems of a day of codes, such as "TOB1 ST,TOB1 END". Its points
// are named from 1.
fn outcome_of(codes: Str) -> List<Text> {
  report = generate([day_of_codes(4, codes.split(',').list(), at => "{at + 1}")], standard, 1)
  report.breaklines.map(it => "{it.line} {it.points.map(point => point.point).join("-")}")
    + report.problems.map(describe)
}

test "a mistyped start doesn't join two strings" {
  expect outcome_of("TOB1 ST,TOB1,TOB1 STRT,TOB1,TOB1 END")
    == ["3 unknown_marker", "TOB1 1-2 lacks end", "TOB1 4-5 lacks start"]
}

test "a code names its line, whatever follows the digits" {
  code = each("tob01st", "TOB1-ST", "TOB1.5")
  expect outcome_of("TOB1 ST,TOB1,TOB1,{code},TOB1,TOB1 END")
    == ["4 bad_line_number", "TOB1 1-2-3 lacks end", "TOB1 5-6 lacks start"]
}

test "a string carries on past a bad code that names no line, or another line" {
  (code, error) = each(
    ("TBO1 ST", "unknown_feature"),
    ("TOB 1 ST", "missing_line_number"),
    ("TOB1234567ST", "bad_line_number"),
    ("TOB12ST", "bad_line_number"),
  )

  expect outcome_of("TOB1 ST,TOB1,TOB1,{code},TOB1,TOB1 END") == ["TOB1 1-2-3-5-6", "4 {error}"]
}

test "text after a marker cuts the line that it names, and no other" {
  expect outcome_of("TOB1 ST,TOE1 ST,tob01 END X,TOE1 END,TOB1 END")
    == ["TOE1 2-4", "3 text_after_marker", "TOB1 1 lacks end", "TOB1 5 lacks start"]
}

test "two cuts in a row have no string between them" {
  expect outcome_of("TOB1 ST,TOB1 X,TOB1,TOB1 Y,TOB1 Z,TOB1 END") == [
    "2 unknown_marker",
    "4 unknown_marker",
    "5 unknown_marker",
    "TOB1 1 lacks end",
    "TOB1 3 lacks start_and_end",
    "TOB1 6 lacks start",
  ]
}

test "a bad code cuts nothing if it names no line, or one with no open string" {
  expect outcome_of("TOB1 STRT,TOB1 ST,TREE,TBO1,TOB-1,TOB2 STRT,TOB1 END,TOB1 EDN") == [
    "TOB1 2-7",
    "1 unknown_marker", "3 unknown_feature", "4 unknown_feature", "5 bad_line_number",
    "6 unknown_marker", "8 unknown_marker",
  ]
}

// Their order says which of two breaklines is followed where they cross.
test "a mistyped marker doesn't move its line ahead of another" {
  expect outcome_of("TOB1 STRT,TOE1 ST,TOE1 END,TOB1 ST,TOB1 END")
    == ["TOE1 2-3", "TOB1 4-5", "1 unknown_marker"]
}

test "CLS ends its string, and makes a loop only of one that was started" {
  expect outcome_of("TOB1 ST,TOB1,TOB1 CLS,TOB1,TOB1 CLS,TOB1 ST,TOB1 X,TOB1 CLS") == [
    "TOB1 1-2-3-1",
    "7 unknown_marker",
    "TOB1 4-5 lacks start",
    "TOB1 6 lacks end",
    "TOB1 8 lacks start",
  ]
}

type Small = Int where 0 <= it <= 5
data SmallShot { x: Small, y: Small, z: Small, code: Small }

// Every side that passes through the level gives one place, worked out in floats. Heights here are
// whole numbers and sides are short, so none of those is near a tie in rounding but an exact one.
fn model_segment(triangle: Triangle, level: Int) -> List<(Int, Int)> {
  corners = [triangle.a, triangle.b, triangle.c]
  var ends = Set<(Int, Int)>()
  for low in corners {
    for high in corners {
      if not (low.height < level <= high.height) { continue }
      share = F64(level - low.height) / F64(high.height - low.height)
      ends.add(
        (
          between(low.position.x, high.position.x, share),
          between(low.position.y, high.position.y, share),
        )
      )
    }
  }

  ends.keys().sorted()
}

fn between(from: Int, to: Int, share: F64) -> Int {
  (F64(from) + F64(to - from) * share).round().to_int() else panic("it's small")
}

test "the contours have exactly one segment for each triangle that straddles each level" (
  taken: List<SmallShot>,
) {
  codes = ["GS", "GS", "TOB1 ST", "TOB1", "TOB1 END", "?"]
  day = day_of(
    4,
    taken.map(shot => "P,{shot.x},{shot.y},{shot.z - 3},{codes[shot.code]}").join("\n"),
  )
  var expected = List<(Int, List<(Int, Int)>)>(), found = List<(Int, List<(Int, Int)>)>()
  for triangle in surface.build([day], standard).tiling.triangles {
    for level in -3_000..=3_000 by 500 {
      ends = model_segment(triangle, level)
      if ends.size == 2 { expected.push((level, ends)) }
    }
  }

  for contour in generate([day], standard, 0.5).contours {
    path = contour.points.map(([x, y]) => (x.units, y.units))
    for i in 1..path.size {
      found.push((contour.elevation.units, path[i - 1..=i].sorted()))
    }
  }

  expect found.sorted() == expected.sorted()
}

data Spot { x: Small, y: Small, z: Small }
data DrawnString { first: Spot, between: List<Spot>, last: Spot, is_loop: Bool }

fn Spot.row(self, code: Str) -> Text { "P{@x}{@y}{@z},{@x},{@y},{@z},{code}" }

// So small a grid has loops that cross, double back, run through spots or are already closed.
test "a loop has the points and contours that I'd get by ending it on a copy of its first shot" (
  spots: List<Spot>,
  drawn: List<DrawnString>,
) {
  var with_cls = spots.map(spot => spot.row("GS")), by_hand = spots.map(spot => spot.row("GS"))
  for string in drawn {
    rows = [string.first.row("TOB1 ST")] + string.between.map(spot => spot.row("TOB1"))
    with_cls.extend(rows)
    by_hand.extend(rows)
    if string.is_loop {
      with_cls.push(string.last.row("TOB1 CLS"))
      by_hand.extend([string.last.row("TOB1"), string.first.row("TOB1 END")])
    } else {
      with_cls.push(string.last.row("TOB1 END"))
      by_hand.push(string.last.row("TOB1 END"))
    }
  }

  found = generate([day_of(4, with_cls.join("\n"))], standard, 0.5)
  expected = generate([day_of(4, by_hand.join("\n"))], standard, 0.5)
  expect found.breaklines.map(it => Polyline { ..it, is_loop: false }) == expected.breaklines
  expect found.breaklines.map(it => it.is_loop) == drawn.map(string => string.is_loop)
  expect found.contours == expected.contours
  expect found.problems.filter(is_crossing) == expected.problems.filter(is_crossing)
}

// Whether the spot is between the two in plan, and over half the interval off the straight side.
fn is_off_side(spot: Spot, from: Spot, to: Spot, interval: Interval) -> Bool {
  (east, north) = (to.x - from.x, to.y - from.y)
  parts = east.gcd(north)
  for part in 1..parts {
    if (spot.x, spot.y) == (from.x + east * part / parts, from.y + north * part / parts) {
      off = spot.z * parts - (from.z * (parts - part) + to.z * part)
      return 2_000 * off.abs() > interval.units * parts
    }
  }

  false
}

// The strings all have one name, and may overlap, cross, double back or be shot over a spot.
test "a step is reported once for each breakline and point that's off its side, and for no other" (
  spots: List<Spot>,
  drawn: List<DrawnString>,
  halves: Small,
) {
  interval = Interval.of(Length.units(500 * halves + 500)) else panic("it's in range")
  var rows = spots.map(spot => spot.row("GS")), taken = copy spots, courses = List<List<Spot>>()
  for string in drawn {
    rows.push(string.first.row("TOB1 ST"))
    rows.extend(string.between.map(spot => spot.row("TOB1")))
    rows.push(string.last.row(if string.is_loop { "TOB1 CLS" } else { "TOB1 END" }))
    stops = [string.first] + string.between + [string.last]
    taken.extend(stops)
    courses.push(if string.is_loop { stops + [string.first] } else { stops })
  }

  // The first shot at each position is the one that a breakline comes back with.
  var used = Map<(Int, Int), Spot>(), expected = List<Text>()
  for spot in taken { _ = used.get_or_insert((spot.x, spot.y), spot) }
  for course in courses {
    stops = course.map(stop => used[(stop.x, stop.y)])
    sides = List.filled_by(stops.size - 1, i => (stops[i], stops[i + 1]))
    for _, spot in used {
      if sides.any(((from, to)) => is_off_side(spot, from, to, interval)) {
        expected.push("TOB1 P{spot.x}{spot.y}{spot.z}")
      }
    }
  }

  found = generate([day_of(4, rows.join("\n"))], standard, interval).problems
    .filter_map(problem => {
      :step_in_breakline(step) = problem else return none
      "{step.line} {step.at.point}"
    })

  expect found.sorted() == expected.sorted()
}

fn is_step(problem: Problem) -> Bool { problem is :step_in_breakline(_) }

test "a thousandth makes a step on the longest side, and points with one name each get a report" {
  rows = """
    P,-100000000,-100000000,-100000,TOB1 ST
    P,100000000,100000000,100000,TOB1 END
    P,-99999999,-99999999,-99999.998,GS
    P,50000000,50000000,50000,GS
    P,99999999,99999999,99999.998,GS
    """
  (interval, count): (Interval, Int) = each((0.001, 2), (0.002, 0))
  expect generate([day_of(4, rows)], standard, interval).problems.count(is_step) == count
}

test "a loop of over a thousand shots comes back whole" {
  rows = List.filled_by(1_001, at => "{at},{at},{at * at},0,TOB1")
  day = day_of(4, "{rows[0]} ST\n{rows[1..].join("\n")} CLS")
  report = generate([day], standard, 1)
  expect report.problems.is_empty() and report.breaklines[0].points.size == 1_002
}

fn is_crossing(problem: Problem) -> Bool { problem is :crossing_breaklines(_) }

fn road_report(
  monday: [RoadShot],
  tuesday: [RoadShot],
  keeps: fn(samples.RoadCode) -> Bool,
) -> Report {
  generate([road_day(4, monday, keeps), road_day(5, tuesday, keeps)], road_list(), 0.5)
}

fn is_about_codes(problem: Problem) -> Bool { problem is :bad_code(_) | :unclosed_string(_) }

test "the contours and breaklines are those that I'd get with the off-ground rows deleted" (
  monday: List<RoadShot>,
  tuesday: List<RoadShot>,
) {
  whole = road_report(monday, tuesday, _ => true)
  ground = road_report(monday, tuesday, code => not code.is_off_ground)
  expect whole.contours == ground.contours and whole.breaklines == ground.breaklines
  expect whole.problems.filter(problem => not is_about_codes(problem))
    == ground.problems.filter(problem => not is_about_codes(problem))
}

test "an off-ground line is reported just as a breakline is" (drawn: List<RoadShot>) {
  day = road_day(4, drawn, _ => true)
  (as_wire, as_breakline) = (
    samples.list_of([("EP", :breakline), ("WIRE", :off_ground_line)]),
    samples.list_of([("EP", :breakline), ("WIRE", :breakline)]),
  )

  expect generate([day], as_wire, 1).problems.filter(is_about_codes)
    == generate([day], as_breakline, 1).problems.filter(is_about_codes)
}

// Two days of short strings and bad codes. A small `width` gives many ties, repeats and crossings.
fn digest_of_messy_job(seed: Int, width: Int) -> Text {
  var rng = random.new(seed), days = List<Day>()
  codes = ["TOB1 ST", "TOB1", "TOB1 END", "cl2 st", "CL2 END", `TREE 12"`]
  for date in [4, 5] {
    var rows = List<Text>()
    for at in 0..150 {
      code = codes.get(rng.below(40)) else "GS"
      rows.push("{at % 100},{rng.below(width)},{rng.below(width)}.25,{rng.below(5) - 2},{code}")
    }

    days.push(day_of(date, rows.join("\n")))
  }

  Report { contours: drawn, breaklines, problems: all, .. } = generate(days, standard, 0.5)
  found = all.filter(problem => not is_step(problem))  // That version didn't report these.
  codec.hex(sha256.sha256(json.encode(drawn) + json.encode(breaklines) + json.encode(found))[..8])
}

// These were recorded from an earlier version. Only change one if a new rule calls for it.
test digest_of_messy_job {
  1, 12         => "dc1d3fc934519173"
  2, 30         => "99f704ad7d25b767"
  3, 99_999_999 => "86ccdae43a3d0821"
}
