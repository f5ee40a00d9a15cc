import ./report
import ./samples { RoadShot, day_of, day_of_codes, road_day, road_list }

// Describes the lines and then the points of two days of codes, such as "WIRE1 ST,TREE". The first
// day's points are named from a0, and the second's from b0.
fn gathered(monday: Str, tuesday: Str) -> List<Text> {
  days = [
    day_of_codes(4, monday.split(',').list(), at => "a{at}"),
    day_of_codes(5, tuesday.split(',').list(), at => "b{at}"),
  ]

  found = gather(days, road_list())
  found.lines.map(it => "{it.line} {it.points.map(point => point.point).join("-")}")
    + found.points.map(it => "{it.point} {it.code}")
}

test gathered {
  "EP1 ST,EP1 END,NG", "TREES"                                  => []
  "tree7,WIRE1 ST,WIRE1 END", "TREE ST"                         => ["WIRE1 a1-a2", "a0 tree7", "b0 TREE ST"]
  "WIRE1 ST", "WIRE1 END"                                       => ["a0 WIRE1 ST", "b0 WIRE1 END"]
  "WIRE1 ST", "WIRE1 CLS"                                       => ["a0 WIRE1 ST", "b0 WIRE1 CLS"]
  "WIRE1 ST,WIRE1ST,WIRE1 END", "NG"                            => ["a0 WIRE1 ST", "a1 WIRE1ST", "a2 WIRE1 END"]
  "WIRE1 ST,WIRE-1,WIRE1 END", "NG"                             => ["WIRE1 a0-a2", "a1 WIRE-1"]
  "WIRE2 ST,WIRE1 ST,WIRE1 END,WIRE2 END", "WIRE0 ST,WIRE0 END" => [
    "WIRE2 a0-a3", "WIRE1 a1-a2", "WIRE0 b0-b1",
  ]
}

test "a line that ends in CLS is a loop of just its own shots, wherever the last one is" {
  last = each("3,0,9,9", "3,0,0,9")
  rows = "1,0,0,9,WIRE1 ST\n2,9,0,9,WIRE1\n{last},WIRE1 CLS\n4,0,0,9,WIRE1 ST\n5,0,0,9,WIRE1 END"
  found = gather([day_of(4, rows)], road_list())
  expect found.lines.map(line => line.points.map(it => it.point).join("-")) == ["1-2-3", "4-5"]
  expect found.lines.map(line => line.is_loop) == [true, false] and found.points.is_empty()
}

test "two rows that are just alike both come back" {
  expect gather([day_of(4, "1,0,0,9,TREE\n1,0,0,9,TREE")], road_list()).points.size == 2
}

test "each off-ground point comes back once, as it was shot" (
  monday: List<RoadShot>,
  tuesday: List<RoadShot>,
) {
  days = [road_day(4, monday, _ => true), road_day(5, tuesday, _ => true)]
  found = gather(days, road_list())
  var strung = found.lines.flat_map(line => line.points), loose = List<CodedPoint>()
  for (date, drawn) in [(4, monday[..]), (5, tuesday[..])] {
    day = road_day(date, drawn, code => code.is_off_ground)
    for shot in day.shots {
      if strung.find(Point.of_shot(day.date, shot)) is some(at) {
        _ = strung.remove(at)
      } else {
        loose.push(CodedPoint.of_shot(day.date, shot))
      }
    }
  }

  expect strung.is_empty() and found.points == loose
}

// No three of these points are in a straight line, so a breakline has only its own shots too. But
// only a breakline repeats a loop's first point.
test "the lines are those that would be breaklines, in the same order" (
  typed: List<samples.RoadCode>,
) {
  rows = List.filled_by(typed.size, at => "{at},{at},{at * at},{at % 7},{typed[at].text}")
  day = day_of(4, rows.join("\n"))
  var lines = gather([day], road_list()).lines
  for edit line in lines {
    if line.is_loop { line.points.push(line.points[0]) }
  }

  expect lines == report.generate([day], samples.list_of([("WIRE", :breakline)]), 1).breaklines
}
