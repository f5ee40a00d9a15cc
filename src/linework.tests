import ./code_list { standard }
import ./samples { day_of_codes }

const monday = samples.january(4)

fn linework_of(day: Str) -> Linework {
  day_of_codes(4, day.split(',').list(), at => "P{at}").linework(standard)
}

test "an unclosed string is reported with all of its points, and isn't a breakline" {
  found = linework_of("TOB1 ST,TOE1 ST,TOB1,TOE1 END")
  expect found.courses.map(course => course.id.line) == ["TOE1"]
  expect found.unclosed
    == [UnclosedString { day: monday, line: "TOB1", missing: :end, points: ["P0", "P2"] }]
  expect found.bad_codes.is_empty()
}

test "a mistyped end is a bad code, and leaves its string apart from the next" {
  found = linework_of("TOB1 ST,TOB1 EDN,TOB1 ST,TOB1 END")
  expect found.bad_codes
    == [BadCode { day: monday, point: "P1", code: "TOB1 EDN", error: :unknown_marker }]
  expect found.unclosed.map(string => string.points) == [["P0"]]
  expect found.courses.map(course => course.stops.map(stop => stop.x)) == [[2, 3]]
}

test "a code with a line break, as an earlier version could store, is still reported" {
  expect linework_of("TOB1 ST\n2 TREE").bad_codes
    == [BadCode { day: monday, point: "P0", code: "TOB1 ST\n2 TREE", error: :text_after_marker }]
}

// What follows a line's name in a code.
table Ending | text: Str {
  plain      | ""
  start      | " ST"
  end        | " END"
  close_loop | " CLS"
  mistyped   | " STRT"
  extra_text | " END X"
  no_space   | "ST"
}

// This follows a surveyor through the day, with a note of which string is open on each line.
test "a day's strings and reports agree with a plain model" (day: List<(Bool, Ending)>) {
  var typed = List<Text>(), model = List<List<Size>>(), open: [Size?; 2] = [none, none]
  for shot, (is_second, ending) in day {
    number = if is_second { 1 } else { 0 }
    typed.push("TOB{number}{ending.text}")
    if ending is :start | :mistyped | :extra_text | :no_space { open[number] = none }
    if ending is :mistyped | :extra_text | :no_space { continue }
    if open[number] is some(at) {
      model[at].push(shot)
    } else {
      open[number] = model.size
      model.push([shot])
    }

    if ending is :end | :close_loop { open[number] = none }
  }

  var closed = List<List<Int>>(), unclosed = List<List<Text>>()
  for string in model {
    if day[string[0]].1 is :start and day[string[string.size - 1]].1 is :end | :close_loop {
      var stops = string.map(shot => Int(shot))
      if day[string[string.size - 1]].1 is :close_loop { stops.push(string[0]) }
      closed.push(stops)
    } else {
      unclosed.push(string.map(shot => "P{shot}"))
    }
  }

  found = linework_of(typed.join(","))
  expect found.courses.map(course => course.stops.map(stop => Int(stop.x))).sorted() == closed
  expect found.unclosed.map(string => string.points).sorted() == unclosed.sorted()
}

test "no string runs past a bad code that names its line, whatever follows the digits" (
  number: codes.LineNumber,
  zeros: u8,
  rest: Text,
  is_off_ground: Bool,
) {
  list = samples.list_of([("TOB", if is_off_ground { :off_ground_line } else { :breakline })])
  code = "tob{"0".repeat(zeros)}{number}{rest}"
  if rest.get(0) is some('0'..='9') or codes.parse(code, list) is :on_line(_, _) { return }

  day = day_of_codes(4, ["TOB{number} ST", code, "TOB{number} END"], _ => "P")
  expect day.linework(list).unclosed.map(string => string.missing) == [:end, :start]
}

test "unclosed strings each get a report, even if their points have the same name" {
  day = day_of_codes(4, ["TOB1 ST", "TOE1 END", "TOB1 ST", "TOB1 ST", "TOB1 END"], _ => "P")
  expect day.linework(standard).unclosed == [
    UnclosedString { day: monday, line: "TOB1", missing: :end, points: ["P"] },
    UnclosedString { day: monday, line: "TOB1", missing: :end, points: ["P"] },
    UnclosedString { day: monday, line: "TOE1", missing: :start, points: ["P"] },
  ]
}
