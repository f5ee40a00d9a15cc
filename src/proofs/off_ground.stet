part of off_ground

spec fn closed_off_ground(all: [CodeString], list: CodeList) -> [CodeString] {
  all.filter(string => is_closed_of_kind(string, :off_ground_line, list))
}

spec fn are_coded(all: [CodeString], day: Day, list: CodeList) -> Bool {
  every string in all {
    every point in string.points { day.has_coded(list, point) }
  }
}

proof fn strung_is_off_ground(at: Int, day: Day, list: CodeList, all: [CodeString]) {
  require 0 <= at < day.shots.size, are_coded(all, day, list)
  claim if times_among(at, points_of(closed_off_ground(all, list))) > 0 {
    codes.is_off_ground(day.shots[at].code, list)
  }

  if all.last() is some(last) {
    earlier = all[..all.size - 1]
    strung_is_off_ground(at, day, list, earlier)
    prove points_of(closed_off_ground(all, list))
      == points_of(closed_off_ground(earlier, list))
        + if is_closed_of_kind(last, :off_ground_line, list) { last.points[..] } else { [] }
    if is_closed_of_kind(last, :off_ground_line, list) and times_among(at, last.points) > 0 {
      prove codes.parse(day.shots[at].code, list) is :on_line(line, _) and line == last.line()
      prove codes.is_off_ground(day.shots[at].code, list)
    }
  }
}

proof fn strung_once_at_most(at: Int, day: Day, list: CodeList, all: [CodeString]) {
  require 0 <= at < day.shots.size, are_coded(all, day, list)
  require every line: Line { is_in_shot_order(strings.points_on(line, all)) }
  claim times_among(at, points_of(closed_off_ground(all, list))) <= 1

  no_more_among_the_closed(at, all, list)
  prove every point in points_of(all) { day.has_coded(list, point) }
  if codes.parse(day.shots[at].code, list) is :on_line(line, _) {
    once_on_its_line(at, points_of(all), line)
  }
}

proof fn counted_if_there(at: Size, points: [LinePoint]) {
  claim (times_among(at, points) > 0) == points.map(point => point.shot).has(at)
}

proof fn once_on_its_line(at: Int, points: [LinePoint], line: Line) {
  require every point in points {
    if point.shot == at { point.line == line }
  }

  require is_in_shot_order(points.filter(point => point.line == line))
  claim times_among(at, points) <= 1
}

proof fn no_more_among_the_closed(at: Int, all: [CodeString], list: CodeList) {
  claim times_among(at, points_of(closed_off_ground(all, list))) <= times_among(at, points_of(all))

  if all.size > 0 { no_more_among_the_closed(at, all[..all.size - 1], list) }
}
