import ./code_list { standard }

// Describes the strings in a day of codes, such as "TOB1 ST,TOB1 END".
fn strings_in(day: Str) -> Text {
  var points = List<LinePoint>()
  for shot, text in day.split(',').list() {
    if codes.parse(text, standard) is :on_line(line, marker) {
      points.push(LinePoint { shot, line, marker, last_cut: none })
    }
  }

  gather(points)
    .map(string => {
      state = if string.missing() is some(markers) { "lacks {markers.name}" } else { "closed" }
      "{string.line().name()} {string.points.map(point => point.shot)} {state}"
    })
    .join("; ")
}

test strings_in {
  "GS"                                => ""
  "TOB1 ST,GS,TOB1,TOB1 END"          => "TOB1 [0, 2, 3] closed"
  "TOB1 ST,TOE1 ST,TOE1 END,TOB1 END" => "TOB1 [0, 3] closed; TOE1 [1, 2] closed"
  "CL1 ST,CL1 END,CL1 ST,CL1 END"     => "CL1 [0, 1] closed; CL1 [2, 3] closed"
  "CL1 ST,CL1"                        => "CL1 [0, 1] lacks end"
  "CL1 ST,CL1,CL1 ST,CL1 END"         => "CL1 [0, 1] lacks end; CL1 [2, 3] closed"
  "CL1 ST,CL1 END,CL1,CL1 END"        => "CL1 [0, 1] closed; CL1 [2, 3] lacks start"
  "CL1 ST,CL1 CLS,CL1,CL1 CLS"        => "CL1 [0, 1] closed; CL1 [2, 3] lacks start"
  "CL1 ST,CL2 END"                    => "CL1 [0] lacks end; CL2 [1] lacks start"
  "CL1 END,CL1,CL1 ST"                => "CL1 [0] lacks start; CL1 [1] lacks start_and_end; CL1 [2] lacks end"
}

// This follows a surveyor through the day, with a note of which string is open on each line.
test "the strings agree with a plain model" (day: List<(Bool, Marker?)>) {
  var points = List<LinePoint>(), model = List<List<Size>>(), open: [Size?; 2] = [none, none]
  for shot, (is_second, marker) in day {
    number = if is_second { 1 } else { 0 }
    points.push(LinePoint { shot, line: Line { feature: "TOB", number }, marker, last_cut: none })
    if open[number] is some(at) and marker is not some(:start) {
      model[at].push(shot)
    } else {
      open[number] = model.size
      model.push([shot])
    }

    if marker is some(:end | :close_loop) { open[number] = none }
  }

  expect gather(points).map(string => string.points.map(point => point.shot)).sorted() == model
}
