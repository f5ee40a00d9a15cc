const header = "point,easting,northing,elevation,code\n"
const bad_header = "the first row must name point, easting, northing, elevation and code, once each"

fn refusal(text: Str, max_points: Size = 10) -> Text {
  _ = read(text, max_points) catch e { return error.bad_request(e.explanation()).public_message() }
  "accepted"
}

test "columns are found by name, in a file as a spreadsheet saves it" {
  file = "\u{feff}Point, Northing,Easting,Elevation,Code,Note\r\n7, 20.5,10,-3.25,TOB1 ST,\"a, b\"\r\n\r\n"
  expect read(file, 10)
    == [Shot { name: "7", easting: 10, northing: 20.5, elevation: -3.25, code: "TOB1 ST" }]
}

test "a code that's empty or isn't UTF-8 doesn't fail the file" {
  expect read(concat([header, "1,0,0,0,\n2,0,1,0,GS", [0xb0]]), 10).map(shot => shot.code)
    == ["", "GS\u{fffd}"]
}

test refusal {
  header                                     => "accepted"
  "{header}1,100000000,-100000000,100000,GS" => "accepted"
  ""                                         => bad_header
  "1,0,0,0,GS\n"                             => bad_header
  "point,easting,northing,code\n"            => bad_header
  "{header}1,0,0,0,GS\n ,0,0,0,GS"           => "line 3: point must be a name of 1 to 64 bytes"
  "{header}1,100000000.001,0,0,GS"           => "line 2: easting must be a number from -100000000 to 100000000"
  "{header}1,0,NaN,0,GS"                     => "line 2: northing must be a number from -100000000 to 100000000"
  "{header}1,0,0,,GS"                        => "line 2: elevation must be a number from -100000 to 100000"
  "{header}1,0,0,0,GS\n2,0,0,0,GS", 1        => "the file has more than 1 points"
}

test "a row that's cut short fails the file" {
  expect read("{header}1,0,0", 10) fails :not_csv(csv.ParseError { line: 2, .. })
}

test read_length {
  "12"                        => some(12)
  "+1.5"                      => some(1.5)
  ".5"                        => some(0.5)
  "1.00049999999999999999999" => some(1)
  "1.0005"                    => some(1.001)
  "-1.0005"                   => some(-1.001)
  "1.0000x"                   => none
  "1,5"                       => none
  "."                         => none
  "99999999999999999999"      => none
}
