import ./csv_rows { Piece, text_of }

const header = "point,easting,northing,elevation,code\n"
const bad_header = "the first row must name point, easting, northing, elevation and code, once each"

fn refusal(text: Str, max_points: Size = 10) -> Text {
  _ = read(text, max_points) catch e { return error.bad_request(e.explanation()).public_message() }
  "accepted"
}

test "columns are found by name, in a file as a spreadsheet saves it" {
  file = "\u{feff}Point, Northing,Easting,Elevation,Code,Note\r\n7, 20.5,10,-3.25,TOB1 ST,\"a, b\"\r\n\r\n"
  expect read(file, 10)
    == [Shot { name: "7", easting: 10, northing: 20.5, elevation: -3.25, code: "TOB1 ST" }]
}

test "other columns are ignored, even if they have the same name" {
  others = each("note,note", "Attribute,ATTRIBUTE", " , ")
  expect read("{header.trim()},{others}\n7,1,2,3,GS,oak,ash", 10)
    == [Shot { name: "7", easting: 1, northing: 2, elevation: 3, code: "GS" }]
}

test "a code that's empty or isn't UTF-8 doesn't fail the file" {
  expect read(concat([header, "1,0,0,0,\n2,0,1,0,GS", [0xb0]]), 10).map(shot => shot.code)
    == ["", "GS\u{fffd}"]
}

test refusal {
  header                                     => "accepted"
  "{header}1,100000000,-100000000,100000,GS" => "accepted"
  ""                                         => bad_header
  "1,0,0,0,GS\n"                             => bad_header
  "point,easting,northing,code\n"            => bad_header
  "{header}1,0,0,0,GS\n ,0,0,0,GS"           => "line 3: point must be a name of 1 to 64 bytes"
  "{header}1,100000000.001,0,0,GS"           => "line 2: easting must be a number from -100000000 to 100000000"
  "{header}1,0,NaN,0,GS"                     => "line 2: northing must be a number from -100000000 to 100000000"
  "{header}1,0,0,,GS"                        => "line 2: elevation must be a number from -100000 to 100000"
  "{header}1,0\",0,0,GS"                     => "line 2: easting must be a number from -100000000 to 100000000"
  "{header}1,0,0,0,1\"\n2,0,0,0,\"GS"        => "line 3: a quote isn't closed on that line"
  "{header}1,0,0,high,GS\n2,0,0,0,\"GS\n"    => "line 2: elevation must be a number from -100000 to 100000"
  "{header}1,0,0,0,\"TREE\" 12\"\n"          => "line 2: there's text after a cell's closing quote"
  "{header}1,0,0,0,1\"\rGS"                  => "line 2: a CR isn't followed by an LF"
  "{header}1,0,0,0,GS\n2,0,0,0,GS", 1        => "the file has more than 1 points"
}

test "a file that names one of the five columns twice is refused" (column: Column) {
  expect refusal("{header.trim()}, {column.name.upper_ascii()}\n1,0,0,0,GS,1") == bad_header
}

test "a row that's cut short fails the file" {
  expect read("{header}1,0,0", 10) fails :not_csv(csv.ParseError { line: 2, .. })
}

fn Piece.is_line_break(self) -> Bool { self is :line_feed | :cr }

type Pieces = List<Piece> where it.size <= 8
data TypedCell { pieces: Pieces, is_quoted: Bool }

fn in_quotes(text: Str) -> Text { "\"{text.replace("\"", "\"\"")}\"" }

fn TypedCell.text(self) -> Text { text_of(@pieces) }

// A cell has to be put in quotes only if it would otherwise be unclear where it ends.
fn TypedCell.written(self) -> Text {
  is_unclear = @pieces.first() == some(:quote) or @pieces.any(it => it is :comma | :line_feed | :cr)
  if @is_quoted or is_unclear { in_quotes(@text()) } else { @text() }
}

fn TypedCell.on_one_line(self) -> TypedCell {
  TypedCell { ..self, pieces: @pieces.filter(piece => not piece.is_line_break()) }
}

fn TypedCell.made_not_blank(self) -> TypedCell {
  TypedCell { ..self, pieces: @pieces.first_items(3) + [Piece.letter] + @pieces.last_items(3) }
}

data TypedRow { code: TypedCell, name: TypedCell, note: TypedCell, ends_in_crlf: Bool }

test "every row is a point, with its name and code as they were typed" (
  rows: List<TypedRow>,
  heading: TypedCell,
  has_bom: Bool,
  has_last_ending: Bool,
) {
  // A U+FEFF at the very start is the file's byte-order mark, so a heading's has to follow one.
  first_cell = heading.on_one_line().made_not_blank().written()
  needs_bom = first_cell.starts_with("\u{feff}")
  var file = Text(if has_bom or needs_bom { "\u{feff}" } else { "" }), expected = List<Shot>()
  file.add("{first_cell},easting,northing,elevation,point,code")
  for row in rows {
    (name, code) = (row.name.on_one_line().made_not_blank(), row.code.on_one_line())
    file.add(if row.ends_in_crlf { "\r\n" } else { "\n" })
    file.add("{row.note.on_one_line().written()},1,2,3,{name.written()},{code.written()}")
    expected.push(Shot {
      name: name.text().trim(),
      easting: 1,
      northing: 2,
      elevation: 3,
      code: code.text().trim(),
    })
  }

  if has_last_ending { file.add("\n") }
  expect read(file, rows.size) == expected
}

// A cell as it's typed, and what it means. One that leaves its quote open has no meaning.
table RawCell | written: Str | meaning: Str? {
  plain       | "GS"         | "GS"
  blank       | ""           | ""
  inch_mark   | `12"`        | `12"`
  spaced      | ` "GS`       | `"GS`
  quoted      | `"a, b"`     | "a, b"
  lone_quote  | `""""`       | `"`
  ditto       | `"`          | none
  opened      | `"GS`        | none
}

data RawRow { code: RawCell, note: RawCell, follows_empty_line: Bool }

test "every line that isn't empty is one point, or else the file is refused at that line" (
  rows: List<RawRow>,
  has_crlf: Bool,
) {
  var lines: List<Text> = ["{header.trim()},note"]
  var expected = List<(Text, Text)>(), bad_lines = List<Size>()
  for row in rows {
    if row.follows_empty_line { lines.push("") }
    name = "P{lines.size}"
    lines.push("{name},0,0,0,{row.code.written},{row.note.written}")
    if row.code.meaning is some(code) and row.note.meaning is not none {
      expected.push((name, Text(code)))
    } else {
      bad_lines.push(lines.size)
    }
  }

  file = lines.join(if has_crlf { "\r\n" } else { "\n" })
  if bad_lines.first() is some(line) {
    expect refusal(file, rows.size).starts_with("line {line}: ")
  } else {
    expect read(file, rows.size).map(shot => (Text(shot.name), shot.code)) == expected
  }
}

table Filler | text: Str {
  comma      | ","
  space      | " "
  tab        | "\t"
}

// With `is_wide`, it has more commas than a row may have columns.
data BlankLine { place: u8, fillers: List<Filler>, is_wide: Bool }

fn BlankLine.text(self) -> Text {
  @fillers.map(filler => filler.text).join("") + if @is_wide { ",".repeat(max_columns) } else { "" }
}

// The file's points, or why it's refused.
fn outcome(file: Str, max_points: Size) -> (List<Shot>, Text) {
  (read(file, max_points) catch _ { [] }, refusal(file, max_points))
}

test "a line of only commas, spaces and tabs is read just as an empty one is, wherever it stands" (
  rows: List<RawRow>,
  blanks: List<BlankLine>,
  has_bom: Bool,
  has_crlf: Bool,
) {
  var lines: List<Text> = ["{header.trim()},note"]
  for at, row in rows {
    lines.push("P{at},0,0,0,{row.code.written},{row.note.written}")
  }

  var with_blanks = copy lines, with_empties = copy lines
  for blank in blanks {
    at = Int(blank.place) % (with_blanks.size + 1)
    with_blanks.insert(at, blank.text())
    with_empties.insert(at, "")
  }

  (start, ending) = (if has_bom { "\u{feff}" } else { "" }, if has_crlf { "\r\n" } else { "\n" })
  expect outcome(start + with_blanks.join(ending), rows.size)
    == outcome(start + with_empties.join(ending), rows.size)
}

test "a line that has anything else in it is never skipped" (blank: BlankLine, at: u8) {
  var line = blank.text()
  line.insert(Int(at) % (line.size + 1), each("0", `""`, "\r ", "\u{c}", "\u{a0}", "\u{feff}"))
  expect refusal("{header}{line}\n1,0,0,0,GS").starts_with("line 2: ")
}

test "a line break in any quoted cell refuses the file, at the line of its opening quote" (
  before: Pieces,
  after: Pieces,
  row: u8,
  column: u8,
) {
  lines: List<Text> = ["{header.trim()},note", "1,0,0,0,GS,", `2,0,0,0,12","a"`, "3,0,0,0,GS,"]
  var rows = lines.map(line => line.split(',').map(text => Text(text)))
  at = Int(row) % rows.size
  text = text_of(before) + each("\n", "\r\n", "\r") + text_of(after)
  rows[at][Int(column) % rows[at].size] = in_quotes(text)
  expect refusal(rows.map(cells => cells.join(",")).join("\n"))
    == "line {at + 1}: a quote isn't closed on that line"
}

// Its heading is blank, or is one of a few that differ only in case and spaces.
data OtherColumn { place: u8, heading: u8, cell: TypedCell }
type OtherColumns = List<OtherColumn> where it.size <= 95

test "other columns change nothing, whatever they're named and wherever they are" (
  others: OtherColumns,
) {
  headings = ["", " ", "note", "Note", " note", "\"note\"", "codes"]
  var columns = Column.all.map(column => (Text(column.name), Text("{Int(column)}")))
  for other in others {
    heading = headings[Int(other.heading) % headings.size]
    written = other.cell.on_one_line().written()
    columns.insert(Int(other.place) % (columns.size + 1), (Text(heading), written))
  }

  file = "{columns.map(it => it.0).join(",")}\n{columns.map(it => it.1).join(",")}"
  expect read(file, 1) == [Shot { name: "0", easting: 1, northing: 2, elevation: 3, code: "4" }]
}

test "no short code takes in the next row, and only one with a line break refuses a day" {
  for first in Piece.all {
    for second in Piece.all {
      for third in Piece.all {
        code = TypedCell { pieces: [first, second, third], is_quoted: false }
        file = "{header}1,0,0,0,{code.written()}\n2,0,0,0,{code.written()}"
        if code.pieces.any(piece => piece.is_line_break()) {
          expect refusal(file) == "line 2: a quote isn't closed on that line"
        } else {
          expect read(file, 10).map(shot => shot.code) == List.filled(2, Text(code.text().trim()))
        }
      }
    }
  }
}

test "a quote after a space is ordinary, and one that begins a cell has to close on its line" {
  expect read("{header}1,0,0,0, \"GS\n2,0,0,0,12\"", 10).map(shot => shot.code) == [`"GS`, `12"`]
  expect refusal("{header}1,0,0,0,\"GS\n2,0,0,0,12\"")
    == "line 2: a quote isn't closed on that line"
}

test read_length {
  "12"                        => some(12)
  "+1.5"                      => some(1.5)
  ".5"                        => some(0.5)
  "1.00049999999999999999999" => some(1)
  "1.0005"                    => some(1.001)
  "-1.0005"                   => some(-1.001)
  "1.0000x"                   => none
  "1,5"                       => none
  "."                         => none
  "99999999999999999999"      => none
}
