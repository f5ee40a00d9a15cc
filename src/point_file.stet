// Reads a day's point file, which is CSV with a header row, and with each row on one line.
import csv
import error
import ./shots { Coordinate, Elevation, Length, PointName, Shot }

pub table Column | expected: Literal {
  point          | "a name of 1 to 64 bytes"
  easting        | "a number from -100000000 to 100000000"
  northing       | "a number from -100000000 to 100000000"
  elevation      | "a number from -100000 to 100000"
  code           | "a field code"
}

pub type BadFile =
  | not_csv(csv.ParseError)
  | bad_header
  | bad_cell(line: Size, column: Column)
  | too_many_points(limit: Size)

pub fn BadFile.explanation(self) -> error.Sentence {
  match self {
    :not_csv(csv.ParseError { line, kind: :unclosed_quote }) =>
      "line {line}: a quote isn't closed on that line"
    :not_csv(reason) => "line {reason.line}: {reason.kind.message()}"
    :bad_header => "the first row must name point, easting, northing, elevation and code, once each"
    :bad_cell(line, column) => "line {line}: {column} must be {column.expected}"
    :too_many_points(limit) => "the file has more than {limit} points"
  }
}

const max_columns = 100

// Returns the file's shots in order. One bad row fails the whole file, since leaving out a point
// would change its string. A code is kept as it is, even if it's wrong or isn't UTF-8.
pub fn read(file: [u8], max_points: Size) -> List<Shot> {
  read_rows(
    to_strict_csv(empty_blank_lines(file.utf8_lossy())),
    max_points,
  ) catch csv.ParseError(reason) {
    fail BadFile.not_csv(reason)
  }
}

const byte_order_mark = "\u{feff}"

fn first_line_start(file: Str) -> Size {
  if file.starts_with(byte_order_mark) { byte_order_mark.size } else { 0 }
}

const blank_bytes = ascii_set(", \t")

// Leaves just the ending of each line that has only commas, spaces and tabs. The CSV reader then
// skips it and still counts it. Skipping its row instead would refuse one of too many commas.
fn empty_blank_lines(file: Str) -> Text {
  var emptied = Text(), copied = 0, start = first_line_start(file)
  while start < file.size {
    end = file.skip(start, blank_bytes)
    rest = file[end..]
    if rest.is_empty() or rest.starts_with("\n") or rest.starts_with("\r\n") {
      emptied.add(file[copied..start])
      copied = end
    }

    start = end + rest.find_or_end('\n') + 1
  }

  emptied.add(file[copied..])
  emptied
}

// A quote is an ordinary character, such as an inch mark, unless its cell begins with one. The CSV
// reader refuses such a cell, so this puts it in quotes. csv.repair won't do, since it still
// refuses a quote that has only spaces before it in its cell.
//
// The reader would let a quoted cell run on into later rows. So the text ends with the first line
// that leaves a quote open, which the reader then refuses, unless it finds an earlier fault.
fn to_strict_csv(file: Str) -> Text {
  if not file.has('"') { return file }

  var strict = Text(), copied = 0, start = first_line_start(file)
  while start < file.size {
    end = start + first_cell_size(file[start..])
    written = file[start..end]
    if written.starts_with(`"`) {
      if written.count(`"`) % 2 == 1 { return strict + file[copied..end] }
    } else if written.has('"') {
      strict.add(file[copied..start])
      strict.add("\"{written.replace(`"`, `""`)}\"")
      copied = end
    }

    start = end + 1
  }

  strict.add(file[copied..])
  strict
}

// A cell ends at the first line break, or the first comma that isn't inside a quoted cell's quotes.
fn first_cell_size(text: Str) -> Size {
  is_quoted = text.starts_with(`"`)
  var is_between_quotes = false
  for at, byte in text.bytes {
    if is_quoted and byte == '"' { is_between_quotes = not is_between_quotes }
    if byte is '\r' | '\n' or (byte == ',' and not is_between_quotes) { return at }
  }

  text.size
}

// csv.named_reader won't do, since it refuses a header in which any two names are the same.
fn read_rows(file: Str, max_points: Size) -> List<Shot> {
  var rows = csv.reader(file, ',')
  rows.max_cells = max_columns
  if not rows.next() { fail BadFile.bad_header }
  names = rows.row.map(name => name.trim().lower_ascii())
  places = Column.all.map(column => place_of(column, names))

  var shots = List<Shot>()
  while rows.next() {
    if rows.row.size != names.size {
      fail csv.ParseError { line: rows.line, kind: :wrong_cell_count }
    }

    if shots.size == max_points { fail BadFile.too_many_points(max_points) }
    shots.push(Shot {
      name: cell(rows, places, :point, text => PointName.of(text)),
      easting: cell(rows, places, :easting, text => Coordinate.of(try read_length(text))),
      northing: cell(rows, places, :northing, text => Coordinate.of(try read_length(text))),
      elevation: cell(rows, places, :elevation, text => Elevation.of(try read_length(text))),
      code: cell(rows, places, :code, text => some(Text(text))),
    })
  }

  shots
}

fn place_of(column: Column, names: [Text]) -> Size {
  place = names.find_where(name => name == column.name) else fail BadFile.bad_header
  if names[place + 1..].any(name => name == column.name) { fail BadFile.bad_header }
  place
}

// `places` says where each Column is in a row.
fn cell<T: Owned>(rows: csv.Reader, places: [Size], column: Column, convert: fn(Str) -> T?) -> T {
  convert(rows.row[places[Int(column)]].trim()) else fail BadFile.bad_cell(rows.line, column)
}

type FineLength = Decimal(4)

// Rounds to the nearest thousandth, with a half going away from zero. No digit after the fourth
// decimal place can change that.
fn read_length(text: Str) -> Length? {
  (whole, after_point) = text.cut('.')
  fraction = after_point else return Length.read(whole)
  if not fraction.bytes.all(byte => byte.is_digit()) { return none }
  Length.from_decimal(try FineLength.read("{whole}.{fraction.first_bytes(4)}"), :half_up)
}
