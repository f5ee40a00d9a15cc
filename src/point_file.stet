// Reads a day's point file, which has a header row and then a row for each shot.
import csv
import error
import ./csv_rows
import ./shots { Coordinate, Elevation, Length, PointName, Shot }

pub table Column | expected: Literal {
  point          | "a name of 1 to 64 bytes"
  easting        | "a number from -100000000 to 100000000"
  northing       | "a number from -100000000 to 100000000"
  elevation      | "a number from -100000 to 100000"
  code           | "a field code"
}

pub type BadFile =
  | not_csv(csv.ParseError)
  | bad_header
  | bad_cell(line: Size, column: Column)
  | too_many_points(limit: Size)

pub fn BadFile.explanation(self) -> error.Sentence {
  match self {
    :not_csv(csv.ParseError { line, kind: :unclosed_quote }) =>
      "line {line}: a quote isn't closed on that line"
    :not_csv(reason) => "line {reason.line}: {reason.kind.message()}"
    :bad_header => "the first row must name point, easting, northing, elevation and code, once each"
    :bad_cell(line, column) => "line {line}: {column} must be {column.expected}"
    :too_many_points(limit) => "the file has more than {limit} points"
  }
}

const max_columns = 100

// Returns the file's shots in order. One bad row fails the whole file, since leaving out a point
// would change its string. A code is kept as it is, even if it's wrong or isn't UTF-8.
pub fn read(file: [u8], max_points: Size) -> List<Shot> {
  read_shots(file.utf8_lossy(), max_points) catch csv.ParseError(reason) {
    fail BadFile.not_csv(reason)
  }
}

fn read_shots(file: Str, max_points: Size) -> List<Shot> {
  var reader = csv_rows.Reader(file, max_columns)
  if not reader.next() { fail BadFile.bad_header }
  names = List.filled_by(
    reader.cell_count(),
    at => reader.read_cell(at, name => name.trim().lower_ascii()),
  )
  places = Column.all.map(column => place_of(column, names))

  var shots = List<Shot>()
  while reader.next() {
    if reader.cell_count() != names.size { fail reader.fault(:wrong_cell_count) }
    if shots.size == max_points { fail BadFile.too_many_points(max_points) }
    shots.push(Shot {
      name: cell(reader, places, :point, text => PointName.of(text)),
      easting: cell(reader, places, :easting, text => Coordinate.of(try read_length(text))),
      northing: cell(reader, places, :northing, text => Coordinate.of(try read_length(text))),
      elevation: cell(reader, places, :elevation, text => Elevation.of(try read_length(text))),
      code: cell(reader, places, :code, text => some(Text(text))),
    })
  }

  shots
}

fn place_of(column: Column, names: [Text]) -> Size {
  place = names.find_where(name => name == column.name) else fail BadFile.bad_header
  if names[place + 1..].any(name => name == column.name) { fail BadFile.bad_header }
  place
}

// `places` says where each Column is in a row.
fn cell<T: Owned>(
  reader: csv_rows.Reader,
  places: [Size],
  column: Column,
  convert: fn(Str) -> T?,
) -> T {
  reader.read_cell(places[Int(column)], text => convert(text.trim()))
    else fail BadFile.bad_cell(reader.line, column)
}

type FineLength = Decimal(4)

// Rounds to the nearest thousandth, with a half going away from zero. No digit after the fourth
// decimal place can change that.
fn read_length(text: Str) -> Length? {
  (whole, after_point) = text.cut('.')
  fraction = after_point else return Length.read(whole)
  if not fraction.bytes.all(byte => byte.is_digit()) { return none }
  Length.from_decimal(try FineLength.read(text.first_bytes(whole.size + ".0000".size)), :half_up)
}
