// What a cell is made of: everything that means something in CSV, and some things that don't.
pub table Piece | text: Str {
  quote         | "\""
  comma         | ","
  line_feed     | "\n"
  cr            | "\r"
  space         | " "
  tab           | "\t"
  backslash     | "\\"
  letter        | "a"
  accent        | "é"
  bom           | "\u{feff}"
}

pub fn text_of(pieces: [Piece]) -> Text { pieces.map(piece => piece.text).join("") }

// A text's rows with their lines, up to any that's refused.
data Reading { rows: List<(Size, List<Text>)>, fault: csv.ParseError? = none }

fn reading(text: Str, max_cells: Size) -> Reading {
  var reader = Reader(text, max_cells), rows = List<(Size, List<Text>)>()
  while (reader.next() catch fault { return Reading { rows, fault } }) {
    cells = List.filled_by(reader.cell_count(), at => reader.read_cell(at, cell => Text(cell)))
    rows.push((reader.line, cells))
  }

  Reading { rows }
}

// What the library's reader makes of a text.
fn strict_reading(text: Str, max_cells: Size) -> Reading {
  var reader = csv.reader(text, ','), rows = List<(Size, List<Text>)>()
  reader.max_cells = max_cells
  while (reader.next() catch fault { return Reading { rows, fault } }) {
    rows.push((reader.line, reader.row))
  }

  Reading { rows }
}

// The same, for a text that's taken to end at its first line break inside quotes.
fn one_line_reading(text: Str, max_cells: Size) -> Reading {
  for at, byte in text.bytes {
    if byte is not '\r' | '\n' { continue }
    so_far = strict_reading(text[..at], max_cells)
    if so_far.fault?.kind == some(:unclosed_quote) { return so_far }
  }

  strict_reading(text, max_cells)
}

// The library only skips a line that's empty.
fn with_blank_lines_emptied(text: Str) -> Text {
  mark = if text.starts_with("\u{feff}") { "\u{feff}" } else { "" }
  var lines = text[mark.size..].split('\n').map(line => Text(line))
  for at in 0..lines.size {
    content = if at + 1 < lines.size { lines[at].trim_suffix("\r") } else { lines[at][..] }
    if content.bytes.all(byte => byte is ',' | ' ' | '\t') { lines[at] = "" }
  }

  mark + lines.join("\n")
}

test "a quote in an unquoted cell is never refused, and all else is strict CSV of one-line rows" (
  pieces: List<Piece>,
) {
  text = text_of(pieces)
  for max_cells in [2, text.size + 1] {
    strict = one_line_reading(with_blank_lines_emptied(text), max_cells)
    lenient = reading(text, max_cells)
    expect lenient.fault?.kind != some(:bare_quote)
    if strict.fault?.kind != some(:bare_quote) { expect lenient == strict }
  }
}

fn first_fault(line: Str) -> csv.ErrorKind? { reading(line, 2).fault?.kind }

test first_fault {
  `a,b,"c`      => some(:too_many_cells)
  `a,"b"x,c`    => some(:text_after_quote)
  "a,b\r,c"     => some(:bare_cr)
  "a,\"b\r\",c" => some(:unclosed_quote)
}
