// Cuts a point file into rows of cells. It's CSV, but for three things that the library's readers
// can't be told:
// - A row is one line, so a quote has to close on the line where it opens.
// - A quote is an ordinary character, such as an inch mark, unless its cell begins with one.
// - A line that has only commas, spaces and tabs is skipped, however many there are.
import csv

pub type Reader {
  rest: Str,
  max_cells: Size,
  // The current row's number, which counts the lines that are skipped.
  pub readonly line: Size = 0,
  row: Str = "",
  cells: List<(Size, Size)> = [],  // Where each starts and ends in the row, with any quotes.
}

const byte_order_mark = "\u{feff}"
const blank_bytes = ascii_set(", \t")

pub fn Reader.new(file: Str, max_cells: Size) -> Reader {
  Reader { rest: file.trim_prefix(byte_order_mark), max_cells }
}

// Moves to the next row, or returns false if there's none.
pub fn Reader.next(edit self) -> Bool {
  while not @rest.is_empty() {
    (text, rest) = cut_line(@rest)
    @rest = rest
    @line += 1
    if text.skip(0, blank_bytes) < text.size {
      @cut_into_cells(text)
      return true
    }
  }

  false
}

// Returns the first line without its LF or CR LF, and the lines after it.
fn cut_line(text: Str) -> (Str, Str) {
  (line, some(rest)) = text.cut('\n') else return (text, "")
  (line.trim_suffix("\r"), rest)
}

fn Reader.cut_into_cells(edit self, line: Str) {
  from line

  // A lone CR is a line break too, so no cell runs past it. A fault before it is reported first.
  (text, after_cr) = line.cut('\r')
  @row = text
  @cells.clear()
  var start: Size = 0
  while start <= text.size {
    if @cells.size == @max_cells { fail @fault(:too_many_cells) }
    end = cell_end(text, start) else fail @fault(:unclosed_quote)
    if end < text.size and text[end] != ',' { fail @fault(:text_after_quote) }
    @cells.push((start, end))
    start = end + 1
  }

  if after_cr is not none { fail @fault(:bare_cr) }
}

pub fn Reader.fault(self, kind: csv.ErrorKind) -> csv.ParseError {
  csv.ParseError { line: @line, kind }
}

// A cell that begins with a quote ends just after the next one that isn't doubled, and any other
// ends at a comma. Returns none if its quote is left open.
fn cell_end(line: Str, start: Size) -> Size? {
  if line.get(start) is not some('"') {
    var end = start  // Most cells are too short for `find` to be quicker.
    while end < line.size and line[end] != ',' { end += 1 }
    return end
  }

  var is_open = false
  for at in start..line.size {
    if line[at] != '"' { continue }
    is_open = not is_open
    if not is_open and line.get(at + 1) is not some('"') { return at + 1 }
  }

  none
}

pub fn Reader.cell_count(self) -> Size { @cells.size }

// Gives `convert` what that cell of the current row says. It's lent, since few cells need a copy.
pub fn Reader.read_cell<T: Owned>(self, at: Size, convert: fn(Str) -> T) -> T {
  (start, end) = @cells[at]
  written = @row[start..end]
  if not written.starts_with(`"`) { return convert(written) }
  inside = written[1..written.size - 1]
  if inside.has('"') { convert(undouble_quotes(inside)) } else { convert(inside) }
}

// `replace` takes twice as long on a cell that's full of quotes.
fn undouble_quotes(text: Str) -> Text {
  var single = List<u8>(), at = 0
  while at < text.size {
    single.push(text[at])
    at += if text[at] == '"' { 2 } else { 1 }
  }

  single.into_text() else panic("only quotes were left out")
}
