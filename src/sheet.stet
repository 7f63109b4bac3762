// Reads a CSV file as a spreadsheet saves it, and says on which line a mistake is.
import csv
import unicode

pub data Mistake { line: Size, message: Text }

pub type Row { reader: read csv.Reader, header: [Text] }

pub fn Row.line(self) -> Size { @reader.line }

pub fn Row.mistake(self, message: Str) -> Mistake { Mistake { line: @line(), message } }

// Returns none if the cell is blank, or is in an optional column that the file doesn't have.
pub fn Row.cell(self, column: Str) -> Str? {
  text = unicode.trim(@reader.row[try @header.find_where(name => name == column)])
  if text.is_empty() { none } else { text }
}

pub fn Row.filled_cell(self, column: Str) -> Str {
  @cell(column) else fail @mistake("the {column} is blank")
}

// Passes on each row that has anything in it. The file must have `columns`, and may have others.
pub fn each_row(text: Str, columns: [Str], handle: fn(Row) fails Mistake) {
  read_rows(text, columns, handle) catch csv.ParseError(e) {
    fail Mistake { line: e.line, message: "{e.kind.message()}" }
  }
}

// This doesn't use `csv.named_reader`, which refuses a blank row that's too short or too long.
fn read_rows(text: Str, columns: [Str], handle: fn(Row) fails Mistake) {
  separator = separator_of(text, columns)
  var reader = csv.reader(text, separator)
  header = read_header(edit reader)
  if header_hides_a_row(reader.row, columns, separator) { fail hidden_row(reader.line) }
  if missing_from(header, columns) is some(missing) {
    message = "there's no column \"{missing}\" (this file needs {columns.join(", ")})"
    fail Mistake { line: reader.line, message }
  }

  while reader.next() {
    if has_long_note(reader.row, header.size, separator)
        or spans_rows(reader.row, header.size, separator) {
      fail hidden_row(reader.line)
    }

    if is_blank_below_header(reader.row, separator) { continue }
    if reader.row.size != header.size {
      fail csv.ParseError { line: reader.line, kind: :wrong_cell_count }
    }

    handle(Row { reader, header })
  }
}

fn hidden_row(line: Size) -> Mistake {
  message = `a lone " joins this row to a later one (write out what a ditto mark stands for)`
    + ", or a note is too long (put a note on one line)"
  Mistake { line, message }
}

const line_breaks = ascii_set("\r\n")

// Two ditto marks that were typed in one column read as the quotes around a cell. That cell runs
// over a line break and a whole row's separators, and can't be told from a long note.
fn has_long_note(cells: [Text], width: Int, separator: csv.Separator) -> Bool {
  cells.any(cell => cell.find_in(line_breaks) is not none and width_of(cell, separator) >= width)
}

// Marks in several columns may share those separators out among cells. But without its quotes, such
// a row is still two whole rows.
fn spans_rows(cells: [Text], width: Int, separator: csv.Separator) -> Bool {
  cells.any(cell => cell.find_in(line_breaks) is not none)
    and lines_of(cells, separator).count(line => width_of(line, separator) == width) > 1
}

// A row that's joined to the header may add cells to it, so the header's first line is tried too.
fn header_hides_a_row(cells: [Text], columns: [Str], separator: csv.Separator) -> Bool {
  first_line = lines_of(cells, separator)[0].split(separator).map(unicode.name_key)
  has_long_note(cells, max(cells.size, columns.size), separator)
    or (missing_from(first_line, columns) is none and spans_rows(cells, first_line.size, separator))
}

// Returns a row as it stands in the file, but for its quotes.
fn lines_of(cells: [Text], separator: csv.Separator) -> List<Text> {
  cells.join("{Char(separator)}").split_in(line_breaks).map(line => "{line}")
}

// How many cells the text would make if it stood as a row.
fn width_of(text: Str, separator: csv.Separator) -> Int { text.split(separator).count() }

fn is_blank(cells: [Text]) -> Bool { cells.all(cell => cell.is_blank()) }

// In a file of tabs, a row of two ditto marks reads as one cell that has just a tab, and mustn't be
// passed over. Above the header there's no row for them to repeat, so there `is_blank` is enough.
fn is_blank_below_header(cells: [Text], separator: csv.Separator) -> Bool {
  is_blank(cells) and not cells.any(cell => cell.has(separator))
}

fn advance_to_header(edit reader: csv.Reader) -> Bool {
  while reader.next() {
    if not is_blank(reader.row) { return true }
  }

  false
}

// Returns the names of the columns, folded by `unicode.name_key`.
fn read_header(edit reader: csv.Reader) -> List<Text> {
  if not advance_to_header(edit reader) { return [] }
  header = reader.row.map(unicode.name_key)
  named = header.filter(name => not name.is_empty())
  if Set.of(named).size < named.size {
    fail csv.ParseError { line: reader.line, kind: :duplicate_column }
  }

  header
}

fn missing_from(header: [Text], columns: [Str]) -> Str? {
  columns.first_where(column => not header.any(name => name == column))
}

// Returns the separator that gives the header its columns. If none does, a guess will do, since
// it's only used to say what's wrong.
fn separator_of(text: Str, columns: [Str]) -> csv.Separator {
  separators: [csv.Separator] = [',', ';', '\t', '|']
  for separator in separators {
    var reader = csv.reader(text, separator)
    header = read_header(edit reader) catch csv.ParseError(_) { continue }
    if missing_from(header, columns) is none { return separator }
  }

  csv.guess_separator(text)
}
