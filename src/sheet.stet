// Reads a CSV file as a spreadsheet saves it, and says on which line a mistake is.
import csv
import unicode

pub data Mistake { line: Size, message: Text }

pub type Row { reader: read csv.Reader, header: [Text] }

pub fn Row.line(self) -> Size { @reader.line }

pub fn Row.mistake(self, message: Str) -> Mistake { Mistake { line: @line(), message } }

// Returns none if the cell is blank, or is in an optional column that the file doesn't have.
pub fn Row.cell(self, column: Str) -> Str? {
  text = unicode.trim(@reader.row[try @header.find_where(name => name == column)])
  if text.is_empty() { none } else { text }
}

pub fn Row.filled_cell(self, column: Str) -> Str {
  @cell(column) else fail @mistake("the {column} is blank")
}

// Passes on each row that has anything in it. The file must have `columns`, and may have others.
pub fn each_row(text: Str, columns: [Str], handle: fn(Row) fails Mistake) {
  read_rows(text, columns, handle) catch csv.ParseError(e) {
    fail Mistake { line: e.line, message: "{e.kind.message()}" }
  }
}

// This doesn't use `csv.named_reader`, which refuses a blank row that's too short or too long.
fn read_rows(text: Str, columns: [Str], handle: fn(Row) fails Mistake) {
  separator = separator_of(text, columns)
  var reader = csv.reader(text, separator)
  header = read_header(edit reader)
  if missing_from(header, columns) is some(missing) {
    message = "there's no column \"{missing}\" (this file needs {columns.join(", ")})"
    fail Mistake { line: reader.line, message }
  }

  while next_filled_row(edit reader) {
    if reader.row.size != header.size {
      fail csv.ParseError { line: reader.line, kind: :wrong_cell_count }
    }

    row = Row { reader, header }
    if reader.row.any(cell => holds_a_row(cell, reader.row, separator)) {
      fail row.mistake(
        `a lone " joins this row to a later one (write out what a ditto mark stands for)`
      )
    }

    handle(row)
  }
}

// Two ditto marks that were typed in one column read as the quotes around a cell. That cell runs
// over a line break and a whole row's separators, and the row would be lost.
fn holds_a_row(cell: Str, row: [Text], separator: csv.Separator) -> Bool {
  if not cell.has('\n') { return false }
  separators = cell.bytes.count(byte => byte == separator)

  // The commas of a long note have spaces after them. That proves nothing if the row's own
  // separators have too, or if each quote stands apart from the text.
  is_row_spaced = row.get(1) is some(second) and second.starts_with(" ")
  are_quotes_lone = [cell[0], cell[cell.size - 1]].all(edge => edge == separator or edge.is_space())
  in_prose = cell.trim().count("{Char(separator)} ")
  separators - (if is_row_spaced or are_quotes_lone { 0 } else { in_prose }) >= row.size - 1
}

fn next_filled_row(edit reader: csv.Reader) -> Bool {
  while reader.next() {
    if reader.row.any(cell => not cell.is_blank()) { return true }
  }

  false
}

// Returns the names of the columns, folded by `unicode.name_key`.
fn read_header(edit reader: csv.Reader) -> List<Text> {
  if not next_filled_row(edit reader) { return [] }
  header = reader.row.map(unicode.name_key)
  named = header.filter(name => not name.is_empty())
  if Set.of(named).size < named.size {
    fail csv.ParseError { line: reader.line, kind: :duplicate_column }
  }

  header
}

fn missing_from(header: [Text], columns: [Str]) -> Str? {
  columns.first_where(column => not header.any(name => name == column))
}

// Returns the separator that gives the header its columns. If none does, a guess will do, since
// it's only used to say what's wrong.
fn separator_of(text: Str, columns: [Str]) -> csv.Separator {
  separators: [csv.Separator] = [',', ';', '\t', '|']
  for separator in separators {
    var reader = csv.reader(text, separator)
    header = read_header(edit reader) catch csv.ParseError(_) { continue }
    if missing_from(header, columns) is none { return separator }
  }

  csv.guess_separator(text)
}
