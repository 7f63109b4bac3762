// Reads a CSV file as a spreadsheet saves it, and says on which line a mistake is.
import csv
import unicode

pub data Mistake { line: Size, message: Text }

pub type Row { reader: read csv.Reader }

pub fn Row.line(self) -> Size { @reader.line }

pub fn Row.mistake(self, message: Str) -> Mistake { Mistake { line: @line(), message } }

// Returns none if the cell is blank, or is in an optional column that the file doesn't have.
pub fn Row.cell(self, column: Str) -> Str? {
  text = unicode.trim(try @reader.get(column))
  if text.is_empty() { none } else { text }
}

pub fn Row.filled_cell(self, column: Str) -> Str {
  @cell(column) else fail @mistake("the {column} is blank")
}

// Passes on each row that has anything in it. The file must have `columns`, and may have others.
pub fn each_row(text: Str, columns: [Str], handle: fn(Row) fails Mistake) {
  read_rows(text, columns, handle) catch csv.ParseError(e) {
    fail Mistake { line: e.line, message: "{e.kind.message()}" }
  }
}

fn read_rows(text: Str, columns: [Str], handle: fn(Row) fails Mistake) {
  var reader = csv.named_reader(text, csv.guess_separator(text))
  reader.rename_columns(unicode.name_key)
  if columns.first_where(column => not reader.names.has(column)) is some(missing) {
    message = "there's no column \"{missing}\" (this file needs {columns.join(", ")})"
    fail Mistake { line: reader.line, message }
  }

  while reader.next() {
    if reader.row.any(cell => not cell.is_blank()) { handle(Row { reader }) }
  }
}
