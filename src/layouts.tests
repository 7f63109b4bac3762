// Writes rows in one of the many ways that a spreadsheet or an editor might, and notes which line
// each one starts on.
import random { Rng }

pub data File { text: Text, lines: List<Int> }

// `header` and `rows` have commas between their cells. Any space in a name may become a line break.
pub fn lay_out(edit rng: Rng, header: Str, rows: [Text]) -> File {
  separator = pick(edit rng, [",", ";", "\t"])
  line_end = pick(edit rng, ["\n", "\r\n"])
  columns = header.split(',').map(name => "{name}")
    + [pick(edit rng, ["notes", "rank, trade, parish, page, hand, date, remarks"])]
  var order = List.filled_by(columns.size, at => at)
  rng.shuffle(edit order)

  var text: Text = pick(edit rng, ["", "\u{feff}"])
  for _ in 0..rng.below(3) { text.add(blank_row(edit rng, separator) + line_end) }
  text.add(order.map(at => quoted(columns[at], separator, is_forced: false)).join(separator))

  var lines = List<Int>()
  for row in rows {
    for _ in 0..rng.below(3) { text.add(line_end + blank_row(edit rng, separator)) }
    text.add(line_end)
    lines.push(text.count("\n") + 1)

    var cells = row.split(',').map(cell => "{cell}")
    cells.push(pick(edit rng, ["", "a, b; c", "two\nlines", "\"three\"\r\n\r\nlines", "\n"]))
    for at, column in columns {
      if column == "name" and rng.below(3) == 0 { cells[at] = cells[at].replace(" ", line_end) }
    }

    text.add(
      order.map(at => quoted(cells[at], separator, is_forced: rng.below(4) == 0)).join(separator)
    )
  }

  File { text: text + line_end.repeat(rng.below(3)), lines }
}

fn blank_row(edit rng: Rng, separator: Str) -> Text {
  List.filled(1 + rng.below(7), pick(edit rng, ["", " "])).join(separator)
}

fn quoted(cell: Str, separator: Str, is_forced: Bool) -> Text {
  is_needed = cell.contains(separator) or cell.has('"') or cell.has('\n')
  if is_needed or is_forced { "\"{cell.replace("\"", "\"\"")}\"" } else { cell }
}

pub fn pick<T: Copy>(edit rng: Rng, choices: [T]) -> T { choices[rng.below(choices.size)] }
