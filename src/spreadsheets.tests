// What payroll's own programs may make of payroll.csv when they save it.
import csv

pub table Separator | text: Str {
  comma             | ","
  semicolon         | ";"
  tab               | "\t"
}

pub table LineEnding | text: Str {
  lf                 | "\n"
  crlf               | "\r\n"
  cr                 | "\r"
}

// The board's own cells stay where they were.
pub data Resave {
  separator: Separator,
  line_ending: LineEnding,
  quotes_cells: Bool,
  adds_last_column: Bool,
  drops_header: Bool,
  has_byte_order_mark: Bool,
  has_last_line_ending: Bool,
}

pub fn Resave.apply(self, file: Str) -> Text {
  var rows = csv.rows(file, ',')
  if @drops_header { _ = rows.remove(0) }
  if @adds_last_column {
    for edit row in rows { row.push("paid") }
  }

  quote: Str = if @quotes_cells { "\"" } else { "" }
  var saved = rows
    .map(row => row.map(cell => "{quote}{cell}{quote}").join(@separator.text))
    .join(@line_ending.text)
  if @has_byte_order_mark { saved.insert(0, "\u{feff}") }
  if @has_last_line_ending { saved.add(@line_ending.text) }
  saved
}
