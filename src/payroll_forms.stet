// Whether payroll could read a line that's added to its file. This is *strict*: it takes the file
// as payroll's programs do, and so has to forgive less than payroll_cells.stet does.
part of payroll

pub table Flaw | message: LogLine {
  no_header    | "payroll.csv has no header with the board's columns, in UTF-8 with commas"
  open_quote   | "payroll.csv has a quote that's never closed"
}

// `present` has the lines of the send that the file has already.
pub type Unfit { flaw: Flaw, pub present: List<PayLine> }

Unfit is Shown {
  fn text(self) -> LogLine { "{@flaw.message}. Move the file away." }
}

// A file from before there were notes has only these.
const needed_columns: List<Column> = Column.all.filter(column => column is not :note)

const cell_endings = ascii_set(",\r\n")

fn flaw_in(contents: [u8]) -> Flaw? {
  var rest = contents.strip_prefix("\u{feff}") else contents, starts_row = true, has_header = false
  loop {
    if starts_row and not has_header { has_header = starts_with_strict_header(rest) }
    end = strict_cell_size(rest) else return :open_quote
    if end == rest.size { break }
    starts_row = rest[end] != ','
    rest = rest[end + 1..]
  }

  if has_header { none } else { :no_header }
}

fn starts_with_strict_header(row: [u8]) -> Bool {
  var rest = row
  for at, column in needed_columns {
    if at > 0 { rest = rest.strip_prefix(",") else return false }
    rest =
      rest.strip_prefix(column.name) else rest.strip_prefix("\"{column.name}\"") else return false
  }

  rest.is_empty() or cell_endings.has(rest[0])
}

// Returns the size of the first cell, or none if it begins with a quote that's never closed.
fn strict_cell_size(text: [u8]) -> Size? {
  // A doubled quote closes the cell, and opens it again at once.
  var rest = text
  while rest.strip_prefix("\"") is some(inside) { rest = try inside.cut('"').1 }
  text.size - rest.size + (rest.find_in(cell_endings) else rest.size)
}

// An editor that saves UTF-16 leaves its own byte-order mark in a file that's been emptied.
fn is_blank(contents: [u8]) -> Bool {
  match contents {
    [0xff, 0xfe, ..] => contents.chunks(2).all(unit => is_blank_unit(unit.le16(0)))
    [0xfe, 0xff, ..] => contents.chunks(2).all(unit => is_blank_unit(unit.be16(0)))
    else => contents.utf8() is some(text) and text.chars.all(is_blank_char)
  }
}

fn is_blank_unit(unit: u16?) -> Bool {
  unit is some(code) and Char.of(code) is some(char) and is_blank_char(char)
}

fn is_blank_char(char: Char) -> Bool { char.is_space() or char == '\u{feff}' }
